// Points a head who is writing a request to others that she could back instead.
import ../../share/likeness { shared_words }
import ../../src/catalog { Listing }
import ./parts { DepartmentTag, StageBadge }

const most_shown = 4

pub view SimilarRequests(title: Str) {
  live listings = Server.catalog.all()
  live similar = most_like(title, @listings else [])

  <aside id="similar" aria-live="polite">
    <h2>"Could you join forces?"</h2>
    if @similar.is_empty() {
      <p class="muted">
        "As you type a title, any request that sounds like yours will show up here. Backing one is cheaper than paying for your own."
      </p>
    } else {
      <p class="muted">"These sound like what you're asking for."</p>
      <ul class="list">
        for listing in @similar {
          <li>
            <div>
              <a href="/requests/{listing.id}">{listing.title}</a>
              <p class="byline">
                <DepartmentTag department={listing.department}/>
                <StageBadge stage={listing.stage}/>
              </p>
            </div>
          </li>
        }
      </ul>
    }
  </aside>
}

// A duplicate's kept request takes its place.
fn most_like(title: Str, listings: [Listing]) -> List<Listing> {
  by_id = Map.of(listings, it => (it.id, it))
  alike = listings.filter(it => shared_words(title, it.title) > 0)
  var found = List<Listing>()
  for listing in alike.sorted_by(it => -shared_words(title, it.title)) {
    shown = by_id.get(listing.kept_id else listing.id) else panic("every request is listed")
    if shown.stage is not (:closed | :abandoned) and not found.has(shown) { found.push(shown) }
    if found.size == most_shown { break }
  }

  found
}
