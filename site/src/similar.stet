// Points a head who is writing a request to others that she could back instead.
import ../../share/likeness { shared_words }
import ../../src/catalog { Listing }
import ./parts { DepartmentTag, StageBadge }

const most_shown = 4

pub view SimilarRequests(title: Str) {
  live listings = Server.catalog.all()
  live similar = most_like(title, @listings else [])

  <aside id="similar" aria-live="polite">
    <h2>"Could you join forces?"</h2>
    if @similar.is_empty() {
      <p class="muted">
        "As you type a title, any request that sounds like yours will show up here. Backing one is cheaper than paying for your own."
      </p>
    } else {
      <p class="muted">"These sound like what you're asking for."</p>
      <ul class="list">
        for listing in @similar {
          <li>
            <div>
              <a href="/requests/{listing.id}">{listing.title}</a>
              <p class="byline">
                <DepartmentTag department={listing.department}/>
                <StageBadge stage={listing.stage}/>
              </p>
            </div>
          </li>
        }
      </ul>
    }
  </aside>
}

fn most_like(title: Str, listings: [Listing]) -> List<Listing> {
  var found = listings.filter(
    it => it.stage is not (:closed | :abandoned) and shared_words(title, it.title) > 0
  )
  found.sort_by(it => -shared_words(title, it.title))
  found.truncate(most_shown)
  found
}
