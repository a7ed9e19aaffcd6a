// Has a developer find the request to keep, and shows them both before they merge.
import calls
import text_search
import widgets/combobox
import widgets/dialog
import ../../share/days { in_days }
import ../../src/board { Card }
import ../../src/catalog
import ../../src/merging { Pair, Side }
import ../../src/requests { Details }
import ./day_bar { Backers, Progress }
import ./parts { DepartmentTag }

pub view MergeDialog(duplicate: Details, on.close) {
  var kept_id: Text? = none

  <dialog.Dialog aria-label="Merge this into another request" on.close={on.close()}>
    <h2>"Merge this into another request"</h2>
    if @kept_id is some(kept_id) {
      <Comparison
        duplicate={duplicate}
        kept_id={kept_id}
        on.back={@kept_id = none}
        on.close={on.close()}
      />
    } else {
      <Search duplicate_id={duplicate.card.id} on.pick={@kept_id = value}/>
      <footer><button type="button" on.click={on.close()}>"Cancel"</button></footer>
    }
  </dialog.Dialog>
}

view Search(duplicate_id: Str, on.pick: Text) {
  var typed = ""
  live listings = Server.catalog.all()
  live matches = (@listings else []).filter(
    it => it.stage is :open
      and it.id != duplicate_id
      and text_search.contains(it.title, @typed.trim())
  )

  <combobox.Combobox
    class="search"
    aria-label="Title of the request to keep"
    placeholder="Title of the request to keep"
    autofocus
    mode={:always_open}
    text={@typed}
    options={@matches}
    no_options="No other open request has that in its title."
    on.input={@typed = value}
    on.pick={on.pick(value.id)}
  >
    view row(listing) {
      <div class="match">
        <strong>{listing.title}</strong>
        <p class="byline">
          <DepartmentTag department={listing.department}/>
          if listing.price is some(price) { <span>{in_days(price)}</span> }
        </p>
      </div>
    }
  </combobox.Combobox>
}

view Comparison(duplicate: Details, kept_id: Text, on.back, on.close) {
  live kept = Server.requests.one(kept_id)

  <div id="pair" class="stack">
    <Summary label="The duplicate" card={duplicate.card}/>
    if @kept is some(kept) { <Summary label="The one to keep" card={kept.card}/> }
  </div>
  <p>
    "The duplicate will leave the board for good. Its pledges will stay on it until their departments move or withdraw them."
  </p>
  <footer>
    <button type="button" autofocus on.click={on.close()}>"Cancel"</button>
    <button type="button" on.click={on.back()}>"Choose another"</button>
    if @kept is some(kept) {
      <MergeButton
        pair={Pair { duplicate: side(duplicate), kept: side(kept) }}
        on.merged={on.close()}
      />
    }
  </footer>
}

fn side(details: Details) -> Side { Side { brief: details.brief, shares: details.card.shares } }

view Summary(label: Str, card: Card) {
  <div class="card stack">
    <p class="byline">{label}<DepartmentTag department={card.department}/></p>
    <h3>{card.title}</h3>
    if card.price is none { <p class="muted">"No price yet"</p> } else { <Progress card={card}/> }
    if card.shares.is_empty() {
      <p class="muted">"No backers"</p>
    } else {
      <Backers shares={card.shares}/>
    }
  </div>
}

view MergeButton(pair: Pair, on.merged) {
  live decision = calls.deciding_on(pair)

  <button
    class="danger"
    on.click={
      await Server.merging.merge(@decision.seen)
      await on.merged()
    }
  >
    "Merge them"
  </button>
}
