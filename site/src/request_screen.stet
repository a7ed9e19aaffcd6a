// One request, with all that can be done to it.
import icons { Icon }
import widgets/relative_time { RelativeTime }
import ../../share/days { in_days }
import ../../src/requests
import ./layout { Shell }
import ./parts { DepartmentTag }
import ./price_form { Pricing }
import ./wording_forms { WordingEditor }

view RequestScreen(id: Text) at "/requests/{id}" in Shell {
  live details = await Server.requests.one(id)
  live card = @details.card
  var is_rewording = false

  <title>{@card.title}</title>
  <header>
    <hgroup>
      <h1>{@card.title}</h1>
      <p class="byline">
        <DepartmentTag department={@card.department}/>
        <span>
          "Posted by {@details.author} " <RelativeTime at={@card.posted_at} is_past={true}/>
        </span>
      </p>
    </hgroup>
    <div class="row">
      if @details.allowed.has(:reword) {
        <button class="ghost" on.click={@is_rewording = true}>
          <Icon name={icons.pencil}/>"Reword"
        </button>
      }
    </div>
  </header>
  <div class="request">
    <p class="prose need">{@card.need}</p>
    <aside class="card stack">
      if @card.price is some(price) {
        <h2>{in_days(price)}</h2>
      } else {
        <h2>"Waiting for a price"</h2>
      }
      if @details.allowed.has(:price) { <Pricing brief={@details.brief}/> }
    </aside>
  </div>
  if @is_rewording {
    <WordingEditor id={id} wording={@details.brief.wording} on.close={@is_rewording = false}/>
  }
}
