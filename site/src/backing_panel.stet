// The panel beside a request, with how it's backed and what the reader can do about that.
import ../../share/days { in_days }
import ../../src/departments { Standing }
import ../../src/requests { Details }
import ./day_bar { Backers, Progress }
import ./parts { StageBadge }
import ./pledge_form { PledgeForm }
import ./price_form { Pricing }

// `standing` is that of the reader's department, if they head one.
pub view BackingPanel(details: Details, standing: Standing?, ...aside) {
  live card = details.card

  <aside class="card stack" style.--bar-height="1.5rem" ...>
    <div class="row">
      <h2>{@card.price.map(price => in_days(price)) else "No price yet"}</h2>
      <span class="end"><StageBadge stage={@card.stage}/></span>
    </div>
    if @card.stage is :unpriced {
      <p class="muted">
        "Departments can pledge once a developer has said how many days it will take."
      </p>
    }
    <Progress card={@card}/>
    if not @card.shares.is_empty() { <Backers shares={@card.shares}/> }
    if details.allowed.has(:pledge) and standing is some(own) {
      <PledgeForm card={@card} standing={own}/>
    }
    if details.allowed.has(:price) { <Pricing brief={details.brief}/> }
  </aside>
}
