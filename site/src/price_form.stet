// Where a developer says how many days a request will take.
import calls
import ../../share/days { in_days }
import ../../src/pricing
import ../../src/requests { Brief }
import ./layout { Field }

pub view Pricing(brief: Brief, pledged: Int) {
  var is_changing = false

  if brief.price is none or @is_changing {
    <PriceForm brief={brief} pledged={pledged} on.close={@is_changing = false}/>
  } else {
    <button on.click={@is_changing = true}>"Change the price"</button>
  }
}

view PriceForm(brief: Brief, pledged: Int, on.close) {
  live decision = calls.deciding_on(brief)

  <form
    on.submit={
      await Server.pricing.set_price(@decision.seen, form)
      await on.close()
    }
  >
    <Field label="Price in days" name="price" inputmode="numeric" required autocomplete="off"/>
    if pledged > 0 {
      <small class="muted">
        "It can't cost less than the {in_days(pledged)} pledged. At exactly that it joins the queue, and the price is final."
      </small>
    }
    <footer>
      if brief.price is not none {
        <button type="button" on.click={on.close()}>"Cancel"</button>
      }
      <button class="primary">"Set price"</button>
    </footer>
  </form>
}
