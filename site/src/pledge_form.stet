// Where a head pledges her department's days.
import calls { Seen }
import widgets/toasts
import ../../share/days { in_days, Price }
import ../../share/direction { isolated, quoted }
import ../../src/board { Card }
import ../../src/departments { Standing }
import ../../src/ledger { Entry }
import ../../src/pledges { Offer }
import ../../src/requests
import ./lasting_question
import ./layout { Field }
import ./pledge_options { days_movable_to }

// A request that she could pledge to, and what she has for it: the days that her department has
// left, and those that she could move to it from its duplicates.
pub data Prospect { card: Card, standing: Standing, movable_days: Int }

// Any of `own_pledges` that can't move to this request are ignored.
pub fn Prospect.new(card: Card, standing: Standing, own_pledges: [Entry]) -> Prospect {
  Prospect { card, standing, movable_days: days_movable_to(card.id, own_pledges) }
}

fn Prospect.offer(self) -> Offer {
  Offer {
    request_id: @card.id,
    price: @card.price,
    department_id: @standing.department.id,
    quarter: @standing.quarter,
  }
}

pub view PledgeForm(prospect: Prospect) {
  live decision = calls.deciding_on(prospect.offer())

  Prospect { card, standing, .. } = prospect

  if standing.left == 0 {
    <p class="muted">
      "{isolated(standing.department.name)} has no days left for {standing.quarter.title()}."
    </p>
  } else {
    <form
      on.submit={
        is_made = await send_pledge(prospect, @decision.seen, form)
        if is_made { form.reset() }
      }
    >
      <div class="amount">
        <Field label="Days to pledge" name="days" inputmode="numeric" required autocomplete="off"/>
        <button class.primary={card.gap > standing.left}>"Pledge"</button>
      </div>
      <small class="muted">
        "{isolated(standing.department.name)} has {in_days(standing.left)} left. You can withdraw a pledge until the request is fully backed."
      </small>
    </form>
    if card.gap <= standing.left { <CompleteButton prospect={prospect}/> }
  }
}

// Pledges all that a request still needs.
pub view CompleteButton(prospect: Prospect) {
  live decision = calls.deciding_on(prospect.offer())

  days = Price.of(prospect.card.gap) else return

  <button
    class="primary complete"
    aria-label="Complete it with {in_days(days)}: {prospect.card.title}"
    on.click={_ = await send_pledge(prospect, @decision.seen, days)}
  >
    "Complete it with {in_days(days)}"
  </button>
}

// Returns false if she thinks better of it.
fn send_pledge(prospect: Prospect, seen: Seen<Offer>, days: Price) -> Bool {
  card = prospect.card
  must_complete = days == card.gap
  if must_complete {
    is_sure = await lasting_question.ask(
      "Complete {quoted(card.title)} with {in_days(days)}?",
      "It will join the build queue, and nobody will be able to withdraw their pledge.",
      "Pledge {in_days(days)}",
      warning: describe_waiting(prospect.movable_days),
    )
    if not is_sure { return false }
  }

  is_completed = await Server.pledges.pledge(seen, days, must_complete) catch refusal {
    if not must_complete or refusal.code != "changed_elsewhere" { fail refusal }

    // A new price can stop the call before it's sent, so the server can't always say this.
    gap = (await Server.requests.one(seen.value.request_id)).card.gap
    fail calls.invalid("{refusal.message} It now needs {in_days(gap)}.")
  }

  if is_completed {
    toasts.show("{quoted(card.title)} is fully backed, and has joined the queue.", kind: :success)
  } else {
    toasts.show("You've pledged {in_days(days)} to {quoted(card.title)}.", kind: :success)
  }

  true
}

// Days that wait on a duplicate can't be moved once the kept request is fully backed.
fn describe_waiting(days: Int) -> Text? {
  if days == 0 { return none }
  them = if days == 1 { "it" } else { "them" }
  "Your department has {in_days(days)} waiting to be moved here. Moving {them} costs nothing more."
}
