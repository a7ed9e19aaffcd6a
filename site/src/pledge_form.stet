// Where a head pledges her department's days.
import calls { Seen }
import widgets/toasts
import ../../share/days { in_days, Price }
import ../../share/direction { isolated, quoted }
import ../../src/board { Card }
import ../../src/departments { Standing }
import ../../src/ledger { Entry }
import ../../src/pledges { Offer }
import ../../src/requests
import ./lasting_question
import ./layout { Field }

// `movable` has her department's pledges that could be moved, to this request or to any other.
pub view PledgeForm(card: Card, standing: Standing, movable: List<Entry>) {
  live decision = calls.deciding_on(offer(card, standing))

  if standing.left == 0 {
    <p class="muted">
      "{isolated(standing.department.name)} has no days left for {standing.quarter.title()}."
    </p>
  } else {
    <form
      on.submit={
        is_made = await send_pledge(card, movable, @decision.seen, form)
        if is_made { form.reset() }
      }
    >
      <div class="amount">
        <Field label="Days to pledge" name="days" inputmode="numeric" required autocomplete="off"/>
        <button class.primary={card.gap > standing.left}>"Pledge"</button>
      </div>
      <small class="muted">
        "{isolated(standing.department.name)} has {in_days(standing.left)} left. You can withdraw a pledge until the request is fully backed."
      </small>
    </form>
    if card.gap <= standing.left {
      <CompleteButton card={card} standing={standing} movable={movable}/>
    }
  }
}

// Pledges all that a request still needs.
pub view CompleteButton(card: Card, standing: Standing, movable: List<Entry>) {
  live decision = calls.deciding_on(offer(card, standing))

  days = Price.of(card.gap) else return

  <button
    class="primary complete"
    aria-label="Complete it with {in_days(days)}: {card.title}"
    on.click={_ = await send_pledge(card, movable, @decision.seen, days)}
  >
    "Complete it with {in_days(days)}"
  </button>
}

fn offer(card: Card, standing: Standing) -> Offer {
  Offer {
    request_id: card.id,
    price: card.price,
    department_id: standing.department.id,
    quarter: standing.quarter,
  }
}

// Returns false if she thinks better of it.
fn send_pledge(card: Card, movable: [Entry], seen: Seen<Offer>, days: Price) -> Bool {
  must_complete = days == card.gap
  if must_complete {
    is_sure = await lasting_question.ask(
      "Complete {quoted(card.title)} with {in_days(days)}?",
      "It will join the build queue, and nobody will be able to withdraw their pledge.",
      "Pledge {in_days(days)}",
      warning: describe_waiting(card, movable),
    )
    if not is_sure { return false }
  }

  is_completed = await Server.pledges.pledge(seen, days, must_complete) catch refusal {
    if not must_complete or refusal.code != "changed_elsewhere" { fail refusal }

    // A new price can stop the call before it's sent, so the server can't always say this.
    gap = (await Server.requests.one(seen.value.request_id)).card.gap
    fail calls.invalid("{refusal.message} It now needs {in_days(gap)}.")
  }

  if is_completed {
    toasts.show("{quoted(card.title)} is fully backed, and has joined the queue.", kind: :success)
  } else {
    toasts.show("You've pledged {in_days(days)} to {quoted(card.title)}.", kind: :success)
  }

  true
}

// Days that wait on a duplicate can't be moved once the kept request is fully backed.
fn describe_waiting(card: Card, movable: [Entry]) -> Text? {
  days = movable.filter(it => it.move?.kept.id == card.id).sum(it => it.stake.days)
  if days == 0 { return none }
  them = if days == 1 { "it" } else { "them" }
  "Your department has {in_days(days)} waiting to be moved here. Moving {them} costs nothing more."
}
