// A head's overview: what she has left, what that could complete, and what she has pledged.
import icons { Icon }
import ../../share/days { in_days }
import ../../src/board { Card }
import ../../src/ledger { Entry }
import ../../src/outlook { Outlook }
import ./allowance { Allowance }
import ./cards { SuggestionGrid }
import ./move_button { MovablePledges }
import ./parts { describe_stage, StageBadge }
import ./pledge_form { Prospect }
import ./pledge_options { is_movable, is_stranded, is_worth_withdrawing }
import ./withdraw_button { WithdrawButton }

pub view HeadHome(outlook: Outlook) {
  live standing = outlook.standing
  live worth_withdrawing = outlook.withdrawable.filter(is_worth_withdrawing)
  live movable = outlook.withdrawable.filter(is_movable)
  live suggestions = outlook.within_reach.map(card => Prospect(card, @standing, @movable))

  <header>
    <hgroup>
      <h1>{@standing.department.name}</h1>
      <p>"Your developer days for {@standing.quarter.title()}"</p>
    </hgroup>
    <a class="button" href="/requests/new"><Icon name={icons.plus}/>"Post a request"</a>
  </header>
  <Allowance standing={@standing}/>
  if not @worth_withdrawing.is_empty() {
    days = @worth_withdrawing.sum(it => it.stake.days)
    kind = if @worth_withdrawing.any(it => it.stage is :merged) {
      "requests marked Closed or Merged"
    } else {
      "closed requests"
    }
    <p class="alert warning">
      "You could get {in_days(days)} back, by withdrawing your pledges to {kind} below."
    </p>
  }
  if not @movable.is_empty() {
    <section id="movable">
      <hgroup>
        <h2>"Pledges that you could move"</h2>
        <p>"These requests were merged into others. Moving your days across costs nothing more."</p>
      </hgroup>
      <MovablePledges entries={@movable}/>
    </section>
  }
  <section id="within-reach">
    <header>
      <hgroup>
        <h2>"Nearly backed, and yours to complete"</h2>
        <p>{advice(outlook)}</p>
      </hgroup>
      <a href="/requests">"See the whole board"</a>
    </header>
    if not @suggestions.is_empty() { <SuggestionGrid prospects={@suggestions}/> }
  </section>
  <div class="columns top">
    <section id="followed">
      <h2>"What you've asked for or backed"</h2>
      if outlook.followed.is_empty() {
        <p class="empty">"Requests that you post or back will be tracked here."</p>
      }
      <ul class="list">
        for card in outlook.followed { <FollowedRow card={card}/> }
      </ul>
    </section>
    <section id="withdrawable">
      <h2>"Your pledges that aren't yet final"</h2>
      if outlook.withdrawable.is_empty() {
        <p class="empty">"You have no pledges that could be withdrawn."</p>
      }
      <ul class="list">
        for entry in outlook.withdrawable key entry.stake.id { <PledgeRow entry={entry}/> }
      </ul>
    </section>
  </div>
}

fn advice(outlook: Outlook) -> Text {
  (cards, count, left) = (outlook.within_reach, outlook.affordable_count, outlook.standing.left)
  if left == 0 { return "You have no days left this quarter." }
  if cards.is_empty() {
    return "No request that's at least half backed is within reach of your {in_days(left)}."
  }

  cost = in_days(cards[..count].sum(card => card.gap))
  if cards.size == 1 { return "You could put this in the queue for {cost}." }
  if count == cards.size { return "You could put them all in the queue for {cost}." }
  if count == 1 { return "You have enough for any one of these." }
  "You have enough for any one of these, or for the first {count} together, at {cost}."
}

view FollowedRow(card: Card) {
  <li>
    <div>
      <a href="/requests/{card.id}">{card.title}</a>
      if card.position is some(position) {
        <small>"Number {position} in the queue"</small>
      } else if card.stage is :open {
        <small>"Needs {in_days(card.gap)} more"</small>
      }
    </div>
    <StageBadge stage={card.stage}/>
  </li>
}

view PledgeRow(entry: Entry) {
  <li>
    <div>
      <a href="/requests/{entry.request_id}">{entry.title}</a>
      <small>"{in_days(entry.stake.days)} from {entry.quarter.title()}"</small>
    </div>
    if is_stranded(entry) {
      <span class="badge warning">{describe_stage(entry.stage)}</span>
    }
    <WithdrawButton entry={entry}/>
  </li>
}
