// The panel beside a request, with how it's backed and what the reader can do about that.
import locale
import ../../share/days { in_days }
import ../../src/departments { Standing }
import ../../src/ledger { Entry }
import ../../src/requests { Details }
import ./build_buttons { BuildingButtons, StartButton }
import ./day_bar { Backers, Progress }
import ./move_button { MovablePledges, MoveButton }
import ./parts { StageBadge }
import ./pledge_form { PledgeForm, Prospect }
import ./pledge_options { is_worth_withdrawing }
import ./price_form { Pricing }
import ./withdraw_button { WithdrawButton }

// `standing` is that of the reader's department, if they head one.
pub view BackingPanel(details: Details, standing: Standing?, ...aside) {
  live card = details.card
  live should_withdraw = details.own_pledges.any(is_worth_withdrawing)

  <aside class="card stack" style.--bar-height="1.5rem" ...>
    <div class="row">
      <h2>{@card.price.map(price => in_days(price)) else "No price yet"}</h2>
      <span class="end"><StageBadge stage={@card.stage}/></span>
    </div>
    if @card.stage is :unpriced {
      <p class="muted">
        "Departments can pledge once a developer has said how many days it will take."
      </p>
    }
    if @card.stage is :closed and @should_withdraw {
      <p class="alert warning">"This has been closed, so you may want to withdraw your days."</p>
    }
    if details.kept is some(kept) {
      <p id="kept" class="alert">
        <span>
          "This is a duplicate of " <a href="/requests/{kept.id}"><bdi>{kept.title}</bdi></a> "."
        </span>
      </p>
      if @should_withdraw {
        <p class="alert warning">
          "That isn't open for pledges, so you may want to withdraw your days."
        </p>
      }
    }
    <Progress card={@card}/>
    if not @card.shares.is_empty() { <Backers shares={@card.shares}/> }
    if @card.position is some(position) {
      <p><a href="/queue">"It's number {position} in the build queue."</a></p>
    }
    if details.allowed.has(:start) { <StartButton card={@card}/> }
    if details.allowed.has(:ship) { <div class="row"><BuildingButtons card={@card}/></div> }
    // This comes first, so that she doesn't spend new days where her old ones would do.
    if not details.own_waiting.is_empty() {
      <div>
        <h3>"Pledges that you could move here"</h3>
        <MovablePledges entries={details.own_waiting}/>
      </div>
    }
    if details.allowed.has(:pledge) and standing is some(own) {
      <PledgeForm prospect={Prospect(@card, own, details.own_waiting)}/>
    }
    if details.allowed.has(:price) { <Pricing brief={details.brief} pledged={@card.pledged}/> }
    if not details.own_pledges.is_empty() { <OwnPledges entries={details.own_pledges}/> }
    if not details.duplicates.is_empty() { <Duplicates details={details}/> }
  </aside>
}

view Duplicates(details: Details) {
  <div id="duplicates">
    <h3>"Merged into this"</h3>
    <ul class="list">
      for duplicate in details.duplicates {
        <li><div><a href="/requests/{duplicate.id}">{duplicate.title}</a></div></li>
      }
    </ul>
  </div>
  if not details.waiting.is_empty() {
    <div id="waiting">
      <h3>"{in_days(details.waiting.sum(share => share.days))} waiting"</h3>
      <Backers shares={details.waiting}/>
      <small class="muted">"These don't count until their departments move them here."</small>
    </div>
  }
}

view OwnPledges(entries: List<Entry>) {
  <div id="own-pledges">
    <h3>"Your department's pledges"</h3>
    <ul class="list">
      for entry in entries key entry.stake.id {
        <li>
          <div>
            <strong>{in_days(entry.stake.days)}</strong>
            <small><bdi>{entry.author}</bdi>", {locale.moment_date(entry.made_at)}"</small>
            if entry.stake.has_lapsed { <small>"From {entry.quarter.title()}"</small> }
          </div>
          <MoveButton entry={entry}/>
          <WithdrawButton entry={entry}/>
        </li>
      }
    </ul>
  </div>
}
