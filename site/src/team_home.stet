// The overview for the web team, and for anyone else who heads no department.
import ../../share/days { in_days }
import ../../src/account { Me }
import ../../src/board { Board }
import ../../src/departments { Standing }
import ../../src/schedule { Schedule }
import ./build_buttons { BuildingButtons, StartButton }
import ./cards { CardGrid }
import ./request_row { RequestRow }

pub view TeamHome(me: Me, on_board: Board, standings: List<Standing>, queue: Schedule) {
  live may_build = me.allowed.has(:build)

  <header>
    <hgroup>
      <h1>"Overview"</h1>
      if standings.first() is some(first) { <p>{first.quarter.title()}</p> }
    </hgroup>
  </header>
  if me.role is :head {
    <p class="alert">
      "You can read and comment. To pledge, ask the web team's lead to make you the head of a department."
    </p>
  }
  if me.allowed.has(:manage) and standings.all(it => it.heads.is_empty()) {
    <FirstSteps has_departments={not standings.is_empty()}/>
  }
  <dl class="stats">
    <div><dt>"Waiting for a price"</dt><dd>"{on_board.unpriced.size}"</dd></div>
    <div><dt>"Open for pledges"</dt><dd>"{on_board.open.size}"</dd></div>
    <div><dt>"Backed, not yet shipped"</dt><dd>{in_days(queue.days_in_all)}</dd></div>
    <div><dt>"Still to be pledged"</dt><dd>{in_days(standings.sum(it => it.left))}</dd></div>
  </dl>
  <section id="unpriced">
    <h2>"Waiting for a price"</h2>
    <CardGrid cards={on_board.unpriced} days_left={0} empty="Nothing is waiting for a price."/>
  </section>
  <section id="in-hand">
    <header><h2>"Now and next"</h2><a href="/queue">"See the whole queue"</a></header>
    if queue.days_in_all == 0 {
      <p class="empty">"There's nothing to build until a request is fully backed."</p>
    }
    <ul class="list">
      for card in queue.building {
        <RequestRow card={card}>
          view note() { "Being built" }
          if @may_build { <BuildingButtons card={card}/> }
        </RequestRow>
      }
      if queue.waiting.first() is some(next) {
        <RequestRow card={next.card} key={next.card.id}>
          view note() { "Next in the queue" }
          if @may_build { <StartButton card={next.card}/> }
        </RequestRow>
      }
    </ul>
  </section>
}

view FirstSteps(has_departments: Bool) {
  <div class="card stack">
    <h2>"Set up the board"</h2>
    <ol>
      <li>
        <a href="/departments">"Add your departments"</a>
        ", each with its allowance of days. "
        if has_departments { <span class="badge success">"Done"</span> }
      </li>
      <li><a href="/people">"Invite their heads"</a>", and your developers."</li>
      <li>"Price their requests as they arrive below."</li>
    </ol>
  </div>
}
