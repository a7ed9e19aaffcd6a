// The build queue, from what's in progress to the request that was backed last.
import widgets/relative_time { RelativeTime }
import ../../share/days { in_days }
import ../../src/account
import ../../src/board { Card }
import ../../src/schedule
import ./build_buttons { BuildingButtons, StartButton }
import ./layout { Shell }
import ./request_row { RequestRow }

view QueueScreen() at "/queue" in Shell {
  live me = await Server.account.me()
  live current = await Server.schedule.current()
  live may_build = @me.allowed.has(:build)

  <title>"Build queue"</title>
  <header>
    <hgroup>
      <h1>"Build queue"</h1>
      <p>"Requests are started in the order they became fully backed."</p>
    </hgroup>
  </header>
  <section id="building">
    <h2>"Being built"</h2>
    if @current.building.is_empty() { <p class="empty">"Nothing is being built right now."</p> }
    <ul class="list">
      for card in @current.building {
        <RequestRow card={card}>
          view note() { <Since verb="Started" card={card}/> }
          if @may_build { <BuildingButtons card={card}/> }
        </RequestRow>
      }
    </ul>
  </section>
  <section id="waiting">
    <h2>"Up next"</h2>
    if @current.waiting.is_empty() {
      <p class="empty">"The queue is empty, so the next request to be fully backed goes first."</p>
    }
    <ol class="list">
      for waiting in @current.waiting key waiting.card.id {
        <RequestRow card={waiting.card}>
          view note() {
            <Since verb="Fully backed" card={waiting.card}/>
            <span class="ahead">{describe_wait(waiting.days_ahead)}</span>
          }
          if @may_build and waiting.card.position == 1 { <StartButton card={waiting.card}/> }
        </RequestRow>
      }
    </ol>
  </section>
  if not @current.recently_shipped.is_empty() {
    <section id="shipped">
      <h2>"Recently shipped"</h2>
      <ul class="list">
        for card in @current.recently_shipped {
          <RequestRow card={card}>
            view note() { <Since verb="Shipped" card={card}/> }
          </RequestRow>
        }
      </ul>
    </section>
  }
}

view Since(verb: Str, card: Card) {
  <span>"{verb} " <RelativeTime at={card.since} is_past={true}/></span>
}

fn describe_wait(days_ahead: Int) -> Text {
  if days_ahead == 0 { "No work ahead of it" } else { "Up to {in_days(days_ahead)} of work ahead" }
}
