// The board: every request that isn't yet fully backed.
import icons { Icon }
import text_search
import ../../share/days { in_days }
import ../../src/account
import ../../src/board { Card }
import ./cards { CardGrid }
import ./layout { Shell }

view BoardScreen(edit search: Text = "") at "/requests" in Shell {
  live me = await Server.account.me()
  live current = await Server.board.current()
  live open = matching(@current.open, @search)
  live unpriced = matching(@current.unpriced, @search)

  <title>"Board"</title>
  <header>
    <hgroup>
      <h1>"Board"</h1>
      if @me.standing is some(own) {
        <p>
          "Back anything that you'd use, whoever asked for it. You have {in_days(own.left)} left."
        </p>
      } else {
        <p>"What the departments have asked for, and how near each request is to being built."</p>
      }
    </hgroup>
    if @me.allowed.has(:post) {
      <a class="button primary" href="/requests/new"><Icon name={icons.plus}/>"Post a request"</a>
    }
  </header>
  <div class="row">
    <input
      type="search"
      aria-label="Search the board"
      placeholder="Search the board"
      value={edit @search}
    />
    <a class="end" href="/requests/all">"All requests"</a>
  </div>
  <section id="open">
    <h2>"Open for pledges"</h2>
    <CardGrid
      cards={@open}
      days_left={@me.standing?.left else 0}
      empty={if @search.is_blank() { "Nothing is open for pledges." } else { no_match }}
    />
  </section>
  <section id="unpriced">
    <h2>"Waiting for a price"</h2>
    <CardGrid
      cards={@unpriced}
      days_left={0}
      empty={if @search.is_blank() { "Nothing is waiting for a price." } else { no_match }}
    />
  </section>
}

const no_match = "Nothing here matches your search."

fn matching(cards: [Card], search: Str) -> List<Card> {
  cards.filter(
    card => text_search.contains("{card.title} {card.need} {card.department.name}", search.trim())
  )
}
