// The first screen.
import ../../src/account
import ../../src/board
import ../../src/departments
import ../../src/history
import ../../src/outlook
import ../../src/schedule
import ./head_home { HeadHome }
import ./layout { Shell }
import ./team_home { TeamHome }
import ./timeline { Feed }

view HomeScreen() at "/" in Shell {
  live me = await Server.account.me()
  live own = await Server.outlook.mine()
  live on_board = await Server.board.current()
  live standings = await Server.departments.list()
  live queue = await Server.schedule.current()
  live recent = await Server.history.recent()

  <title>"Overview"</title>
  if @own is some(own) {
    <HeadHome outlook={own}/>
  } else {
    <TeamHome me={@me} on_board={@on_board} standings={@standings} queue={@queue}/>
  }
  if not @recent.is_empty() {
    <section id="recent">
      <h2>"Lately on the board"</h2>
      <Feed lines={@recent}/>
    </section>
  }
}
