// One request, with all that can be done to it.
import icons { Icon }
import widgets/relative_time { RelativeTime }
import ../../src/account
import ../../src/history
import ../../src/requests
import ./backing_panel { BackingPanel }
import ./layout { Shell }
import ./parts { DepartmentTag }
import ./timeline { CommentForm, Timeline }
import ./wording_forms { WordingEditor }

view RequestScreen(id: Text) at "/requests/{id}" in Shell {
  live details = await Server.requests.one(id)
  live me = await Server.account.me()
  live lines = await Server.history.of_request(id)
  live card = @details.card
  var is_rewording = false

  <title>{@card.title}</title>
  <header>
    <hgroup>
      <h1>{@card.title}</h1>
      <p class="byline">
        <DepartmentTag department={@card.department}/>
        <span>
          "Posted by {@details.author} " <RelativeTime at={@card.posted_at} is_past={true}/>
        </span>
      </p>
    </hgroup>
    <div class="row">
      if @details.allowed.has(:reword) {
        <button class="ghost" on.click={@is_rewording = true}>
          <Icon name={icons.pencil}/>"Reword"
        </button>
      }
    </div>
  </header>
  <div class="request">
    <p class="prose need">{@card.need}</p>
    <BackingPanel class="panel" details={@details} standing={@me.standing}/>
    <section class="stack">
      <h2>"History and comments"</h2>
      <Timeline lines={@lines}/>
      <CommentForm request_id={id}/>
    </section>
  </div>
  if @is_rewording {
    <WordingEditor id={id} wording={@details.brief.wording} on.close={@is_rewording = false}/>
  }
}
