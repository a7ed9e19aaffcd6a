// One request, with all that can be done to it.
import icons { Icon }
import widgets/relative_time { RelativeTime }
import ../../src/account
import ../../src/closing
import ../../src/history
import ../../src/requests
import ./abandon_dialog { AbandonDialog }
import ./backing_panel { BackingPanel }
import ./close_dialog { CloseDialog }
import ./layout { Shell }
import ./merge_dialog { MergeDialog }
import ./parts { DepartmentTag }
import ./timeline { CommentForm, Timeline }
import ./wording_forms { WordingEditor }

view RequestScreen(id: Text) at "/requests/{id}" in Shell {
  live details = await Server.requests.one(id)
  live me = await Server.account.me()
  live lines = await Server.history.of_request(id)
  live card = @details.card
  var is_rewording = false
  var is_closing = false
  var is_abandoning = false
  var is_merging = false

  <title>{@card.title}</title>
  <header>
    <hgroup>
      <h1>{@card.title}</h1>
      <p class="byline">
        <DepartmentTag department={@card.department}/>
        <span>
          "Posted by " <bdi>{@details.author}</bdi> " "
          <RelativeTime at={@card.posted_at} is_past={true}/>
        </span>
      </p>
    </hgroup>
    <div class="row">
      if @details.allowed.has(:reword) {
        <button class="ghost" on.click={@is_rewording = true}>
          <Icon name={icons.pencil}/>"Reword"
        </button>
      }
      if @details.allowed.has(:merge) {
        <button class="ghost" on.click={@is_merging = true}>
          <Icon name={icons.merge}/>"Merge into another"
        </button>
      }
      if @details.allowed.has(:close) {
        <button class="ghost" on.click={@is_closing = true}>
          <Icon name={icons.archive}/>"Close request"
        </button>
      }
      if @details.allowed.has(:abandon) {
        <button class="ghost" on.click={@is_abandoning = true}>
          <Icon name={icons.ban}/>"Abandon request"
        </button>
      }
      if @details.allowed.has(:reopen) {
        <button on.click={await Server.closing.reopen(id)}>
          <Icon name={icons.rotate_ccw}/>"Reopen"
        </button>
      }
    </div>
  </header>
  <div class="request">
    <p class="prose need">{@card.need}</p>
    <BackingPanel class="panel" details={@details} standing={@me.standing}/>
    <section class="stack">
      <h2>"History and comments"</h2>
      <Timeline lines={@lines}/>
      <CommentForm request_id={id}/>
    </section>
  </div>
  if @is_closing {
    <CloseDialog brief={@details.brief} on.close={@is_closing = false}/>
  }
  if @is_abandoning and @details.abandonment is some(plan) {
    <AbandonDialog plan={plan} shares={@card.shares} on.close={@is_abandoning = false}/>
  }
  if @is_merging {
    <MergeDialog duplicate={@details} on.close={@is_merging = false}/>
  }
  if @is_rewording {
    <WordingEditor id={id} wording={@details.brief.wording} on.close={@is_rewording = false}/>
  }
}
