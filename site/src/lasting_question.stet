// Asks whether to complete a request, move a pledge or put a request back. `dialog.confirm` drops
// its question if the button that asked it leaves the screen, which someone else's change can make
// it do. This one stays until it's answered, so that they can be told how things now stand.
import router
import widgets/dialog

data Question { title: Text, detail: Text, accept: Text, warning: Text? }

var asked: Question? = none
var is_sure = false

pub fn ask(title: Str, detail: Str, accept: Str, warning: Text? = none) -> Bool {
  @asked = Question { title, detail, accept, warning }
  await until @asked is none
  @is_sure
}

fn answer(is_yes: Bool) {
  @is_sure = is_yes
  @asked = none
}

// The layout draws this once.
pub view LastingQuestion() {
  // Going Back counts as declining.
  task decline_on_leaving {
    restart on router.url

    answer(false)
  }

  if @asked is some(Question { title, detail, accept, warning }) {
    <dialog.AlertDialog aria-label={title} on.close={answer(false)}>
      <h2>{title}</h2>
      <p>{detail}</p>
      if warning is some(text) { <p class="alert warning">{text}</p> }
      <div class="confirm-buttons">
        <button type="button" on.click={answer(false)}>"Cancel"</button>
        <button type="button" class="primary" on.click={answer(true)}>{accept}</button>
      </div>
    </dialog.AlertDialog>
  }
}
