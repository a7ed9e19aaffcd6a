// Asks a head whether to complete a request. `dialog.confirm` drops its question if the button that
// asked it leaves the screen, which a withdrawal can make it do. This one stays until she answers,
// so that she can be told what the request now needs.
import router
import widgets/dialog
import ../../share/days { in_days }

data Question { title: Text, days: Int }

var asked: Question? = none
var is_sure = false

pub fn ask(title: Str, days: Int) -> Bool {
  @asked = Question { title, days }
  await until @asked is none
  @is_sure
}

fn answer(is_yes: Bool) {
  @is_sure = is_yes
  @asked = none
}

// The layout draws this once.
pub view CompletionQuestion() {
  // Going Back counts as declining.
  task decline_on_leaving {
    restart on router.url

    answer(false)
  }

  if @asked is some(Question { title, days }) {
    <dialog.AlertDialog aria-label="Complete this request?" on.close={answer(false)}>
      <h2>"Complete “{title}” with {in_days(days)}?"</h2>
      <p>"It will join the build queue, and nobody will be able to withdraw their pledge."</p>
      <div class="confirm-buttons">
        <button type="button" on.click={answer(false)}>"Cancel"</button>
        <button type="button" class="primary" on.click={answer(true)}>
          "Pledge {in_days(days)}"
        </button>
      </div>
    </dialog.AlertDialog>
  }
}
