// Asks why a request is being closed.
import calls
import widgets/dialog
import ../../src/closing
import ../../src/requests { Brief }

pub view CloseDialog(brief: Brief, on.close) {
  live decision = calls.deciding_on(brief)

  <dialog.Dialog aria-label="Close this request?" on.close={on.close()}>
    <h2>"Close this request?"</h2>
    <p>
      "It will leave the board, and take no more pledges. Any that it has will stay until their departments withdraw them."
    </p>
    <form
      on.submit={
        await Server.closing.close(@decision.seen, form)
        await on.close()
      }
    >
      <div><label>"Why?" <textarea name="reason" required></textarea></label></div>
      <footer>
        <button type="button" on.click={on.close()}>"Keep it"</button>
        <button class="danger">"Close it"</button>
      </footer>
    </form>
  </dialog.Dialog>
}
