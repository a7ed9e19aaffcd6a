// The screen for posting a request, and the dialog for rewording one.
import editing { Draft }
import router
import widgets/dialog
import ../../src/account
import ../../src/requests { Wording }
import ./layout { Field, Shell }
import ./similar { SimilarRequests }

view NewRequestScreen() at "/requests/new" in Shell {
  live me = await Server.account.me()

  <title>"Post a request"</title>
  <header>
    <hgroup>
      <h1>"Post a request"</h1>
      <p>"Posting costs nothing. Once the developers have priced it, any department can pledge."</p>
    </hgroup>
  </header>
  if @me.allowed.has(:post) {
    <NewRequestForm/>
  } else {
    <p class="empty">"Only the head of a department can post a request."</p>
  }
}

view NewRequestForm() {
  var draft = Draft<Wording>.blank()

  <div class="columns top">
    <form
      class="card wide"
      edits={edit @draft}
      key={1}
      on.submit={
        id = await Server.requests.post(form)
        router.replace("/requests/{id}")
      }
    >
      <WordingFields wording={edit @draft}/>
      <footer>
        <button type="button" on.click={router.push("/requests")}>"Cancel"</button>
        <button class="primary">"Post request"</button>
      </footer>
    </form>
    <SimilarRequests title={@draft.title.text()}/>
  </div>
}

pub view WordingEditor(id: Text, wording: Wording, on.close) {
  var draft = Draft.of(wording)

  <dialog.Dialog aria-label="Reword this request" on.close={on.close()}>
    <h2>"Reword this request"</h2>
    <form
      edits={edit @draft}
      key={id}
      on.submit={
        await Server.requests.reword(id, form)
        await on.close()
      }
    >
      <WordingFields wording={edit @draft}/>
      <footer>
        <button type="button" on.click={on.close()}>"Cancel"</button>
        <button class="primary">"Save"</button>
      </footer>
    </form>
  </dialog.Dialog>
}

view WordingFields(edit wording: Draft<Wording>) {
  <Field label="Title" value={edit @wording.title} required autocomplete="off"/>
  <div>
    <label>
      "What do you need, and why?"
      <textarea
        class="tall"
        placeholder="Describe the problem, and say who else it might help."
        value={edit @wording.need}
        required
      ></textarea>
    </label>
  </div>
}
