// The dialogs in which a lead invites someone, and changes what they do.
import editing { Draft }
import widgets/dialog
import widgets/toasts
import ../../src/departments
import ../../src/people { Person, Position }
import ./layout { Field }

pub view Invitation(on.close) {
  var draft = Draft.of(Position { role: :head })

  <dialog.Dialog aria-label="Invitation" on.close={on.close()}>
    <h2>"Invitation"</h2>
    <form
      edits={edit @draft}
      key={1}
      on.submit={
        await Server.people.invite(form)
        toasts.show("They'll get an email with a link for choosing a password.", kind: :success)
        await on.close()
      }
    >
      <Field label="Their name" name="name" required autocomplete="off"/>
      <Field label="Their email" name="email" type="email" required autocomplete="off"/>
      <PositionFields position={edit @draft}/>
      <footer>
        <button type="button" on.click={on.close()}>"Cancel"</button>
        <button class="primary">"Invite"</button>
      </footer>
    </form>
  </dialog.Dialog>
}

pub view PositionEditor(person: Person, on.close) {
  var draft = Draft.of(person.position)

  <dialog.Dialog aria-label="What {person.name} does" on.close={on.close()}>
    <h2>"What {person.name} does"</h2>
    <form
      edits={edit @draft}
      key={person.id}
      on.submit={
        await Server.people.set_position(person.id, form)
        await on.close()
      }
    >
      <PositionFields position={edit @draft}/>
      <footer>
        <button type="button" on.click={on.close()}>"Cancel"</button>
        <button class="primary">"Save"</button>
      </footer>
    </form>
  </dialog.Dialog>
}

view PositionFields(edit position: Draft<Position>) {
  live standings = Server.departments.list()

  <label>
    "Role"
    <select value={edit @position.role}>
      <option value="head">"Department head"</option>
      <option value="developer">"Developer"</option>
      <option value="lead">"Web team lead"</option>
    </select>
  </label>
  if @position.role.value() is some(:lead) {
    <p class="muted">"A lead can demote or disable any other lead, including you."</p>
  }
  if @position.role.value() is some(:head) and @standings is some(standings) {
    <label>
      "Department"
      <select value={edit @position.department_id}>
        <option value="">"None: they can only read and comment"</option>
        for standing in standings key standing.department.id {
          <option value={standing.department.id}>{standing.department.name}</option>
        }
      </select>
    </label>
  }
}
