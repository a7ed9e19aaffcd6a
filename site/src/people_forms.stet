// The dialogs in which a lead invites someone, and changes what they do.
import calls { Edit, Seen }
import editing { Draft }
import widgets/dialog
import widgets/toasts
import ../../share/direction { isolated }
import ../../src/departments
import ../../src/people { Invitee, Person, Position }
import ./layout { Field }

pub view Invitation(on.close) {
  var draft = Draft.of(Position { role: :head })

  <dialog.Dialog aria-label="Invitation" on.close={on.close()}>
    <h2>"Invitation"</h2>
    <form
      edits={edit @draft}
      key={1}
      on.submit={
        await Server.people.invite(form)
        toasts.show("They'll get an email with a link for choosing a password.", kind: :success)
        await on.close()
      }
    >
      <Field label="Their name" name="name" required autocomplete="off"/>
      <Field label="Their email" name="email" type="email" required autocomplete="off"/>
      <PositionFields position={edit @draft}/>
      <footer>
        <button type="button" on.click={on.close()}>"Cancel"</button>
        <button class="primary">"Invite"</button>
      </footer>
    </form>
  </dialog.Dialog>
}

pub view PositionEditor(person: Person, on.withdraw: List<Invitee>, on.close) {
  var draft = Draft.of(person.position)

  fn save(change: Edit<Position>) {
    position = change.over(person.position)

    // allow(unchecked-edit): `over` has just checked that this is what they saw.
    withdrawn = await Server.people.set_position(person.id, Seen.of(person.position), position)
    await on.withdraw(withdrawn)
    await on.close()
  }

  <dialog.Dialog aria-label="What {person.name} does" on.close={on.close()}>
    <h2>"What {isolated(person.name)} does"</h2>
    <form edits={edit @draft} key={person.id} on.submit={await save(form)}>
      <PositionFields position={edit @draft}/>
      <footer>
        <button type="button" on.click={on.close()}>"Cancel"</button>
        <button class="primary">"Save"</button>
      </footer>
    </form>
  </dialog.Dialog>
}

view PositionFields(edit position: Draft<Position>) {
  live standings = Server.departments.list()

  <label>
    "Role"
    <select value={edit @position.role}>
      <option value="head">"Department head"</option>
      <option value="developer">"Developer"</option>
      <option value="lead">"Web team lead"</option>
    </select>
  </label>
  if @position.role.value() is some(:lead) {
    <p class="muted">"A lead can demote or disable any other lead, including you."</p>
  }
  if @position.role.value() is some(:head) and @standings is some(standings) {
    <label>
      "Department"
      <select value={edit @position.department_id}>
        <option value="">"None: they can only read and comment"</option>
        for standing in standings key standing.department.id {
          <option value={standing.department.id}>{standing.department.name}</option>
        }
      </select>
    </label>
  }
}
