// The dialogs in which a lead adds a department, and changes its name or its allowance.
import editing { Draft }
import widgets/dialog
import ../../src/departments { Settings }
import ./layout { Field }

pub view NewDepartment(on.close) {
  <dialog.Dialog aria-label="New department" on.close={on.close()}>
    <h2>"New department"</h2>
    <form
      on.submit={
        _ = await Server.departments.add(form)
        await on.close()
      }
    >
      <Field label="Name" name="name" required autocomplete="off"/>
      <Field label="Days each quarter" name="usual_days" inputmode="numeric" required/>
      <footer>
        <button type="button" on.click={on.close()}>"Cancel"</button>
        <button class="primary">"Add"</button>
      </footer>
    </form>
  </dialog.Dialog>
}

pub view DepartmentEditor(id: Text, on.close) {
  live loaded = Server.departments.settings(id)

  if @loaded is some(settings) {
    <dialog.Dialog aria-label="Department settings" on.close={on.close()}>
      <h2>{settings.name}</h2>
      <SettingsForm id={id} settings={settings} on.close={on.close()}/>
    </dialog.Dialog>
  }
}

view SettingsForm(id: Text, settings: Settings, on.close) {
  var draft = Draft.of(settings)

  <form
    edits={edit @draft}
    key={id}
    on.submit={
      await Server.departments.change(id, form)
      await on.close()
    }
  >
    <Field label="Name" value={edit @draft.name} required autocomplete="off"/>
    <Field
      label="Days for {settings.quarter.title()}"
      value={edit @draft.allowance}
      inputmode="numeric"
      required
    />
    <Field
      label="Days for each later quarter"
      value={edit @draft.usual_days}
      inputmode="numeric"
      required
    />
    <footer>
      <button type="button" on.click={on.close()}>"Cancel"</button>
      <button class="primary">"Save"</button>
    </footer>
  </form>
}
