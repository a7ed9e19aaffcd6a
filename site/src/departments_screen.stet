// Every department, with its allowance.
import icons { Icon }
import extra/data_table
import widgets/dialog
import ../../src/account
import ../../src/departments { Standing }
import ./layout { Field, Shell }
import ./parts { DepartmentTag }

view DepartmentsScreen() at "/" in Shell {
  live standings = await Server.departments.list()
  live me = await Server.account.me()
  var is_adding = false

  <title>"Departments"</title>
  <header>
    <h1>"Departments"</h1>
    if @me.allowed.has(:manage) {
      <button class="primary" on.click={@is_adding = true}>
        <Icon name={icons.plus}/>
        "Add a department"
      </button>
    }
  </header>
  <StandingsTable standings={@standings}/>
  if @is_adding { <NewDepartment on.close={@is_adding = false}/> }
}

view StandingsTable(standings: List<Standing>) {
  live columns = [
    data_table.column("department.name", "Department"),
    data_table.column("allowance", "Allowance"),
  ]
  live table = data_table.table(standings, row => row.department.id, @columns, is_paged: false)

  <data_table.Table table={@table} label="Departments" empty="There are no departments yet.">
    view cell(standing, field) {
      match field {
        "department.name" => <DepartmentTag department={standing.department}/>
        else => "{@table.cell_text(standing, field)}"
      }
    }
  </data_table.Table>
}

view NewDepartment(on.close) {
  <dialog.Dialog aria-label="New department" on.close={on.close()}>
    <h2>"New department"</h2>
    <form
      on.submit={
        _ = await Server.departments.add(form)
        await on.close()
      }
    >
      <Field label="Name" name="name" required autocomplete="off"/>
      <Field label="Days each quarter" name="usual_days" inputmode="numeric" required/>
      <footer>
        <button type="button" on.click={on.close()}>"Cancel"</button>
        <button class="primary">"Add"</button>
      </footer>
    </form>
  </dialog.Dialog>
}
