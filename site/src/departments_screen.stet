// Every department, with its allowance.
import icons { Icon }
import extra/data_table
import ../../share/direction { isolated }
import ../../src/account
import ../../src/departments { Standing }
import ./allowance { AllowanceBar }
import ./department_forms { DepartmentEditor, NewDepartment }
import ./layout { Shell }
import ./parts { DepartmentTag }

view DepartmentsScreen() at "/departments" in Shell {
  live standings = await Server.departments.list()
  live me = await Server.account.me()
  var is_adding = false
  var editing_id: Text? = none

  <title>"Departments"</title>
  <header>
    <hgroup>
      <h1>"Departments"</h1>
      if @standings.first() is some(first) { <p>"Developer days for {first.quarter.title()}"</p> }
    </hgroup>
    if @me.allowed.has(:manage) {
      <button class="primary" on.click={@is_adding = true}>
        <Icon name={icons.plus}/>
        "Add a department"
      </button>
    }
  </header>
  <StandingsTable
    standings={@standings}
    may_change={@me.allowed.has(:manage)}
    on.change={@editing_id = value}
  />
  if @is_adding { <NewDepartment on.close={@is_adding = false}/> }
  if @editing_id is some(id) {
    <DepartmentEditor id={id} on.close={@editing_id = none}/>
  }
}

view StandingsTable(standings: List<Standing>, may_change: Bool, on.change: Text) {
  live columns = [
    data_table.column("department.name", "Department"),
    data_table.column("heads", "Head", cell_class: "wrap", has_data: false),
    data_table.column("bar", "This quarter", cell_class: "wide-only", has_data: false),
    data_table.column("allowance", "Allowance"),
    data_table.column("pledged", "Pledged"),
    data_table.column("left", "Left"),
    data_table.Column {
      ..data_table.actions_column("Actions", width: 100),
      hidden: not may_change,
    },
  ]
  live table = data_table.table(standings, row => row.department.id, @columns)

  <data_table.Table table={@table} label="Departments" empty="There are no departments yet.">
    view cell(standing, field) {
      department = standing.department
      match field {
        "department.name" => <a href="/departments/{department.id}">
          <DepartmentTag department={department}/>
        </a>
        "bar" => <div class="table-bar"><AllowanceBar standing={standing}/></div>
        "heads" if standing.heads.is_empty() => <span class="muted">"No head yet"</span>
        "heads" => "{standing.heads.map(isolated).join(", ")}"
        "actions" => <button
          class="ghost small"
          aria-label="Change {department.name}"
          on.click={on.change(department.id)}
        >
          "Change"
        </button>
        else => "{@table.cell_text(standing, field)}"
      }
    }
  </data_table.Table>
  if @table.page_count > 1 { <data_table.Footer table={@table}/> }
}
