// The charity's departments, and their allowances.
import calls
import fields
import unicode
import server/backend { Staff, Tx, User }
import ../share/days { Days }
import ./records { color_count, Department, DepartmentName }
import ./state { State }

// All that the page needs to name a department.
pub data Label { key id: Text, name: Text, color: Int }

pub data Standing { department: Label, allowance: Int }

pub Label is fields.Fields
pub Standing is fields.Fields

pub fn label(db: State, id: Str) -> Label {
  saved = db.departments.get(id) else panic("a department is never deleted")
  Label { id, name: saved.name, color: saved.color }
}

export query list(_: User, db: State) -> List<Standing> {
  standings = db.departments.all()
    .to_list()
    .map(((id, saved)) => Standing { department: label(db, id), allowance: saved.usual_days })

  standings.sorted_by(standing => unicode.name_key(standing.department.name))
}

export mutation add(
  _: Staff,
  edit db: State,
  edit tx: Tx,
  name: DepartmentName,
  usual_days: Days,
) -> Text {
  id = tx.new_id()
  check_name_is_free(db, id, name)
  color = db.departments.size() % color_count + 1
  db.departments.insert(id, Department { name, usual_days, color })
  id
}

fn check_name_is_free(db: State, id: Str, name: Str) {
  for row in db.departments.all() {
    if row.key() != id and unicode.name_key(row.value().name) == unicode.name_key(name) {
      fail calls.invalid("There's already a department with that name.", field: "name")
    }
  }
}
