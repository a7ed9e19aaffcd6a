// The charity's departments, and their allowances.
import calls { Edit }
import fields
import unicode
import server/backend { Now, Staff, Tx, User }
import ../share/days { Days, in_days }
import ../share/quarters { Quarter }
import ./access
import ./account
import ./names
import ./records { Budget, color_count, Department, DepartmentName }
import ./state { State }

// All that the page needs to name a department.
pub data Label { key id: Text, name: Text, color: Int }

// How a department stands in one quarter.
pub data Standing {
  department: Label,
  quarter: Quarter,
  heads: List<Text>,
  allowance: Days,
  pledged: Days,
  spent: Int,  // the part of that which is on fully backed requests
  left: Days,
}

// What a lead can change. It has the quarter so that a form which was opened in one can't set the
// allowance of the next.
pub data Settings { name: DepartmentName, quarter: Quarter, allowance: Days, usual_days: Days }

pub Label is fields.Fields
pub Standing is fields.Fields

pub fn label(db: State, id: Str) -> Label {
  saved = db.departments.get(id) else panic("a department is never deleted")
  Label { id, name: saved.name, color: saved.color }
}

pub fn standing(db: State, id: Str, quarter: Quarter) -> Standing {
  budget = db.budget(id, quarter)
  head_ids = db.heads.all().keys().filter(user_id => db.heads.get(user_id) == id)
  Standing {
    department: label(db, id),
    quarter,
    heads: head_ids.map(user_id => account.name_of(db, user_id)).sorted(),
    allowance: budget.allowance,
    pledged: budget.pledged,
    spent: days_spent(db, id, quarter),
    left: budget.left(),
  }
}

fn days_spent(db: State, id: Str, quarter: Quarter) -> Int {
  pledges = db.pledges.all_with_key(it => it.department, id).values()
  pledges
    .filter(it => it.quarter == quarter and db.requests.get(it.request_id)?.place is not none)
    .sum(it => it.days)
}

export query list(_: User, db: State, now: Now) -> List<Standing> {
  standings = db.departments.all().keys().map(id => standing(db, id, Quarter.at(now)))
  standings.sorted_by(it => unicode.name_key(it.department.name))
}

export mutation add(
  _: Staff,
  edit db: State,
  edit tx: Tx,
  name: DepartmentName,
  usual_days: Days,
) -> Text {
  id = tx.new_id()
  check_new_name(db, id, name)
  color = db.departments.size() % color_count + 1
  db.departments.insert(id, Department { name, usual_days, color })
  id
}

export query settings(_: Staff, db: State, now: Now, id: Text) -> Settings {
  settings_of(db, id, Quarter.at(now))
}

// allow(mass-assignment): The quarter that the page sends is only compared.
export mutation change(
  _: Staff,
  edit db: State,
  edit tx: Tx,
  id: Text,
  edited: Edit<Settings>,
) -> Settings {
  quarter = Quarter.at(tx.now)
  Settings { name, allowance, usual_days, .. } = edited.over(settings_of(db, id, quarter))
  saved = access.find_department(db, id)
  if name != saved.name { check_new_name(db, id, name) }
  pledged = db.budget(id, quarter).pledged
  if allowance < pledged {
    fail calls.invalid(
      "They've already pledged {in_days(pledged)} this quarter.",
      field: "allowance",
    )
  }

  db.departments.put(id, Department { ..saved, name, usual_days })
  db.budgets.put((id, quarter), Budget { allowance, pledged })
  settings_of(db, id, quarter)
}

fn settings_of(db: State, id: Str, quarter: Quarter) -> Settings {
  Department { name, usual_days, .. } = access.find_department(db, id)
  Settings { name, quarter, allowance: db.budget(id, quarter).allowance, usual_days }
}

fn check_new_name(db: State, id: Str, name: Str) {
  names.check_is_legible(name)
  if names.is_taken_by_department(db, id, name) {
    fail calls.invalid("There's already a department with that name.", field: "name")
  }
}
