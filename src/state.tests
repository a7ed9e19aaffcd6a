// These tests break each rule in `State.rules` on purpose. The mutations never do, so nothing else
// would notice if a rule were weakened or removed.

fn is_allowed(user_id: Str, role: Int = 0, make_edit: fn(edit State)) -> Bool {
  before = State {}
  var after = copy before, tx = saved_state.fake_tx(user_id, Moment.epoch(), role)
  make_edit(edit after)
  saved_state.run_rules(before, after, edit tx)
  tx.broken_rule is none
}

test "only a lead can set someone else's name" {
  expect is_allowed("ann", current => current.names.put("ann", "Ann"))
  expect not is_allowed("bo", current => current.names.put("ann", "Ann"))
  expect is_allowed("bo", Role.lead.rank(), current => current.names.put("ann", "Ann"))
}

test "only a lead sets up departments and their heads" {
  events = Department { name: "Events", usual_days: 10, color: 1 }
  expect is_allowed("bo", Role.lead.rank(), current => current.departments.put("e", events))
  expect not is_allowed("bo", each(0, 1), current => current.departments.put("e", events))
  expect not is_allowed("bo", each(0, 1), current => current.heads.put("bo", "e"))
}

test "only a lead sets an allowance" {
  key = ("e", Quarter.at(Moment.epoch()))
  expect is_allowed("bo", Role.lead.rank(), current => current.budgets.put(key, Budget {
    allowance: 5,
  }))

  expect not is_allowed("bo", each(0, 1), current => current.budgets.put(key, Budget {
    allowance: 5,
  }))
}
