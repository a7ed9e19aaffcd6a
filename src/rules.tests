// These tests break each rule on purpose. The mutations never do, so nothing else
// would notice if a rule were weakened or removed.

import server/members
import ./records { Budget, Department, Event, Happening, Pledge, Refund, Request, Stage }

const now = Moment.epoch()

// Fay heads Fundraising and Eve heads Events, which have 10 days each. Fay has asked for a map.
fn sample() -> State {
  var db = State {}
  for (head, id) in [("fay", "fundraising"), ("eve", "events")] {
    db.departments.put(id, Department { name: id, usual_days: 10, color: 1 })
    db.heads.put(head, id)
  }

  db.requests.put("map", request_by("fundraising"))
  db
}

fn request_by(department_id: Str) -> Request {
  Request {
    department_id,
    author_id: "fay",
    posted_at: now,
    since: now,
    title: "Map",
    need: "A map",
  }
}

table role_of(user_id: Str) -> Role {
  "lead" => :lead
  "dev"  => :developer
  else   => :head
}

// Returns the name of the first rule that the edit breaks, or "" if it breaks none. Each request
// that it changes is given a line of history.
fn broken(before: State, user_id: Str, make_edit: fn(edit State)) -> Text {
  broken_unrecorded(before, user_id, db => {
    make_edit(edit db)
    for id in db.requests.all().keys() {
      if db.requests.get(id) != before.requests.get(id) { add_line(edit db, user_id, id) }
    }
  })
}

fn add_line(edit db: State, user_id: Str, request_id: Str) {
  db.events.put(request_id, Event {
    request_id,
    author_id: user_id,
    role: role_of(user_id),
    department_id: db.heads.get(user_id),
    at: now,
    what: :reworded,
  })
}

fn broken_unrecorded(before: State, user_id: Str, make_edit: fn(edit State)) -> Text {
  var after = copy before, tx = saved_state.fake_tx(user_id, now, role_of(user_id).rank())
  make_edit(edit after)
  saved_state.run_rules(before, after, edit tx)
  tx.broken_rule.map(error => Text(error.text())) else ""
}

test "only a lead can set someone else's name" {
  expect broken(sample(), each("fay", "lead"), db => db.names.put("fay", "Fay")) == ""
  expect broken(sample(), each("eve", "dev"), db => db.names.put("fay", "Fay")).contains("name")
}

test "nobody takes a name that's in use" {
  var db = sample()
  db.names.put("eve", "Eve")
  expect broken(db, "eve", it => it.names.put("eve", "EVE")) == ""
  expect broken(db, each("fay", "lead"), it => it.names.put("fay", "eve ")).contains("in use")

  // Namesakes from before this rule don't hold up other changes.
  db.names.put("dev", "Eve")
  expect broken(db, "fay", it => it.names.put("fay", "Fay")) == ""
  expect broken(db, "dev", it => it.names.put("dev", "Dev")) == ""
}

test "a new name is legible, and an older one that isn't holds nothing up" {
  backward = Department { name: "\u{202e}stnevE", usual_days: 10, color: 1 }
  expect broken(sample(), "fay", db => db.names.put("fay", "\u{3164}")).contains("legible")
  expect broken(sample(), "lead", db => db.departments.put("events", backward)).contains("legible")

  var db = sample()
  db.departments.put("events", backward)
  expect broken(db, "lead", it => it.departments.put("events", Department {
    ..backward,
    usual_days: 5,
  })) == ""
}

test "an invitation lasts only while its sender is a lead" {
  var tx = saved_state.fake_tx("lead", now, Role.lead.rank())
  (database, permission) = (state.database, members.allowed_by_app())
  bo = members.add_account(edit tx, "bo", members.no_password(), database).id
  cy = members.add_account(edit tx, "cy", members.no_password(), database).id
  members.set_role(edit tx, bo, Role.lead.rank(), permission, database)
  var sent = sample()
  sent.senders.put(cy, bo)
  expect vouched_invitations(sent, sent, tx)
  expect not vouched_invitations(sample(), sent, tx)  // It wasn't Bo who made this change.
  expect not vouched_invitations(sent, sample(), tx)

  if each(true, false) {
    members.disable(edit tx, bo, permission, database)
  } else {
    members.set_role(edit tx, bo, Role.developer.rank(), permission, database)
  }

  saved_state.run_rules(sent, sent, edit tx)
  expect tx.broken_rule is some(error) and error.text().contains("its sender is a lead")
}

test "only a lead sets up departments and their heads" {
  (rule, other) = ("sets up departments", each("eve", "dev"))
  policy = Department { name: "Policy", usual_days: 10, color: 1 }
  expect broken(sample(), "lead", db => db.departments.put("policy", policy)) == ""
  expect broken(sample(), other, db => db.departments.put("policy", policy)).contains(rule)
  expect broken(sample(), other, db => db.heads.put(other, "fundraising")).contains(rule)
}

test "no department takes another's name, and older namesakes hold nothing up" {
  twin = Department { name: "E vents", usual_days: 10, color: 1 }
  expect broken(sample(), "lead", db => db.departments.put("events", twin)) == ""
  expect broken(sample(), "lead", db => db.departments.put(each("new", "fundraising"), twin))
    .contains("another's name")

  var db = sample()
  db.departments.put("twin", twin)
  expect broken(db, "lead", it => it.departments.put("twin", Department { ..twin, usual_days: 0 }))
    == ""
}

test "not even a lead deletes a department" {
  renamed = Department { name: "Galas", usual_days: 0, color: 1 }
  expect broken(sample(), "lead", db => db.departments.put("events", renamed)) == ""
  expect broken(sample(), "lead", db => db.departments.remove("events")).contains("never deleted")
}

test "only a lead sets an allowance" {
  key = ("events", Quarter.at(now))
  more = Budget { allowance: 50 }
  expect broken(sample(), "lead", db => db.budgets.put(key, more)) == ""
  expect broken(sample(), each("eve", "dev"), db => db.budgets.put(key, more)).contains("allowance")
}

test "only its department words a request" {
  (rule, other) = ("words a request", each("eve", "dev", "lead"))
  reworded = Request { ..request_by("fundraising"), title: "Atlas" }
  expect broken(sample(), "fay", db => db.requests.put(each("map", "new"), reworded)) == ""
  expect broken(sample(), other, db => db.requests.put(each("map", "new"), reworded)).contains(rule)
  expect broken(sample(), other, db => db.requests.put("map", request_by("events"))).contains(rule)
  expect broken(sample(), other, db => db.requests.remove("map")).contains(rule)
}

test "a new title has no direction marks, and an older one that has holds nothing up" {
  backward = Request { ..request_by("fundraising"), title: "Map\u{2067}" }
  expect broken(sample(), "fay", it => it.requests.put(each("map", "new"), backward))
    .contains("direction")

  var db = sample()
  db.requests.put("map", backward)
  reworded = Request { ..backward, need: "More" }
  expect broken(db, "fay", it => it.requests.put("map", reworded)) == ""
}

// The map costs 6 days.
fn priced_sample() -> State {
  var db = sample()
  db.requests.put("map", Request { ..request_by("fundraising"), price: 6, stage: :open })
  db
}

fn change_request(edit db: State, id: Str, change: fn(Request) -> Request) {
  db.requests.put(id, change(db.requests.get(id) else panic("it's in the sample")))
}

fn change_map(edit db: State, change: fn(Request) -> Request) {
  change_request(edit db, "map", change)
}

test "a request's wording is fixed once it's priced" {
  expect broken(priced_sample(), "fay", db => change_map(edit db, it => Request {
    ..it,
    need: "More",
  })).contains("until it's priced")
}

test "only the web team sets a price" {
  expect broken(priced_sample(), each("dev", "lead"), db => change_map(edit db, it => Request {
    ..it,
    price: 1,
  })) == ""

  expect broken(priced_sample(), "fay", db => change_map(edit db, it => Request { ..it, price: 1 }))
    .contains("sets a price")
}

test "a request never loses its price" {
  unpriced = request_by("fundraising")
  expect broken(priced_sample(), each("dev", "lead"), db => db.requests.put("map", unpriced))
    .contains("never loses its price")
}

// Records a pledge to the map by a department's head, under that department's id, without any of
// the mutation's checks.
fn force_pledge(edit db: State, department_id: Str, days: Int, quarter: Quarter = Quarter.at(now)) {
  author_id = if department_id == "events" { "eve" } else { "fay" }
  made = Pledge { request_id: "map", department_id, quarter, days, author_id, made_at: now }
  db.pledges.put(department_id, made)
  db.budgets.put((department_id, quarter), Budget { allowance: 10, pledged: days })
  request = db.requests.get("map") else panic("it's in the sample")
  if request.pledged + days < 6 {
    db.requests.put("map", Request { ..request, pledged: request.pledged + days })
  } else {
    db.backed_count += 1
    db.requests.put("map", Request {
      ..request,
      pledged: 6,
      stage: :queued,
      place: db.backed_count,
    })
  }
}

// The map is third in the queue, on 6 days from Events.
fn queued_sample() -> State {
  var db = State { ..priced_sample(), backed_count: 2 }
  force_pledge(edit db, "events", 6)
  db
}

test "only its department makes a pledge" {
  expect broken(priced_sample(), "eve", db => force_pledge(edit db, "events", each(2, 6))) == ""
  expect broken(
    priced_sample(),
    each("fay", "dev", "lead"),
    db => force_pledge(edit db, "events", 2),
  ).contains("only its department makes")
}

test "a pledge comes from this quarter's allowance" {
  next = Quarter.at(now + 24h * 100)
  expect broken(priced_sample(), "eve", db => force_pledge(edit db, "events", 2, next))
    .contains("this quarter")
}

test "a closed request takes no pledge" {
  var closed = priced_sample()
  move_map(edit closed, :closed)
  expect broken(closed, "eve", db => force_pledge(edit db, "events", 2)).contains("an open request")
}

test "the totals follow the pledges" {
  key = ("events", Quarter.at(now))
  expect broken(queued_sample(), "eve", db => db.budgets.put(key, Budget { allowance: 10 }))
    .contains("a department's total")
  expect broken(priced_sample(), "eve", db => change_map(edit db, it => Request {
    ..it,
    pledged: 1,
  })).contains("a request's total")
}

test "no request takes an earlier place, or gives up the one that it has" {
  rule = "queue in the order"
  jumps = broken(State { ..priced_sample(), backed_count: 2 }, "eve", db => {
    force_pledge(edit db, "events", 6)
    change_map(edit db, it => Request { ..it, place: 2 })
  })

  expect jumps.contains(rule)
  expect broken(queued_sample(), "lead", db => change_map(edit db, it => Request {
    ..it,
    place: 1,
  })).contains(rule)

  expect broken(queued_sample(), "lead", db => { db.backed_count = 0 }).contains(rule)
}

// The proof of the queue's numbering rests on this.
test "the store won't save two requests with the same place" {
  db = queued_sample()
  third = db.requests.get("map") else panic("it's in the sample")
  stage: Stage = each(:queued, :building, :shipped)
  expect db.requests.has_conflict("app", Request { ..third, stage })
  expect not db.requests.has_conflict("app", Request { ..third, stage, place: 4 })
}

// Events has pledged 2 of the map's 6 days.
fn pledged_sample() -> State {
  var db = priced_sample()
  force_pledge(edit db, "events", 2)
  db
}

fn force_withdrawal(edit db: State) {
  db.pledges.remove("events")
  db.budgets.put(("events", Quarter.at(now)), Budget { allowance: 10 })
  change_map(edit db, it => Request { ..it, pledged: 0, stage: :open, place: none })
}

test "only its department withdraws a pledge, and only until the request is fully backed" {
  expect broken(pledged_sample(), "eve", force_withdrawal) == ""
  expect broken(pledged_sample(), each("fay", "dev", "lead"), force_withdrawal)
    .contains("only its department")
  expect broken(queued_sample(), "eve", force_withdrawal).contains("final once")
}

fn move_map(edit db: State, stage: Stage) { change_map(edit db, it => Request { ..it, stage }) }

test "only the web team builds, starting from the front" {
  rule = "only the web team starts"
  expect broken(queued_sample(), each("dev", "lead"), db => move_map(edit db, :building)) == ""
  expect broken(queued_sample(), "fay", db => move_map(edit db, :building)).contains(rule)
  expect broken(queued_sample(), "dev", db => move_map(edit db, :shipped)).contains(rule)

  var behind = queued_sample()
  behind.requests.put("app", Request {
    ..request_by("events"),
    stage: :queued,
    price: 1,
    pledged: 1,
    place: 2,
  })

  expect broken(behind, "lead", db => move_map(edit db, :building)).contains(rule)
}

fn sample_at(stage: Stage) -> State {
  var db = queued_sample()
  move_map(edit db, stage)
  db
}

test "only the web team puts a request back, and only one that's being built" {
  (rule, db) = ("only the web team starts", sample_at(:building))
  expect broken(db, each("dev", "lead"), it => move_map(edit it, :queued)) == ""
  expect broken(db, each("fay", "eve"), it => move_map(edit it, :queued)).contains(rule)
  expect broken(sample_at(:shipped), "lead", it => move_map(edit it, :queued)).contains("is final")
}

// A lead may make each of the other changes by itself.
test "putting a request back changes no price, pledge or allowance" {
  var db = sample_at(:building)
  db.requests.put("app", Request { ..request_by("fundraising"), price: 6, stage: :open })
  (changed, is_put_back) = (each("price", "allowance", "usual allowance"), each(false, true))
  outcome = broken(db, "lead", it => {
    if is_put_back { move_map(edit it, :queued) }
    match changed {
      "price" => change_request(edit it, "app", app => Request { ..app, price: 7 })
      "allowance" =>
        it.budgets.put(("events", Quarter.at(now)), Budget { allowance: 16, pledged: 6 })
      else => it.departments.put("events", Department { name: "events", usual_days: 16, color: 1 })
    }
  })

  expect if is_put_back { outcome.contains("putting a request back") } else { outcome == "" }

  // Other rules stop a lead from touching a pledge, so this asks just the one.
  var after = copy db
  move_map(edit after, :queued)
  after.pledges.remove("events")
  expect not free_put_backs(db, after)
}

test "only a lead abandons a request, and only one that's waiting or being built" {
  (rule, db) = ("only a lead abandons", sample_at(each(:queued, :building)))
  expect broken(db, "lead", it => move_map(edit it, :abandoned)) == ""
  expect broken(db, each("dev", "fay"), it => move_map(edit it, :abandoned)).contains(rule)
  expect broken(sample_at(:shipped), "lead", it => move_map(edit it, :abandoned)).contains(rule)
}

test "a request stays abandoned" {
  db = sample_at(:abandoned)
  expect broken(db, "lead", it => move_map(edit it, :queued)).contains("is final")
  expect broken(db, "lead", it => move_map(edit it, each(:building, :shipped)))
    .contains("only the web team starts")
}

fn keeps_stage_rules(before: State, after: State, user_id: Str) -> Bool {
  tx = saved_state.fake_tx(user_id, now, role_of(user_id).rank())
  lasting_requests(before, after)
    and unpriced_at_first(before, after)
    and built_in_turn(before, after, tx)
    and lead_abandons(before, after, tx)
    and final_backing(before, after)
}

fn request_at(stage: Stage) -> Request {
  match stage {
    :unpriced => request_by("fundraising")
    :open | :closed | :merged => Request { ..request_by("fundraising"), stage, price: 6 }
    else => Request { ..request_by("fundraising"), stage, price: 6, pledged: 6, place: 1 }
  }
}

// Until a request is fully backed, it's other rules that say who may change its stage.
table may_change_stage(from: Stage, to: Stage, role: Role) -> Bool {
  :queued                                  | :building                           | :developer or :lead => true
  :building                                | :queued or :shipped                 | :developer or :lead => true
  :queued or :building                     | :abandoned                          | :lead               => true
  _                                        | :building or :shipped or :abandoned | _                   => false
  :unpriced or :open or :closed or :merged | _                                   | _                   => true
  _                                        | _                                   | _                   => false
}

test "of all the changes of stage, just these are allowed" {
  (from, to) = (Stage.all[each(0..Stage.all.size)], Stage.all[each(0..Stage.all.size)])
  var before = sample()
  before.requests.put("map", request_at(from))
  var after = copy before
  after.requests.put("map", request_at(to))
  for user_id in ["fay", "dev", "lead"] {
    expect keeps_stage_rules(before, after, user_id)
      == (from == to or may_change_stage(from, to, role_of(user_id)))
  }
}

test "a request begins unpriced, and is never deleted" {
  (before, stage) = (sample(), Stage.all[each(0..Stage.all.size)])
  var added = copy before, removed = copy before
  added.requests.put("new", request_at(stage))
  removed.requests.remove("map")
  expect keeps_stage_rules(before, added, "lead") == (stage is :unpriced)
  expect not keeps_stage_rules(before, removed, "lead")
  expect broken(before, "fay", db => db.requests.put("new", request_at(:open)))
    .contains("begins unpriced")
}

// Abandons the map, and adds `days` to an allowance, with a record that says `recorded`.
fn force_refund(
  edit db: State,
  department_id: Str,
  days: Int,
  recorded: Int,
  quarter: Quarter = Quarter.at(now),
) {
  move_map(edit db, :abandoned)
  budget = db.budget(department_id, quarter)
  db.budgets.put((department_id, quarter), Budget { ..budget, allowance: budget.allowance + days })
  db.refunds.put((department_id, "map"), Refund { quarter, days: recorded })
}

test "a backer gets back no more than it pledged, in this quarter, as its record says" {
  (rule, db, next) = ("its days back", queued_sample(), Quarter.at(now + 24h * 100))
  expect broken(db, "lead", it => force_refund(edit it, "events", 6, 6)) == ""
  expect broken(db, "lead", it => force_refund(edit it, "events", 7, each(6, 7))).contains(rule)
  expect broken(db, "lead", it => force_refund(edit it, "fundraising", 1, 1)).contains(rule)
  expect broken(db, "lead", it => force_refund(edit it, "events", 6, 6, next)).contains(rule)
}

test "a backer gets its days back once, as the request is abandoned" {
  rule = "its days back"
  expect broken(sample_at(:abandoned), "lead", it => force_refund(edit it, "events", 6, 6))
    .contains(rule)
  expect broken(queued_sample(), "lead", it => {
    force_refund(edit it, "events", 6, 6)
    move_map(edit it, :building)
  }).contains(rule)

  var refunded = queued_sample()
  force_refund(edit refunded, "events", 3, 3)
  expect broken(refunded, "lead", it => force_refund(edit it, "events", 2, 2)).contains(rule)
  expect broken(refunded, "lead", it => it.refunds.remove(("events", "map"))).contains(rule)
}

test "history is only added to, in one's own name" {
  said = Event {
    request_id: "map",
    author_id: "fay",
    role: :head,
    department_id: "fundraising",
    at: now,
    what: :commented("Yes"),
  }

  expect broken(sample(), "fay", db => db.events.put("1", said)) == ""
  expect broken(sample(), "lead", db => db.events.put("1", said)).contains("history")
  forged = each(
    Event { ..said, author_id: "eve" },
    Event { ..said, role: :lead },
    Event { ..said, role: none },
    Event { ..said, department_id: "events" },
    Event { ..said, at: now - 1h },
  )
  expect broken(sample(), "fay", db => db.events.put("1", forged)).contains("history")

  var written = sample()
  written.events.put("1", said)
  expect broken(written, "fay", db => db.events.put("1", Event { ..said, what: :commented("No") }))
    .contains("history")
  expect broken(written, each("fay", "lead"), db => db.events.remove("1")).contains("history")
}

test "each change to a request adds a line to its own history" {
  rule = "is recorded"
  posted = request_by("fundraising")
  expect broken_unrecorded(sample(), "fay", db => db.requests.put("new", posted)).contains(rule)
  expect broken_unrecorded(pledged_sample(), "eve", force_withdrawal).contains(rule)
  for (request_id, is_recorded) in [("map", true), ("app", false)] {
    outcome = broken_unrecorded(priced_sample(), "eve", db => {
      force_pledge(edit db, "events", 2)
      add_line(edit db, "eve", request_id)
    })

    expect if is_recorded { outcome == "" } else { outcome.contains(rule) }
  }
}

fn line_by_fay(what: Happening, at: Moment = now) -> Event {
  Event { request_id: "map", author_id: "fay", role: :head, department_id: "fundraising", at, what }
}

test "nobody adds more than 300 lines in a day, apart from those that finish or undo something" {
  var db = sample()
  db.events.put("yesterday's", line_by_fay(:posted, now - 1s))
  db.events.put("eve's", Event { ..line_by_fay(:posted), author_id: "eve" })
  for i in 0..299 { db.events.put("{i}", line_by_fay(:reworded)) }

  adding: Happening = each(
    :posted,
    :reworded,
    :priced(1),
    :pledged(1),
    :reopened,
    :commented("Hi"),
    :merged_into("app"),
    :moved_to("app", 1),
    :put_back,
  )
  expect broken(db, "fay", it => it.events.put("last", line_by_fay(adding))) == ""
  db.events.put("last", line_by_fay(adding))
  expect broken(db, "fay", it => it.events.put("more", line_by_fay(adding))).contains("daily limit")

  ending: Happening = each(
    :withdrew(1),
    :closed("No"),
    :backed,
    :started,
    :shipped,
    :abandoned("No"),
    :merged_from("app"),
    :moved_from("app", 1),
  )
  expect broken(db, "fay", it => it.events.put("more", line_by_fay(ending))) == ""
}

test "requests and pledges are made in one's own name" {
  (rule, as_eve) =
    ("made in one's own name", Request { ..request_by("fundraising"), author_id: "eve" })
  expect broken(sample(), "fay", db => db.requests.put(each("map", "new"), as_eve)).contains(rule)

  var shared = priced_sample()
  shared.heads.put("cal", "events")
  expect broken(shared, "cal", db => force_pledge(edit db, "events", 2)).contains(rule)
}

test "a head closes only her own requests, and reopens none" {
  expect broken(priced_sample(), each("fay", "dev"), db => move_map(edit db, :closed)) == ""
  expect broken(priced_sample(), "eve", db => move_map(edit db, :closed)).contains("closes only")

  var closed = priced_sample()
  move_map(edit closed, :closed)
  expect broken(closed, "dev", db => move_map(edit db, :open)) == ""
  expect broken(closed, "fay", db => move_map(edit db, :open)).contains("reopens none")
}

test "a head can't close a request that another department is backing" {
  var db = priced_sample()
  force_pledge(edit db, "fundraising", 1)
  expect broken(db, "fay", it => move_map(edit it, :closed)) == ""

  force_pledge(edit db, "events", 2)
  expect broken(db, each("dev", "lead"), it => move_map(edit it, :closed)) == ""
  expect broken(db, "fay", it => move_map(edit it, :closed)).contains("another department")
}

// Events has pledged 2 days to the map. The app and the blog are open too, and cost 6 each.
fn duplicated_sample() -> State {
  var db = pledged_sample()
  for id in ["app", "blog"] {
    db.requests.put(id, Request { ..request_by("fundraising"), price: 6, stage: :open })
  }

  db
}

fn force_merge(edit db: State, id: Str, kept_id: Str) {
  change_request(edit db, id, it => Request { ..it, stage: :merged })
  db.merges.put(id, kept_id)
}

// The map has been merged into the app.
fn merged_sample() -> State {
  var db = duplicated_sample()
  force_merge(edit db, "map", "app")
  db
}

test "only the web team merges a request, into another that's open and doesn't change" {
  (rule, db) = ("only the web team merges", duplicated_sample())
  expect broken(db, each("dev", "lead"), it => force_merge(edit it, "map", "app")) == ""
  expect broken(db, "fay", it => force_merge(edit it, "map", "app")).contains(rule)
  expect broken(db, "dev", it => force_merge(edit it, "map", each("map", "gone"))).contains(rule)
  expect broken(db, "dev", it => move_map(edit it, :merged)).contains(rule)
  expect broken(merged_sample(), "dev", it => force_merge(edit it, "blog", "map")).contains(rule)
  expect broken(db, "dev", it => {
    force_merge(edit it, "map", "app")
    change_request(edit it, "app", kept => Request { ..kept, price: 7 })
  }).contains(rule)
}

test "merging is final" {
  (rule, db) = ("merging is final", merged_sample())
  expect broken(db, "lead", it => move_map(edit it, each(:open, :closed))).contains(rule)
  expect broken(db, "lead", it => change_map(edit it, map => Request { ..map, price: 7 }))
    .contains(rule)
}

test "a duplicate's kept request is at the end of its chain of merges" {
  (rule, db) = ("end of its chain", merged_sample())
  expect broken(db, "dev", it => {
    force_merge(edit it, "app", "blog")
    it.merges.put("map", "blog")
  }) == ""

  expect broken(db, "dev", it => force_merge(edit it, "app", "blog")).contains(rule)
  expect broken(db, "dev", it => it.merges.put(each("map", "app"), "blog")).contains(rule)
  expect broken(db, "dev", it => it.merges.remove("map")).contains(rule)
}

test "a head can't close a request that has had another merged into it" {
  (db, closed) =
    (merged_sample(), Request { ..request_by("fundraising"), price: 6, stage: :closed })
  expect broken(db, "fay", it => it.requests.put("blog", closed)) == ""
  expect broken(db, "dev", it => it.requests.put("app", closed)) == ""
  expect broken(db, "fay", it => it.requests.put("app", closed)).contains("merged into it")
}

// What Events' pledge to the map becomes when so many of its days are moved to the app.
fn moved(days: Int) -> Pledge {
  Pledge {
    request_id: "app",
    department_id: "events",
    quarter: Quarter.at(now),
    days,
    author_id: "eve",
    made_at: now,
  }
}

// Leaves `rest` of Events' 2 days on the map.
fn cut_pledge(edit db: State, rest: Int) {
  was = db.pledges.get("events") else panic("it's in the sample")
  if rest == 0 {
    db.pledges.remove("events")
  } else {
    db.pledges.put("events", Pledge { ..was, days: rest })
  }

  change_map(edit db, it => Request { ..it, pledged: rest })
}

fn force_move(edit db: State, made: Pledge, rest: Int) {
  cut_pledge(edit db, rest)
  db.pledges.put("moved", made)
  change_request(edit db, made.request_id, it => Request { ..it, pledged: made.days })
}

test "only its department moves a pledge, or part of one" {
  (rule, db, days) = ("only its department makes", merged_sample(), each(1, 2))
  expect broken(db, "eve", it => force_move(edit it, moved(days), 2 - days)) == ""
  expect broken(db, each("fay", "lead"), it => force_move(edit it, moved(days), 2 - days))
    .contains(rule)
}

test "a pledge is only edited to leave the rest of it behind" {
  (rule, db) = ("only its department makes", merged_sample())
  expect broken(db, "eve", it => cut_pledge(edit it, 1)).contains(rule)
  expect broken(db, "eve", it => {
    force_move(edit it, moved(1), 1)
    it.pledges.put("events", Pledge { ..moved(1), request_id: "blog" })
  }).contains(rule)
}

test "days only move from a duplicate to its kept request, and keep their quarter and their number" {
  (rule, next) = ("days only move", Quarter.at(now + 24h * 100))
  expect broken(duplicated_sample(), "eve", it => force_move(edit it, moved(2), 0)).contains(rule)
  wrong = each(
    moved(1),
    moved(3),
    Pledge { ..moved(2), request_id: "blog" },
    Pledge { ..moved(2), quarter: next },
  )
  expect broken(merged_sample(), "eve", it => force_move(edit it, wrong, 0)).contains(rule)
}

test "no merge or move changes what a department is allowed, or has pledged" {
  rule = "no merge or move"
  key = ("events", Quarter.at(now))
  expect broken(merged_sample(), "eve", it => {
    force_move(edit it, moved(2), 0)
    it.budgets.put(key, Budget { allowance: 10, pledged: 4 })
  }).contains(rule)

  expect broken(duplicated_sample(), "lead", it => {
    force_merge(edit it, "map", "app")
    it.budgets.put(key, Budget { allowance: 12, pledged: 2 })
  }).contains(rule)
}
