// Runs generated steps on the server and on the model in plain_board.tests, and compares the two.
import calls { Edit, Seen }
import server/scenarios { TestClient, kill, start, wait }
import ./board { Link }
import ./charity {
  abandon_call, charity, close_request, details, merge_call, pledge, pledging, post, reprice,
}
import ./closing
import ./departments { Settings }
import ./ledger { Entry }
import ./logins { appointing, invited, signed_in }
import ./main { play }
import ./moves { Move }
import ./outlook
import ./people { Position }
import ./plain_board { Department, Head, Model, Person, Tool }
import ./queue
import ./schedule
import ./withdrawals

type Amount = Int where 1 <= it <= 9
type Allowance = Int where 0 <= it <= 24

// The steps that name a Person are often by the wrong one, so the others are there to get further.
type Step =
  | give(Head, Tool, Amount)
  | confirm(Head, Tool, Amount)  // as completing it, from a screen that may be out of date
  | complete(Head, Tool)
  | take_back(Head, Tool)  // her department's first pledge to it
  | take_latest(Person)    // whoever's pledge that is
  | set_price(Person, Tool, Amount)
  | match_price(Tool)  // to what has been pledged
  | close(Person, Tool)
  | reopen(Person, Tool)
  | start(Person, Tool)
  | put_back(Person, Tool)
  | ship(Person, Tool)
  | abandon(Person, Tool)
  | merge(Person, Tool, Tool)
  | move_own(Head)       // her department's first pledge on a duplicate
  | move_latest(Person)  // whoever's pledge that is, and wherever
  | start_next
  | put_back_oldest
  | ship_latest
  | abandon_latest
  | allot(Department, Allowance, Allowance)
  | allot_nearly_all(Department, Amount)  // that many days short of 1,000
  | move(Head, Department?)
  | next_quarter
  | crash

type Steps = List<Step> where it.size <= 40

// The server's side, with its lists in the model's order.
data Trial {
  model: Model,
  clients: List<TestClient>,
  tool_ids: List<Text>,
  department_ids: List<Text>,
}

fn everyone_signed_in() -> List<TestClient> {
  ["fay", "eve", "cal", "dev", "admin"].map(name => signed_in(name))
}

fn Trial.new() -> Trial {
  (cast, model) = (charity(), Model {})
  department_ids = cast.lead.send(Server.departments.list()).map(it => it.department.id).reversed()
  _ = invited("Cal", :head, department_ids[Int(Department.events)])
  tool_ids = Tool.all.map(tool => {
    id = post(if model.askers[Int(tool)] is :events { cast.eve } else { cast.fay }, tool.name)
    if model.prices[Int(tool)] is some(price) { reprice(cast.dev, id, price) }
    id
  })

  Trial { model, clients: everyone_signed_in(), tool_ids, department_ids }
}

fn Trial.client(self, who: Person) -> TestClient { @clients[Int(who)] }
fn Trial.id(self, tool: Tool) -> Text { @tool_ids[Int(tool)] }

// A server's error isn't a refusal, so it fails the test.
fn agree(is_allowed: Bool, call: fn() fails calls.CallError) -> Bool {
  call() catch e {
    expect e.kind is :invalid | :forbidden and not is_allowed
    return false
  }

  expect is_allowed
  true
}

// Returns whether the step was accepted.
fn Trial.take_step(edit self, step: Step) -> Bool {
  match step {
    :give(head, tool, days) => @give(head.person(), tool, days)
    :confirm(head, tool, days) => @confirm(head.person(), tool, days)
    :complete(head, tool) => @confirm(head.person(), tool, max(1, @model.needed(tool)))
    :take_back(head, tool) => {
      own = @model.headed[Int(head)]
      at = @model.gifts.find_where(it => it.department == own and it.tool == tool)
      @take_back(head.person(), at else return false)
    }
    :take_latest(who) => @model.gifts.size > 0 and @take_back(who, @model.gifts.size - 1)
    :set_price(who, tool, price) => @set_price(who, tool, price)
    :match_price(tool) => @set_price(:dev, tool, max(1, @model.pledged(tool)))
    :close(who, tool) =>
      agree(@model.close(who, tool), () => close_request(@client(who), @id(tool)))
    :reopen(who, tool) => {
      agree(@model.reopen(who, tool), () => @client(who).send(Server.closing.reopen(@id(tool))))
    }
    :start(who, tool) => {
      agree(@model.start(who, tool), () => @client(who).send(Server.queue.start(@id(tool))))
    }
    :put_back(who, tool) => {
      agree(@model.put_back(who, tool), () => @client(who).send(Server.queue.put_back(@id(tool))))
    }
    :ship(who, tool) => {
      agree(@model.ship(who, tool), () => @client(who).send(Server.queue.ship(@id(tool))))
    }
    :abandon(who, tool) => {
      agree(@model.abandon(who, tool), () => @client(who).send(abandon_call(@id(tool))))
    }
    :merge(who, tool, kept) => {
      call = merge_call(@id(tool), @id(kept))
      agree(@model.merge(who, tool, kept), () => @client(who).send(call))
    }
    :move_own(head) => {
      own = @model.headed[Int(head)]
      at = @model.gifts.find_where(it => it.department == own and @model.is_merged(it.tool))
      @move_gift(head.person(), at else return false)
    }
    :move_latest(who) => @model.gifts.size > 0 and @move_gift(who, @model.gifts.size - 1)
    :start_next => @take_step(:start(:dev, @model.queue.first() else return false))
    :put_back_oldest => @take_step(:put_back(:dev, @model.building.first() else return false))
    :ship_latest => @take_step(:ship(:dev, @model.building.last() else return false))
    :abandon_latest => {
      @take_step(:abandon(:lead, (@model.building + @model.queue).last() else return false))
    }
    :allot(department, days, usual_days) => @allot(department, days, usual_days)
    :allot_nearly_all(department, short) => @allot(department, 1000 - short, 20)
    :move(head, department) => {
      @move(head, department)
      true
    }
    :next_quarter => {
      kill()
      wait(24h * 91)
      start([])
      @clients = everyone_signed_in()
      @model.next_quarter()
      true
    }
    :crash => {
      kill()
      start([])
      true
    }
  }
}

fn Trial.give(edit self, who: Person, tool: Tool, days: Int) -> Bool {
  agree(@model.give(who, tool, days), () => pledge(@client(who), @id(tool), days))
}

fn Trial.confirm(edit self, who: Person, tool: Tool, days: Int) -> Bool {
  call = pledging(@client(who), @id(tool), days, must_complete: true)
  agree(@model.confirm(who, tool, days), () => { _ = @client(who).send(call) })
}

fn Trial.set_price(edit self, who: Person, tool: Tool, price: Int) -> Bool {
  agree(@model.set_price(who, tool, price), () => reprice(@client(who), @id(tool), price))
}

// Anyone can find a pledge in its department's ledger, which has the newest first.
fn Trial.entry(self, who: Person, at: Int) -> Entry {
  department = @model.gifts[at].department
  newer_count = @model.gifts[at + 1..].count(it => it.department == department)
  entries = @client(who).send(Server.ledger.statement(@department_ids[Int(department)])).entries
  entries[newer_count]
}

fn Trial.take_back(edit self, who: Person, at: Int) -> Bool {
  call = Server.withdrawals.withdraw(Seen.of(@entry(who, at).stake))
  agree(@model.take_back(who, at), () => @client(who).send(call))
}

// This confirms the model's figures, and not the server's.
fn Trial.move_gift(edit self, who: Person, at: Int) -> Bool {
  gift = copy @model.gifts[at]
  (kept, days) = (@model.kept(gift.tool) else Tool.map, @model.movable(gift) else gift.days)
  confirmed = Move {
    pledge_id: @entry(who, at).stake.id,
    kept: Link { id: @id(kept), title: kept.name },
    price: @model.prices[Int(kept)] else panic("it has been open"),
    days,
    completes: days == @model.needed(kept),
  }

  agree(@model.move_gift(who, at), () => @client(who).send(Server.moves.move(Seen.of(confirmed))))
}

fn Trial.allot(edit self, department: Department, allowance: Int, usual_days: Int) -> Bool {
  (lead, id) = (@client(:lead), copy @department_ids[Int(department)])
  shown = lead.send(Server.departments.settings(id))
  call = Server.departments.change(id, Edit.of(shown, Settings { ..shown, allowance, usual_days }))
  agree(@model.allot(department, allowance, usual_days), () => { _ = lead.send(call) })
}

fn Trial.move(edit self, head: Head, department: Department?) {
  everyone = @client(:lead).send(Server.people.list())
  her = everyone.first_where(it => it.email == "{head.name}@example.com") else panic("she's listed")
  department_id = department.map(it => copy @department_ids[Int(it)]) else ""
  change = appointing(her.id, her.position, Position { role: :head, department_id })
  _ = @client(:lead).send(change)
  @model.headed[Int(head)] = department
}

fn titles(tools: [Tool]) -> List<Text> { tools.map(tool => Text(tool.name)) }

fn Trial.expect_agreement(self) {
  (model, reader) = (@model, @client(:dev))
  shown = reader.send(Server.schedule.current())
  expect shown.waiting.map(it => it.card.title) == titles(model.queue)
  expect shown.building.map(it => it.title) == titles(model.building)
  expect shown.recently_shipped.map(it => it.title) == titles(model.shipped.reversed())
  for i, waiting in shown.waiting {
    expect waiting.days_ahead == (model.building + model.queue[..i]).sum(it => model.pledged(it))
  }

  for tool in Tool.all {
    page = details(reader, @id(tool))
    card = page.card
    expect card.stage.name == model.stage(tool) and card.price == model.prices[Int(tool)]
    expect card.pledged == model.pledged(tool)
    expect card.position == model.queue.find(tool).map(at => at + 1)
    expect page.kept?.id == model.kept(tool).map(it => @id(it))
    expect page.duplicates.map(it => it.title)
      == titles(Tool.all.filter(it => model.kept(it) == tool))
    waiting = model.gifts.filter(it => model.kept(it.tool) == tool and model.stage(tool) == "open")
    expect page.waiting.sum(it => it.days) == waiting.sum(it => it.days)
  }

  for department in Department.all {
    statement = reader.send(Server.ledger.statement(@department_ids[Int(department)]))
    spent = model.gifts_this_quarter(department).filter(it => model.is_backed(it.tool))
    expect statement.standing.allowance == model.allowances[Int(department)]
    expect statement.standing.left == model.left(department)
    credits = model.credits.filter(it => it.department == department)
    expect statement.credits.map(it => (copy it.title, it.days)).sorted()
      == credits.map(it => (Text(it.tool.name), it.days)).sorted()
    expect statement.standing.spent == spent.sum(it => it.days)
    expect statement.entries.reversed().map(it => (copy it.title, it.stake.days))
      == model.gifts
        .filter(it => it.department == department)
        .map(it => (Text(it.tool.name), it.days))
  }

  for head in Head.all {
    mine = @client(head.person()).send(Server.outlook.mine())
    department = model.headed[Int(head)]
    expect mine.map(it => Int(it.standing.left)) == department.map(it => model.left(it))
    expect mine.map(it => it.within_reach.map(card => card.title))
      == department.map(it => titles(model.suggestions(it)))
    expect mine.map(it => it.followed.map(card => card.title).sorted())
      == department.map(it => titles(model.followed(it)).sorted())
    expect (mine?.withdrawable else []).reversed()
        .filter_map(it => it.move.map(move => Int(move.days)))
      == model.gifts.filter(it => it.department == department).filter_map(it => model.movable(it))
  }
}

// So that a run can begin with pledges to withdraw, and requests that are nearly backed.
const opening: List<Step> = [
  :give(:eve, :map, 2), :give(:fay, :map, 1), :give(:cal, :app, 3), :give(:fay, :rota, 5),
]

test "the server agrees with a plain model of pledges and the queue" (
  has_opening: Bool,
  steps: Steps,
) with scenarios {
  set_time_limit(5m)
  play(() => expect_agreement_on(if has_opening { opening + steps } else { steps }))
}

test "they agree when the run begins with days waiting on a duplicate" (steps: Steps)
    with scenarios {
  set_time_limit(5m)
  play(
    () => expect_agreement_on(
      opening + [:merge(:dev, :rota, :app), :merge(:dev, :map, :app)] + steps
    )
  )
}

test "they agree when the run begins with two being built and one waiting" (steps: Steps)
    with scenarios {
  set_time_limit(5m)
  building: List<Step> = [
    :complete(:eve, :rota), :complete(:eve, :map), :complete(:fay, :app), :start_next, :start_next,
  ]
  play(() => expect_agreement_on(opening + building + steps))
}

fn expect_agreement_on(steps: [Step]) {
  var trial = Trial()
  for step in steps {
    _ = trial.take_step(step)
    trial.expect_agreement()
  }
}

// Generated steps seldom get this far. The answers here are worked out by hand, so they check the
// model too.
test "they agree on a story that has every kind of step" with scenarios {
  set_time_limit(2m)
  story: [(Step, Bool)] = [
    (:give(:eve, :app, 7), true),
    (:give(:cal, :rota, 6), false),  // Her colleague has left them only 5 days.
    (:give(:cal, :rota, 5), true),
    (:allot(:events, 11, 4), false),
    (:allot(:events, 13, 4), true),
    (:close(:fay, :app), false),  // Events is backing it.
    (:take_back(:cal, :app), true),
    (:close(:fay, :app), true),
    (:give(:eve, :app, 1), false),
    (:reopen(:fay, :app), false),
    (:reopen(:lead, :app), true),
    (:move(:cal, :fundraising), true),
    (:take_latest(:cal), false),  // She made it, but it belongs to Events.
    (:complete(:cal, :map), true),
    (:take_latest(:fay), false),
    (:match_price(:rota), true),
    (:start(:dev, :rota), false),
    (:start(:fay, :map), false),
    (:set_price(:eve, :blog, 8), false),
    (:set_price(:lead, :blog, 8), true),
    (:give(:eve, :blog, 5), true),
    (:crash, true),
    (:next_quarter, true),
    (:start_next, true),
    (:take_back(:eve, :blog), true),
    (:give(:eve, :blog, 5), false),    // Those days went back to last quarter, and this one has 4.
    (:confirm(:fay, :app, 9), false),  // It needs 14.
    (:complete(:fay, :app), true),
    (:start(:lead, :rota), true),
    (:put_back(:eve, :rota), false),
    (:put_back_oldest, true),
    (:put_back(:lead, :rota), true),
    (:start(:dev, :rota), false),  // The map was fully backed first.
    (:ship(:dev, :map), false),
    (:start(:dev, :map), true),
    (:start(:dev, :rota), true),
    (:put_back(:dev, :app), false),
    (:ship(:dev, :app), false),
    (:ship_latest, true),
    (:ship(:lead, :map), true),
    (:move(:eve, none), true),
    (:give(:eve, :blog, 1), false),
    (:close(:eve, :blog), false),
    (:abandon(:lead, :map), false),
    (:allot_nearly_all(:fundraising, 3), true),
    (:abandon_latest, true),
    (:merge(:dev, :app, :blog), false),
    (:move_own(:fay), false),
    (:move_latest(:fay), false),
  ]

  play(() => { _ = act_out(story) })
}

test "they agree on what comes back from pledges that were made in two quarters" with scenarios {
  set_time_limit(2m)
  story: [(Step, Bool)] = [
    (:give(:eve, :app, 5), true),
    (:complete(:fay, :map), true),
    (:next_quarter, true),
    (:give(:cal, :app, 2), true),
    (:abandon(:lead, :app), false),
    (:complete(:fay, :app), true),
    (:complete(:eve, :rota), true),
    (:abandon(:dev, :app), false),
    (:abandon(:lead, :app), true),  // from the middle of the queue
    (:crash, true),
    (:abandon(:lead, :app), false),
    (:take_back(:eve, :app), false),
    (:start_next, true),
    (:abandon(:lead, :map), true),
    (:start_next, true),
    (:set_price(:dev, :blog, 8), true),
    (:complete(:eve, :blog), true),  // Without the 7 days that came back, she'd have only 1.
  ]

  play(() => { expect act_out(story).allowances == [20 + 7 + 6, 12 + 7] })
}

test "they agree on a chain of merges, with pledges from two quarters" with scenarios {
  set_time_limit(2m)
  story: [(Step, Bool)] = [
    (:give(:eve, :app, 2), true),
    (:give(:cal, :app, 7), true),
    (:next_quarter, true),
    (:give(:fay, :rota, 1), true),
    (:merge(:fay, :app, :rota), false),
    (:merge(:dev, :app, :rota), true),
    (:move_own(:cal), true),
    (:merge(:lead, :rota, :map), true),
    (:merge(:lead, :map, :app), false),
    (:close(:fay, :map), false),
    (:crash, true),
    (:move_latest(:fay), false),
    (:move_latest(:eve), true),  // Those 2 days have now moved twice.
    (:move_own(:eve), true),     // Just 4 of the 7 fit.
    (:move_own(:fay), false),
    (:abandon(:lead, :map), true),
    (:move_own(:eve), false),
    (:take_back(:eve, :app), true),
  ]

  play(() => { expect act_out(story).allowances == [20, 12 + 6] })
}

// Each step comes with whether it should be accepted.
fn act_out(story: [(Step, Bool)]) -> Model {
  var trial = Trial()
  for (step, is_accepted) in story {
    expect (step, trial.take_step(step)) == (step, is_accepted)
    trial.expect_agreement()
  }

  trial.model
}
