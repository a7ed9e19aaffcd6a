// Runs generated steps on the server and on a plain model of the brief, and compares the two.
import calls
import server/scenarios { TestClient, kill, start, wait }
import ./account { signed_in }
import ./charity { charity, details, pledge, priced, reprice, withdrawing }
import ./main { play }
import ./outlook
import ./schedule

type Head = fay | eve
type Tool = map | app | rota
type Amount = Int where 1 <= it <= 9

type Step =
  | give(Head, Tool, Amount)
  | complete(Head, Tool)
  | take_back(Head, Tool)
  | set_price(Tool, Amount)
  | next_quarter
  | crash

type Steps = List<Step> where it.size <= 20

data Gift { head: Head, tool: Tool, days: Int, quarter: Int }

data Model {
  prices: List<Int> = [6, 14, 9],
  gifts: List<Gift> = [],
  queue: List<Tool> = [],
  quarter: Int = 0,
}

fn Model.pledged(self, tool: Tool) -> Int {
  @gifts.filter(it => it.tool == tool).sum(it => it.days)
}

fn Model.needed(self, tool: Tool) -> Int { @prices[Int(tool)] - @pledged(tool) }

fn Model.left(self, head: Head) -> Int {
  allowance = if head is :fay { 20 } else { 12 }
  allowance - @gifts.filter(it => it.head == head and it.quarter == @quarter).sum(it => it.days)
}

// These three return whether the step is allowed.
fn Model.give(edit self, head: Head, tool: Tool, days: Int) -> Bool {
  if days > @needed(tool) or days > @left(head) { return false }
  @gifts.push(Gift { head, tool, days, quarter: @quarter })
  if @needed(tool) == 0 { @queue.push(tool) }
  true
}

fn Model.take_back(edit self, head: Head, tool: Tool) -> Bool {
  if @queue.has(tool) { return false }
  _ = @gifts.remove(@gifts.find_where(it => it.head == head and it.tool == tool) else return false)
  true
}

fn Model.set_price(edit self, tool: Tool, price: Int) -> Bool {
  if @queue.has(tool) or price < @pledged(tool) { return false }
  @prices[Int(tool)] = price
  if @needed(tool) == 0 { @queue.push(tool) }
  true
}

fn Model.suggestions(self, head: Head) -> List<Tool> {
  nearly =
    Tool.all.filter(tool => not @queue.has(tool) and 2 * @pledged(tool) >= @prices[Int(tool)])
  nearly.filter(tool => @needed(tool) <= @left(head)).sorted_by(tool => @needed(tool))
}

// A server's error isn't a refusal, so it fails the test.
fn is_accepted(call: fn() fails calls.CallError) -> Bool {
  call() catch e {
    expect e.kind is :invalid | :forbidden
    return false
  }

  true
}

fn expect_agreement(model: Model, heads: [TestClient], ids: [Text]) {
  waiting = heads[0].send(Server.schedule.current()).waiting
  expect waiting.map(it => it.card.title) == model.queue.map(tool => Text(tool.name))
  expect ids.map(id => Int(details(heads[0], id).card.pledged))
    == Tool.all.map(tool => model.pledged(tool))
  for head in Head.all {
    shown = heads[Int(head)].send(Server.outlook.mine()) else panic("she heads a department")
    expect shown.standing.left == model.left(head)
    expect shown.within_reach.map(it => it.title)
      == model.suggestions(head).map(tool => Text(tool.name))
  }
}

test "the server agrees with a plain model of pledges and the queue" (steps: Steps) with scenarios {
  set_time_limit(5m)
  play(() => {
    cast = charity()
    var model = Model {}, heads = [copy cast.fay, copy cast.eve], dev = copy cast.dev
    ids = Tool.all.map(tool => priced(cast, cast.fay, tool.name, model.prices[Int(tool)]))
    for step in steps {
      match step {
        :give(head, tool, days) => {
          expect is_accepted(() => pledge(heads[Int(head)], ids[Int(tool)], days))
            == model.give(head, tool, days)
        }
        :complete(head, tool) => {
          days = max(1, model.needed(tool))
          expect is_accepted(() => pledge(heads[Int(head)], ids[Int(tool)], days))
            == model.give(head, tool, days)
        }
        :take_back(head, tool) => if model.gifts.any(it => it.head == head and it.tool == tool) {
          call = withdrawing(heads[Int(head)], ids[Int(tool)])
          expect is_accepted(() => heads[Int(head)].send(call)) == model.take_back(head, tool)
        }
        :set_price(tool, price) => {
          expect is_accepted(() => reprice(dev, ids[Int(tool)], price))
            == model.set_price(tool, price)
        }
        :next_quarter => {
          kill()
          wait(24h * 91)
          start([])
          (heads, dev) = ([signed_in("fay"), signed_in("eve")], signed_in("dev"))
          model.quarter += 1
        }
        :crash => {
          kill()
          start([])
        }
      }

      expect_agreement(model, heads, ids)
    }
  })
}
