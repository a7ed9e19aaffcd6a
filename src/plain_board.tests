// A plain model of the brief and the notes. It calls none of the server's code.

pub type Department = fundraising | events
pub type Head = fay | eve | cal
pub type Person = fay | eve | cal | dev | lead
pub type Tool = map | app | rota | blog

pub fn Head.person(self) -> Person { Person.all[Int(self)] }

pub data Gift { department: Department, tool: Tool, days: Int, quarter: Int }
pub data Credit { department: Department, tool: Tool, days: Int }

// Each list has an item for each department, person or tool, in the order above.
pub data Model {
  usual_days: List<Int> = [20, 12],
  allowances: List<Int> = [20, 12],  // for this quarter
  headed: List<Department?> = [:fundraising, :events, :events, none, none],
  askers: List<Department> = [:fundraising, :fundraising, :events, :events],
  prices: List<Int?> = [6, 14, 9, none],
  gifts: List<Gift> = [],
  closed: List<Tool> = [],
  backed: List<Tool> = [],  // in the order that they were fully backed
  queue: List<Tool> = [],
  ever_put_back: List<Tool> = [],
  building: List<Tool> = [],
  shipped: List<Tool> = [],
  abandoned: List<Tool> = [],
  merged_into: List<Tool?> = [none, none, none, none],
  credits: List<Credit> = [],
  quarter: Int = 0,
}

pub fn Model.pledged(self, tool: Tool) -> Int {
  @gifts.filter(it => it.tool == tool).sum(it => it.days)
}

pub fn Model.needed(self, tool: Tool) -> Int { (@prices[Int(tool)] else 0) - @pledged(tool) }

pub fn Model.is_backed(self, tool: Tool) -> Bool { @pledged(tool) == @prices[Int(tool)] }

pub fn Model.gifts_this_quarter(self, department: Department) -> List<Gift> {
  @gifts.filter(it => it.department == department and it.quarter == @quarter)
}

pub fn Model.left(self, department: Department) -> Int {
  @allowances[Int(department)] - @gifts_this_quarter(department).sum(it => it.days)
}

pub fn Model.is_merged(self, tool: Tool) -> Bool { @merged_into[Int(tool)] is not none }

// The end of a duplicate's chain.
pub fn Model.kept(self, tool: Tool) -> Tool? {
  next = try @merged_into[Int(tool)]
  @kept(next) else next
}

// How many of a pledge's days could move now.
pub fn Model.movable(self, gift: Gift) -> Int? {
  kept = try @kept(gift.tool)
  if @stage(kept) == "open" { min(gift.days, @needed(kept)) } else { none }
}

pub fn Model.followed(self, department: Department) -> List<Tool> {
  own = Tool.all.filter(tool => {
    @askers[Int(tool)] == department
      or @gifts.any(it => it.tool == tool and it.department == department)
  })

  unfinished = Tool.all.filter(tool => @stage(tool) is "unpriced" | "open" | "queued" | "building")
  unfinished.filter(tool => own.any(it => it == tool or @kept(it) == tool))
}

pub fn Model.stage(self, tool: Tool) -> Str {
  if @is_merged(tool) { return "merged" }
  if @closed.has(tool) { return "closed" }
  if @queue.has(tool) { return "queued" }
  if @building.has(tool) { return "building" }
  if @shipped.has(tool) { return "shipped" }
  if @abandoned.has(tool) { return "abandoned" }
  if @prices[Int(tool)] is none { "unpriced" } else { "open" }
}

pub fn Model.suggestions(self, department: Department) -> List<Tool> {
  nearly = Tool.all.filter(tool => @stage(tool) == "open" and @pledged(tool) >= @needed(tool))
  nearly.filter(tool => @needed(tool) <= @left(department)).sorted_by(tool => @needed(tool))
}

fn Model.join_queue(edit self, tool: Tool) {
  @backed.push(tool)
  @queue.push(tool)
}

// ## Steps, each of which returns whether it's allowed

pub fn Model.give(edit self, who: Person, tool: Tool, days: Int) -> Bool {
  department = @headed[Int(who)] else return false
  if @is_merged(tool) { return false }
  if @closed.has(tool) or days > @needed(tool) or days > @left(department) { return false }
  @gifts.push(Gift { department, tool, days, quarter: @quarter })
  if @is_backed(tool) { @join_queue(tool) }
  true
}

// A pledge that she has confirmed as completing the request.
pub fn Model.confirm(edit self, who: Person, tool: Tool, days: Int) -> Bool {
  days == @needed(tool) and @give(who, tool, days)
}

pub fn Model.take_back(edit self, who: Person, at: Int) -> Bool {
  if @headed[Int(who)] != @gifts[at].department or @is_backed(@gifts[at].tool) { return false }
  _ = @gifts.remove(at)
  true
}

pub fn Model.set_price(edit self, who: Person, tool: Tool, price: Int) -> Bool {
  if who is not (:dev | :lead) or @closed.has(tool) or @is_backed(tool) { return false }
  if @is_merged(tool) or price < @pledged(tool) { return false }
  @prices[Int(tool)] = price
  if @is_backed(tool) { @join_queue(tool) }
  true
}

pub fn Model.close(edit self, who: Person, tool: Tool) -> Bool {
  asker = @askers[Int(tool)]
  has_other_backer = @gifts.any(it => it.tool == tool and it.department != asker)
  is_shared = has_other_backer or @merged_into.has(tool)
  may_close = who is :dev | :lead or (@headed[Int(who)] == asker and not is_shared)
  if not may_close or @is_merged(tool) or @closed.has(tool) or @is_backed(tool) { return false }
  @closed.push(tool)
  true
}

pub fn Model.reopen(edit self, who: Person, tool: Tool) -> Bool {
  if who is not (:dev | :lead) { return false }
  _ = @closed.remove(@closed.find(tool) else return false)
  true
}

pub fn Model.start(edit self, who: Person, tool: Tool) -> Bool {
  if who is not (:dev | :lead) or @queue.first() != tool { return false }
  @building.push(@queue.remove(0))
  true
}

// It goes to the front, but doesn't pass one that was fully backed earlier and was put back too.
pub fn Model.put_back(edit self, who: Person, tool: Tool) -> Bool {
  if who is not (:dev | :lead) { return false }
  _ = @building.remove(@building.find(tool) else return false)
  earlier = @backed[..@backed.find(tool) else panic("it was being built")]
  @queue.insert(@queue.count(it => @ever_put_back.has(it) and earlier.has(it)), tool)
  @ever_put_back.push(tool)
  true
}

pub fn Model.ship(edit self, who: Person, tool: Tool) -> Bool {
  if who is not (:dev | :lead) { return false }
  @shipped.push(@building.remove(@building.find(tool) else return false))
  true
}

pub fn Model.abandon(edit self, who: Person, tool: Tool) -> Bool {
  if who is not :lead or not (@queue + @building).has(tool) { return false }
  @queue.retain(it => it != tool)
  @building.retain(it => it != tool)
  @abandoned.push(tool)
  for department in Department.all {
    given = @gifts.filter(it => it.tool == tool and it.department == department).sum(it => it.days)
    if given == 0 { continue }
    was = @allowances[Int(department)]
    @allowances[Int(department)] = min(was + given, 999)
    @credits.push(Credit { department, tool, days: @allowances[Int(department)] - was })
  }

  true
}

pub fn Model.merge(edit self, who: Person, tool: Tool, kept: Tool) -> Bool {
  if who is not (:dev | :lead) or tool == kept or @stage(kept) != "open" { return false }
  if @stage(tool) is not ("unpriced" | "open" | "closed") { return false }
  @closed.retain(it => it != tool)
  @merged_into[Int(tool)] = kept
  true
}

pub fn Model.move_gift(edit self, who: Person, at: Int) -> Bool {
  gift = copy @gifts[at]
  (some(kept), some(days)) = (@kept(gift.tool), @movable(gift)) else return false
  if @headed[Int(who)] != gift.department { return false }
  @gifts[at].days -= days
  @gifts.retain(it => it.days > 0)
  @gifts.push(Gift { ..gift, tool: kept, days })
  if @is_backed(kept) { @join_queue(kept) }
  true
}

pub fn Model.allot(edit self, department: Department, days: Int, usual_days: Int) -> Bool {
  if days < @gifts_this_quarter(department).sum(it => it.days) { return false }
  @allowances[Int(department)] = days
  @usual_days[Int(department)] = usual_days
  true
}

pub fn Model.next_quarter(edit self) {
  @quarter += 1
  @allowances = @usual_days
}
