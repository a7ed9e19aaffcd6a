// The rows that the server saves. A form shows the message that follows each `where`.
import json { Json }
import time
import server/store
import ../share/days { Days, Price }
import ../share/quarters { Quarter }
import ./roles { Role }

pub type DepartmentName = Text
  where not it.is_blank() and it.char_count() <= 40, "Enter a name of up to 40 characters."

// `usual_days` is its allowance for any quarter that has no Budget yet. `color` tells its days from
// others' on the page.
pub data Department { name: DepartmentName, usual_days: Days, color: Color }

pub const color_count = 8
pub type Color = Int where 1 <= it <= 8

// One department's days for one quarter.
pub data Budget { allowance: Days, pledged: Days = 0 } where pledged <= allowance

pub fn Budget.left(self) -> Days { @allowance - @pledged }

pub type Title = Text
  where not it.is_blank() and it.char_count() <= 80, "Enter a title of up to 80 characters."

pub type Need = Text
  where not it.is_blank() and it.char_count() <= 4_000,
    "Say what you need, in up to 4,000 characters."

pub type Stage = unpriced | open | queued | building | shipped | closed | abandoned | merged

// `pledged` is the sum of its pledges. `place` is 1 for the first request that was ever fully
// backed, 2 for the second, and so on.
pub data Request {
  department_id: Text,
  author_id: Text,
  posted_at: Moment,
  title: Title,
  need: Need,
  stage: Stage = :unpriced,
  since: Moment,  // when it reached that stage, or for one that's waiting, when it was fully backed
  price: Price? = none,
  pledged: Days = 0,
  place: Int? = none,
}
  where pledged <= (price else 0)
    and (place is not none) == (price == pledged)
    and fits_stage(stage, has_price: price is not none, has_place: place is not none)

pub fn Request.gap(self) -> Days { (@price else 0) - @pledged }

// Whether this is waiting to be started, and was fully backed before `other`.
pub spec fn Request.is_ahead_of(self, other: Request) -> Bool {
  @stage is :queued and @place is some(place) and other.place is some(later) and place < later
}

table fits_stage(stage: Stage, has_price: Bool, has_place: Bool) -> Bool {
  :unpriced          | false                            | false => true
  :open              | true                             | false => true
  :closed or :merged | _                                | false => true
  :queued or :building or :shipped or :abandoned | true | true  => true
  _                  | _                                | _     => false
}

pub data RequestIndexes {
  stage: store.Index<Text>,
  place: store.Index<Int>,
  waiting: store.Index<Int>,  // the places of those that haven't been started
  shipped: store.Index<Moment>,
}

pub RequestIndexes is store.Indexes<Text, Request> {
  fn add_keys(edit self, _id: Text, request: Request) {
    @stage.add(request.stage.name)
    if request.stage is :shipped { @shipped.add(request.since) }
    place = request.place else return
    @place.add_unique(place)
    if request.stage is :queued { @waiting.add(place) }
  }
}

pub data MergeIndexes { kept: store.Index<Text> }

pub MergeIndexes is store.Indexes<Text, Text> {
  fn add_keys(edit self, _duplicate_id: Text, kept_id: Text) { @kept.add(kept_id) }
}

// `quarter` is the one whose allowance it came from.
pub data Pledge {
  request_id: Text,
  department_id: Text,
  quarter: Quarter,
  days: Price,
  author_id: Text,
  made_at: Moment,
}

// What's left of a request's or a budget's total, once some of a pledge's days are taken off it.
pub fn total_without(total: Days, days: Days) -> Days {
  claim result == total - days

  Days.of(total - days) else panic("a total includes each of its pledges")
}

pub data PledgeIndexes { request: store.Index<Text>, department: store.Index<Text> }

pub PledgeIndexes is store.Indexes<Text, Pledge> {
  fn add_keys(edit self, _id: Text, pledge: Pledge) {
    @request.add(pledge.request_id)
    @department.add(pledge.department_id)
  }
}

pub type Pledges = store.Table<Text, Pledge, store.InMemory, PledgeIndexes>

// All that a department has pledged to a request, in any quarter.
pub fn pledged_by(pledges: Pledges, department_id: Str, request_id: Str) -> Int {
  pledges_by(pledges, department_id, request_id).sum(row => row.1.days)
}

fn pledges_by(pledges: Pledges, department_id: Str, request_id: Str) -> List<(Text, Pledge)> {
  // The rules and the claims rest on this too, so only these claims would notice a mistake in it.
  claim result.all_distinct(row => row.0) and every row in result { pledges.row(row.0) == row.1 }
  claim every id: Text {
    result.any(row => row.0 == id)
      == (pledges.row(id)?.request_id == request_id
        and pledges.row(id)?.department_id == department_id)
  }

  to_request = pledges.all_with_key(it => it.request, request_id).to_list()
  to_request.filter(row => row.1.department_id == department_id)
}

// What was added to a department's allowance when a request that it had backed was abandoned.
pub data Refund { quarter: Quarter, days: Days }

pub type Comment = Text
  where not it.is_blank() and it.char_count() <= 2_000,
    "Write something, in up to 2,000 characters."

pub type Happening =
  | posted
  | reworded
  | priced(days: Int)
  | pledged(days: Int)
  | withdrew(days: Int)
  | backed
  | started
  | shipped
  | closed(reason: Text)
  | reopened
  | commented(text: Text)
  | abandoned(reason: Text)
  | merged_into(kept_id: Text)
  | merged_from(duplicate_id: Text)
  | moved_to(kept_id: Text, days: Int)
  | moved_from(duplicate_id: Text, days: Int)
  | put_back

// Everyone may see all of it.
pub Happening is Json

pub fn Happening.other_request_id(self) -> Text? {
  match self {
    :merged_into(id) | :merged_from(id) | :moved_to(id, _) | :moved_from(id, _) => id
    else => none
  }
}

// Whether this is the kept request's copy of a line in its duplicate's history.
pub fn Happening.is_copy(self) -> Bool { self is :merged_from(_) | :moved_from(_, _) }

// History is never deleted, so without a limit one person could fill everyone's screens, and then
// the server. This is how many lines they may add in a day, which ends at midnight UTC.
pub const daily_limit = 300

// Those that don't count can only finish, undo or copy one that does, so they're never held up.
pub table Happening.counts_toward_limit(self) -> Bool {
  :withdrew(_) or :closed(_) or :backed or :started or :shipped or :abandoned(_) => false
  :merged_from(_) or :moved_from(_, _) => false
  _                                    => true
}

// One line of a request's history. `role` and `department_id` are its author's at the time, and
// unlike a name, they can't choose those. Lines from before roles were recorded have none.
pub data Event {
  request_id: Text,
  author_id: Text,
  role: Role? = none,
  department_id: Text?,
  at: Moment,
  what: Happening,
}

pub data EventIndexes {
  request: store.Index<Text>,
  counted: store.Index<(Text, time.Date)>,  // by author and day, if it counts toward the limit
}

pub EventIndexes is store.Indexes<Text, Event> {
  fn add_keys(edit self, _id: Text, event: Event) {
    @request.add(event.request_id)
    if event.what.counts_toward_limit() { @counted.add((event.author_id, time.date(event.at))) }
  }
}
