// The rows that the server saves. A form shows the message that follows each `where`.
import server/store
import ../share/days { Days, Price }

pub type DepartmentName = Text
  where not it.is_blank() and it.char_count() <= 40, "Enter a name of up to 40 characters."

// `usual_days` is its allowance for any quarter that has no Budget yet. `color` tells its days from
// others' on the page.
pub data Department { name: DepartmentName, usual_days: Days, color: Color }

pub const color_count = 8
pub type Color = Int where 1 <= it <= 8

// One department's days for one quarter.
pub data Budget { allowance: Days, pledged: Days = 0 } where pledged <= allowance

pub fn Budget.left(self) -> Days { @allowance - @pledged }

pub type Title = Text
  where not it.is_blank() and it.char_count() <= 80, "Enter a title of up to 80 characters."

pub type Need = Text
  where not it.is_blank() and it.char_count() <= 4_000,
    "Say what you need, in up to 4,000 characters."

pub type Stage = unpriced | open

pub data Request {
  department_id: Text,
  author_id: Text,
  posted_at: Moment,
  title: Title,
  need: Need,
  stage: Stage = :unpriced,
  price: Price? = none,
}

pub data RequestIndexes { stage: store.Index<Text> }

pub RequestIndexes is store.Indexes<Text, Request> {
  fn add_keys(edit self, _id: Text, request: Request) { @stage.add(request.stage.name) }
}
