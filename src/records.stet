// The rows that the server saves. A form shows the message that follows each `where`.
import ../share/days { Days }

pub type DepartmentName = Text
  where not it.is_blank() and it.char_count() <= 40, "Enter a name of up to 40 characters."

// `usual_days` is its allowance for any quarter that has no Budget yet. `color` tells its days from
// others' on the page.
pub data Department { name: DepartmentName, usual_days: Days, color: Color }

pub const color_count = 8
pub type Color = Int where 1 <= it <= 8

// One department's days for one quarter.
pub data Budget { allowance: Days, pledged: Days = 0 } where pledged <= allowance

pub fn Budget.left(self) -> Days { @allowance - @pledged }
