// Amounts of the web team's time, in whole developer days.

pub const most_days = 999

pub type Days = Int where 0 <= it <= 999, "Enter a whole number of days, from 0 to 999."
pub type Price = Int where 1 <= it <= 999, "Enter a whole number of days, from 1 to 999."

// Gives "1 day" or "12 days".
pub fn in_days(count: Int) -> Text { count.with_noun("day", "days") }
