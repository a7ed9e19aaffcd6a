// The calendar's quarters, which change at midnight UTC.
import fields
import json { Json }
import time

pub type QuarterNumber = Int where 1 <= it <= 4

pub data Quarter { year: time.Year, number: QuarterNumber }

pub Quarter is Ordered
pub Quarter is Json, fields.Fields

pub fn Quarter.at(moment: Moment) -> Quarter {
  claim result.year == time.date(moment).year
  claim result.number * 3 - 2 <= time.date(moment).month <= result.number * 3

  day = time.date(moment)
  Quarter { year: day.year, number: (day.month + 2) / 3 }
}

pub fn Quarter.last_day(self) -> time.Date {
  time.YearMonth { year: @year, month: @number * 3 }.last_day()
}

// This names the months, since a charity's "Q1" often starts in April.
pub fn Quarter.title(self) -> Text {
  months = ["Jan–Mar", "Apr–Jun", "Jul–Sep", "Oct–Dec"]
  "{months[@number - 1]} {@year}"
}
