// The Japanese business year, which starts on April 1 and is named for the year that it starts in.
import time

pub type Half = first | second

// With no year it's all time, and with no half it's the whole year.
pub data Period { year: Int? = none, half: Half? = none }

// Japan has no summer time.
const japan_offset = 9h

pub fn year_of(at: Moment) -> Int {
  day = time.date(at + japan_offset)
  if day.month >= 4 { Int(day.year) } else { Int(day.year) - 1 }
}

fn half_of(at: Moment) -> Half {
  if 4 <= time.date(at + japan_offset).month <= 9 { :first } else { :second }
}

pub fn Period.includes(self, at: Moment) -> Bool {
  @year is none or (@year == year_of(at) and (@half is none or @half == half_of(at)))
}
