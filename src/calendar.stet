// Gregorian dates. Those of std/time end in 9999, and a run can go on far longer.
import time

// Day 0 is the Monday a week before 0001-01-01, so every date in a rota has a day before it. An Int
// holds the last day of the longest run, which is about 10^18 turns at one a week.
pub type Day = Int where it >= 0

// The days from 0001-01-01 to 9999-12-31, which are those that can be written in a rota.
pub type WrittenDay = Int where 7 <= it <= 3_652_065

pub const minutes_in_day = 24 * 60
pub const seconds_in_day = minutes_in_day * 60

pub type MinuteOfDay = Int where 0 <= it < minutes_in_day
pub type SecondOfDay = Int where 0 <= it < seconds_in_day

pub data Instant { day: Day, second: SecondOfDay }
pub data Date { year: Int, month: time.Month, day: time.Day }

// A day's place in this is `day % 7`.
pub const weekday_names: [Str; 7] = ["Mon", "Tue", "Wed", "Thu", "Fri", "Sat", "Sun"]

const first_day_of_1970 = 719_169
const days_in_400_years = 146_097

// The calendar repeats every 400 years.
pub fn date_of(day: Day) -> Date {
  early = time.Date.from_day_number(day % days_in_400_years - first_day_of_1970)
  Date { year: early.year + day / days_in_400_years * 400, month: early.month, day: early.day }
}

// As in "Thu 1851-05-01 08:00:40".
pub Instant is Shown {
  fn text(self) -> Text {
    Date { year, month, day } = date_of(@day)
    date = "{year.zero_pad(4)}-{month.zero_pad(2)}-{day.zero_pad(2)}"
    clock = [@second / 3600, @second / 60 % 60, @second % 60].map(part => part.zero_pad(2))
    "{weekday_names[@day % 7]} {date} {clock.join(":")}"
  }
}

// Reads YYYY-MM-DD.
pub fn parse_day(word: Str) -> WrittenDay? {
  WrittenDay.of((try time.Date.parse(word)).day_number() + first_day_of_1970)
}

// Reads HH:MM.
pub fn parse_minute(word: Str) -> MinuteOfDay? {
  if word.size != "HH:MM".size { return none }
  clock = try time.TimeOfDay.parse(word)
  clock.hour * 60 + clock.minute
}
