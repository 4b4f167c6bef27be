fn morning_of(word: Str) -> Text? { "{Instant { day: try parse_day(word), second: 28_840 }}" }

test morning_of {
  "0001-01-01"  => "Mon 0001-01-01 08:00:40"
  "1851-05-01"  => "Thu 1851-05-01 08:00:40"
  "2000-02-29"  => "Tue 2000-02-29 08:00:40"
  "9999-12-31"  => "Fri 9999-12-31 08:00:40"
  "0000-12-31"  => none
  "10000-01-01" => none
  "1900-02-29"  => none
  "1851-04-31"  => none
  "1851-13-01"  => none
  "1851-5-1"    => none
  "+851-05-01"  => none
}

test parse_minute {
  "00:00"    => 0
  "23:59"    => 1439
  "24:00"    => none
  "08:60"    => none
  "8:00"     => none
  "+8:00"    => none
  "08:00:00" => none
}

fn day_after(date: Date) -> Date {
  Date { year, month, day } = date
  is_leap = year % 4 == 0 and (year % 100 != 0 or year % 400 == 0)
  lengths = [31, 28 + Int(is_leap), 31, 30, 31, 30, 31, 31, 30, 31, 30, 31]
  if day < lengths[month - 1] { return Date { year, month, day: day + 1 } }
  if month < 12 { return Date { year, month: month + 1, day: 1 } }
  Date { year: year + 1, month: 1, day: 1 }
}

test "each date follows the last for over 400 years, however late they are" {
  first = each(7, 3_600_000, 7_000_000_000_000_000_000)
  for day in first..first + 150_000 { expect date_of(day + 1) == day_after(date_of(day)) }
}

// Writes a time as a rota does, for the tests that make one. Whole days are dropped.
pub fn time_text(minute: Int) -> Text {
  "{(minute / 60 % 24).zero_pad(2)}:{(minute % 60).zero_pad(2)}"
}
