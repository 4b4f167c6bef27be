import random
import ./calendar { time_text }
import ./draws

const start_line = "start 1851-05-01 08:00\n"

test "lines come in any order, with any spaces, comments and endings" {
  end = each("\n", "\r\n", "\r")
  lines = [
    "\u{feff}closed 0001-01-09",
    "shift  sun\t22:00-06:00 rpm 20# the night crew",
    "",
    " until 0001-01-03 17:00 ",
    "closed 0001-01-02",
    "# start 0001-01-02 00:00",
    "shift sat-tue 08:00-18:00",
    "closed 0001-01-09",
    "shift thu-thu 00:01-00:01",
    "start 0001-01-01 08:01",
  ]
  by_day = Shift { begins: 480, minutes: 600, pace: 7 }
  by_night = Shift { begins: 1320, minutes: 480, pace: 20 }
  all_day = Shift { begins: 1, minutes: 1440, pace: 7 }
  expect parse(lines.join(end), 7) == Rota {
    start: DateTime { day: 7, minute: 481 },
    until: DateTime { day: 9, minute: 1020 },
    week: [[by_day], [by_day], [], [all_day], [], [by_day], [by_day, by_night]],
    closed: [8, 15],
  }
}

fn mistake_in(text: Str) -> Text {
  _ = parse(text, 30) catch e {
    return match e {
      Mistake(mistake) => "{mistake.line_number}: {mistake.message}"
      Incomplete(incomplete) => incomplete.message
    }
  }

  "none"
}

test mistake_in {
  "\r\n\r\r\nopen  mon"       => `4: "open  mon" isn't a start, shift, closed or until line`
  "start 1851-05-01"          => `1: "start 1851-05-01" isn't like "start 1851-05-01 08:00"`
  "closed 1900-02-29"         => `1: "1900-02-29" isn't a date from 0001-01-01 to 9999-12-31`
  "until 1851-05-01 24:00"    => `1: "24:00" isn't a time from 00:00 to 23:59`
  "shift mon 08:00-24:00"     => `1: "24:00" isn't a time from 00:00 to 23:59`
  "shift mon 08:00"           => `1: "08:00" isn't two times, like 08:00-18:00`
  "shift Mun 08:00-09:00"     => `1: "Mun" isn't a day from mon to sun, or a range of them`
  "shift mon- 08:00-09:00"    => `1: "mon-" isn't a day from mon to sun, or a range of them`
  "{start_line}{start_line}x" => `2: a rota can have only one "start"`
  "shift mon 08:00-09:00"     => `a "start" line is missing`
  start_line                  => `a "shift" line is missing`
  ""                          => `a "start" line and a "shift" line are missing`
}

expect mistake_in("until 1851-05-01 08:00\n".repeat(2)) == `2: a rota can have only one "until"`

test "capitals change nothing in a rota" (first: Weekday, last: Weekday, seed: u64) {
  var rng = random.new(seed)
  days = calendar.weekday_names.map(name => name.lower_ascii())
  text = """
    start 1851-05-01 08:00
    shift {days[first]}-{days[last]} 08:00-18:00
    shift {days[last]} 22:00-06:00 rpm 20
    closed 1851-06-09
    until 1851-10-11 17:00
    """
  expect parse(draws.any_capitals(edit rng, text), 30) == parse(text, 30)
}

test "a message quotes a word as it was typed" {
  (text, message) = each(
    ("Open MON", `1: "Open MON" isn't a start, shift, closed or until line`),
    ("CLOSED Today 1", `1: "CLOSED Today 1" isn't like "closed 1851-06-09"`),
    ("Closed Today", `1: "Today" isn't a date from 0001-01-01 to 9999-12-31`),
    ("Shift Mon-SUM 08:00-09:00", `1: "Mon-SUM" isn't a day from mon to sun, or a range of them`),
    ("Shift Mon Noon", `1: "Noon" isn't two times, like 08:00-18:00`),
    ("Shift Mon 08:00-Noon", `1: "Noon" isn't a time from 00:00 to 23:59`),
    ("Shift Mon 08:00-09:00 RPM Fast", `1: "Fast" isn't a pace from 1 to 9223372036854775807 rpm`),
    ("{start_line}START 1851-05-01 08:00", `2: a rota can have only one "START"`),
    ("UNTIL 1851-05-01 08:00\nUntil 1851-05-01 08:00", `2: a rota can have only one "Until"`),
  )
  expect mistake_in(text) == message
}

expect mistake_in("Shift Mon 08:00-09:00 At 20")
  .starts_with(`1: "Shift Mon 08:00-09:00 At 20" isn't like "shift `)

// Unicode would take the long s for an s.
test "only the letters A to Z have capitals" {
  expect mistake_in("\u{17f}hift mon 08:00-09:00").ends_with("closed or until line")
  expect mistake_in("shift \u{17f}un 08:00-09:00").contains("isn't a day")
}

test "a shift's pace has the limits of --rpm" {
  shift = "{start_line}shift mon 08:00-09:00 rpm"
  expect mistake_in("{shift} {each(1, Int.max_value())}") == "none"
  expect mistake_in(shift).starts_with(`2: "shift mon 08:00-09:00 rpm" isn't like "shift `)

  pace = each("0", "-1", "1.5", "9223372036854775808")
  expect mistake_in("{shift} {pace}")
    == "2: \"{pace}\" isn't a pace from 1 to 9223372036854775807 rpm"
}

fn clash_in(shifts: Str) -> Text {
  lines = shifts.split(',').map(shift => "shift {shift}\n")
  mistake_in(lines.join("") + start_line).replace(": this shift overlaps the one on line", " with")
}

test clash_in {
  "mon-sun 08:00-08:00"                                   => "none"
  "sun 22:00-06:00, mon 06:00-07:00, sun 21:00-22:00"     => "none"
  "sun 22:00-06:01, mon 06:00-07:00"                      => "2 with 1"
  "mon 00:00-00:01, sun 23:59-00:01"                      => "2 with 1"
  "mon 00:00-00:01, sun 23:59-00:00"                      => "none"
  "fri-mon 08:00-18:00, tue-thu 09:00-10:00"              => "none"
  "fri-mon 08:00-18:00, sun 09:00-10:00, never"           => "2 with 1"
  "wed 09:00-10:00, wed 09:00-10:00"                      => "2 with 1"
  "wed 09:00-10:00, tue 09:00-10:00, tue-wed 08:00-18:00" => "3 with 1"
}

type Weekday = Int where 0 <= it < 7
data Slot { weekday: Weekday, begins: MinuteOfDay, minutes: ShiftLength }

fn Slot.written(self) -> Text {
  day = calendar.weekday_names[@weekday].lower_ascii()
  "{day} {time_text(@begins)}-{time_text(@begins + @minutes)}"
}

test "two shifts are refused just if they share a minute in some week" (a: Slot, b: Slot) {
  is_shared = [-7, 0, 7].any(days => {
    gap = (b.weekday + days - a.weekday) * 1440 + b.begins - a.begins
    gap < a.minutes and -gap < b.minutes
  })

  expect clash_in("{a.written()},{b.written()}") == if is_shared { "2 with 1" } else { "none" }
}
