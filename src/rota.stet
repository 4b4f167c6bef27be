// Reads a rota, which says when the crank is turned:
//
//   start 1851-05-01 08:00
//   shift mon-sat 08:00-18:00
//   shift fri 22:00-06:00 rpm 20
//   closed 1851-06-09
//   until 1851-10-11 17:00
//
// Words may have any capitals, and a message quotes them as they were typed.
import ./calendar { Day, MinuteOfDay, WrittenDay, minutes_in_day }
import ./text_file { Mistake, Problem }

pub data Rota {
  start: DateTime,
  until: DateTime?,
  week: [List<Shift>; 7],  // The shifts that begin on each day, from Monday on.
  closed: List<Day>,
}
  where week.any(shifts => not shifts.is_empty()),
    every at in 1..closed.size { closed[at - 1] < closed[at] },
    every weekday in 0..7 { are_apart(week[weekday], week[(weekday + 1) % 7]) }

// Each of a day's shifts ends by the time that the next begins.
fn are_apart(today: [Shift], tomorrow: [Shift]) -> Bool {
  (every at in 1..today.size { today[at - 1].ends() <= today[at].begins })
    and (today.is_empty()
      or tomorrow.is_empty()
      or today[today.size - 1].ends() <= minutes_in_day + tomorrow[0].begins)
}

pub data DateTime { day: WrittenDay, minute: MinuteOfDay }
pub data Shift { begins: MinuteOfDay, minutes: ShiftLength, pace: Pace }
pub type ShiftLength = Int where 1 <= it <= minutes_in_day

// How fast the crank is turned, in turns a minute.
pub type Pace = Int where it >= 1, "must be at least 1"

// This counts from the same midnight as `begins`.
pub fn Shift.ends(self) -> Int { @begins + @minutes }

// A rota lacks a line that it has to have.
pub data Incomplete { message: Text }

const minutes_in_week = 7 * minutes_in_day

type Draft {
  usual_pace: Pace,
  start: DateTime? = none,
  until: DateTime? = none,
  week: [List<Shift>; 7] = [[], [], [], [], [], [], []],
  closed: List<Day> = [],
  // For each minute of the week, the line of the shift that has it.
  taken_by: List<Int?> = List.filled(minutes_in_week, none),
}

// A shift with no `rpm` of its own gets the usual pace.
pub fn parse(text: Str, usual_pace: Pace) -> Rota fails Mistake | Incomplete {
  var draft = Draft { usual_pace }
  for at, line in text_file.lines(text) {
    draft.add_line(line, at + 1) catch problem { fail problem.on_line(at + 1) }
  }

  draft.finish()
}

fn Draft.add_line(edit self, line: Str, line_number: Int) fails Problem {
  words = line.words().list()
  typed = words.first() else return
  kind = typed.lower_ascii()
  match (kind[..], words[1..]) {
    ("start", [date, time]) => set_once(edit @start, typed, parse_date_time(date, time))
    ("until", [date, time]) => set_once(edit @until, typed, parse_date_time(date, time))
    ("closed", [date]) => @closed.push(parse_date(date))
    ("shift", [days, hours]) =>
      @add_shift(parse_days(days), parse_shift(hours, @usual_pace), line_number)
    ("shift", [days, hours, rpm, pace]) if rpm.equals_no_case_ascii("rpm") =>
      @add_shift(parse_days(days), parse_shift(hours, parse_pace(pace)), line_number)
    else => fail Problem { message: "\"{line.trim()}\" isn't {expected_line(kind)}" }
  }
}

table expected_line(first_word: Str) -> Str {
  "start"  => `like "start 1851-05-01 08:00"`
  "until"  => `like "until 1851-10-11 17:00"`
  "closed" => `like "closed 1851-06-09"`
  "shift"  => `like "shift mon-sat 08:00-18:00" or "shift fri 22:00-06:00 rpm 20"`
  else     => "a start, shift, closed or until line"
}

fn set_once(edit setting: DateTime?, name: Str, time: DateTime) fails Problem {
  if setting is not none {
    fail Problem { message: "a rota can have only one \"{name}\"" }
  }

  setting = time
}

fn Draft.add_shift(edit self, weekdays: [Int], shift: Shift, line_number: Int) fails Problem {
  minutes = weekdays.flat_map(weekday => {
    begins = weekday * minutes_in_day + shift.begins
    List.filled_by(shift.minutes, passed => (begins + passed) % minutes_in_week)
  })

  if minutes.filter_map(minute => @taken_by[minute]).min() is some(other) {
    fail Problem { message: "this shift overlaps the one on line {other}" }
  }

  for minute in minutes { @taken_by[minute] = line_number }
  for weekday in weekdays { @week[weekday].push(shift) }
}

fn Draft.finish(take self) -> Rota fails Incomplete {
  has_shift = @week.any(shifts => not shifts.is_empty())
  start = match (@start, has_shift) {
    (some(given), true) => given
    (some(_), false) => fail Incomplete { message: `a "shift" line is missing` }
    (none, true) => fail Incomplete { message: `a "start" line is missing` }
    (none, false) => fail Incomplete { message: `a "start" line and a "shift" line are missing` }
  }

  for edit shifts in @week { shifts.sort_by(shift => shift.begins) }
  @closed.sort()
  @closed.dedup()
  Rota { start, until: @until, week: @week, closed: @closed }
}

// Monday is 0.
fn parse_days(word: Str) -> List<Int> fails Problem {
  (from, to) = word.cut('-')
  (some(first), some(last)) = (find_weekday(from), find_weekday(to else from))
    else fail Problem { message: "\"{word}\" isn't a day from mon to sun, or a range of them" }
  List.filled_by((last - first).floor_mod(7) + 1, passed => (first + passed) % 7)
}

fn find_weekday(word: Str) -> Int? {
  calendar.weekday_names.find_where(name => word.equals_no_case_ascii(name))
}

fn parse_shift(hours: Str, pace: Pace) -> Shift fails Problem {
  (from, some(to)) = hours.cut('-')
    else fail Problem { message: "\"{hours}\" isn't two times, like 08:00-18:00" }
  (begins, ends) = (parse_time(from), parse_time(to))
  minutes = if ends > begins { ends - begins } else { ends + minutes_in_day - begins }
  Shift { begins, minutes, pace }
}

fn parse_pace(word: Str) -> Pace fails Problem {
  if word.to_int() is some(turns) and Pace.of(turns) is some(pace) { return pace }
  fail Problem { message: "\"{word}\" isn't a pace from 1 to {Int.max_value()} rpm" }
}

fn parse_date_time(date: Str, time: Str) -> DateTime fails Problem {
  DateTime { day: parse_date(date), minute: parse_time(time) }
}

fn parse_date(word: Str) -> WrittenDay fails Problem {
  calendar.parse_day(word)
    else fail Problem { message: "\"{word}\" isn't a date from 0001-01-01 to 9999-12-31" }
}

fn parse_time(word: Str) -> MinuteOfDay fails Problem {
  calendar.parse_minute(word)
    else fail Problem { message: "\"{word}\" isn't a time from 00:00 to 23:59" }
}
