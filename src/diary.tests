// Compares the diary with a slow model of REFERENCE.md, which lives through a rota a minute at a
// time.
import random
import ./calendar { time_text, weekday_names }

// A shift line. Its days count from Monday, and its times from midnight.
data Line { first_day: Int, days: Int, begins: Int, ends: Int, pace: Int }

// A rota as it's written. Its times count minutes from the calendar's day 0.
pub data Drawn { start: Int, until: Int, lines: List<Line>, closed: List<Int> }

fn date_text(day: Int) -> Text { "{Instant { day, second: 0 }}"[4..14] }

pub fn Drawn.written(self) -> Text {
  var text = "start {date_text(@start / 1440)} {time_text(@start)}\n"
  for line in @lines {
    days = [line.first_day, (line.first_day + line.days - 1) % 7].map(
      day => weekday_names[day].lower_ascii()
    )
    text.add("shift {days.join("-")} {time_text(line.begins)}-{time_text(line.ends)}")
    text.add(" rpm {line.pace}\n")
  }

  for day in @closed { text.add("closed {date_text(day)}\n") }
  "{text}until {date_text(@until / 1440)} {time_text(@until)}\n"
}

// There are few of these, so shifts often touch each other, midnight, `start` and `until`.
fn any_time(edit rng: random.Rng) -> Int { [0, 1, 2, 480, 483, 1320, 1438, 1439][rng.below(8)] }

pub fn any_rota(edit rng: random.Rng) -> Drawn {
  first_day = [7, 3_652_040, 7 + rng.below(3_652_000)][rng.below(3)]
  var drawn = Drawn {
    start: (first_day + rng.below(4)) * 1440 + any_time(edit rng),
    until: (first_day + rng.below(16)) * 1440 + any_time(edit rng),
    lines: [],
    closed: List.filled_by(rng.below(16), _ => first_day + rng.below(20)),
  }

  for _ in 0..1 + rng.below(12) {
    drawn.lines.push(Line {
      first_day: rng.below(7),
      days: 1 + rng.below(1 + rng.below(7)),
      begins: any_time(edit rng),
      ends: any_time(edit rng),
      pace: [1, 2, 7, 61, 1 << 40, Int.max_value()][rng.below(1 + rng.below(6))],
    })

    _ = rota.parse(drawn.written(), 1) catch _ { _ = drawn.lines.pop() }
  }

  drawn
}

// The shift that's worked in a minute, as the minute in which it began, and its pace.
fn Drawn.shift_in(self, minute: Int) -> (Int, Int)? {
  for line in @lines {
    for day in [minute / 1440 - 1, minute / 1440] {
      begins = day * 1440 + line.begins
      ends = (day + Int(line.ends <= line.begins)) * 1440 + line.ends
      is_its_day = (day - line.first_day).floor_mod(7) < line.days
      if begins <= minute < ends and is_its_day and not @closed.has(day) {
        return (begins, line.pace)
      }
    }
  }

  none
}

fn instant_at(seconds: Int) -> Instant {
  Instant { day: seconds / 86_400, second: seconds % 86_400 }
}

// Tries the first two turns and the last of every working minute in 25 days.
fn compare(seed: u64) {
  var rng = random.new(seed)
  drawn = any_rota(edit rng)
  diary = Diary(rota.parse(drawn.written(), 1))
  expect diary.last_ends(0) == instant_at(drawn.start * 60)
  expect diary.worked(0) == TimeWorked { minutes: 0, seconds: 0, shifts: 0 }

  var turns = 0, limit = 0, minutes = 0, shifts = Set<Int>()
  for minute in drawn.start..drawn.start + 25 * 1440 {
    (began, pace) = drawn.shift_in(minute) else continue
    shifts.add(began)
    room = min(pace, mill.max_number - turns)
    for made in [0, 1, room - 1].filter(made => 0 <= made < room) {
      (begins, ends) = (Int(i128(made) * 60 / pace), Int(i128(made + 1) * 60 / pace))
      expect diary.next_begins(turns + made) == instant_at(minute * 60 + begins)
      expect diary.last_ends(turns + made + 1) == instant_at(minute * 60 + ends)
      expect diary.worked(turns + made + 1)
        == TimeWorked { minutes: minutes + ends / 60, seconds: ends % 60, shifts: shifts.size }
    }

    turns += room
    minutes += 1
    if minute < drawn.until { limit = turns }
  }

  expect diary.turn_limit() == limit
}

test "the diary agrees with the model" (seed: u64) { compare(seed) }

test "at a turn a week, it can date more turns than the counter holds" {
  diary = Diary(rota.parse("start 9999-12-31 23:59\nshift fri 23:59-00:00", 1))

  // 400 years are 20,871 weeks.
  turns = 20_871 * 48_000_000_000_000 + 1
  expect turns > mill.max_number + (1 << 33)
  expect "{diary.last_ends(turns)}" == "Sat 19200000000010000-01-01 00:00:00"
  expect diary.worked(turns) == TimeWorked { minutes: turns, seconds: 0, shifts: turns }
  expect diary.turn_limit() == mill.max_number
}

test "the fastest crew can work from the first date to the last" {
  text = "start 0001-01-01 00:00\nshift mon-sun 12:00-12:00\nuntil 9999-12-31 23:59"
  diary = Diary(rota.parse(text, Int.max_value()))
  expect diary.turn_limit() == mill.max_number
  expect "{diary.last_ends(mill.max_number)}" == "Mon 0001-01-01 00:00:06"
}
