import random
import ./diary { Diary }
import ./draws { any_size }
import ./report
import ./rota

fn plain_time(timing: Timing, turns: Int) -> Text {
  match timing {
    :nonstop(pace) => report.clock(turns, pace)
    :by_rota(dates) => "{dates.last_ends(turns)}"
  }
}

fn plain_lines(timing: Timing, start: Int, entries: [Entry]) -> Text {
  lines = entries.map(entry => {
    text = entry.places.map(places => report.decimal(entry.number, places)) else "bell"
    "{plain_time(timing, start + entry.turns)}  {text}\n"
  })

  lines.join("")
}

fn expect_plain_lines(edit printer: Printer, start: Int, entries: [Entry]) {
  expected = plain_lines(printer.timing, start, entries)
  expect printer.lines(start, entries).utf8() == expected
}

// Times a pace without a rota, or by one that's worked for a minute a week, or all the time.
fn each_timing(pace: rota.Pace) -> Timing {
  shift = each("", "mon 23:59-00:00", "mon-sun 00:00-00:00")
  if shift == "" { return :nonstop(pace) }
  :by_rota(Frozen.of(Diary(rota.parse("start 0001-01-01 00:00\nshift {shift}", pace))))
}

test "lines are what the plain functions give, batch after batch" (seed: u64) {
  var rng = random.new(seed)
  var printer = Printer(each_timing(1 + any_size(edit rng, 18)))
  for _ in 0..4 {
    entries = List.filled_by(rng.below(20), _ => Entry {
      turns: any_size(edit rng, 18),
      number: any_size(edit rng, 18) * (rng.below(3) - 1),
      places: Places.of(rng.below(22)),
    })

    // Dates reach to 1.3 * 10^18 turns at the slowest, and a run ends within a card of 10^18.
    start = any_size(edit rng, 18) / if printer.timing is :by_rota(_) { 4 } else { 1 }
    expect_plain_lines(edit printer, start, entries)
  }
}

test "lines are right on both sides of each power of ten" {
  var printer = Printer(each_timing(each(1, 7, 30, Int.max_value())))
  for power in mill.powers_of_ten {
    for size in [power - 1, min(power, mill.max_number)] {
      entries = List.filled_by(20, n => Entry { turns: size, number: -size, places: Places.of(n) })
      for entry in entries { expect_plain_lines(edit printer, 0, [entry]) }
    }
  }
}

test "every group of four digits, and every hour, minute and second" {
  var printer = Printer(each_timing(60))
  entries = List.filled_by(10_000, n => Entry { turns: n * 11, number: n * 10_001, places: 0 })
  expect_plain_lines(edit printer, 0, entries)
}

test "every date of a year, and years of each length" {
  var printer = Printer(each_timing(1))
  days_apart = each(1, 4000)
  expect_plain_lines(edit printer, 0, List.filled_by(1500, n => Entry {
    turns: n * days_apart * 1440,
  }))
}
