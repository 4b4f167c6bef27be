import random

fn plain_lines(pace: Pace, start: Int, entries: [Entry]) -> Text {
  lines = entries.map(entry => {
    text = entry.places.map(places => report.decimal(entry.number, places)) else "bell"
    "{report.clock(start + entry.turns, pace)}  {text}\n"
  })

  lines.join("")
}

fn expect_plain_lines(edit printer: Printer, start: Int, entries: [Entry]) {
  expected = plain_lines(printer.pace, start, entries)
  expect printer.lines(start, entries).utf8() == expected
}

fn any_size(edit rng: random.Rng) -> Int { rng.below(10.pow(1 + rng.below(18))) }

test "lines are what the plain functions give, batch after batch" (seed: u64) {
  var rng = random.new(seed)
  var printer = Printer(1 + any_size(edit rng))
  for _ in 0..4 {
    entries = List.filled_by(rng.below(20), _ => Entry {
      turns: any_size(edit rng),
      number: any_size(edit rng) * (rng.below(3) - 1),
      places: Places.of(rng.below(22)),
    })

    expect_plain_lines(edit printer, any_size(edit rng), entries)
  }
}

test "lines are right on both sides of each power of ten" {
  var printer = Printer(each(1, 7, 30, Int.max_value()))
  for power in mill.powers_of_ten {
    for size in [power - 1, min(power, mill.max_number)] {
      entries = List.filled_by(20, n => Entry { turns: size, number: -size, places: Places.of(n) })
      for entry in entries { expect_plain_lines(edit printer, 0, [entry]) }
    }
  }
}

test "every group of four digits, and every hour, minute and second" {
  var printer = Printer(60)
  entries = List.filled_by(10_000, n => Entry { turns: n * 11, number: n * 10_001, places: 0 })
  expect_plain_lines(edit printer, 0, entries)
}
