// Compares the express with the engine, which model.tests compares with real wheels.
import random
import system { FakeStdout }
import ./cards { Column }
import ./engine { Event, Fault }
import ./mill { Number, max_number }
import ./model
import ./script
import ./store { Store }

with Stdout, Console = FakeStdout.new()

type End = event(Event) | fault(Fault)
data Outcome { printed: Text, end: End, machine: Engine }

fn finish(take machine: Engine, deck: Deck, limit: TurnLimit, take printed: Text) -> Outcome {
  loop {
    event = machine.run(deck, limit) catch fault {
      return Outcome { printed, end: :fault(fault), machine }
    }

    text = match event {
      :answer(number, places) => report.decimal(number, places)
      :bell => "bell"
      :finished | :paused => return Outcome { printed, end: :event(event), machine }
    }

    printed.add("{report.clock(machine.turns, 60)}  {text}\n")
  }
}

// Returns the turns that the express left to the engine.
fn compare(deck: Deck, columns: [Number], limit: TurnLimit, tuning: Tuning = Tuning {}) -> Int {
  var store = Store()
  for column, number in columns { _ = store.write(Column(column), number) }
  var machine = Engine(store)
  expected = finish(machine, deck, limit, "")

  written = Stdout.out.size
  run(edit machine, deck, limit, 60, tuning)
  expect finish(machine, deck, limit, Stdout.out[written..].utf8_lossy()) == expected
  expected.machine.turns - machine.turns
}

fn any_number(edit rng: random.Rng, digits: Int) -> Number {
  size = rng.below(10.pow(rng.below(digits + 1)))
  if rng.below(3) == 0 { -size } else { size }
}

fn compare_likely_deck(seed: u64) {
  var rng = random.new(seed)
  deck = model.likely_deck(edit rng)
  columns = List.filled_by(4, _ => any_number(edit rng, 12))
  tuning = Tuning { room: rng.below(200), stretch_cards: 1 + rng.below(40) }
  _ = compare(deck, columns, rng.below(1500), tuning)
}

test "the express agrees with the engine" (seed: u64) { compare_likely_deck(seed) }

test "the express agrees with the engine on the decks that end in every way" {
  for seed in 0..600 { compare_likely_deck(u64(seed)) }
}

fn compare_arithmetic(first: Number, second: Number, places: Int) {
  for operation in ["add", "subtract", "multiply {places}", "divide {places}", "remainder"] {
    _ = compare(script.parse("{operation} | V0, V1, V2"), [first, second], max_number)
  }
}

test "its arithmetic is the mill's" (seed: u64) {
  var rng = random.new(seed)
  compare_arithmetic(any_number(edit rng, 18), any_number(edit rng, 18), rng.below(19))
}

test "its arithmetic is the mill's at the edges" {
  edges: List<Number> = [0, 1, -1, 9999, 1_000_000_000, 1 << 32, max_number, -max_number]
  places = each(0, 1, 18)
  for first in edges {
    for second in edges { compare_arithmetic(first, second, places) }
  }
}

const samples = embed "../decks/"

test "it runs each sample deck right to its end" {
  tuning = Tuning { stretch_cards: each(100, 1 << 18) }
  for (_, text) in samples {
    expect compare(script.parse(text.utf8_lossy()), [300], max_number, tuning) == 0
  }
}

test "it never passes the turn limit" {
  deck = script.parse("top: add | V0, V1 keep, V0\nprint | V0 keep\nwind top")
  expect compare(deck, [0, 7], each(0..80), Tuning { stretch_cards: 1 }) < 30
}

test "a loop can empty more sets of columns than a plan has versions for" {
  var text = "top: add | V0, V1 keep, V0\n"
  for column in 2..8 {
    text.add("""
      add | V1{column}, V0 keep, V1{column}
      remainder | V0 keep, V{column} keep, V9
      wind-if-nonzero past{column} | V9
      print | V1{column}
      past{column}:

      """)
  }

  deck = script.parse("{text}wind-if-negative top | V0 keep")
  expect compare(deck, [-90, 1, 2, 3, 5, 7, 11, 13], max_number, Tuning { stretch_cards: 70 }) == 0
}

test "a run of cards can be longer than a block" {
  deck = script.parse("add | V0, V1 keep, V0\n".repeat(600))
  expect compare(deck, [0, 7], max_number) == 0
  expect compare(deck, [0, 7], max_number, Tuning { room: 300 }) > 0
}
