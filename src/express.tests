// Compares the express with the engine, which model.tests compares with real wheels.
import random
import system { FakeStdout }
import ./cards { Column }
import ./engine { Event, Fault }
import ./mill { Number, max_number }
import ./model
import ./script
import ./store { Store }
import ./loops

with Stdout, Console = FakeStdout.new()

type End = event(Event) | fault(Fault)
data Outcome { printed: Text, end: End, machine: Engine }

fn finish(take machine: Engine, deck: Deck, limit: TurnLimit, take printed: Text) -> Outcome {
  loop {
    event = machine.run(deck, limit) catch fault {
      return Outcome { printed, end: :fault(fault), machine }
    }

    text = match event {
      :answer(number, places) => report.decimal(number, places)
      :bell => "bell"
      :finished | :paused => return Outcome { printed, end: :event(event), machine }
    }

    printed.add("{report.clock(machine.turns, 60)}  {text}\n")
  }
}

// Tries one core and several. Returns the turns that the express left to the engine.
fn compare(deck: Deck, columns: [Number], limit: TurnLimit, tuning: Tuning = Tuning {}) -> Int {
  var store = Store()
  for column, number in columns { _ = store.write(Column(column), number) }
  expected = finish(Engine(store), deck, limit, "")

  var turns_left = 0
  thread_choices: List<Int?> = [none, 0, 2]
  for threads_after in thread_choices {
    var machine = Engine(store)
    written = Stdout.out.size
    run(edit machine, deck, limit, 60, Tuning { ..tuning, threads_after })
    expect finish(machine, deck, limit, Stdout.out[written..].utf8_lossy()) == expected
    turns_left = max(turns_left, expected.machine.turns - machine.turns)
  }

  turns_left
}

fn any_number(edit rng: random.Rng, digits: Int) -> Number {
  size = rng.below(10.pow(rng.below(digits + 1)))
  if rng.below(3) == 0 { -size } else { size }
}

fn compare_likely_deck(seed: u64) {
  var rng = random.new(seed)
  deck = model.likely_deck(edit rng)
  columns = List.filled_by(4, _ => any_number(edit rng, 12))
  tuning = Tuning { room: rng.below(200), stretch_cards: 1 + rng.below(40) }
  _ = compare(deck, columns, rng.below(1500), tuning)
}

test "the express agrees with the engine" (seed: u64) { compare_likely_deck(seed) }

test "the express agrees with the engine on the decks that end in every way" {
  for seed in 0..600 { compare_likely_deck(u64(seed)) }
}

fn compare_arithmetic(first: Number, second: Number, places: Int) {
  for operation in ["add", "subtract", "multiply {places}", "divide {places}", "remainder"] {
    _ = compare(script.parse("{operation} | V0, V1, V2"), [first, second], max_number)
  }
}

test "its arithmetic is the mill's" (seed: u64) {
  var rng = random.new(seed)
  compare_arithmetic(any_number(edit rng, 18), any_number(edit rng, 18), rng.below(19))
}

test "its arithmetic is the mill's at the edges" {
  edges: List<Number> = [0, 1, -1, 9999, 1_000_000_000, 1 << 32, max_number, -max_number]
  places = each(0, 1, 18)
  for first in edges {
    for second in edges { compare_arithmetic(first, second, places) }
  }
}

const samples = embed "../decks/"

test "it runs each sample deck right to its end" {
  tuning = Tuning { stretch_cards: each(100, 1 << 18) }
  for (_, text) in samples {
    expect compare(script.parse(text.utf8_lossy()), [300], max_number, tuning) == 0
  }
}

test "it never passes the turn limit" {
  deck = script.parse("top: add | V0, V1 keep, V0\nprint | V0 keep\nwind top")
  expect compare(deck, [0, 7], each(0..80), Tuning { stretch_cards: 1 }) < 30
}

test "a loop can empty more sets of columns than a plan has versions for" {
  var text = "top: add | V0, V1 keep, V0\n"
  for column in 2..8 {
    text.add("""
      add | V1{column}, V0 keep, V1{column}
      remainder | V0 keep, V{column} keep, V9
      wind-if-nonzero past{column} | V9
      print | V1{column}
      past{column}:

      """)
  }

  deck = script.parse("{text}wind-if-negative top | V0 keep")
  expect compare(deck, [-90, 1, 2, 3, 5, 7, 11, 13], max_number, Tuning { stretch_cards: 70 }) == 0
}

test "a run of cards can be longer than a block" {
  deck = script.parse("add | V0, V1 keep, V0\n".repeat(600))
  expect compare(deck, [0, 7], max_number) == 0
  expect compare(deck, [0, 7], max_number, Tuning { room: 300 }) > 0
}

// Most of these loops can run in lanes. V0 and V1 are counters, V2 to V4 stay as they are, and V5
// to V8 are written before they're read.
fn likely_loop(edit rng: random.Rng) -> Text {
  var lines: List<Text> = [], readable: List<Int> = [0, 1, 2, 3, 4]
  for _ in 0..rng.below(8) {
    (first, second) = (any_read(edit rng, readable), any_read(edit rng, readable))
    if rng.below(8) == 0 {
      lines.push("{pick(edit rng, branches)} out | {first}")
      continue
    }

    result = if rng.below(30) == 0 { rng.below(5) } else { 5 + rng.below(4) }
    readable.push(result)
    lines.push(
      if rng.below(6) == 0 {
        "set {any_number(edit rng, 8)} | V{result}"
      } else {
        "{pick(edit rng, arithmetic)} | {first}, {second}, V{result}"
      }
    )
  }

  lines.insert(rng.below(lines.size + 1), "add | V0, V2 keep, V0")
  lines.insert(rng.below(lines.size + 1), pick(edit rng, strides))
  "top:\n{lines.join("\n")}\n{pick(edit rng, loop_ends)}\nout: print | V5"
}

const arithmetic: List<Text> = ["add", "subtract", "multiply", "divide", "remainder"]
const branches: List<Text> = ["wind-if-zero", "wind-if-nonzero", "wind-if-negative"]

const strides: List<Text> = [
  "add | V3 keep, V1, V1",
  "subtract | V1 keep, V3 keep, V1",
  "subtract | V3 keep, V1, V1",
  "set 7 | V9\nadd | V1, V9, V10\nadd | V9, V10, V1",
]

const loop_ends: List<Text> = [
  "wind-if-nonzero top | V0 keep",
  "wind-if-negative top | V0 keep",
  "divide | V2 keep, V0 keep, V11\nwind-if-zero top | V11 keep",
  "wind-if-zero out | V0 keep\nwind top",
]

fn pick(edit rng: random.Rng, choices: [Text]) -> Text { choices[rng.below(choices.size)] }

fn any_read(edit rng: random.Rng, readable: [Int]) -> Text {
  column = readable[rng.below(readable.size)]
  if column < 5 or rng.below(3) > 0 { "V{column} keep" } else { "V{column}" }
}

// Returns whether the plan has a loop for lanes.
fn compare_likely_loop(seed: u64) -> Bool {
  var rng = random.new(seed)
  deck = script.parse(likely_loop(edit rng))
  columns: List<Number> = [
    -1 - rng.below(300),
    any_number(edit rng, 7),
    1,
    any_number(edit rng, 5),
    any_number(edit rng, 7),
  ]

  _ = compare(deck, columns, 300_000, Tuning { stretch_cards: 1 + rng.below(900) })
  not Plan(deck, Position { operations: 0, variables: 0 }, 1000).loops.is_empty()
}

test "loops in lanes agree with the engine" (seed: u64) { _ = compare_likely_loop(seed) }

test "most of those loops do run in lanes" {
  expect List.filled_by(300, seed => compare_likely_loop(u64(seed))).count(found => found) > 150
}

test "a loop's numbers can outgrow the lanes, or shrink into them" {
  deck = script.parse("""
    top: add | V0, V1 keep, V0
    {arithmetic[each(0..5)]} | V0 keep, V2 keep, V5
    subtract | V3, V4 keep, V3
    wind-if-nonzero top | V3 keep
    """)
  (start, stride) =
    each((9_999_700, 1), (-9_999_700, -1), (10_000_100, -1), (3_333_100, 1), (1, 77_777))
  expect compare(deck, [start, stride, 3, 500, 1], max_number, Tuning { stretch_cards: 300 }) == 0
}

test "a loop in lanes ends at the right pass, whatever the signs of its numbers" {
  branch = branches[each(0..3)]
  ending = each("{branch} top | V5", "{branch} out | V5\nwind top")
  deck = script.parse("""
    top: add | V0, V1 keep, V0
    {arithmetic[each(0..5)]} | V0 keep, V2 keep, V5
    {ending}
    out: bell
    """)

  // From 133, the counter reaches zero in the last lane of a batch.
  for (start, stride) in [(20, -1), (-20, 1), (133, -1), (-133, 1), (41, -2)] {
    for second in [-500, 0, 500] {
      _ = compare(deck, [start, stride, second], 9000, Tuning { stretch_cards: 60 })
    }
  }
}

test "the longest loop for lanes has room for its rows and its turns" {
  var text = "top:\n", columns = List<Number>()
  for n in 0..loops.max_steps - 1 {
    text.add("divide | V{2 * n} keep, V{2 * n + 1} keep, V{500 + n}\n")
    columns.extend([9_989_001, 999])
  }

  deck = script.parse("{text}wind top")
  expect Plan(deck, Position { operations: 0, variables: 0 }, 1000).loops.size == 1
  _ = compare(deck, columns, 1_500_000, Tuning { stretch_cards: 300 })
}
