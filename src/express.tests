// Compares the express with the engine, which model.tests compares with real wheels.
import random
import system { FakeStdout }
import ./cards { Column }
import ./draws { any_number }
import ./engine { Event, Fault }
import ./likely { Job, arithmetic, branches }
import ./loops
import ./mill { Number, max_number }
import ./script
import ./store { Store }
import ./text_file { Mistake }
import ./report

with Stdout, Console = FakeStdout.new()

type End = event(Event) | fault(Fault)
data Outcome { printed: Text, end: End, machine: Engine }

fn finish(take machine: Engine, deck: Deck, limit: TurnLimit, take printed: Text) -> Outcome {
  loop {
    event = machine.run(deck, limit) catch fault {
      return Outcome { printed, end: :fault(fault), machine }
    }

    text = match event {
      :answer(number, places) => report.decimal(number, places)
      :bell => "bell"
      :finished | :paused => return Outcome { printed, end: :event(event), machine }
    }

    printed.add("{report.clock(machine.turns, 60)}  {text}\n")
  }
}

// Tries one core and several. Returns the turns that the express left to the engine.
fn compare(
  deck: Deck,
  columns: [Number],
  limit: TurnLimit,
  tuning: Tuning = Tuning {},
  turns: Int = 0,
) -> Int {
  var store = Store()
  for column, number in columns { _ = store.write(Column(column), number) }
  start = Engine.resume(store, 0, 0, turns)
  expected = finish(start, deck, limit, "")

  var turns_left = 0
  thread_choices: List<Int?> = [none, 0, 2]
  for threads_after in thread_choices {
    var machine = start
    written = Stdout.out.size
    _ = run(edit machine, deck, limit, :nonstop(60), Tuning { ..tuning, threads_after })
    expect finish(machine, deck, limit, Stdout.out[written..].utf8_lossy()) == expected
    turns_left = max(turns_left, expected.machine.turns - machine.turns)
  }

  turns_left
}

fn compare_likely_deck(seed: u64) {
  var rng = random.new(seed)
  deck = likely.deck(edit rng)
  columns = List.filled_by(4, _ => any_number(edit rng, 12))
  tuning = Tuning { room: rng.below(200), stretch_cards: 1 + rng.below(40) }
  job = Job { deck, columns }.scattered(edit rng)
  _ = compare(job.deck, job.columns, rng.below(1500), tuning)
}

test "the express agrees with the engine" (seed: u64) { compare_likely_deck(seed) }

test "the express agrees with the engine on the decks that end in every way" {
  for seed in 0..600 { compare_likely_deck(u64(seed)) }
}

fn compare_arithmetic(first: Number, second: Number, places: Int) {
  for operation in ["add", "subtract", "multiply {places}", "divide {places}", "remainder"] {
    _ = compare(script.parse("{operation} | V0, V1, V2"), [first, second], max_number)
  }
}

test "its arithmetic is the mill's" (seed: u64) {
  var rng = random.new(seed)
  compare_arithmetic(any_number(edit rng, 18), any_number(edit rng, 18), rng.below(19))
}

test "its arithmetic is the mill's at the edges" {
  edges: List<Number> = [0, 1, -1, 9999, 1_000_000_000, 1 << 32, max_number, -max_number]
  places = each(0, 1, 18)
  for first in edges {
    for second in edges { compare_arithmetic(first, second, places) }
  }
}

const samples = embed "../decks/"

test "it runs each sample deck right to its end" {
  tuning = Tuning { stretch_cards: each(100, 1 << 18) }
  for (_, text) in samples {
    expect compare(script.parse(text.utf8_lossy()), [300], max_number, tuning) == 0
  }
}

test "roots.txt has no loop for lanes and primes.txt has, as README.md says" {
  (name, has_loops) = each(("roots.txt", false), ("primes.txt", true))
  (_, text) = samples.first_where(((file, _)) => file == name) else panic("it's in decks/")
  plan = plan_for(Engine(Store()), script.parse(text.utf8_lossy()), Tuning {})
  expect plan.loops.is_empty() != has_loops
}

test "it never passes the turn limit" {
  deck = script.parse("top: add | V0, V1 keep, V0\nprint | V0 keep\nwind top")
  expect compare(deck, [0, 7], each(0..80), Tuning { stretch_cards: 1 }) < 30
}

test "it can take over late in a run, and go on until the turn counter is full" {
  deck = script.parse("top: add | V0, V1 keep, V0\nprint | V0 keep\nbell\nwind top")
  turns = each(1 << 31, 1 << 32, 1 << 53, max_number - 1000) - 1000
  expect compare(deck, [0, 7], turns + 2000, Tuning { stretch_cards: 1 }, turns) < 30
}

test "a loop can empty more sets of columns than a plan has versions for" (seed: u64) {
  var text = "top: add | V0, V1 keep, V0\n"
  for column in 2..8 {
    text.add("""
      add | V1{column}, V0 keep, V1{column}
      remainder | V0 keep, V{column} keep, V9
      wind-if-nonzero past{column} | V9
      print | V1{column}
      past{column}:

      """)
  }

  deck = script.parse("{text}wind-if-negative top | V0 keep")
  var rng = random.new(seed)
  job = Job { deck, columns: [-90, 1, 2, 3, 5, 7, 11, 13] }.scattered(edit rng)
  expect compare(job.deck, job.columns, max_number, Tuning { stretch_cards: 70 }) == 0
}

test "emptying or writing any column leaves all the others as they were" {
  var text = ""
  for n in 0..1000 {
    text.add("print | V{n * 7 % 1000}\nprint | V{n * 7 % 1000} keep\n")
  }

  for n in 0..1000 {
    text.add("print | V{n * 13 % 1000} keep\nset {n} | V{n * 13 % 1000}\n")
  }

  expect compare(script.parse(text), List.filled_by(1000, n => Number(n + 1)), max_number) == 0
}

test "a run of cards can be longer than a block" {
  deck = script.parse("add | V0, V1 keep, V0\n".repeat(600))
  expect compare(deck, [0, 7], max_number) == 0
  expect compare(deck, [0, 7], max_number, Tuning { room: 300 }) > 0
}

// Returns how many loops the plan has for lanes.
fn compare_loops(seed: u64, generate: fn(edit random.Rng) -> Job fails Mistake) -> Int {
  var rng = random.new(seed)
  job = generate(edit rng).scattered(edit rng)
  _ = compare(job.deck, job.columns, 300_000, Tuning { stretch_cards: 1 + rng.below(900) })
  Plan(job.deck, Position { operations: 0, variables: 0 }, 1000).loops.size
}

test "loops in lanes agree with the engine" (seed: u64) {
  _ = compare_loops(seed, likely.single_loop)
}

test "most of those loops do run in lanes" {
  found = List.filled_by(300, seed => compare_loops(u64(seed), likely.single_loop))
  expect found.count(count => count > 0) > 150
}

test "loops within loops agree with the engine" (seed: u64) {
  _ = compare_loops(seed, likely.nested_loops)
}

test "most of those decks have several loops for lanes" {
  found = List.filled_by(100, seed => compare_loops(u64(seed), likely.nested_loops))
  expect found.count(count => count > 1) > 50
}

test "a loop's numbers can outgrow the lanes, or shrink into them" {
  deck = script.parse("""
    top: add | V0, V1 keep, V0
    {arithmetic[each(0..5)]} | V0 keep, V2 keep, V5
    subtract | V3, V4 keep, V3
    wind-if-nonzero top | V3 keep
    """)
  (start, stride) =
    each((9_999_700, 1), (-9_999_700, -1), (10_000_100, -1), (3_333_100, 1), (1, 77_777))
  expect compare(deck, [start, stride, 3, 500, 1], max_number, Tuning { stretch_cards: 300 }) == 0
}

test "a loop in lanes ends at the right pass, whatever the signs of its numbers" {
  branch = branches[each(0..3)]
  ending = each("{branch} top | V5", "{branch} out | V5\nwind top")
  deck = script.parse("""
    top: add | V0, V1 keep, V0
    {arithmetic[each(0..5)]} | V0 keep, V2 keep, V5
    {ending}
    out: bell
    """)

  // From 133, the counter reaches zero in the last lane of a batch.
  for (start, stride) in [(20, -1), (-20, 1), (133, -1), (-133, 1), (41, -2)] {
    for second in [-500, 0, 500] {
      _ = compare(deck, [start, stride, second], 9000, Tuning { stretch_cards: 60 })
    }
  }
}

test "a counting loop can have a card that lanes can't do" {
  card = each(
    "print | V0 keep",
    "bell",
    "multiply 1 | V0 keep, V2 keep, V5",
    "divide 1 | V0 keep, V2 keep, V5",
  )
  deck = script.parse("top: subtract | V0, V1 keep, V0\n{card}\nwind-if-nonzero top | V0 keep")
  expect compare(deck, [300, 1, 7], max_number) == 0
}

test "the longest loop for lanes has room for its rows and its turns" {
  var text = "top:\n", columns = List<Number>()
  for n in 0..loops.max_steps - 1 {
    text.add("divide | V{2 * n} keep, V{2 * n + 1} keep, V{500 + n}\n")
    columns.extend([9_989_001, 999])
  }

  deck = script.parse("{text}wind top")
  expect Plan(deck, Position { operations: 0, variables: 0 }, 1000).loops.size == 1
  _ = compare(deck, columns, 1_500_000, Tuning { stretch_cards: 300 })
}
