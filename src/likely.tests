// Generates decks that get somewhere, for the tests that compare two ways of running one.
import random
import ./cards { Column, Condition, Deck, Operation, Variable, Winding, column_count }
import ./draws { any_number }
import ./mill { Number }
import ./script

// A deck, and what the columns hold at its start.
pub data Job { deck: Deck, columns: List<Number> }

// Moves a job from the first few columns to others all over the store. The express keeps a bit for
// each column in words of 64, so many of these share a word, or have the same place in two words.
pub fn Job.scattered(self, edit rng: random.Rng) -> Job {
  used = max(@columns.size, (@deck.variables.map(card => Int(card.column)).max() else 0) + 1)
  var homes = List<Column>()
  while homes.size < used { homes.push_unique(any_column(edit rng, homes)) }

  var job = Job { deck: @deck, columns: List.filled(column_count, 0) }
  for edit card in job.deck.variables { card.column = homes[card.column] }
  for column, number in @columns { job.columns[homes[column]] = number }
  job
}

const edge_columns: List<Column> = [0, 31, 32, 63, 64, 255, 256, 511, 512, 959, 960, 999]

fn any_column(edit rng: random.Rng, others: [Column]) -> Column {
  if rng.below(2) == 0 and rng.choice(others) is some(other) {
    return Column((Int(other) ^ (1 << rng.below(10))) % column_count)
  }

  if rng.below(2) == 0 { return edge_columns[rng.below(edge_columns.size)] }
  Column(rng.below(column_count))
}

// A deck of random cards would stop at once. This one is in step, and most of its branches land in
// step, though a few slip by a card or two. It uses V0 to V3.
pub fn deck(edit rng: random.Rng) -> Deck {
  var operations = List.filled_by(1 + rng.below(12), _ => any_operation(edit rng))
  var variables = List<Variable>(), starts: List<Int> = [0]
  for operation in operations {
    for role in cards.roles_for(operation) {
      keeps = role.is_read and rng.below(4) > 0
      variables.push(Variable { role, column: u16(rng.below(4)), keeps })
    }

    starts.push(variables.size)
  }

  for at, edit operation in operations {
    :wind(condition, _) = operation else continue
    target = rng.below(starts.size)
    winding = Winding {
      operations: i32(target - at - 1 + slip(edit rng)),
      variables: i32(starts[target] - starts[at + 1] + slip(edit rng)),
    }

    operation = :wind(condition, winding)
  }

  Deck { operations, variables }
}

fn slip(edit rng: random.Rng) -> Int {
  if rng.below(6) == 0 { rng.below(7) - 3 } else { 0 }
}

fn any_operation(edit rng: random.Rng) -> Operation {
  match rng.below(16) {
    0 | 1 => :work(:add)
    2 | 3 => :work(:subtract)
    4 => :work(:multiply(u8(rng.below(3))))
    5 => :work(:divide(u8(rng.below(3))))
    6 => :work(:remainder)
    7 => :set(rng.below(2000) - 1000)
    8 | 9 => :print(u8(rng.below(19)))
    10 => :bell
    11 => :halt
    else => :wind(Condition.all[rng.below(4)], Winding { operations: 0, variables: 0 })
  }
}

pub fn single_loop(edit rng: random.Rng) -> Job {
  Job { deck: script.parse(loop_script(edit rng)), columns: loop_columns(edit rng) }
}

// Such a loop inside two more, which count in V12 and V13. Each time it's entered, it may have
// another length, another stride and other constants, and finds its leftovers kept or emptied. A
// second loop beside it takes turns with it in the same lanes.
pub fn nested_loops(edit rng: random.Rng) -> Job {
  text = """
    set {1 + rng.below(3)} | V13
    outer: set {1 + rng.below(5)} | V12
    middle: set {-1 - rng.below(60)} | V0
    multiply | V0, V12 keep, V0
    {pick(edit rng, between_loops)}
    {loop_script(edit rng)}{pick(edit rng, ["", " keep"])}
    {pick(edit rng, between_loops)}
    set {1 + rng.below(30)} | V14
    beside: {pick(edit rng, arithmetic)} | V1 keep, V14 keep, V{5 + rng.below(4)}
    subtract | V14, V2 keep, V14
    wind-if-nonzero beside | V14 keep
    subtract | V12, V2 keep, V12
    wind-if-nonzero middle | V12 keep
    subtract | V13, V2 keep, V13
    wind-if-nonzero outer | V13 keep
    """
  Job { deck: script.parse(text), columns: loop_columns(edit rng) }
}

const between_loops: List<Text> = [
  "",
  "bell",
  "add | V3, V12 keep, V3",
  "subtract | V6, V4, V4",
  "add | V7, V8, V1",
  "print | V3",
  "print | V1",
]

fn loop_columns(edit rng: random.Rng) -> List<Number> {
  [
    -1 - rng.below(300),
    any_number(edit rng, 7),
    1,
    any_number(edit rng, 5),
    any_number(edit rng, 7),
  ]
}

// Most of these loops can run in lanes. V0 and V1 are counters, V2 to V4 stay as they are, and V5
// to V8 are written before they're read.
fn loop_script(edit rng: random.Rng) -> Text {
  var lines: List<Text> = [], readable: List<Int> = [0, 1, 2, 3, 4]
  for _ in 0..rng.below(8) {
    (first, second) = (any_read(edit rng, readable), any_read(edit rng, readable))
    if rng.below(8) == 0 {
      lines.push("{pick(edit rng, branches)} out | {first}")
      continue
    }

    result = if rng.below(30) == 0 { rng.below(5) } else { 5 + rng.below(4) }
    readable.push(result)
    lines.push(
      if rng.below(6) == 0 {
        "set {any_number(edit rng, 8)} | V{result}"
      } else {
        "{pick(edit rng, arithmetic)} | {first}, {second}, V{result}"
      }
    )
  }

  lines.insert(rng.below(lines.size + 1), "add | V0, V2 keep, V0")
  lines.insert(rng.below(lines.size + 1), pick(edit rng, strides))
  "top:\n{lines.join("\n")}\n{pick(edit rng, loop_ends)}\nout: print | V5"
}

pub const arithmetic: List<Text> = ["add", "subtract", "multiply", "divide", "remainder"]
pub const branches: List<Text> = ["wind-if-zero", "wind-if-nonzero", "wind-if-negative"]

const strides: List<Text> = [
  "add | V3 keep, V1, V1",
  "subtract | V1 keep, V3 keep, V1",
  "subtract | V3 keep, V1, V1",
  "set 7 | V9\nadd | V1, V9, V10\nadd | V9, V10, V1",
]

const loop_ends: List<Text> = [
  "wind-if-nonzero top | V0 keep",
  "wind-if-negative top | V0 keep",
  "divide | V2 keep, V0 keep, V11\nwind-if-zero top | V11 keep",
  "wind-if-zero out | V0 keep\nwind top",
]

fn pick(edit rng: random.Rng, choices: [Text]) -> Text { choices[rng.below(choices.size)] }

fn any_read(edit rng: random.Rng, readable: [Int]) -> Text {
  column = readable[rng.below(readable.size)]
  if column < 5 or rng.below(3) > 0 { "V{column} keep" } else { "V{column}" }
}
