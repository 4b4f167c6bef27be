// Compares the engine with a slow model of REFERENCE.md, which moves each chain a card at a time.
import random
import ./cards { Condition, Deck, Operation, Role, Variable, Winding }
import ./draws
import ./engine { Engine }
import ./likely { Job }
import ./mill { Number }
import ./printer { Entry }
import ./script
import ./store { Store }
import ./wheel_model

// What can be seen of a run. `log` has each answer and bell, with the turn that it came on.
pub data Outcome {
  log: List<Entry>,
  end: Text,
  turns: Int,
  columns: List<Int>,
  stands_at: (Int, Int),
}

type Model {
  columns: List<Int>,
  operation: Int = 0,
  variable: Int = 0,
  turns: Int = 0,
  log: List<Entry> = [],
}

fn roles_wanted(operation: Operation) -> List<Role> {
  match operation {
    :work(_) => [:first, :second, :result]
    :set(_) => [:set]
    :print(_) => [:print]
    :wind(:always, _) | :bell | :halt => []
    :wind(_, _) => [:test]
  }
}

// Returns where a chain ends up and the cards that passed, or none if it comes off.
fn wound(from: Int, distance: Int, size: Int) -> (Int, Int)? {
  var at = from, passed = 0
  while at != from + distance {
    at += distance.sign()
    passed += 1
    if at < 0 or at > size { return none }
  }

  (at, passed)
}

// Carries out one card, and returns why the engine stopped, if it did.
fn Model.step(edit self, deck: Deck) -> Text? {
  operation = deck.operations[@operation]
  roles = roles_wanted(operation)
  for ahead, role in roles {
    at = @variable + ahead
    if at >= deck.variables.size or deck.variables[at].role != role {
      return "out of step {role} {at}"
    }
  }

  @turns += 1
  group = deck.variables[@variable..@variable + roles.size]
  var numbers = List<Int>(), answer: Int? = none
  for card in group.filter(card => card.role is :first | :second | :print | :test) {
    numbers.push(@columns[card.column])
    if card.keeps { @turns += 1 } else { @columns[card.column] = 0 }
    @turns += 1
  }

  var next = (@operation + 1, @variable + roles.size)
  match operation {
    :work(arithmetic) => {
      worked = match arithmetic {
        :add => wheel_model.add(numbers[0], numbers[1])
        :subtract => wheel_model.add(numbers[0], -numbers[1])
        :multiply(places) => wheel_model.multiply(numbers[0], numbers[1], places)
        :divide(places) => wheel_model.divide(numbers[0], numbers[1], places)
        :remainder => wheel_model.remainder(numbers[0], numbers[1])
      }

      (number, turns) = worked else return "jam {numbers[0]} {numbers[1]}"
      answer = number
      @turns += turns
    }
    :set(number) => answer = number
    :print(places) => {
      @turns += 5
      @log.push(Entry { turns: @turns, number: numbers[0], places })
    }
    :wind(condition, winding) => if is_taken(condition, numbers) {
      (to, passed) =
        wound(next.0, winding.operations, deck.operations.size) else return "off operations"
      (other_to, other_passed) =
        wound(next.1, winding.variables, deck.variables.size) else return "off variables"
      next = (to, other_to)
      @turns += passed + other_passed
    }
    :bell => {
      @turns += 1
      @log.push(Entry { turns: @turns })
    }
    :halt => {}
  }

  if answer is some(number) {
    column = group[group.size - 1].column
    @turns += if @columns[column] == 0 { 1 } else { 2 }
    @columns[column] = number
  }

  (@operation, @variable) = next
  if operation is :halt { "finished" } else { none }
}

fn is_taken(condition: Condition, tested: [Int]) -> Bool {
  match condition {
    :always => true
    :zero => tested[0].sign() == 0
    :nonzero => tested[0].sign() != 0
    :negative => tested[0].sign() == -1
  }
}

pub fn by_model(deck: Deck, start: [Number], limit: Int, turns: Int = 0) -> Outcome {
  var model = Model { columns: start.map(number => Int(number)), turns }, end: Text? = none
  model.columns.grow_to(1000, 0)
  while end is none {
    end = if model.operation == deck.operations.size {
      if model.variable == deck.variables.size { "finished" } else { "left over" }
    } else if model.turns >= limit {
      "paused"
    } else {
      model.step(deck)
    }
  }

  Outcome {
    log: model.log,
    end: end else "",
    turns: model.turns,
    columns: model.columns,
    stands_at: (model.operation, model.variable),
  }
}

// Pauses every `stride` turns, which must make no difference.
fn by_engine(deck: Deck, start: [Number], limit: Int, stride: Int, turns: Int = 0) -> Outcome {
  var store = Store()
  for column, number in start { _ = store.write(u16(column), number) }
  var machine = Engine.resume(store, 0, 0, turns), log = List<Entry>(), end = ""
  while end == "" {
    event = machine.run(deck, min(machine.turns + stride, limit)) catch fault {
      end = match fault {
        :out_of_step(role, at) => "out of step {role} {at}"
        :variables_left_over => "left over"
        :jam(_, first, second) => "jam {first} {second}"
        :wound_off(chain) => "off {chain}"
      }

      break
    }

    match event {
      :answer(number, places) => log.push(Entry { turns: machine.turns, number, places })
      :bell => log.push(Entry { turns: machine.turns })
      :finished => end = "finished"
      :paused => if machine.turns >= limit { end = "paused" }
    }
  }

  Outcome {
    log,
    end,
    turns: machine.turns,
    columns: machine.store.columns.map(number => Int(number)),
    stands_at: (machine.operation_at, machine.variable_at),
  }
}

fn compare(seed: u64) -> Outcome {
  var rng = random.new(seed)
  columns = List.filled_by(4, _ => Number(draws.any_size(edit rng, 11) - 3))
  Job { deck, columns: start } = Job { deck: likely.deck(edit rng), columns }.scattered(edit rng)
  expected = by_model(deck, start, 500)
  expect by_engine(deck, start, 500, stride: 500) == expected
  expect by_engine(deck, start, 500, stride: 1 + rng.below(9)) == expected
  expected
}

test "the engine agrees with the model" (seed: u64) { _ = compare(seed) }

test "the engine agrees with the model on every way to end" {
  ends = List.filled_by(600, seed => compare(u64(seed)).end)
  for kind in [
    "finished", "paused", "left over", "out of step", "jam", "off operations", "off variables",
  ] {
    expect ends.any(end => end.starts_with(kind))
  }
}

const samples = embed "../decks/"

test "the engine agrees with the model on each sample deck, right to its end" {
  var longest = 0
  for (_, text) in samples {
    deck = script.parse(text.utf8_lossy())
    expected = by_model(deck, [300], mill.max_number)
    expect by_engine(deck, [300], mill.max_number, stride: 1000) == expected
    longest = max(longest, expected.turns)
  }

  expect longest > 300_000
}

test "the engine agrees with the model on loops within loops" (seed: u64) {
  var rng = random.new(seed)
  Job { deck, columns } = likely.nested_loops(edit rng).scattered(edit rng)
  expect by_engine(deck, columns, 100_000, stride: 1000) == by_model(deck, columns, 100_000)
}

test "the engine agrees with the model late in a run, until the turn counter is full" {
  deck = script.parse("top: add | V0, V1 keep, V0\nprint | V0 keep\nbell\nwind top")
  turns = each(1 << 16, 1 << 24, 1 << 31, 1 << 32, 1 << 53, mill.max_number - 1000) - 1000
  limit = turns + 2000
  expect by_engine(deck, [0, 7], limit, 1000, turns) == by_model(deck, [0, 7], limit, turns)
}
