const no_limit = mill.max_number

fn card(role: Role, column: Column, keeps: Bool = false) -> Variable {
  Variable { role, column, keeps }
}

fn wind(condition: Condition, operations: i32, variables: i32) -> Operation {
  :wind(condition, Winding { operations, variables })
}

// V0 holds the number.
fn engine_with(number: Number) -> Engine {
  var columns = Store()
  _ = columns.write(0, number)
  Engine(columns)
}

test "a sum is set up, worked and printed" {
  deck = Deck {
    operations: [:set(1), :work(:add), :print(0), :bell],
    variables: [
      card(:set, 1),
      card(:first, 0, true),
      card(:second, 1),
      card(:result, 2),
      card(:print, 2),
    ],
  }

  var engine = engine_with(99)

  // The set takes 2 turns, the sum 8 with its two carries, and the printing 7.
  expect engine.run(deck, no_limit) == :answer(100, 0) and engine.turns == 17
  expect engine.run(deck, no_limit) == :bell and engine.turns == 19
  expect engine.run(deck, no_limit) == :finished and engine.turns == 19
  expect engine.store.columns[..3] == [99, 0, 0]
}

test "a column that's read twice is empty the second time, unless it was restored" {
  keeps = each(false, true)
  deck = Deck {
    operations: [:work(:add)],
    variables: [card(:first, 0, keeps), card(:second, 0), card(:result, 0)],
  }

  var engine = engine_with(4)
  expect engine.run(deck, no_limit) == :finished
  expect engine.store.columns[0] == if keeps { 8 } else { 4 }
}

test "winding costs the same forward and backward" {
  deck = Deck {
    operations: [wind(:always, 2, 2), :bell, :bell, wind(:always, -2, -2)],
    variables: [card(:set, 0), card(:set, 0)],
  }

  var engine = engine_with(0)
  expect engine.run(deck, 1) == :paused
  expect (engine.operation_at, engine.variable_at, engine.turns) == (3, 2, 5)
  expect engine.run(deck, 6) == :paused
  expect (engine.operation_at, engine.variable_at, engine.turns) == (2, 0, 10)
}

test "a branch that isn't taken pays only for its card and its read" {
  deck = Deck { operations: [wind(:zero, -99, -99)], variables: [card(:test, 0)] }
  var engine = engine_with(7)
  expect engine.run(deck, no_limit) == :finished
  expect engine.turns == 2 and engine.store.columns[0] == 0
}

test "a chain can be wound to its end, but not past either end" {
  expect engine_after(wind(:always, 0, 1)) == :finished
  expect engine_after(wind(:always, 1, 1)) fails :wound_off(:operations)
  expect engine_after(wind(:always, -2, 0)) fails :wound_off(:operations)
  expect engine_after(wind(:always, 0, 2)) fails :wound_off(:variables)
  expect engine_after(wind(:always, 0, i32.min_value())) fails :wound_off(:variables)
}

// Runs one operation card beside one variable card.
fn engine_after(operation: Operation) -> Event {
  var engine = engine_with(0)
  engine.run(Deck { operations: [operation], variables: [card(:first, 0)] }, no_limit)
}

test "chains that are out of step stop the engine" {
  expect engine_after(:print(0)) fails :out_of_step(:print, 0)
  expect engine_after(:work(:add)) fails :out_of_step(:second, 1)
  expect engine_after(:bell) == :bell
  expect engine_after(wind(:always, 0, 0)) fails :variables_left_over
  expect engine_after(:halt) == :finished
}

test "no column is read if the operation's last variable card is wrong" {
  deck = Deck {
    operations: [:work(:add)],
    variables: [card(:first, 0), card(:second, 0), card(:print, 0)],
  }

  var engine = engine_with(7)
  expect engine.run(deck, no_limit) fails :out_of_step(:result, 2)
  expect engine.store.columns[0] == 7 and engine.turns == 0
}

test "a jam comes after the reads, and writes nothing" {
  deck = Deck {
    operations: [:work(:divide(0))],
    variables: [card(:first, 0), card(:second, 1), card(:result, 2)],
  }

  var engine = engine_with(7)
  expect engine.run(deck, no_limit) fails :jam(:division_by_zero, 7, 0)
  expect engine.store.columns[..3] == [0, 0, 0] and engine.turns == 3
}
