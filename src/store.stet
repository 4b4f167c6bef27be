// The store: the engine's columns of decimal wheels, and what it costs to read and write them.
import ./cards { Column, column_count }
import ./mill { Number }

pub const read_turns = 1
pub const restore_turns = 1
pub const write_turns = 1
pub const clear_turns = 1

pub type Store { pub readonly columns: [Number; column_count] }

pub data Reading { number: Number, turns: Int }

pub fn Store.new() -> Store { Store { columns: [0; column_count] } }

// Reading winds a column's wheels down to zero. A restoring read then winds them back up.
pub inline fn Store.read(edit self, column: Column, keeps: Bool) -> Reading {
  claim result.number == (old @columns)[column]
  claim @columns[column] == if keeps { result.number } else { 0 }
  claim result.turns == if keeps { 2 } else { 1 }
  claim every other in 0..column_count {
    other == column or @columns[other] == (old @columns)[other]
  }

  number = @columns[column]
  if keeps { return Reading { number, turns: read_turns + restore_turns } }
  @columns[column] = 0
  Reading { number, turns: read_turns }
}

// Returns the turns that it took. A column that isn't at zero has to be cleared first.
pub inline fn Store.write(edit self, column: Column, number: Number) -> Int {
  claim @columns[column] == number
  claim result == if (old @columns)[column] == 0 { 1 } else { 2 }
  claim every other in 0..column_count {
    other == column or @columns[other] == (old @columns)[other]
  }

  was_empty = @columns[column] == 0
  @columns[column] = number
  if was_empty { write_turns } else { clear_turns + write_turns }
}

test "a restoring read keeps the number, and a destructive one takes it away" {
  var store = Store()
  expect store.write(999, -42) == 1
  expect store.read(999, keeps: true) == Reading { number: -42, turns: 2 }
  expect store.read(999, keeps: false) == Reading { number: -42, turns: 1 }
  expect store.read(999, keeps: false) == Reading { number: 0, turns: 1 }
}

test "a column that's in use is cleared before it's written" {
  var store = Store()
  expect store.write(0, 5) == 1
  expect store.write(0, 7) == 2
  expect store.columns[0] == 7
}
