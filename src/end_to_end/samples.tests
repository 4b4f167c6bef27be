// The decks that several files of tests use.

pub const squares: [u8] = embed "../../decks/squares.txt"
pub const invoice: [u8] = embed "../../decks/invoice.txt"
pub const seven_script = "# Prints 7.\nset 7 | V0\nprint | V0\nbell\n"

// Sets V1 to 99, adds it to itself, prints the sum and rings the bell.
pub const doubling_operations: List<u8> = concat([
  ['=', 0, 0, 0, 0, 0, 0, 0, 99],
  ['+', 0, 0, 0, 0, 0, 0, 0, 0],
  ['.', 0, 0, 0, 0, 0, 0, 0, 1],
  ['!', 0, 0, 0, 0, 0, 0, 0, 0],
])

pub const doubling_variables: List<u8> = ['n', 0, 1, 'A', 0, 1, 'b', 0, 1, 'r', 0, 2, 'p', 0, 2]
