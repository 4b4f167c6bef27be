// The decks that several files of tests use.
import random
import ../draws
import ../likely { Job }

pub const squares: [u8] = embed "../../decks/squares.txt"
pub const invoice: [u8] = embed "../../decks/invoice.txt"
pub const seven_script = "# Prints 7.\nset 7 | V0\nprint | V0\nbell\n"

// If the division leaves no remainder, the branch slips the variable chain by a card.
pub const sharing_script = """
  divide 2           | V0 keep, V1 keep, V2
  print 2            | V2
  remainder          | V0, V1 keep, V3
  wind-if-zero +0 +1 | V3 keep  # slips on purpose
  print              | V3 keep
  halt               | first V9
  """

// Sets V1 to 99, adds it to itself, prints the sum and rings the bell.
pub const doubling_operations: List<u8> = concat([
  ['=', 0, 0, 0, 0, 0, 0, 0, 99],
  ['+', 0, 0, 0, 0, 0, 0, 0, 0],
  ['.', 0, 0, 0, 0, 0, 0, 0, 1],
  ['!', 0, 0, 0, 0, 0, 0, 0, 0],
])

pub const doubling_variables: List<u8> = ['n', 0, 1, 'A', 0, 1, 'b', 0, 1, 'r', 0, 2, 'p', 0, 2]

pub fn any_job(edit rng: random.Rng) -> Job {
  columns = List.filled_by(4, _ => draws.any_number(edit rng, 12))
  Job { deck: likely.deck(edit rng), columns }.scattered(edit rng)
}

// The options that set a job's columns, and show them at the end.
pub fn options_for(job: Job, limit: Int) -> Text {
  var options = "--columns --max-turns {limit}"
  for column, number in job.columns {
    if number != 0 { options.add(" --set V{column}={number}") }
  }

  options
}
