// The two kinds of card, and the bytes that they're punched as. A chain's file is just its cards,
// one after another.
//
//   operation card, 9 bytes   a code, and then 8 bytes that depend on it, or are zero
//   variable card, 3 bytes    a code for the role, and then the column
//
// Numbers are big-endian and in two's complement. Each card has only one punching, so that a hole
// in the wrong place is refused wherever it doesn't make another whole card.
import ./mill { Arithmetic, Number, Places }

pub const column_count = 1000
pub const operation_card_size = 9
pub const variable_card_size = 3

pub type Column = u16 where it < column_count

pub type Condition = always | zero | nonzero | negative

// Cards to wind each chain by, from where it stands after the branch. Less than 0 is backward.
pub data Winding { operations: i32, variables: i32 }

pub type Operation =
  | work(Arithmetic)
  | set(Number)
  | print(Places)  // The decimal point goes this many places from the right.
  | wind(Condition, Winding)
  | bell
  | halt

// The part of the engine that a variable card gears its column to.
pub table Role | code: u8 | is_read: Bool {
  first        | 'a'      | true
  second       | 'b'      | true
  result       | 'r'      | false
  set          | 'n'      | false
  print        | 'p'      | true
  test         | 't'      | true
}

// `keeps` makes a read a restoring one.
pub data Variable { role: Role, column: Column, keeps: Bool = false }
  where role.is_read or not keeps

pub data Deck { operations: List<Operation>, variables: List<Variable> }

// A place on each chain, as the count of the cards before it.
pub data Position { operations: Size, variables: Size }

// A chain's file has bytes that aren't a card. Cards are numbered from 1.
pub data Damage { card_number: Int, flaw: Flaw }

pub table Flaw | message: Str {
  cut_short    | "is cut short"
  unknown_code | "has an unknown code"
  bad_operand  | "has an operand that its code doesn't allow"
  bad_column   | "names a column above V999"
}

// The variable cards that an operation uses, in order.
pub fn roles_for(operation: Operation) -> List<Role> {
  match operation {
    :work(_) => [:first, :second, :result]
    :set(_) => [:set]
    :print(_) => [:print]
    :wind(:always, _) | :bell | :halt => []
    :wind(_, _) => [:test]
  }
}

pub fn read_operations(bytes: [u8]) -> List<Operation> fails Damage {
  claim never panics

  // Every card is read as it's punched, or else the first that isn't a valid card is named.
  claim if succeeds {
    bytes.size == 9 * result.size and every at, card in result { has_operation(bytes, at, card) }
  }

  claim if fails damage {
    0 <= 9 * (damage.card_number - 1) < bytes.size and every at in 0..damage.card_number {
      (any card: Operation { has_operation(bytes, at, card) }) == (at + 1 < damage.card_number)
    }
  }

  read_chain(bytes, operation_card_size, card => decode_operation(card[0], card.load_be64(1)))
}

pub fn read_variables(bytes: [u8]) -> List<Variable> fails Damage {
  claim never panics

  claim if succeeds {
    bytes.size == 3 * result.size and every at, card in result { has_variable(bytes, at, card) }
  }

  claim if fails damage {
    0 <= 3 * (damage.card_number - 1) < bytes.size and every at in 0..damage.card_number {
      (any card: Variable { has_variable(bytes, at, card) }) == (at + 1 < damage.card_number)
    }
  }

  read_chain(bytes, variable_card_size, card => decode_variable(card[0], card.load_be16(1)))
}

spec fn has_operation(bytes: [u8], at: Int, card: Operation) -> Bool {
  0 <= 9 * at <= bytes.size - 9
    and encode_operation(card) == (bytes[9 * at], bytes.load_be64(9 * at + 1))
}

spec fn has_variable(bytes: [u8], at: Int, card: Variable) -> Bool {
  0 <= 3 * at <= bytes.size - 3
    and (variable_code(card), card.column) == (bytes[3 * at], bytes.load_be16(3 * at + 1))
}

inline fn read_chain<Card>(
  bytes: [u8],
  card_size: Size,
  decode: fn([u8]) -> Card fails Flaw,
) -> List<Card> fails Damage {
  var chain = List<Card>()
  for card in bytes.chunks(card_size) {
    card_number = chain.size + 1
    if card.size < card_size { fail Damage { card_number, flaw: :cut_short } }
    chain.push(decode(card) catch flaw { fail Damage { card_number, flaw } })
  }

  chain
}

pub fn punch_operations(chain: [Operation]) -> List<u8> {
  // The file has every card, in order, and nothing else.
  claim result.size == 9 * chain.size
  claim every at, card in chain { has_operation(result, at, card) }

  var bytes = List<u8>()
  for operation in chain {
    (code, operand) = encode_operation(operation)
    bytes.push(code)
    bytes.put_be64(operand)
  }

  bytes
}

pub fn punch_variables(chain: [Variable]) -> List<u8> {
  claim result.size == 3 * chain.size
  claim every at, card in chain { has_variable(result, at, card) }

  var bytes = List<u8>()
  for variable in chain {
    bytes.push(variable_code(variable))
    bytes.put_be16(variable.column)
  }

  bytes
}

// No two cards have the same punching, so one can't be read as the other.
pub proof fn operations_differ(one: Operation, other: Operation) {
  claim if encode_operation(one) == encode_operation(other) { one == other }
}

pub proof fn variables_differ(one: Variable, other: Variable) {
  claim if variable_code(one) == variable_code(other) and one.column == other.column {
    one == other
  }
}

fn decode_operation(code: u8, operand: u64) -> Operation fails Flaw {
  // A card is only ever read from its own punching, and that's never refused.
  claim if succeeds { encode_operation(result) == (code, operand) }
  claim if fails {
    every card: Operation { encode_operation(card) != (code, operand) }
  }

  match code {
    '+' => without_operand(:work(:add), operand)
    '-' => without_operand(:work(:subtract), operand)
    '*' => :work(:multiply(Places.of(operand) else fail :bad_operand))
    '/' => :work(:divide(Places.of(operand) else fail :bad_operand))
    '%' => without_operand(:work(:remainder), operand)
    '=' => :set(Number.of(Int.wrap(operand)) else fail :bad_operand)
    '.' => :print(Places.of(operand) else fail :bad_operand)
    '@' => :wind(:always, decode_winding(operand))
    '0' => :wind(:zero, decode_winding(operand))
    '#' => :wind(:nonzero, decode_winding(operand))
    '<' => :wind(:negative, decode_winding(operand))
    '!' => without_operand(:bell, operand)
    ';' => without_operand(:halt, operand)
    else => fail :unknown_code
  }
}

fn without_operand(operation: Operation, operand: u64) -> Operation fails Flaw {
  if operand != 0 { fail :bad_operand }
  operation
}

fn encode_operation(operation: Operation) -> (u8, u64) {
  match operation {
    :work(:add) => ('+', 0)
    :work(:subtract) => ('-', 0)
    :work(:multiply(places)) => ('*', places)
    :work(:divide(places)) => ('/', places)
    :work(:remainder) => ('%', 0)
    :set(number) => ('=', u64.wrap(number))
    :print(places) => ('.', places)
    :wind(:always, winding) => ('@', encode_winding(winding))
    :wind(:zero, winding) => ('0', encode_winding(winding))
    :wind(:nonzero, winding) => ('#', encode_winding(winding))
    :wind(:negative, winding) => ('<', encode_winding(winding))
    :bell => ('!', 0)
    :halt => (';', 0)
  }
}

fn decode_winding(operand: u64) -> Winding {
  claim encode_winding(result) == operand by bits

  Winding { operations: i32.wrap(operand >> 32), variables: i32.wrap(operand) }
}

fn encode_winding(winding: Winding) -> u64 {
  (u64(u32.wrap(winding.operations)) << 32) | u64(u32.wrap(winding.variables))
}

fn decode_variable(code: u8, column: u16) -> Variable fails Flaw {
  claim if succeeds { variable_code(result) == code and result.column == column }
  claim if fails {
    every card: Variable { variable_code(card) != code or card.column != column }
  }

  role = Role.all.first_where(role => role.code == code.lower_ascii()) else fail :unknown_code
  keeps = code != role.code
  if keeps and not role.is_read { fail :unknown_code }
  Variable { role, column: Column.of(column) else fail :bad_column, keeps }
}

// A restoring read has its role's letter in upper case.
fn variable_code(variable: Variable) -> u8 {
  if variable.keeps { variable.role.code.upper_ascii() } else { variable.role.code }
}
