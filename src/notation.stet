// How cards are written for people to read.
import ./cards { Column, Condition, Operation, Variable }
import ./mill { Number, Places }

// The word that an operation begins with. Only a branch has a condition.
pub table OperationName | word: Str          | condition: Condition? {
  add                   | "add"              | none
  subtract              | "subtract"         | none
  multiply              | "multiply"         | none
  divide                | "divide"           | none
  remainder             | "remainder"        | none
  set                   | "set"              | none
  print                 | "print"            | none
  wind                  | "wind"             | :always
  wind_if_zero          | "wind-if-zero"     | :zero
  wind_if_nonzero       | "wind-if-nonzero"  | :nonzero
  wind_if_negative      | "wind-if-negative" | :negative
  bell                  | "bell"             | none
  halt                  | "halt"             | none
}

table name_of(operation: Operation) -> OperationName {
  :work(:add)         => :add
  :work(:subtract)    => :subtract
  :work(:multiply(_)) => :multiply
  :work(:divide(_))   => :divide
  :work(:remainder)   => :remainder
  :set(_)             => :set
  :print(_)           => :print
  :wind(:always, _)   => :wind
  :wind(:zero, _)     => :wind_if_zero
  :wind(:nonzero, _)  => :wind_if_nonzero
  :wind(:negative, _) => :wind_if_negative
  :bell               => :bell
  :halt               => :halt
}

pub fn operation_text(operation: Operation) -> Text {
  word = name_of(operation).word
  match operation {
    :work(:multiply(places) | :divide(places)) | :print(places) => with_places(word, places)
    :set(number) => "{word} {number}"
    :wind(_, winding) => "{word} {signed(winding.operations)} {signed(winding.variables)}"
    :work(:add | :subtract | :remainder) | :bell | :halt => word
  }
}

pub fn variable_text(variable: Variable) -> Text {
  "{variable.role} V{variable.column}{if variable.keeps { " keep" } else { "" }}"
}

fn with_places(word: Str, places: Places) -> Text {
  if places == 0 { word } else { "{word} {places}" }
}

pub fn signed(distance: Int) -> Text {
  if distance < 0 { "{distance}" } else { "+{distance}" }
}

// Reads an operation's name, in any capitals.
pub fn parse_operation_name(word: Str) -> OperationName? {
  names_by_initial[try word.get(0)].first_where(name => word.equals_no_case_ascii(name.word))
}

// The names that begin with each byte, since trying all of them on every line would slow a punch.
const names_by_initial: List<List<OperationName>> = List.filled_by(256, byte => {
  OperationName.all.filter(name => name.word[0] == u8(byte).lower_ascii())
})

// Reads a column's name, such as "V12" or "v12".
pub fn parse_column(word: Str) -> Column? {
  digits = try (word.strip_prefix("V") else word.strip_prefix("v"))
  Column.of(try digits.parse_digits(10))
}

pub fn parse_number(word: Str) -> Number? { Number.of(try word.to_int()) }
