// How cards are written for people to read.
import ./cards { Column, Condition, Operation, Variable }
import ./mill { Number, Places }

pub fn operation_text(operation: Operation) -> Text {
  match operation {
    :work(:add) => "add"
    :work(:subtract) => "subtract"
    :work(:multiply(places)) => with_places("multiply", places)
    :work(:divide(places)) => with_places("divide", places)
    :work(:remainder) => "remainder"
    :set(number) => "set {number}"
    :print(places) => with_places("print", places)
    :wind(condition, winding) => {
      "{wind_word(condition)} {signed(winding.operations)} {signed(winding.variables)}"
    }
    :bell => "bell"
    :halt => "halt"
  }
}

pub fn variable_text(variable: Variable) -> Text {
  "{variable.role} V{variable.column}{if variable.keeps { " keep" } else { "" }}"
}

pub table wind_word(condition: Condition) -> Str {
  :always   => "wind"
  :zero     => "wind-if-zero"
  :nonzero  => "wind-if-nonzero"
  :negative => "wind-if-negative"
}

// Whether a word is an operation's name, in any capitals.
pub fn is_operation_word(word: Str) -> Bool {
  name = word.lower_ascii()
  name is "add" | "subtract" | "multiply" | "divide" | "remainder"
    or name is "set" | "print" | "bell" | "halt"
    or Condition.all.any(condition => wind_word(condition) == name)
}

fn with_places(word: Str, places: Places) -> Text {
  if places == 0 { word } else { "{word} {places}" }
}

pub fn signed(distance: Int) -> Text {
  if distance < 0 { "{distance}" } else { "+{distance}" }
}

// Reads a column's name, such as "V12" or "v12".
pub fn parse_column(word: Str) -> Column? {
  digits = try (word.strip_prefix("V") else word.strip_prefix("v"))
  Column.of(try digits.parse_digits(10))
}

pub fn parse_number(word: Str) -> Number? { Number.of(try word.to_int()) }
