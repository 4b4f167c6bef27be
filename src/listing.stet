// Writes a deck out as a script that punches the same cards.
import ./cards { Deck, Operation, Variable }
import ./notation

// Passes each line to `show`. An operation has the next variable cards beside it, for as long as
// they're the ones that it uses, and the cards that are left over come last.
pub fn each_line(deck: Deck, show: fn(Str)) {
  var variable_at: Size = 0
  for operation_at, operation in deck.operations {
    show(line(deck, operation_at, variable_at))
    variable_at += count_that_fit(operation, deck.variables[variable_at..])
  }

  for at in variable_at..deck.variables.size {
    text = "{"".pad_end(operation_width)} | {notation.variable_text(deck.variables[at])}"
    show("{text.pad_end(cards_width)} # | {at + 1}")
  }
}

const operation_width = 24
const cards_width = 72

// One operation card, the variable cards that it would use from `variable_at` on, and their
// numbers.
pub fn line(deck: Deck, operation_at: Size, variable_at: Size) -> Text {
  operation = deck.operations[operation_at]
  count = count_that_fit(operation, deck.variables[variable_at..])
  var text = notation.operation_text(operation), numbers = "{operation_at + 1}"
  if count > 0 {
    group =
      deck.variables[variable_at..variable_at + count].map(card => notation.variable_text(card))
    text = "{text.pad_end(operation_width)} | {group.join(", ")}"
    numbers.add(" | {span(variable_at, count)}")
  }

  "{text.pad_end(cards_width)} # {numbers}"
}

// How many of the cards ahead are the ones for this operation.
fn count_that_fit(operation: Operation, ahead: [Variable]) -> Size {
  roles = cards.roles_for(operation)
  var count = 0
  while count < roles.size and ahead.get(count)?.role == roles[count] { count += 1 }
  count
}

fn span(at: Size, count: Size) -> Text {
  if count == 1 { "{at + 1}" } else { "{at + 1}-{at + count}" }
}
