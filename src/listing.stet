// Writes a deck out as a script that punches the same cards.
import ./cards { Deck, Operation, Variable }
import ./notation

// Passes each line to `show`. An operation has the next variable cards beside it, for as long as
// they're the ones that it uses, and the cards that are left over come last.
pub fn each_line(deck: Deck, show: fn(Str)) {
  var variable_at: Size = 0
  for operation_at, operation in deck.operations {
    group = cards_that_fit(operation, deck.variables[variable_at..])
    numbers = if group.is_empty() { "" } else { " | {span(variable_at, group.size)}" }
    show("{cards_text(operation, group).pad_end(cards_width)} # {operation_at + 1}{numbers}")
    variable_at += group.size
  }

  for at in variable_at..deck.variables.size {
    text = "{"".pad_end(operation_width)} | {notation.variable_text(deck.variables[at])}"
    show("{text.pad_end(cards_width)} # | {at + 1}")
  }
}

const operation_width = 24
const cards_width = 72

// The variable cards at the start of `ahead` that are the ones for this operation.
pub fn cards_that_fit(operation: Operation, ahead: [Variable]) -> [Variable] {
  from ahead

  roles = cards.roles_for(operation)
  var count = 0
  while count < roles.size and ahead.get(count)?.role == roles[count] { count += 1 }
  ahead[..count]
}

// As in "print 2 | print V7 keep".
pub fn cards_text(operation: Operation, group: [Variable]) -> Text {
  text = notation.operation_text(operation)
  if group.is_empty() { return text }
  "{text.pad_end(operation_width)} | {group.map(card => notation.variable_text(card)).join(", ")}"
}

fn span(at: Size, count: Size) -> Text {
  if count == 1 { "{at + 1}" } else { "{at + 1}-{at + count}" }
}
