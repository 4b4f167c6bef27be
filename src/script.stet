// Reads a script, which is the text that a deck is punched from. Each line has this form, and any
// part may be left out:
//
//   label: operation | variable card, variable card  # comment
//
// What's left of the bar goes on the operation chain, and what's right of it on the variable chain.
// A branch that may miss its label is refused, but whether the chains are in step is for the engine
// to find. Words may have any capitals, and a message quotes them as they were typed.
import ./cards { Condition, Deck, Operation, Position, Role, Variable, Winding }
import ./labels { Labels }
import ./mill { Places }
import ./notation { OperationName }
import ./own_cards { Doubt, CardCounts }
import ./text_file { Mistake, Problem }

// A branch is finished last, since its labels may come later. Each target is a label or a distance.
data Branch {
  line_number: Int,
  condition: Condition,
  at: Position,
  operations_target: Str,
  variables_target: Str,
}

// A label that's spelt like an operation and has none beside it, such as "halt:".
data Lookalike { label: Str, line_number: Int }

type Draft {
  deck: Deck = Deck { operations: [], variables: [] },
  labels: Labels = Labels(),
  lookalikes: List<Lookalike> = [],
  branches: List<Branch> = [],
  card_counts: CardCounts = CardCounts(),
}

// Fails with the first mistake of the earliest stage that finds one.
pub fn parse(text: Str) -> Deck fails Mistake {
  var draft = read_lines(text)
  draft.measure_branches()
  draft.refuse_stray_colon()
  take draft.deck
}

fn read_lines(text: Str) -> Draft fails Mistake {
  var draft = Draft {}
  for at, line in text_file.lines(text) {
    draft.add_line(line, at + 1) catch problem { fail problem.on_line(at + 1) }
  }

  draft
}

// Gives each branch its distances. It's refused for a bad target, or else if it may miss its label.
fn Draft.measure_branches(edit self) fails Mistake {
  first_doubt = @card_counts.finish()
  for branch in @branches {
    winding = winding_of(branch, @labels) catch problem { fail problem.on_line(branch.line_number) }
    if first_doubt is some(doubt) and doubt.line_number == branch.line_number {
      fail may_miss(doubt, winding)
    }

    @deck.operations[branch.at.operations] = :wind(branch.condition, winding)
  }
}

fn may_miss(doubt: Doubt, measured: Winding) -> Mistake {
  guess = notation.signed(measured.variables + doubt.lag)
  advice = "Move the cards, or give a distance for the variable chain, perhaps {guess}"
  Mistake {
    line_number: doubt.line_number,
    message: "this branch may miss its label, since {doubt.reason()}. {advice}",
  }
}

// A lookalike that no branch goes to is taken for an operation with a stray colon.
fn Draft.refuse_stray_colon(self) fails Mistake {
  if @lookalikes.is_empty() { return }

  reached = @reached_lookalikes()
  stray = @lookalikes.first_where(lookalike => not reached.has(lookalike.label)) else return
  advice = "If it's meant as an operation, remove the stray colon"
  fail Mistake {
    line_number: stray.line_number,
    message: "\"{stray.label}\" is a label that no branch goes to. {advice}",
  }
}

// The labels that branches go to, leaving out any that isn't spelt like an operation.
fn Draft.reached_lookalikes(self) -> Set<Text> {
  var targets = Set<Text>()
  for branch in @branches {
    (first, second) = (branch.operations_target, branch.variables_target)
    if is_operation_name(first) { targets.add(first) }
    if second != first and is_operation_name(second) { targets.add(second) }
  }

  var reached = Set<Text>()
  for target in targets {
    label = @labels.find(target) catch _ { panic("each branch has been measured to its labels") }
    reached.add(label.name)
  }

  reached
}

fn is_operation_name(word: Str) -> Bool { notation.parse_operation_name(word) is not none }

fn Draft.position(self) -> Position {
  Position { operations: @deck.operations.size, variables: @deck.variables.size }
}

fn Draft.add_line(edit self, line: Str, line_number: Int) fails Problem {
  from line

  (left, right) = line.cut('|')
  (before_colon, after_colon) = left.cut(':')
  operation = (after_colon else left).trim()
  if after_colon is not none {
    label = before_colon.trim()
    @add_label(label)
    if operation.is_empty() and is_operation_name(label) {
      @lookalikes.push(Lookalike { label, line_number })
    }
  }

  roles = if operation.is_empty() { [] } else { @add_operation(operation, line_number) }
  if right is some(variables) and not variables.is_blank() {
    written = parse_variables(variables, roles)
    @card_counts.add_cards(written.size, line_number)
    @deck.variables.append(written)
  }
}

fn Draft.add_label(edit self, label: Str) fails Problem {
  from label

  if not is_label(label) { fail Problem { message: "\"{label}\" can't be a label" } }
  @labels.add(label, @position())
}

fn is_label(word: Str) -> Bool {
  word.get(0) is some(first)
    and first.is_letter()
    and word.bytes.all(c => c.is_letter() or c.is_digit() or c is '-' | '_')
}

// Returns the roles of the variable cards that the operation uses.
fn Draft.add_operation(edit self, text: Str, line_number: Int) -> List<Role> fails Problem {
  from text

  words = text.words().list()
  name = notation.parse_operation_name(words[0]) else fail not_an_operation(text)
  var takes_label = false
  operation = if name.condition is some(condition) {
    (operations_target, variables_target) = match words[1..] {
      [label] if is_label(label) => (label, label)
      [for_operations, for_variables] => (for_operations, for_variables)
      else => fail Problem {
        message: "{words[0]} takes a label, or a label or distance for each chain",
      }
    }

    takes_label = is_label(variables_target)
    @branches.push(Branch {
      line_number,
      condition,
      at: @position(),
      operations_target,
      variables_target,
    })

    Operation.wind(condition, Winding { operations: 0, variables: 0 })
  } else {
    parse_operation(name, words[1..]) else fail not_an_operation(text)
  }

  roles = cards.roles_for(operation)
  @card_counts.add_operation(operation, roles.size, takes_label, line_number)
  @deck.operations.push(operation)
  roles
}

fn not_an_operation(text: Str) -> Problem { Problem { message: "\"{text}\" isn't an operation" } }

// Reads any operation but a branch. Returns none unless it takes this many operands.
fn parse_operation(name: OperationName, operands: [Str]) -> Operation? fails Problem {
  match (name, operands) {
    (:add, []) => :work(:add)
    (:subtract, []) => :work(:subtract)
    (:multiply, []) => :work(:multiply(0))
    (:multiply, [places]) => :work(:multiply(parse_places(places)))
    (:divide, []) => :work(:divide(0))
    (:divide, [places]) => :work(:divide(parse_places(places)))
    (:remainder, []) => :work(:remainder)
    (:set, [number]) => :set(notation.parse_number(number)
      else fail Problem { message: "\"{number}\" isn't a whole number of at most 18 digits" })
    (:print, []) => :print(0)
    (:print, [places]) => :print(parse_places(places))
    (:bell, []) => :bell
    (:halt, []) => :halt
    else => none
  }
}

fn parse_places(word: Str) -> Places fails Problem {
  if word.parse_digits(10) is some(count) and Places.of(count) is some(places) { return places }
  fail Problem { message: "\"{word}\" isn't a count of places from 0 to 18" }
}

// A card may leave its role to the line's operation, if the line has as many cards as that needs.
fn parse_variables(text: Str, roles: [Role]) -> List<Variable> fails Problem {
  texts = text.split(',').list()
  var variables = List<Variable>()
  for at, card in texts {
    variables.push(parse_variable(card, if texts.size == roles.size { roles[at] } else { none }))
  }

  variables
}

fn parse_variable(text: Str, usual_role: Role?) -> Variable fails Problem {
  words = text.words().list()
  keeps = words.last() is some(last) and last.equals_no_case_ascii("keep")
  (role, name) = match words[..words.size - Int(keeps)] {
    [name] => (
      usual_role else fail Problem {
        message: "\"{name}\" needs a role, unless the line has just the cards that its operation uses",
      },
      name,
    )
    [word, name] => (parse_role(word), name)
    else => fail Problem { message: "\"{text.trim()}\" isn't a variable card" }
  }

  column = notation.parse_column(name)
    else fail Problem { message: "\"{name}\" isn't a column from V0 to V999" }
  if keeps and not role.is_read {
    role_word = if words is [typed, _, _] { typed } else { role.name }
    fail Problem { message: "a \"{role_word}\" card writes its column, so it can't keep it" }
  }

  Variable { role, column, keeps }
}

fn parse_role(word: Str) -> Role fails Problem {
  Role.all.first_where(role => word.equals_no_case_ascii(role.name))
    else fail Problem { message: "\"{word}\" isn't a role" }
}

// The engine winds from where the chains stand once it has drawn the branch and any test card.
fn winding_of(branch: Branch, labels: Labels) -> Winding fails Problem {
  test_cards = Int(branch.condition != :always)
  Winding {
    operations: distance(
      branch.operations_target,
      labels,
      to => to.operations - (branch.at.operations + 1),
    ),
    variables: distance(
      branch.variables_target,
      labels,
      to => to.variables - (branch.at.variables + test_cards),
    ),
  }
}

fn distance(target: Str, labels: Labels, cards_to: fn(Position) -> Int) -> i32 fails Problem {
  count = target.parse_int() catch error {
    match error {
      :too_large => fail too_far(target)
      :malformed => cards_to(labels.find(target).position)
    }
  }

  i32.of(count) else fail too_far(target)
}

fn too_far(target: Str) -> Problem {
  Problem { message: "{target} is too far for one card to wind" }
}
