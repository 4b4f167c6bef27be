// Draws scripts whose variable cards are sometimes out of place, and follows their branches.
import random
import ./cards { Deck }
import ./script

table Kind | word: Str      | uses: Int {
  blank    | ""             | 0
  bell     | "bell"         | 0
  halt     | "halt"         | 0
  print    | "print"        | 1
  add      | "add"          | 3
  wind     | "wind"         | 0
  wind_if  | "wind-if-zero" | 1
}

// The chains that a branch takes its label for. It has a distance for any other.
type Labeled = both | operations | variables | neither

// Every line has a label, and a branch's `target` is the index of a line.
data Line { kind: Kind, card_count: Int, target: Int = 0, labeled: Labeled = :both }

fn Line.is_branch(self) -> Bool { @kind is :wind | :wind_if }

fn any_script(edit rng: random.Rng) -> List<Line> {
  var lines = List<Line>()
  for _ in 0..1 + rng.below(8) {
    kind = Kind.all[rng.below(Kind.all.size)]
    count = if rng.below(5) == 0 { rng.below(5) } else { kind.uses }
    below = if rng.below(3) == 0 { rng.below(count + 1) } else { 0 }
    lines.push(Line { kind, card_count: count - below })
    if below > 0 { lines.push(Line { kind: :blank, card_count: below }) }
  }

  line_count = lines.size
  for edit line in lines {
    line.target = rng.below(line_count)
    if rng.below(4) == 0 { line.labeled = Labeled.all[rng.below(4)] }
  }

  lines
}

fn text_of(lines: [Line]) -> Text {
  var text = ""
  for at, line in lines {
    label = "at{line.target}"
    targets = match line.labeled {
      _ if not line.is_branch() => ""
      :both => label
      :operations => "{label} +0"
      :variables => "+0 {label}"
      :neither => "+0 +0"
    }

    variables = List.filled(line.card_count, "test V0").join(", ")
    text.add("at{at}: {line.kind.word} {targets} | {variables}\n")
  }

  text
}

// The count of the variable cards from this line down to the next operation below it.
fn own_count(lines: [Line], at: Int) -> Int {
  var count = lines[at].card_count
  for line in lines[at + 1..] {
    if line.kind != :blank { break }
    count += line.card_count
  }

  count
}

// The place on each chain that a line's label marks.
fn place_of(lines: [Line], at: Int) -> (Int, Int) {
  (lines[..at].count(line => line.kind != :blank), lines[..at].sum(line => line.card_count))
}

// Whether the script is one of those whose branches have to land on their labels, if it's punched.
fn is_promised_to_land(lines: [Line]) -> Bool {
  for at, line in lines {
    if not line.is_branch() { continue }
    if line.labeled != :both { return false }
    if line.kind == :wind_if and own_count(lines, at) > 1 { return false }
    if lines[line.target].kind == :blank and own_count(lines, line.target) > 0 { return false }
  }

  true
}

// Follows the deck both ways at every test. Roles are ignored, so no miss is hidden by the chains
// falling out of step.
fn always_lands(lines: [Line], deck: Deck) -> Bool {
  operations = lines.filter(line => line.kind != :blank)
  var reached: List<(Int, Int)> = [(0, 0)], done = 0
  while done < reached.size {
    (operation_at, variable_at) = reached[done]
    done += 1
    line = operations.get(operation_at) else continue
    next = (operation_at + 1, variable_at + line.kind.uses)
    if line.kind is not :wind | :halt { reached.push_unique(next) }
    if deck.operations[operation_at] is :wind(_, winding) {
      landing = (next.0 + winding.operations, next.1 + winding.variables)
      if landing != place_of(lines, line.target) { return false }
      reached.push_unique(landing)
    }
  }

  true
}

test "every branch that's punched lands on its label" (seed: u64) {
  var rng = random.new(seed)
  for _ in 0..200 {
    lines = any_script(edit rng)
    if not is_promised_to_land(lines) { continue }
    text = text_of(lines)
    deck = script.parse(text) catch _ { continue }
    expect always_lands(lines, deck)
  }
}

// The rule in REFERENCE.md, a clause at a time. Returns the numbers of the lines that have the
// branch refused.
fn lines_against(lines: [Line], branch_at: Int) -> List<Int> {
  branch = lines[branch_at]
  if not branch.is_branch() or branch.labeled is :operations | :neither { return [] }

  var numbers = List<Int>()
  if branch.kind == :wind_if and own_count(lines, branch_at) == 0 { numbers.push(branch_at + 1) }
  for at, line in reverse lines[..branch_at] {
    if line.kind is :wind | :halt { break }
    own = own_count(lines, at)
    is_against = if line.kind == :blank {
      line.card_count > 0 and place_of(lines, at).0 == 0
    } else {
      own < line.kind.uses or (own > line.kind.uses and not line.is_branch())
    }

    if is_against { numbers.push(at + 1) }
  }

  numbers
}

test "just the scripts that the rule names are refused, at the first such branch" (seed: u64) {
  var rng = random.new(seed)
  for _ in 0..200 {
    lines = any_script(edit rng)
    text = text_of(lines)
    against = List.filled_by(lines.size, at => lines_against(lines, at))
    refused_at = against.find_where(numbers => not numbers.is_empty())
    _ = script.parse(text) catch mistake {
      expect refused_at == mistake.line_number - 1
      expect mistake.message.contains("may miss its label")
      named = against[mistake.line_number - 1]
      expect named.any(number => mistake.message.contains("line {number} "))
      continue
    }

    expect refused_at is none
  }
}
