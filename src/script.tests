import random
import ./draws
import ./listing { listed }

test "roles come from the operation, or are written out" {
  expected = Deck {
    operations: [:work(:multiply(2))],
    variables: [
      Variable { role: :first, column: 1, keeps: true },
      Variable { role: :second, column: 20 },
      Variable { role: :result, column: 999 },
    ],
  }

  expect parse("multiply 2 | V1 keep, V20, V999") == expected
  expect parse("multiply 2 | first V1 keep  # a: b | c\r\n\n | second V20, result V999") == expected
  expect parse("\u{feff}multiply 2 |\n|first V1 keep,second V20,result V999\n") == expected
}

fn windings(text: Str) -> List<(Int, Int)> {
  parse(text).operations.filter_map(operation => {
    :wind(_, winding) = operation else return none
    (Int(winding.operations), Int(winding.variables))
  })
}

test windings {
  "here: wind here"                        => [(-1, 0)]
  "here: wind-if-zero here | V0"           => [(-1, -1)]
  "wind end\nadd | V0, V1, V2\nend:"       => [(1, 3)]
  "a: add | V0, V1, V2\nb: print | V2\nwind-if-negative a b | V2" => [(-3, -2)]
  "a: bell\nwind a +0\nwind -2147483648 7" => [(-2, 0), (-2_147_483_648, 7)]
}

test "a label is measured from the branch's line, though its test card is below it" {
  expect windings("a: print | V0\nwind-if-zero a\n| test V1") == [(-2, -2)]
}

fn mistake_in(text: Str) -> Text {
  _ = parse(text) catch mistake { return "{mistake.line_number}: {mistake.message}" }
  "none"
}

test mistake_in {
  "bell\n\nwhistle"         => `3: "whistle" isn't an operation`
  "add 3"                   => `1: "add 3" isn't an operation`
  "set 1000000000000000000" => `1: "1000000000000000000" isn't a whole number of at most 18 digits`
  "print 19"                => `1: "19" isn't a count of places from 0 to 18`
  "print | V1000"           => `1: "V1000" isn't a column from V0 to V999`
  "add | V1, V2"            => `1: "V1" needs a role, unless the line has just the cards that its operation uses`
  "| third V1"              => `1: "third" isn't a role`
  "| first V1,"             => `1: "" isn't a variable card`
  "set 1 | V1 keep"         => `1: a "set" card writes its column, so it can't keep it`
  "a:\na:"                  => `2: there's already a label "a"`
  "7: bell"                 => `1: "7" can't be a label`
  "wind nowhere\nbell"      => `1: there's no label "nowhere"`
  "wind 3"                  => "1: wind takes a label, or a label or distance for each chain"
  "wind 2147483648 0"       => "1: 2147483648 is too far for one card to wind"
}

test "a message quotes a word as it was typed" {
  (text, message) = each(
    ("Whistle", `"Whistle" isn't an operation`),
    ("aDD Three", `"aDD Three" isn't an operation`),
    ("Set 1E3", `"1E3" isn't a whole number of at most 18 digits`),
    ("Print Two", `"Two" isn't a count of places from 0 to 18`),
    ("Wind-If-ZERO", "Wind-If-ZERO takes a label, or a label or distance for each chain"),
    ("print | v1000", `"v1000" isn't a column from V0 to V999`),
    ("| v1 Keep", `"v1" needs a role, unless the line has just the cards that its operation uses`),
    ("| Third v1", `"Third" isn't a role`),
    ("| First v1 V2 KEEP", `"First v1 V2 KEEP" isn't a variable card`),
    ("| ReSult v1 KEEP", `a "ReSult" card writes its column, so it can't keep it`),
    ("Set 1 | SET v1 Keep", `a "SET" card writes its column, so it can't keep it`),
    ("My Loop: Bell", `"My Loop" can't be a label`),
  )
  expect mistake_in(text) == "1: {message}"
}

test "a role that wasn't typed is named in small letters" {
  expect mistake_in("ADD | v1, v2, v3 KEEP").starts_with(`1: a "result" card `)
  expect mistake_in("SET 1 | v1 KEEP").starts_with(`1: a "set" card `)
}

// Unicode would take the Kelvin sign for a k, the long s for an s, and the dotless i for an i.
test "only the letters A to Z have capitals" {
  expect mistake_in("| test V1 \u{212a}eep").ends_with("isn't a variable card")
  expect mistake_in("\u{17f}et 1").ends_with("isn't an operation")
  expect mistake_in("| f\u{131}rst V1").ends_with("isn't a role")
  expect mistake_in("k: wind \u{212a} +0") == "1: there's no label \"\u{212a}\""
}

test "capitals change no card" (deck: Deck, seed: u64) {
  var rng = random.new(seed)
  expect parse(draws.any_capitals(edit rng, listed(deck))) == deck
}

test "a target finds a label that has other capitals, for both chains or for one" {
  (label, target) = (each("again", "Again", "AGAIN"), each("again", "aGAIN", "AGAIN"))
  text = "{label}: print | V0\nwind {target}\nwind {target} +0\nwind +0 {target}"
  expect windings(text) == [(-2, -1), (-3, 0), (0, -1)]
  expect windings("wind {target}\nprint | V0\n{label}:") == [(1, 1)]
  expect mistake_in("print\nwind {target}\n{label}:").starts_with("2: this branch may miss")
}

test "labels that differ only in capitals are still different labels" {
  expect windings("Top: wind top\nTOP: wind Top\ntop: wind TOP") == [(1, 0), (-2, 0), (-2, 0)]
}

test "a target that could mean several labels is refused, in the order of the branches" {
  expect mistake_in("Top: bell\nwind {each("top", "top +0", "Top top")}\nTOP: wind lost\ntoP:")
    == `2: "top" could mean the label "Top" or "TOP". Give it the capitals of the one that's meant`
  expect mistake_in("Top: wind Lost\nTOP: wind top") == `1: there's no label "Lost"`
}

table Spelling  | text: Str {
  small         | "go"
  first_capital | "Go"
  last_capital  | "gO"
  capitals      | "GO"
  other_small   | "x_1"
  other_capital | "X_1"
}

test "a target means the label that a search of the lines finds" (
  drawn: List<Spelling>,
  wanted: Spelling,
) {
  target = wanted.text
  var text = "wind {target}", names = List<Str>()
  for name in drawn.map(spelling => spelling.text) {
    longer = "{text}\n{name}: bell"
    if names.has(name) {
      expect mistake_in(longer) == "{names.size + 2}: there's already a label \"{name}\""
      continue
    }

    text = longer
    names.push(name)
    alike = names.filter(other => other.upper_ascii() == target.upper_ascii())
    match alike.filter(other => other == target or not names.has(target)) {
      [] => expect mistake_in(text) == "1: there's no label \"{target}\""
      [meant] => expect names.find(meant) == windings(text)[0].0
      [a, b, ..] => expect mistake_in(text)
        .starts_with("1: \"{target}\" could mean the label \"{a}\" or \"{b}\".")
    }
  }
}

fn stray_colon(line_number: Int, label: Str) -> Text {
  "{line_number}: \"{label}\" is a label that no branch goes to. If it's meant as an operation, remove the stray colon"
}

test "an operation with a stray colon is refused" {
  expect mistake_in("set 1 | V0\nprint | V0\nHalt:  # done\nbell\n") == stray_colon(3, "Halt")
  expect mistake_in("bell:\nhalt:") == stray_colon(1, "bell")
  expect mistake_in("  PRINT : | print V0") == stray_colon(1, "PRINT")
  expect mistake_in("wind Halt\nHalt:\nHALT:") == stray_colon(3, "HALT")
}

test "a label may be spelt like an operation if its line has one, or a branch goes to it" {
  expect windings("print: print | V0\nwind HALT\nbell\nhalt:\n") == [(1, 0)]
  expect windings("bell:\nhalt:\nwind bell halt") == [(-1, 0)]
  expect mistake_in("halts:\nwind-if:\nkeep:\nfirst:") == "none"
}

test "any other mistake is reported before a stray colon" {
  below = each("whistle", "halt:", "wind lost", "wind 2147483648 0", "print\nwind a\na:")
  expect mistake_in("halt:\n{below}") == mistake_in("halt: bell\n{below}")
}

test "no operation's card is lost to a colon after its name" (operation: Operation, seed: u64) {
  var rng = random.new(seed)
  name = draws.any_capitals(edit rng, notation.operation_text(operation).cut(' ').0)
  expect mistake_in("bell\n{name}:") == stray_colon(2, name)
}

table LabelWord | text: Str | is_operation_name: Bool {
  halt_small    | "halt"    | true
  halt_mixed    | "Halt"    | true
  halt_capitals | "HALT"    | true
  bell          | "Bell"    | true
  bells         | "bells"   | false
  go            | "go"      | false
}

data Labeled { word: LabelWord, has_operation: Bool }

test "a stray colon is the first that a search of the lines finds" (
  drawn: List<Labeled>,
  wanted: List<(LabelWord, Bool)>,
) {
  var lines = List<Labeled>(), text = ""
  for line in drawn {
    if lines.any(above => above.word == line.word) { continue }
    lines.push(line)
    text.add("{line.word.text}: {if line.has_operation { "bell" } else { "" }}\n")
  }

  names = lines.map(line => line.word.text)
  var found = List<Str>()
  for (word, is_for_operations) in wanted {
    target = word.text
    alike = names.filter(name => name.upper_ascii() == target.upper_ascii())
    [meant] = alike.filter(name => name == target or not names.has(target)) else continue
    found.push(meant)
    text.add(if is_for_operations { "wind {target} +0\n" } else { "wind +0 {target}\n" })
  }

  stray = lines.find_where(
    line => line.word.is_operation_name and not line.has_operation and not found.has(line.word.text)
  )
  expect mistake_in(text) == (stray.map(at => stray_colon(at + 1, names[at])) else "none")
}

test "a distance is too far, and not a label, however many digits it has" {
  expect mistake_in("wind +0 -99999999999999999999")
    == "1: -99999999999999999999 is too far for one card to wind"

  distance = each("", "+", "-") + each("9223372036854775809", "9".repeat(2000))
  expect mistake_in(each("wind {distance} +0", "wind +0 {distance}"))
    == "1: {distance} is too far for one card to wind"

  expect mistake_in("wind +0 {distance}x") == "1: there's no label \"{distance}x\""
  expect windings("wind +0 -{"0".repeat(30)}7") == [(0, -7)]
}

test "a branch that may miss its label is told which cards are out of place, and a distance" {
  (text, line, reason, guess) = each(
    (
      "a: print\nwind-if-zero a\n| print V0, test V1",
      2,
      "the operation on line 1 uses 1 variable card, but has 0 of its own",
      "-2",
    ),
    (
      "a: print | V0\n| test V1\nwind-if-zero a",
      3,
      "the operation on line 1 uses 1 variable card, but has 2 of its own, down to line 2",
      "-2",
    ),
    (
      "bell\nwind-if-zero +0 a\na: print | V1",
      2,
      "the operation on line 2 uses 1 variable card, but has 0 of its own",
      "-1",
    ),
    (
      "\n| print V0\nwind a\na: print | V1",
      3,
      "line 2 has a variable card above the first operation",
      "+1",
    ),
    (
      "print\nhalt\nadd | first V0\nbell | print V1\nwind a\na:",
      5,
      "the operation on line 3 uses 3 variable cards, but has 1 of its own",
      "-1",
    ),
  )
  advice = "Move the cards, or give a distance for the variable chain, perhaps {guess}"
  expect mistake_in(text) == "{line}: this branch may miss its label, since {reason}. {advice}"
}

test "a branch's mistakes come in the order of the script, and a missing label first" {
  expect mistake_in("print\nwind a\na: wind nowhere").starts_with("2: this branch may miss")
  expect mistake_in("print\nwind nowhere") == `2: there's no label "nowhere"`
}

table Ending | text: Str {
  lf         | "\n"
  cr_lf      | "\r\n"
  cr         | "\r"
}

table Sample | text: Str {
  empty      | ""
  comment    | "# bell"
  operation  | "set 3 | V0  # three"
  bare       | "bell"
  variables  | "| print V1"
  label      | "a:"
  branch     | "wind a"
  mistake    | "whistle"
}

fn outcome(text: Str) -> (Deck?, Text) {
  deck = parse(text) catch _ { return (none, mistake_in(text)) }
  (deck, "")
}

test "line endings change neither the cards nor the mistake" (lines: List<(Sample, Ending)>) {
  var plain = "", mixed = ""
  for (sample, ending) in lines {
    // An LF just after a CR is the rest of that line's ending, and starts no line of its own.
    is_rest = mixed.ends_with("\r") and sample == :empty and ending == :lf
    if not is_rest { plain.add("{sample.text}\n") }
    mixed.add("{sample.text}{ending.text}")
    expect outcome(mixed) == outcome(plain)
  }
}

test "each line ending counts as one line" {
  expect mistake_in("bell\r\r\n\n\r# c\rwhistle") == `6: "whistle" isn't an operation`
}

test "a damaged script gives a deck or a mistake, and never a panic" (at: u16, byte: u8?) {
  var bytes =
    copy "a: set -5 | V0\ndivide 3 | V0 keep, second V1, V2\nwind-if-zero a +1 | V2 # c".bytes
  index = Int(at) % bytes.size
  if byte is some(new) { bytes[index] = new } else { bytes.truncate(index) }
  _ = mistake_in(bytes.utf8_lossy())
}
