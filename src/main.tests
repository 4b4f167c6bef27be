// These tests run the real main on a simulated machine.
import file_details
import random
import server/scenarios {
  CommandResult, read_file, read_file_bytes, run_command, start_command, write_file,
}
import ./cards { Operation, Variable }
import ./likely { Job }
import ./model

fn with_tool(scene: fn()) { scenarios.run(main, autostart: false, scene) }

// Sets V1 to 99, adds it to itself, prints the sum and rings the bell.
const doubling_operations: List<u8> = concat([
  ['=', 0, 0, 0, 0, 0, 0, 0, 99],
  ['+', 0, 0, 0, 0, 0, 0, 0, 0],
  ['.', 0, 0, 0, 0, 0, 0, 0, 1],
  ['!', 0, 0, 0, 0, 0, 0, 0, 0],
])

const doubling_variables: List<u8> = ['n', 0, 1, 'A', 0, 1, 'b', 0, 1, 'r', 0, 2, 'p', 0, 2]

fn write_chains(operations: [u8], variables: [u8]) {
  write_file("ops", operations)
  write_file("vars", variables)
}

fn run_bytes(operations: [u8], variables: [u8], options: Str = "") -> CommandResult {
  write_chains(operations, variables)
  run_command("run ops vars {options}")
}

fn punch_script(text: [u8]) {
  write_file("script", text)
  expect run_command("punch script ops vars") == CommandResult {}
}

fn run_script(text: [u8], options: Str = "") -> CommandResult {
  punch_script(text)
  run_command("run ops vars {options}")
}

// Returns the message of a command that has to be refused, and to change and create no file.
fn refusal(command: Str) -> Text {
  files = disk_files()
  message = late_refusal(command)
  expect disk_files() == files
  message
}

// The same, for a punch that can only be refused once it has begun to write.
fn late_refusal(command: Str) -> Text {
  ran = run_command(command)
  expect ran.exit_code == 2 and ran.stdout == ""
  ran.stderr
}

fn disk_files() -> Map<Text, List<u8>> { scenarios.main_host().edit_disk(disk => copy disk.files) }

test "a run prints its answers, its bells and its time" with scenarios {
  with_tool(() => {
    expect run_bytes(doubling_operations, doubling_variables) == CommandResult {
      stdout: """
        0d 00:00:34  19.8
        0d 00:00:38  bell
        finished after 19 turns: 38 seconds at 30 turns a minute

        """,
    }

    expect run_command("run ops vars --rpm 1").stdout.ends_with("19 minutes at 1 turn a minute\n")
    expect run_bytes([], []).stdout == "finished after 0 turns: 0 seconds at 30 turns a minute\n"
  })
}

test "chains that are out of step stop the engine, which names both cards" with scenarios {
  with_tool(() => {
    expect run_bytes(doubling_operations, doubling_variables[..6] + doubling_variables[9..])
      == CommandResult {
        exit_code: 1,
        stdout: "stopped after 2 turns: 4 seconds at 30 turns a minute\n",
        stderr: "brass-mill: out of step: operation card 2 (add) needs a \"second\" card, but met variable card 3 (result V2)\n",
      }

    expect run_bytes(doubling_operations, doubling_variables[..12]).stderr
      == "brass-mill: out of step: operation card 3 (print 1) needs a \"print\" card, but met variable card 5 (end of chain)\n"
    expect run_bytes(doubling_operations[..9], doubling_variables).stderr
      == "brass-mill: out of step: operation card 2 (end of chain) came before variable card 2 (first V1 keep)\n"
  })
}

test "a deck that never halts ends at the turn limit" with scenarios {
  with_tool(() => {
    expect run_bytes(['@', 255, 255, 255, 255, 0, 0, 0, 0], [], "--max-turns 5") == CommandResult {
      exit_code: 3,
      stdout: "gave up after 6 turns: 12 seconds at 30 turns a minute\n",
    }

    expect run_bytes(doubling_operations, doubling_variables, "--max-turns 19").exit_code == 0
  })
}

test "bad input is refused before the crank turns" with scenarios {
  with_tool(() => {
    write_chains(doubling_operations[..35], doubling_variables)
    expect refusal("run ops vars") == "brass-mill: ops: operation card 4 is cut short\n"

    write_chains(doubling_operations, doubling_operations)
    expect refusal("run ops vars") == "brass-mill: vars: variable card 1 has an unknown code\n"
    expect refusal("run ops x") == "brass-mill: \"x\": no such file or folder\n"
  })
}

test "a pace below 1 or a turn limit below 0 is refused" with scenarios {
  with_tool(() => {
    write_chains(doubling_operations, doubling_variables)
    expect refusal("run ops vars --rpm 0").contains("--rpm")
    expect refusal("run ops vars --max-turns -1").contains("--max-turns")
  })
}

test "a reader that goes away ends the tool with 141" with scenarios {
  with_tool(() => {
    write_chains(doubling_operations, doubling_variables)
    process = start_command("run ops vars")
    process.close_output()
    expect process.wait_for_exit(1m) == 141
  })
}

test "a script is punched as bytes" with scenarios {
  with_tool(() => {
    punch_script("set 99 | V1\nadd | V1 keep, V1, V2\nprint 1 | V2\nbell")
    expect read_file_bytes("ops") == doubling_operations
    expect read_file_bytes("vars") == doubling_variables
  })
}

test "punch writes nothing for a script with a mistake, and never over the script" with scenarios {
  with_tool(() => {
    write_file("script", "bell\nwhistle")
    expect refusal("punch script ops vars")
      == "brass-mill: script:2: \"whistle\" isn't an operation\n"

    write_file("script", "bell")
    expect refusal("punch script script vars").contains("three different files")
    expect refusal("punch script ops ./script").contains("three different files")
    expect late_refusal("punch script ops ./ops").contains("three different files")
    expect read_file("script") == "bell"
    expect refusal("punch script ops missing/vars")
      == "brass-mill: \"missing/vars\": no such file or folder\n"
  })
}

test "punch refuses a branch that may miss its label, and changes neither file" with scenarios {
  lines = each(
    "print\nwind end\n| print V1\nend: print | V2\nhalt\n| print V3\n",
    "| test V0\nwind-if-zero end\nprint | V1\nend: print | V2\nhalt\n",
    "| print V1\nwind end\nend: print | V2\nhalt\n",
  )
  with_tool(() => {
    write_chains(doubling_operations, doubling_variables)
    write_file("script", "set 11 | V1\nset 22 | V2\n{lines}")
    message = refusal("punch script ops vars")
    expect message.starts_with("brass-mill: script:4: ") and message.contains("may miss its label")

    // With the distance that's suggested, the branch lands on `end: print | V2`.
    guess = message.words().last() else ""
    mended = lines.replace(" end\n", " end {guess}\n")
    expect run_script("set 11 | V1\nset 22 | V2\n{mended}").stdout.contains("  22\nfinished")
  })
}

test "spare cards under a branch are taken as used" with scenarios {
  text = """
    set 2 | V10
    set 3 | V20
    set 1 | V1
    row: print | V10 keep
    wind-if-nonzero row +0 | V20 keep
    | print V20, test V30 keep
    again: subtract
    | first V10, second V1 keep, result V10
    wind-if-nonzero again
    | test V10 keep
    bell
    """
  with_tool(() => {
    expect run_script(text) == CommandResult {
      stdout: """
        0d 00:00:28  2
        0d 00:00:52  3
        0d 00:01:50  bell
        finished after 55 turns: 1 minute 50 seconds at 30 turns a minute

        """,
    }
  })
}

test "a lone CR ends a comment, so the cards after it are punched" with scenarios {
  with_tool(() => {
    expect run_script("# Prints 3.\rset 3 | V0  # three\rprint | V0\r\nbell\r") == CommandResult {
      stdout: """
        0d 00:00:18  3
        0d 00:00:22  bell
        finished after 11 turns: 22 seconds at 30 turns a minute

        """,
    }
  })
}

// The operations of either are in step with the variables of the other, and give a third answer.
const old_script = "set 6 | V0\nset 2 | V1\nadd | V0 keep, V0, V2\nprint | V2"
const new_script = "set 7 | V0\nset 3 | V1\nmultiply | V0, V1, V2\nprint | V2"

test "a punch to a name that can't be a file leaves the old deck as it was" with scenarios {
  name = each("missing/chain", ".", "ops/", "vars/", "new/", "script/chain")
  outputs = each("ops {name}", "{name} vars")
  with_tool(() => {
    old_run = run_script(old_script)
    write_file("script", new_script)
    _ = refusal("punch script {outputs}")
    expect run_command("run ops vars") == old_run
  })
}

test "whatever stops a punch, its chains run as the old deck, the new, or not at all"
    with scenarios {
  with_tool(() => {
    new_run = run_script(new_script)
    old_run = run_script(old_script)
    write_file("script", new_script)
    punched = simulate(() => run_command("punch script ops vars"))

    left = run_command("run ops vars")
    is_refused = left.exit_code == 2 and left.stdout == ""
    expect left == new_run or (punched.exit_code != 0 and (left == old_run or is_refused))
    expect run_script(new_script) == new_run
  })
}

const seven_script = "# Prints 7.\nset 7 | V0\nprint | V0\nbell\n"

test "punch *.txt writes no cards over the other scripts" with scenarios {
  with_tool(() => {
    write_file("a.txt", "set 1 | V0\nprint | V0\n")
    write_file("b.txt", seven_script)
    write_file("c.txt", "bell\n")
    expect refusal("punch a.txt b.txt c.txt")
      == "brass-mill: b.txt: this file isn't a chain of operation cards. Remove it first if it's really to be replaced\n"
    expect refusal("punch a.txt new c.txt")
      == "brass-mill: c.txt: this file isn't a chain of variable cards. Remove it first if it's really to be replaced\n"
  })
}

test "a punch with its files in the wrong order spares the script" with scenarios {
  with_tool(() => {
    // This branch's code is #, so its chain reads as a script with just a comment.
    punch_script("wind-if-nonzero end | V0\nbell\nend:")
    expect refusal("punch ops vars script").starts_with("brass-mill: vars: this file isn't ")
  })
}

const stopped_line = "This deck was only half punched. Punch it again.\n"

test "what a punch leaves, given two names for one new file, can be punched over" with scenarios {
  files = each("left vars", "ops left")
  with_tool(() => {
    write_file("script", seven_script)
    expect late_refusal("punch script left ./left").contains("three different files")
    expect read_file("left") == stopped_line
    expect run_command("punch script {files}") == CommandResult {}
  })
}

test "a stopped punch's line isn't replaced if it comes after cards" with scenarios {
  with_tool(() => {
    write_file("script", seven_script)
    write_file("vars", concat(["a\u{0}\u{0}".repeat(piece_size / 3), stopped_line]))
    expect refusal("punch script ops vars").starts_with("brass-mill: vars: this file isn't ")
  })
}

type Piece =
  | operations(List<Operation>)
  | variables(List<Variable>)
  | stopped_line
  | script
  | byte(u8)

// What a chain's name leads to before a punch. With no first piece, it's missing.
data OldFile { first: Piece?, second: Piece?, is_linked: Bool }

fn Piece.bytes(self) -> List<u8> {
  match self {
    :operations(chain) => cards.punch_operations(chain)
    :variables(chain) => cards.punch_variables(chain)
    :stopped_line => copy stopped_line.bytes
    :script => copy seven_script.bytes
    :byte(byte) => [byte]
  }
}

// Returns the name of the file itself, which is another if `name` is a link.
fn OldFile.put_at(self, name: Str) -> Text {
  real_name = if @is_linked { "real-{name}" } else { "{name}" }
  if @is_linked {
    scenarios.main_host().run_function(() => {
      file_details.make_symlink_below(io.Folder.open_to_edit("."), name, real_name)
    })
  }

  if @first is some(piece) {
    write_file(real_name, piece.bytes() + (@second?.bytes() else []))
  }

  real_name
}

// Whether a file holds something that isn't this chain's cards, as `list` judges them.
fn holds_other_work(name: Str, chain: Chain) -> Bool {
  held = read_file_bytes(name) else return false
  write_file("empty", "")
  files = if chain == :operations { "{name} empty" } else { "empty {name}" }
  held != stopped_line.bytes and run_command("list {files}").exit_code != 0
}

test "punch replaces only its chain's cards or a stopped punch's line, and never with no cards" (
  old_operations: OldFile,
  old_variables: OldFile,
  operation: Operation?,
  variable: Variable?,
) with scenarios {
  var deck = Deck { operations: [], variables: [] }, text = "{cardless_script}"
  if operation is some(card) { deck.operations.push(card) }
  if variable is some(card) { deck.variables.push(card) }
  listing.each_line(deck, line => text.add("{line}\n"))
  with_tool(() => {
    (operations, variables) = (old_operations.put_at("ops"), old_variables.put_at("vars"))
    held = (read_file_bytes(operations) else []) + (read_file_bytes(variables) else [])
    write_file("script", text)
    command = "punch script ops vars"
    if holds_other_work(operations, :operations) {
      expect refusal(command).starts_with("brass-mill: ops: this file isn't ")
    } else if holds_other_work(variables, :variables) {
      expect refusal(command).starts_with("brass-mill: vars: this file isn't ")
    } else if operation is none and variable is none and not held.is_empty() {
      expect refusal(command).contains("no cards")
    } else {
      expect run_command(command) == CommandResult {}
      expect read_file_bytes(operations) == cards.punch_operations(deck.operations)
      expect read_file_bytes(variables) == cards.punch_variables(deck.variables)
    }
  })
}

const cardless_script = "# Nothing yet.\n\nstart:\n"

test "a script with no cards doesn't wipe a deck" with scenarios {
  text = each(cardless_script, "")
  with_tool(() => {
    punch_script(seven_script)
    write_file("none.txt", text)
    expect refusal("punch none.txt ops vars")
      == "brass-mill: none.txt: this script has no cards. Remove the old chains first if they're really to be emptied\n"
    expect run_command("run ops vars") == CommandResult {
      stdout: """
        0d 00:00:18  7
        0d 00:00:22  bell
        finished after 11 turns: 22 seconds at 30 turns a minute

        """,
    }
  })
}

test "a script with no cards is refused even over a stopped punch's line" with scenarios {
  with_tool(() => {
    write_file("none.txt", "# Nothing yet.\n")
    write_file("half.ops", stopped_line)
    expect refusal("punch none.txt half.ops new.vars").contains("no cards")
  })
}

test "a script with no cards is punched to new or empty files" with scenarios {
  with_tool(() => {
    write_file("none.txt", cardless_script)
    for files in ["ops vars", "ops vars", "ops /dev/null"] {
      expect run_command("punch none.txt {files}") == CommandResult {}
      expect read_file("ops") == "" and read_file("vars") == ""
    }
  })
}

test "punch reports a mistake, then a file named twice, then other work, then no cards"
    with scenarios {
  with_tool(() => {
    punch_script(seven_script)
    write_file("bad.txt", "7:")
    write_file("none.txt", cardless_script)
    expect refusal("punch bad.txt script script").contains("can't be a label")
    expect refusal("punch none.txt script script").contains("three different files")
    expect refusal("punch none.txt script none.txt").contains("three different files")
    expect refusal("punch none.txt ops script").contains("script: this file isn't")
    expect refusal("punch none.txt ops new").contains("no cards")
  })
}

test "a stray colon is refused, and leaves the old deck" with scenarios {
  with_tool(() => {
    punch_script(seven_script)
    write_file("stray.txt", "set 1 | V0\nprint | V0\nHalt:  # done\nbell\n")
    expect refusal("punch stray.txt ops vars")
      == "brass-mill: stray.txt:3: \"Halt\" is a label that no branch goes to. If it's meant as an operation, remove the stray colon\n"

    write_file("labels.txt", "print: print | V0\nwind HALT\nbell\nhalt:\n")
    expect run_command("punch labels.txt ops vars") == CommandResult {}
  })
}

test "the other faults name their card" with scenarios {
  with_tool(() => {
    expect run_script("set 999999999999999999 | V0\nadd | V0 keep, V0, V0").stderr
      == "brass-mill: overflow: operation card 2 (add) of 999999999999999999 and 999999999999999999 needs more than 18 wheels\n"
    expect run_script("set 7 | V0\ndivide | V0 keep, V1, V2").stderr
      == "brass-mill: division by zero: operation card 2 (divide) of 7 and 0\n"
    expect run_script("wind +0 -1").stderr
      == "brass-mill: operation card 1 (wind +0 -1) would wind the variable chain past one of its ends\n"
  })
}

// If the division leaves no remainder, the branch slips the variable chain by a card.
const sharing_script = """
  divide 2           | V0 keep, V1 keep, V2
  print 2            | V2
  remainder          | V0, V1 keep, V3
  wind-if-zero +0 +1 | V3 keep  # slips on purpose
  print              | V3 keep
  halt               | first V9
  """

test "a halt finishes a run, though a variable card is left" with scenarios {
  with_tool(() => {
    expect run_script(sharing_script, "--set V0=-23 --set V1=7 --columns") == CommandResult {
      stdout: """
        0d 00:01:16  -3.28
        0d 00:01:58  -2
        V1 = 7
        V3 = -2
        finished after 60 turns: 2 minutes at 30 turns a minute

        """,
    }
  })
}

test "a run that falls out of step still shows its answers and columns" with scenarios {
  with_tool(() => {
    expect run_script(sharing_script, "--set V0=14 --set V1=7 --columns") == CommandResult {
      exit_code: 1,
      stdout: "0d 00:00:36  2.00\nV1 = 7\nstopped after 30 turns: 1 minute at 30 turns a minute\n",
      stderr: "brass-mill: out of step: operation card 5 (print) needs a \"print\" card, but met variable card 10 (first V9)\n",
    }
  })
}

test "a card that jams is charged for its reads, and writes nothing" with scenarios {
  last_line = "stopped after 5 turns: 10 seconds at 30 turns a minute\n"
  large = 10_000_000_000_000_000
  with_tool(() => {
    expect run_script(sharing_script, "--set V0=5 --set V1=0 --columns") == CommandResult {
      exit_code: 1,
      stdout: "V0 = 5\n{last_line}",
      stderr: "brass-mill: division by zero: operation card 1 (divide 2) of 5 and 0\n",
    }

    expect run_script(sharing_script, "--set V0={large} --set V1=1 --columns") == CommandResult {
      exit_code: 1,
      stdout: "V0 = {large}\nV1 = 1\n{last_line}",
      stderr: "brass-mill: overflow: operation card 1 (divide 2) of {large} and 1 needs more than 18 wheels\n",
    }
  })
}

test "chains that are given in the wrong order are refused" with scenarios {
  with_tool(() => {
    punch_script(sharing_script)
    expect refusal("run vars ops") == "brass-mill: vars: operation card 1 has an unknown code\n"
  })
}

const squares: [u8] = embed "../decks/squares.txt"
const slipped: [u8] = embed "../decks/slipped.txt"
const pi: [u8] = embed "../decks/pi.txt"
const invoice: [u8] = embed "../decks/invoice.txt"

test "the sample decks" with scenarios {
  with_tool(() => {
    // The turns were counted by hand: 4 to set up, passes of 37, 36 and 23, and 2 for the bell.
    expect run_script(squares).stdout == """
      0d 00:00:40  9
      0d 00:01:52  4
      0d 00:03:02  1
      0d 00:03:24  bell
      finished after 102 turns: 3 minutes 24 seconds at 30 turns a minute

      """
    expect run_script(slipped).stderr
      == "brass-mill: out of step: operation card 3 (multiply) needs a \"first\" card, but met variable card 4 (second V0 keep)\n"

    // Cutting each term short leaves the sum 44 below pi's true ...79323.
    expect run_script(pi).stdout.contains("  3.14159265358979279\n")
    expect run_script(invoice).stdout.contains("  67.25\n")
  })
}

test "what list prints runs as the first deck did" with scenarios {
  with_tool(() => {
    first_run = run_script(invoice)
    expect run_script(run_command("list ops vars").stdout) == first_run
  })
}

test "columns can be set by hand, and shown at the end" with scenarios {
  with_tool(() => {
    expect run_script(
      "add | V1 keep, V2, V999",
      "--set V1=5 --set V2=9 --set V2=-7 --columns",
    ).stdout == """
      V1 = 5
      V999 = -2
      finished after 6 turns: 12 seconds at 30 turns a minute

      """
    for preset in ["V1", "V1000=1", "1=1", "V1=1000000000000000000"] {
      expect refusal("run ops vars --set {preset}").contains("--set")
    }
  })
}

test "--set takes a small v for the same column, which is still shown with a capital"
    with scenarios {
  with_tool(() => {
    expect run_script("", "--set V0=7 --set v0=250 --set v999=-1 --columns").stdout
      .starts_with("V0 = 250\nV999 = -1\nfinished ")
    for preset in ["v=1", "v1000=1", "vV1=1", "Vv1=1"] {
      expect refusal("run ops vars --set {preset}").contains("--set")
    }
  })
}

test "a trace shows each card that's drawn, and changes nothing else" with scenarios {
  with_tool(() => {
    plain = run_script(squares)
    lines = run_command("run ops vars --trace").stdout.lines().map(line => "{line}\n")
    expect lines.filter(line => not line.contains("#")).join("") == plain.stdout
    expect lines.count(line => line.contains("#")) == 15
    expect lines[2]
      == "0d 00:00:08  multiply                 | first V0 keep, second V0 keep, result V2      # 3 | 3-5\n"
    expect run_command("run ops vars --trace --max-turns 4").stdout.count("#") == 2
  })
}

const primes: [u8] = embed "../decks/primes.txt"

test "days of cranking count the primes below 1,000" with scenarios {
  with_tool(() => {
    expect run_script(primes, "--set V0=1000").stdout
      .starts_with("4d 13:04:22  168\n4d 13:04:36  997\n")
  })
}

const roots: [u8] = embed "../decks/roots.txt"

test "a table of square roots has 9 places" with scenarios {
  with_tool(() => {
    expect run_script(roots, "--set V0=3").stdout
      .starts_with("0d 00:03:58  1.000000000\n0d 00:39:06  1.414213562\n0d 01:27:22  1.732050807\n")
  })
}

// What the command has to print for a run of the model, with `--columns`.
fn expected_output(outcome: model.Outcome) -> Text {
  var text = ""
  for entry in outcome.log {
    line = entry.places.map(places => report.decimal(entry.number, places)) else "bell"
    text.add("{report.clock(entry.turns, 30)}  {line}\n")
  }

  for column, number in outcome.columns {
    if number != 0 { text.add("V{column} = {number}\n") }
  }

  "{text}{expected_ending(outcome.end).0} after {report.cranking(outcome.turns, 30)}\n"
}

table expected_ending(end: Str) -> (Text, Int) {
  "finished" => ("finished", 0)
  "paused"   => ("gave up", 3)
  else       => ("stopped", 1)
}

fn any_job(edit rng: random.Rng) -> Job {
  columns = List.filled_by(4, _ => likely.any_number(edit rng, 12))
  Job { deck: likely.deck(edit rng), columns }.scattered(edit rng)
}

fn options_for(job: Job, limit: Int) -> Text {
  var options = "--columns --max-turns {limit}"
  for column, number in job.columns {
    if number != 0 { options.add(" --set V{column}={number}") }
  }

  options
}

test "a run prints what the model does, with or without a trace" (seed: u64) with scenarios {
  var rng = random.new(seed)
  job = any_job(edit rng)
  limit = rng.below(1500)
  options = options_for(job, limit)
  outcome = model.by_model(job.deck, job.columns, limit)
  with_tool(() => {
    operations = cards.punch_operations(job.deck.operations)
    plain = run_bytes(operations, cards.punch_variables(job.deck.variables), options)
    expect plain.stdout == expected_output(outcome)
    expect plain.exit_code == expected_ending(outcome.end).1

    traced = run_command("run ops vars --trace {options}")
    lines = traced.stdout.lines().filter(line => not line.contains("#"))
    expect CommandResult { ..traced, stdout: "{lines.join("\n")}\n" } == plain
  })
}

test "a run of 20 million turns prints what the model does" with scenarios {
  text = """
    top: add | V0, V1 keep, V0
    wind bottom
    {"add | V2, V3, V4\n".repeat(1000)}
    bottom: print 2 | V0 keep
    wind top
    """
  outcome = model.by_model(script.parse(text), [0, 77], 20_000_000)
  with_tool(() => {
    expect run_script(text, "--set V1=77 --max-turns 20000000 --columns").stdout
      == expected_output(outcome)
  })
}

const week_rota = "start 1851-05-03 17:59  # a Saturday\nshift mon-sat 08:00-18:00\n"
const far_rota = "start 9999-01-01 00:00\nshift sun 23:59-00:00 rpm 1\n"

fn squares_by_rota(text: Str, options: Str = "") -> CommandResult {
  write_file("rota", text)
  run_script(squares, "--rota rota {options}")
}

fn rota_refusal(text: Str) -> Text {
  punch_script(squares)
  write_file("rota", text)
  refusal("run ops vars --rota rota")
}

test "a rota dates each answer, past days off and closed dates" with scenarios {
  with_tool(() => {
    expect squares_by_rota("{week_rota}closed 1851-05-05\n") == CommandResult {
      stdout: """
        Sat 1851-05-03 17:59:40  9
        Tue 1851-05-06 08:00:52  4
        Tue 1851-05-06 08:02:02  1
        Tue 1851-05-06 08:02:24  bell
        finished after 102 turns: 3 minutes 24 seconds of cranking in 2 shifts, ending Tue 1851-05-06 08:02:24

        """,
    }
  })
}

test "each shift has its pace, and a closed date spares the night shift before it" with scenarios {
  text = "closed 1900-02-28\rshift sat-wed 22:00-06:00 rpm 7\r\n\nshift wed-thu 06:00-06:02\n"
    + "shift thu 06:02-14:00 rpm 45\nstart 1900-02-28 05:57\n"
  with_tool(() => {
    expect squares_by_rota(text, "--rpm 25") == CommandResult {
      stdout: """
        Wed 1900-02-28 05:59:51  9
        Thu 1900-03-01 06:01:24  4
        Thu 1900-03-01 06:02:26  1
        Thu 1900-03-01 06:02:41  bell
        finished after 102 turns: 5 minutes 41 seconds of cranking in 3 shifts, ending Thu 1900-03-01 06:02:41

        """,
    }
  })
}

test "an answer that fills a shift is dated at its end, and the next card in the next"
    with scenarios {
  options = "--trace --rpm 20 --max-turns 21"
  with_tool(() => {
    expect squares_by_rota("{week_rota}closed 1851-05-05\n", options) == CommandResult {
      exit_code: 3,
      stdout: """
        Sat 1851-05-03 17:59:00  set 3                    | set V0                                        # 1 | 1
        Sat 1851-05-03 17:59:06  set 1                    | set V1                                        # 2 | 2
        Sat 1851-05-03 17:59:12  multiply                 | first V0 keep, second V0 keep, result V2      # 3 | 3-5
        Sat 1851-05-03 17:59:39  print                    | print V2                                      # 4 | 6
        Sat 1851-05-03 18:00:00  9
        Tue 1851-05-06 08:00:00  subtract                 | first V0, second V1 keep, result V0           # 5 | 7-9
        gave up after 26 turns: 1 minute 18 seconds of cranking in 2 shifts, ending Tue 1851-05-06 08:00:18

        """,
    }
  })
}

test "a card that's drawn before until is finished in the next shift" with scenarios {
  text = "{week_rota}until 1851-05-04 03:00\n"
  with_tool(() => {
    expect squares_by_rota(text, "--columns --max-turns 100") == CommandResult {
      exit_code: 3,
      stdout: """
        Sat 1851-05-03 17:59:40  9
        V0 = 2
        V1 = 1
        gave up after 41 turns: 1 minute 22 seconds of cranking in 2 shifts, ending Mon 1851-05-05 08:00:22

        """,
    }
  })
}

test "midnight belongs to the new day, and years go past 9999" with scenarios {
  with_tool(() => {
    expect squares_by_rota(far_rota) == CommandResult {
      stdout: """
        Mon 9999-05-17 00:00:00  9
        Mon 10000-01-24 00:00:00  4
        Mon 10000-09-25 00:00:00  1
        Mon 10000-12-11 00:00:00  bell
        finished after 102 turns: 1 hour 42 minutes of cranking in 102 shifts, ending Mon 10000-12-11 00:00:00

        """,
    }
  })
}

test "a run of no turns ends at start" with scenarios {
  with_tool(() => {
    expect squares_by_rota(far_rota, "--max-turns 0") == CommandResult {
      exit_code: 3,
      stdout: "gave up after 0 turns: 0 seconds of cranking in 0 shifts, ending Fri 9999-01-01 00:00:00\n",
    }
  })
}

test "an until that isn't after start allows no turn" with scenarios {
  until = each("1851-05-03 17:59", "1851-05-03 17:58", "0001-01-01 00:00")
  with_tool(() => {
    expect squares_by_rota("{week_rota}until {until}") == CommandResult {
      exit_code: 3,
      stdout: "gave up after 0 turns: 0 seconds of cranking in 0 shifts, ending Sat 1851-05-03 17:59:00\n",
    }
  })
}

test "a card that's out of step is traced when its first turn would have begun" with scenarios {
  with_tool(() => {
    write_file("rota", week_rota)
    stopped = run_script("bell\nprint", "--rota rota --rpm 2 --trace")
    expect stopped.exit_code == 1
    expect stopped.stdout.lines()[2].starts_with("Mon 1851-05-05 08:00:00  print ")
    expect stopped.stdout.lines()[3]
      == "stopped after 2 turns: 1 minute of cranking in 1 shift, ending Sat 1851-05-03 18:00:00"
  })
}

fn without_times(ran: CommandResult) -> CommandResult {
  lines = ran.stdout.lines().map(line => line.cut_text("  ").1 else line.cut(':').0)
  CommandResult { ..ran, stdout: lines.join("\n") }
}

test "a rota changes only the times, which never go back, and the limit" (seed: u64)
    with scenarios {
  var rng = random.new(seed)
  job = any_job(edit rng)
  (limit, days) = (rng.below(1500), rng.below(30))
  flags = if rng.below(2) == 0 { "--trace" } else { "" }

  // Each day has room for 3 * 7 + 30 turns.
  text = """
    start 1851-05-01 12:00
    shift mon-sun 23:58-00:01 rpm 7
    shift mon-sun 00:01-00:02
    until 1851-05-{(1 + days).zero_pad(2)} 12:00
    """
  with_tool(() => {
    plain = run_bytes(
      cards.punch_operations(job.deck.operations),
      cards.punch_variables(job.deck.variables),
      "{options_for(job, min(limit, days * 51))} {flags}",
    )
    write_file("rota", text)
    dated = run_command("run ops vars --rota rota {options_for(job, limit)} {flags}")
    expect without_times(dated) == without_times(plain)

    timed_lines = dated.stdout.lines().filter(line => line.contains("  "))
    expect timed_lines.map(line => line[4..23]).is_sorted()
  })
}

test "a bad rota is refused before the crank turns" with scenarios {
  with_tool(() => {
    clash = "start 1851-05-01 08:00\nshift mon-sat 05:00-14:00\nshift sun 22:00-06:00\n"
    expect rota_refusal(clash) == "brass-mill: rota:3: this shift overlaps the one on line 2\n"
    expect rota_refusal("start 1851-05-01 08:00")
      == "brass-mill: rota: a \"shift\" line is missing\n"
    expect refusal("run ops vars --rota x") == "brass-mill: \"x\": no such file or folder\n"
  })
}

const days_rota = "start 1851-05-01 08:00\nshift mon-sat 08:00-18:00\n"
const nights_rota = "start 1851-05-01 08:00\nshift mon-sat 22:00-06:00\n"

test "a second --rota is refused" with scenarios {
  first = each("days.txt", "nights.txt", "missing.txt")
  with_tool(() => {
    punch_script(seven_script)
    write_file("days.txt", days_rota)
    write_file("nights.txt", nights_rota)
    expect refusal("run ops vars --rota {first} --rota nights.txt").contains("--rota")
  })
}

test "a file that's named --rota isn't a second one" with scenarios {
  with_tool(() => {
    dated = squares_by_rota(days_rota)
    write_file("--rota", read_file_bytes("ops") else [])
    expect run_command("run --rota rota -- --rota vars") == dated
  })
}

test "the help doesn't offer a second --rota" with scenarios {
  with_tool(() => expect run_command("run --help").stdout.contains("and date each line\n"))
}

table GivenOption | words: Str          | is_rota: Bool {
  days            | "--rota days.txt"   | true
  nights          | "--rota=nights.txt" | true
  rpm             | "--rpm 20"          | false
  max_turns       | "--max-turns 99"    | false
  set             | "--set V1=2"        | false
  trace           | "--trace"           | false
  columns         | "--columns"         | false
}

test "any option but --rota may be repeated, in any order" (given: List<GivenOption>)
    with scenarios {
  command = "run ops vars {given.map(option => option.words).join(" ")}"
  once = GivenOption.all.filter(option => given.has(option)).map(option => option.words)
  with_tool(() => {
    write_file("days.txt", days_rota)
    write_file("nights.txt", nights_rota)
    plain = run_script(seven_script, once.join(" "))
    if given.count(option => option.is_rota) > 1 {
      expect refusal(command).contains("--rota")
    } else {
      expect plain.exit_code == 0 and run_command(command) == plain
    }
  })
}

const capital_squares = """
  Set 3 | v0
  SET 1 | V1
  Again: Multiply | v0 Keep, V0 KEEP, v2
  Print | v2
  Subtract | v0, v1 keep, v0
  Wind-If-Nonzero again | v0 Keep
  Bell
  """

test "a script with capitals runs and is traced as one without" with scenarios {
  options = each("", "--trace --columns")
  with_tool(() => {
    expect run_script(capital_squares, options) == run_script(squares, options)
  })
}

test "a rota with capitals dates a run" with scenarios {
  text = """
    Start 1851-05-03 17:59
    Shift Mon-SAT 08:00-18:00
    SHIFT Sun 14:00-14:01 RPM 20
    Closed 1851-05-05
    Until 1851-10-11 17:00
    """
  with_tool(() => {
    write_file("rota", text)
    expect run_script(capital_squares, "--rota rota") == CommandResult {
      stdout: """
        Sat 1851-05-03 17:59:40  9
        Tue 1851-05-06 08:00:12  4
        Tue 1851-05-06 08:01:22  1
        Tue 1851-05-06 08:01:44  bell
        finished after 102 turns: 3 minutes 44 seconds of cranking in 3 shifts, ending Tue 1851-05-06 08:01:44

        """,
    }
  })
}

test "list and --columns don't follow a script's capitals" with scenarios {
  text = """
    ADD | First v0 Keep, v1, V2
    WIND-IF-NEGATIVE OWING owing | TEST v2 kEEp
    Bell
    Halt
    Owing: Print 2
    | PRINT v2 Keep
    """
  with_tool(() => {
    expect run_script(text, "--set V0=7 --set v0=250 --set v1=-1175 --columns") == CommandResult {
      stdout: """
        0d 00:00:40  -9.25
        V0 = 250
        V2 = -925
        finished after 20 turns: 40 seconds at 30 turns a minute

        """,
    }

    expect run_command("list ops vars") == CommandResult {
      stdout: """
        add                      | first V0 keep, second V1, result V2           # 1 | 1-3
        wind-if-negative +2 +0   | test V2 keep                                  # 2 | 4
        bell                                                                     # 3
        halt                                                                     # 4
        print 2                  | print V2 keep                                 # 5 | 5

        """,
    }
  })
}

test "capitals hide neither an overlap nor a missing label" with scenarios {
  clash = "Start 1851-05-01 08:00\nShift Mon-Sat 08:00-18:00\nshift SAT 17:00-19:00\n"
  with_tool(() => {
    expect rota_refusal(clash) == "brass-mill: rota:3: this shift overlaps the one on line 2\n"

    write_file("script", "Top: Bell\nWind NoWhere\n")
    expect refusal("punch script ops vars")
      == "brass-mill: script:2: there's no label \"NoWhere\"\n"
  })
}

test "a target that could mean two labels is refused, and leaves the old deck" with scenarios {
  with_tool(() => {
    punch_script(seven_script)
    write_file("twins.txt", "Top: bell\nTOP: bell\nwind top\n")
    expect refusal("punch twins.txt ops vars")
      .starts_with(`brass-mill: twins.txt:3: "top" could mean the label "Top" or "TOP"`)
  })
}

test "a message quotes a rota's line or an operation with its spaces and tabs" with scenarios {
  gap = each("   ", "\t", " \t ")
  with_tool(() => {
    shift = "Shift{gap}Mon-Sat     08:00 - 18:00"
    expect rota_refusal("Start   1851-05-01  08:00\n  {shift}{gap}# days\n")
      .starts_with("brass-mill: rota:2: \"{shift}\" isn't like ")

    write_file("script", "{each("", "top:")}{gap}Set{gap}1 000{gap}{each("| V0", "# many", "")}")
    expect refusal("punch script ops vars")
      == "brass-mill: script:1: \"Set{gap}1 000\" isn't an operation\n"
  })
}

table Gap | text: Str {
  space   | " "
  spaces  | "   "
  tab     | "\t"
  mixed   | " \t "
}

// Writes good lines with drawn gaps and capitals, and with some of their words dropped or doubled.
fn mistyped(lines: [Str], edit rng: random.Rng) -> Text {
  var text = ""
  for line in lines {
    for word in line.words() {
      for _ in 0..if rng.below(8) == 0 { 2 * rng.below(2) } else { 1 } {
        text.add("{Gap.all[rng.below(Gap.all.size)].text}{word}")
      }
    }

    text.add("\n")
  }

  likely.any_capitals(edit rng, text)
}

fn quotes_in(message: Str) -> List<Str> {
  pieces = message.split('"').list()
  List.filled_by(pieces.size / 2, at => pieces[2 * at + 1])
}

test "whatever a message quotes from a script is found in it" (seed: u64) with scenarios {
  var rng = random.new(seed)
  lines = [
    "top : set 3 | set V0 # three",
    "divide 2 | first V0 keep , V1 , V2",
    "wind-if-zero top +0 | V2",
  ]
  text = mistyped(lines, edit rng)
  with_tool(() => {
    write_file("script", text)
    for quote in quotes_in(run_command("punch script ops vars").stderr) {
      expect text.contains(quote)
    }
  })
}

test "whatever a message quotes from a rota is found in it" (seed: u64) with scenarios {
  var rng = random.new(seed)
  lines = [
    "start 1851-05-01 08:00 # a Thursday",
    "shift fri 22:00-06:00 rpm 20",
    "closed 1851-06-09",
    "until 1851-10-11 17:00",
  ]
  text = mistyped(lines, edit rng)
  with_tool(() => {
    // An example after "isn't like", and the name of a missing line, are the program's own words.
    message = squares_by_rota(text).stderr.cut_text("isn't like").0
    if message.ends_with(" missing\n") { return }
    for quote in quotes_in(message) { expect text.contains(quote) }
  })
}

test "capitals matter in the names of commands, options and files" with scenarios {
  with_tool(() => {
    expect run_script("bell").exit_code == 0
    for command in ["Run ops vars", "run ops vars --Trace", "run OPS vars"] { _ = refusal(command) }
  })
}

test "the help says what each command does" with scenarios {
  with_tool(() => {
    lines = run_command("--help").stdout.lines().map(line => line.words().list().join(" "))
    expect lines.has("run OPERATIONS VARIABLES crank the engine")
    expect lines.has("punch SCRIPT OPERATIONS VARIABLES make both chains from a script")
    expect lines.has("list OPERATIONS VARIABLES print both chains as a script")
  })
}
