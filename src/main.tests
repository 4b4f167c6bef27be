// These tests run the real main on a simulated machine.
import random
import server/scenarios {
  CommandResult, read_file, read_file_bytes, run_command, start_command, write_file,
}
import ./cards { Operation, Variable }
import ./end_to_end/samples {
  any_job, doubling_operations, doubling_variables, invoice, options_for, seven_script, squares,
}
import ./model

pub fn with_tool(scene: fn()) { scenarios.run(main, autostart: false, scene) }

pub fn write_chains(operations: [u8], variables: [u8]) {
  write_file("ops", operations)
  write_file("vars", variables)
}

pub fn run_bytes(operations: [u8], variables: [u8], options: Str = "") -> CommandResult {
  write_chains(operations, variables)
  run_command("run ops vars {options}")
}

pub fn punch_script(text: [u8]) {
  write_file("script", text)
  expect run_command("punch script ops vars") == CommandResult {}
}

pub fn run_script(text: [u8], options: Str = "") -> CommandResult {
  punch_script(text)
  run_command("run ops vars {options}")
}

// Returns the message of a command that has to be refused, and to change and create no file.
pub fn refusal(command: Str) -> Text {
  files = disk_files()
  message = late_refusal(command)
  expect disk_files() == files
  message
}

// The same, for a punch that can only be refused once it has begun to write.
pub fn late_refusal(command: Str) -> Text {
  ran = run_command(command)
  expect ran.exit_code == 2 and ran.stdout == ""
  ran.stderr
}

fn disk_files() -> Map<Text, List<u8>> { scenarios.main_host().edit_disk(disk => copy disk.files) }

test "a run prints its answers, its bells and its time" with scenarios {
  with_tool(() => {
    expect run_bytes(doubling_operations, doubling_variables) == CommandResult {
      stdout: """
        0d 00:00:34  19.8
        0d 00:00:38  bell
        finished after 19 turns: 38 seconds at 30 turns a minute

        """,
    }

    expect run_command("run ops vars --rpm 1").stdout.ends_with("19 minutes at 1 turn a minute\n")
    expect run_bytes([], []).stdout == "finished after 0 turns: 0 seconds at 30 turns a minute\n"
  })
}

test "chains that are out of step stop the engine, which names both cards" with scenarios {
  with_tool(() => {
    expect run_bytes(doubling_operations, doubling_variables[..6] + doubling_variables[9..])
      == CommandResult {
        exit_code: 1,
        stdout: "stopped after 2 turns: 4 seconds at 30 turns a minute\n",
        stderr: "brass-mill: out of step: operation card 2 (add) needs a \"second\" card, but met variable card 3 (result V2)\n",
      }

    expect run_bytes(doubling_operations, doubling_variables[..12]).stderr
      == "brass-mill: out of step: operation card 3 (print 1) needs a \"print\" card, but met variable card 5 (end of chain)\n"
    expect run_bytes(doubling_operations[..9], doubling_variables).stderr
      == "brass-mill: out of step: operation card 2 (end of chain) came before variable card 2 (first V1 keep)\n"
  })
}

test "a deck that never halts ends at the turn limit" with scenarios {
  with_tool(() => {
    expect run_bytes(['@', 255, 255, 255, 255, 0, 0, 0, 0], [], "--max-turns 5") == CommandResult {
      exit_code: 3,
      stdout: "gave up after 6 turns: 12 seconds at 30 turns a minute\n",
    }

    expect run_bytes(doubling_operations, doubling_variables, "--max-turns 19").exit_code == 0
  })
}

test "bad input is refused before the crank turns" with scenarios {
  with_tool(() => {
    write_chains(doubling_operations[..35], doubling_variables)
    expect refusal("run ops vars") == "brass-mill: ops: operation card 4 is cut short\n"

    write_chains(doubling_operations, doubling_operations)
    expect refusal("run ops vars") == "brass-mill: vars: variable card 1 has an unknown code\n"
    expect refusal("run ops x") == "brass-mill: \"x\": no such file or folder\n"
  })
}

test "a pace below 1 or a turn limit below 0 is refused" with scenarios {
  with_tool(() => {
    write_chains(doubling_operations, doubling_variables)
    expect refusal("run ops vars --rpm 0").contains("--rpm")
    expect refusal("run ops vars --max-turns -1").contains("--max-turns")
  })
}

test "a reader that goes away ends the tool with 141" with scenarios {
  with_tool(() => {
    write_chains(doubling_operations, doubling_variables)
    process = start_command("run ops vars")
    process.close_output()
    expect process.wait_for_exit(1m) == 141
  })
}

test "the other faults name their card" with scenarios {
  with_tool(() => {
    expect run_script("set 999999999999999999 | V0\nadd | V0 keep, V0, V0").stderr
      == "brass-mill: overflow: operation card 2 (add) of 999999999999999999 and 999999999999999999 needs more than 18 wheels\n"
    expect run_script("set 7 | V0\ndivide | V0 keep, V1, V2").stderr
      == "brass-mill: division by zero: operation card 2 (divide) of 7 and 0\n"
    expect run_script("wind +0 -1").stderr
      == "brass-mill: operation card 1 (wind +0 -1) would wind the variable chain past one of its ends\n"
  })
}

// If the division leaves no remainder, the branch slips the variable chain by a card.
const sharing_script = """
  divide 2           | V0 keep, V1 keep, V2
  print 2            | V2
  remainder          | V0, V1 keep, V3
  wind-if-zero +0 +1 | V3 keep  # slips on purpose
  print              | V3 keep
  halt               | first V9
  """

test "a halt finishes a run, though a variable card is left" with scenarios {
  with_tool(() => {
    expect run_script(sharing_script, "--set V0=-23 --set V1=7 --columns") == CommandResult {
      stdout: """
        0d 00:01:16  -3.28
        0d 00:01:58  -2
        V1 = 7
        V3 = -2
        finished after 60 turns: 2 minutes at 30 turns a minute

        """,
    }
  })
}

test "a run that falls out of step still shows its answers and columns" with scenarios {
  with_tool(() => {
    expect run_script(sharing_script, "--set V0=14 --set V1=7 --columns") == CommandResult {
      exit_code: 1,
      stdout: "0d 00:00:36  2.00\nV1 = 7\nstopped after 30 turns: 1 minute at 30 turns a minute\n",
      stderr: "brass-mill: out of step: operation card 5 (print) needs a \"print\" card, but met variable card 10 (first V9)\n",
    }
  })
}

test "a card that jams is charged for its reads, and writes nothing" with scenarios {
  last_line = "stopped after 5 turns: 10 seconds at 30 turns a minute\n"
  large = 10_000_000_000_000_000
  with_tool(() => {
    expect run_script(sharing_script, "--set V0=5 --set V1=0 --columns") == CommandResult {
      exit_code: 1,
      stdout: "V0 = 5\n{last_line}",
      stderr: "brass-mill: division by zero: operation card 1 (divide 2) of 5 and 0\n",
    }

    expect run_script(sharing_script, "--set V0={large} --set V1=1 --columns") == CommandResult {
      exit_code: 1,
      stdout: "V0 = {large}\nV1 = 1\n{last_line}",
      stderr: "brass-mill: overflow: operation card 1 (divide 2) of {large} and 1 needs more than 18 wheels\n",
    }
  })
}

test "chains that are given in the wrong order are refused" with scenarios {
  with_tool(() => {
    punch_script(sharing_script)
    expect refusal("run vars ops") == "brass-mill: vars: operation card 1 has an unknown code\n"
  })
}

const slipped: [u8] = embed "../decks/slipped.txt"
const pi: [u8] = embed "../decks/pi.txt"

test "the sample decks" with scenarios {
  with_tool(() => {
    // The turns were counted by hand: 4 to set up, passes of 37, 36 and 23, and 2 for the bell.
    expect run_script(squares).stdout == """
      0d 00:00:40  9
      0d 00:01:52  4
      0d 00:03:02  1
      0d 00:03:24  bell
      finished after 102 turns: 3 minutes 24 seconds at 30 turns a minute

      """
    expect run_script(slipped).stderr
      == "brass-mill: out of step: operation card 3 (multiply) needs a \"first\" card, but met variable card 4 (second V0 keep)\n"

    // Cutting each term short leaves the sum 44 below pi's true ...79323.
    expect run_script(pi).stdout.contains("  3.14159265358979279\n")
    expect run_script(invoice).stdout.contains("  67.25\n")
  })
}

test "columns can be set by hand, and shown at the end" with scenarios {
  with_tool(() => {
    expect run_script(
      "add | V1 keep, V2, V999",
      "--set V1=5 --set V2=9 --set V2=-7 --columns",
    ).stdout == """
      V1 = 5
      V999 = -2
      finished after 6 turns: 12 seconds at 30 turns a minute

      """
    for preset in ["V1", "V1000=1", "1=1", "V1=1000000000000000000"] {
      expect refusal("run ops vars --set {preset}").contains("--set")
    }
  })
}

test "a trace shows each card that's drawn, and changes nothing else" with scenarios {
  with_tool(() => {
    plain = run_script(squares)
    lines = run_command("run ops vars --trace").stdout.lines().map(line => "{line}\n")
    expect lines.filter(line => not line.contains("#")).join("") == plain.stdout
    expect lines.count(line => line.contains("#")) == 15
    expect lines[2]
      == "0d 00:00:08  multiply                 | first V0 keep, second V0 keep, result V2      # 3 | 3-5\n"
    expect run_command("run ops vars --trace --max-turns 4").stdout.count("#") == 2
  })
}

const primes: [u8] = embed "../decks/primes.txt"

test "days of cranking count the primes below 1,000" with scenarios {
  with_tool(() => {
    expect run_script(primes, "--set V0=1000").stdout
      .starts_with("4d 13:04:22  168\n4d 13:04:36  997\n")
  })
}

const roots: [u8] = embed "../decks/roots.txt"

test "a table of square roots has 9 places" with scenarios {
  with_tool(() => {
    expect run_script(roots, "--set V0=3").stdout
      .starts_with("0d 00:03:58  1.000000000\n0d 00:39:06  1.414213562\n0d 01:27:22  1.732050807\n")
  })
}

// What the command has to print for a run of the model, with `--columns`.
fn expected_output(outcome: model.Outcome) -> Text {
  var text = ""
  for entry in outcome.log {
    line = entry.places.map(places => report.decimal(entry.number, places)) else "bell"
    text.add("{report.clock(entry.turns, 30)}  {line}\n")
  }

  for column, number in outcome.columns {
    if number != 0 { text.add("V{column} = {number}\n") }
  }

  "{text}{expected_ending(outcome.end).0} after {report.cranking(outcome.turns, 30)}\n"
}

table expected_ending(end: Str) -> (Text, Int) {
  "finished" => ("finished", 0)
  "paused"   => ("gave up", 3)
  else       => ("stopped", 1)
}

test "a run prints what the model does, with or without a trace" (seed: u64) with scenarios {
  var rng = random.new(seed)
  job = any_job(edit rng)
  limit = rng.below(1500)
  options = options_for(job, limit)
  outcome = model.by_model(job.deck, job.columns, limit)
  with_tool(() => {
    operations = cards.punch_operations(job.deck.operations)
    plain = run_bytes(operations, cards.punch_variables(job.deck.variables), options)
    expect plain.stdout == expected_output(outcome)
    expect plain.exit_code == expected_ending(outcome.end).1

    traced = run_command("run ops vars --trace {options}")
    lines = traced.stdout.lines().filter(line => not line.contains("#"))
    expect CommandResult { ..traced, stdout: "{lines.join("\n")}\n" } == plain
  })
}

test "a run of 20 million turns prints what the model does" with scenarios {
  text = """
    top: add | V0, V1 keep, V0
    wind bottom
    {"add | V2, V3, V4\n".repeat(1000)}
    bottom: print 2 | V0 keep
    wind top
    """
  outcome = model.by_model(script.parse(text), [0, 77], 20_000_000)
  with_tool(() => {
    expect run_script(text, "--set V1=77 --max-turns 20000000 --columns").stdout
      == expected_output(outcome)
  })
}

pub fn squares_by_rota(text: Str, options: Str = "") -> CommandResult {
  write_file("rota", text)
  run_script(squares, "--rota rota {options}")
}

pub fn rota_refusal(text: Str) -> Text {
  punch_script(squares)
  write_file("rota", text)
  refusal("run ops vars --rota rota")
}

const days_rota = "start 1851-05-01 08:00\nshift mon-sat 08:00-18:00\n"
const nights_rota = "start 1851-05-01 08:00\nshift mon-sat 22:00-06:00\n"

test "a second --rota is refused" with scenarios {
  first = each("days.txt", "nights.txt", "missing.txt")
  with_tool(() => {
    punch_script(seven_script)
    write_file("days.txt", days_rota)
    write_file("nights.txt", nights_rota)
    expect refusal("run ops vars --rota {first} --rota nights.txt").contains("--rota")
  })
}

test "a file that's named --rota isn't a second one" with scenarios {
  with_tool(() => {
    dated = squares_by_rota(days_rota)
    write_file("--rota", read_file_bytes("ops") else [])
    expect run_command("run --rota rota -- --rota vars") == dated
  })
}

test "the help doesn't offer a second --rota" with scenarios {
  with_tool(() => expect run_command("run --help").stdout.contains("and date each line\n"))
}

table GivenOption | words: Str          | is_rota: Bool {
  days            | "--rota days.txt"   | true
  nights          | "--rota=nights.txt" | true
  rpm             | "--rpm 20"          | false
  max_turns       | "--max-turns 99"    | false
  set             | "--set V1=2"        | false
  trace           | "--trace"           | false
  columns         | "--columns"         | false
}

test "any option but --rota may be repeated, in any order" (given: List<GivenOption>)
    with scenarios {
  command = "run ops vars {given.map(option => option.words).join(" ")}"
  once = GivenOption.all.filter(option => given.has(option)).map(option => option.words)
  with_tool(() => {
    write_file("days.txt", days_rota)
    write_file("nights.txt", nights_rota)
    plain = run_script(seven_script, once.join(" "))
    if given.count(option => option.is_rota) > 1 {
      expect refusal(command).contains("--rota")
    } else {
      expect plain.exit_code == 0 and run_command(command) == plain
    }
  })
}

test "the help says what each command does" with scenarios {
  with_tool(() => {
    lines = run_command("--help").stdout.lines().map(line => line.words().list().join(" "))
    expect lines.has("run OPERATIONS VARIABLES crank the engine")
    expect lines.has("punch SCRIPT OPERATIONS VARIABLES make both chains from a script")
    expect lines.has("list OPERATIONS VARIABLES print both chains as a script")
  })
}
