// The command line: the help, the options' values, and which options may be repeated.
import server/scenarios { read_file_bytes, run_command, write_file }
import ../main { punch_script, refusal, run_script, squares_by_rota, with_tool, write_chains }
import ./samples { doubling_operations, doubling_variables, seven_script }

const days_rota = "start 1851-05-01 08:00\nshift mon-sat 08:00-18:00\n"
const nights_rota = "start 1851-05-01 08:00\nshift mon-sat 22:00-06:00\n"

test "the help says what each command does" with scenarios {
  with_tool(() => {
    lines = run_command("--help").stdout.lines().map(line => line.words().list().join(" "))
    expect lines.has("run OPERATIONS VARIABLES crank the engine")
    expect lines.has("punch SCRIPT OPERATIONS VARIABLES make both chains from a script")
    expect lines.has("list OPERATIONS VARIABLES print both chains as a script")
  })
}

test "a pace below 1 or a turn limit below 0 is refused" with scenarios {
  with_tool(() => {
    write_chains(doubling_operations, doubling_variables)
    expect refusal("run ops vars --rpm 0").contains("--rpm")
    expect refusal("run ops vars --max-turns -1").contains("--max-turns")
  })
}

test "columns can be set by hand, and shown at the end" with scenarios {
  with_tool(() => {
    expect run_script(
      "add | V1 keep, V2, V999",
      "--set V1=5 --set V2=9 --set V2=-7 --columns",
    ).stdout == """
      V1 = 5
      V999 = -2
      finished after 6 turns: 12 seconds at 30 turns a minute

      """
    for preset in ["V1", "V1000=1", "1=1", "V1=1000000000000000000"] {
      expect refusal("run ops vars --set {preset}").contains("--set")
    }
  })
}

test "a second --rota is refused" with scenarios {
  first = each("days.txt", "nights.txt", "missing.txt")
  with_tool(() => {
    punch_script(seven_script)
    write_file("days.txt", days_rota)
    write_file("nights.txt", nights_rota)
    expect refusal("run ops vars --rota {first} --rota nights.txt").contains("--rota")
  })
}

test "a file that's named --rota isn't a second one" with scenarios {
  with_tool(() => {
    dated = squares_by_rota(days_rota)
    write_file("--rota", read_file_bytes("ops") else [])
    expect run_command("run --rota rota -- --rota vars") == dated
  })
}

test "the help doesn't offer a second --rota" with scenarios {
  with_tool(() => expect run_command("run --help").stdout.contains("and date each line\n"))
}

table GivenOption | words: Str          | is_rota: Bool {
  days            | "--rota days.txt"   | true
  nights          | "--rota=nights.txt" | true
  rpm             | "--rpm 20"          | false
  max_turns       | "--max-turns 99"    | false
  set             | "--set V1=2"        | false
  trace           | "--trace"           | false
  columns         | "--columns"         | false
}

test "any option but --rota may be repeated, in any order" (given: List<GivenOption>)
    with scenarios {
  command = "run ops vars {given.map(option => option.words).join(" ")}"
  once = GivenOption.all.filter(option => given.has(option)).map(option => option.words)
  with_tool(() => {
    write_file("days.txt", days_rota)
    write_file("nights.txt", nights_rota)
    plain = run_script(seven_script, once.join(" "))
    if given.count(option => option.is_rota) > 1 {
      expect refusal(command).contains("--rota")
    } else {
      expect plain.exit_code == 0 and run_command(command) == plain
    }
  })
}
