// Where capital letters matter, and where they don't.
import server/scenarios { CommandResult, run_command, write_file }
import ../main { refusal, rota_refusal, run_script, with_tool }
import ./samples { squares }

const capital_squares = """
  Set 3 | v0
  SET 1 | V1
  Again: Multiply | v0 Keep, V0 KEEP, v2
  Print | v2
  Subtract | v0, v1 keep, v0
  Wind-If-Nonzero again | v0 Keep
  Bell
  """

test "a script with capitals runs and is traced as one without" with scenarios {
  options = each("", "--trace --columns")
  with_tool(() => {
    expect run_script(capital_squares, options) == run_script(squares, options)
  })
}

test "a rota with capitals dates a run" with scenarios {
  text = """
    Start 1851-05-03 17:59
    Shift Mon-SAT 08:00-18:00
    SHIFT Sun 14:00-14:01 RPM 20
    Closed 1851-05-05
    Until 1851-10-11 17:00
    """
  with_tool(() => {
    write_file("rota", text)
    expect run_script(capital_squares, "--rota rota") == CommandResult {
      stdout: """
        Sat 1851-05-03 17:59:40  9
        Tue 1851-05-06 08:00:12  4
        Tue 1851-05-06 08:01:22  1
        Tue 1851-05-06 08:01:44  bell
        finished after 102 turns: 3 minutes 44 seconds of cranking in 3 shifts, ending Tue 1851-05-06 08:01:44

        """,
    }
  })
}

test "--set takes a small v for the same column, which is still shown with a capital"
    with scenarios {
  with_tool(() => {
    expect run_script("", "--set V0=7 --set v0=250 --set v999=-1 --columns").stdout
      .starts_with("V0 = 250\nV999 = -1\nfinished ")
    for preset in ["v=1", "v1000=1", "vV1=1", "Vv1=1"] {
      expect refusal("run ops vars --set {preset}").contains("--set")
    }
  })
}

test "list and --columns don't follow a script's capitals" with scenarios {
  text = """
    ADD | First v0 Keep, v1, V2
    WIND-IF-NEGATIVE OWING owing | TEST v2 kEEp
    Bell
    Halt
    Owing: Print 2
    | PRINT v2 Keep
    """
  with_tool(() => {
    expect run_script(text, "--set V0=7 --set v0=250 --set v1=-1175 --columns") == CommandResult {
      stdout: """
        0d 00:00:40  -9.25
        V0 = 250
        V2 = -925
        finished after 20 turns: 40 seconds at 30 turns a minute

        """,
    }

    expect run_command("list ops vars") == CommandResult {
      stdout: """
        add                      | first V0 keep, second V1, result V2           # 1 | 1-3
        wind-if-negative +2 +0   | test V2 keep                                  # 2 | 4
        bell                                                                     # 3
        halt                                                                     # 4
        print 2                  | print V2 keep                                 # 5 | 5

        """,
    }
  })
}

test "capitals hide neither an overlap nor a missing label" with scenarios {
  clash = "Start 1851-05-01 08:00\nShift Mon-Sat 08:00-18:00\nshift SAT 17:00-19:00\n"
  with_tool(() => {
    expect rota_refusal(clash) == "brass-mill: rota:3: this shift overlaps the one on line 2\n"

    write_file("script", "Top: Bell\nWind NoWhere\n")
    expect refusal("punch script ops vars")
      == "brass-mill: script:2: there's no label \"NoWhere\"\n"
  })
}

test "capitals matter in the names of commands, options and files" with scenarios {
  with_tool(() => {
    expect run_script("bell").exit_code == 0
    for command in ["Run ops vars", "run ops vars --Trace", "run OPS vars"] { _ = refusal(command) }
  })
}
