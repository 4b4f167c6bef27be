// How a rota dates a run and limits it, and that a bad one is refused.
import random
import server/scenarios { CommandResult, run_command, write_file }
import ../cards
import ../main { refusal, rota_refusal, run_bytes, run_script, squares_by_rota, with_tool }
import ./samples { any_job, options_for }

const week_rota = "start 1851-05-03 17:59  # a Saturday\nshift mon-sat 08:00-18:00\n"
const far_rota = "start 9999-01-01 00:00\nshift sun 23:59-00:00 rpm 1\n"

test "a rota dates each answer, past days off and closed dates" with scenarios {
  with_tool(() => {
    expect squares_by_rota("{week_rota}closed 1851-05-05\n") == CommandResult {
      stdout: """
        Sat 1851-05-03 17:59:40  9
        Tue 1851-05-06 08:00:52  4
        Tue 1851-05-06 08:02:02  1
        Tue 1851-05-06 08:02:24  bell
        finished after 102 turns: 3 minutes 24 seconds of cranking in 2 shifts, ending Tue 1851-05-06 08:02:24

        """,
    }
  })
}

test "each shift has its pace, and a closed date spares the night shift before it" with scenarios {
  text = "closed 1900-02-28\rshift sat-wed 22:00-06:00 rpm 7\r\n\nshift wed-thu 06:00-06:02\n"
    + "shift thu 06:02-14:00 rpm 45\nstart 1900-02-28 05:57\n"
  with_tool(() => {
    expect squares_by_rota(text, "--rpm 25") == CommandResult {
      stdout: """
        Wed 1900-02-28 05:59:51  9
        Thu 1900-03-01 06:01:24  4
        Thu 1900-03-01 06:02:26  1
        Thu 1900-03-01 06:02:41  bell
        finished after 102 turns: 5 minutes 41 seconds of cranking in 3 shifts, ending Thu 1900-03-01 06:02:41

        """,
    }
  })
}

test "an answer that fills a shift is dated at its end, and the next card in the next"
    with scenarios {
  options = "--trace --rpm 20 --max-turns 21"
  with_tool(() => {
    expect squares_by_rota("{week_rota}closed 1851-05-05\n", options) == CommandResult {
      exit_code: 3,
      stdout: """
        Sat 1851-05-03 17:59:00  set 3                    | set V0                                        # 1 | 1
        Sat 1851-05-03 17:59:06  set 1                    | set V1                                        # 2 | 2
        Sat 1851-05-03 17:59:12  multiply                 | first V0 keep, second V0 keep, result V2      # 3 | 3-5
        Sat 1851-05-03 17:59:39  print                    | print V2                                      # 4 | 6
        Sat 1851-05-03 18:00:00  9
        Tue 1851-05-06 08:00:00  subtract                 | first V0, second V1 keep, result V0           # 5 | 7-9
        gave up after 26 turns: 1 minute 18 seconds of cranking in 2 shifts, ending Tue 1851-05-06 08:00:18

        """,
    }
  })
}

test "midnight belongs to the new day, and years go past 9999" with scenarios {
  with_tool(() => {
    expect squares_by_rota(far_rota) == CommandResult {
      stdout: """
        Mon 9999-05-17 00:00:00  9
        Mon 10000-01-24 00:00:00  4
        Mon 10000-09-25 00:00:00  1
        Mon 10000-12-11 00:00:00  bell
        finished after 102 turns: 1 hour 42 minutes of cranking in 102 shifts, ending Mon 10000-12-11 00:00:00

        """,
    }
  })
}

test "a run of no turns ends at start" with scenarios {
  with_tool(() => {
    expect squares_by_rota(far_rota, "--max-turns 0") == CommandResult {
      exit_code: 3,
      stdout: "gave up after 0 turns: 0 seconds of cranking in 0 shifts, ending Fri 9999-01-01 00:00:00\n",
    }
  })
}

test "a card that's out of step is traced when its first turn would have begun" with scenarios {
  with_tool(() => {
    write_file("rota", week_rota)
    stopped = run_script("bell\nprint", "--rota rota --rpm 2 --trace")
    expect stopped.exit_code == 1
    expect stopped.stdout.lines()[2].starts_with("Mon 1851-05-05 08:00:00  print ")
    expect stopped.stdout.lines()[3]
      == "stopped after 2 turns: 1 minute of cranking in 1 shift, ending Sat 1851-05-03 18:00:00"
  })
}

test "a card that's drawn before until is finished in the next shift" with scenarios {
  text = "{week_rota}until 1851-05-04 03:00\n"
  with_tool(() => {
    expect squares_by_rota(text, "--columns --max-turns 100") == CommandResult {
      exit_code: 3,
      stdout: """
        Sat 1851-05-03 17:59:40  9
        V0 = 2
        V1 = 1
        gave up after 41 turns: 1 minute 22 seconds of cranking in 2 shifts, ending Mon 1851-05-05 08:00:22

        """,
    }
  })
}

test "an until that isn't after start allows no turn" with scenarios {
  until = each("1851-05-03 17:59", "1851-05-03 17:58", "0001-01-01 00:00")
  with_tool(() => {
    expect squares_by_rota("{week_rota}until {until}") == CommandResult {
      exit_code: 3,
      stdout: "gave up after 0 turns: 0 seconds of cranking in 0 shifts, ending Sat 1851-05-03 17:59:00\n",
    }
  })
}

test "a bad rota is refused before the crank turns" with scenarios {
  with_tool(() => {
    clash = "start 1851-05-01 08:00\nshift mon-sat 05:00-14:00\nshift sun 22:00-06:00\n"
    expect rota_refusal(clash) == "brass-mill: rota:3: this shift overlaps the one on line 2\n"
    expect rota_refusal("start 1851-05-01 08:00")
      == "brass-mill: rota: a \"shift\" line is missing\n"
    expect refusal("run ops vars --rota x") == "brass-mill: \"x\": no such file or folder\n"
  })
}

fn without_times(ran: CommandResult) -> CommandResult {
  lines = ran.stdout.lines().map(line => line.cut_text("  ").1 else line.cut(':').0)
  CommandResult { ..ran, stdout: lines.join("\n") }
}

test "a rota changes only the times, which never go back, and the limit" (seed: u64)
    with scenarios {
  var rng = random.new(seed)
  job = any_job(edit rng)
  (limit, days) = (rng.below(1500), rng.below(30))
  flags = if rng.below(2) == 0 { "--trace" } else { "" }

  // Each day has room for 3 * 7 + 30 turns.
  text = """
    start 1851-05-01 12:00
    shift mon-sun 23:58-00:01 rpm 7
    shift mon-sun 00:01-00:02
    until 1851-05-{(1 + days).zero_pad(2)} 12:00
    """
  with_tool(() => {
    plain = run_bytes(
      cards.punch_operations(job.deck.operations),
      cards.punch_variables(job.deck.variables),
      "{options_for(job, min(limit, days * 51))} {flags}",
    )
    write_file("rota", text)
    dated = run_command("run ops vars --rota rota {options_for(job, limit)} {flags}")
    expect without_times(dated) == without_times(plain)

    timed_lines = dated.stdout.lines().filter(line => line.contains("  "))
    expect timed_lines.map(line => line[4..23]).is_sorted()
  })
}
