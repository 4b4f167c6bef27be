// What a run prints, on small decks, on the samples in decks/, and against the slow model.
import random
import server/scenarios { CommandResult, run_command, start_command }
import ../cards
import ../main { run_bytes, run_script, with_tool, write_chains }
import ../model
import ../report
import ../script
import ./samples {
  any_job, doubling_operations, doubling_variables, invoice, options_for, sharing_script, squares,
}

const slipped: [u8] = embed "../../decks/slipped.txt"
const pi: [u8] = embed "../../decks/pi.txt"
const primes: [u8] = embed "../../decks/primes.txt"
const roots: [u8] = embed "../../decks/roots.txt"

test "a run prints its answers, its bells and its time" with scenarios {
  with_tool(() => {
    expect run_bytes(doubling_operations, doubling_variables) == CommandResult {
      stdout: """
        0d 00:00:34  19.8
        0d 00:00:38  bell
        finished after 19 turns: 38 seconds at 30 turns a minute

        """,
    }

    expect run_command("run ops vars --rpm 1").stdout.ends_with("19 minutes at 1 turn a minute\n")
    expect run_bytes([], []).stdout == "finished after 0 turns: 0 seconds at 30 turns a minute\n"
  })
}

test "a halt finishes a run, though a variable card is left" with scenarios {
  with_tool(() => {
    expect run_script(sharing_script, "--set V0=-23 --set V1=7 --columns") == CommandResult {
      stdout: """
        0d 00:01:16  -3.28
        0d 00:01:58  -2
        V1 = 7
        V3 = -2
        finished after 60 turns: 2 minutes at 30 turns a minute

        """,
    }
  })
}

test "a deck that never halts ends at the turn limit" with scenarios {
  with_tool(() => {
    expect run_bytes(['@', 255, 255, 255, 255, 0, 0, 0, 0], [], "--max-turns 5") == CommandResult {
      exit_code: 3,
      stdout: "gave up after 6 turns: 12 seconds at 30 turns a minute\n",
    }

    expect run_bytes(doubling_operations, doubling_variables, "--max-turns 19").exit_code == 0
  })
}

test "a trace shows each card that's drawn, and changes nothing else" with scenarios {
  with_tool(() => {
    plain = run_script(squares)
    lines = run_command("run ops vars --trace").stdout.lines().map(line => "{line}\n")
    expect lines.filter(line => not line.contains("#")).join("") == plain.stdout
    expect lines.count(line => line.contains("#")) == 15
    expect lines[2]
      == "0d 00:00:08  multiply                 | first V0 keep, second V0 keep, result V2      # 3 | 3-5\n"
    expect run_command("run ops vars --trace --max-turns 4").stdout.count("#") == 2
  })
}

test "a reader that goes away ends the tool with 141" with scenarios {
  with_tool(() => {
    write_chains(doubling_operations, doubling_variables)
    process = start_command("run ops vars")
    process.close_output()
    expect process.wait_for_exit(1m) == 141
  })
}

test "the sample decks" with scenarios {
  with_tool(() => {
    // The turns were counted by hand: 4 to set up, passes of 37, 36 and 23, and 2 for the bell.
    expect run_script(squares).stdout == """
      0d 00:00:40  9
      0d 00:01:52  4
      0d 00:03:02  1
      0d 00:03:24  bell
      finished after 102 turns: 3 minutes 24 seconds at 30 turns a minute

      """
    expect run_script(slipped).stderr
      == "brass-mill: out of step: operation card 3 (multiply) needs a \"first\" card, but met variable card 4 (second V0 keep)\n"

    // Cutting each term short leaves the sum 44 below pi's true ...79323.
    expect run_script(pi).stdout.contains("  3.14159265358979279\n")
    expect run_script(invoice).stdout.contains("  67.25\n")
  })
}

test "days of cranking count the primes below 1,000" with scenarios {
  with_tool(() => {
    expect run_script(primes, "--set V0=1000").stdout
      .starts_with("4d 13:04:22  168\n4d 13:04:36  997\n")
  })
}

test "a table of square roots has 9 places" with scenarios {
  with_tool(() => {
    expect run_script(roots, "--set V0=3").stdout
      .starts_with("0d 00:03:58  1.000000000\n0d 00:39:06  1.414213562\n0d 01:27:22  1.732050807\n")
  })
}

// What the command has to print for a run of the model, with `--columns`.
fn expected_output(outcome: model.Outcome) -> Text {
  var text = ""
  for entry in outcome.log {
    line = entry.places.map(places => report.decimal(entry.number, places)) else "bell"
    text.add("{report.clock(entry.turns, 30)}  {line}\n")
  }

  for column, number in outcome.columns {
    if number != 0 { text.add("V{column} = {number}\n") }
  }

  "{text}{expected_ending(outcome.end).0} after {report.cranking(outcome.turns, 30)}\n"
}

table expected_ending(end: Str) -> (Text, Int) {
  "finished" => ("finished", 0)
  "paused"   => ("gave up", 3)
  else       => ("stopped", 1)
}

test "a run prints what the model does, with or without a trace" (seed: u64) with scenarios {
  var rng = random.new(seed)
  job = any_job(edit rng)
  limit = rng.below(1500)
  options = options_for(job, limit)
  outcome = model.by_model(job.deck, job.columns, limit)
  with_tool(() => {
    operations = cards.punch_operations(job.deck.operations)
    plain = run_bytes(operations, cards.punch_variables(job.deck.variables), options)
    expect plain.stdout == expected_output(outcome)
    expect plain.exit_code == expected_ending(outcome.end).1

    traced = run_command("run ops vars --trace {options}")
    lines = traced.stdout.lines().filter(line => not line.contains("#"))
    expect CommandResult { ..traced, stdout: "{lines.join("\n")}\n" } == plain
  })
}

test "a run of 20 million turns prints what the model does" with scenarios {
  text = """
    top: add | V0, V1 keep, V0
    wind bottom
    {"add | V2, V3, V4\n".repeat(1000)}
    bottom: print 2 | V0 keep
    wind top
    """
  outcome = model.by_model(script.parse(text), [0, 77], 20_000_000)
  with_tool(() => {
    expect run_script(text, "--set V1=77 --max-turns 20000000 --columns").stdout
      == expected_output(outcome)
  })
}
