// How `punch` turns a script into cards, and `list` turns them back.
import server/scenarios { CommandResult, read_file_bytes, run_command, write_file }
import ../main { punch_script, refusal, run_script, with_tool, write_chains }
import ./samples { doubling_operations, doubling_variables, invoice, seven_script }

test "a script is punched as bytes" with scenarios {
  with_tool(() => {
    punch_script("set 99 | V1\nadd | V1 keep, V1, V2\nprint 1 | V2\nbell")
    expect read_file_bytes("ops") == doubling_operations
    expect read_file_bytes("vars") == doubling_variables
  })
}

test "a lone CR ends a comment, so the cards after it are punched" with scenarios {
  with_tool(() => {
    expect run_script("# Prints 3.\rset 3 | V0  # three\rprint | V0\r\nbell\r") == CommandResult {
      stdout: """
        0d 00:00:18  3
        0d 00:00:22  bell
        finished after 11 turns: 22 seconds at 30 turns a minute

        """,
    }
  })
}

test "what list prints runs as the first deck did" with scenarios {
  with_tool(() => {
    first_run = run_script(invoice)
    expect run_script(run_command("list ops vars").stdout) == first_run
  })
}

test "punch refuses a branch that may miss its label, and changes neither file" with scenarios {
  lines = each(
    "print\nwind end\n| print V1\nend: print | V2\nhalt\n| print V3\n",
    "| test V0\nwind-if-zero end\nprint | V1\nend: print | V2\nhalt\n",
    "| print V1\nwind end\nend: print | V2\nhalt\n",
  )
  with_tool(() => {
    write_chains(doubling_operations, doubling_variables)
    write_file("script", "set 11 | V1\nset 22 | V2\n{lines}")
    message = refusal("punch script ops vars")
    expect message.starts_with("brass-mill: script:4: ") and message.contains("may miss its label")

    // With the distance that's suggested, the branch lands on `end: print | V2`.
    guess = message.words().last() else ""
    mended = lines.replace(" end\n", " end {guess}\n")
    expect run_script("set 11 | V1\nset 22 | V2\n{mended}").stdout.contains("  22\nfinished")
  })
}

test "spare cards under a branch are taken as used" with scenarios {
  text = """
    set 2 | V10
    set 3 | V20
    set 1 | V1
    row: print | V10 keep
    wind-if-nonzero row +0 | V20 keep
    | print V20, test V30 keep
    again: subtract
    | first V10, second V1 keep, result V10
    wind-if-nonzero again
    | test V10 keep
    bell
    """
  with_tool(() => {
    expect run_script(text) == CommandResult {
      stdout: """
        0d 00:00:28  2
        0d 00:00:52  3
        0d 00:01:50  bell
        finished after 55 turns: 1 minute 50 seconds at 30 turns a minute

        """,
    }
  })
}

test "a target that could mean two labels is refused, and leaves the old deck" with scenarios {
  with_tool(() => {
    punch_script(seven_script)
    write_file("twins.txt", "Top: bell\nTOP: bell\nwind top\n")
    expect refusal("punch twins.txt ops vars")
      .starts_with(`brass-mill: twins.txt:3: "top" could mean the label "Top" or "TOP"`)
  })
}

test "a stray colon is refused, and leaves the old deck" with scenarios {
  with_tool(() => {
    punch_script(seven_script)
    write_file("stray.txt", "set 1 | V0\nprint | V0\nHalt:  # done\nbell\n")
    expect refusal("punch stray.txt ops vars")
      == "brass-mill: stray.txt:3: \"Halt\" is a label that no branch goes to. If it's meant as an operation, remove the stray colon\n"

    write_file("labels.txt", "print: print | V0\nwind HALT\nbell\nhalt:\n")
    expect run_command("punch labels.txt ops vars") == CommandResult {}
  })
}
