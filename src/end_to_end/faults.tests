// Chains that are refused before a run, and the faults that stop one.
import server/scenarios { CommandResult }
import ../main { punch_script, refusal, run_bytes, run_script, with_tool, write_chains }
import ./samples { doubling_operations, doubling_variables, sharing_script }

test "bad input is refused before the crank turns" with scenarios {
  with_tool(() => {
    write_chains(doubling_operations[..35], doubling_variables)
    expect refusal("run ops vars") == "brass-mill: ops: operation card 4 is cut short\n"

    write_chains(doubling_operations, doubling_operations)
    expect refusal("run ops vars") == "brass-mill: vars: variable card 1 has an unknown code\n"
    expect refusal("run ops x") == "brass-mill: \"x\": no such file or folder\n"
  })
}

test "chains that are given in the wrong order are refused" with scenarios {
  with_tool(() => {
    punch_script(sharing_script)
    expect refusal("run vars ops") == "brass-mill: vars: operation card 1 has an unknown code\n"
  })
}

test "chains that are out of step stop the engine, which names both cards" with scenarios {
  with_tool(() => {
    expect run_bytes(doubling_operations, doubling_variables[..6] + doubling_variables[9..])
      == CommandResult {
        exit_code: 1,
        stdout: "stopped after 2 turns: 4 seconds at 30 turns a minute\n",
        stderr: "brass-mill: out of step: operation card 2 (add) needs a \"second\" card, but met variable card 3 (result V2)\n",
      }

    expect run_bytes(doubling_operations, doubling_variables[..12]).stderr
      == "brass-mill: out of step: operation card 3 (print 1) needs a \"print\" card, but met variable card 5 (end of chain)\n"
    expect run_bytes(doubling_operations[..9], doubling_variables).stderr
      == "brass-mill: out of step: operation card 2 (end of chain) came before variable card 2 (first V1 keep)\n"
  })
}

test "a run that falls out of step still shows its answers and columns" with scenarios {
  with_tool(() => {
    expect run_script(sharing_script, "--set V0=14 --set V1=7 --columns") == CommandResult {
      exit_code: 1,
      stdout: "0d 00:00:36  2.00\nV1 = 7\nstopped after 30 turns: 1 minute at 30 turns a minute\n",
      stderr: "brass-mill: out of step: operation card 5 (print) needs a \"print\" card, but met variable card 10 (first V9)\n",
    }
  })
}

test "the other faults name their card" with scenarios {
  with_tool(() => {
    expect run_script("set 999999999999999999 | V0\nadd | V0 keep, V0, V0").stderr
      == "brass-mill: overflow: operation card 2 (add) of 999999999999999999 and 999999999999999999 needs more than 18 wheels\n"
    expect run_script("set 7 | V0\ndivide | V0 keep, V1, V2").stderr
      == "brass-mill: division by zero: operation card 2 (divide) of 7 and 0\n"
    expect run_script("wind +0 -1").stderr
      == "brass-mill: operation card 1 (wind +0 -1) would wind the variable chain past one of its ends\n"
  })
}

test "a card that jams is charged for its reads, and writes nothing" with scenarios {
  last_line = "stopped after 5 turns: 10 seconds at 30 turns a minute\n"
  large = 10_000_000_000_000_000
  with_tool(() => {
    expect run_script(sharing_script, "--set V0=5 --set V1=0 --columns") == CommandResult {
      exit_code: 1,
      stdout: "V0 = 5\n{last_line}",
      stderr: "brass-mill: division by zero: operation card 1 (divide 2) of 5 and 0\n",
    }

    expect run_script(sharing_script, "--set V0={large} --set V1=1 --columns") == CommandResult {
      exit_code: 1,
      stdout: "V0 = {large}\nV1 = 1\n{last_line}",
      stderr: "brass-mill: overflow: operation card 1 (divide 2) of {large} and 1 needs more than 18 wheels\n",
    }
  })
}
