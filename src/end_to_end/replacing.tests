// Which files `punch` replaces, and what it leaves if it's stopped.
import file_details
import io
import server/scenarios { CommandResult, read_file, read_file_bytes, run_command, write_file }
import ../cards { Deck, Operation, Variable }
import ../engine { Chain }
import ../listing { listed }
import ../main { late_refusal, piece_size, punch_script, refusal, run_script, with_tool }
import ./samples { seven_script }

const stopped_line = "This deck was only half punched. Punch it again.\n"
const cardless_script = "# Nothing yet.\n\nstart:\n"

// The operations of either are in step with the variables of the other, and give a third answer.
const old_script = "set 6 | V0\nset 2 | V1\nadd | V0 keep, V0, V2\nprint | V2"
const new_script = "set 7 | V0\nset 3 | V1\nmultiply | V0, V1, V2\nprint | V2"

test "punch writes nothing for a script with a mistake, and never over the script" with scenarios {
  with_tool(() => {
    write_file("script", "bell\nwhistle")
    expect refusal("punch script ops vars")
      == "brass-mill: script:2: \"whistle\" isn't an operation\n"

    write_file("script", "bell")
    expect refusal("punch script script vars").contains("three different files")
    expect refusal("punch script ops ./script").contains("three different files")
    expect late_refusal("punch script ops ./ops").contains("three different files")
    expect read_file("script") == "bell"
    expect refusal("punch script ops missing/vars")
      == "brass-mill: \"missing/vars\": no such file or folder\n"
  })
}

test "punch *.txt writes no cards over the other scripts" with scenarios {
  with_tool(() => {
    write_file("a.txt", "set 1 | V0\nprint | V0\n")
    write_file("b.txt", seven_script)
    write_file("c.txt", "bell\n")
    expect refusal("punch a.txt b.txt c.txt")
      == "brass-mill: b.txt: this file isn't a chain of operation cards. Remove it first if it's really to be replaced\n"
    expect refusal("punch a.txt new c.txt")
      == "brass-mill: c.txt: this file isn't a chain of variable cards. Remove it first if it's really to be replaced\n"
  })
}

test "a punch with its files in the wrong order spares the script" with scenarios {
  with_tool(() => {
    // This branch's code is #, so its chain reads as a script with just a comment.
    punch_script("wind-if-nonzero end | V0\nbell\nend:")
    expect refusal("punch ops vars script").starts_with("brass-mill: vars: this file isn't ")
  })
}

test "a stopped punch's line isn't replaced if it comes after cards" with scenarios {
  with_tool(() => {
    write_file("script", seven_script)
    write_file("vars", concat(["a\u{0}\u{0}".repeat(piece_size / 3), stopped_line]))
    expect refusal("punch script ops vars").starts_with("brass-mill: vars: this file isn't ")
  })
}

test "a script with no cards doesn't wipe a deck" with scenarios {
  text = each(cardless_script, "")
  with_tool(() => {
    punch_script(seven_script)
    write_file("none.txt", text)
    expect refusal("punch none.txt ops vars")
      == "brass-mill: none.txt: this script has no cards. Remove the old chains first if they're really to be emptied\n"
    expect run_command("run ops vars") == CommandResult {
      stdout: """
        0d 00:00:18  7
        0d 00:00:22  bell
        finished after 11 turns: 22 seconds at 30 turns a minute

        """,
    }
  })
}

test "a script with no cards is refused even over a stopped punch's line" with scenarios {
  with_tool(() => {
    write_file("none.txt", "# Nothing yet.\n")
    write_file("half.ops", stopped_line)
    expect refusal("punch none.txt half.ops new.vars").contains("no cards")
  })
}

test "a script with no cards is punched to new or empty files" with scenarios {
  with_tool(() => {
    write_file("none.txt", cardless_script)
    for files in ["ops vars", "ops vars", "ops /dev/null"] {
      expect run_command("punch none.txt {files}") == CommandResult {}
      expect read_file("ops") == "" and read_file("vars") == ""
    }
  })
}

test "punch reports a mistake, then a file named twice, then a file that it must spare, then no cards"
    with scenarios {
  with_tool(() => {
    punch_script(seven_script)
    write_file("bad.txt", "7:")
    write_file("none.txt", cardless_script)
    expect refusal("punch bad.txt script script").contains("can't be a label")
    expect refusal("punch none.txt script script").contains("three different files")
    expect refusal("punch none.txt script none.txt").contains("three different files")
    expect refusal("punch none.txt ops script").contains("script: this file isn't")
    expect refusal("punch none.txt ops new").contains("no cards")
  })
}

test "a punch to a name that can't be a file leaves the old deck as it was" with scenarios {
  name = each("missing/chain", ".", "ops/", "vars/", "new/", "script/chain")
  outputs = each("ops {name}", "{name} vars")
  with_tool(() => {
    old_run = run_script(old_script)
    write_file("script", new_script)
    _ = refusal("punch script {outputs}")
    expect run_command("run ops vars") == old_run
  })
}

test "whatever stops a punch, its chains run as the old deck, the new, or not at all"
    with scenarios {
  with_tool(() => {
    new_run = run_script(new_script)
    old_run = run_script(old_script)
    write_file("script", new_script)
    punched = simulate(() => run_command("punch script ops vars"))

    left = run_command("run ops vars")
    is_refused = left.exit_code == 2 and left.stdout == ""
    expect left == new_run or (punched.exit_code != 0 and (left == old_run or is_refused))
    expect run_script(new_script) == new_run
  })
}

test "what a punch leaves, given two names for one new file, can be punched over" with scenarios {
  files = each("left vars", "ops left")
  with_tool(() => {
    write_file("script", seven_script)
    expect late_refusal("punch script left ./left").contains("three different files")
    expect read_file("left") == stopped_line
    expect run_command("punch script {files}") == CommandResult {}
  })
}

type Piece =
  | operations(List<Operation>)
  | variables(List<Variable>)
  | stopped_line
  | script
  | byte(u8)

// What a chain's name leads to before a punch. With no first piece, it's missing.
data OldFile { first: Piece?, second: Piece?, is_linked: Bool }

fn Piece.bytes(self) -> List<u8> {
  match self {
    :operations(chain) => cards.punch_operations(chain)
    :variables(chain) => cards.punch_variables(chain)
    :stopped_line => copy stopped_line.bytes
    :script => copy seven_script.bytes
    :byte(byte) => [byte]
  }
}

// Returns the name of the file itself, which is another if `name` is a link.
fn OldFile.put_at(self, name: Str) -> Text {
  real_name = if @is_linked { "real-{name}" } else { "{name}" }
  if @is_linked {
    scenarios.main_host().run_function(() => {
      file_details.make_symlink_below(io.Folder.open_to_edit("."), name, real_name)
    })
  }

  if @first is some(piece) {
    write_file(real_name, piece.bytes() + (@second?.bytes() else []))
  }

  real_name
}

// Whether a file holds something that isn't this chain's cards, as `list` judges them.
fn must_be_spared(name: Str, chain: Chain) -> Bool {
  held = read_file_bytes(name) else return false
  write_file("empty", "")
  files = if chain == :operations { "{name} empty" } else { "empty {name}" }
  held != stopped_line.bytes and run_command("list {files}").exit_code != 0
}

test "punch replaces only its chain's cards or a stopped punch's line, and never with no cards" (
  old_operations: OldFile,
  old_variables: OldFile,
  operation: Operation?,
  variable: Variable?,
) with scenarios {
  var deck = Deck { operations: [], variables: [] }
  if operation is some(card) { deck.operations.push(card) }
  if variable is some(card) { deck.variables.push(card) }
  with_tool(() => {
    (operations, variables) = (old_operations.put_at("ops"), old_variables.put_at("vars"))
    held = (read_file_bytes(operations) else []) + (read_file_bytes(variables) else [])
    write_file("script", cardless_script + listed(deck))
    command = "punch script ops vars"
    if must_be_spared(operations, :operations) {
      expect refusal(command).starts_with("brass-mill: ops: this file isn't ")
    } else if must_be_spared(variables, :variables) {
      expect refusal(command).starts_with("brass-mill: vars: this file isn't ")
    } else if operation is none and variable is none and not held.is_empty() {
      expect refusal(command).contains("no cards")
    } else {
      expect run_command(command) == CommandResult {}
      expect read_file_bytes(operations) == cards.punch_operations(deck.operations)
      expect read_file_bytes(variables) == cards.punch_variables(deck.variables)
    }
  })
}
