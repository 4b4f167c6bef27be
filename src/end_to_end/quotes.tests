// Whatever a message quotes from a script or a rota is found in that file.
import random
import server/scenarios { run_command, write_file }
import ../draws
import ../main { refusal, rota_refusal, squares_by_rota, with_tool }

test "a message quotes a rota's line or an operation with its spaces and tabs" with scenarios {
  gap = each("   ", "\t", " \t ")
  with_tool(() => {
    shift = "Shift{gap}Mon-Sat     08:00 - 18:00"
    expect rota_refusal("Start   1851-05-01  08:00\n  {shift}{gap}# days\n")
      .starts_with("brass-mill: rota:2: \"{shift}\" isn't like ")

    write_file("script", "{each("", "top:")}{gap}Set{gap}1 000{gap}{each("| V0", "# many", "")}")
    expect refusal("punch script ops vars")
      == "brass-mill: script:1: \"Set{gap}1 000\" isn't an operation\n"
  })
}

table Gap | text: Str {
  space   | " "
  spaces  | "   "
  tab     | "\t"
  mixed   | " \t "
}

// Writes good lines with drawn gaps and capitals, and with some of their words dropped or doubled.
fn mistyped(lines: [Str], edit rng: random.Rng) -> Text {
  var text = ""
  for line in lines {
    for word in line.words() {
      for _ in 0..if rng.below(8) == 0 { 2 * rng.below(2) } else { 1 } {
        text.add("{Gap.all[rng.below(Gap.all.size)].text}{word}")
      }
    }

    text.add("\n")
  }

  draws.any_capitals(edit rng, text)
}

fn quotes_in(message: Str) -> List<Str> {
  pieces = message.split('"').list()
  List.filled_by(pieces.size / 2, at => pieces[2 * at + 1])
}

test "whatever a message quotes from a script is found in it" (seed: u64) with scenarios {
  var rng = random.new(seed)
  lines = [
    "top : set 3 | set V0 # three",
    "divide 2 | first V0 keep , V1 , V2",
    "wind-if-zero top +0 | V2",
  ]
  text = mistyped(lines, edit rng)
  with_tool(() => {
    write_file("script", text)
    for quote in quotes_in(run_command("punch script ops vars").stderr) {
      expect text.contains(quote)
    }
  })
}

test "whatever a message quotes from a rota is found in it" (seed: u64) with scenarios {
  var rng = random.new(seed)
  lines = [
    "start 1851-05-01 08:00 # a Thursday",
    "shift fri 22:00-06:00 rpm 20",
    "closed 1851-06-09",
    "until 1851-10-11 17:00",
  ]
  text = mistyped(lines, edit rng)
  with_tool(() => {
    // An example after "isn't like", and the name of a missing line, are the program's own words.
    message = squares_by_rota(text).stderr.cut_text("isn't like").0
    if message.ends_with(" missing\n") { return }
    for quote in quotes_in(message) { expect text.contains(quote) }
  })
}
