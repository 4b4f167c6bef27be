// The command line. This is the only module that reads or writes files.
part replacing

import cli
import io
import system
import ./cards { Column, Damage, Deck }
import ./crank { Ending, crank }
import ./diary { Diary }
import ./engine { Chain, Engine, Fault, TurnLimit }
import ./listing
import ./mill { Number }
import ./notation
import ./printer { flush }
import ./report
import ./rota { Incomplete, Pace }
import ./script
import ./store { Store }
import ./text_file { Mistake }
import ./timing { Timing }

// Emulates a crank-driven calculating engine that's run by two chains of punched cards.
type Command =
  // crank the engine
  | run(operations: cli.File, variables: cli.File, RunOptions)
  // make both chains from a script
  | punch(script: cli.File, operations: cli.File, variables: cli.File)
  // print both chains as a script
  | list(operations: cli.File, variables: cli.File)

data RunOptions {
  presets: List<Preset>,  // set a column by hand before the run
  rpm: Pace = 30,         // turns of the crank in a minute
  rota: cli.File?,        // crank only in this file's shifts, and date each line
  max_turns: TurnLimit?,  // draw no more cards after this many turns
  trace: Bool,            // print each card as it's drawn
  columns: Bool,          // print the columns that aren't at zero when the engine stops
}

data Preset { column: Column, number: Number }

Preset is Shown {
  fn text(self) -> Text { "V{@column}={@number}" }
}

Preset is FromText {
  misfit = "must be like V7=-12, with a column up to V999 and at most 18 digits"

  fn read(text: Str) -> Preset? {
    (name, value) = text.cut('=')
    Preset { column: try notation.parse_column(name), number: try notation.parse_number(try value) }
  }
}

Command is cli.Cli
RunOptions is cli.Cli { presets as "--set COLUMN=N", rota as "--rota FILE" }

const bad_file_exit_code = 2

// What's wrong with a file that the user gave.
type BadFile { message: Text }

fn main() -> u8 {
  command = cli.read<Command>("brass-mill") catch e { return cli.report(e) }
  if count_rotas() > 1 {
    return cli.report(cli.invalid("brass-mill", "--rota can be given only once"))
  }

  perform(command) catch e {
    match e {
      BadFile(bad) => complain(bad.message)
      io.Error(error) => complain("{error}")
    }

    bad_file_exit_code
  }
}

// Counts the times that `--rota` was given, which cli can't tell us. It keeps only the last value
// of a repeated option, and if `rota` were a List, the help would say that it may be repeated.
//
// Before a "--", any argument that's spelt like the option is one, since cli has refused such a
// word as another option's value. After a "--", it's the name of a file.
fn count_rotas() -> Int {
  arguments = Env.args()
  options = arguments[..arguments.find_where(argument => argument == "--") else arguments.size]
  options.count(option => option.cut('=').0 == "--rota")
}

fn complain(message: Str) { Log.line("brass-mill: {system.unquoted_line(message)}") }

fn perform(command: Command) -> u8 {
  // No command gives its exit code until its last line has been flushed without a failure.
  claim after Console.print(_) returned _ {
    if succeeds { flush returned _ }
  }

  exit_code: u8 = match command {
    :run(operations, variables, options) => run(read_deck(operations, variables), options).exit_code
    :punch(source, operations, variables) => {
      punch(source, operations, variables)
      0
    }
    :list(operations, variables) => {
      listing.each_line(read_deck(operations, variables), line => Console.print(line))
      0
    }
  }

  flush()
  exit_code
}

fn punch(source: cli.File, operations: cli.File, variables: cli.File) {
  deck = script.parse(io.read_text(source.path())) catch Mistake(mistake) {
    fail mistaken(source, mistake)
  }

  replace_deck(deck, source, operations, variables)
}

fn read_deck(operations: cli.File, variables: cli.File) -> Deck {
  Deck {
    operations: cards.read_operations(io.read(operations.path())) catch Damage(damage) {
      fail damaged(operations, :operations, damage)
    },
    variables: cards.read_variables(io.read(variables.path())) catch Damage(damage) {
      fail damaged(variables, :variables, damage)
    },
  }
}

fn damaged(file: cli.File, chain: Chain, damage: Damage) -> BadFile {
  card = "{report.chain_word(chain)} card {damage.card_number}"
  BadFile { message: "{file.text()}: {card} {damage.flaw.message}" }
}

fn mistaken(file: cli.File, mistake: Mistake) -> BadFile {
  BadFile { message: "{file.text()}:{mistake.line_number}: {mistake.message}" }
}

fn read_timing(options: RunOptions) -> Timing {
  file = options.rota else return :nonstop(options.rpm)
  text = io.read_text(file.path())
  parsed = rota.parse(text, options.rpm) catch e {
    fail match e {
      Mistake(mistake) => mistaken(file, mistake)
      Incomplete(incomplete) => BadFile { message: "{file.text()}: {incomplete.message}" }
    }
  }

  :by_rota(Frozen.of(Diary(parsed)))
}

fn run(deck: Deck, options: RunOptions) -> Ending {
  timing = read_timing(options)
  var store = Store()
  for preset in options.presets { _ = store.write(preset.column, preset.number) }

  var machine = Engine(store)
  ending = crank(edit machine, deck, timing, options.max_turns, options.trace) catch Fault(fault) {
    flush()
    complain(report.fault_text(fault, machine, deck))
    Ending.fault
  }

  if options.columns {
    for column, number in machine.store.columns {
      if number != 0 { Console.print("V{column} = {number}") }
    }
  }

  Console.print("{ending.words} after {timing.summary(machine.turns)}")
  ending
}
