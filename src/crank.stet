// A run's loop, which passes the run between the express and the plain engine.
import ./cards { Deck }
import ./engine { Engine, TurnLimit }
import ./express
import ./listing
import ./mill
import ./printer { Entry, Printer, flush }
import ./timing { Timing }

pub table Ending | words: Str | exit_code: u8 {
  finished       | "finished" | 0
  fault          | "stopped"  | 1
  turn_limit     | "gave up"  | 3
}

// Output is flushed this often, so that an engine that never halts still shows its answers.
const turns_between_flushes = 1 << 20

// If a run goes on after the express has left off, the engine cranks for this many turns before the
// express is tried again. Each rest is longer, so a deck that it doesn't suit loses little.
const first_express_rest = 1 << 24

// Prints each answer and bell as it comes, until the engine stops.
pub fn crank(
  edit machine: Engine,
  deck: Deck,
  timing: Timing,
  max_turns: TurnLimit?,
  is_traced: Bool,
) -> Ending {
  limit = min(max_turns else mill.max_number, timing.turn_limit())
  var printer = Printer(timing), flush_at = turns_between_flushes
  var express_at = 0, rest = first_express_rest
  loop {
    if not is_traced and machine.turns >= express_at {
      _ = express.run(edit machine, deck, limit, timing, express.Tuning.for_this_computer())
      express_at = machine.turns + rest
      rest *= 4
    }

    if machine.turns >= flush_at {
      flush()
      flush_at = machine.turns + turns_between_flushes
    }

    if is_traced and machine.turns < limit and machine.operation_at < deck.operations.size {
      line = listing.line(deck, machine.operation_at, machine.variable_at)
      Console.print("{timing.drawn_at(machine.turns)}  {line}")
    }

    // Every card takes a turn or more, so a pause after one turn comes after a single card.
    pause_at = if is_traced { machine.turns + 1 } else { flush_at }
    match machine.run(deck, min(pause_at, limit)) {
      :answer(number, places) => printer.print(0, [Entry { turns: machine.turns, number, places }])
      :bell => printer.print(0, [Entry { turns: machine.turns }])
      :finished => return :finished
      :paused => if machine.turns >= limit { return :turn_limit }
    }
  }
}
