// The fast way through a run. It takes the engine as far as it safely can, and prints what the
// engine would have on the way. Whatever ends the run is left for the engine to meet.
import ./cards { Deck }
import ./engine { Engine, TurnLimit }
import ./plan { Plan, Position }
import ./printer { Printer, flush }
import ./report { Pace }
import ./stretch { State, Stretch }

// These change how fast a run is, and never what it does.
pub data Tuning {
  room: Size = 1 << 15,  // The steps in a plan.
  stretch_cards: Int = 1 << 18,
}

pub fn run(
  edit machine: Engine,
  deck: Deck,
  limit: TurnLimit,
  pace: Pace,
  tuning: Tuning = Tuning {},
) {
  position = Position { operations: machine.operation_at, variables: machine.variable_at }
  plan = Plan(deck, position, tuning.room)
  var progress = Progress { state: State(machine), turns: machine.turns, printer: Printer(pace) }
  while not progress.state.has_left(plan) {
    if not progress.accept(progress.state.stretch(plan, tuning.stretch_cards), limit) { break }
  }

  machine = progress.state.engine(plan, progress.turns)
}

// How much of the run is settled and printed.
type Progress { state: State, turns: Int, printer: Printer }

// Returns false if the stretch jammed, or might have drawn a card at the limit.
fn Progress.accept(edit self, next: Stretch?, limit: TurnLimit) -> Bool {
  stretch = next else return false
  if @turns + stretch.turns > limit { return false }

  @printer.print(@turns, stretch.entries)
  flush()
  @state = stretch.end
  @turns += stretch.turns
  true
}
