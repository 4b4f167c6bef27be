// The fast way through a run. It takes the engine as far as it safely can, and prints what the
// engine would have on the way. Whatever ends the run is left for the engine to meet.
import cores
import ./cards { Deck }
import ./engine { Engine, TurnLimit }
import ./plan { Plan, Position }
import ./printer { Entry, Printer, flush }
import ./report { Pace }
import ./stretch { State, Stretch }

// These change how fast a run is, and never what it does.
pub data Tuning {
  room: Size = 1 << 15,  // The steps in a plan.
  stretch_cards: Int = 1 << 18,
  threads_after: Int? = 4,  // A run of fewer stretches than this is quicker on one core.
}

pub fn Tuning.for_this_computer() -> Tuning {
  if cores.count() > 1 { Tuning {} } else { Tuning { threads_after: none } }
}

pub fn run(edit machine: Engine, deck: Deck, limit: TurnLimit, pace: Pace, tuning: Tuning) {
  position = Position { operations: machine.operation_at, variables: machine.variable_at }
  plan = Plan(deck, position, tuning.room)
  var progress = Progress { state: State(machine), turns: machine.turns, printer: Printer(pace) }
  with Spares = SpareLists {} {
    var stretches = 0
    while not progress.state.has_left(plan) {
      if stretches == tuning.threads_after {
        progress = on_all_cores(progress, plan, limit, tuning.stretch_cards)
        break
      }

      next = progress.state.stretch(plan, tuning.stretch_cards, Spares.borrow())
      if not progress.accept(next, limit) { break }
      stretches += 1
    }
  }

  machine = progress.state.engine(plan, progress.turns)
}

// The numbers never depend on the turns. So one core scouts ahead for where each stretch starts,
// and the others go over the stretches again to count their turns.
fn on_all_cores(take start: Progress, plan: Plan, limit: TurnLimit, cards: Int) -> Progress {
  (end, _) = cores.fold_stream(
    copy start.state,
    (edit scout) => next_start(edit scout, plan, cards),
    :in_order,
    start,
    (take state) => state.stretch(plan, cards, Spares.borrow()),
    (edit progress, take next) => {
      if not progress.accept(next, limit) { fail Stopped { progress } }
    },
  ) catch Stopped(stopped) {
    return stopped.progress
  }

  end
}

type Stopped { progress: Progress }

fn next_start(edit scout: State, plan: Plan, cards: Int) -> State? {
  if scout.has_left(plan) { return none }
  start = copy scout
  if scout.scout(plan, cards) { start } else { none }
}

// How much of the run is settled and printed.
type Progress { state: State, turns: Int, printer: Printer }

// Returns false if the stretch jammed, or might have drawn a card at the limit.
fn Progress.accept(edit self, take next: Stretch?, limit: TurnLimit) -> Bool {
  stretch = take next else return false
  if @turns + stretch.turns > limit { return false }

  @printer.print(@turns, stretch.entries)
  flush()
  @state = stretch.end
  @turns += stretch.turns
  Spares.give_back(take stretch.entries)
  true
}

// Lists of entries are used again, or each core's allocator would keep megabytes of freed ones.
type SpareLists { lists: List<List<Entry>> = [] }
locked port Spares = SpareLists { borrow, give_back }

fn SpareLists.borrow(edit self) -> List<Entry> { @lists.pop() else [] }
fn SpareLists.give_back(edit self, take list: List<Entry>) { @lists.push(list) }
