// The fast way through a run. It takes the engine as far as it safely can, and prints what the
// engine would have on the way. Whatever ends the run is left for the engine to meet.
import cores
import ./cards { Deck, Position }
import ./engine { Engine, TurnLimit }
import ./plan { Plan }
import ./printer { Entry, Printer, flush }
import ./rules { Line, Machine, delayed }
import ./stretch { State, Stretch, lanes_are_right, lines_of }
import ./timing { Timing }

// These change how fast a run is, and never what it does.
pub data Tuning {
  room: Size = 1 << 15,  // The steps in a plan.
  stretch_cards: Int = 1 << 18,
  threads_after: Int? = 4,  // A run of fewer stretches than this is quicker on one core.
}

pub fn Tuning.for_this_computer() -> Tuning {
  if cores.count() > 1 { Tuning {} } else { Tuning { threads_after: none } }
}

// Returns the lines that it printed, for its claim to name.
pub fn run(
  edit machine: Engine,
  deck: Deck,
  limit: TurnLimit,
  timing: Timing,
  tuning: Tuning,
) -> ProofOnly<List<Line>> {
  spec origin = (old machine).machine()

  // On any number of cores, it prints what drawing one card at a time would, and leaves the engine
  // just as that would. It draws no card at the limit.
  claim if succeeds and plan_for(old machine, deck, tuning) returns made and lanes_are_right(made) {
    origin.leads_to(deck, Machine { ..machine.machine(), lines: result })
  }

  claim machine.turns <= max(limit, origin.turns)
  claim never uses Stdout except [Progress.print]

  plan = plan_for(machine, deck, tuning)
  var progress = Progress { state: State(machine), turns: machine.turns, printer: Printer(timing) }
  prove progress.state.machine(plan).columns == origin.columns
  with Spares = SpareLists {}, Brake = BrakeLever {} {
    var stretches = 0
    while not progress.has_stopped and not progress.state.has_left(plan) {
      // This is the claim above, for as far as the run has got.
      invariant progress.is_right(plan, origin, limit)

      if stretches == tuning.threads_after {
        progress = on_all_cores(progress, plan, limit, tuning.stretch_cards, proof_only(origin))
        break
      }

      next = progress.state.stretch(plan, tuning.stretch_cards, Spares.borrow())
      progress.accept(next, limit, plan, proof_only(origin))
      stretches += 1
    }
  }

  machine = progress.state.engine(plan, progress.turns)
  progress.printed
}

fn plan_for(machine: Engine, deck: Deck, tuning: Tuning) -> Plan {
  position = Position { operations: machine.operation_at, variables: machine.variable_at }
  Plan(deck, position, tuning.room)
}

// The numbers never depend on the turns. So one core scouts ahead for where each stretch starts,
// and the others go over the stretches again to count their turns.
fn on_all_cores(
  take start: Progress,
  plan: Plan,
  limit: TurnLimit,
  cards: Int,
  origin: ProofOnly<Machine>,
) -> Progress {
  proved require start.is_right(plan, origin, limit)
  claim if succeeds { result.is_right(plan, origin, limit) }

  (end, _) = cores.fold_stream(
    copy start.state,
    (edit scout) => if Brake.is_on() { none } else { next_start(edit scout, plan, cards) },
    :in_order,
    start,
    (take state) => state.stretch(plan, cards, Spares.borrow()),
    (edit progress, take next) => {
      progress.accept(next, limit, plan, origin)
      if progress.has_stopped { Brake.pull() }
    },
  )

  end
}

fn next_start(edit scout: State, plan: Plan, cards: Int) -> State? {
  if scout.has_left(plan) { return none }
  start = copy scout
  if scout.scout(plan, cards) { start } else { none }
}

// How much of the run is settled and printed.
type Progress {
  state: State,
  turns: Int,
  printer: Printer,
  has_stopped: Bool = false,
  printed: ProofOnly<List<Line>> = proof_only([]),
}

// The lines so far, their times, the turns and the columns are all those of the rules.
spec fn Progress.is_right(self, plan: Plan, origin: Machine, limit: Int) -> Bool {
  opaque

  now = Machine { ..@state.machine(plan), turns: @turns, lines: @printed }
  @state.is_between_stretches(plan)
    and @turns <= max(limit, origin.turns)
    and if lanes_are_right(plan) { origin.leads_to(plan.deck, now) }
}

// Stops for good if the stretch jammed, or might have drawn a card at the limit.
fn Progress.accept(
  edit self,
  take next: Stretch?,
  limit: TurnLimit,
  plan: Plan,
  origin: ProofOnly<Machine>,
) {
  claim if succeeds
      and (old self).is_right(plan, origin, limit)
      and (if old next is some(made) { made.is_right(plan) }) {
    @is_right(plan, origin, limit)
  }

  if @has_stopped { return }
  if take next is some(stretch) and @turns + stretch.turns <= limit {
    if stretch.start != @state { panic("each stretch starts where the one before it ended") }
    spec (from, to) = (@state.machine(plan), stretch.machine(plan))
    proof rules.runs_can_be_delayed(plan.deck, from, to, @turns, @printed)
    proof rules.runs_join(
      plan.deck,
      origin,
      from.later(@turns, @printed),
      to.later(@turns, @printed),
    )
    @print(stretch.entries)
    @state = stretch.end
    @turns += stretch.turns
    Spares.give_back(take stretch.entries)
  } else {
    @has_stopped = true
  }
}

fn Progress.print(edit self, entries: [Entry]) {
  // What the proof counts as printed is what the printer is given.
  claim before Printer.print(_, start, given) { start == old @turns and given == entries }
  claim if succeeds { Printer.print.calls.size == 1 }
  claim @printed == old @printed + delayed(lines_of(entries), @turns)

  @printed = proof_only(@printed + delayed(lines_of(entries), @turns))
  @printer.print(@turns, entries)
  flush()
}

// Tells the scout that the run has stopped. A failure would end the fold too, but the prover can't
// follow a fold that fails.
type BrakeLever { is_pulled: Bool = false }
locked port Brake = BrakeLever { pull, is_on }

fn BrakeLever.pull(edit self) { @is_pulled = true }
fn BrakeLever.is_on(self) -> Bool { @is_pulled }

// Lists of entries are used again, or each core's allocator would keep megabytes of freed ones.
type SpareLists { lists: List<List<Entry>> = [] }
locked port Spares = SpareLists { borrow, give_back }

fn SpareLists.borrow(edit self) -> List<Entry> { @lists.pop() else [] }
fn SpareLists.give_back(edit self, take list: List<Entry>) { @lists.push(list) }
