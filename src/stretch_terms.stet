// The terms that the claims about a stretch are written in. The program calls nothing in this file.
part of stretch

pub spec fn State.is_between_stretches(self, plan: Plan) -> Bool { plan.can_start(@at) }

// The engine that the state stands for, before any turns.
pub spec fn State.machine(self, plan: Plan) -> Machine { machine_at(plan, @at, @slots, 0, []) }

// Its answers, their times, its turns and where it ends are all just as the rules say.
pub spec fn Stretch.is_right(self, plan: Plan) -> Bool {
  if @start.is_between_stretches(plan) {
    @end.is_between_stretches(plan)
      and if lanes_are_right(plan) { @start.machine(plan).leads_to(plan.deck, @machine(plan)) }
  }
}

pub spec fn Stretch.machine(self, plan: Plan) -> Machine {
  Machine { ..@end.machine(plan), turns: @turns, lines: lines_of(@entries) }
}

pub spec fn lines_of(entries: [Entry]) -> List<Line> {
  entries.map(entry => Line { turns: entry.turns, number: entry.number, places: entry.places })
}

spec fn machine_at(
  plan: Plan,
  step: Size,
  slots: [Number; slot_count],
  turns: Int,
  entries: [Entry],
) -> Machine {
  require slots[zero_slot] == 0

  cursor = plan.notes.get(step)?.before else plan.notes[0].before
  live_of(slots, turns, entries).machine(cursor)
}

spec fn live_of(slots: [Number; slot_count], turns: Int, entries: [Entry]) -> Live {
  require slots[zero_slot] == 0

  Live { slots, turns, lines: lines_of(entries) }
}

// A walk only ends at a step that a stretch can start from.
spec fn Walk.is_on(self, plan: Plan) -> Bool {
  if @headway == :arrived or plan.steps.get(@at) == :leave { plan.can_start(@at) }
}

// This and `scouted_step` give claims a name for what the scout does. They aren't spec functions,
// since the prover would then assume that the scout returns.
fn State.scouted(take self, plan: Plan, cards: Int) -> State? {
  if @scout(plan, cards) { self } else { none }
}

fn State.scouted_step(
  take self,
  plan: Plan,
  take walk: Walk,
  take side_by_side: Lanes,
) -> (State, Walk, Lanes) {
  @scout_step(plan, edit walk, edit side_by_side)
  (self, walk, side_by_side)
}
