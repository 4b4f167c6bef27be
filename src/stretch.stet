// Follows a plan for a stretch of many cards. A stretch is all or nothing: if the mill jams in it,
// it's thrown away, and the engine goes over those cards again to say what happened.
//
// The terms that the claims here use are in stretch_terms.stet, and what they take on trust is in
// trusted_lanes.stet.
part stretch_terms, trusted_lanes

import ./cards { Column, Deck, column_count }
import ./carrying
import ./engine { Engine }
import ./lanes { Lanes, Tally }
import ./loops { Loop }
import ./meaning { Live, Note, is_faithful_on }
import ./meter { Meter }
import ./mill { Arithmetic, Number, exact_turns }
import ./plan { Jump, Plan, Slot, Slots, fixed_turns, slot_count, zero_slot }
import ./printer { Entry }
import ./rules { Line, Machine, fitting_answer }
import ./scaling { product, scale }
import ./store { Store }

// Where a run stands between stretches. `at` is a step that a jump leads to.
pub type State { slots: [Number; slot_count], at: Size = 0 }
  claim @slots[zero_slot] == 0

pub data Stretch { start: State, end: State, turns: Int, entries: List<Entry> }

// A line of output counts as this many more cards, which bounds the lines in a stretch.
const line_cards = 48

// In lanes, this many cards count as one, so that all stretches take about as long.
const lane_cards = 8

// Many loops end within a few passes, and a batch of lanes would be wasted on those. So a loop
// makes its first passes singly, and more of them for as long as batches turn out too short.
const passes_before_lanes = 4
const passes_worth_lanes = 16

// The start of a plan that was made from where the engine stands.
pub fn State.new(machine: Engine) -> State {
  var state = State { slots: [0; slot_count] }
  state.slots[..column_count].copy_from(machine.store.columns)
  state
}

pub fn State.engine(self, plan: Plan, turns: Int) -> Engine {
  claim if @is_between_stretches(plan) { result.machine() == Machine { ..@machine(plan), turns } }

  block = plan.block_of(@at)
  var store = Store()
  for column in 0..column_count {
    invariant every at in 0..column_count {
      store.columns[at]
        == if at < column and not block.emptied.has(Column(at)) { @slots[at] } else { 0 }
    }

    if not block.emptied.has(Column(column)) { _ = store.write(Column(column), @slots[column]) }
  }

  Engine.resume(store, block.position.operations, block.position.variables, turns)
}

pub fn State.has_left(self, plan: Plan) -> Bool { plan.steps[@at] is :leave }

// Goes on for about `cards` cards, or until the plan leaves off. Returns none if the mill jams.
// The list is only for its memory.
pub simd fn State.stretch(
  take self,
  plan: Plan,
  cards: Int,
  take entries: List<Entry>,
) -> Stretch? {
  spec start = old self
  spec can_start = start.is_between_stretches(plan)

  claim if result is some(stretch) { stretch.start == start and stretch.is_right(plan) }

  // It stops where the scout does, with the same numbers, or else they both jam.
  claim if start.scouted(plan, cards) returns end { result?.end == end }

  from = copy self
  entries.clear()
  entries.reserve(cards / line_cards)
  var meter = Meter(@slots), tally = Tally(plan.loops)
  var walk = Walk { at: @at, cards_left: cards }, side_by_side = Lanes(plan.loops)
  spec var steps = 0
  loop {
    invariant if can_start { walk.is_on(plan) }
    invariant if lanes_are_right(plan) and walk.headway != :jammed and walk.at < plan.steps.size {
      meter.fits(@slots)
        and start.machine(plan)
          .leads_to(plan.deck, machine_at(plan, walk.at, @slots, meter.turns(), entries))
    }

    invariant steps >= 0
    invariant if start.scouted(plan, cards) returns _ {
      self == State.scout.given(start, plan, cards).after(steps).self
        and walk == State.scout.given(start, plan, cards).after(steps).walk
        and identical(side_by_side, State.scout.given(start, plan, cards).after(steps).side_by_side)
    }

    spec before = machine_at(plan, walk.at, @slots, meter.turns(), entries)
    @count_step(plan, edit walk, edit side_by_side, edit meter, edit tally, edit entries)
    spec after = machine_at(plan, walk.at, @slots, meter.turns(), entries)
    proof rules.runs_join(plan.deck, start.machine(plan), before, after)
    if walk.headway == :jammed { return none }
    if walk.headway == :arrived { break }
    spec steps += 1
  }

  @at = walk.at
  Stretch { start: from, end: self, turns: meter.turns(), entries }
}

// Goes to where `stretch` would end, without counting turns, which is several times as fast.
// Returns false if the mill jams.
pub simd fn State.scout(edit self, plan: Plan, cards: Int) -> Bool {
  var walk = Walk { at: @at, cards_left: cards }, side_by_side = Lanes(plan.loops)
  loop {
    @scout_step(plan, edit walk, edit side_by_side)
    if walk.headway != :going { break }
  }

  @at = walk.at
  walk.headway == :arrived
}

// How far a stretch has got. A loop goes into lanes after `wait` more passes.
data Walk {
  at: Size,
  cards_left: Int,
  patience: Int = passes_before_lanes,
  wait: Int = passes_before_lanes,
  headway: Headway = :going,
}

type Headway = going | arrived | jammed

inline fn State.scout_step(edit self, plan: Plan, edit walk: Walk, edit side_by_side: Lanes) {
  var meter = Meter.idle(), tally = Tally.idle(), entries = List<Entry>()
  @take_step(
    plan,
    edit walk,
    edit side_by_side,
    edit meter,
    edit tally,
    edit entries,
    counts: false,
  )
}

inline fn State.count_step(
  edit self,
  plan: Plan,
  edit walk: Walk,
  edit side_by_side: Lanes,
  edit meter: Meter,
  edit tally: Tally,
  edit entries: List<Entry>,
) {
  claim old walk.at < plan.steps.size
  claim if (old walk).is_on(plan) { walk.is_on(plan) }
  claim if lanes_are_right(plan)
      and (old meter).fits(old @slots)
      and walk.headway != :jammed
      and walk.at < plan.steps.size {
    meter.fits(@slots)
      and machine_at(plan, old walk.at, old @slots, (old meter).turns(), old entries)
        .leads_to(plan.deck, machine_at(plan, walk.at, @slots, meter.turns(), entries))
  }

  claim if (old self).scouted_step(plan, old walk, old side_by_side) returns end {
    identical(end, (self, walk, side_by_side))
  }

  spec (at, live) = (walk.at, live_of(@slots, meter.turns(), entries))
  @take_step(plan, edit walk, edit side_by_side, edit meter, edit tally, edit entries, counts: true)
  spec (step, note) = (plan.steps[at], plan.notes[at])
  spec now = live_of(@slots, meter.turns(), entries)
  prove is_faithful_on(plan.deck, step, note, live)
  prove if step is not :repeat(_) and (old meter).fits(old @slots) and walk.headway != :jammed {
    meter.fits(@slots) and live.moved_on(step, at) == (now, walk.at)
  }

  prove if step is :repeat(_) and (old meter).fits(old @slots) and lanes_are_right(plan) {
    walk.at == at + 1
      and meter.fits(@slots)
      and live.machine(note.before).leads_to(plan.deck, now.machine(note.after))
  }
}

// Unless it `counts`, it leaves the meter, the tally and the entries alone.
inline fn State.take_step(
  edit self,
  plan: Plan,
  edit walk: Walk,
  edit side_by_side: Lanes,
  edit meter: Meter,
  edit tally: Tally,
  edit entries: List<Entry>,
  counts: Bool,
) {
  step = plan.steps[walk.at]
  walk.at += 1
  walk.headway = :going  // This lets most steps skip the test that ends the loop.
  match step {
    :add(slots) => if not @work(:add, slots, edit meter, counts) { walk.headway = :jammed }
    :subtract(slots) => if not @work(:subtract, slots, edit meter, counts) {
      walk.headway = :jammed
    }
    :multiply(slots, places) => if not @work(:multiply(places), slots, edit meter, counts) {
      walk.headway = :jammed
    }
    :divide(slots, places) => if not @work(:divide(places), slots, edit meter, counts) {
      walk.headway = :jammed
    }
    :remainder(slots) => if not @work(:remainder, slots, edit meter, counts) {
      walk.headway = :jammed
    }
    :move(slots) => {
      @write(slots.result, slots.was, @slots[slots.first], edit meter, counts)
      if counts { meter.move(slots) }
    }
    :set(column, was, number) => {
      @write(column, was, number, edit meter, counts)
      if counts { meter.set(column, number) }
    }
    :empty(column) => {
      @slots[column] = 0
      if counts { meter.set(column, 0) }
    }
    :print(slot, places, turns) => {
      if counts {
        entries.push(Entry { turns: meter.turns() + turns, number: @slots[slot], places })
      }

      walk.cards_left -= line_cards
    }
    :bell(turns) => {
      if counts { entries.push(Entry { turns: meter.turns() + turns }) }
      walk.cards_left -= line_cards
    }
    :enter_loop => {
      walk.wait = walk.patience
      walk.at += 1
    }
    :repeat(index) => {
      walk.wait -= 1
      if walk.wait != 0 { return }
      found = plan.loops[index]
      weight = Int(found.back.cards).ceil_div(lane_cards)
      wanted = walk.cards_left / weight
      passes = if counts {
        @run_lanes(edit side_by_side, plan, index, wanted, edit meter, edit tally)
      } else {
        side_by_side.scout(found, edit @slots, wanted)
      }

      walk.cards_left -= weight * passes
      walk.patience = if passes < passes_worth_lanes {
        walk.patience + 1
      } else {
        passes_before_lanes
      }
    }
    :jump(jump) => walk.jump(jump, edit meter, counts)
    :jump_if_zero(slot, jump) => if @slots[slot] == 0 { walk.jump(jump, edit meter, counts) }
    :jump_if_nonzero(slot, jump) => if @slots[slot] != 0 { walk.jump(jump, edit meter, counts) }
    :jump_if_negative(slot, jump) => if @slots[slot] < 0 { walk.jump(jump, edit meter, counts) }
    :leave => {
      walk.at -= 1
      walk.headway = :arrived
    }
  }
}

inline fn State.run_lanes(
  edit self,
  edit side_by_side: Lanes,
  plan: Plan,
  index: u32,
  wanted: Int,
  edit meter: Meter,
  edit tally: Tally,
) -> Int {
  claim every at, step in plan.steps {
    if step == :repeat(index) and lanes_are_right(plan) {
      is_right_leap(plan.deck, plan.notes[at], (old self, old meter), (self, meter))
    }
  }

  spec call = LanesCall { side_by_side, state: self, wanted, meter, tally }
  passes = side_by_side.run(plan.loops[index], edit @slots, wanted, edit meter, edit tally)
  prove call.made(plan.loops[index]) == (self, meter)
  passes
}

inline fn Walk.jump(edit self, jump: Jump, edit meter: Meter, counts: Bool) {
  @at = jump.to
  if counts { meter.charge(jump.turns) }
  @cards_left -= jump.cards
  if @cards_left <= 0 { @headway = :arrived }
}

// Returns false if the mill jams. Each caller names its arithmetic, so the match is compiled away.
inline fn State.work(
  edit self,
  arithmetic: Arithmetic,
  slots: Slots,
  edit meter: Meter,
  counts: Bool,
) -> Bool {
  spec before = old @slots
  spec exact = fitting_answer(arithmetic, before[slots.first], before[slots.second])

  // The answer is exact, and it jams only where the rules have no answer.
  claim result == (exact is not none)
  claim if exact is some(answer) { @slots == before.with_item_at(slots.result, answer) }

  // Every carry costs a turn. The plan has charged for the part that's the same for any numbers.
  claim if result and counts and (old meter).fits(before) {
    meter.fits(@slots)
      and meter.turns()
        == (old meter).turns()
          + exact_turns(arithmetic, before[slots.first], before[slots.second])
          - fixed_turns(arithmetic)
          + Int(before[slots.was] != 0)
  }

  (first, second) = (@slots[slots.first], @slots[slots.second])
  match arithmetic {
    :add => {
      answer = Number.of(first + second) else return false
      @write(slots.result, slots.was, answer, edit meter, counts)
      if counts { meter.add(slots, first, second, answer) }
    }
    :subtract => {
      answer = Number.of(first - second) else return false
      @write(slots.result, slots.was, answer, edit meter, counts)
      if counts { meter.add(slots, first, -second, answer) }
    }
    :multiply(places) => {
      (answer, dropped) = product(first, second, places) else return false
      proof carrying.product_by_digits(first, second, places)
      @write(slots.result, slots.was, answer, edit meter, counts)
      if counts { meter.multiply(slots, answer, dropped) }
    }
    :divide(places) => {
      (answer, left_over) = scale(first, mill.powers_of_ten[places], second) else return false
      proof carrying.quotient_by_digits(first, second, places)
      @write(slots.result, slots.was, answer, edit meter, counts)
      if counts { meter.divide(slots, answer, left_over) }
    }
    :remainder => {
      if second == 0 { return false }
      answer = first % second
      proof carrying.quotient_by_digits(first, second, 0)
      @write(slots.result, slots.was, answer, edit meter, counts)
      if counts { meter.remainder(slots, first / second, answer) }
    }
  }

  true
}

inline fn State.write(
  edit self,
  column: Column,
  was: Slot,
  number: Number,
  edit meter: Meter,
  counts: Bool,
) {
  if counts { meter.clear(@slots[was]) }
  @slots[column] = number
}
