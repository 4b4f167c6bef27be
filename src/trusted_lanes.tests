// Tests `lanes_are_right`, which the proof of the express takes as given. Unlike a whole run, this
// enters each loop with any numbers at all in the slots, including those of emptied columns.
import random
import ./cards { Position }
import ./draws
import ./likely

// Returns the turns that the lanes made.
fn compare_leap(edit rng: random.Rng, deck: Deck, plan: Plan, at: Size, found: Loop) -> Int {
  var state = State { slots: [0; slot_count], at }
  digits = 1 + rng.below(8)
  for card in deck.variables {
    state.slots[card.column] = draws.any_number(edit rng, digits)
  }

  call = LanesCall {
    side_by_side: Lanes(plan.loops),
    state,
    wanted: rng.below(300),
    meter: Meter(state.slots),
    tally: Tally(plan.loops),
  }

  (end, meter) = call.made(found) else panic("it's only none in a proof")
  var machine = state.engine(plan, 0)
  expect machine.run(deck, meter.turns()) == :paused
  expect machine == end.engine(plan, meter.turns())

  var fitting = Meter(end.slots)
  fitting.charge(meter.turns())
  expect meter == fitting
  meter.turns()
}

// Returns how many of the deck's loops made any passes.
fn compare_leaps(seed: u64) -> Int {
  var rng = random.new(seed), leaps = 0
  deck = likely.nested_loops(edit rng).scattered(edit rng).deck
  plan = Plan(deck, Position { operations: 0, variables: 0 }, 1000)
  for at, step in plan.steps {
    :repeat(index) = step else continue
    if compare_leap(edit rng, deck, plan, at, plan.loops[index]) > 0 { leaps += 1 }
  }

  leaps
}

test "from any numbers, the lanes make whole passes, as the engine would" (seed: u64) {
  _ = compare_leaps(seed)
}

test "many of those lanes do make passes" {
  expect List.filled_by(300, seed => compare_leaps(u64(seed))).sum() > 300
}
