// What the proof of the express takes on trust, and trusted_lanes.tests only tests. The program
// calls nothing in this file.
part of stretch

// The passes that the lanes make, and the turns that they charge, are those of the rules. That's
// proved only of a plan with no loop for lanes.
pub spec fn lanes_are_right(plan: Plan) -> Bool {
  opaque

  claim if plan.loops.is_empty() { result }

  every at, step in plan.steps {
    if step is :repeat(index) and plan.loops.get(index) is some(found) {
      every call: LanesCall {
        if call.made(found) returns some(end) {
          is_right_leap(plan.deck, plan.notes[at], (call.state, call.meter), end)
        }
      }
    }
  }
}

// The arguments of a call of `Lanes.run`, so that a claim can speak of every such call.
data LanesCall { side_by_side: Lanes, state: State, wanted: Int, meter: Meter, tally: Tally }

// What the call leaves. To a proof, this is none if the call would panic.
fn LanesCall.made(take self, found: Loop) -> (State, Meter)? {
  _ = @side_by_side.run(found, edit @state.slots, @wanted, edit @meter, edit @tally)
  (@state, @meter)
}

spec fn is_right_leap(deck: Deck, note: Note, from: (State, Meter), to: (State, Meter)) -> Bool {
  if from.1.fits(from.0.slots) {
    to.1.fits(to.0.slots) and every lines: List<Line> {
      before = Live { slots: from.0.slots, turns: from.1.turns(), lines }
      after = Live { slots: to.0.slots, turns: to.1.turns(), lines }
      before.machine(note.before).leads_to(deck, after.machine(note.after))
    }
  }
}
