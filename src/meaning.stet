// What a plan's steps mean, for proofs. plan.stet proves that each step it makes is faithful to the
// cards, and stretch.stet proves that it carries each one out as this says.
import ./cards { Column, Deck }
import ./carrying
import ./mill { Arithmetic, Number, Places, exact_turns, max_number }
import ./plan { ColumnSet, Cursor, Jump, Slot, Slots, Step, fixed_turns, slot_count, zero_slot }
import ./rules { Line, Machine, fitting_answer }

// All that changes as a plan is followed. `turns` leaves out what the next jump will charge.
pub spec data Live { slots: List<Number>, turns: Int, lines: List<Line> }
  where slots.size == slot_count and slots[zero_slot] == 0

// Where the cards stand before a step, after it, and after its jump.
pub data Note { before: Cursor, after: Cursor, landing: Cursor }

pub spec fn Note.between(before: Cursor, after: Cursor) -> Note {
  Note { before, after, landing: after.restarted() }
}

pub spec fn Note.at(cursor: Cursor) -> Note { Note.between(cursor, cursor) }

// Each step is faithful to its note, and starts where the one before it left off.
pub spec fn are_faithful(deck: Deck, steps: [Step], notes: [Note]) -> Bool {
  notes.size == steps.size
    and (every at, step in steps { is_faithful(deck, step, notes[at]) })
    and every at in 1..steps.size {
      can_follow(steps[at - 1], notes[at - 1], steps[at], notes[at])
    }
}

spec fn can_follow(step: Step, note: Note, next: Step, next_note: Note) -> Bool {
  match step {
    :jump(_) | :leave => true
    :enter_loop =>
      next is :repeat(_) and next_note.before == note.before and next_note.after == note.before
    else => next is not :leave and next_note.before == note.after
  }
}

// Whatever the numbers, unless it jams, the step goes just where the rules lead.
pub spec fn is_faithful(deck: Deck, step: Step, note: Note) -> Bool {
  opaque

  every live: Live { is_faithful_on(deck, step, note, live) }
}

pub spec fn is_faithful_on(deck: Deck, step: Step, note: Note, live: Live) -> Bool {
  next = live.after(step) else return true
  end = if live.jump_taken(step) is some(jump) {
    next.charge(jump.turns).machine(note.landing)
  } else {
    next.machine(note.after)
  }

  live.machine(note.before).leads_to(deck, end)
}

// The engine that these numbers stand for, at some point in a plan.
pub spec fn Live.machine(self, cursor: Cursor) -> Machine {
  Machine {
    columns: columns_of(@slots, cursor.emptied),
    operation_at: cursor.position.operations,
    variable_at: cursor.position.variables,
    turns: @turns + cursor.turns,
    lines: @lines,
  }
}

pub spec fn columns_of(slots: [Number], emptied: ColumnSet) -> List<Int> {
  opaque

  require slots.size == slot_count
  claim result.size == 1000
  claim every at in 0..1000 {
    result[at] == if emptied.has(Column(at)) { 0 } else { slots[at] }
  }

  range_list(0, 1000).map(at => if emptied.has(Column(at)) { 0 } else { Int(slots[at]) })
}

// The same as `after`, with any jump made, and with the index of the next step.
pub spec fn Live.moved_on(self, step: Step, at: Int) -> (Live, Int)? {
  next = try @after(step)
  if @jump_taken(step) is some(jump) { return (next.charge(jump.turns), Int(jump.to)) }
  match step {
    :enter_loop => (next, at + 2)
    :leave => (next, at)
    else => (next, at + 1)
  }
}

// Is none if the mill jams.
pub spec fn Live.after(self, step: Step) -> Live? {
  match step {
    :add(slots) => @work(:add, slots)
    :subtract(slots) => @work(:subtract, slots)
    :multiply(slots, places) => @work(:multiply(places), slots)
    :divide(slots, places) => @work(:divide(places), slots)
    :remainder(slots) => @work(:remainder, slots)
    :move(slots) => @write(slots.result, slots.was, @slots[slots.first])
    :set(column, was, number) => @write(column, was, number)
    :empty(column) => @write(column, zero_slot, 0)
    :print(slot, places, turns) => @show(turns, @slots[slot], places)
    :bell(turns) => @show(turns, 0, none)
    else => self
  }
}

pub spec fn Live.jump_taken(self, step: Step) -> Jump? {
  match step {
    :jump(jump) => jump
    :jump_if_zero(slot, jump) if @slots[slot] == 0 => jump
    :jump_if_nonzero(slot, jump) if @slots[slot] != 0 => jump
    :jump_if_negative(slot, jump) if @slots[slot] < 0 => jump
    else => none
  }
}

pub spec fn Live.work(self, arithmetic: Arithmetic, slots: Slots) -> Live? {
  (first, second) = (@slots[slots.first], @slots[slots.second])
  answer = try fitting_answer(arithmetic, first, second)
  turns = exact_turns(arithmetic, first, second) - fixed_turns(arithmetic)
  @charge(turns).write(slots.result, slots.was, Number(answer))
}

spec fn Live.write(self, column: Column, was: Slot, number: Number) -> Live {
  Live { ..@charge(Int(@slots[was] != 0)), slots: @slots.with_item_at(column, number) }
}

spec fn Live.show(self, turns: Int, number: Int, places: Places?) -> Live {
  Live { ..self, lines: @lines + [Line { turns: @turns + turns, number, places }] }
}

pub spec fn Live.charge(self, turns: Int) -> Live { Live { ..self, turns: @turns + turns } }

pub proof fn idle_step_is_faithful(deck: Deck, step: Step, cursor: Cursor) {
  require step is :enter_loop | :repeat(_) | :leave
  claim is_faithful(deck, step, Note.at(cursor))
}

// A step's note says where its jump lands, so the jump itself can be pointed anywhere.
pub proof fn target_is_no_matter(deck: Deck, step: Step, linked: Step, note: Note) {
  require is_faithful(deck, step, note)
  require every live: Live {
    live.after(linked) == live.after(step)
      and live.jump_taken(linked)?.turns == live.jump_taken(step)?.turns
  }

  claim is_faithful(deck, linked, note)
}
