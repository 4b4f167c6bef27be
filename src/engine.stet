// The engine, which draws cards from the two chains, and counts the turns of the crank.
import ./cards { Column, Condition, Deck, Operation, Role, Variable, Winding, column_count }
import ./mill { Jam, Number, Places }
import ./rules { Line, Machine, has_role, has_roles, roles_wanted }
import ./store { Store }

pub const draw_turns = 1
pub const print_turns = 5
pub const bell_turns = 1

// The turn counter is a column like any other, so the crank has to stop when it's full.
pub type TurnLimit = Int where 0 <= it <= mill.max_number

// A position on a chain is the count of cards that have gone by, and so the next card's index.
pub type Engine {
  pub readonly store: Store,
  pub readonly operation_at: Size = 0,
  pub readonly variable_at: Size = 0,
  pub readonly turns: Int = 0,
}

pub type Event =
  | answer(Number, Places)
  | bell
  | finished  // by a halt card, or because both chains ended together
  | paused    // at the turn limit

pub type Chain = operations | variables

// After a fault, both chains stand where they did before the operation that met it.
pub type Fault =
  | out_of_step(wanted: Role, variable_at: Size)
  | variables_left_over
  | jam(Jam, first: Number, second: Number)
  | wound_off(Chain)

// The columns have been set by hand, which takes no turns.
pub fn Engine.new(store: Store) -> Engine { Engine { store } }

// An engine that's partway through a run.
pub fn Engine.resume(store: Store, operation_at: Size, variable_at: Size, turns: Int) -> Engine {
  Engine { store, operation_at, variable_at, turns }
}

// Cranks until something happens. No card is drawn once the turns have reached the limit, but one
// that has been drawn is finished.
pub fn Engine.run(edit self, deck: Deck, limit: TurnLimit) -> Event fails Fault {
  spec end = cranked(deck, (old self).machine(), limit)
  spec is_quiet = end.lines.is_empty() and not end.is_halted
  spec has_card = end.operation_at < deck.operations.size

  // It goes by the rules, and no further than the first thing that happens.
  claim if succeeds {
    @machine_after(if is_quiet { none } else { result }) == end
  }

  claim (succeeds and result == :paused) == (is_quiet and has_card and end.turns >= limit)

  // When the operation cards run out, it finishes only if the variable cards have too.
  claim (fails :variables_left_over)
    == (is_quiet and not has_card and end.variable_at < deck.variables.size)
  claim if is_quiet and not has_card {
    @machine() == end and (fails :variables_left_over or (succeeds and result == :finished))
  }

  // Any other fault is at a card that the rules refuse.
  claim (fails and not fails :variables_left_over) == (is_quiet and has_card and end.turns < limit)
  claim if fails {
    @operation_at == end.operation_at and @variable_at == end.variable_at
  }

  // The fault says what's really wrong, and no more was done than that fault allows.
  claim if fails fault { is_true_fault(deck, fault, end, @machine()) }

  while @operation_at < deck.operations.size {
    invariant cranked(deck, @machine(), limit) == end

    if @turns >= limit { return :paused }
    if @step(deck) is some(event) { return event }
  }

  if @variable_at < deck.variables.size { fail :variables_left_over }
  :finished
}

// Carries out the next operation card. Each arm finds all of its variable cards before it moves a
// wheel, so that chains which are out of step do no harm.
inline fn Engine.step(edit self, deck: Deck) -> Event? fails Fault {
  require @operation_at < deck.operations.size
  spec drawn = deck.operations[old @operation_at]
  spec roles = roles_wanted(drawn)
  spec before = (old self).machine()

  // It does just what the rules say of its cards, to every column, both chains and the turns.
  claim if succeeds {
    before.after_card(deck) == @machine_after(result) and result != :paused
  }

  claim if fails {
    before.after_card(deck) is none and not fails :variables_left_over
  }

  claim if fails :jam(_, _, _) or fails :wound_off(_) { @machine() == before.after_reads(deck) }

  // However it ends, no number is lost from a column that its cards don't name, or only keep.
  claim every column in 0..column_count {
    @store.columns[column] == before.columns[column] or any ahead in 0..roles.size {
      deck.variables.get(before.variable_at + ahead) is some(card)
        and card.column == column
        and not card.keeps
    }
  }

  // It stops for being out of step exactly when it is, and then nothing has moved. The fault names
  // the first variable card that's wrong.
  claim (fails :out_of_step(_, _)) == not has_roles(deck, old @variable_at, roles)
  claim if fails :out_of_step(role, at) {
    identical(self, old self) and is_first_misfit(deck, old @variable_at, roles, role, at)
  }

  // Beyond its own card and any read, a branch costs a turn for every card between where the chains
  // would have stood and where they end up.
  claim if succeeds and drawn is :wind(condition, _) {
    @turns
      == old @turns
        + branch_turns(deck, old @variable_at, condition)
        + cards_between(old @operation_at + 1, @operation_at)
        + cards_between(old @variable_at + roles.size, @variable_at)
  }

  // No other card winds a chain, so none gets anywhere for free.
  claim if succeeds and drawn is not :wind(_, _) {
    @operation_at == old @operation_at + 1 and @variable_at == old @variable_at + roles.size
  }

  proof unfold before.after_card(deck)
  match deck.operations[@operation_at] {
    :work(arithmetic) => {
      first_card = @variable(deck, 0, :first)
      second_card = @variable(deck, 1, :second)
      result_card = @variable(deck, 2, :result)
      @turns += draw_turns
      first = @read(first_card)
      second = @read(second_card)
      worked = mill.work(arithmetic, first, second) catch jam { fail :jam(jam, first, second) }
      @turns += worked.turns
      @write(result_card.column, worked.answer)
      @advance(3)
      none
    }
    :set(number) => {
      card = @variable(deck, 0, :set)
      @turns += draw_turns
      @write(card.column, number)
      @advance(1)
      none
    }
    :print(places) => {
      card = @variable(deck, 0, :print)
      number = @read(card)
      @turns += draw_turns + print_turns
      @advance(1)
      :answer(number, places)
    }
    :wind(:always, winding) => {
      @turns += draw_turns
      @wind(deck, 0, winding)
      none
    }
    :wind(condition, winding) => {
      card = @variable(deck, 0, :test)
      number = @read(card)
      @turns += draw_turns
      if is_met(condition, number) { @wind(deck, 1, winding) } else { @advance(1) }
      none
    }
    :bell => {
      @turns += draw_turns + bell_turns
      @advance(0)
      :bell
    }
    :halt => {
      @turns += draw_turns
      @advance(0)
      :finished
    }
  }
}

// Returns the variable card that's this far ahead, which has to be punched for the role.
inline fn Engine.variable(self, deck: Deck, ahead: Size, role: Role) -> Variable fails Fault {
  at = @variable_at + ahead
  if deck.variables.get(at) is some(card) and card.role == role { return card }
  fail :out_of_step(role, at)
}

inline fn Engine.read(edit self, card: Variable) -> Number {
  reading = @store.read(card.column, card.keeps)
  @turns += reading.turns
  reading.number
}

inline fn Engine.write(edit self, column: Column, number: Number) {
  @turns += @store.write(column, number)
}

// Moves past the operation card and the variable cards that it used.
inline fn Engine.advance(edit self, variables_used: Size) {
  @operation_at += 1
  @variable_at += variables_used
}

// Moves past the branch and the variable cards that it used, and winds both chains from there.
inline fn Engine.wind(edit self, deck: Deck, variables_used: Size, winding: Winding) fails Fault {
  operation_at = @operation_at + 1 + winding.operations
  variable_at = @variable_at + variables_used + winding.variables
  if not 0 <= operation_at <= deck.operations.size { fail :wound_off(:operations) }
  if not 0 <= variable_at <= deck.variables.size { fail :wound_off(:variables) }

  @operation_at = operation_at
  @variable_at = variable_at
  @turns += Int(winding.operations).abs() + Int(winding.variables).abs()
}

table is_met(condition: Condition, number: Number) -> Bool {
  :always   | _ => true
  :zero     | _ => number == 0
  :nonzero  | _ => number != 0
  :negative | _ => number < 0
}

// The engine, as rules.stet sees it.
pub spec fn Engine.machine(self) -> Machine {
  Machine {
    columns: @store.columns,
    operation_at: @operation_at,
    variable_at: @variable_at,
    turns: @turns,
  }
}

// The same, with the event that its last card caused.
pub spec fn Engine.machine_after(self, event: Event?) -> Machine {
  match event {
    some(:answer(number, places)) => Machine {
      ..@machine(),
      lines: [Line { turns: @turns, number, places }],
    }
    some(:bell) => Machine { ..@machine(), lines: [Line { turns: @turns }] }
    some(:finished) => Machine { ..@machine(), is_halted: true }
    else => @machine()
  }
}

// Where the rules lead, up to the first line, halt or fault, the chain's end or the limit.
pub spec fn cranked(deck: Deck, machine: Machine, limit: Int) -> Machine {
  decreases limit - machine.turns

  if machine.turns >= limit or machine.is_halted or not machine.lines.is_empty() { return machine }
  if machine.after_card(deck) is some(next) { cranked(deck, next, limit) } else { machine }
}

// The next card of `before` meets this fault, and leaves the engine as `after`.
spec fn is_true_fault(deck: Deck, fault: Fault, before: Machine, after: Machine) -> Bool {
  drawn = deck.operations.get(before.operation_at)
    else return fault == :variables_left_over and after == before
  (roles, from) = (roles_wanted(drawn), before.variable_at)
  if not has_roles(deck, from, roles) {
    return fault is :out_of_step(role, at)
      and is_first_misfit(deck, from, roles, role, at)
      and after == before
  }

  after == before.after_reads(deck) and match (drawn, fault) {
    (:work(arithmetic), :jam(jam, first, second)) => {
      first == before.number(deck.variables[from])
        and second == before.read(deck.variables[from]).number(deck.variables[from + 1])
        and (jam == :division_by_zero) == (arithmetic is :divide(_) | :remainder and second == 0)
    }
    (:wind(_, winding), :wound_off(:operations)) =>
      not 0 <= before.operation_at + 1 + winding.operations <= deck.operations.size
    (:wind(_, winding), :wound_off(:variables)) =>
      not 0 <= from + roles.size + winding.variables <= deck.variables.size
    else => false
  }
}

spec fn is_first_misfit(deck: Deck, from: Int, roles: [Role], role: Role, at: Int) -> Bool {
  0 <= at - from < roles.size
    and roles[at - from] == role
    and not has_role(deck, at, role)
    and has_roles(deck, from, roles[..at - from])
}

spec fn cards_between(from: Int, to: Int) -> Int {
  if from <= to { to - from } else { from - to }
}

spec fn branch_turns(deck: Deck, test_at: Int, condition: Condition) -> Int {
  if condition == :always { 1 } else if deck.variables.get(test_at)?.keeps == true { 3 } else { 2 }
}
