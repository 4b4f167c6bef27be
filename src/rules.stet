// REFERENCE.md's rules for the engine, as claims use them. The plain engine and the express are
// both proved to follow these. Nothing here runs, and it shares no code or price with either of
// them.
import ./cards { Condition, Deck, Operation, Role, Variable, Winding }
import ./carrying { size_of }
import ./mill { Arithmetic, Places, exact_answer, exact_turns }

// An answer, or a bell if it has no places, and the turn that it came on.
pub spec data Line { turns: Int, number: Int = 0, places: Places? = none }

pub spec data Machine {
  columns: List<Int>,
  operation_at: Int,
  variable_at: Int,
  turns: Int,
  lines: List<Line> = [],
  is_halted: Bool = false,
} where columns.size == 1000

// Is none if there's no card to draw, or if the next one meets a fault.
pub spec fn Machine.after_card(self, deck: Deck) -> Machine? {
  opaque

  claim if result is some(next) { next.turns > @turns }

  operation = try deck.operations.get(@operation_at)
  if @is_halted or not has_roles(deck, @variable_at, roles_wanted(operation)) { return none }
  (chain, at) = (deck.variables, @variable_at)
  drawn = @after_reads(deck).advance(roles_wanted(operation).size)
  match operation {
    :work(arithmetic) => {
      (first, second) = (@number(chain[at]), @read(chain[at]).number(chain[at + 1]))
      answer = try fitting_answer(arithmetic, first, second)
      drawn.charge(exact_turns(arithmetic, first, second)).write(chain[at + 2], answer)
    }
    :set(number) => drawn.write(chain[at], number)
    :print(places) => drawn.charge(5).show(@number(chain[at]), places)
    :wind(condition, winding) => if condition == :always or holds(condition, @number(chain[at])) {
      drawn.wind(deck, winding)
    } else {
      drawn
    }
    :bell => drawn.charge(1).show(0, none)
    :halt => Machine { ..drawn, is_halted: true }
  }
}

// The next card has been drawn and has made its reads, but the chains haven't moved.
pub spec fn Machine.after_reads(self, deck: Deck) -> Machine {
  drawn = @charge(1)
  (first, second) = (deck.variables.get(@variable_at), deck.variables.get(@variable_at + 1))
  match (deck.operations.get(@operation_at), first, second) {
    (some(:work(_)), some(a), some(b)) => drawn.read(a).read(b)
    (some(:print(_)), some(a), _) => drawn.read(a)
    (some(:wind(condition, _)), some(a), _) if condition != :always => drawn.read(a)
    else => drawn
  }
}

// Drawing one card after another gets from here to `end`, with no fault on the way.
pub spec fn Machine.leads_to(self, deck: Deck, end: Machine) -> Bool {
  opaque

  decreases end.turns - @turns
  claim if result { @turns <= end.turns }
  claim if self == end { result }

  if @turns >= end.turns { return self == end }
  @after_card(deck) is some(next) and next.leads_to(deck, end)
}

pub spec fn fitting_answer(arithmetic: Arithmetic, first: Int, second: Int) -> Int? {
  answer = try exact_answer(arithmetic, first, second)
  if size_of(answer) < 1_000_000_000_000_000_000 { answer } else { none }
}

pub spec fn Machine.number(self, card: Variable) -> Int { @columns[card.column] }

pub spec fn Machine.read(self, card: Variable) -> Machine {
  if card.keeps { return @charge(2) }
  Machine { ..@charge(1), columns: @columns.with_item_at(card.column, 0) }
}

pub spec fn Machine.write(self, card: Variable, number: Int) -> Machine {
  turns = if @number(card) == 0 { 1 } else { 2 }
  Machine { ..@charge(turns), columns: @columns.with_item_at(card.column, number) }
}

spec fn Machine.wind(self, deck: Deck, winding: Winding) -> Machine? {
  operation_at = @operation_at + winding.operations
  variable_at = @variable_at + winding.variables
  if not 0 <= operation_at <= deck.operations.size { return none }
  if not 0 <= variable_at <= deck.variables.size { return none }
  passed = size_of(winding.operations) + size_of(winding.variables)
  Machine { ..@charge(passed), operation_at, variable_at }
}

spec fn Machine.advance(self, variables: Int) -> Machine {
  Machine { ..self, operation_at: @operation_at + 1, variable_at: @variable_at + variables }
}

spec fn Machine.charge(self, turns: Int) -> Machine { Machine { ..self, turns: @turns + turns } }

spec fn Machine.show(self, number: Int, places: Places?) -> Machine {
  Machine { ..self, lines: @lines + [Line { turns: @turns, number, places }] }
}

spec fn holds(condition: Condition, number: Int) -> Bool {
  match condition {
    :always => true
    :zero => number == 0
    :nonzero => number != 0
    :negative => number < 0
  }
}

pub spec fn roles_wanted(operation: Operation) -> [Role] {
  match operation {
    :work(_) => [:first, :second, :result]
    :set(_) => [:set]
    :print(_) => [:print]
    :wind(condition, _) => if condition == :always { [] } else { [:test] }
    :bell | :halt => []
  }
}

pub spec fn has_role(deck: Deck, at: Int, role: Role) -> Bool {
  0 <= at < deck.variables.size and deck.variables[at].role == role
}

pub spec fn has_roles(deck: Deck, from: Int, roles: [Role]) -> Bool {
  every ahead, role in roles { has_role(deck, from + ahead, role) }
}

pub proof fn one_card_leads(deck: Deck, from: Machine) {
  claim if from.after_card(deck) is some(next) { from.leads_to(deck, next) }
}

pub proof fn runs_join(deck: Deck, from: Machine, middle: Machine, end: Machine) {
  decreases middle.turns - from.turns
  claim if from.leads_to(deck, middle) and middle.leads_to(deck, end) { from.leads_to(deck, end) }

  if from.turns < middle.turns and from.after_card(deck) is some(next) {
    runs_join(deck, next, middle, end)
  }
}

// The same machine, if it had begun after some turns and lines.
pub spec fn Machine.later(self, turns: Int, lines: [Line]) -> Machine {
  Machine { ..self, turns: turns + @turns, lines: lines + delayed(@lines, turns) }
}

pub spec fn delayed(lines: [Line], turns: Int) -> List<Line> {
  lines.map(line => Line { ..line, turns: turns + line.turns })
}

// What the cards do doesn't depend on when they're drawn.
pub proof fn runs_can_be_delayed(
  deck: Deck,
  from: Machine,
  end: Machine,
  turns: Int,
  lines: [Line],
) {
  decreases end.turns - from.turns
  claim if from.leads_to(deck, end) {
    from.later(turns, lines).leads_to(deck, end.later(turns, lines))
  }

  if from.turns < end.turns and from.after_card(deck) is some(next) {
    cards_can_be_delayed(deck, from, turns, lines)
    runs_can_be_delayed(deck, next, end, turns, lines)
  }
}

proof fn cards_can_be_delayed(deck: Deck, from: Machine, turns: Int, lines: [Line]) {
  claim if from.after_card(deck) is some(next) {
    from.later(turns, lines).after_card(deck) == next.later(turns, lines)
  }

  unfold from.after_card(deck)
}

// The same cards always give the same lines and columns after the same number of turns.
pub proof fn there_is_one_run(deck: Deck, from: Machine, one: Machine, other: Machine) {
  require from.leads_to(deck, one), from.leads_to(deck, other), one.turns <= other.turns
  decreases one.turns - from.turns
  claim one.leads_to(deck, other)
  claim if one.turns == other.turns { one == other }

  if from.turns < one.turns and from.after_card(deck) is some(next) {
    there_is_one_run(deck, next, one, other)
  }
}
