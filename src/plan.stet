// Translates a deck into a plan: steps that do what its cards do, with all that doesn't depend on
// the numbers worked out beforehand. That's which variable cards each operation meets, whether
// they're in step, where each branch lands, and the turns for drawing, reading, writing and
// winding.
//
// A plan doesn't zero a column at a destructive read. It remembers which columns have been emptied,
// and has later steps read `zero_slot` in their place.
//
// A plan has no step for a halt or for a fault of the chains. It leaves those to the engine.
import ./cards { Column, Condition, Deck, Operation, Variable, Winding, column_count }
import ./carrying
import ./engine { bell_turns, draw_turns, print_turns }
import ./loops { Loop }
import ./meaning { Live, Note, is_faithful, is_faithful_on }
import ./mill { Arithmetic, Number, Places }
import ./rules { has_roles, roles_wanted }
import ./store { read_turns, restore_turns, write_turns }

// A slot is a column, or the one after them, which is always zero.
pub const zero_slot = column_count
pub const slot_count = column_count + 1
pub type Slot = u16 where it < slot_count

// `was` is the slot to look in, to tell if the result's column has to be cleared.
pub data Slots { first: Slot, second: Slot, result: Column, was: Slot }

// A way out of a block. `to` is a step's index. The cards and turns are from the block's start.
pub data Jump { to: u32, cards: u32, turns: Int }

pub type Step =
  | add(Slots)
  | subtract(Slots)
  | multiply(Slots, Places)
  | divide(Slots, Places)
  | remainder(Slots)
  | move(Slots)  // The second number is known to be zero.
  | set(column: Column, was: Slot, Number)
  | empty(Column)  // Zeroes a column that the plan is about to forget.
  | print(Slot, Places, turns: Int)
  | bell(turns: Int)
  | jump(Jump)
  | jump_if_zero(Slot, Jump)
  | jump_if_nonzero(Slot, Jump)
  | jump_if_negative(Slot, Jump)
  | enter_loop   // Starts a block that's one of the plan's loops, and skips the next step.
  | repeat(u32)  // Where that loop jumps back to.
  | leave        // The engine takes over, from the start of this step's block.

pub data Position { operations: Size, variables: Size }

// A run of steps that's only entered at its start. The `emptied` columns are then at zero, whatever
// their slots hold.
pub data Block { position: Position, emptied: ColumnSet, is_exit: Bool, start: Size = 0 }

pub data Plan { steps: List<Step>, blocks: List<Block>, loops: List<Loop> }

// The same cards are translated for this many sets of emptied columns, and then once for none.
const max_versions = 4
const max_block_cards = 256

// Two chains can stand in a great many pairs of places, so a plan only covers those nearest to
// `position`, in about `room` steps. It starts at its first step.
pub fn Plan.new(deck: Deck, position: Position, room: Size) -> Plan {
  var draft = Draft {}, next: Size = 0
  _ = draft.block_at(Cursor { position, emptied: ColumnSet {} })
  while next < draft.blocks.size {
    draft.blocks[next].start = draft.steps.size
    block = draft.blocks[next]
    if block.is_exit or draft.steps.size >= room {
      draft.steps.push(:leave)
    } else {
      draft.translate(deck, next)
      draft.mark_loop(next)
    }

    next += 1
  }

  draft.link()
  Plan { steps: take draft.steps, blocks: take draft.blocks, loops: take draft.loops }
}

pub fn Plan.block_of(self, step: Size) -> read Block {
  @blocks[@blocks.partition_point(block => block.start <= step) - 1]
}

pub fn Step.way_out(self) -> edit Jump? {
  match edit self {
    :jump(jump) => jump
    :jump_if_zero(_, jump) | :jump_if_nonzero(_, jump) | :jump_if_negative(_, jump) => jump
    else => none
  }
}

// While a plan is being made, a jump holds the number of its block.
type Draft {
  steps: List<Step> = [],
  blocks: List<Block> = [],
  loops: List<Loop> = [],
  versions: Map<Position, List<Size>> = Map(),
}

// How far the translation of a block has got.
pub data Cursor { position: Position, emptied: ColumnSet, cards: u32 = 0, turns: Int = 0 }

fn Draft.translate(edit self, deck: Deck, block: Size) {
  var cursor = Cursor { position: @blocks[block].position, emptied: @blocks[block].emptied }
  if not cursor.emptied.is_empty() and not @is_version(block) {
    for column in cursor.emptied.list() { @steps.push(:empty(column)) }
    cursor.emptied = ColumnSet {}
    @steps.push(:jump(cursor.jump(@block_at(cursor))))
    return
  }

  while @draw(deck, edit cursor) {
    if cursor.cards >= max_block_cards or @versions.has(cursor.position) {
      @steps.push(:jump(cursor.jump(@block_at(cursor))))
      return
    }
  }
}

// The block is the last one that was translated.
fn Draft.mark_loop(edit self, block: Size) {
  start = @blocks[block].start
  found = loops.find(@steps[start..], block) else return
  @steps.insert(start, :enter_loop)
  @steps.insert(start + 1, :repeat(u32(@loops.size)))
  @loops.push(found)
}

// Points each jump at a step.
fn Draft.link(edit self) {
  for at in 0..@steps.size {
    block = @steps[at].way_out()?.to else continue
    start = @blocks[block].start
    end = @blocks.get(block + 1)?.start else @steps.size
    repeats = start <= at < end and @steps[start] is :enter_loop
    if edit @steps[at].way_out() is some(jump) { jump.to = u32(start + Int(repeats)) }
  }
}

// Translates one operation card. Returns false if the block ends with it.
fn Draft.draw(edit self, deck: Deck, edit cursor: Cursor) -> Bool {
  (operation, group) = cards_in_step(deck, cursor.position) else {
    @steps.push(:jump(@exit_at(cursor)))
    return false
  }

  before = copy cursor
  step = match operation {
    :halt => Step.jump(@exit_at(before))
    :wind(condition, winding) => {
      slot = cursor.test(group)
      jump = if cursor.wound(deck, winding) is some(to) {
        to.jump(@block_at(to))
      } else {
        @exit_at(before)
      }

      branch_step(condition, slot, jump)
    }
    else => cursor.translate(proof_only(deck), operation, group)
  }

  @steps.push(step)
  step is not :jump(_)
}

// Translates a card that goes straight on to the next.
fn Cursor.translate(
  edit self,
  deck: ProofOnly<Deck>,
  operation: Operation,
  group: [Variable],
) -> Step {
  proved require are_next(deck, @position, operation, group)
  claim is_faithful(deck, result, Note { before: old self, after: self, landing: self }) by {
    prove every live: Live {
      is_faithful_on(deck, result, Note { before: old self, after: self, landing: self }, live)
    } by {
      unfold live.machine(old self).after_card(deck)
      rules.one_card_leads(deck, live.machine(old self))
      prove if live.after(result) is some(next) {
        live.machine(old self).after_card(deck) == next.machine(self)
      }
    }
  }

  @advance(group.size)
  match operation {
    :work(arithmetic) => {
      first = @read(group[0])
      second = @read(group[1])
      slots = Slots { first, second, result: group[2].column, was: @write(group[2]) }
      @turns += fixed_turns(arithmetic)
      work_step(arithmetic, slots)
    }
    :set(number) => :set(group[0].column, @write(group[0]), number)
    :print(places) => {
      slot = @read(group[0])
      @turns += print_turns
      :print(slot, places, @turns)
    }
    :bell => {
      @turns += bell_turns
      :bell(@turns)
    }
    :wind(_, _) | :halt => panic("the caller deals with these")
  }
}

fn branch_step(condition: Condition, slot: Slot, jump: Jump) -> Step {
  match condition {
    :always => :jump(jump)
    :zero => :jump_if_zero(slot, jump)
    :nonzero => :jump_if_nonzero(slot, jump)
    :negative => :jump_if_negative(slot, jump)
  }
}

// Moves past a branch, and returns the slot that it tests.
fn Cursor.test(edit self, group: [Variable]) -> Slot {
  @advance(group.size)
  if group.first() is some(card) { @read(card) } else { zero_slot }
}

// These cards come next on the two chains, and are in step.
spec fn are_next(deck: Deck, position: Position, operation: Operation, group: [Variable]) -> Bool {
  deck.operations.get(position.operations) == operation
    and has_roles(deck, position.variables, roles_wanted(operation))
    and group.size == roles_wanted(operation).size
    and every ahead, card in group { deck.variables.get(position.variables + ahead) == card }
}

// Returns none at the end of the operation chain, or if the chains are out of step.
fn cards_in_step(deck: Deck, position: Position) -> (Operation, [Variable])? {
  claim if result is some((next, its_cards)) { are_next(deck, position, next, its_cards) }

  operation = try deck.operations.get(position.operations)
  roles = cards.roles_for(operation)
  group = deck.variables[position.variables..].first_items(roles.size)
  if group.map(card => card.role) == roles { (operation, group) } else { none }
}

// The part of the mill's turns that's the same for any numbers.
pub fn fixed_turns(arithmetic: Arithmetic) -> Int {
  match arithmetic {
    :add | :subtract => 1
    :multiply(places) | :divide(places) => places
    :remainder => 0
  }
}

fn work_step(arithmetic: Arithmetic, slots: Slots) -> Step {
  claim every live: Live { live.after(result) == live.work(arithmetic, slots) } by {
    carrying.sum_by_digits(live.slots[slots.first], 0)
    carrying.sum_by_digits(0, live.slots[slots.second])
  }

  match arithmetic {
    :add | :subtract if slots.second == zero_slot => :move(slots)
    :add if slots.first == zero_slot =>
      :move(Slots { ..slots, first: slots.second, second: zero_slot })
    :add => :add(slots)
    :subtract => :subtract(slots)
    :multiply(places) => :multiply(slots, places)
    :divide(places) => :divide(slots, places)
    :remainder => :remainder(slots)
  }
}

// Returns none if a chain would be wound past one of its ends.
fn Cursor.wound(self, deck: Deck, winding: Winding) -> Cursor? {
  operations = @position.operations + winding.operations
  variables = @position.variables + winding.variables
  if not 0 <= operations <= deck.operations.size { return none }
  if not 0 <= variables <= deck.variables.size { return none }

  Cursor {
    ..self,
    position: Position { operations, variables },
    turns: @turns + Int(winding.operations).abs() + Int(winding.variables).abs(),
  }
}

// Finds the block that starts at the cursor, or adds one to be translated later.
fn Draft.block_at(edit self, cursor: Cursor) -> Size {
  edit versions = @versions.get_or_insert(cursor.position, [])
  for block in versions {
    if @blocks[block].emptied == cursor.emptied { return block }
  }

  if versions.size < max_versions or cursor.emptied.is_empty() { versions.push(@blocks.size) }
  @blocks.push(Block { position: cursor.position, emptied: cursor.emptied, is_exit: false })
  @blocks.size - 1
}

fn Draft.is_version(self, block: Size) -> Bool {
  @versions.get(@blocks[block].position) is some(versions) and versions.has(block)
}

fn Draft.exit_at(edit self, cursor: Cursor) -> Jump {
  @blocks.push(Block { position: cursor.position, emptied: cursor.emptied, is_exit: true })
  cursor.jump(@blocks.size - 1)
}

fn Cursor.jump(self, block: Size) -> Jump { Jump { to: u32(block), cards: @cards, turns: @turns } }

fn Cursor.advance(edit self, variables_used: Size) {
  @position.operations += 1
  @position.variables += variables_used
  @cards += 1
  @turns += draw_turns
}

fn Cursor.slot_of(self, column: Column) -> Slot {
  if @emptied.has(column) { zero_slot } else { column }
}

fn Cursor.read(edit self, card: Variable) -> Slot {
  claim every live: Live {
    live.slots[result] == live.machine(old self).number(card)
      and live.machine(self) == live.machine(old self).read(card)
  }

  slot = @slot_of(card.column)
  @turns += read_turns
  if card.keeps { @turns += restore_turns } else { @emptied.add(card.column) }
  slot
}

// Returns the slot that had the column's number until now.
fn Cursor.write(edit self, card: Variable) -> Slot {
  slot = @slot_of(card.column)
  @turns += write_turns
  @emptied.remove(card.column)
  slot
}

// A bit for each column, since these sets are copied and compared at every branch.
pub type ColumnSet { words: [u64; 16] = [0; 16] }

pub fn ColumnSet.has(self, column: Column) -> Bool { @words[column / 64] & bit(column) != 0 }

fn ColumnSet.add(edit self, column: Column) {
  claim every other: Column { @has(other) == (other == column or (old self).has(other)) }

  @words[column / 64] |= bit(column)
}

fn ColumnSet.remove(edit self, column: Column) {
  claim every other: Column { @has(other) == (other != column and (old self).has(other)) }

  @words[column / 64] &= ~bit(column)
}

fn ColumnSet.is_empty(self) -> Bool { self == ColumnSet {} }

fn ColumnSet.list(self) -> List<Column> {
  List.filled_by(column_count, column => Column(column)).filter(column => @has(column))
}

fn bit(column: Column) -> u64 { u64(1) << (column % 64) }
