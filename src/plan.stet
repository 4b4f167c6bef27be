// Translates a deck into a plan: steps that do what its cards do, with all that doesn't depend on
// the numbers worked out beforehand. That's which variable cards each operation meets, whether
// they're in step, where each branch lands, and the turns for drawing, reading, writing and
// winding.
//
// A plan doesn't zero a column at a destructive read. It remembers which columns have been emptied,
// and has later steps read `zero_slot` in their place.
//
// A plan has no step for a halt or for a fault of the chains. It leaves those to the engine.
import ./cards { Column, Condition, Deck, Operation, Position, Variable, Winding, column_count }
import ./carrying
import ./engine { bell_turns, draw_turns, print_turns }
import ./loops { Loop }
import ./meaning { Live, Note, are_faithful, is_faithful, is_faithful_on }
import ./mill { Arithmetic, Number, Places }
import ./rules { has_roles, roles_wanted }
import ./store { read_turns, restore_turns, write_turns }

// A slot is a column, or the one after them, which is always zero.
pub const zero_slot = column_count
pub const slot_count = column_count + 1
pub type Slot = u16 where it < slot_count

// `was` is the slot to look in, to tell if the result's column has to be cleared.
pub data Slots { first: Slot, second: Slot, result: Column, was: Slot }

// A way out of a block. `to` is a step's index. The cards and turns are from the block's start.
pub data Jump { to: u32, cards: u32, turns: Int }

pub type Step =
  | add(Slots)
  | subtract(Slots)
  | multiply(Slots, Places)
  | divide(Slots, Places)
  | remainder(Slots)
  | move(Slots)  // The second number is known to be zero.
  | set(column: Column, was: Slot, Number)
  | empty(Column)  // Zeroes a column that the plan is about to forget.
  | print(Slot, Places, turns: Int)
  | bell(turns: Int)
  | jump(Jump)
  | jump_if_zero(Slot, Jump)
  | jump_if_nonzero(Slot, Jump)
  | jump_if_negative(Slot, Jump)
  | enter_loop   // Starts a block that's one of the plan's loops, and skips the next step.
  | repeat(u32)  // Where that loop jumps back to.
  | leave        // The engine takes over, from the start of this step's block.

// A run of steps that's only entered at its start. The `emptied` columns are then at zero, whatever
// their slots hold.
pub data Block { position: Position, emptied: ColumnSet, is_exit: Bool, start: Size = 0 }

// For proofs, each step has a note of where the cards stand. meaning.stet says what makes it
// faithful.
pub type Plan {
  pub readonly steps: List<Step>,
  pub readonly loops: List<Loop>,
  pub readonly deck: ProofOnly<Deck>,
  pub readonly notes: ProofOnly<List<Note>>,
  blocks: List<Block>,
}
  claim are_faithful(@deck, @steps, @notes) and @can_start(0)
  // Each jump leads to the step that stands where the chains have been wound to.
  claim every at, step in @steps {
    if step.way_out() is some(jump) { is_entry(@blocks, @notes, jump.to, @notes[at].landing) }
  }

// The same cards are translated for this many sets of emptied columns, and then once for none.
const max_versions = 4
const max_block_cards = 256

// Two chains can stand in a great many pairs of places, so a plan only covers those nearest to
// `position`, in about `room` steps. It starts at its first step.
pub fn Plan.new(deck: Deck, position: Position, room: Size) -> Plan {
  claim result.deck == deck
  claim result.notes[0].before == Cursor { position, emptied: ColumnSet {} }

  var draft = Draft { deck: proof_only(deck) }, next: Size = 0
  _ = draft.block_at(Cursor { position, emptied: ColumnSet {} })
  while next < draft.blocks.size {
    // Each block before `next` has its steps, and the first of those is where the plan starts.
    invariant are_laid_out(draft.blocks, draft.notes, next)
    invariant draft.blocks.size > 0 and draft.blocks[0].start == 0
    invariant draft.blocks[0].cursor() == Cursor { position, emptied: ColumnSet {} }
    invariant next > 0 or draft.steps.is_empty()

    draft.lay_out(deck, next, room)
    next += 1
  }

  Draft { steps, blocks, loops, notes, .. } = take draft
  Plan {
    steps: linked(steps, blocks, proof_only(deck), notes),
    loops,
    deck: proof_only(deck),
    notes,
    blocks,
  }
}

// A stretch can start or end at this step, since its block says where the cards then stand.
pub spec fn Plan.can_start(self, step: Int) -> Bool {
  0 <= step < @notes.size and is_entry(@blocks, @notes, step, @notes[step].before)
}

pub fn Plan.block_of(self, step: Size) -> read Block {
  claim if @can_start(step) { result.cursor() == @notes[step].before }

  @blocks[@blocks.partition_point(block => block.start <= step) - 1]
}

pub fn Block.cursor(self) -> Cursor { Cursor { position: @position, emptied: @emptied } }

pub fn Step.way_out(self) -> edit Jump? {
  match edit self {
    :jump(jump) => jump
    :jump_if_zero(_, jump) | :jump_if_nonzero(_, jump) | :jump_if_negative(_, jump) => jump
    else => none
  }
}

// While a plan is being made, a jump holds the number of its block.
type Draft {
  steps: List<Step> = [],
  blocks: List<Block> = [],
  loops: List<Loop> = [],
  versions: Map<Position, List<Size>> = Map(),
  deck: ProofOnly<Deck>,
  notes: ProofOnly<List<Note>> = proof_only([]),
}
  claim are_faithful(@deck, @steps, @notes)
  claim every at, step in @steps { aims_at(@blocks, step, @notes[at].landing) }
  claim every position, numbers in @versions {
    every block in numbers { block < @blocks.size and @blocks[block].position == position }
  }
  claim every method { @deck == old @deck }

// How far the translation of a block has got.
pub data Cursor { position: Position, emptied: ColumnSet, cards: u32 = 0, turns: Int = 0 }

// Adds the steps of the next block.
fn Draft.lay_out(edit self, deck: Deck, block: Size, room: Size) {
  proved require @deck == deck and @is_closed() and are_laid_out(@blocks, @notes, block)
  claim @is_closed() and are_laid_out(@blocks, @notes, block + 1)
  claim block < old @blocks.size
    and (old @blocks).with_item_at(block, Block { ..(old @blocks)[block], start: old @steps.size })
      .is_prefix_of(@blocks)

  @blocks[block].start = @steps.size
  if @blocks[block].is_exit or @steps.size >= room {
    @push(:leave, proof_only(Note.at(@blocks[block].cursor())))
  } else {
    @translate(deck, block)
    @mark_loop(block)
  }
}

fn Draft.translate(edit self, deck: Deck, block: Size) {
  proved require @deck == deck and @is_closed() and block < @blocks.size
  claim @is_closed() and @goes_on_from(old self, (old @blocks)[block].cursor())

  spec start = self
  var cursor = @blocks[block].cursor()
  if not cursor.emptied.is_empty() and not @is_version(block) { return @forget_emptied(cursor) }

  loop {
    invariant (identical(self, start) and cursor == start.blocks[block].cursor())
      or @goes_on_from(start, start.blocks[block].cursor())

    if not @draw(deck, edit cursor) { return }
    if cursor.cards >= max_block_cards or @versions.has(cursor.position) { return @close(cursor) }
  }
}

// Zeroes the emptied columns, and jumps to the same cards' version for none.
fn Draft.forget_emptied(edit self, from: Cursor) {
  proved require @is_closed()
  claim @is_closed() and @goes_on_from(old self, from)

  spec start = self
  var cursor = from
  for number in 0..column_count {
    invariant @deck == start.deck and @is_ready_for(cursor)
    invariant (identical(self, start) and cursor == from) or @goes_on_from(start, from)

    column = Column(number)
    if not cursor.emptied.has(column) { continue }
    spec before = cursor
    cursor.emptied.remove(column)
    @push(:empty(column), proof_only(Note.between(before, cursor)))
  }

  @close(cursor)
}

// Ends a block with a jump that winds nothing.
fn Draft.close(edit self, cursor: Cursor) {
  proved require @is_ready_for(cursor)
  claim @is_closed() and @goes_on_from(old self, cursor)

  step = Step.jump(cursor.jump(@block_at(cursor)))
  @push(step, proof_only(Note.at(cursor)))
}

fn Draft.push(edit self, step: Step, note: ProofOnly<Note>) {
  proved require is_faithful(@deck, step, note) and aims_at(@blocks, step, note.landing)
  proved require @is_closed() or (@is_ready_for(note.before) and step is not :leave)
  claim @steps == old @steps + [step] and @notes == old @notes + [note] and @blocks == old @blocks

  @steps.push(step)
  @notes = proof_only(@notes + [note])
}

// The block is the last one that was translated.
fn Draft.mark_loop(edit self, block: Size) {
  proved require @is_closed() and are_laid_out(@blocks, @notes, block + 1)
  proved require @steps[@blocks[block].start] is not :leave | :repeat(_)
  claim @is_closed() and are_laid_out(@blocks, @notes, block + 1) and @blocks == old @blocks

  start = @blocks[block].start
  found = loops.find(@steps[start..], block) else return
  repeat = Step.repeat(u32(@loops.size))
  spec note = Note.at(@notes[start].before)
  proof meaning.idle_step_is_faithful(@deck, :enter_loop, note.before)
  proof meaning.idle_step_is_faithful(@deck, repeat, note.before)
  @steps.insert(start, :enter_loop)
  @steps.insert(start + 1, repeat)
  @notes = proof_only(@notes[..start] + [note, note] + @notes[start..])
  @loops.push(found)
}

// Points each jump at a step.
fn linked(
  take steps: List<Step>,
  blocks: [Block],
  deck: ProofOnly<Deck>,
  notes: ProofOnly<List<Note>>,
) -> List<Step> {
  proved require are_faithful(deck, steps, notes) and are_laid_out(blocks, notes, blocks.size)
  proved require every at, step in steps { aims_at(blocks, step, notes[at].landing) }
  claim are_faithful(deck, result, notes)
  claim every at, step in result {
    if step.way_out() is some(jump) { is_entry(blocks, notes, jump.to, notes[at].landing) }
  }

  for at in 0..steps.size {
    invariant are_faithful(deck, steps, notes)
    invariant every later in at..steps.size { aims_at(blocks, steps[later], notes[later].landing) }
    invariant every done in 0..at {
      if steps[done].way_out() is some(jump) {
        is_entry(blocks, notes, jump.to, notes[done].landing)
      }
    }

    block = steps[at].way_out()?.to else continue
    start = blocks[block].start
    end = blocks.get(block + 1)?.start else steps.size
    repeats = start <= at < end and steps[start] is :enter_loop
    spec unlinked = steps[at]
    prove is_entry(blocks, notes, start + Int(repeats), notes[at].landing)
    if edit steps[at].way_out() is some(jump) { jump.to = u32(start + Int(repeats)) }
    proof meaning.target_is_no_matter(deck, unlinked, steps[at], notes[at])
  }

  steps
}

// Translates one operation card. Returns false if the block ends with it.
fn Draft.draw(edit self, deck: Deck, edit cursor: Cursor) -> Bool {
  proved require @deck == deck and @is_ready_for(cursor)
  claim @goes_on_from(old self, old cursor)
  claim if result { @is_ready_for(cursor) } else { @is_closed() }

  match cards_in_step(deck, cursor.position) {
    none | some((:halt, _)) => {
      step = Step.jump(@exit_at(cursor))
      @push(step, proof_only(Note.at(cursor)))
      false
    }
    some((:wind(condition, winding), group)) => {
      @branch(deck, edit cursor, condition, winding, group)
      condition != :always
    }
    some((operation, group)) => {
      spec before = cursor
      step = cursor.translate(proof_only(deck), operation, group)
      @push(step, proof_only(Note.between(before, cursor)))
      true
    }
  }
}

// If the branch would wind a chain off, its jump leaves the whole card to the engine.
fn Draft.branch(
  edit self,
  deck: Deck,
  edit cursor: Cursor,
  condition: Condition,
  winding: Winding,
  group: [Variable],
) {
  proved require @deck == deck and @is_ready_for(cursor)
  proved require are_next(deck, cursor.position, :wind(condition, winding), group)
  claim @goes_on_from(old self, old cursor)
  claim if condition == :always { @is_closed() } else { @is_ready_for(cursor) }

  before = copy cursor
  slot = cursor.test(group)
  wound = cursor.wound(deck, winding)
  jump = if wound is some(to) { to.jump(@block_at(to)) } else { @exit_at(before) }
  step = branch_step(condition, slot, jump)
  spec note = Note { before, after: cursor, landing: (wound else before).restarted() }
  prove every live: Live { is_faithful_on(deck, step, note, live) } by {
    rules.one_card_leads(deck, live.machine(before))
  }

  @push(step, proof_only(note))
}

// Translates a card that goes straight on to the next.
fn Cursor.translate(
  edit self,
  deck: ProofOnly<Deck>,
  operation: Operation,
  group: [Variable],
) -> Step {
  proved require are_next(deck, @position, operation, group)
  claim result.way_out() is none and result is not :leave | :enter_loop | :repeat(_)
  claim is_faithful(deck, result, Note.between(old self, self)) by {
    prove every live: Live {
      is_faithful_on(deck, result, Note.between(old self, self), live)
    } by {
      from = live.machine(old self)
      unfold from.after_card(deck)
      rules.one_card_leads(deck, from)
      prove if live.after(result) is some(next) { from.after_card(deck) == next.machine(self) }
    }
  }

  @advance(group.size)
  match operation {
    :work(arithmetic) => {
      first = @read(group[0])
      second = @read(group[1])
      slots = Slots { first, second, result: group[2].column, was: @write(group[2]) }
      @turns += fixed_turns(arithmetic)
      work_step(arithmetic, slots)
    }
    :set(number) => :set(group[0].column, @write(group[0]), number)
    :print(places) => {
      slot = @read(group[0])
      @turns += print_turns
      :print(slot, places, @turns)
    }
    :bell => {
      @turns += bell_turns
      :bell(@turns)
    }
    :wind(_, _) | :halt => panic("the caller deals with these")
  }
}

fn branch_step(condition: Condition, slot: Slot, jump: Jump) -> Step {
  match condition {
    :always => :jump(jump)
    :zero => :jump_if_zero(slot, jump)
    :nonzero => :jump_if_nonzero(slot, jump)
    :negative => :jump_if_negative(slot, jump)
  }
}

// Moves past a branch, and returns the slot that it tests.
fn Cursor.test(edit self, group: [Variable]) -> Slot {
  @advance(group.size)
  if group.first() is some(card) { @read(card) } else { zero_slot }
}

// These cards come next on the two chains, and are in step.
spec fn are_next(deck: Deck, position: Position, operation: Operation, group: [Variable]) -> Bool {
  deck.operations.get(position.operations) == operation
    and has_roles(deck, position.variables, roles_wanted(operation))
    and group.size == roles_wanted(operation).size
    and every ahead, card in group { deck.variables.get(position.variables + ahead) == card }
}

// Returns none at the end of the operation chain, or if the chains are out of step.
fn cards_in_step(deck: Deck, position: Position) -> (Operation, [Variable])? {
  claim if result is some((next, its_cards)) { are_next(deck, position, next, its_cards) }

  operation = try deck.operations.get(position.operations)
  roles = cards.roles_for(operation)
  group = deck.variables[position.variables..].first_items(roles.size)
  if group.map(card => card.role) == roles { (operation, group) } else { none }
}

// The part of the mill's turns that's the same for any numbers.
pub fn fixed_turns(arithmetic: Arithmetic) -> Int {
  match arithmetic {
    :add | :subtract => 1
    :multiply(places) | :divide(places) => places
    :remainder => 0
  }
}

fn work_step(arithmetic: Arithmetic, slots: Slots) -> Step {
  claim every live: Live { live.after(result) == live.work(arithmetic, slots) } by {
    carrying.sum_by_digits(live.slots[slots.first], 0)
  }

  match arithmetic {
    :add | :subtract if slots.second == zero_slot => :move(slots)
    :add if slots.first == zero_slot =>
      :move(Slots { ..slots, first: slots.second, second: zero_slot })
    :add => :add(slots)
    :subtract => :subtract(slots)
    :multiply(places) => :multiply(slots, places)
    :divide(places) => :divide(slots, places)
    :remainder => :remainder(slots)
  }
}

// Returns none if a chain would be wound past one of its ends.
fn Cursor.wound(self, deck: Deck, winding: Winding) -> Cursor? {
  operations = @position.operations + winding.operations
  variables = @position.variables + winding.variables
  if not 0 <= operations <= deck.operations.size { return none }
  if not 0 <= variables <= deck.variables.size { return none }

  Cursor {
    ..self,
    position: Position { operations, variables },
    turns: @turns + Int(winding.operations).abs() + Int(winding.variables).abs(),
  }
}

// Finds the block that starts at the cursor, or adds one to be translated later.
fn Draft.block_at(edit self, cursor: Cursor) -> Size {
  claim @only_added_blocks(old self)
  claim result < @blocks.size and @blocks[result].cursor() == cursor.restarted()

  edit versions = @versions.get_or_insert(cursor.position, [])
  for block in versions {
    if @blocks[block].emptied == cursor.emptied { return block }
  }

  if versions.size < max_versions or cursor.emptied.is_empty() { versions.push(@blocks.size) }
  @blocks.push(Block { position: cursor.position, emptied: cursor.emptied, is_exit: false })
  @blocks.size - 1
}

fn Draft.is_version(self, block: Size) -> Bool {
  @versions.get(@blocks[block].position) is some(versions) and versions.has(block)
}

fn Draft.exit_at(edit self, cursor: Cursor) -> Jump {
  claim @only_added_blocks(old self)
  claim result.turns == cursor.turns and aims_at(@blocks, :jump(result), cursor.restarted())

  @blocks.push(Block { position: cursor.position, emptied: cursor.emptied, is_exit: true })
  cursor.jump(@blocks.size - 1)
}

fn Cursor.jump(self, block: Size) -> Jump { Jump { to: u32(block), cards: @cards, turns: @turns } }

fn Cursor.advance(edit self, variables_used: Size) {
  @position.operations += 1
  @position.variables += variables_used
  @cards += 1
  @turns += draw_turns
}

fn Cursor.slot_of(self, column: Column) -> Slot {
  if @emptied.has(column) { zero_slot } else { column }
}

fn Cursor.read(edit self, card: Variable) -> Slot {
  claim every live: Live {
    live.slots[result] == live.machine(old self).number(card)
      and live.machine(self) == live.machine(old self).read(card)
  }

  slot = @slot_of(card.column)
  @turns += read_turns
  if card.keeps { @turns += restore_turns } else { @emptied.add(card.column) }
  slot
}

// Returns the slot that had the column's number until now.
fn Cursor.write(edit self, card: Variable) -> Slot {
  slot = @slot_of(card.column)
  @turns += write_turns
  @emptied.remove(card.column)
  slot
}

// A bit for each column, since these sets are copied and compared at every branch.
pub type ColumnSet { words: [u64; 16] = [0; 16] }

pub fn ColumnSet.has(self, column: Column) -> Bool { @words[column / 64] & bit(column) != 0 }

fn ColumnSet.add(edit self, column: Column) {
  claim every other: Column { @has(other) == (other == column or (old self).has(other)) }

  @words[column / 64] |= bit(column)
}

fn ColumnSet.remove(edit self, column: Column) {
  claim every other: Column { @has(other) == (other != column and (old self).has(other)) }

  @words[column / 64] &= ~bit(column)
}

fn ColumnSet.is_empty(self) -> Bool { self == ColumnSet {} }

fn bit(column: Column) -> u64 { u64(1) << (column % 64) }

// The cursor of a block that starts here.
pub spec fn Cursor.restarted(self) -> Cursor { Cursor { position: @position, emptied: @emptied } }

// The last block has ended.
spec fn Draft.is_closed(self) -> Bool { @steps.last() is none | some(:jump(_) | :leave) }

// The next step may be one that starts from the cursor.
spec fn Draft.is_ready_for(self, cursor: Cursor) -> Bool {
  @is_closed() or (@notes.last()?.after == cursor and @steps.last() != :enter_loop)
}

// Steps have been added, and the first of them starts from the cursor.
spec fn Draft.goes_on_from(self, earlier: Draft, cursor: Cursor) -> Bool {
  first = earlier.steps.size
  earlier.blocks.is_prefix_of(@blocks)
    and earlier.steps.is_prefix_of(@steps)
    and earlier.notes.is_prefix_of(@notes)
    and @notes.get(first)?.before == cursor
    and @steps.get(first) is not some(:leave | :repeat(_))
}

spec fn Draft.only_added_blocks(self, earlier: Draft) -> Bool {
  earlier.blocks.is_prefix_of(@blocks) and @steps == earlier.steps and @notes == earlier.notes
}

// If the step has a jump, that holds the number of a block which starts from `landing`.
spec fn aims_at(blocks: [Block], step: Step, landing: Cursor) -> Bool {
  if step.way_out() is some(jump) {
    jump.to < blocks.size and blocks[jump.to].cursor() == landing
  }
}

// The first `count` blocks have their steps, in order.
spec fn are_laid_out(blocks: [Block], notes: [Note], count: Int) -> Bool {
  count <= blocks.size and every at in 0..count {
    notes.get(blocks[at].start)?.before == blocks[at].cursor()
      and every earlier in 0..at { blocks[earlier].start < blocks[at].start }
  }
}

// The step starts from the cursor, and so does the block that it's in.
spec fn is_entry(blocks: [Block], notes: [Note], step: Int, cursor: Cursor) -> Bool {
  notes.get(step)?.before == cursor and cursor.turns == 0 and every at, block in blocks {
    if block.start <= step and (at + 1 == blocks.size or step < blocks[at + 1].start) {
      block.cursor() == cursor
    }
  }
}
