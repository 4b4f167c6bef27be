// Finds the loops whose passes don't have to wait for each other. In those, the only numbers that
// one pass hands to the next are counters, which go up or down by the same stride each time.
//
// A loop is restated in rows. A row holds one number for each of many passes, and is written once.
import ./cards { Column }
import ./mill { Number }
import ./plan { Jump, Slot, Slots, Step, zero_slot }

// This keeps a loop's rows in the processor's cache, and its turns within what lanes.stet can
// count.
pub const max_steps = 64

pub type Row = u8

// A number that's the same in every pass.
pub type Constant = slot(Slot) | number(Number)

// The row has the counter's number at the start of each pass.
pub data Counter { row: Row, slot: Slot, stride: Row, is_falling: Bool }

pub data Rows { first: Row, second: Row, result: Row }

pub type RowStep =
  | add(Rows)
  | subtract(Rows)
  | multiply(Rows)
  | divide(Rows, left_over: Row)
  | clear(Row)  // A column that holds this is written over.
  | stop_if_zero(Row)
  | stop_if_nonzero(Row)
  | stop_if_negative(Row)
  | stop_unless_negative(Row)

pub data Loop {
  back: Jump,
  row_count: Row = 0,
  constants: List<(Row, Constant)> = [],
  varying: List<Row> = [],  // All of the other rows.
  counters: List<Counter> = [],
  steps: List<RowStep> = [],
  results: List<(Column, Row)> = [],    // What a pass leaves in the columns that it writes.
  leftovers: List<(Column, Row)> = [],  // Those results that the next pass writes over unread.
}

// Looks for such a loop at the start of a block's steps, whose jumps hold the numbers of blocks.
pub fn find(steps: [Step], block: Size) -> Loop? {
  last = try steps.first_items(max_steps).find_where(step => step.way_out()?.to == u32(block))
  body = steps[..last]
  var finder = Finder {
    found: Loop { back: try steps[last].way_out() },
    written: Set.of(body.filter_map(step => column_written(step))),
  }

  for step in body {
    if not finder.restate(step) { return none }
  }

  finder.close(steps[last])
  finder.finish()
}

fn column_written(step: Step) -> Slot? {
  match step {
    :add(slots) | :subtract(slots) | :remainder(slots) | :move(slots) => slots.result
    :multiply(slots, _) | :divide(slots, _) => slots.result
    :set(column, _, _) => column
    else => none
  }
}

type Finder {
  found: Loop,
  written: Set<Slot>,
  rows: Map<Slot, Row> = Map(),       // What each slot holds at this point in the pass.
  handed_on: List<(Slot, Row)> = [],  // What the pass reads from the one before.
  cleared_unread: List<Column> = [],
}

// Returns false for a step that rows can't do.
fn Finder.restate(edit self, step: Step) -> Bool {
  match step {
    :add(slots) => @push(:add(@work(slots)))
    :subtract(slots) => @push(:subtract(@work(slots)))
    :multiply(slots, 0) => @push(:multiply(@work(slots)))
    :divide(slots, 0) => @write(slots.result, slots.was, @divide(slots).0)
    :remainder(slots) => @write(slots.result, slots.was, @divide(slots).1)
    :move(slots) => @write(slots.result, slots.was, @read(slots.first))
    :set(column, was, number) => @write(column, was, @constant(:number(number)))
    :jump_if_zero(slot, _) => @push(:stop_if_zero(@read(slot)))
    :jump_if_nonzero(slot, _) => @push(:stop_if_nonzero(@read(slot)))
    :jump_if_negative(slot, _) => @push(:stop_if_negative(@read(slot)))
    else => return false
  }

  true
}

// The last jump ends the loop when it isn't taken.
fn Finder.close(edit self, step: Step) {
  match step {
    :jump_if_zero(slot, _) => @push(:stop_if_nonzero(@read(slot)))
    :jump_if_nonzero(slot, _) => @push(:stop_if_zero(@read(slot)))
    :jump_if_negative(slot, _) => @push(:stop_unless_negative(@read(slot)))
    else => {}
  }
}

// Returns none if a pass hands on anything but a counter.
fn Finder.finish(take self) -> Loop? {
  for (slot, row) in @handed_on {
    counter = try @counter(slot, row, try @rows.get(slot))
    @found.counters.push(counter)
  }

  for slot in @written { @found.results.push((Column(slot), try @rows.get(slot))) }
  for column in @cleared_unread {
    row = try @rows.get(column)
    @found.leftovers.push((column, row))
    @found.steps.push(:clear(row))
  }

  take @found
}

fn Finder.counter(self, slot: Slot, row: Row, last: Row) -> Counter? {
  for step in @found.steps {
    stride = match step {
      :add(rows) | :subtract(rows) if rows.result == last and rows.first == row => rows.second
      :add(rows) if rows.result == last and rows.second == row => rows.first
      else => continue
    }

    if @found.constants.any(((constant, _)) => constant == stride) {
      return Counter { row, slot, stride, is_falling: step is :subtract(_) }
    }
  }

  none
}

fn Finder.push(edit self, step: RowStep) { @found.steps.push(step) }

fn Finder.work(edit self, slots: Slots) -> Rows {
  rows = @rows_for(slots)
  @write(slots.result, slots.was, rows.result)
  rows
}

// Returns the rows of the quotient and the remainder.
fn Finder.divide(edit self, slots: Slots) -> (Row, Row) {
  rows = @rows_for(slots)
  left_over = @varying_row()
  @push(:stop_if_zero(rows.second))
  @push(:divide(rows, left_over))
  (rows.result, left_over)
}

fn Finder.rows_for(edit self, slots: Slots) -> Rows {
  Rows { first: @read(slots.first), second: @read(slots.second), result: @varying_row() }
}

fn Finder.read(edit self, slot: Slot) -> Row {
  if @rows.get(slot) is some(known) { return known }
  row = if @written.has(slot) { @varying_row() } else { @constant(:slot(slot)) }
  if @written.has(slot) { @handed_on.push((slot, row)) }
  @rows[slot] = row
  row
}

fn Finder.write(edit self, column: Column, was: Slot, row: Row) {
  if was != zero_slot {
    if @rows.get(was) is some(held) { @push(:clear(held)) } else { @cleared_unread.push(column) }
  }

  @rows[column] = row
}

fn Finder.constant(edit self, constant: Constant) -> Row {
  row = @new_row()
  @found.constants.push((row, constant))
  row
}

fn Finder.varying_row(edit self) -> Row {
  row = @new_row()
  @found.varying.push(row)
  row
}

fn Finder.new_row(edit self) -> Row {
  @found.row_count += 1
  @found.row_count - 1
}
