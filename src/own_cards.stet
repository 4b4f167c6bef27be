// Finds the first branch of a script that may miss its label. A label is measured from where the
// variable cards are written, which is only where the chain will stand if each operation uses just
// its own cards: those on its line and below it, up to the next operation.
import ./cards { Operation }

// An operation and its own cards. The cards above the first operation are a group without one.
data Group {
  operation: Operation? = none,
  line_number: Int = 0,
  takes_label: Bool = false,
  used: Size = 0,
  written: Size = 0,
  last_card_line: Int = 0,
}

// The variable chain may reach the branch on this line `lag` cards short of where it's written.
pub type Doubt { pub readonly line_number: Int, pub readonly lag: Int, misfit: Group }

// `misfit` is the first group with cards out of place since the last plain wind or halt, and `lag`
// adds up the cards that such groups leave unused.
pub type CardCounts {
  group: Group = Group {},
  misfit: Group? = none,
  lag: Int = 0,
  doubt: Doubt? = none,
}

pub fn CardCounts.new() -> CardCounts { CardCounts {} }

// The operation uses `used` variable cards. `takes_label` says that it's a branch with a label for
// the variable chain.
pub fn CardCounts.add_operation(
  edit self,
  operation: Operation,
  used: Size,
  takes_label: Bool,
  line_number: Int,
) {
  @end_group()
  @group = Group { operation, line_number, takes_label, used }
}

pub fn CardCounts.add_cards(edit self, count: Size, line_number: Int) {
  @group.written += count
  @group.last_card_line = line_number
}

pub fn CardCounts.finish(edit self) -> Doubt? {
  @end_group()
  @doubt
}

fn CardCounts.end_group(edit self) {
  // Spare cards under a branch are taken as used, since a loop may go on through them.
  spare = @group.written - @group.used
  fits = spare == 0 or (spare > 0 and @group.operation is some(:wind(_, _)))
  if not fits and @misfit is none { @misfit = @group }
  if @group.takes_label and @doubt is none and @misfit is some(misfit) {
    @doubt = Doubt { line_number: @group.line_number, lag: @lag, misfit }
  }

  if @group.operation is some(:wind(:always, _) | :halt) {
    // The engine can only get below this card by a branch, which puts the chain in a new place.
    @misfit = none
    @lag = 0
  } else if not fits {
    @lag += spare
  }
}

// Says which cards are out of place.
pub fn Doubt.reason(self) -> Text {
  group = @misfit
  if group.operation is none {
    return "line {group.last_card_line} has a variable card above the first operation"
  }

  used = group.used.with_noun("variable card")
  counts =
    "the operation on line {group.line_number} uses {used}, but has {group.written} of its own"
  if group.last_card_line > group.line_number {
    "{counts}, down to line {group.last_card_line}"
  } else {
    counts
  }
}
