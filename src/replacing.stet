// How `punch` replaces a deck's two files: what it refuses to write over, and the order of writing
// that keeps a stopped punch from mixing two decks. It's a part of main, which alone may use files.
part of main

// What a punch leaves in place of the operation chain if it's stopped.
const half_punched = "This deck was only half punched. Punch it again.\n"

// A file that's to be replaced may be of any size, so it's read in pieces that end with a card.
pub const piece_size = 4096 * cards.operation_card_size * cards.variable_card_size

// The refusals come in the order in which they're reported, and before either file is changed.
fn replace_deck(deck: Deck, source: cli.File, operations: cli.File, variables: cli.File) {
  refuse_same_file(source.path(), operations.path())
  refuse_same_file(source.path(), variables.path())
  refuse_same_file(operations.path(), variables.path())
  refuse_unless_old_chain(operations, :operations)
  refuse_unless_old_chain(variables, :variables)
  refuse_to_empty_deck(deck, source, operations.path(), variables.path())
  save_deck(deck, operations.path(), variables.path())
}

fn refuse_same_file(a: Path, b: Path) {
  if io.is_same_file(a, b) {
    fail BadFile { message: "the script and the two chains have to be three different files" }
  }
}

// Refuses to replace anything but this chain's cards, or what a stopped punch leaves.
fn refuse_unless_old_chain(file: cli.File, chain: Chain) {
  if not would_lose_bytes(file.path()) { return }

  held = io.open(file.path())
  if is_half_punched(held) or holds_only_cards(held, chain) { return }

  problem = "this file isn't a chain of {report.chain_word(chain)} cards"
  advice = "Remove it first if it's really to be replaced"
  fail BadFile { message: "{file.text()}: {problem}. {advice}" }
}

// A `list` that fails gives a script with no cards through a pipe, which mustn't wipe the deck.
fn refuse_to_empty_deck(deck: Deck, source: cli.File, operations: Path, variables: Path) {
  has_no_cards = deck.operations.is_empty() and deck.variables.is_empty()
  if has_no_cards and (would_lose_bytes(operations) or would_lose_bytes(variables)) {
    advice = "Remove the old chains first if they're really to be emptied"
    fail BadFile { message: "{source.text()}: this script has no cards. {advice}" }
  }
}

fn is_half_punched(file: io.File) -> Bool {
  file.size() == half_punched.size and read_piece(file, 0, half_punched.size) == half_punched.bytes
}

fn holds_only_cards(file: io.File, chain: Chain) -> Bool {
  size = file.size()
  for at in 0..size by piece_size {
    if not are_cards(read_piece(file, at, min(piece_size, size - at)), chain) { return false }
  }

  true
}

fn read_piece(file: io.File, at: Size, size: Size) -> List<u8> {
  file.read_exact(at, size) else fail file.error(:changed)
}

fn are_cards(bytes: [u8], chain: Chain) -> Bool {
  match chain {
    :operations => _ = cards.read_operations(bytes) catch _ { return false }
    :variables => _ = cards.read_variables(bytes) catch _ { return false }
  }

  true
}

// Whether a chain that's saved here would take the place of an ordinary file that isn't empty.
fn would_lose_bytes(path: Path) -> Bool {
  io.stat(path) is some(stat) and stat.kind == :file and stat.size > 0 and not is_own_stream(path)
}

// A link to standard output or error, such as /dev/stdout, is written as a stream even if that goes
// to an ordinary file. That same file is replaced if it's given by its own name.
fn is_own_stream(path: Path) -> Bool {
  io.stat_no_follow(path)?.kind == :link
    and (io.is_same_file(path, "/dev/stdout") or io.is_same_file(path, "/dev/stderr"))
}

fn save_deck(deck: Deck, operations: Path, variables: Path) {
  // Two files can't be replaced at once, and one deck's operations may be in step with another's
  // variables. So the operation chain is spoiled just before the variable chain takes its place.
  io.save_or_print(variables, add => {
    add(cards.punch_variables(deck.variables))
    spoil(operations)

    // Two names for one file can't be told apart until it exists.
    refuse_same_file(operations, variables)
  })

  io.save(operations, cards.punch_operations(deck.operations))
}

// Replaces a chain with words that aren't a card.
fn spoil(chain: Path) {
  io.save_with(chain, add => add(half_punched)) catch io.Error { reason: :invalid, .. } {
    // It's a device, which holds no old chain, or else a bad name, which fails here too.
    io.save(chain, "")
  }
}
