# Brass Mill
Brass Mill emulates an imaginary calculating engine that's turned by a crank. It's for writers of
steam-age alternate history who want their engine to behave the same way in every story. You give it a
deck of punched cards, and it prints the engine's answers and bells, and how long the cranking would take.
It gets through years of cranking in a second or less.

A deck has two chains of cards. The **operation chain** says what to do, and the **variable chain** names
the columns of decimal wheels to do it on.

- [REFERENCE.md](REFERENCE.md) is the user's reference, with every command, card and cost.
- [PROGRAMMING.md](PROGRAMMING.md) is for whoever changes the program.

## Punch and run a deck
You write a deck as a script. This is the whole of decks/squares.txt:

    # Prints the squares of 3, 2 and 1, and rings the bell.
            set 3                 | V0
            set 1                 | V1
    again:  multiply              | V0 keep, V0 keep, V2
            print                 | V2
            subtract              | V0, V1 keep, V0
            wind-if-nonzero again | V0 keep
            bell

Each line has an operation card to the left of the bar, and its variable cards to the right. So the
`multiply` line reads column V0 twice, and writes the product to V2. Reading a column empties it, unless
the card says `keep`, which costs an extra turn. `wind-if-nonzero` winds both chains back to the label
`again` until V0 is zero, and every card that it passes costs a turn.

From the project's top folder, build the program, punch the script's two chains, and run them:

    stet build -o out/brass-mill
    out/brass-mill punch decks/squares.txt squares.ops squares.vars
    out/brass-mill run squares.ops squares.vars

The run prints each answer after the time at which it came:

    0d 00:00:40  9
    0d 00:01:52  4
    0d 00:03:02  1
    0d 00:03:24  bell
    finished after 102 turns: 3 minutes 24 seconds at 30 turns a minute

Add `--trace` to see each card as it's drawn. If the crew only works in shifts, a
[rota](REFERENCE.md#rotas) gives each answer its date. `--set` sets a column by hand, as in this count of
the primes below 1,000, which takes the engine four and a half days:

    out/brass-mill punch decks/primes.txt primes.ops primes.vars
    out/brass-mill run primes.ops primes.vars --set V0=1000

There are more scripts in decks/. pi.txt works in fixed point, roots.txt prints a table of square roots,
and invoice.txt reuses its operation cards on other columns. In slipped.txt the chains fall out of step, so
the engine stops and names both cards.

## Limits
- The engine has 1,000 columns of 18 digits, and stops if an answer doesn't fit.
- Loops slow sharply once their numbers pass seven digits.
- Ctrl-C can cut the last line of output short.
- Only LF and CR end a comment, and not U+2028 or the like, which some editors show as a line break.
- A branch that `punch` accepts can still miss its label, unless the script meets
  [three conditions](REFERENCE.md#branches-that-may-miss-their-label).
- A chain has no checksum, so damage that happens to make another valid card isn't noticed.
- `punch` won't replace a damaged chain until you remove it, but does replace text that happens to be
  valid cards.
- A `punch` that overlaps another `punch`, or a `run`, on the same files can mix two decks.
- A named pipe is refused for the operation chain that `punch` writes.
- If standard output or error is opened only for reading (`1< file`), `punch` replaces that file through a
  link without checking it.

## What's proved and what's tested
**It's proved** that the engine's arithmetic is exact, that each card does and costs what the reference
says, and that chains which are out of step stop the engine. So are reading cards from their bytes,
looking up a label, and placing each turn in a rota's shifts. A proof covers every input, but doesn't rule
out a crash or a hang unless it says so.

**The proofs take two things as given,** and both are tested. For speed, the program makes many passes of
a simple loop at once, in floating point. It's taken as given that those passes follow the rules, and that
floats are exact on whole numbers of up to seven digits.

**The rest is only tested.** That includes reading scripts, rotas and options, which files `punch`
replaces, the loop that drives a run, and writing anything out: an answer's digits, times and dates, trace
lines, and the cards that a message names.

### The details
There are two ways through a deck. The **plain engine** draws one card at a time. The **express** is
faster, and does most of every run that has no `--trace`. When it makes many passes of a loop at once, that
loop is in **lanes**. "The rules" are what each card does and costs, as in the reference's tables.
src/rules.stet states them, with the arithmetic from src/mill.stet and src/carrying.stet.

**Proved of the plain engine,** which draws every card of a run with `--trace`, and ends any other:
- Any answer that the mill gives is exact, and it jams only on a division by zero or an answer that
  doesn't fit. Every carry and borrow costs a turn.
- Each card follows the rules: the columns that it reads and writes, `keep`, when a branch is taken
  and where it lands, what's printed, and the turns. It meets a fault only where the rules refuse it.
- A destructive read leaves zero and takes 1 turn, and a restoring read keeps the number and takes 2.
  No card changes a column that it only keeps, or doesn't name.
- A branch costs a turn for every card that either chain is wound past, and no other card winds a
  chain.
- An operation stops as out of step exactly when its variable cards are wrong or missing. Nothing has
  then moved, and the variable card that's blamed is the first wrong one.
- A jam reports the two numbers that were read, and whether it was a division by zero. A chain that's
  reported as wound too far would have been. Either card has then been drawn and made its reads, and
  no more.
- The engine pauses at each answer and bell, and stops at a halt, a fault or the turn limit. If the
  operation cards run out first, it finishes only if no variable card is left.

**Proved of the express:**
- On any number of cores, its answers, bells, turns and columns, and where it leaves the chains, are
  those of the rules. So it never goes past a halt, a jam or chains that are out of step. Nor does it
  pass the turn limit. **This takes it as given that loops in lanes are run rightly**
  (`lanes_are_right`). roots.txt has no such loop, but most of primes.txt runs in lanes.
- The core that scouts a stretch of cards and the core that counts its turns end at the same card, with
  the same numbers, in lanes too. That each stretch starts where the last one ended is checked at run time.
- No number in a lane outgrows seven digits. Where the lanes skip a branch's test to save time, none of
  them would have left the loop there. Both leave out a lane that has divided by zero, and **take it as
  given that floats are exact** on whole numbers of that size (`floats_are_exact`).

**Proved of the card reader:** No file can crash it. Every card is read as it's punched, or else the
first that isn't a valid card is named. A chain is punched as just its cards, in order, and no two
cards have the same bytes.

**Proved of a rota that has been read,** with src/rota_rules.stet saying what its shifts mean:
- Every turn falls wholly in a shift that's worked, and not before `start`. It begins and ends when that
  shift's pace says, in whole seconds.
- No working time from `start` on is skipped or used twice, and no turn begins before an earlier one has
  ended.
- The turn limit for `until` is the number of turns between `start` and then, up to what the turn counter
  holds. A card that's been drawn is still finished, so a run can end after `until`.

The proofs of a turn's date assume that the search for its shift returns. That the run is given the limit
for `until`, and each line the time of the right turn, is only tested.

**Proved of looking up a label:**
- A target finds the label that's written exactly like it, whatever others there are.
- Failing that, it finds the label that differs from it only in capitals. If there's none, or more than
  one, it's refused.
- A label is refused as a repeat if, and only if, an earlier one is written exactly like it.

Reading labels and targets from a script, and measuring between them, are only tested.

**Proved of the command:** `run` and `list` flush their last line before they exit with 0, 1 or 3. That a
flush notices lost output is only tested.

**Only tested:**
- `lanes_are_right`: which loops go into lanes, that a pass there does what its cards do, that none
  is made after a division by zero, and its turns. The lanes are compared with the plain engine on
  generated loops, loops within loops and any starting numbers. Their count of carries is tried on
  every number of seven digits.
- `floats_are_exact`, at the edges and on generated numbers. Division is tried with every positive
  divisor, on both sides of each of its multiples.
- That the express gets anywhere. One that left every card to the plain engine would meet its claims.
- The command's own loop, which passes a run between the express and the plain engine, and prints it.
  Whole runs are compared with a model that moves one card and one wheel at a time, with and without
  `--trace`, on columns all over the store, and for up to 20 million turns.
- That the codes of the cards are the reference's, and that `punch` and `list` undo each other.
- That branches land on their labels, and which ones `punch` refuses. The decks of generated scripts
  are followed both ways at every branch, and the refusals are compared with a model of the rule.
- Which labels are refused for a stray colon. Generated scripts are compared with a search of their lines.
- What a `punch` leaves if it fails, is killed or loses power, and that it can be punched over.
- Which files `punch` replaces, and that a script with no cards empties none. Generated contents are put
  in both files, and compared with what `list` accepts.
- Reading a rota, the calendar, and the last line's length and count of shifts. Generated rotas are
  compared with a model that goes a minute at a time. That an accepted rota has no overlap is also
  checked on every run.
- That a rota changes nothing but the times and the limit. Generated decks are run with and without one.
- That capitals change no card and nothing in a rota, on generated decks and rotas with random capitals.
- That what a message quotes is found in its file, on examples and on scripts and rotas with random slips.
- Reading scripts and the command line, and setting the columns that a run starts with.

Outside the card reader, indexes and sums that aren't proved safe are checked at run time.
