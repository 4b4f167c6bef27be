# Brass Mill: the user's reference
This page gives the rules in full. [README.md](README.md) shows how to punch and run a first deck, and
lists the program's limits.

## Commands
| Command | What it does |
|-|-|
| `punch SCRIPT OPERATIONS VARIABLES` | Makes the two files of cards from a script |
| `run OPERATIONS VARIABLES` | Cranks the engine on those two files |
| `list OPERATIONS VARIABLES` | Prints them as a script, with the cards' numbers |

| Option of `run` | What it does |
|-|-|
| `--set V0=1000` | Sets a column by hand before the run |
| `--rpm N` | Turns the crank N times a minute, in place of 30 |
| `--max-turns N` | Gives up after N turns, for a deck that may never halt |
| `--trace` | Shows each card as it's drawn |
| `--columns` | Shows the columns that aren't at zero at the end |
| `--rota FILE` | Cranks in shifts, and dates each line. A second `--rota` is refused |

A card that's been drawn is always finished, so a run can end past `--max-turns`. An answer or a bell is
timed at the end of its card, and a line of a trace at the start.

`run` exits with 0 if the engine finished, 1 if a fault stopped it, and 3 at the turn limit. Any command
exits with 2 for a bad file or option, or for output that can't be written, and with 141 if its reader
goes away.

A long run uses all the computer's cores, unless `STET_CORES=1` in the environment keeps it to one.

## The engine
The store has 1,000 columns, V0 to V999, which start at zero. Each has a sign and 18 decimal wheels.

The engine draws an operation card, and then the variable cards that it uses. A variable card names a
column, and is punched for one **role**. A read empties its column, unless the card says `keep`.

| Operation | Code | Roles of its variable cards | What it does |
|-|-|-|-|
| `add`, `subtract` | `+`, `-` | first, second, result | |
| `multiply P` | `*` | first, second, result | Drops the product's last P digits |
| `divide P` | `/` | first, second, result | Adds P zeros to the first number, divides, and rounds toward zero |
| `remainder` | `%` | first, second, result | The answer has the first number's sign |
| `set N` | `=` | set | Writes N |
| `print P` | `.` | print | Prints a column with P decimal places |
| `wind O V` | `@` | | Winds the operation chain by O cards, and the variable chain by V |
| `wind-if-zero O V` | `0` | test | The same, if the column was zero |
| `wind-if-nonzero O V` | `#` | test | The same, if it wasn't |
| `wind-if-negative O V` | `<` | test | The same, if it was below zero |
| `bell` | `!` | | Rings the bell |
| `halt` | `;` | | Finishes, as the engine also does when both chains end together |

P is from 0 to 18, and is 0 if it's left out. Winding starts from just after the branch and its test
card, so `wind +0 +0` goes nowhere, and `wind -1 +0` repeats itself.

The chains are **out of step** if a variable card has the wrong role, or one chain ends too soon. The
engine then stops before it does any of that operation:

    brass-mill: out of step: operation card 3 (multiply) needs a "first" card, but met variable card 4 (second V0 keep)

It also stops if an answer needs more than 18 wheels, on a division by zero, or if a chain would be
wound past its start or its end.

### What the work costs
| Work | Turns |
|-|-|
| Drawing an operation card | 1 |
| A destructive read | 1 |
| A restoring read (`keep`) | 2 |
| Writing a column | 1, or 2 if it isn't at zero and has to be cleared |
| Adding or subtracting | 1, and 1 for each wheel that carries or borrows. So 999 + 1 takes 4 |
| Multiplying | An addition for each unit in each digit of the second number, with its carries, and P more |
| Dividing, or a remainder | A subtraction for each unit in each digit of the quotient, with its borrows, and P more |
| Winding | 1 for each card passed on each chain, forward or backward |
| Printing | 5 |
| Ringing the bell | 1 |

## Scripts
Each line is `label: operation | variable cards  # comment`, and any part may be left out. A line
ends with LF, CR LF or a lone CR, in any mixture.

    again:  multiply              | V0 keep, V0 keep, V2
            wind-if-nonzero again | V0 keep
                                  | first V20, second V21 keep, result V1

A variable card needs no role if its line has just the cards that the operation uses. A label marks a
place on both chains. A branch takes one label for both, or else a label or a distance for each.

### Stray colons
A label that's spelt like an operation, in any capitals, is refused if its line has no operation and no
branch's target finds it. So `print: print | V0` is good, and so is a `halt:` that a branch goes to. The
first such label is reported, if the script has no other mistake:

    brass-mill: deck.txt:3: "Halt" is a label that no branch goes to. If it's meant as an operation, remove the stray colon

### Branches that may miss their label
A card can only hold a distance, so `punch` measures to a label from the branch's own line. It takes
the variable cards above that line as used, and the branch's test card as the next. If the variable
chain will stand anywhere else, the branch misses its label, so `punch` counts the cards first.

An operation's **own cards** are the variable cards on its line and below it, up to the next
operation. Only their count matters. A branch that takes a label for the variable chain, alone or as
its second target, is refused if:
- it's conditional, and has no card of its own; or
- an operation above it has fewer cards of its own than it uses, or has more and isn't a branch; or
- a variable card is written above the script's first operation.

For the last two, `punch` looks back only to the nearest plain `wind` or `halt` above the branch. That
operation, its own cards and everything above it don't count. The first such branch is reported, and
neither file is changed:

    brass-mill: deck.txt:4: this branch may miss its label, since the operation on line 3 uses 1 variable card, but has 0 of its own. Move the cards, or give a distance for the variable chain, perhaps +0

That distance is a guess. It supposes that the chain is in place at the line that's named, and that
the engine comes straight down from there. A branch with a distance for the variable chain is never
refused by this rule, so a faulty deck can still be made on purpose.

**Where a deck reuses cards, a branch that's accepted can still miss.** Spare cards under a branch, as
in invoice.txt, are taken as used, though a loop may end before it has used them all. A branch is
sure to land on its label if every branch in the script takes a single label, no conditional branch
has spare cards, and no variable card is written between a label and the next operation or the
script's end.

## Rotas
Without a rota, the crank turns day and night. A rota says when there's a crew to turn it:

    start 1851-05-03 17:59
    shift mon-sat 08:00-18:00
    shift fri 22:00-06:00 rpm 20   # the night crew
    closed 1851-05-05
    until 1851-10-11 17:00

With that as its `--rota`, squares.txt prints:

    Sat 1851-05-03 17:59:40  9
    Tue 1851-05-06 08:00:52  4
    Tue 1851-05-06 08:02:02  1
    Tue 1851-05-06 08:02:24  bell
    finished after 102 turns: 3 minutes 24 seconds of cranking in 2 shifts, ending Tue 1851-05-06 08:02:24

| Line | How many | What it means |
|-|-|-|
| `start DATE TIME` | Just one | Cranking begins then if a shift is under way, or else with the next shift |
| `shift DAYS TIME-TIME` | One or more | Begins each week on a day from `mon` to `sun`, or on each of a range, which may wrap, as `fri-mon` does. If its end isn't later than its beginning, it ends the next day. Its pace is `--rpm`, unless `rpm N` follows |
| `closed DATE` | Any number | Cancels the whole of each shift that begins on that date |
| `until DATE TIME` | At most one | Acts as `--max-turns` would with the turns that fit between `start` and then. The lower limit wins, and a drawn card is still finished |

Lines come in any order, with spaces, comments and line endings as in scripts. Dates are Gregorian,
from 0001-01-01 to 9999-12-31, times are 00:00 to 23:59, and every day has 24 hours. Shifts may touch,
but never overlap. A bad rota is refused before the crank turns, with its first bad line, or else with
what's missing:

    brass-mill: crew.txt:3: this shift overlaps the one on line 2

An answer or a bell is dated at the end of its card's last turn, and a trace line at the start of its
card's first. So an answer that just fills a shift is dated at that shift's end, and the next trace
line at the next shift's beginning. Years go on past 9999.

The last line counts only the time that the crank turned, and each day's shift in which a turn was
made. Its ending is the end of the last turn, or `start` if there was none.

## Capital letters
The letters A to Z may be capital or small, in any mixture, in a script's operations, roles, `keep` and
columns, in a rota's words and days, and in the column of `--set`. So `ADD | First v0 Keep, v1, V2` and
`Shift Mon-SAT 08:00-18:00` are good lines. Capitals do matter in the names of commands, options and files.

`list`, traces and `--columns` always write `add` and `V0`. A message quotes a word as it was typed.
It quotes a rota's line or a script's operation from its first word to its last, with its capitals, spaces
and tabs, but without any label, comment or variable cards.

A branch's target finds the label that's written just like it, or else the only one that differs from it
in capitals, so `wind AGAIN` finds `Again:`. A script may have both `Top:` and `TOP:`, as two labels, and
`wind top` is then refused:

    brass-mill: deck.txt:3: "top" could mean the label "Top" or "TOP". Give it the capitals of the one that's meant

## Cards as bytes
A chain's file is its cards, one after another, with no header. Numbers are big-endian, in two's
complement, and codes are ASCII.

- An **operation card** is 9 bytes: its code, and then N or P in 8 bytes, or O and V in 4 each, or else
  8 zeros.
- A **variable card** is 3 bytes: its role's code, and the column in 2. The codes are `a` first,
  `b` second, `r` result, `n` set, `p` print and `t` test. `A`, `B`, `P` and `T` are restoring reads.

Anything else is refused, with the card's number, before the crank turns. There's no checksum, so
damage that happens to make another valid card isn't noticed.

Any operation chain may be run with any variable chain, and nothing marks two files as a pair. So a
`punch` that overlaps another `punch`, or a `run`, on the same files can mix two decks.

### What `punch` replaces
`punch` replaces an ordinary file, or one that a link leads to, only if it's empty, holds nothing but
valid cards of the chain that's to go there, or is the line of text that a stopped `punch` leaves.
Otherwise it names the file, the operation chain's if both are wrong, and changes neither:

    brass-mill: b.txt: this file isn't a chain of operation cards. Remove it first if it's really to be replaced

So a damaged chain has to be removed by hand, and text that happens to be valid cards is replaced.

A script with no card of either kind is refused if either chain's file is an ordinary file that isn't
empty, so a `list` that fails can't wipe a deck through a pipe.

Devices, pipes and standard output are written without these checks, within the
[limits](README.md#limits) on named pipes and read-only streams. A mistake in the script is reported
first, then one file named twice, then a file that mustn't be replaced, and then a script with no cards.
