# Notes

## Open questions
There are none.

## Rules that must always hold
1. The same cards always give the same answers, bells, faults and columns, after the same number of turns,
   on any number of cores, and with or without `--trace` or a rota. The one exception is the turn limit
   that a rota's `until` sets.
2. An answer is never silently wrong. The mill's arithmetic is exact, or the engine stops.
3. A destructive read leaves its column at zero. A restoring read leaves it as it was, and costs
   more. Neither disturbs another column.
4. Every carry costs a turn.
5. Winding costs a turn for every card passed, in either direction, with both chains' cards added up.
6. If the chains fall out of step, the engine stops before it does any of that operation, and names
   both cards.
7. Bytes that aren't a valid card are refused, with the card's number, before the crank turns. Damage
   that makes another valid card isn't noticed.
8. By a rota, every turn falls in a shift that's worked, and not before `start`. No working minute is
   skipped or used twice, so times never go backward.
9. If `punch` accepts a script, every branch that's taken lands on its label on both chains, provided
   that each branch takes a single label, no conditional branch has spare cards, and no variable card
   is written between a label and the next operation or the script's end. A target that could mean
   several labels is always refused, since a guess could send a branch astray.
10. A script gives the same cards, or the same mistake, whichever line endings it has.
11. The capitals in an operation, a role, `keep`, a column's name or a rota's words never change a card,
    an answer or a date.
12. Whatever a message quotes from a script or a rota is found in that file, with its capitals, spaces
    and tabs. The exception is that any control character but a tab is written as an escape, such as
    `\x1b`, so that a file can't drive the terminal. So are line separators and marks that change the
    direction of text.
13. Whatever `list` prints can be punched to new files.
14. `punch` never replaces its script, or an ordinary file that holds anything but that chain's valid
    cards or a stopped `punch`'s line. It never empties a deck for a script with no cards. The exception
    is a link to standard output or error, such as /dev/stdout, which is written as a stream with no
    look at what it holds, even if it goes to an ordinary file. If that stream was opened only for
    reading, its file is replaced unchecked. Under its own name, that file is checked like any other.
15. A `punch` that fails or is killed leaves the old deck, the new one, or one that `run` refuses, and
    any script that has a card can be punched over what it leaves. A script with no cards is refused
    even over a stopped `punch`'s line, since the other chain may be the old deck's.

## Other rules
These are the rules that aren't in SPEC.md, or in README.md and its reference, REFERENCE.md.

### Runs
- Cards are numbered from 1 on each chain. A chain that has run out is named by the number that its
  next card would have had, with "end of chain".
- A branch that lands on a whole other group of the right roles is in step, since that's how one run of
  operation cards is reused on other columns.
- A `halt` finishes the run even if variable cards are left.
- The first number is read before the second. So a column that's named twice gives zero the second
  time, unless the first read keeps it.
- A card that jams the mill, or would wind a chain too far, is charged for being drawn and for its
  reads, which have happened. It isn't charged for the arithmetic or the winding, and writes nothing.
- With no limit, the engine gives up when its turn counter fills 18 wheels.
- Times drop any part of a second.
- A card that's out of step is traced, but makes no turn. Its trace line is dated when its first turn
  would have begun, even if that's later than the last line's ending.
- Setting a column by hand takes no turns. If it's set twice, the last one counts.
- A fault is explained on standard error. The last line, with the time, is still printed.
- A second `--rota` is reported before a bad chain, and a bad chain before a bad rota.

### Punching
- Beyond refusing a branch that may miss its label, `punch` doesn't ask that the chains be in step.
- `punch` reports one mistake: the first line that it can't read, or else the first branch that has no
  such label, could mean several, is too far, or may miss its label, or else the first stray colon.
- A target that could mean several labels is reported with the first two of them.
- A role that a message names is in small letters if the card left it out, as in `SET 1 | V1 keep`.
- `punch` changes nothing if either file can't be created. If it's stopped later, or is given two names
  for one new file, the operation chain may be left as a line of text that says to punch it again.
- `punch` refuses a file that isn't empty and can't be read, since it can't tell what that holds. It looks
  at each file once, before it writes either.

### Rotas
- A rota's dates and times have all their digits: `08:00`, not `8:00`.
- A range of days that begins and ends on the same day, such as `mon-mon`, is that one day.
- A shift that overlaps several above it is reported with the first of them. Shifts may not overlap even
  on dates that are closed.
- Shifts also begin on the eve of 0001-01-01, so a night shift can be under way on that morning.
