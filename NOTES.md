# Notes

## Open questions
- A script with no cards is refused over any file that isn't empty, even a stopped `punch`'s line, since the
  other chain may still be the old deck's. That's the one exception to rule 18. Should it be allowed where
  that line is all that would be lost?

## Rules that must always hold
1. The same cards always give the same answers and bells, after the same number of turns, on any
   number of cores and with or without `--trace`.
2. An answer is never silently wrong. The mill's arithmetic is exact, or the engine stops.
3. A destructive read leaves its column at zero. A restoring read leaves it as it was, and costs
   more. Neither disturbs another column.
4. Every carry costs a turn.
5. Winding costs a turn for every card passed, on either chain and in either direction.
6. If the chains fall out of step, the engine stops before it does any of that operation, and names
   both cards.
7. Bytes that aren't a valid card are refused, with the card's number, before the crank turns. Damage
   that makes another valid card isn't noticed.
8. A `punch` that fails or is killed leaves the old deck, the new one, or one that `run` refuses.
9. If `punch` accepts a script, every branch that's taken lands on its label on both chains, provided
   that each branch takes a single label, no conditional branch has spare cards, and no variable card
   is written between a label and the next operation or the script's end.
10. A script gives the same cards, or the same mistake, whichever line endings it has.
11. A script without a lone CR that's accepted gives the same bytes as it always has, and whatever
    `list` prints can be punched to new files.
12. By a rota, every turn falls in a shift that's worked, and not before `start`. No working minute is
    skipped or used twice, so times never go backward.
13. Apart from the limit that `until` sets, a rota changes no answer, bell, fault, column or count of
    turns.
14. The capitals in an operation, a role, `keep`, a column's name or a rota's words never change a card,
    an answer or a date.
15. Whatever a message quotes from a script or a rota is found in that file, with its capitals, spaces
    and tabs.
16. A target that could mean several labels is refused, since a guess could send a branch astray.
17. `punch` never replaces an ordinary file that holds anything but that chain's valid cards, or a stopped
    `punch`'s line, and never empties a deck for a script with no cards.
18. Whatever a failed or killed `punch` leaves can be punched over, by any script that has a card.

## Other rules
- Cards are numbered from 1 on each chain. A chain that has run out is named by the number that its
  next card would have had, with "end of chain".
- Being out of step goes by role. A branch that lands on a whole other group of the right roles is in
  step, since that's how one run of operation cards is reused on other columns.
- A `halt` finishes the run even if variable cards are left.
- One crank winds one chain and then the other, so the cards passed on both are added up.
- The chains aren't loops. Winding past either end stops the engine.
- An answer that doesn't fit its column stops the engine. Its top digits aren't dropped.
- The files have no header or checksum, since any operation chain may be run with any variable chain.
- The first number is read before the second. So a column that's named twice gives zero the second
  time, unless the first read keeps it.
- A card that jams the mill, or would wind a chain too far, is charged for being drawn and for its
  reads, which have happened. It isn't charged for the arithmetic or the winding, and writes nothing.
- A card that's been drawn is always finished, so a run can end past `--max-turns`. With no limit,
  the engine gives up when its turn counter fills 18 wheels.
- Times drop any part of a second. An answer or a bell is timed at the end of its card, and a line of
  a trace at the start.
- A card that's out of step is traced, but makes no turn. Its trace line is dated when its first turn
  would have begun, even if that's later than the last line's ending.
- Setting a column by hand takes no turns. If it's set twice, the last one counts.
- A fault is explained on standard error. The last line, with the time, is still printed.
- Beyond refusing a branch that may miss its label, `punch` doesn't ask that the chains be in step.
- `punch` reports one mistake: the first line that it can't read, or else the first branch that has no
  such label, could mean several, is too far, or may miss its label, or else the first stray colon.
- A target that could mean several labels is reported with the first two of them.
- In a quote, any control character but a tab is written as an escape, such as `\x1b`, so that a file can't
  drive the terminal. So are line separators and marks that change the direction of text.
- A role that a message names is in small letters if the card left it out, as in `SET 1 | V1 keep`.
- `punch` never replaces the script, and changes nothing if either file can't be created. If it's
  stopped later, or is given two names for one new file, the operation chain may be left as a line of
  text that says to punch it again.
- `punch` refuses a file that isn't empty and can't be read, since it can't tell what that holds. It looks
  at each file once, before it writes either.
- Standard output or error is written as a stream by a link such as /dev/stdout, even if it goes to an
  ordinary file. Under its own name, that file is checked like any other.
- A rota's dates and times have all their digits: `08:00`, not `8:00`.
- A range of days that begins and ends on the same day, such as `mon-mon`, is that one day.
- A shift that overlaps several above it is reported with the first of them. Shifts may not overlap even
  on dates that are closed.
- Shifts also begin on the eve of 0001-01-01, so a night shift can be under way on that morning.
- A second `--rota` is reported before a bad chain, and a bad chain before a bad rota.
