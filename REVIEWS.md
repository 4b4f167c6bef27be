# Reviews

## 2027-01-08, at d62d925
One small bug, in messages. No wrong answer, count of turns or date was found, outside the gaps that
README.md and NOTES.md already give.

### Bug: a quoted line loses its spacing, so it can't be searched for
**Input:** `run` any deck with this as `--rota crew.txt`:

    Start   1851-05-01  08:00
    Shift   Mon-Sat     08:00 - 18:00

**Right answer:** a message that quotes `Shift   Mon-Sat     08:00 - 18:00`. The ticket on capitals says, "A
message that quotes a word or a line gives it as the writer typed it, so that it can be searched for."

**What it did:** it quoted text that isn't in the file. The capitals, line number and exit code are right.

    brass-mill: crew.txt:2: "Shift Mon-Sat 08:00 - 18:00" isn't like "shift mon-sat 08:00-18:00" or "shift fri 22:00-06:00 rpm 20"

`punch` does the same to an operation, with spaces or tabs, though it quotes a bad variable card as typed:

    Set    1 000 | V0      gives   "Set 1 000" isn't an operation
    Add | V0   V1   V2     gives   "V0   V1   V2" isn't a variable card

The ticket also says that what's printed doesn't change, and an older case of `mistake_in` in
src/rota.tests expects single spaces. NOTES.md and README.md give the ticket's rule for words only.

### For the owner to decide
Each of these was seen, and exits with 0 and no warning. None breaks a stated rule.
1. **A new label can take over a branch.** A loop with `Again:` and `Wind-if-nonzero again` printed 2 and 1.
   With `again: bell` added below it, the branch went there, and the 1 was never printed. Should `punch`
   warn of labels that differ only in capitals?
2. **An accepted branch can miss its label,** outside the conditions of NOTES.md's rule 9. This prints 11
   at `end`, where 22 was meant:

            set 11                 | V1
            set 22                 | V2
       top: print                  | V1 keep
            wind-if-nonzero top +0 | V0 keep
                                   | print V1 keep, test V0 keep
            wind end
            print                  | V1
            print                  | V1
       end: print                  | V2
            halt

3. **`punch` replaces any file but its own script.** `punch a.txt b.txt c.txt`, which `punch *.txt` could
   give, wrote cards over the other two scripts.
4. **Two punches to the same files can mix their decks.** When both began at once, 184 of 500 tries left
   one deck's operations with the other's variables.
5. **Damage that leaves valid cards isn't noticed.** With its last operation card cut off, squares.txt
   finished without its bell. With one byte changed, it printed 16 as well.
6. **A comment runs on past U+2028, U+0085 or a vertical tab,** which some editors show as a line break. The
   cards after it on that line aren't punched.

### What was tried
- 18,000 generated loops with random capitals, against a separate model, on 1 to 4 cores and for up to 500
  million turns. They were aimed at the lanes: numbers near seven digits, both signs, division by zero and
  the longest loops.
- 35,000 generated rotas with random capitals and line endings, against a model, with and without `--trace`.
  They had overlaps, shifts over midnight, closed dates, `until`, and the first and last dates.
- 70,000 scripts whose labels and targets differ in capitals, or look like `keep` or a column.
- Odd text: letters outside A to Z, no-break spaces, byte-order marks, bytes that aren't UTF-8, an empty
  script, the largest numbers and distances, and capitals in commands, options and files.
- Files: links, one file named twice, swapped or cut chains, bad names, a full device, and `list` piped into
  `punch`.
- Size: a million spellings of one label (0.8 s), a loop of 200,000 cards for a billion turns (0.7 s), a full
  turn counter at one turn a week (26 s), and a reader that stalls (3 MB).
