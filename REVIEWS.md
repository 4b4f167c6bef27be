# Reviews

## 2027-01-08, at d62d925
One small bug, in messages. No wrong answer, count of turns or date was found, outside the gaps that
README.md and NOTES.md already give.

### Bug: a quoted line loses its spacing, so it can't be searched for
**Input:** `run` any deck with this as `--rota crew.txt`:

    Start   1851-05-01  08:00
    Shift   Mon-Sat     08:00 - 18:00

**Right answer:** a message that quotes `Shift   Mon-Sat     08:00 - 18:00`. The ticket on capitals says, "A
message that quotes a word or a line gives it as the writer typed it, so that it can be searched for."

**What it did:** it quoted text that isn't in the file. The capitals, line number and exit code are right.

    brass-mill: crew.txt:2: "Shift Mon-Sat 08:00 - 18:00" isn't like "shift mon-sat 08:00-18:00" or "shift fri 22:00-06:00 rpm 20"

`punch` does the same to an operation, with spaces or tabs, though it quotes a bad variable card as typed:

    Set    1 000 | V0      gives   "Set 1 000" isn't an operation
    Add | V0   V1   V2     gives   "V0   V1   V2" isn't a variable card

The ticket also says that what's printed doesn't change, and an older case of `mistake_in` in
src/rota.tests expects single spaces. NOTES.md and README.md give the ticket's rule for words only.

### For the owner to decide
Each of these was seen, and exits with 0 and no warning. None breaks a stated rule.
1. **A new label can take over a branch.** A loop with `Again:` and `Wind-if-nonzero again` printed 2 and 1.
   With `again: bell` added below it, the branch went there, and the 1 was never printed. Should `punch`
   warn of labels that differ only in capitals?
2. **An accepted branch can miss its label,** outside the conditions of NOTES.md's rule 9. This prints 11
   at `end`, where 22 was meant:

            set 11                 | V1
            set 22                 | V2
       top: print                  | V1 keep
            wind-if-nonzero top +0 | V0 keep
                                   | print V1 keep, test V0 keep
            wind end
            print                  | V1
            print                  | V1
       end: print                  | V2
            halt

3. **`punch` replaces any file but its own script.** `punch a.txt b.txt c.txt`, which `punch *.txt` could
   give, wrote cards over the other two scripts.
4. **Two punches to the same files can mix their decks.** When both began at once, 184 of 500 tries left
   one deck's operations with the other's variables.
5. **Damage that leaves valid cards isn't noticed.** With its last operation card cut off, squares.txt
   finished without its bell. With one byte changed, it printed 16 as well.
6. **A comment runs on past U+2028, U+0085 or a vertical tab,** which some editors show as a line break. The
   cards after it on that line aren't punched.

### What was tried
- 18,000 generated loops with random capitals, against a separate model, on 1 to 4 cores and for up to 500
  million turns. They were aimed at the lanes: numbers near seven digits, both signs, division by zero and
  the longest loops.
- 35,000 generated rotas with random capitals and line endings, against a model, with and without `--trace`.
  They had overlaps, shifts over midnight, closed dates, `until`, and the first and last dates.
- 70,000 scripts whose labels and targets differ in capitals, or look like `keep` or a column.
- Odd text: letters outside A to Z, no-break spaces, byte-order marks, bytes that aren't UTF-8, an empty
  script, the largest numbers and distances, and capitals in commands, options and files.
- Files: links, one file named twice, swapped or cut chains, bad names, a full device, and `list` piped into
  `punch`.
- Size: a million spellings of one label (0.8 s), a loop of 200,000 cards for a billion turns (0.7 s), a full
  turn counter at one turn a week (26 s), and a reader that stalls (3 MB).

## 2027-01-08, at 3417844
A second review, of what the one above left out. No new bug was found. The code hasn't changed, so the bug
and the six points above still stand.

### For the owner to decide
Each of these was seen, and gives no warning of its own. None breaks a stated rule.

7. **A script with no cards wipes both files,** with exit code 0. Should `punch` refuse to do that?
   - With a stray byte at the end of d.vars, `list d.ops d.vars | punch /dev/stdin d.ops d.vars` emptied
     both chains, since `list` reported the damage and printed no cards.
   - `punch d.ops d.vars d.txt`, with the files in the wrong order, emptied the script. That deck began
     with a forward `wind-if-nonzero`, whose code is `#`, so the whole chain was read as a comment.
8. **A branch can also miss its label if a variable card follows a label,** which NOTES.md's rule 9 leaves
   out. This reuses no cards and gives no distance, yet it prints 11 at `end`, and exits with 0:

            set 11   | V1
            set 22   | V2
            wind mid
            print
       mid:          | print V1
            wind end
       end: print    | V2
            halt

9. **Only the last `--rota` is read.** With `--rota days.txt --rota nights.txt`, the run was dated by the
   night shifts alone. The first file needn't even exist. Should a second `--rota` be refused?
10. **`halt:` is a label,** so a stray colon drops the card. The engine ran on, and rang the bell below it.
11. **Ctrl-C can cut an answer short.** In 4 of 20 runs of roots.txt to a file, the file ended partway
    through a line, as in `25897d 11:02:28  924.`.
12. **primes.txt slows sharply past seven digits,** where it leaves the lanes. V0=9000000 took 0.8 s, and
    V0=30000000 took 46 s, for six times the turns.

Also, `punch` writes the variable chain to a named pipe, but refuses one for the operation chain, with exit
code 2.

### What was tried
Each generated deck was run by `stet build`'s program or by `stet release`'s, and compared with a new
model, written from README.md, that moves one wheel at a time. Answers, times, turns, columns, exit codes and
the cards that a fault names all agreed.
- 9,000 decks for the express outside the lanes, with `STET_CORES` from 1 to 256. They had up to 40,000
  operations, 1,000 columns and 18 digits, decimal places, dense branches, and operation cards that were
  reused on up to 400 groups of variable cards.
- 6,700 loops of up to 400,000 passes, which then met each kind of fault, a halt or the chains' end.
- 850 decks, mostly loops for the lanes, without AVX-512, on the processor that valgrind emulates.
- 3,600 rotas with paces up to 2^63 - 1 and cards that last for many shifts, against another model.
- 447 punches with a kill, a disk error or a full disk at one system call on files, taking each in turn.
  Each left the old deck, the new one or one that `run` refuses, and always the new one after exit code 0.
- Output to a stalled pipe, socket and terminal that don't block, with the run stopped and resumed. Also a
  closed output, and a limit on a file's size.
- Scripts, chains and rotas through pipes and descriptors, `punch` piped into `run`, decks joined end to end,
  and one kind of file given as another.
- About 30 odd forms of the options and their numbers.
- Size: five million operation cards were listed and punched back to the same bytes (4 s), and run for five
  billion turns (7 s). A trace of six million lines took 2 s.
