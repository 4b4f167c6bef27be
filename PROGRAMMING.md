# Brass Mill: the programmer's reference
[README.md](README.md) says what's proved and what's tested, [REFERENCE.md](REFERENCE.md) what the program
does, and [NOTES.md](NOTES.md) which rules must always hold. A change has to pass both of these:

    stet prove --thorough
    stet test --thorough --scripts

To ship the program, run `stet release -o out/brass-mill`.

## Where things are
| Job | Files in src/ | Files that are only for its proofs |
|-|-|-|
| The command line | main | |
| Replacing a deck's files | replacing | |
| Cards, as bytes and as words | cards, notation, listing | |
| Reading a script | script, labels, own_cards, text_file | |
| A run's loop | crank | |
| The plain engine | engine, mill, store | rules, carrying |
| The express | express, plan, stretch, scaling, meter | meaning, stretch_terms |
| Loops in lanes | loops, lanes | trusted_lanes, exactness |
| Rotas and dates | rota, calendar, timetable, diary | rota_rules |
| Output | printer, report, timing | |

Only main may use files, so replacing.stet is a part of it. The two facts that the proofs take as given are
`lanes_are_right`, in trusted_lanes.stet, and `floats_are_exact`, in exactness.stet.

## Tests
- A module's own tests are beside it, in a .tests file of the same name.
- src/end_to_end/ runs the whole command on a simulated machine, with a file for each subject. Its helpers
  are in src/main.tests, and its shared decks in samples.tests. Check a refused command with `refusal`.
- src/model.tests and src/wheel_model.tests are the slow models. Never merge one with the code it checks.
- src/likely.tests generates decks, and src/draws.tests numbers and capitals.
- The scripts in test/ run the built program on real threads, streams and very large files. They share the
  checks in test/helpers.sh.

## Speed
| Load, on 4 cores with AVX-512 | Time | Memory | On one core |
|-|-|-|-|
| primes.txt with V0=3000000, which is 1,200 years of cranking | 0.22 s | 3 MB | 0.45 s |
| roots.txt with V0=10000000, written to a file of 325 MB | 0.40 s | 4 MB | 0.83 s |

Those are the best of several runs. `STET_CORES=1` in the environment keeps a run to one core.

A rota's dates are worked out for each line (timetable.stet), so the years between lines cost nothing.
Those ten million roots take about 1 s by a simple rota, and 3 s with 12,000 closed dates and a shift
for every minute of the week.

There are two ways through a deck. The **plain engine**, src/engine.stet, draws one card at a time.
The **express**, src/express.stet, does most of every run that has no `--trace`:
- plan.stet translates the cards once, into steps that need no checks of roles or winding.
- stretch.stet follows those steps, and meter.stet counts their turns.
- If a loop only hands counters from pass to pass (loops.stet), lanes.stet makes 128 passes at once,
  for as long as its numbers are sure to have seven digits at most.
- One core scouts ahead without counting turns, while the others count them and print.

The express leaves a halt, a fault, the turn limit and any cards beyond a plan's 32,768 steps to the
plain engine. src/main.counts is a profile for the compiler, and bench/train.sh says how to make it
again after a change to that code. Profiles differ a little from one making to the next, and one can cost
roots.txt 5% more instructions than another, so compare the new build with the old.
