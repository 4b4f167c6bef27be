#!/bin/sh
# Runs the built program, $PROGRAM, on years of cranking and on very long chains.
set -eu
. "$(dirname "$0")/helpers.sh"

# There are 9,592 primes below 100,000, and the last is 99,991.
expect_exit 0 "$PROGRAM" punch "$decks/primes.txt" ops vars
expect_exit 0 "$PROGRAM" run ops vars --set V0=100000
expect_line out '  9592$'
expect_line out '  99991$'
expect_line out '^finished after .* turns: [0-9],[0-9]* days'

# Half a million sums are wound past, forward and then back, 50,000 times. A pass takes 2 turns for
# its two cards, 2,000,000 to wind forward and 2,000,002 to wind back.
{
  echo 'top: wind bottom'
  awk 'BEGIN { for (i = 0; i < 500000; i++) print "add | V1, V2, V3" }'
  echo 'bottom: wind top'
} > long.txt
expect_exit 0 "$PROGRAM" punch long.txt ops vars
expect_exit 3 "$PROGRAM" run ops vars --max-turns 200000200000
expect_line out '^gave up after 200,000,200,000 turns'

expect_exit 0 "$PROGRAM" list ops vars
mv out listed.txt
expect_exit 0 "$PROGRAM" punch listed.txt ops2 vars2
cmp ops ops2
cmp vars vars2

tr '\n' '\r' < listed.txt > returns.txt
expect_exit 0 "$PROGRAM" punch returns.txt ops3 vars3
cmp ops ops3
cmp vars vars3

tr 'a-zV' 'A-Zv' < listed.txt > capitals.txt
expect_exit 0 "$PROGRAM" punch capitals.txt ops4 vars4
cmp ops ops4
cmp vars vars4

# Half a million branches each find the label on their own line. Half of them give it other capitals,
# and the other half have labels that differ from one another only in capitals.
awk 'BEGIN {
  for (i = 0; i < 250000; i++) {
    word = ""
    for (bit = 1; bit < 250000; bit *= 2) word = word (int(i / bit) % 2 ? "A" : "a")
    print "Place" i ": wind pLACE" i "\n" word ": wind " word
  }
}' > long.txt
expect_exit 0 "$PROGRAM" punch long.txt ops vars
expect_exit 0 "$PROGRAM" list ops vars
expect_equal 'the branches that found their own line' 500000 "$(grep -c '^wind -1 +0 ' out)"

# One card that's missing puts a branch in doubt, however many lines and branches come between.
{
  echo 'top: print'
  awk 'BEGIN { for (i = 0; i < 500000; i++) print "wind-if-zero top +0 | V1" }'
  echo 'wind top'
} > long.txt
expect_exit 2 "$PROGRAM" punch long.txt ops vars
expect_line err '^brass-mill: long.txt:500002: .*may miss its label.* line 1 '

# This loop is too long for a plan, so the express and the engine take it over from each other.
{
  printf 'set 1 | V1\ntop:\n'
  awk 'BEGIN { for (i = 0; i < 100000; i++) print "add | V2, V1 keep, V2" }'
  printf 'subtract | V0, V1 keep, V0\nwind-if-nonzero top | V0 keep\n'
} > long.txt
expect_exit 0 "$PROGRAM" punch long.txt ops vars
expect_exit 0 "$PROGRAM" run ops vars --set V0=150 --columns
expect_line out '^V2 = 15000000$'
expect_line out '^finished after 151,268,928 turns'
