#!/bin/sh
# Runs the built program, $PROGRAM, on long runs by a rota. The checksums are of what a separate
# program printed, which walked the shifts one by one.
set -eu
. "$(dirname "$0")/helpers.sh"

"$PROGRAM" punch "$decks/roots.txt" ops vars
{
  printf 'start 1851-05-01 08:00\nshift mon-sat 08:00-18:00\nshift fri 22:00-06:00 rpm 20\n'
  awk 'BEGIN { for (year = 9999; year >= 1851; year--) print "closed " year "-12-25" }'
} > rota
expect_run 0 '925884621 11690070' --rota rota --set V0=300000

# Ten million answers, a bell and the last line.
lines=$(timeout 50 "$PROGRAM" run ops vars --rota rota --set V0=10000000 | wc -l)
expect_equal 'the lines of the long table' 10000002 $((lines))

echo 'until 1880-10-11 17:00' >> rota
expect_run 3 '1106865736 5051339' --rota rota --set V0=300000

# Four million years at a turn a week. There are 20,871 weeks in 400 years.
echo 'top: wind top' > forever.txt
"$PROGRAM" punch forever.txt ops vars
printf 'start 2000-01-03 00:00\nshift sun 23:59-00:00 rpm 1\n' > rota
expect_exit 3 "$PROGRAM" run ops vars --rota rota --max-turns 208710000
expect_line out ' in 208,710,000 shifts, ending Mon 4002000-01-03 00:00:00$'
