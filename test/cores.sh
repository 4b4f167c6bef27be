#!/bin/sh
# Runs the built program, $PROGRAM, on real threads. The checksums are of what the engine printed
# before it had an express.
set -eu
. "$(dirname "$0")/helpers.sh"

"$PROGRAM" punch "$decks/roots.txt" ops vars
expect_run 0 '2333077645 8954335' --set V0=300000
expect_run 3 '1315173277 4244093' --set V0=300000 --max-turns 200000000 --columns

# This one jams after some 140,000 answers.
cat > squares.txt <<'DECK'
top: add      | V0, V1 keep, V0
     multiply | V0 keep, V0 keep, V2
     print    | V2
     wind top
DECK
"$PROGRAM" punch squares.txt ops vars
expect_run 1 '238156708 4766994' --set V1=7001 --columns
expect_text err 'operation card 2 (multiply) of 1000001837 and 1000001837'
