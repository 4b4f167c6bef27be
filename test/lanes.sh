#!/bin/sh
# Takes the built program, $PROGRAM, through every seven-digit number on real vectors. The turns are
# those that the engine counted before it had lanes.
set -eu
. "$(dirname "$0")/helpers.sh"

cat > all.txt <<'DECK'
top: add                  | V0, V1 keep, V0
     remainder            | V0 keep, V2 keep, V5
     add                  | V0 keep, V1 keep, V6
     divide               | V3 keep, V6, V6
     subtract             | V0 keep, V3 keep, V7
     wind-if-negative top | V7
DECK
"$PROGRAM" punch all.txt ops vars
expect_exit 0 "$PROGRAM" run ops vars --set V1=1 --set V2=7 --set V3=9999999
expect_line out '^finished after 1,076,634,871 turns'
