#!/bin/sh
# Tests the output and exit codes of the built program, $PROGRAM. It runs in an empty folder.
set -eu
. "$(dirname "$0")/helpers.sh"

# Cards that are punched by hand: set V1 to 42, and print it.
printf '=\0\0\0\0\0\0\0\052.\0\0\0\0\0\0\0\0' > ops
printf 'n\0\001p\0\001' > vars
expect_exit 0 "$PROGRAM" run ops vars
expect_text out '0d 00:00:18  42'

expect_exit 2 "$PROGRAM" run ops missing
expect_text err 'no such file or folder'

expect_exit 0 "$PROGRAM" --help
expect_text out usage

# Either chain can be punched to standard output, which gets just its cards.
printf 'set 42 | V1\nprint | V1\n' > answer.txt
"$PROGRAM" punch answer.txt /dev/stdout /dev/null | cmp - ops
"$PROGRAM" punch answer.txt /dev/null /dev/stdout | cmp - vars

# An engine that never halts stops when its answers can't be written.
printf 'again: bell\nwind again\n' > forever.txt
expect_exit 0 "$PROGRAM" punch forever.txt ops vars
if [ -c /dev/full ]; then
  expect_exit 2 sh -c 'timeout 30 "$PROGRAM" run ops vars > /dev/full'
  expect_text err 'standard output'
fi

# Lost output ends every command in the same way, however little it printed and however it ended.
if [ -c /dev/full ]; then
  : > none
  printf 'p\0\001' > spare
  for command in 'list ops vars' 'run none none' 'run ops vars --max-turns 9' \
    'run ops vars --max-turns 9 --trace' 'run none spare'; do
    expect_exit 2 sh -c '"$PROGRAM" $1 > /dev/full' sh "$command"
    expect_text err 'brass-mill: "standard output": the disk is full'
  done
fi
