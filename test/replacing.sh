#!/bin/sh
# Tests what the built program, $PROGRAM, punches over: real streams, links and very large files.
set -eu
. "$(dirname "$0")/helpers.sh"

printf 'set 42 | V1\nprint | V1\n' > answer.txt
"$PROGRAM" punch answer.txt ops vars

# Standard output and error are added to, whatever their file holds.
ln -s /dev/stdout output
echo notes > log
"$PROGRAM" punch answer.txt /dev/stdout /dev/null >> log
"$PROGRAM" punch answer.txt /dev/null /dev/fd/1 >> log
"$PROGRAM" punch answer.txt /dev/null output >> log
"$PROGRAM" punch answer.txt /dev/stderr /dev/null 2>> log
"$PROGRAM" punch /dev/null /dev/stdout /dev/stderr >> log
echo notes | cat - ops vars vars ops | cmp - log

# Such a file is checked if it's given by its own name, and so is any other descriptor's.
echo notes > log
expect_refusal "log: this file isn't" sh -c '"$PROGRAM" punch answer.txt log vars >> log'
expect_refusal "3: this file isn't" sh -c '"$PROGRAM" punch answer.txt /dev/fd/3 vars 3>> log'
echo notes | cmp - log

# A list that fails gives punch an empty script, which wipes nothing.
cp vars damaged
printf '\n' >> damaged
cat ops vars damaged > before
again='"$PROGRAM" list ops damaged | "$PROGRAM" punch /dev/stdin ops "$1"'
expect_refusal "damaged: this file isn't" sh -c "$again" sh damaged
expect_refusal 'no cards' sh -c "$again" sh vars
cat ops vars damaged | cmp - before

# A named pipe isn't read to see what it holds.
mkfifo pipe
timeout 30 cat pipe > piped &
expect_exit 0 "$PROGRAM" punch answer.txt ops pipe
wait
cmp piped vars

# A long chain is checked to its last byte.
awk 'BEGIN { for (i = 0; i < 500000; i++) print "add | V1, V2, V3" }' > long.txt
"$PROGRAM" punch long.txt ops vars
for chain in ops vars; do
  cp "$chain" whole
  printf '\n' >> "$chain"
  expect_refusal "$chain: this file isn't" "$PROGRAM" punch answer.txt ops vars
  printf '\n' | cat whole - | cmp - "$chain"
  mv whole "$chain"
done
"$PROGRAM" punch answer.txt ops vars

# A file that's larger than memory is refused too. It's all a hole, so it takes no room.
dd if=/dev/null of=huge bs=1048576 seek=100000 2> /dev/null
expect_refusal "huge: this file isn't" "$PROGRAM" punch answer.txt ops huge
rm huge
