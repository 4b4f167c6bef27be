#!/bin/sh
# Gives tmp/main typical work, to make src/main.counts. From the project's top:
#   stet build --profile -- sh bench/train.sh
set -eu

run() {
  script=$1
  shift
  tmp/main punch "$script" tmp/train.ops tmp/train.vars
  tmp/main run tmp/train.ops tmp/train.vars "$@" > /dev/null
}

run decks/primes.txt --set V0=1000000
run decks/roots.txt --set V0=2000000
run decks/roots.txt --set V0=2000 --trace

{
  printf 'start 1851-05-01 08:00\nshift mon-sat 08:00-18:00\nshift fri 22:00-06:00 rpm 20\n'
  awk 'BEGIN { for (year = 1851; year < 1900; year++) print "closed " year "-12-25" }'
} > tmp/train.rota
run decks/roots.txt --set V0=1000000 --rota tmp/train.rota

# This loop is too long for a plan, so it's left to the engine.
awk 'BEGIN {
  print "top:"
  for (i = 0; i < 10000; i++) {
    print "add | V2, V3 keep, V2\nmultiply 2 | V2 keep, V3 keep, V4\ndivide 1 | V4, V3 keep, V4"
    print "remainder | V4, V3 keep, V4\nwind-if-zero +0 +0 | V4\nset 5 | V5"
  }
  print "subtract | V0, V1 keep, V0\nwind-if-nonzero top | V0 keep"
}' > tmp/train.txt
run tmp/train.txt --set V0=100 --set V1=1 --set V3=-731
tmp/main list tmp/train.ops tmp/train.vars > /dev/null
