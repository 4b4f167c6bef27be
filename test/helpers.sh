# The checks that the scripts here share. One that fails says what it expected, and ends the script.

decks=$(dirname "$0")/../decks

fail() {
  echo "$*" >&2
  exit 1
}

# expect_exit CODE COMMAND...
# Gives the command 30 seconds, and saves what it prints in the files out and err.
expect_exit() {
  expected_code=$1
  shift
  code=0
  timeout 30 "$@" > out 2> err || code=$?
  [ "$code" = "$expected_code" ] \
    || fail "$*: expected exit code $expected_code, but got $code: $(cat err)"
}

# expect_text FILE TEXT
expect_text() {
  grep -qF -- "$2" "$1" || fail "expected '$2' in $1, which ends: $(tail -n 5 "$1")"
}

# expect_line FILE PATTERN
expect_line() {
  grep -q -- "$2" "$1" || fail "expected a line like '$2' in $1, which ends: $(tail -n 5 "$1")"
}

# expect_equal WHAT EXPECTED ACTUAL
expect_equal() {
  [ "$2" = "$3" ] || fail "$1: expected $2, but got $3"
}

# expect_refusal TEXT COMMAND...
# The command has to exit with 2 and print nothing, with the text in its message.
expect_refusal() {
  words=$1
  shift
  expect_exit 2 "$@"
  [ ! -s out ] || fail "$*: expected no output, but got: $(tail -n 5 out)"
  expect_text err "$words"
}

# expect_run CODE CHECKSUM OPTION...
# Runs the chains ops and vars on 1, 2 and 4 cores. The checksum is cksum's, of the output.
expect_run() {
  run_code=$1
  checksum=$2
  shift 2
  for cores in 1 2 4; do
    expect_exit "$run_code" env STET_CORES=$cores "$PROGRAM" run ops vars "$@"
    expect_equal "the checksum with $* on $cores cores" "$checksum" "$(cksum < out)"
  done
}
