#!/bin/sh
# Runs the built program, $PROGRAM, with its Python, on the example and on all of README.md's.
set -eu
example=$(dirname "$0")/../example
readme=$example/../README.md

# Prints, without its margin, the block of README.md that has this text.
block() {
  text=$1 awk '
    /^    / || (/^$/ && lines != "") { lines = lines substr($0, 5) "\n"; next }
    index(lines, ENVIRON["text"]) { exit }
    { lines = "" }
    END { if (!index(lines, ENVIRON["text"])) exit 1; sub(/\n+$/, "", lines); print lines }
  ' "$readme"
}

# Runs the program on a history, into the file `report`, and expects this exit code.
run() {
  code=0
  "$PROGRAM" example/rules.json "$1" > report || code=$?
  test "$code" = "$2"
}

# Runs the commands of the block that has this text as they're shown, and expects a difference.
run_block() {
  block "$1" > shown
  code=0
  grep -v '^stet build$' shown | sh -e > report || code=$?
  test "$code" = 1
}

# Expects the report to have the whole of the block that has this text.
expect_block() {
  shown=$(block "$1")
  case $(cat report) in
    *"$shown"*) ;;
    *) printf 'The report lacks:\n%s\n' "$shown" >&2; exit 1 ;;
  esac
}

# README.md's commands run from the project's top, where `stet build` leaves tmp/main.
cp -R "$example" example
mkdir tmp
ln -s "$PROGRAM" tmp/main

run_block 'stet build'
diff example/report.txt report
expect_block 'Every sample size'

block '"accepted_for_light"' | diff example/rules.json -

block '"id":"B1b"' > record
run record 0
grep -q '^Ekhult, birch: 2 deliveries$' report

run_block '{"type":"takeover","at"'
expect_block 'Until the takeover'
grep -q -F '23:00 UTC, after 6 deliveries: normal inspection, 8 boards (old record: 5)' report

cp example/history.jsonl record
block '{"type":"takeover","mill"' >> record
run record 1
test "$(grep -c 'Takeover at' report)" = 1

run_block '{"type":"withdrawal","delivery":"B1"'
expect_block 'Old verdict'

cp example/history.jsonl record
block '{"type":"withdrawal","delivery":"O1"' >> record
run record 1
grep -q -E '^ +O1 .* withdrawn$' report
grep -q '^Åsby såg, oak: 1 delivery$' report

# A report that can't be written mustn't look like one that found differences.
code=0
"$PROGRAM" example/rules.json example/history.jsonl > /dev/full 2> errors || code=$?
test "$code" = 2
grep -q 'the report is incomplete' errors
