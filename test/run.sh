#!/bin/sh
# Runs the built program, $PROGRAM, with its Python, on the example.
set -eu
example=$(dirname "$0")/../example

code=0
"$PROGRAM" "$example/rules.json" "$example/history.jsonl" > report || code=$?
test "$code" = 1
diff "$example/report.txt" report

# README.md's takeover.
cat "$example/history.jsonl" > record
echo '{"type":"takeover","at":"2026-11-10T00:00:00+01:00"}' >> record
code=0
"$PROGRAM" "$example/rules.json" record > report || code=$?
test "$code" = 1
grep -E '^ +(Takeover at|To reach|Until the takeover,) ' "$example/../README.md" | cut -c 5- > shown
grep -E -m 4 'Takeover at|To reach|Until the takeover' report | diff shown -

# README.md's withdrawal.
cat "$example/history.jsonl" > record
grep -o '{"type":"withdrawal","delivery":"B1".*}' "$example/../README.md" >> record
code=0
"$PROGRAM" "$example/rules.json" record > report || code=$?
test "$code" = 1
grep -B 1 -A 7 -E '^ +B1 .* withdrawn$' "$example/../README.md" | cut -c 5- > shown
test -s shown
grep -B 1 -A 7 -E '^ +B1 .* withdrawn$' report | diff shown -

# README.md's moved load.
cat "$example/history.jsonl" > record
grep -A 1 '{"type":"withdrawal","delivery":"O1"' "$example/../README.md" >> record
code=0
"$PROGRAM" "$example/rules.json" record > report || code=$?
test "$code" = 1
grep -q -E '^ +O1 .* withdrawn$' report
grep -q '^Åsby såg, oak: 1 delivery$' report

# A report that can't be written mustn't look like one that found differences.
code=0
"$PROGRAM" "$example/rules.json" "$example/history.jsonl" > /dev/full 2> errors || code=$?
test "$code" = 2
grep -q 'the report is incomplete' errors
