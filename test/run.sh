#!/bin/sh
# Runs the built program, $PROGRAM, with its Python, on the example.
set -eu
example=$(dirname "$0")/../example

code=0
"$PROGRAM" "$example/rules.json" "$example/history.jsonl" > report || code=$?
test "$code" = 1
diff "$example/report.txt" report

# A report that can't be written mustn't look like one that found differences.
code=0
"$PROGRAM" "$example/rules.json" "$example/history.jsonl" > /dev/full 2> errors || code=$?
test "$code" = 2
grep -q 'the report is incomplete' errors
