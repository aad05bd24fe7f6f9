#!/bin/sh
# Runs the built program, $PROGRAM, with its Python, on the example.
set -eu
example=$(dirname "$0")/../example

code=0
"$PROGRAM" "$example/rules.json" "$example/history.jsonl" > report || code=$?
test "$code" = 1
diff "$example/report.txt" report
