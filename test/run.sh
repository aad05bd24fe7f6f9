#!/bin/sh
# Runs the built program, $PROGRAM, on the example.
set -eu
example=$(dirname "$0")/../example

test "$("$PROGRAM" "$example/rules.json")" = 8
