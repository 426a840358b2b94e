#!/bin/sh
# Runs the built program, $PROGRAM, on the examples.
set -e
examples=$(dirname "$0")/../examples

# Checks the exit code and the whole report for a site and a proposal.
expect_report() {
  code=0
  "$PROGRAM" "$examples/rules.json" "$examples/$2.json" "$examples/$3.json" > out || code=$?
  [ "$code" = "$1" ] || { echo "$3: expected exit code $1, but got $code"; exit 1; }
  diff "$examples/$3.txt" out
}

expect_report 4 corner apartments
expect_report 0 townhouse-lot extension
"$PROGRAM" --help | grep -q usage
