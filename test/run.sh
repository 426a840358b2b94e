#!/bin/sh
# Runs the built program, $PROGRAM, on the examples.
set -e
examples=$(dirname "$0")/../examples

# Checks the exit code and the whole report for a table, a site and a proposal.
expect_report() {
  code=0
  "$PROGRAM" "$examples/$2.json" "$examples/$3.json" "$examples/$4.json" > out || code=$?
  [ "$code" = "$1" ] || { echo "$4: expected exit code $1, but got $code"; exit 1; }
  diff "$examples/$4.txt" out
}

expect_report 4 rules corner apartments
expect_report 0 rules townhouse-lot extension
expect_report 0 shophouse-rules shophouse-lot shophouse
"$PROGRAM" --help | grep -q usage
