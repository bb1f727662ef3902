#!/bin/sh
# Tests that the commands in README.md print the reports that it shows.
set -eu

# Each `sh` block is a set of commands, and the block after it is what they print.
awk '
  /^```sh$/ { file = "commands" ++count; wants_report = 1; next }
  /^```$/ && file { file = ""; next }
  /^```$/ && wants_report { file = "report" count; wants_report = 0; next }
  file && $0 != "stet build" { print > file }
' "$(dirname "$0")/../README.md"

mkdir tmp
ln -s "$PROGRAM" tmp/main

# Takes the example's number and its exit code.
expect_example() {
  code=0
  sh -e "commands$1" > out || code=$?
  diff "report$1" out
  [ "$code" = "$2" ]
}

expect_example 1 0
grep -qF 'The mold releases in 3 pieces.' tmp/mug.svg
expect_example 2 0
expect_example 3 1
