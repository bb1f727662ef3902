#!/bin/sh
# Tests that the built program finds the hen's dovetail, and draws it as well-formed XML.
set -eu
. "$(dirname "$0")/helpers.sh"

code=0
"$PROGRAM" "$(dirname "$0")/../models/hen.txt" picture.svg > out || code=$?
cat out
[ "$code" = 1 ]
head -n 1 out | grep -qF 'The mold locks'
expect_well_formed_picture
