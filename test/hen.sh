#!/bin/sh
# Tests that the built program finds the hen's dovetail, and draws it as well-formed XML.
set -eu

code=0
"$PROGRAM" "$(dirname "$0")/../models/hen.txt" picture.svg > out || code=$?
cat out
[ "$code" = 1 ]
head -n 1 out | grep -qF 'The mold locks'
python3 -c 'import xml.dom.minidom as xml; xml.parse("picture.svg")'
