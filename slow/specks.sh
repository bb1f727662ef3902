#!/bin/sh
# Tests that the mug of test/specks.sh also releases at the default detail.
set -eu
mug=$(dirname "$0")/../test/specked_mug.txt

"$PROGRAM" "$mug" picture.svg --pieces 8
