#!/bin/sh
# Runs the built program, $PROGRAM, in an empty folder.
set -eu

"$PROGRAM" --help | grep -q usage
"$PROGRAM" -o head.svg
test "$(grep -c 'id="floret-' head.svg)" = 800
