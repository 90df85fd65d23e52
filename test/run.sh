#!/bin/sh
# Runs the built program, $PROGRAM, in an empty folder.
set -eu

"$PROGRAM" --help | grep -q usage
"$PROGRAM" -o head.svg
test "$(grep -c 'id="floret-' head.svg)" = 800

# A warning that can't be written changes neither the picture nor the exit status.
"$PROGRAM" --arms 34:- >warned.svg 2>warning.txt
grep -q '34-arm family colors no scale' warning.txt
"$PROGRAM" --arms 34:- >closed.svg 2>&-
cmp warned.svg closed.svg
