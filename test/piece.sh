#!/bin/sh
# Runs the largest head through the built program as a real piece.
set -eu

walls='--wall 0.1 --cutter 0.1'

# The template has a path and a label for each floret.
"$PROGRAM" -n 1000000 --diameter 1000 $walls --template \
  | awk '/^<path id="floret-/ { paths++ } /^<text / { labels++ } END { print paths, labels }' >counts.txt
test "$(cat counts.txt)" = '1000000 1000000'

# These cells shrink toward the rim, which makes the longest search for a diameter.
status=0
"$PROGRAM" -n 1000000 -g 0.5 --diameter 45 $walls -o refused.svg 2>refusal.txt || status=$?
test "$status" = 2
test ! -e refused.svg
enough=$(sed -n 's/.* 1000000 of 1000000 florets (a diameter of \([0-9]*\) mm would do)$/\1/p' refusal.txt)
"$PROGRAM" -n 1000000 -g 0.5 --diameter "$enough" $walls --enamels | grep -q '^Total  *1000000 '
