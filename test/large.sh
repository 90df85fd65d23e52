#!/bin/sh
# Runs large heads through the built program, with spirals and with straight rays.
set -eu

"$PROGRAM" -n 100000 -o head.svg
test "$(grep -o 'id="floret-[0-9]*"' head.svg | sort -u | wc -l)" = 100000
test "$(grep -c 'id="floret-' head.svg)" = 100000
test "$(grep -c ' d="M[-0-9. ]*A.*L.*L.*Z"' head.svg)" = 100000

"$PROGRAM" -n 100000 -g 1 --report | grep -q -- '-99999 .* 610 and 987 '

# This is the largest count that's accepted.
"$PROGRAM" -n 1000000 --report | grep -q -- '-999999 '
test "$("$PROGRAM" -n 1000000 --arms 1597 --arms 987:- 2>warning.txt | grep -c 'id="floret-')" = 1000000
test "$(cat warning.txt)" = 'medallion: warning: the 987-arm family colors no scale'

# Diagonal rays are the slowest kind to search.
"$PROGRAM" -n 100000 -a 45 --report | grep -q -- '-99999 .* 8 (100%)'

# A prime family would get a blend for each arm.
"$PROGRAM" -n 1000000 --arms 1597 -p teal,gold,navy --palette-only --diameter 1000 --enamels >list.txt
test "$(grep -o '#[0-9a-f]*' list.txt | sort | tr -d '\n')" = '#000080#008080#ffd700'
grep -q '^Total  *1000000 ' list.txt
