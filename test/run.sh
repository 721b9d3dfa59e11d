#!/bin/sh
# Runs the built program, $PROGRAM, in an empty folder.
set -eu

# The largest puzzle with the largest seed comes out the same whether it's printed or saved.
"$PROGRAM" --level hard --seed 18446744073709551615 > printed.svg
"$PROGRAM" --level hard --seed 18446744073709551615 --out sheet.svg
cmp printed.svg sheet.svg
[ "$(grep -c "class='print'" sheet.svg)" = 8 ]

"$PROGRAM" --help | grep -q usage
