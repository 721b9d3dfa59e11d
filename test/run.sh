#!/bin/sh
# Runs the built program, $PROGRAM, in an empty folder.
set -eu

# The largest puzzle with the largest seed comes out the same whether it's printed or saved.
"$PROGRAM" --level hard --seed 18446744073709551615 > printed.svg
"$PROGRAM" --level hard --seed 18446744073709551615 --out sheet.svg
cmp printed.svg sheet.svg
[ "$(grep -c "class='print'" sheet.svg)" = 8 ]

# The key doesn't replace a sheet that the shell is sending to the same file.
status=0
"$PROGRAM" --level hard --seed 18446744073709551615 --key page.svg > page.svg || status=$?
cmp page.svg sheet.svg
[ "$status" = 2 ]

"$PROGRAM" --help | grep -q usage
