#!/bin/sh
# Runs the built program, $PROGRAM, in an empty folder.
set -eu

# The largest puzzle with the largest seed comes out the same whether it's printed or saved.
"$PROGRAM" --level hard --seed 18446744073709551615 > printed.svg
"$PROGRAM" --level hard --seed 18446744073709551615 --out sheet.svg
cmp printed.svg sheet.svg
[ "$(grep -c "class='print'" sheet.svg)" = 8 ]

# The key doesn't replace a sheet that the shell is sending to the same file.
status=0
"$PROGRAM" --level hard --seed 18446744073709551615 --key page.svg > page.svg || status=$?
cmp page.svg sheet.svg
[ "$status" = 2 ]

# The largest set is the same printed or saved, and its keys follow three pages of the list.
"$PROGRAM" --level hard --seed 18446744073709551615 --count 100 > printed.html
"$PROGRAM" --level hard --seed 18446744073709551615 --count 100 --out class.html --key keys.html
cmp printed.html class.html
[ "$(grep -c "class='print'" class.html)" = 800 ]
[ "$(grep -c "<svg xmlns" keys.html)" = 103 ]

# In outlines, it has as many pages, and no paint but black and white.
"$PROGRAM" --level hard --seed 18446744073709551615 --count 100 --outline --out plain.html --key plain-keys.html
[ "$(grep -c "class='print'" plain.html)" = 800 ]
[ "$(grep -c "<svg xmlns" plain-keys.html)" = 103 ]
[ "$(grep -oh '#[0-9a-f]*' plain.html plain-keys.html | sort -u | tr -d '\n')" = '#000#fff' ]

# A set's keys don't replace its sheets either.
status=0
"$PROGRAM" --level hard --seed 18446744073709551615 --count 100 --key page.html > page.html || status=$?
cmp page.html class.html
[ "$status" = 2 ]

# The largest easy set needs all but two of the answers that there are.
for seed in $(seq 0 1000 50000); do
  [ "$("$PROGRAM" --level easy --seed "$seed" --count 100 --list | cut -d ' ' -f 4 | sort -u | wc -l)" -eq 100 ]
done

"$PROGRAM" --help | grep -q usage
