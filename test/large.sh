#!/bin/sh
# Runs the built program on a long log, and counts what it prints against its own summary.
set -eu

"$PROGRAM" --lines 100000 --writer-kills 2000 --counter-kills 200 > all
grep -qx 'Broken rules: 0\.' all
grep -qx 'Confirmed lines: 98000\.' all
test "$(grep -c 'is killed, with position' all)" = 2000
test "$(grep -c 'the counter is killed' all)" = 200

# Only readers make junk, so each junk position has exactly one repair that filled it.
sed -n '/^Log$/,/^$/p' all > log
awk '$2 == "(junk)" { print $1 }' log > junk
awk '/filled with junk/ { print $2 }' all | sort -n > filled
test -s junk
cmp junk filled

# The links lead to the same lines as a search of the whole log does.
"$PROGRAM" --lines 100000 --writer-kills 2000 --counter-kills 200 --service billing > billing
awk '$4 == "billing" { print $1, $5, $6, $7 }' log > searched
awk '{ print $1, $2, $3, $4 }' billing > followed
test -s searched
cmp searched followed
