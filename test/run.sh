#!/bin/sh
# Runs the built program, $PROGRAM, in an empty folder.
set -eu

"$PROGRAM" --help | grep -q usage
"$PROGRAM" --help | grep -q -e '--from N'

"$PROGRAM" week/one -n 1000 --seed 9223372036854775807 --level hard > answers
[ "$(wc -l < answers)" -eq 1000 ]
[ "$(ls -A week/one | wc -l)" -eq 2000 ]

# The same command again changes nothing, and prints the same answers.
"$PROGRAM" week/one -n 1000 --seed 9223372036854775807 --level hard | diff answers -
[ "$(ls -A week/one | wc -l)" -eq 2000 ]

# A set has the same files if it's made whole, twenty at a time, or one at a time from its end. In
# this one, some questions get another square.
increases="--seed 49 --shape increase --count increase --shading increase"
"$PROGRAM" full $increases -n 260 > /dev/null
for first in $(seq 1 20 260); do "$PROGRAM" weekly $increases --from $first -n 20; done > weeks
for first in $(seq 260 -1 1); do "$PROGRAM" singly $increases --from $first; done > singles
diff -r full weekly
diff -r full singly
sort singles | diff weeks -

# The latest start doesn't go through the questions before it, and -n carries on past it.
timeout 5 "$PROGRAM" late --seed 9223372036854775807 --level hard --from 1000000 -n 2 > answers
[ "$(cut -d ' ' -f 1 answers | cut -d - -f 2 | tr '\n' ' ')" = "1000000 1000001 " ]
[ "$(ls -A late | wc -l)" -eq 4 ]
