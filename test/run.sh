#!/bin/sh
# Runs the built program, $PROGRAM, in an empty folder.
set -eu

"$PROGRAM" --help | grep -q usage

"$PROGRAM" week/one -n 1000 --seed 9223372036854775807 --level hard > answers
[ "$(wc -l < answers)" -eq 1000 ]
[ "$(ls -A week/one | wc -l)" -eq 2000 ]

# The same command again changes nothing, and prints the same answers.
"$PROGRAM" week/one -n 1000 --seed 9223372036854775807 --level hard | diff answers -
[ "$(ls -A week/one | wc -l)" -eq 2000 ]
