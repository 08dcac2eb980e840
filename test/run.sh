#!/bin/sh
# Runs the built program, $PROGRAM, in an empty folder.
set -eu

"$PROGRAM" --help | grep -q usage

"$PROGRAM" week/one -n 1000 --seed 9223372036854775807 --level hard > answers
[ "$(wc -l < answers)" -eq 1000 ]
[ "$(ls -A week/one | wc -l)" -eq 2000 ]

# The same command again changes nothing, and prints the same answers.
"$PROGRAM" week/one -n 1000 --seed 9223372036854775807 --level hard | diff answers -
[ "$(ls -A week/one | wc -l)" -eq 2000 ]

# Medium with no named rule keeps the very files that tutors already have.
"$PROGRAM" kept -n 99 --seed 4711 > /dev/null
[ "$(cat kept/*-question.svg kept/*-key.svg | cksum)" = "2193864959 2721770" ]
