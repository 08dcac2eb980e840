#!/bin/sh
# Checks that the built program, $PROGRAM, makes the very files that it made before.
set -eu

# Medium with no named rule keeps the very files that tutors already have.
"$PROGRAM" kept -n 99 --seed 4711 > /dev/null
[ "$(cat kept/*-question.svg kept/*-key.svg | cksum)" = "3897606474 2720191" ]

# So does every other request, or a key that's been lost couldn't be made again.
for level in easy medium hard; do
  for shape in "" same one-of-each increase decrease; do
    for count in "" same one-of-each increase decrease sum difference overlay cancel common erase turn; do
      for shading in "" same one-of-each increase decrease; do
        "$PROGRAM" one --seed 4711 --level $level \
          ${shape:+--shape $shape} ${count:+--count $count} ${shading:+--shading $shading}
        cat one/*-question.svg one/*-key.svg
        rm -r one
      done
    done
  done
done > every-request
[ "$(cksum < every-request)" = "1009830307 25134934" ]

# And so does a set in which some questions get another square, and which runs past question 200.
"$PROGRAM" full -n 260 --seed 49 --shape increase --count increase --shading increase > /dev/null
[ "$(cat full/*-question.svg full/*-key.svg | cksum)" = "1666910750 8270009" ]

# A paper keeps its files too, with or without named rules.
"$PROGRAM" papers --paper 5,10,5 --seed 7 > /dev/null
"$PROGRAM" papers --paper 30,29,1 --seed 7 --shape increase --count increase --shading decrease > /dev/null
[ "$(cat papers/*-questions.html papers/*-key.html | cksum)" = "1357550085 3047003" ]
