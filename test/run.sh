#!/bin/sh
# Runs the built program, $PROGRAM, in an empty folder.
set -eu

"$PROGRAM" --help | grep -q usage
"$PROGRAM" --help | grep -q -e '--from N'

"$PROGRAM" week/one -n 1000 --seed 9223372036854775807 --level hard > answers
[ "$(wc -l < answers)" -eq 1000 ]
[ "$(ls -A week/one | wc -l)" -eq 2000 ]

# The same command again changes nothing, and prints the same answers.
"$PROGRAM" week/one -n 1000 --seed 9223372036854775807 --level hard | diff answers -
[ "$(ls -A week/one | wc -l)" -eq 2000 ]

# Medium with no named rule keeps the very files that tutors already have.
"$PROGRAM" kept -n 99 --seed 4711 > /dev/null
[ "$(cat kept/*-question.svg kept/*-key.svg | cksum)" = "3897606474 2720191" ]

# So does every other request, or a key that's been lost couldn't be made again.
for level in easy medium hard; do
  for shape in "" same one-of-each increase decrease; do
    for count in "" same one-of-each increase decrease sum difference overlay cancel common erase turn; do
      for shading in "" same one-of-each increase decrease; do
        "$PROGRAM" one --seed 4711 --level $level \
          ${shape:+--shape $shape} ${count:+--count $count} ${shading:+--shading $shading}
        cat one/*-question.svg one/*-key.svg
        rm -r one
      done
    done
  done
done > every-request
[ "$(cksum < every-request)" = "1009830307 25134934" ]

# And so does a set in which some questions get another square, and which runs past question 200.
"$PROGRAM" full -n 260 --seed 49 --shape increase --count increase --shading increase > /dev/null
[ "$(cat full/*-question.svg full/*-key.svg | cksum)" = "1666910750 8270009" ]

# That set has the same files if it's made twenty at a time, or one at a time, in either order.
increases="--seed 49 --shape increase --count increase --shading increase"
for first in $(seq 1 20 260); do "$PROGRAM" weekly $increases --from $first -n 20; done > weeks
for first in $(seq 260 -1 1); do "$PROGRAM" singly $increases --from $first; done > singles
diff -r full weekly
diff -r full singly
sort singles | diff weeks -

# The latest start doesn't go through the questions before it, and -n carries on past it.
timeout 5 "$PROGRAM" late --seed 9223372036854775807 --level hard --from 1000000 -n 2 > answers
[ "$(cut -d ' ' -f 1 answers | cut -d - -f 2 | tr '\n' ' ')" = "1000000 1000001 " ]
[ "$(ls -A late | wc -l)" -eq 4 ]

# Whatever has the name of the sheet before, and wherever a warning goes, the run is the same.
carry_on() {
  rm -f odd/7-021-*
  timeout 5 "$PROGRAM" odd --seed 7 --from 21 > answers
  [ "$(cat answers)" = "7-021 A" ]
  [ "$(ls -A odd | wc -l)" -eq 3 ]
}
before=odd/7-020-question.svg
mkdir odd
for make in mkfifo mkdir "ln -s nowhere"; do
  $make $before
  carry_on 2> warnings
  [ ! -s warnings ]
  rm -r $before
done

# A link out of the folder can't be read either, though Stet's runtime logs that it was denied.
ln -s /dev/zero $before
carry_on 2> warnings
if grep "another set" warnings; then exit 1; fi
rm $before

# This file is sparse, and takes no room.
truncate -s 1G $before
carry_on 2> warnings
grep -q "another set" warnings
carry_on 2> /dev/full
carry_on 2>&-

# This pipe has lost its reader.
mkfifo pipe
(carry_on) 3<> pipe 2> pipe 3<&-
rm $before

# A paper keeps its files too, with or without named rules.
"$PROGRAM" papers --paper 5,10,5 --seed 7 > /dev/null
"$PROGRAM" papers --paper 30,29,1 --seed 7 --shape increase --count increase --shading decrease > /dev/null
[ "$(cat papers/*-questions.html papers/*-key.html | cksum)" = "1357550085 3047003" ]
