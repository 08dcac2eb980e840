#!/bin/sh
# Gives the built program, $PROGRAM, odd things in place of the sheet before --from.
set -eu

# Whatever has the name of the sheet before, and wherever a warning goes, the run is the same.
carry_on() {
  rm -f odd/7-021-*
  timeout 5 "$PROGRAM" odd --seed 7 --from 21 > answers
  [ "$(cat answers)" = "7-021 A" ]
  [ "$(ls -A odd | wc -l)" -eq 3 ]
}
before=odd/7-020-question.svg
mkdir odd
for make in mkfifo mkdir "ln -s nowhere"; do
  $make $before
  carry_on 2> warnings
  [ ! -s warnings ]
  rm -r $before
done

# A link out of the folder can't be read either, though Stet's runtime logs that it was denied.
ln -s /dev/zero $before
carry_on 2> warnings
if grep "another set" warnings; then exit 1; fi
rm $before

# This file is sparse, and takes no room.
truncate -s 1G $before
carry_on 2> warnings
grep -q "another set" warnings
carry_on 2> /dev/full
carry_on 2>&-

# This pipe has lost its reader.
mkfifo pipe
(carry_on) 3<> pipe 2> pipe 3<&-
rm $before
