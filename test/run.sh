#!/bin/sh
# Plays the built game, $PROGRAM, from start to finish.
set -eu

investigate() {
  for room in hall study parlour kitchen bathroom garden; do printf '%s\nexamine all\n' "$room"; done
  echo sleep
}

for number in 1 42 9999; do
  { investigate; "$PROGRAM" --case "$number" --solution; echo finish; } | "$PROGRAM" --case "$number" > out
  grep -q '^No paradoxes\. Every trace' out
done

# The longest day there can be, a minute at a time, runs out by itself.
{ investigate; yes 'wait 1' | head -n 540; } | "$PROGRAM" --case 1 > out
grep -q '^Paradoxes:' out

# A message of a megabyte fits on the mirror.
{
  printf 'sleep\nwest\ntake ink\neast\nup\nwrite '
  yes 'in on with' | head -n 100000 | tr '\n' ' '
  printf '\nfinish\n'
} | "$PROGRAM" --case 1 > out
grep -q 'The mirror says IN ON WITH' out

# So it does in the longest day, with all three photographs opened, and a hint after each minute.
{
  printf 'x photo 1\nx photo 2\nx photo 3\nsleep\n'
  "$PROGRAM" --case 12 --solution | head -n 17
  printf 'east\nup\nwrite '
  yes 'in on with' | head -n 100000 | tr '\n' ' '
  printf '\ndown\n'
  "$PROGRAM" --case 12 --solution | sed -n '19,24p'
  for _ in $(seq 540); do printf 'wait 1\nhint\n'; done
} | "$PROGRAM" --case 12 > out
grep -q 'The mirror says IN ON WITH' out
grep -q '^You opened 3 of the 3 photographs' out
grep -q '^No paradoxes' out

# And in a day of nothing but the longest walks, each of them taken back once, which ends at six.
{
  printf 'x photo 1\nx photo 2\nx photo 3\nsleep\nwest\ntake ink\nbathroom\nrun bath\nwrite '
  yes 'in on with' | head -n 100000 | tr '\n' ' '
  echo
  for _ in $(seq 17); do printf 'garden\nundo\ngarden\nbathroom\nundo\nbathroom\n'; done
} | "$PROGRAM" --case 12 > out
grep -q '^\[5:45, garden\]' out
grep -q 'The mirror says IN ON WITH' out

# Input that can't be read, such as a folder, ends the game with exit code 2.
status=0
"$PROGRAM" --case 1 < . > out 2> errors || status=$?
test "$status" -eq 2
grep -q '^footprints: ' errors
