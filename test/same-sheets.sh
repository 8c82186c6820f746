#!/bin/sh
# A club may keep only a seed, so its sheet mustn't change by a byte. The checksum was taken before
# the rude list last grew, and the languages that could spell a new piece are left out.
set -eu

for seed in $(seq 0 59) 184 747 1468; do
  case $seed in 7 | 25 | 28 | 59) continue ;; esac
  "$PROGRAM" "$seed" > /dev/null
  "$PROGRAM" "$seed" --max-examples 7 > /dev/null 2>&1
  cat "puzzle-$seed.svg" "puzzle-$seed-max7.svg" >> sheets
  cat "puzzle-$seed-key.svg" "puzzle-$seed-max7-key.svg" >> keys
done

test "$(cksum < sheets)" = "1176571393 2668362"

# This one was taken before there were levels.
test "$(cksum < keys)" = "69178676 7192357"

for seed in $(seq 0 11); do
  "$PROGRAM" "$seed" --level all > /dev/null
  "$PROGRAM" "$seed" --level all --max-examples 7 > /dev/null 2>&1
  for level in easy medium hard; do
    case $seed-$level in 7-easy | 10-medium | 11-medium) continue ;; esac
    for name in "puzzle-$seed-$level" "puzzle-$seed-$level-max7"; do
      cat "$name.svg" "$name-key.svg" >> graded
    done
  done
done

# And this one before there was --ask.
test "$(cksum < graded)" = "3362357018 5625434"
