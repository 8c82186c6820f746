#!/bin/sh
# A club may keep only a seed, so its pages mustn't change by a byte. Each checksum covers full
# puzzles and ones that are limited to seven examples. The languages that are skipped are spelled
# afresh to avoid a rude piece, and aren't in the checksums.
set -eu

for seed in $(seq 0 59) 184 747 1468; do
  case $seed in 7 | 25 | 28 | 59) continue ;; esac
  "$PROGRAM" "$seed" > /dev/null
  "$PROGRAM" "$seed" --max-examples 7 > /dev/null 2>&1
  cat "puzzle-$seed.svg" "puzzle-$seed-max7.svg" >> sheets
  cat "puzzle-$seed-key.svg" "puzzle-$seed-max7-key.svg" >> keys
done

# The ungraded sheets and keys of 59 seeds.
test "$(cksum < sheets)" = "1176571393 2668362"
test "$(cksum < keys)" = "69178676 7192357"

for seed in $(seq 0 11); do
  "$PROGRAM" "$seed" --level all > /dev/null
  "$PROGRAM" "$seed" --level all --max-examples 7 > /dev/null 2>&1
  for level in easy medium hard; do
    case $seed-$level in 7-easy | 10-medium | 11-medium) continue ;; esac
    for name in "puzzle-$seed-$level" "puzzle-$seed-$level-max7"; do
      cat "$name.svg" "$name-key.svg" >> graded
    done
  done
done

# The easy, medium and hard pages of twelve seeds.
test "$(cksum < graded)" = "3362357018 5625434"
