#!/bin/sh
# Runs the built program, $PROGRAM, in an empty folder.
set -eu

# The same seed gives the same files, even at the largest seed.
for seed in 0 114 18446744073709551615; do
  "$PROGRAM" "$seed" -o first > /dev/null
  "$PROGRAM" "$seed" -o second > /dev/null
  "$PROGRAM" "$seed" --level all -o first > /dev/null
  for level in easy medium hard; do "$PROGRAM" "$seed" --level "$level" -o second > /dev/null; done
done
diff -r first second

# With no arguments, it saves in the working folder, and prints the names.
"$PROGRAM" > names
test -s names
while read -r name; do test -s "$name"; done < names

# A sentence may be nearly as long as an argument can be.
"$PROGRAM" 12 --ask "The cat$(printf '%130000s' '')sleeps" -o first > /dev/null
grep -q '>The cat sleeps.<' first/puzzle-12-ask-the-cat-sleeps.svg
code=0
"$PROGRAM" 12 --ask "$(yes 'the cat' | head -n 16000) dog" -o refused 2> err || code=$?
test "$code" = 2
grep -q 'no word for "dog"' err

# The longest seed, level and limit leave room in a file's name for a long question.
"$PROGRAM" 18446744073709551615 --level medium --max-examples 72057594037927936 \
  --ask "The clever kings will greet the goats." -o first > /dev/null
name=puzzle-18446744073709551615-medium-max72057594037927936
test -s "first/$name-ask-the-clever-kings-will-greet-the-goats-key.svg"

# Every page is well-formed XML.
python3 -c 'import sys, xml.dom.minidom; [xml.dom.minidom.parse(name) for name in sys.argv[1:]]' first/*.svg

# Allowing no examples is the most work, since every shorter puzzle is tried before giving up.
code=0
"$PROGRAM" 86 --max-examples 0 -o refused 2> err || code=$?
test "$code" = 1
test ! -e refused

# The limit that the message suggests does make a puzzle.
limit=$(sed -n 's/.*--max-examples \([0-9]*\) or more$/\1/p' err)
"$PROGRAM" 86 --max-examples "$limit" -o short > /dev/null 2>&1
grep -q 'Withheld from the sheet' "short/puzzle-86-max$limit-key.svg"

# With all three levels, it's the smallest that works.
"$PROGRAM" 86 --level all --max-examples 0 -o refused 2> err && exit 1
limit=$(sed -n 's/.*--max-examples \([0-9]*\) or more$/\1/p' err)
"$PROGRAM" 86 --level all --max-examples "$((limit - 1))" -o refused 2> /dev/null && exit 1
test ! -e refused
"$PROGRAM" 86 --level all --max-examples "$limit" -o graded > /dev/null 2>&1
test "$(ls graded | wc -l)" = 6

# Both pages are saved even if nobody reads their names, as in `decode 12 | true`.
python3 -c '
import os, subprocess, sys
reader, writer = os.pipe()
os.close(reader)
subprocess.run(sys.argv[1:], stdout=writer)' "$PROGRAM" 12 -o unread
test -s unread/puzzle-12.svg
test -s unread/puzzle-12-key.svg
