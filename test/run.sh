#!/bin/sh
# Runs the built program, $PROGRAM, in an empty folder.
set -eu

# The same seed gives the same files, even at the largest seed.
for seed in 0 114 18446744073709551615; do
  "$PROGRAM" "$seed" -o first > /dev/null
  "$PROGRAM" "$seed" -o second > /dev/null
done
diff -r first second

# With no arguments, it saves in the working folder, and prints the names.
"$PROGRAM" > names
test -s names
while read -r name; do test -s "$name"; done < names

# Every page is well-formed XML.
python3 -c 'import sys, xml.dom.minidom; [xml.dom.minidom.parse(name) for name in sys.argv[1:]]' first/*.svg
