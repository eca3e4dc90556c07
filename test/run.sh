#!/bin/sh
# Joins the example book with the built program, $PROGRAM. It runs in an empty folder.
set -eu

example=$(dirname "$0")/../example
cp -R "$example/pages" book
"$PROGRAM" book out --words "$example/words.txt"
diff "$example/reading.txt" out/reading.txt
diff "$example/doubts.txt" out/doubts.txt

# Another name for the pages' folder is still the pages' folder.
ln -s book link
code=0
"$PROGRAM" book link || code=$?
test "$code" = 2

# A link among the outputs isn't a way to write to a page.
mkdir linked
ln -s ../book/1.txt linked/trace.csv
ln book/2.txt linked/doubts.txt
"$PROGRAM" book linked || true
diff -r "$example/pages" book
