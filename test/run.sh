#!/bin/sh
# Joins a small book with the built program, $PROGRAM. It runs in an empty folder.
set -eu

mkdir book
printf 'Der Wald\r\n' > book/9.txt
printf 'am Lech.\n' > book/10.txt
"$PROGRAM" book out
echo '[p. 9] Der Wald [p. 10] am Lech.' | diff - out/reading.txt

# Another name for the pages' folder is still the pages' folder.
ln -s book link
code=0
"$PROGRAM" book link || code=$?
test "$code" = 2
test ! -e book/reading.txt
