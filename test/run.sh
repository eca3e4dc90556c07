#!/bin/sh
# Joins the example book with the built program, $PROGRAM. It runs in an empty folder.
set -eu

example=$(dirname "$0")/../example
cp -R "$example/pages" book
"$PROGRAM" book out --words "$example/words.txt"
diff "$example/reading.txt" out/reading.txt
diff "$example/doubts.txt" out/doubts.txt

# Another name for the pages' folder is still the pages' folder.
ln -s book link
code=0
"$PROGRAM" book link || code=$?
test "$code" = 2

# A link among the outputs isn't a way to write to a page.
mkdir linked
ln -s ../book/1.txt linked/trace.csv
ln book/2.txt linked/doubts.txt
"$PROGRAM" book linked || true
diff -r "$example/pages" book

# Nor is it when the pages are inside the output folder, where the tool may write.
for name in doubts.txt trace.csv reading.txt; do
  mkdir "with-$name"
  cp -R book "with-$name/pages"
  ln -s pages/1.txt "with-$name/$name"
  code=0
  "$PROGRAM" "with-$name/pages" "with-$name" || code=$?

  # The old reading text is removed before the new one is saved. The other two links are refused.
  if [ "$name" = reading.txt ]; then test "$code" = 0; else test "$code" = 3; fi
  diff -r "$example/pages" "with-$name/pages"
done

# Another name for the word list is still the word list.
mkdir listed
cp "$example/words.txt" listed/trace.csv
ln -s listed/trace.csv words
code=0
"$PROGRAM" book listed --words words || code=$?
test "$code" = 2
diff "$example/words.txt" listed/trace.csv

# Whatever isn't named like a page is skipped, even if it can't be looked at.
touch scan.jpg
ln -s ../scan.jpg book/1.jpg
ln -s missing book/2.jpg
ln -s 3.jpg book/3.jpg
ln -s 1.txt/below book/4.jpg
ln -s .. book/scans
ln -s ../scan.jpg book/.hidden.txt
mkdir book/folder
mkfifo book/pipe
"$PROGRAM" book with-scans --words "$example/words.txt"
diff "$example/reading.txt" with-scans/reading.txt

# Another name for a sheet of answers is still that sheet, and so is a link in place of OUT's.
mkdir answered
cp "$example/answers.csv" sheet.csv
ln sheet.csv answered/trace.csv
code=0
"$PROGRAM" book answered --answers sheet.csv || code=$?
test "$code" = 2
rm answered/trace.csv

for make in "ln sheet.csv" "ln -s ../sheet.csv" "ln -s missing" mkdir mkfifo; do
  $make answered/questions.csv
  code=0
  "$PROGRAM" book answered || code=$?
  test "$code" = 2
  test "$(ls -A answered)" = questions.csv
  rm -r answered/questions.csv
done
cmp "$example/answers.csv" sheet.csv

# The round of answering in README.md.
diff "$example/questions.csv" out/questions.csv
"$PROGRAM" book out --words "$example/words.txt" --answers sheet.csv
sed s/Schwarz=graben/Schwarzgraben/ "$example/reading.txt" | diff - out/reading.txt
head -n 1 "$example/doubts.txt" | diff - out/doubts.txt

# The unwrapped copy goes where a link leads, even if that file isn't there yet.
mkdir print
ln -s print/book.txt pasted
"$PROGRAM" book out --words "$example/words.txt" --unwrapped pasted
diff "$example/unwrapped.txt" print/book.txt

# But no link lets it replace a page or one of the four files, or become a page.
for make in "ln book/1.txt" "ln -s book/1.txt" "ln -s book/5.txt" "ln -s out/reading.txt"; do
  $make copy
  code=0
  "$PROGRAM" book out --unwrapped copy || code=$?
  test "$code" = 2
  rm copy
done
diff "$example/pages/1.txt" book/1.txt
test ! -e book/5.txt
diff "$example/reading.txt" out/reading.txt

# A link into a new OUT can't be followed until that's made, and is refused then.
ln -s new/reading.txt copy
code=0
"$PROGRAM" book new --words "$example/words.txt" --unwrapped copy || code=$?
test "$code" = 3
diff "$example/reading.txt" new/reading.txt
