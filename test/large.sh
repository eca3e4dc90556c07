#!/bin/sh
# Joins a book that's longer than any chronicle, and then pages of extreme shapes.
set -eu

mkdir book
awk 'BEGIN {
  for (page = 1; page <= 2000; page++) {
    file = "book/" page ".txt"
    print "[head] Stadtwald " page "\n[note] Anno " page > file
    for (line = 1; line <= 40; line++) print "wald und Holz" line " am Lech, dazu der Stadt-" > file
    print (page == 1000 ? "[catch] Isar" : "[catch] wald") > file
    close(file)
  }
}'
"$PROGRAM" book out

# Each line ends in a divided word. Only those before the gap and at the end can't be mended.
test "$(grep -o Stadtwald out/reading.txt | wc -l)" -eq 79998
test "$(wc -l < out/trace.csv)" -eq $((1 + 2000 * (40 * 8 + 5)))
test "$(cut -d: -f1,3 out/doubts.txt)" = "1000.txt: possible missing page
2000.txt: possible missing page
1000.txt: unfinished word
2000.txt: unfinished word"

# Its unwrapped copy has the same words, with a line for each note, gap and stretch between gaps.
"$PROGRAM" book with-copy --unwrapped copy
diff -r out with-copy
tr -s ' \n' '\n' < out/reading.txt > tokens
tr ' ' '\n' < copy | cmp - tokens
test "$(wc -l < copy)" -eq $((2000 + 2 + 2))

# Every one of those words is answered, from the last to the first, and the two can't be.
awk 'BEGIN {
  print "answer,file,line,text,doubt"
  for (page = 2000; page >= 1; page--) for (line = 40; line >= 1; line--) {
    rest = " am Lech, dazu der Stadt-"
    text = "wald und Holz" line rest " | wald und Holz" (line % 40 + 1) rest
    print "keep," page ".txt," line + 2 ",\"" text "\","
  }
}' > answers.csv
"$PROGRAM" book out --answers answers.csv
test "$(grep -o Stadt-wald out/reading.txt | wc -l)" -eq 79998
test "$(grep -c 'unused answer' out/doubts.txt)" -eq 2

# One line of 200,000 words, 20,000 notes, and a word in 500 parts.
mkdir odd
awk 'BEGIN { for (i = 0; i < 200000; i++) printf "Wald "; print "" }' > odd/1.txt
awk 'BEGIN { for (i = 0; i < 20000; i++) print "[note] Holz" }' > odd/2.txt
awk 'BEGIN { for (i = 1; i < 500; i++) print "ab-"; print "ab" }' > odd/3.txt
awk 'BEGIN { for (i = 0; i < 500; i++) printf "ab"; print "" }' > words
"$PROGRAM" odd out --words words --unwrapped copy
test ! -s out/doubts.txt
test "$(grep -o Wald out/reading.txt | wc -l)" -eq 200000
test "$(grep -o Holz out/reading.txt | wc -l)" -eq 20000
grep -qxFf words out/reading.txt
test "$(head -n 1 copy | grep -o Wald | wc -l)" -eq 200000
test "$(wc -l < copy)" -eq 20001

# 5,000 plates with odd numbers, after a catchword that doesn't match. No note goes on, and the
# catchword is compared across every jump.
mkdir plates
printf 'am Lech\n[catch] und\n' > plates/1.txt
awk 'BEGIN {
  for (page = 3; page <= 10001; page += 2) {
    file = "plates/" page ".txt"
    print "[more] Tafel" > file
    close(file)
  }
}'
echo "die Isar" > plates/10003.txt
"$PROGRAM" plates out
test "$(grep -c 'note without a start' out/doubts.txt)" -eq 5000
test "$(wc -l < out/doubts.txt)" -eq 5001

# One page with 20,000 doubts that are alike, each accepted in the sheet that was written.
mkdir alike
awk 'BEGIN { for (i = 0; i < 20000; i++) print "[Bote] kam" }' > alike/1.txt
"$PROGRAM" alike out
sed '2,$s/^[^,]*/ok/' out/questions.csv > answers.csv
test "$(wc -l < answers.csv)" -eq 20001
"$PROGRAM" alike out --answers answers.csv
test ! -s out/doubts.txt
