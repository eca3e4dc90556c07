# Reviews
Since these were written, bugs 1, 2, 3, 5 and 6 have been fixed, and a second `--words` is refused. The
owner leaves the other findings as they are, and README.md gives them as limits.

## 2027-01-08, of commit 0f0049f
I tried the built program on some 70 small books, at the edges of the rules for hyphens, catchwords,
notes, names and sheets. I tried some 60 command lines with links, pipes, `..`, clashing files and
runs at once. On 3,000 random books with odd characters, I checked the trace's positions and the
unwrapped copy, and answered every row of the sheet. Books of 5,000 pages, with up to 47,000 answers,
took about 3 seconds. Nothing panicked, and no file that a run used as input was harmed.

Below, `⏎` is a line end, and each run is `tmp/main pages out`.

### Bugs, worst first
**1. A note goes to the wrong paragraph, with no doubt,** if it stands beside a paragraph's last line
and that line is just the rest of a divided word. 1.txt is:

    Der Wind warf viel Holz im Stadt-
    [note] Vom Windbruch.
    wald.
      Der Rat verkaufte den Stadtwald.

The note stands beside "wald.". README.md says that its marker is where it stood, and that notes
follow their paragraph. So the first paragraph should end "Stadtwald. [note 1]", with the note after
it. The program reports 0 doubts, and writes this, in the unwrapped copy too:

    [p. 1] Der Wind warf viel Holz im Stadtwald.

    [note 1] Der Rat verkaufte den Stadtwald.

        [note 1] Vom Windbruch.

The same happens if the note and "wald." start the next page.

**2. A range of Roman numerals becomes another number, with no doubt.** 1.txt is
`Die Abteilungen I-⏎V wurden geschlagen, Abteilung IV zuerst.` NOTES.md says that numbers aren't
evidence, so this should keep "I-V", with a doubt, as `12-⏎14` does in a book that has 1214. The
program writes "Die Abteilungen IV wurden geschlagen", with 0 doubts. A page number is enough:
`[head] IX` on another page turns `I-⏎X` into "IX".

**3. A catchword that matches is reported as a missing page,** if the next page has no space after
its first word's punctuation. 1.txt is `Sie fuhren das⏎[catch] Holz/`, and 2.txt is
`Holz/vnd die Rinde in die Stadt.` NOTES.md says that `/` parts two words, so that page starts with
"Holz". The catchword should go, and the paragraph run on. The program cuts the paragraph, puts
`[possible missing page; catchword: Holz/]` in the text, and raises a doubt that no answer can settle.
It does the same for `Holz` before `Holz—und`, and for `holz` before `holz,das`, where a `Bau-` that
ends the first page is left unmended too.

**4. So is one whose word is divided at k-k on the next page.** 1.txt is
`Sie fuhren zum⏎[catch] Acker`, and 2.txt is `Ak-⏎ker und Acker.` NOTES.md says that a divided word
matches whole, and the program itself reads this one as "Acker". There should be no gap. But the text
has `[possible missing page; catchword: Acker]`, and then `[p. 2] Acker und Acker.`

### For the owner to decide
These follow the written rules, or no rule covers them. I saw each, and none gives a warning.
- **Should `--unwrapped` replace any file?** It replaces a filled-in sheet or a word list that isn't
  given in that same run, as when `--unwrapped round1.csv` is typed for `--answers round1.csv`.
- **Should remarks in OUT's questions.csv be kept?** If they're in a column of your own, and no
  `answer` is filled in yet, the next run overwrites them.
- **Should a second `--words` be refused?** Only the last list is used, though `--answers` adds up.
  With `Wald-Weg` in the first list and "Waldweg" in the book, `Wald-⏎weg` becomes "Waldweg". A line
  with punctuation, such as `Wald-Weg;`, has no effect either.
- **Should names be checked more closely?** Without catchwords, `2.txt` and a copy named `2 (1).txt`
  put that page in twice. `Seite 3.txt` comes before `Seite_1.txt`. A word is mended from `12r.txt` to
  `13r.txt`, and from `1_v2.txt` to `5_v2.txt`.
- **Should an empty file be a doubt?** It counts as a blank page, though it may not have been typed
  yet. Without a catchword, a word is mended across it.
- **Should more unmarked catchwords be doubts?** One with no indent that doesn't match is kept as text
  if it ends in a full stop or a hyphen, so the missing page isn't reported. `Wald-` is even mended
  with the wrong page's `meister`, if the book has "Waldmeister". One that shares its line with a
  signature, as in `B 2   im`, stays in the text, and its word is there twice.
- **Should a hyphen before "und" ever be a doubt?** `ges-⏎und` stays "ges- und" unless "gesund" is
  known, and it takes no answer.
- **Should an answer move to a twin?** A page has the same two lines at 1 and at 4, and the word at 4
  is answered. If three lines are then added at the top, the answer changes the other word.

## 2027-01-08, a second review, of commit 1d3963a
The code is the same as above, so bugs 1 to 4 are still open. I tried some 90 small books, mostly with
numbers, illegible pieces and mistyped marks at the ends of lines and pages. I tried sheets with odd
line ends, odd page names, and some 35 runs with links, folders or `..` in the way. None of those
harmed an input. I divided 1,500 known texts into lines and pages, and each came back exactly, by a
word list or by an answered sheet.

Nothing panicked. A page of 100,000 lines, 20,000 pages, 200 sheets and a list of 2 million words
each took a second or less. Only one word divided over 20,000 lines was costly, at 10 seconds and
6 GB or more, and no real book has that.

### Bugs, worst first
**5. A range of numbers becomes another number, with no doubt, if its unit is typed without a space.**
1.txt is `Das Klafter kostet 3-⏎4fl. und die Fuhre 34fl.` NOTES.md says that numbers aren't evidence,
so this should keep "3-4fl.", with a doubt, as it does for `4 fl.` and `34 fl.` The program writes
"Das Klafter kostet 34fl.", with 0 doubts. Likewise `2-⏎3jährige` becomes "23jährige", if the book has
that anywhere. This is the harm of bug 2, with ordinary digits.

**6. A divided word is left in two, with no doubt, if its first part is illegible or ends in ½ or %.**
1.txt is `Es kam der […]-⏎meister zur Stadt.` By rule 1, a divided word that nothing settles is a
doubt. So this should be "[…]-meister", with a doubt, as it is for `F[…]-` or `[unleserlich]-`. The
program writes "[…]- meister", with 0 doubts, and a `keep` for it is listed as unused. It does the
same after `[?]-`, `[...]=` and `17[39]-`, and for `4%-⏎ige`. `1½-⏎jährige` is written "1½- jährige"
even if the book or the word list has "1½-jährige", though `2-⏎jährige` is mended.

**7. A whole word isn't evidence if only a `/` or a comma parts it from a divided word.** 1.txt is
`Der Wald-⏎weg ist ein Waldweg, kein Wald-Weg/Holz-⏎weg.` NOTES.md says that `/` parts two words, so
the book has each spelling once. By README.md's table, the first word should be "Wald-weg", with a
doubt, as it is with a space after the `/`. The program writes "Waldweg", with no doubt about it.
The other way round, `Waldweg/Holz-⏎weg` doesn't mend a `Wald-⏎weg` elsewhere.

### For the owner to decide
I saw each of these, and none gives a warning.
- **Should a year alone on a page's last line be a doubt?** With no `[catch]`, `im Jahr⏎1739` before a
  page that starts `1739 in` has the year twice, and an indent on it cuts the paragraph too. Before
  any other page, the missing page isn't reported. A test says that a number is never taken for a
  catchword, but NOTES.md doesn't, and a chronicle's pages may often start with a year.
- **Should a mark with a slip in its brackets be a doubt?** `[ catch] Holz`, `{catch} Holz` and
  `catch] Holz` go into the text as typed, and a missing page after them isn't reported.
- **Should a mark need a space after it?** A body line that starts `[Note]n sind`, where the brackets
  are an editor's, becomes a note "n sind". With `[Head]` or the like, the line is left out.
- **Should a chance word settle a range or a shared ending?** `Schläge A-⏎B` becomes "Schläge AB" if
  the book has "ab". `Klein-⏎od. Großvieh` becomes "Kleinod. Großvieh" if it has "Kleinod".
- **Should `[more]` skip a plate's own note?** If a plate with `[note] Tafel 1.` lies between
  `[note] Vom großen` and `[more] Windbruch.`, the text has "Tafel 1. [p. 3] Windbruch."
- **Should the encoding of an accent in a name matter?** If the ä of `Blätter 3.txt` is an a and an
  accent, as a Mac may save it, that page comes before `Blätter 1.txt`. Only a catchword would show it.
- **Should a plate's name hide a jump?** `1.txt`, `1_Tafel1.txt` and `5.txt` raise no doubt without a
  catchword, and a word is mended from 1 to 5. Nor do double pages, as in `2-3.txt` and `9-10.txt`.
