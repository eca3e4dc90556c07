# pagejoin

pagejoin is for an old book that volunteers have typed one page at a time, keeping its line ends,
running headings and margin notes. It joins their pages into one reading text, and remembers where
every page began. It mends divided words, and reconnects paragraphs and notes. It removes the running
headings, and the catchwords that repeat the next page's first word at the foot of a page. What it
can't be sure of goes into a list of doubts, for you to check.

## An example
The folder example/pages has three pages of a chronicle. The first is 1.txt:

    [head] Chronik des Stadtwaldes   1
      Anno 1739 hat ein großer Wind im Stadt=
    wald viel Holz geworfen. Der Forstmeister
    [note] Der große Wind=
    [more] bruch und was die
    ließ es aufarbeiten, und der Rat gab das Bau=
    und Brennholz den Bürgern. Darauf hat der Forſt=
    [catch] meister

Its paragraph and its margin note go on in 2.txt:

    [head] 2   Chronik des Stadtwaldes
    [more] Stadt daran verlor.
    meister den Windbruch am Lech=
    feld neu besamen lassen.
      Anno 1742 kamen Pferde aus Nieder=
    Bayern, um den Acker am Schwarz=
    graben zu pflügen, denn in Nieder=Bayern
    [foot] A 2
    [catch] waren

Page 3 is missing, so the last is 4.txt:

    [head] 4   Chronik des Stadtwaldes
    Eichen, so im Stadtwald stehen, soll
    niemand ohne des Rats Wissen fällen.

Build the program with `stet build`, which writes tmp/main. Then join those pages into the folder
tmp/joined. The word list is optional, and this one only says how "Lechfeld" is spelled.

    $ tmp/main example/pages tmp/joined --words example/words.txt
    pagejoin: joined 3 pages, with 2 doubts

The result is in tmp/joined/reading.txt:

    [p. 1] Anno 1739 hat ein großer Wind im Stadtwald viel Holz geworfen.
    Der Forstmeister [note 1] ließ es aufarbeiten, und der Rat gab das Bau=
    und Brennholz den Bürgern. Darauf hat der Forſtmeister [p. 2] den
    Windbruch am Lechfeld neu besamen lassen.

        [note 1] Der große Windbruch und was die [p. 2] Stadt daran verlor.

    Anno 1742 kamen Pferde aus Nieder=Bayern, um den Acker am Schwarz=graben
    zu pflügen, denn in Nieder=Bayern

    [possible missing page; catchword: waren]

    [p. 4] Eichen, so im Stadtwald stehen, soll niemand ohne des Rats Wissen
    fällen.

"Stadtwald" has lost its hyphen and "Nieder=Bayern" has kept it, because the book spells them that
way elsewhere. What's left to check is in tmp/joined/doubts.txt:

    2.txt:9: possible missing page: the catchword is "waren", but the next page starts "Eichen,"
    2.txt:6: unsettled hyphen: kept "Schwarz=graben", as no word in the book or the word list settles it

To settle a doubt, correct the page, add the right spelling to the word list or
[answer it](#answering-the-doubts), and run the program again.

## Typing the pages
Each page is a UTF-8 file that ends in .txt. Pages go in the order of their names, whatever their
case, with numbers compared as numbers: 9, 10, 12r, 12v. Keep the line ends, and use ordinary ones: a
page with U+2028, U+2029, U+0085 or a vertical tab is refused. Start a paragraph with an indent or
after a blank line, and at the top of a page with an indent. Anything but the body gets a mark at the
start of its line:

| Mark | The rest of the line is |
|-|-|
| `[head]` | a running heading or page number, which is left out |
| `[foot]` | a signature or the like, which is left out |
| `[note]` | the first line of a margin note. Type it above the line that it stands beside |
| `[more]` | a further line of the latest note, which may have begun on the page before |
| `[catch]` | the catchword. With nothing after it, it says that the page has none |

## Running it
`stet release -o out/pagejoin` builds the program under its own name.

    pagejoin PAGES OUT [--words FILE] [--answers FILE]... [--unwrapped FILE]

It reads the pages in the folder PAGES, and writes four files to the folder OUT, replacing those of an
earlier run:

| File | What it has |
|-|-|
| reading.txt | The text, with `[p. 12]` where a page began and `[note 3]` where a note stood. Notes follow their paragraph. |
| doubts.txt | A line for each doubt, as `FILE:LINE: what to check`. Possible missing pages come first. |
| trace.csv | A row for each typed word: its file and line, the word it became, and that word's line and column in reading.txt. A divided word has a row for each part. |
| questions.csv | A sheet with a row for each doubt but a possible missing page or an unused answer, with the text of its line and an empty `answer`. See [the example's](example/questions.csv). |

OUT can't be PAGES or be inside it, and none of the four files can be your word list or your answers.

It exits with 0 when the files are written, even if there are doubts, 1 for a mistake in a page, the
word list or a sheet of answers, 2 for a wrong command line, input that can't be read or a file that
it mustn't overwrite, and 3 if it couldn't save. Giving `--words` or `--unwrapped` twice is a wrong
command line, so nothing is written.

## The pages' names
A page has a "page order" doubt at its line 1, and keeps its place and its text, if:
- the last number in its name is more than one above the previous page's, and the names are the same
  before that number, apart from case. That's no doubt if a catchword is compared across the jump.
- its name differs from the previous page's only in case or leading zeros, like 1.txt and 01.txt.
- its name has no digit, as in ix.txt, and the book has other pages.

Names won't show every missing page, such as 12v between 12r and 13r.

## Hyphens
A hyphen at the end of a line may be typed as `-`, `=`, `¬` or `⸗`. The word list has one spelling
on each line, such as `Lechfeld` or `Nieder-Bayern`, and `#` starts a comment. Like a page, it's
refused unless its line ends are ordinary ones.

| For `Wald-` and `weg`, if | The text has | Doubt |
|-|-|-|
| the word list has one spelling | that spelling | no |
| the book has just `Waldweg` | `Waldweg` | no |
| the book has just `Wald-Weg` | `Wald-weg` | no |
| the book has both | the commoner, or in a tie `Wald-weg` | yes |
| neither is found | `Wald-weg` | yes |

`Forst-` before `und` or `oder` keeps its hyphen and its space. `Ak-` and `ker` become `Acker` if
that's known, with a doubt unless it's in the word list.

The book never closes up a range, which is a hyphen between two digits or between two Roman numerals
in capitals. `I-` and `V` stay `I-V`, with a doubt unless the book has `I-V`, however often it has
`IV`. Your word list or an answer can remove that hyphen.

A hyphen straight after `]`, `…`, `...`, `%` or a fraction divides a word like any other, so `[…]-`
and `meister` become `[…]-meister`, with a doubt. A dash, `30.-` and `30,-` divide nothing.

A hyphen that stays is written as it was typed. A soft hyphen (U+00AD) divides a word at the end of a
line too, but if it stays, the reading text and the doubts have `-` for it. One that divides nothing,
on a page or in the word list, is no part of a spelling, and the text has it as typed.

## Catchwords
A catchword that the next page starts with is removed. Any other is reported as a possible missing
page and shown in the text after its page. Nothing is joined across any page break from there to the
next page with a body, since the missing page may lie on either side of a plate. If you've checked
that no page is missing, change its mark to `[foot]`.

Here, as when a spelling is looked up, only a space or one of `/ , ; : – —` parts two words. So `Holz`
or `Holz/` matches a page that starts `Holz/vnd`, but not one that starts `Holzweg` or `Holz-Weg`.

## Answering the doubts
After the example's run, move the sheet out of the way. No run overwrites a questions.csv that has an
answer in it, or that it can't read: it stops, and tells you to move it.

    $ mv tmp/joined/questions.csv tmp/round1.csv

Open it in a spreadsheet, fill in the `answer` of the rows that you can, and save it as CSV in
UTF-8, like [the example's](example/answers.csv):

| answer | file | line | text | doubt |
|-|-|-|-|-|
| join | 2.txt | 6 | Bayern, um den Acker am Schwarz= \| graben zu pflügen, denn in Nieder=Bayern | unsettled hyphen: kept "Schwarz=graben", … |

Then run it again:

    $ tmp/main example/pages tmp/joined --words example/words.txt --answers tmp/round1.csv
    pagejoin: joined 3 pages, with 1 doubt and 1 answer used

The text now has "Schwarzgraben", and the new questions.csv has only what's still open. Answers
aren't remembered, so pass every round's sheet each time, each with its own `--answers`. A sheet may
have commas or semicolons, its columns in any order, and columns of your own.

| Answer, in any case | For `Holz-` and `weg` |
|-|-|
| `join` | `Holzweg`. No letter changes, so `Ak-` and `ker` become `Akker` |
| `keep` | `Holz-weg` |
| `apart` | `Holz- weg`, which is two words in the trace too |
| `ok` | The text stays as it is, and the doubt goes. This answers any row |

A word that's divided several times takes one answer for all its hyphens, or one each, as in
`join keep`. The first three answers outrank the book and the word list, for that place alone. You
can add a row for a word that raised no doubt, and leave its `doubt` empty.

`join`, `keep` and `apart` fit a divided word in that `file` with that `text`, if it's finished and
its pieces would be joined anyway. `ok` fits a doubt with the same `file`, `text` and `doubt`, but
never a possible missing page. The `line` only has to match if the file has several such places.

A row that fits nothing, has the wrong number of answers, or fits the same doubt or word as a row
with another answer changes nothing. It's listed at the end of doubts.txt, at its line of the sheet:

    tmp/round1.csv:2: unused answer: "join" for 2.txt:6 fits no divided word that's finished and joined

## A copy for a word processor
Pasted into a word processor, each line of reading.txt becomes a paragraph. So `--unwrapped FILE`
also saves a copy in which each paragraph, note and possible missing page is one line, as is a page's
marker that stands alone:

    $ tmp/main example/pages tmp/joined --words example/words.txt --unwrapped tmp/book.txt

It has the same words and markers, with single spaces between them and no indents or empty lines. It's
UTF-8 with no byte order mark, and each line ends in a line feed. See
[the example's](example/unwrapped.txt).

FILE may be in OUT or in any folder that's there, and is replaced without asking. But it can't be a
page or a new .txt file among the pages, the word list, a sheet given with `--answers` or one of
OUT's four files. If it can't be saved, the run names it and exits with 3. A run that exits with 1 or
2 leaves it as it was.

## Limits
Here `⏎` is a line end. A catchword such as `Acker` is reported as a possible missing page if the next
page starts `Ak-⏎ker`. The rest of these give no warning.

You can lose work:
- `--unwrapped` replaces a filled-in sheet or a word list that isn't given in that same run.
- Remarks in a column of your own in OUT's questions.csv are overwritten, if it has no answer yet.

A word can come out wrong:
- Roman numerals in small letters aren't a range, so `i-⏎v` becomes `iv` if the book has `iv` or `IV`.
- A chance word can close up other ranges or a shared ending: `ab` does for `A-⏎B`, and `Kleinod` for
  `Klein-⏎od. Großvieh`.
- A word isn't evidence if only a `/`, a comma or the like parts it from a divided word, as in
  `Wald-Weg/Holz-⏎weg`. So a `Wald-⏎weg` elsewhere may lose a hyphen that should be disputed.
- `ges-⏎und` stays `ges- und` unless `gesund` is known, and takes no answer.
- A spelling in the word list has no effect with punctuation around it, as in `Wald-Weg;`.
- If a page has the same lines twice, adding lines above them can move an answer to the other word.

A catchword, a mark or a note can be misread:
- An unmarked catchword stays in the text if it's a number, such as a year, or shares its line with
  a signature. So does one with no indent that doesn't match and ends in a full stop or a hyphen. No
  missing page is reported after it, and a word may be mended across the gap.
- A mark with a slip in its brackets, such as `[ catch]`, `{catch}` or `catch]`, is text.
- A mark needs no space after it, so a line that starts `[Note]n` is a note, and one that starts
  `[Head]` is left out.
- A `[more]` continues the latest note, even if that's on a plate in between.

A page can be doubled, misplaced or missing, if no catchword shows it:
- A copy such as `2 (1).txt` is a page of its own.
- Names that are typed differently sort apart, so `Seite 3.txt` comes before `Seite_1.txt`. So do
  names whose `ä` is encoded in two ways, as a Mac may save it.
- No jump is seen from `12r` to `13r`, from `1_v2` to `5_v2`, from `2-3` to `9-10`, or from `1` past
  `1_Tafel1` to `5`.
- An empty file is a blank page, though it may not have been typed yet.

## What's proved, and what's only tested
### Proved
These hold for any book, word list and answers, in a run that finishes.

- **Nothing is lost.** The reading text has every word of the body once and in order, and likewise
  every word of the notes. Besides those it has only markers and spacing. A line with no mark is left
  out only if it's a lone last word that's taken for a catchword, and that raises a doubt.
- **Every word can be traced.** The trace has one row for each typed word, with its file and line, and
  with its place in the reading text if it's kept. The body has each page's marker once, in order, and
  each of its words follows the marker of the page where it starts.
- **A hyphen goes only for a reason.** Unless you answer it, a divided word either gets a spelling
  from the book or your word list, or stays as typed and raises a doubt. A hyphen before "und" or the
  like may stay with no doubt. The book alone never closes up a range, and mending changes no letter
  but the first k of k-k.
- **A catchword that doesn't match is reported** as a possible missing page. No word, paragraph or
  note is joined across a place where that page could lie.
- **An answer changes only the one place that it fits,** and in just the way that it says. One that
  isn't used is listed in the doubts. A doubt leaves that list only if an answer is used for it, and a
  possible missing page never does.
- **The unwrapped copy** has just the words and markers of the reading text, once and in order.
- **A run that succeeds has saved** all four texts, and the copy if you asked for it.

### Only tested
The proofs take some jobs as given, so a slip in one of those would leave them true. These jobs are
reading the pages, the word list and the sheets, splitting them into lines and words, and wording the
markers, the doubts and the sheet's rows. So is deciding what's a hyphen, a range, a conjunction or
mere punctuation, which words are evidence, when two words are spelled alike, and which places can be
answered. The proofs also assume what Stet's own libraries claim.

It isn't proved that your pages, word list and answers are never overwritten. Every run checks for
such a clash, and can write only inside OUT and to the unwrapped copy. That the checks find each
clash is only tested, with links too.

The other rules are tested by examples, and many of them on random books too. Those with no proof
include which spelling wins when there are several, that a catchword which matches isn't reported,
where paragraphs and notes end, and which paragraph a note goes with. Nor is there a proof of the
order of the pages, the other doubts, which text goes to which file, or the exit codes.

Tests with simulated crashes, failing disks and two runs at once check that a reading.txt always has
its own three files beside it. They also check that answers left in OUT are kept, and that the
unwrapped copy is never half written. The built program is tried on very large books. One of 5,000
pages with 10,000 answers took under 3 seconds and about 700 MB.

To run the proofs and the tests, use `stet prove --thorough` and `stet test --thorough --scripts`.
