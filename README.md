# pagejoin

Joins page-by-page transcriptions into continuous text. It mends divided words, reconnects
paragraphs and margin notes, removes running headings and catchwords, and remembers where every page
began. What it can't be sure of goes into a list of doubts.

Build it with `stet build`, which writes tmp/main, or with `stet release -o out/pagejoin`. Then:

    tmp/main example/pages tmp/joined --words example/words.txt

That reads the pages in example/pages, and writes four files to tmp/joined, replacing those of an
earlier run:

| File | What it has |
|-|-|
| reading.txt | The text, with `[p. 12]` where a page began and `[note 3]` where a note stood. Notes follow their paragraph. See [the example's](example/reading.txt). |
| doubts.txt | A line for each doubt, as `FILE:LINE: what to check`. Possible missing pages come first. See [the example's](example/doubts.txt). |
| trace.csv | A row for each typed word: its file and line, the word it became, and that word's line and column in reading.txt. A divided word has a row for each part. |
| questions.csv | A row for each doubt but a possible missing page or an unused answer, with the text of its line and an empty `answer`. See [the example's](example/questions.csv). |

To settle a doubt, correct the page, add the right spelling to the word list or answer it in the
sheet, and run it again.

It exits with 0 when the files are written, even if there are doubts, 1 for a mistake in a page, the
word list or a sheet of answers, 2 for a wrong command line, input that can't be read or a file that
it mustn't overwrite, and 3 if it couldn't save. Giving `--words` or `--unwrapped` twice is a wrong
command line, so nothing is written.

## A copy for a word processor
Pasted into a word processor, each line of reading.txt becomes a paragraph. So `--unwrapped FILE`
also saves a copy in which each paragraph, note and possible missing page is one line, as is a page's
marker that stands alone:

    tmp/main example/pages tmp/joined --words example/words.txt --unwrapped tmp/book.txt

It has the same words and markers, with single spaces between them and no indents or empty lines. It's
UTF-8 with no byte order mark, and each line ends in a line feed. See
[the example's](example/unwrapped.txt).

FILE may be in OUT or in any folder that's there, and is replaced without asking. But it can't be a
page or a new .txt file among the pages, the word list, a sheet given with `--answers` or one of
OUT's four files. If it can't be saved, the run names it and exits with 3. A run that exits with 1 or
2 leaves it as it was.

## Answering the doubts
After the run above, move the sheet out of the way. No run overwrites a questions.csv that has an
answer in it, or that it can't read: it stops, and tells you to move it.

    mv tmp/joined/questions.csv tmp/round1.csv

Open it in a spreadsheet, fill in the `answer` of the rows that you can, and save it as CSV in
UTF-8, like [the example's](example/answers.csv):

| answer | file | line | text | doubt |
|-|-|-|-|-|
| join | 2.txt | 6 | Bayern, um den Acker am Schwarz= \| graben zu pflügen, denn in Nieder=Bayern | unsettled hyphen: kept "Schwarz=graben", … |

Then run it again:

    tmp/main example/pages tmp/joined --words example/words.txt --answers tmp/round1.csv
    pagejoin: joined 3 pages, with 1 doubt and 1 answer used

The text now has "Schwarzgraben", and the new questions.csv has only what's still open. Answers
aren't remembered, so pass every round's sheet each time, each with its own `--answers`. A sheet may
have commas or semicolons, its columns in any order, and columns of your own.

| Answer, in any case | For `Holz-` and `weg` |
|-|-|
| `join` | `Holzweg`. No letter changes, so `Ak-` and `ker` become `Akker` |
| `keep` | `Holz-weg` |
| `apart` | `Holz- weg`, which is two words in the trace too |
| `ok` | The text stays as it is, and the doubt goes. This answers any row |

A word that's divided several times takes one answer for all its hyphens, or one each, as in
`join keep`. The first three answers outrank the book and the word list, for that place alone. You
can add a row for a word that raised no doubt, and leave its `doubt` empty.

`join`, `keep` and `apart` fit a divided word in that `file` with that `text`, if it's finished and
its pieces would be joined anyway. `ok` fits a doubt with the same `file`, `text` and `doubt`, but
never a possible missing page. The `line` only has to match if the file has several such places.

A row that fits nothing, has the wrong number of answers, or fits the same doubt or word as a row
with another answer changes nothing. It's listed at the end of doubts.txt, at its line of the sheet:

    tmp/round1.csv:2: unused answer: "join" for 2.txt:6 fits no divided word that's finished and joined

## Typing the pages
Each page is a UTF-8 file that ends in .txt. Pages go in the order of their names, whatever their
case, with numbers compared as numbers: 9, 10, 12r, 12v. Keep the line ends, and use ordinary ones: a
page with U+2028, U+2029, U+0085 or a vertical tab is refused. Start a paragraph with an indent or
after a blank line, and at the top of a page with an indent. Anything but the body gets a mark at the
start of its line:

| Mark | The rest of the line is |
|-|-|
| `[head]` | a running heading or page number, which is left out |
| `[foot]` | a signature or the like, which is left out |
| `[note]` | the first line of a margin note. Type it above the line that it stands beside |
| `[more]` | a further line of the latest note, which may have begun on the page before |
| `[catch]` | the catchword. With nothing after it, it says that the page has none |

## The pages' names
A page has a "page order" doubt at its line 1, and keeps its place and its text, if:
- the last number in its name is more than one above the previous page's, and the names are the same
  before that number, apart from case. That's no doubt if a catchword is compared across the jump.
- its name differs from the previous page's only in case or leading zeros, like 1.txt and 01.txt.
- its name has no digit, as in ix.txt, and the book has other pages.

Names won't show every missing page, such as 12v between 12r and 13r.

## Hyphens
A hyphen at the end of a line may be typed as `-`, `=`, `¬` or `⸗`. The word list has one spelling
on each line, such as `Lechfeld` or `Nieder-Bayern`, and `#` starts a comment. Like a page, it's
refused unless its line ends are ordinary ones.

| For `Wald-` and `weg`, if | The text has | Doubt |
|-|-|-|
| the word list has one spelling | that spelling | no |
| the book has just `Waldweg` | `Waldweg` | no |
| the book has just `Wald-Weg` | `Wald-weg` | no |
| the book has both | the commoner, or in a tie `Wald-weg` | yes |
| neither is found | `Wald-weg` | yes |

`Forst-` before `und` or `oder` keeps its hyphen and its space. `Ak-` and `ker` become `Acker` if
that's known, with a doubt unless it's in the word list.

The book never closes up a range, which is a hyphen between two digits or between two Roman numerals
in capitals. `I-` and `V` stay `I-V`, with a doubt unless the book has `I-V`, however often it has
`IV`. Your word list or an answer can remove that hyphen.

A hyphen straight after `]`, `…`, `...`, `%` or a fraction divides a word like any other, so `[…]-`
and `meister` become `[…]-meister`, with a doubt. A dash, `30.-` and `30,-` divide nothing.

A hyphen that stays is written as it was typed. A soft hyphen (U+00AD) divides a word at the end of a
line too, but if it stays, the reading text and the doubts have `-` for it. One that divides nothing,
on a page or in the word list, is no part of a spelling, and the text has it as typed.

## Catchwords
A catchword that the next page starts with is removed. Any other is reported as a possible missing
page and shown in the text after its page. Nothing is joined across any page break from there to the
next page with a body, since the missing page may lie on either side of a plate. If you've checked
that no page is missing, change its mark to `[foot]`.

Here, as when a spelling is looked up, only a space or one of `/ , ; : – —` parts two words. So `Holz`
or `Holz/` matches a page that starts `Holz/vnd`, but not one that starts `Holzweg` or `Holz-Weg`.

## Limits
Here `⏎` is a line end. A catchword such as `Acker` is reported as a possible missing page if the next
page starts `Ak-⏎ker`. The rest of these give no warning.

You can lose work:
- `--unwrapped` replaces a filled-in sheet or a word list that isn't given in that same run.
- Remarks in a column of your own in OUT's questions.csv are overwritten, if it has no answer yet.

A word can come out wrong:
- Roman numerals in small letters aren't a range, so `i-⏎v` becomes `iv` if the book has `iv` or `IV`.
- A chance word can close up other ranges or a shared ending: `ab` does for `A-⏎B`, and `Kleinod` for
  `Klein-⏎od. Großvieh`.
- A word isn't evidence if only a `/`, a comma or the like parts it from a divided word, as in
  `Wald-Weg/Holz-⏎weg`. So a `Wald-⏎weg` elsewhere may lose a hyphen that should be disputed.
- `ges-⏎und` stays `ges- und` unless `gesund` is known, and takes no answer.
- A spelling in the word list has no effect with punctuation around it, as in `Wald-Weg;`.
- If a page has the same lines twice, adding lines above them can move an answer to the other word.

A catchword, a mark or a note can be misread:
- An unmarked catchword stays in the text if it's a number, such as a year, or shares its line with
  a signature. So does one with no indent that doesn't match and ends in a full stop or a hyphen. No
  missing page is reported after it, and a word may be mended across the gap.
- A mark with a slip in its brackets, such as `[ catch]`, `{catch}` or `catch]`, is text.
- A mark needs no space after it, so a line that starts `[Note]n` is a note, and one that starts
  `[Head]` is left out.
- A `[more]` continues the latest note, even if that's on a plate in between.

A page can be doubled, misplaced or missing, if no catchword shows it:
- A copy such as `2 (1).txt` is a page of its own.
- Names that are typed differently sort apart, so `Seite 3.txt` comes before `Seite_1.txt`. So do
  names whose `ä` is encoded in two ways, as a Mac may save it.
- No jump is seen from `12r` to `13r`, from `1_v2` to `5_v2`, from `2-3` to `9-10`, or from `1` past
  `1_Tafel1` to `5`.
- An empty file is a blank page, though it may not have been typed yet.

## What's proved, and what's tested
### Proved, for any book, word list and answers
Most of these are claims on `join` in src/edition.stet, which makes the four texts from the pages.
They're about a run that finishes.

- **Reading.** No line with words is passed over, and each gets its page, its line number and the
  role of its mark. The only unmarked line that can be taken for a catchword is a lone word that ends
  the body of a page with no marked one. That's a doubt until it's answered.
- **Nothing is lost.** The reading text has every word of the body once and in order, and likewise
  every word of the notes. Besides those it has only markers, spaces and line ends. Where a note's
  marker goes, and which paragraph the note follows, is only tested.
- **Hyphens,** before any answers are applied. A soft hyphen that divides a word counts as `-`.
  - Pieces are joined only at a hyphen that ends a line. They're joined at every such hyphen, unless
    the word is doubted as unfinished or a conjunction such as "und" follows, which needs no doubt.
  - A joined word either stays as typed and is in the doubts, or gets a known spelling. That's one
    from the word list, or a whole word of the body, a note or a heading. It has to fit all of the
    divided word, as far as a separator such as `/`.
  - A range keeps its hyphen, unless the word list has the spelling without it.
  - If a joined word is finished, and is known without its hyphens, it gets a known spelling. One
    with a range has to be in the word list for that. Which one wins, if there are several, is only
    tested.
  - Mending drops nothing but those hyphens, and changes nothing but the first k of k-k.
- **Answers.** Each row fits at most one place. It's used if it fits one, has the right number of
  answers, and no other row for that place differs. Otherwise it's in the doubts as unused. An answer
  changes only its own word, which loses just the hyphens that are answered `join`, is parted just
  at those answered `apart`, and keeps its letters. A doubt leaves doubts.txt only by an answer
  that's used for it, and a possible missing page never does.
- **Pages.** The body has each page's marker once, in order, and each of its words follows the
  marker of the page where it starts.
- **The trace.** It has one row for each typed word, sorted by page and line, with the right file
  and line. A word that's kept is in the reading text at the line and column that its row gives.
- **Catchwords.** One that doesn't match is in the doubts as a possible missing page.
  - To match, its words have to start the next page with a body. Its last word may be cut short with
    a hyphen. They're tried as they're typed, and then with that page's divided words put together
    and lone punctuation left out. Both are tried again with the words parted at `/` and the like.
  - After one that doesn't match, the book is cut at every page break up to the next page with a
    body, or to the end if there's none. It's cut nowhere else, and no word, paragraph or note has
    text from both sides of a cut.
- **The unwrapped copy.** It has every word and marker of that run's reading text, once and in order,
  and otherwise only spaces and line ends. No line is empty or indented, and the last one is ended.
  It's saved only if it's asked for.
- **Saving.** A run that succeeds has saved all four texts that were made from the pages, the word
  list and the answers that it read, and the copy if that was asked for. Nothing is saved until OUT
  is known to be outside PAGES, and to have no old sheet with an answer in it. Each sheet of answers
  is checked for a clash with the outputs first, and FILE is checked before the copy is saved.

### Where the proofs stop
It isn't proved that your pages, word list and answers are never overwritten. Which clashes the
checks find, and which files are written, is only tested.

The claims also take these as given, so a slip in one would leave them true. They're only tested:
- reading each page's file and the word list, and splitting them into lines and a line into words
- that a `[catch]` with nothing after it keeps the page's last word from being taken for a catchword
- which characters belong to a word or part two, and finding the whole words that are evidence
- when two words have the same spelling or the same letters
- which punctuation a catchword is compared without, and putting the next page's words together
- that all the punctuation around a divided word is ignored when it's looked up
- which of the hyphens at the end of a line divide nothing, which make a range, and which words are
  conjunctions
- which parts of a word have no spelling to look up, such as a dash
- passing over the soft hyphens inside a line
- the wording of the markers and the doubts
- reading a sheet's rows and answers, and that one answer stands for all of a word's hyphens
- listing the doubts and words that can be answered, putting their `text` together, and that only
  `ok` has to give the `doubt`
- that the old sheet which is looked at is OUT's questions.csv

The proofs also assume the claims of Stet's own libraries.

### Only tested
- By examples, and on random books against rules that share no code with the program: which
  spelling wins and when that's a doubt; where paragraphs and notes end, and the blank lines between
  them; that a catchword that matches isn't reported; when a lone last word is a doubt; the markers
  of gaps; that a note's marker has the right number and page; that a note and its marker go with the
  paragraph that it stood beside; that a soft hyphen inside a line changes no word or doubt; and the
  order of the trace within a line.
- In the same way: the rows of questions.csv, that an answered doubt leaves both lists, the count of
  answers used, where the unwrapped copy's lines end, and its single spaces.
- By examples and on drawn words: that a known word is found if it keeps a hyphen, has k-k or ends
  like a conjunction, and that a word which ends its line in any stroke is mended or doubted.
- By examples and on drawn or listed cases: the doubts about page order, lone hyphens and misspelled
  marks; which line ends are refused; which characters aren't spelling; and that a shared ending
  keeps its space.
- In the same way: which hyphens make a range, and that the book can settle that one stays; that a
  word divided after a sign is settled or can be answered; that separators part a catchword's words;
  and that a doubt quotes a word with its brackets.
- By examples: where in its paragraph a note's marker goes, which last words are taken for
  catchwords, the other doubts, the order of the doubts, which files are pages and in what order,
  which text goes to which file, that `--unwrapped` changes none of the four files, that a repeated
  option is refused, and the exit codes.
- By simulated crashes, disk failures and two runs at once: that a reading.txt always has its own
  doubts, trace and sheet beside it, that answers left in OUT are kept, and that the unwrapped copy
  is never half written, or changed by a run that exits with 1 or 2.
- With the built program: links to the pages, the word list or the answers, and very large books.
  One of 5,000 pages with 10,000 answers took about 2 seconds and 700 MB.

### Checked at run time
It writes only inside the output folder and to the unwrapped copy's FILE. It refuses an output folder
that's the pages' folder or inside it, or where it would overwrite the word list or any answers. It
refuses a page whose name has a line break, and checks that no word or marker has one, which the
trace's lines and columns rely on.
