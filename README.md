# pagejoin

Joins page-by-page transcriptions into continuous text. It mends divided words, reconnects
paragraphs and margin notes, removes running headings and catchwords, and remembers where every page
began. What it can't be sure of goes into a list of doubts.

Build it with `stet build`, which writes tmp/main, or with `stet release -o out/pagejoin`. Then:

    tmp/main example/pages tmp/joined --words example/words.txt

That reads the pages in example/pages, and writes three files to tmp/joined, replacing those of an
earlier run:

| File | What it has |
|-|-|
| reading.txt | The text, with `[p. 12]` where a page began and `[note 3]` where a note stood. Notes follow their paragraph. See [the example's](example/reading.txt). |
| doubts.txt | A line for each doubt, as `FILE:LINE: what to check`. Possible missing pages come first. See [the example's](example/doubts.txt). |
| trace.csv | A row for each typed word: its file and line, the word it became, and that word's line and column in reading.txt. A divided word has a row for each part. |

To settle a doubt, correct the page or add the right spelling to the word list, and run it again.

It exits with 0 when the files are written, even if there are doubts, 1 for a mistake in a page or
the word list, 2 for a wrong command line or input that can't be read, and 3 if it couldn't save.

## Typing the pages
Each page is a UTF-8 file that ends in .txt. Pages go in the order of their names, with numbers
compared as numbers: 9, 10, 12r, 12v. Keep the line ends. Start a paragraph with an indent or after a
blank line, and at the top of a page with an indent. Anything but the body gets a mark at the start
of its line:

| Mark | The rest of the line is |
|-|-|
| `[head]` | a running heading or page number, which is left out |
| `[foot]` | a signature or the like, which is left out |
| `[note]` | the first line of a margin note. Type it above the line that it stands beside |
| `[more]` | a further line of the latest note, which may have begun on the page before |
| `[catch]` | the catchword. With nothing after it, it says that the page has none |

## Hyphens
A hyphen at the end of a line may be typed as `-`, `=`, `¬` or `⸗`. The word list has one spelling
on each line, such as `Lechfeld` or `Nieder-Bayern`, and `#` starts a comment.

| For `Wald-` and `weg`, if | The text has | Doubt |
|-|-|-|
| the word list has one spelling | that spelling | no |
| the book has just `Waldweg` | `Waldweg` | no |
| the book has just `Wald-Weg` | `Wald-weg` | no |
| the book has both | the commoner, or in a tie `Wald-weg` | yes |
| neither is found | `Wald-weg` | yes |

`Forst-` before `und` or `oder` keeps its hyphen and its space. `Ak-` and `ker` become `Acker` if
that's known, with a doubt unless it's in the word list.

## Catchwords
A catchword that the next page starts with is removed. Any other is reported as a possible missing
page and shown in the text at the gap, and nothing is joined across it. If you've checked that no
page is missing, change its mark to `[foot]`.

## What's proved, and what's tested
Proved, for all input:
- When a word is mended, it either keeps all its hyphens and is flagged as a doubt, or is joined to
  a spelling that's known. Collecting the known spellings, comparing two of them and writing the
  parts as one word are only tested.
- Reading a page passes over no line that has words, and each line and word gets the right page and
  line number. Splitting a file into lines and a line into words is only tested.
- Mending a paragraph or a note puts each typed piece into exactly one word, in order, with its place.
- The book is cut after each page that fails the catchword check, and nowhere else. That check
  itself, and its report, are only tested.

Tested, by examples and on random books: that the three files have every word, once and in order,
with the right places and markers; which spelling wins; paragraphs and notes; and that no word is
mended across a gap. Simulated crashes and disk failures test that a reading.txt always has its own
doubts and trace beside it. A book of 5,000 pages took 3 seconds and 800 MB.

Checked at run time: it writes only inside the output folder, and refuses one that's the pages'
folder or inside it, or where it would overwrite the word list.
