# pagejoin

Joins page-by-page transcriptions into continuous text. It mends divided words, reconnects
paragraphs and margin notes, removes running headings and catchwords, and remembers where every page
began. What it can't be sure of goes into a list of doubts.

Build it with `stet build`, which writes tmp/main, or with `stet release -o out/pagejoin`. Then:

    tmp/main example/pages tmp/joined --words example/words.txt

That reads the pages in example/pages, and writes four files to tmp/joined, replacing those of an
earlier run:

| File | What it has |
|-|-|
| reading.txt | The text, with `[p. 12]` where a page began and `[note 3]` where a note stood. Notes follow their paragraph. See [the example's](example/reading.txt). |
| doubts.txt | A line for each doubt, as `FILE:LINE: what to check`. Possible missing pages come first. See [the example's](example/doubts.txt). |
| trace.csv | A row for each typed word: its file and line, the word it became, and that word's line and column in reading.txt. A divided word has a row for each part. |
| questions.csv | A row for each doubt but a possible missing page, with the text of its line and an empty `answer`. |

To settle a doubt, correct the page or add the right spelling to the word list, and run it again.

It exits with 0 when the files are written, even if there are doubts, 1 for a mistake in a page or
the word list, 2 for a wrong command line or input that can't be read, and 3 if it couldn't save.

## Typing the pages
Each page is a UTF-8 file that ends in .txt. Pages go in the order of their names, with numbers
compared as numbers: 9, 10, 12r, 12v. Keep the line ends, and use ordinary ones: a page with U+2028,
U+2029, U+0085 or a vertical tab is refused. Start a paragraph with an indent or after a blank line,
and at the top of a page with an indent. Anything but the body gets a mark at the start of its
line:

| Mark | The rest of the line is |
|-|-|
| `[head]` | a running heading or page number, which is left out |
| `[foot]` | a signature or the like, which is left out |
| `[note]` | the first line of a margin note. Type it above the line that it stands beside |
| `[more]` | a further line of the latest note, which may have begun on the page before |
| `[catch]` | the catchword. With nothing after it, it says that the page has none |

## The pages' names
A page has a "page order" doubt at its line 1, and keeps its place and its text, if:
- the last number in its name is more than one above the previous page's, and the names are the same
  before that number, apart from case. That's no doubt if a catchword is compared across the jump.
- its name differs from the previous page's only in case or leading zeros, like 1.txt and 01.txt.
- its name has no digit, as in ix.txt, and the book has other pages.

Names won't show every missing page, such as 12v between 12r and 13r.

## Hyphens
A hyphen at the end of a line may be typed as `-`, `=`, `¬` or `⸗`. The word list has one spelling
on each line, such as `Lechfeld` or `Nieder-Bayern`, and `#` starts a comment. Like a page, it's
refused unless its line ends are ordinary ones.

| For `Wald-` and `weg`, if | The text has | Doubt |
|-|-|-|
| the word list has one spelling | that spelling | no |
| the book has just `Waldweg` | `Waldweg` | no |
| the book has just `Wald-Weg` | `Wald-weg` | no |
| the book has both | the commoner, or in a tie `Wald-weg` | yes |
| neither is found | `Wald-weg` | yes |

`Forst-` before `und` or `oder` keeps its hyphen and its space. `Ak-` and `ker` become `Acker` if
that's known, with a doubt unless it's in the word list.

A soft hyphen (U+00AD) divides a word at the end of a line too. If it stays, it's written as `-`, and
only the trace's typed word keeps it. Inside a line, or in the word list, it's no part of a spelling,
and the text has it as typed.

## Catchwords
A catchword that the next page starts with is removed. Any other is reported as a possible missing
page and shown in the text after its page. Nothing is joined across any page break from there to the
next page with a body, since the missing page may lie on either side of a plate. If you've checked
that no page is missing, change its mark to `[foot]`.

## What's proved, and what's tested
### Proved, for any book and word list
Most of these are claims on `join` in src/edition.stet, which makes the three texts from the pages.
They're about a run that finishes.

- **Reading.** No line with words is passed over, and each gets its page, its line number and the
  role of its mark. Only a lone word that ends the body of a page with no `[catch]` can then be
  taken for its catchword, and that's always a doubt.
- **Nothing is lost.** The reading text has every word of the body once and in order, and likewise
  every word of the notes. Besides those it has only markers, spaces and line ends.
- **Hyphens.** Pieces are joined only at a hyphen that ends a line, and at every such hyphen unless
  it's before a conjunction or is doubted as unfinished. The word then either stays as typed and is
  in the doubts, or has a spelling that's in the word list or is a whole word of the body, a note or
  a heading. All of the divided word has to have that spelling, as far as a separator such as `/`.
  Mending drops nothing but those hyphens, and changes nothing but the first k of k-k. Once its
  pieces are joined, a finished word that's known without its hyphens gets a known spelling. In all
  of this, a soft hyphen that divides a word counts as if `-` had been typed.
- **Pages.** The body has each page's marker once, in order, and each of its words follows the
  marker of the page where it starts.
- **The trace.** It has one row for each typed word, sorted by page and line, with the right file
  and line. A word that's kept is in the reading text at the line and column that its row gives.
- **Catchwords.** One matches if the next page with a body starts with its words, of which only the
  last may be cut short, with a hyphen. That page's words are tried as they're typed, and then whole
  and without lone punctuation. Any other catchword is in the doubts as a possible missing page. The
  book is cut at every page break from there to the next page with a body, or to the end if there's
  none, and nowhere else. No word, paragraph or note has text from both sides of a cut.
- **Saving.** Only one function changes files. It's given just what `join` made of the pages and the
  word list that were read, and only after OUT was found to be outside PAGES. If it succeeds, it has
  saved all three texts.

### Where the proofs stop
The claims take these as given, so a slip in one would leave them true. They're only tested:
- reading each page's file, and splitting it into lines and a line into words
- which characters belong to a word or part two, and finding the whole words that are evidence
- when two words have the same spelling or the same letters
- which punctuation a catchword is compared without, and putting the next page's words together
- that all the punctuation around a divided word is ignored when it's looked up
- which of the hyphens at the end of a line divide nothing, and which words are conjunctions
- passing over the soft hyphens inside a line
- the wording of the markers and the doubts

The proofs also assume the claims of Stet's own libraries.

### Only tested
- By examples, and on random books against rules that share no code with the program: which
  spelling wins and when that's a doubt; where paragraphs and notes end, and the blank lines between
  them; that a catchword that matches isn't reported; when a lone last word is a doubt; the markers
  of notes and gaps; that a soft hyphen inside a line changes no word or doubt; and the order of the
  trace within a line.
- By examples and on drawn words: that a known word is found if it keeps a hyphen, has k-k or ends
  like a conjunction, and that a word which ends its line in any stroke is mended or doubted.
- By examples and on drawn or listed cases: the doubts about page order, lone hyphens and misspelled
  marks; which line ends are refused; which characters aren't spelling; and that a shared ending
  keeps its space.
- By examples: which last words are taken for catchwords, the other doubts, the order of the doubts,
  which files are pages and in what order, which text goes to which file, and the exit codes.
- By simulated crashes, disk failures and two runs at once: that a reading.txt always has its own
  doubts and trace beside it.
- With the built program: links to the pages or the word list, and very large books. One of 5,000
  pages took 4 seconds and 800 MB.

### Checked at run time
It writes only inside the output folder, and refuses one that's the pages' folder or inside it, or
where it would overwrite the word list. It refuses a page whose name has a line break, and checks
that no word or marker has one, which the trace's lines and columns rely on.
