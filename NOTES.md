# Notes

## Rules that must always hold
1. A hyphen is removed only when the book, my word list or my answer for that place supports the
   joined spelling. For a range, the book's support isn't enough. Any divided word that isn't settled
   is a doubt that I can answer, and is in the list until I do.
2. Nothing that the volunteers typed is lost, doubled or reordered. Only running headings, lines at
   the foot and catchwords are left out.
3. I can trace every word to its page and line, and see where every page began.
4. A note and its marker go with the paragraph that it stood beside, which is that of the body line
   below it on its page.
5. A catchword that doesn't match is reported as a possible missing page, and nothing is joined
   across any place where the page that it points to could lie. No answer changes that.
6. An answer affects only the one place that it fits, and every unused answer is in the doubts.
7. My transcriptions, my word list and my answers are never changed or overwritten.
8. The unwrapped copy has every word and marker of that run's reading.txt, once and in order, and
   nothing else. In a run that succeeds, asking for it changes none of OUT's four files.

## Other rules
These are the ones that neither SPEC.md nor README.md gives.

Spellings:
- Case, long s, the kind of hyphen and the encoding of an accent don't make another spelling. ß and
  ss do, and so does a capital after a small letter: "Oberbayern" doesn't mend "Ober-" and "Bayern".
- Brackets and invisible characters aren't spelling, so "Bauer[n]hof" is "Bauernhof". Other
  punctuation inside a word is, as in "St.-Veit" or "Wald[?]weg".
- Only whole words in the body, notes and headings are evidence. Catchwords, lines at the foot and
  what's on either side of a line-end hyphen aren't. A word beside a lost piece, as in "[…]meister",
  is evidence, and so is the first word after a gap.
- A number with no letter is no evidence. So the book's "3-4fl." settles that range, but its bare
  "12-14" settles nothing.
- If the word list has both spellings, the book decides between them, with a doubt. A range then
  keeps its hyphen.
- A range may have any punctuation around its numbers. A Roman numeral is any run of the capitals
  IVXLCDM, and ends at any punctuation but a bracket, so "Abt.I-V" is a range and "W[I]L-D" isn't.
- A first part that's only an amount or a lost piece counts in the spelling. The book's "½-jährige"
  settles "½-" and "jährige". Only the word list or an answer settles "[…]-" and "meister", since the
  book's "[…]meister" may have lost something else.

The end of a line:
- A line of the body or a note that ends in a word with a dash on it, or in "Forst[-]" or the like,
  is a doubt. A space before the dash settles that.
- So is one that ends in a lone `=`, `¬` or `⸗`, if the word before that on its line has a letter.
  The text stays as typed. A lone `-` is a dash.
- Besides und and oder, a hyphen stands for a shared ending before vnd, undt and the like, u., &,
  od., sowie and bzw. It doesn't if the joined word is known, as "Gebund" may be. A "Forst-und"
  elsewhere doesn't close up "Forst- und".
- A divided word at the end of a paragraph or a note stays as typed, with a doubt.
- A doubt quotes a divided word without the punctuation around it, or any invisible characters. But
  one with a bracket inside it is quoted just as the text has it, as far as that bracket's partner if
  no space comes first, as in "Wald-weg[sic]". So are the other spellings that the doubt gives.

Catchwords:
- They're compared without case or punctuation, with the body of the next page that has one. One may
  be several words, or end in a hyphen and be just the start of a word. A word that's divided on that
  page matches either whole or by its first part.
- They're also compared with only spaces parting words, so "Holz/weg" matches "Holzweg". A last line
  such as "Holz/vnd" is one word, if it's unmarked.
- One with no letter that's cut short after an amount or a lost piece only starts a word that has it
  too, so "4%-" matches "4%ige" but not "40".
- Punctuation that's typed apart, as in "Holz /", isn't a word. §, ?, [?] and "..." are.
- Another spelling, such as Holtz for Holz, doesn't match.
- One on the last page is a possible missing page.
- After one that doesn't match, each page with no body, such as a plate or a blank page, has its
  marker in a paragraph of its own. A plate's own catchword doesn't change that, even if it matches.
- On a page with no `[catch]`, a last line of one word is taken for the catchword, with a doubt, if
  it's indented or the next page starts with it. One with no indent isn't, if it ends a divided word
  and the next page starts a paragraph. Any other such word is kept, with a doubt unless it ends a
  sentence or is part of a divided word.

Paragraphs, notes and headings:
- A paragraph that runs on to the next page is a doubt, if the page ends a sentence and the next
  doesn't start with a small letter.
- A blank line in the body ends the paragraph, even if it's beside a note.
- A note with no body line below it on its page stays with the paragraph before it, if there is one
  on its side of any gap.
- A `[note]` that starts with a small letter continues a note that ends in a divided word. After any
  other unfinished note on the page before, it stays apart, with a doubt.
- A `[more]` with no note to continue, on its page or the last with a body, starts one, with a doubt.
- An unmarked heading is never left out. A first line that's on three pages is a doubt.
- Marks may be in capitals. One in the middle of a line, or written as `[note:`, is text, with a doubt.
  So is anything that looks like a marker of the reading text, such as `[p. 3]`.
- So is a bracketed word that starts a line and is one slip from a mark, in any case: a character
  added, dropped or changed, as in `[n0te]`, or two neighbors swapped. `ok` settles a real word such
  as `[Bote]`, and the word list doesn't.

Answers:
- The sheet's rows are in the order of doubts.txt. A doubt at a line with no words has an empty `text`.
- A divided word is in the file and at the line where it starts.
- A shared ending's hyphen isn't counted, so "Bau-", "holz-" and "und" is a word with one hyphen to
  answer.
- `ok` on a divided word's doubt and `keep` on that word are different answers. "join" and "join join"
  agree, if the word has two hyphens.
- `ok` stands alone, so "ok ok" and "join ok" are refused as unknown answers.
- A row with the wrong number of answers still blocks another row for that word, so both are unused.
- Rows that agree count as one answer used. Unused rows are listed in the order given.
- `file`, `text`, `doubt` and the columns' names have to match exactly, apart from the extra '.
- A sheet is refused if it has one of the five columns twice, or a row with more or fewer cells than
  its header. Each such sheet is named, with its first mistake.
- Anything but spaces under `answer` counts as an answer in OUT's questions.csv, even an unknown one.

Reading the files:
- Hidden files, the word list and the answers aren't pages. Names that don't end in .txt are skipped
  with a message. A page that's a link out of its folder can't be read.
- A page whose name has a line break is refused, as input that can't be read.
- Any catchword counts as compared across a jump in the pages' numbers: marked or not, matching or
  not, and past any plates. One with no body after it is compared with nothing.
- A page has at most one "page order" doubt, which gives every reason that applies.
- A form feed is a space. A byte order mark at the start of any line is dropped, and isn't in the trace.
- Nothing is written if a page isn't plain UTF-8, has a mark other than `[catch]` with no text, or
  has more body or another catchword after its catchword. Each such page is named.

Writing the files:
- A word that's divided between pages comes whole before the second page's marker. If it ends a
  note, that marker is only in the body. If it ends a paragraph and the next starts on that page,
  the marker starts the next, unless a note stands beside the rest of the word.
- Lines are filled to 72 characters, and notes are numbered through the whole book.
- In trace.csv and questions.csv, a cell that a spreadsheet would run or change has an extra '.
- A run that fails while saving may leave no reading.txt. Running it again mends that.

The unwrapped copy:
- It's saved last, whole or not at all. If it can't be, OUT has its four new files all the same, and
  an older copy stays as it was.
- A marker is copied as it is, even if its page's name has two spaces in a row.
- If FILE is a link, the file that it leads to is saved. One that leads from inside OUT to outside
  it can't be.
- A FILE that's refused leaves nothing written. But if the clash only shows once OUT has its files,
  as for `out/../pages/1.txt` with a new OUT, those stay and the run exits with 3.
