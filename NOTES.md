# Notes

## Open questions
- Should the book's bare "12-14" settle "12-" and "14", as its "I-V" and "3-4fl." settle theirs? It
  doesn't, since a number with no letter is no evidence. The hyphen stays, with a doubt.

## Rules that must always hold
1. A hyphen is removed only when the book, my word list or my answer for that place supports the
   joined spelling. Any divided word that they don't settle is a doubt that I can answer, and is in
   the list until I do.
2. Nothing that the volunteers typed is lost, doubled or reordered. Only running headings, lines at
   the foot and catchwords are left out.
3. I can trace every word to its page and line, and see where every page began.
4. A catchword that doesn't match is reported as a possible missing page, and nothing is joined
   across any place where the page that it points to could lie. No answer changes that.
5. My transcriptions, my word list and my answers are never changed or overwritten.
6. An answer affects only the one place that it fits, and every unused answer is in the doubts.
7. The unwrapped copy has every word and marker of that run's reading.txt, once and in order, and
   nothing else.
8. A run that succeeds writes the same four files in OUT with `--unwrapped` as without it.
9. Only my word list or my answer closes up a range: a hyphen between two digits, or between two
   parts made only of the capitals IVXLCDM, whatever punctuation is around them.
10. A note and its marker go with the paragraph that it stood beside, which is that of the body line
    below it on its page.

## Other rules
Spellings:
- Case, long s, the kind of hyphen and the encoding of an accent don't make another spelling. ß and
  ss do, and so does a capital after a small letter: "Oberbayern" doesn't mend "Ober-" and "Bayern".
- Only a space or one of `/ , ; : – —` parts two words. Brackets and invisible signs aren't
  spelling, so "Bauer[n]hof" is "Bauernhof". Other punctuation inside a word is, as in "St.-Veit"
  or "Wald[?]weg".
- Only whole words in the body, notes and headings are evidence. Numbers, catchwords, lines at the
  foot and what's on either side of a line-end hyphen aren't. A word beside a lost piece, as in
  "[…]meister", is evidence, and so is the first word after a gap.
- If the word list has both spellings, the book decides between them, with a doubt. A range then
  keeps its hyphen.
- A range's Roman numeral ends at any punctuation but a bracket, so "Abt.I-V" is a range and
  "W[I]L-D" isn't. The book's "3-4fl." settles that range, but a bare "12-14" is only a number.
- A hyphen that stays is written as it was typed, except that a soft one that divides a word is "-",
  in a doubt and in a gap's catchword too. A soft hyphen that divides nothing stays as typed.
- A doubt quotes a divided word without the punctuation around it, or any invisible signs. But one
  with a bracket inside it is quoted just as the text has it, as far as that bracket's partner if no
  space comes first, as in "Wald-weg[sic]". So are the other spellings that the doubt gives.
- A dash, or the stroke in "30.-" or "30,-", divides nothing. A hyphen straight after `]`, `…`, `...`,
  `%` or a fraction does divide a word.
- A first part that's only such a sign is looked up with it. The book's "½-jährige" settles "½-" and
  "jährige". Only the word list or an answer settles "[…]-" and "meister", since the book's
  "[…]meister" may have lost something else.
- A line of the body or a note that ends in a word with a dash on it, or in "Forst[-]" or the like,
  is a doubt. A space before the dash settles that.
- So is one that ends in a lone `=`, `¬` or `⸗`, if the word before that on its line has a letter.
  The text stays as typed. A lone `-` is a dash.
- A hyphen stands for a shared ending before und (also vnd, undt and the like), u., &, oder, od.,
  sowie and bzw., unless the joined word is known, as "Gebund" may be. A "Forst-und" elsewhere
  doesn't close up "Forst- und".
- A divided word at the end of a paragraph or a note stays as typed, with a doubt.

Catchwords:
- They're compared without case or punctuation, with the body of the next page that has one. One may
  be several words, or end in a hyphen and be just the start of a word. A word that's divided on that
  page matches either whole or by its first part.
- Each of `/ , ; : – —` parts two words as a space does, in the catchword and on the page. So "Holz"
  matches "Holz/vnd", but not "Holzweg" or "Holz-Weg". They're also compared with only spaces parting
  words, so "Holz/weg" matches "Holzweg". A last line such as "Holz/vnd" is one word, if it's unmarked.
- One with no letter that's cut short after a sign, as "4%-" is, only starts a word with that sign.
- Punctuation that's typed apart, as in "Holz /", isn't a word. §, ?, [?] and "..." are.
- Another spelling, such as Holtz for Holz, doesn't match.
- One on the last page is a possible missing page.
- After one that doesn't match, each page with no body, such as a plate or a blank page, has its
  marker in a paragraph of its own. A plate's own catchword doesn't change that, even if it matches.
- On a page with no `[catch]`, a last line of one word is taken for the catchword, with a doubt, if
  it's indented or the next page starts with it. One with no indent isn't, if it ends a divided word
  and the next page starts a paragraph. Any other such word is kept, with a doubt unless it ends a
  sentence or is part of a divided word.

Paragraphs, notes and headings:
- A paragraph runs on to the next page unless that starts with an indent. That's a doubt if the page
  ends a sentence and the next doesn't start with a small letter.
- A blank line in the body ends the paragraph, even if it's beside a note.
- A note with no body line below it on its page stays with the paragraph before it, if there is one
  on its side of any gap.
- A `[note]` that starts with a small letter continues a note that ends in a divided word. After any
  other unfinished note on the page before, it stays apart, with a doubt.
- A `[more]` with no note to continue, on its page or the last with a body, starts one, with a doubt.
- An unmarked heading is never left out. A first line that's on three pages is a doubt.
- Marks may be in capitals. One in the middle of a line, or written as `[note:`, is text, with a doubt.
  So is anything that looks like a marker of the reading text, such as `[p. 3]`.
- So is a bracketed word that starts a line and is one slip from a mark, in any case: a letter added,
  dropped or changed, or two neighbors swapped. A digit or a sign counts as a letter, as in `[n0te]`.
  `ok` settles a real word such as `[Bote]`, and the word list doesn't.

Answers:
- The sheet's rows are in the order of doubts.txt. A doubt at a line with no words has an empty `text`.
- A divided word is in the file and at the line where it starts.
- A hyphen before und or the like takes no answer, unless the joined word is known. So "Bau-", "holz-"
  and "und" is a word with one hyphen to answer.
- `ok` on a divided word's doubt and `keep` on that word are different answers. "join" and "join join"
  agree, if the word has two hyphens.
- `ok` stands alone, so "ok ok" and "join ok" are refused as unknown answers.
- A row with the wrong number of answers still blocks another row for that word, so both are unused.
- Rows that agree count as one answer used. Each unused row is a doubt, in the order given.
- `file`, `text`, `doubt` and the columns' names have to match exactly, apart from the extra '.
- A sheet is refused if it has one of the five columns twice, or a row with more or fewer cells than
  its header. Each such sheet is named, with its first mistake.
- Anything but spaces under `answer` counts as an answer in OUT's questions.csv, even an unknown one.

Files:
- A word that's divided between pages comes whole before the second page's marker. If it ends a
  note, that marker is only in the body. If it ends a paragraph and the next starts on that page,
  the marker starts the next, unless a note stands beside the rest of the word.
- Lines are filled to 72 characters, and notes are numbered through the whole book.
- Hidden files, the word list and the answers aren't pages. Names that don't end in .txt are skipped
  with a message. A page that's a link out of its folder can't be read.
- A word list with U+2028 or the like is refused, as a page is. A form feed is a space.
- A jump in the pages' numbers is no doubt if any catchword is compared across it: marked or not,
  matching or not, and past any plates. One with no body after it is compared with nothing.
- A page has at most one "page order" doubt, which gives every reason that applies.
- A byte order mark at the start of any line is dropped, and isn't in the trace.
- A page whose name has a line break is refused, as input that can't be read.
- Nothing is written if a page isn't plain UTF-8, has a mark other than `[catch]` with no text, or
  has more body or another catchword after its catchword. Each such page is named.
- In trace.csv and questions.csv, a cell that a spreadsheet would run or change has an extra '.
- A run that fails while saving may leave no reading.txt. Running it again mends that.

The unwrapped copy:
- FILE is refused if it's a page, a new .txt file in PAGES, the word list, a sheet given with
  `--answers` or one of OUT's four files.
- It's saved last, whole or not at all. If it can't be, OUT has its four new files all the same, and
  an older copy stays as it was.
- A marker is copied as it is, even if its page's name has two spaces in a row.
- If FILE is a link, the file that it leads to is saved. One that leads from inside OUT to outside
  it can't be.
- A FILE that's refused exits 2, with nothing written. If the clash only shows once OUT has its
  files, as for `out/../pages/1.txt` with a new OUT, it exits 3.
