import ./helpers { book_of, text_of }

test "a paragraph runs on to the next page, unless that starts with an indent" {
  expect text_of(["Der Wald\nliegt\n\n", "\nam Lech.\n\nEr ist alt.", "  Anno 1739"])
    == "[p. 1] Der Wald liegt [p. 2] am Lech.\n\nEr ist alt.\n\n[p. 3] Anno 1739\n"
}

test "a blank page still has its marker" {
  expect text_of(["", "Der Wald", "", "am Lech", ""])
    == "[p. 1] [p. 2] Der Wald [p. 3] [p. 4] am Lech [p. 5]\n"
  expect text_of([""]) == "[p. 1]\n"
}

test "lines are filled to 72 columns" {
  long = "ä".repeat(63)
  expect text_of(["{long} a b {long}{long} c"]) == "[p. 1] {long} a\nb\n{long}{long}\nc\n"
}

test "a word is mended past the foot and the running heading, which is evidence for it" {
  expect text_of(["der Stadt-\n\n[foot] A 2", "[head] Vom Stadtwald\n\nwald am Lech"])
    == "[p. 1] der Stadtwald [p. 2] am Lech\n"
}

// Pieces of a page, with the odd characters that a transcription may have.
const scraps: List<Text> = [
  "a",
  "K",
  "k",
  "1",
  "ſ",
  "İ",
  "\u{364}",
  "-",
  "=",
  "\u{ad}",
  ".",
  "„",
  "\u{feff}",
  " ",
  "\u{2028}",
  "\n",
  "-\n",
  "-\n",
  "und",
  "\n[note]",
  "\n[more]",
  "\n[head]",
  "\n[catch]",
]

test "any pages are refused or joined, without a panic" (picks: List<List<u8>>, words: List<Text>) {
  texts = picks.map(page => page.map(pick => scraps[Int(pick) % scraps.size][..]).join(""))
  book = book_of(texts.map(text => text[..])) catch _ { return }
  expect join(book, words + texts).reading.count("[p. ") >= book.size
}
