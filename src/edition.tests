import ./helpers { book_of, choose, doubts_of, kind_of, text_of }

test "a paragraph runs on to the next page, unless that starts with an indent" {
  expect text_of(["Der Wald\nliegt\n\n", "\nam Lech.\n\nEr ist alt.", "  Anno 1739"])
    == "[p. 1] Der Wald liegt [p. 2] am Lech.\n\nEr ist alt.\n\n[p. 3] Anno 1739\n"
}

test "a blank page still has its marker" {
  expect text_of(["", "Der Wald", "", "am Lech", ""])
    == "[p. 1] [p. 2] Der Wald [p. 3] [p. 4] am Lech [p. 5]\n"
  expect text_of([""]) == "[p. 1]\n"
}

test "lines are filled to 72 columns" {
  long = "ä".repeat(63)
  expect text_of(["{long} a b {long}{long} c"]) == "[p. 1] {long} a\nb\n{long}{long}\nc\n"
}

test "a word is mended past the foot and the running heading, which is evidence for it" {
  expect text_of(["der Stadt-\n\n[foot] A 2", "[head] Vom Stadtwald\n\nwald am Lech"])
    == "[p. 1] der Stadtwald [p. 2] am Lech\n"
}

// Pieces of a page, with the odd characters that a transcription may have.
const scraps: List<Text> = [
  "a",
  "K",
  "k",
  "1",
  "ſ",
  "İ",
  "\u{364}",
  "-",
  "=",
  "\u{ad}",
  ".",
  "„",
  "\u{feff}",
  " ",
  "\u{2003}",
  "\u{2028}",
  "\n",
  "-\n",
  "-\n",
  "und",
  "\n[note]",
  "\n[more]",
  "\n[head]",
  "\n[catch]",
]

test "any pages are refused or joined, without a panic" (picks: List<List<u8>>, words: List<Text>) {
  texts = picks.map(page => page.map(pick => choose(scraps, pick)).join(""))
  book = book_of(texts.map(text => text[..])) catch _ { return }
  expect join(book, words + texts).reading.count("[p. ") >= book.size
}

const page_ends: List<Text> = [
  "am Lech_",
  "am Lech._",
  "am Lech\nHolz_",
  "am Lech\nHolz._",
  "am Lech\n      Holz_",
  "am Lech\n[catch] Holz_",
  "am Lech\n[catch] _Holz",
  "am Lech\n[catch] Holz_ und",
  "am Lech\n[note] Streu._",
]

const page_starts: List<Text> = [
  "Holz_ und Laub",
  "_Holz und Laub",
  "Laub_ und Holz",
  "[note] und Weide\nHolz und Laub",
]

const punctuation: List<Text> = ["", "/", ".", ",", ";", ":", "!", "„", "“", "»", "\"", ")", "—"]

// Each _ stands for some punctuation, with `space` between it and its word.
fn kinds_of_doubt(picks: [u8; 4], space: Str) -> List<Text> {
  texts = [choose(page_ends, picks[0]), choose(page_starts, picks[1])]
  book = List.filled_by(2, at => {
    sign = choose(punctuation, picks[2 + at])
    if sign.is_empty() { return texts[at].replace("_", "") }
    texts[at].replace("_H", "{sign}{space}H").replace("_", "{space}{sign}")
  })

  // A space does say that a dash is no hyphen.
  kinds = doubts_of(book.map(text => text[..])).map(doubt => kind_of(doubt))
  kinds.filter(kind => kind != "possible hyphen")
}

test "a space between a word and its punctuation changes no doubt" (picks: [u8; 4]) {
  expect kinds_of_doubt(picks, " ") == kinds_of_doubt(picks, "")
}
