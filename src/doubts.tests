import ./helpers { doubts_of, place_and_kind }

test "missing pages come first, and then the doubts in the order of pages and lines" {
  book: List<Str> = [
    "am Lech\n[more] Holz\nder Forst-\nmeister kam [note]",
    "[more] Streu-\nder Wald-\nweg\n[catch] und",
  ]

  expect doubts_of(book).map(doubt => place_and_kind(doubt)) == [
    "2.txt:4 possible missing page",
    "1.txt:2 note without a start",
    "1.txt:3 unsettled hyphen",
    "1.txt:4 stray mark",
    "2.txt:1 unfinished word",
    "2.txt:2 unsettled hyphen",
  ]
}
