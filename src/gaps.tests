import ./helpers { doubts_of, text_of }

test "nothing is joined across a gap, and the catchword is kept there" {
  book: List<Str> = ["Waldweg und Wald-\n[catch] meister", "weg ist er"]
  expect text_of(book) == """
    [p. 1] Waldweg und Wald-

    [possible missing page; catchword: meister]

    [p. 2] weg ist er

    """
  expect doubts_of(book) == [
    `1.txt:2: possible missing page: the catchword is "meister", but the next page starts "weg"`,
    `1.txt:1: unfinished word: nothing continues "Wald-"`,
  ]
}

test "a plate's note isn't continued where the missing page may lie" {
  book: List<Str> = [
    "Der Waldweg ist\n[catch] lang\n",
    "[note] Tafel Wald-\n",
    "[more] weg im Holz.\nund so fort.\n",
  ]

  expect text_of(book) == """
    [p. 1] Der Waldweg ist

    [possible missing page; catchword: lang]

    [p. 2] [note 1]

        [note 1] Tafel Wald-

    [p. 3] [note 2] und so fort.

        [note 2] weg im Holz.

    """
  expect doubts_of(book) == [
    `1.txt:2: possible missing page: the catchword is "lang", but the next page starts "und"`,
    `2.txt:1: unfinished word: nothing continues "Wald-"`,
    "3.txt:1: note without a start: there's no note for [more] to continue",
  ]
}

test "a gap reaches to the next page with a body, or else to the end of the book" {
  (start, plate, is_joined) = each(
    ("am Lech\n[catch] und", "", false),
    ("am Lech\n[catch] und", "die Isar\n", true),
    ("am Lech", "", true),
  )

  book: List<Str> = [start, "", "{plate}[note] Wald-", "", "[more] weg"]
  expect text_of(book, ["Waldweg"]).contains("Waldweg") == is_joined
}

test "a plate's own catchword doesn't close a gap, even if it matches" {
  (catchword, is_joined) = each(("die", true), ("und", false))
  book: List<Str> = [
    "am Lech\n[catch] {catchword}",
    "[note] Wald-\n[catch] die",
    "[more] weg\ndie Isar",
  ]
  expect text_of(book, ["Waldweg"]).contains("Waldweg") == is_joined
}

test "a catchword on the last page is reported" {
  expect doubts_of(["am Lech\n[catch] und", ""])
    == [`1.txt:2: possible missing page: the catchword is "und", but no text follows`]
}
