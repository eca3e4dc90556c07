import ./helpers { doubts_of, text_of }

fn is_accepted(catchword: Str, next_page: Str) -> Bool {
  not doubts_of(["am Lech\n[catch] {catchword}", next_page])
    .any(doubt => { doubt.contains("possible missing page") })
}

test "a catchword that matches is removed" {
  expect text_of(["der Forst-\n[catch] meister", "[head] Forstmeister\nmeister kam"])
    == "[p. 1] der Forstmeister [p. 2] kam\n"
}

test "a catchword may differ in case and punctuation, be a syllable, or be several words" {
  expect is_accepted("holz", "„Holz, und")
  expect is_accepted("Forſt=", "Forstmeister Huber")
  expect is_accepted("§ 3. Von", "§ 3.\nVon der Streu")
}

test "any other difference is reported" {
  expect not is_accepted("Holz", each("Holtz", "Holzrecht", "Hol z", "das Holz", "[head] Holz"))
  expect not is_accepted("Holzrecht", "Holz und")
  expect not is_accepted("Das Holz", each("Das Laub", "Das"))
  expect not is_accepted(each("[?]", "-", "§"), each("Holz", "*"))
}

test "blank pages are passed over" {
  expect doubts_of(["am Lech\n[catch] und", "", "[head] Tafel I", "und Isar"]) == []
}

test "nothing is joined across a gap, and the catchword is kept there" {
  book: List<Str> = ["Waldweg und Wald-\n[catch] meister", "weg ist er"]
  expect text_of(book) == """
    [p. 1] Waldweg und Wald-

    [possible missing page; catchword: meister]

    [p. 2] weg ist er

    """
  expect doubts_of(book) == [
    `1.txt:2: possible missing page: the catchword is "meister", but the next page starts "weg"`,
    `1.txt:1: unfinished word: nothing continues "Wald-"`,
  ]
}

test "a catchword on the last page is reported" {
  expect doubts_of(["am Lech\n[catch] und", ""])
    == [`1.txt:2: possible missing page: the catchword is "und", but no text follows`]
}
