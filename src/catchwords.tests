import ./helpers { amounts, choose, doubts_of, hyphen_kinds, lost_pieces, text_of }

fn is_accepted(catchword: Str, next_page: Str) -> Bool {
  not doubts_of(["am Lech\n[catch] {catchword}", next_page])
    .any(doubt => { doubt.contains("possible missing page") })
}

test "a catchword that matches is removed" {
  expect text_of(["der Forst-\n[catch] meister", "[head] Forstmeister\nmeister kam"])
    == "[p. 1] der Forstmeister [p. 2] kam\n"
}

test "a catchword may differ in case and punctuation, be a syllable, or be several words" {
  expect is_accepted("holz", "„Holz, und")
  expect is_accepted("Forſt=", "Forstmeister Huber")
  expect is_accepted("§ 3. Von", "§ 3.\nVon der Streu")
}

test "punctuation doesn't count, even if it's typed apart from its word" {
  expect is_accepted("Holz /", "Holz/ und")
  expect is_accepted("Holz", "„ Holz und")
  expect is_accepted("§. 3.", "§ 3. Von")
  expect is_accepted("—", "— Holz")
  expect is_accepted("§{each(hyphen_kinds)}", "§ 3")
}

test "a catchword matches a first word that's divided on its own page" {
  expect is_accepted(each("Forstmeister", "Forstmei-", "Forst-"), "Forst-\nmeister Huber")
  expect is_accepted("Vom Stadtwald", "Vom Stadt-\nwald")
  expect is_accepted(each("Waldweg Wald,", "Waldweg WALD§ 3"), "Wald-\nweg Wald-\n§ 3")
  expect not is_accepted(
    "Forstmeister",
    each("Forst-\nhaus am", "Forst- meister", "Forst\nmeister"),
  )
}

test "a catchword matches a word that only a separator parts from the next" {
  expect is_accepted(each("Holz/", "Holz"), each("Holz/vnd", "Holz—und", "holz,das"))
  expect is_accepted("Rinde/vnd", "Rinde/ vnd Reisig")
  expect not is_accepted(each("Holz/", "Holz"), each("Holzweg", "Holz-Weg", "Holz.Weg", "Bau/Holz"))
  expect not is_accepted(each("/", "—", ",,"), "Holz")
}

test "a separator that only one of them has is still passed over as punctuation" {
  expect is_accepted("Holz/weg", "Holzweg") and is_accepted("Holzweg", "Holz/weg")
  expect is_accepted("Holzw-", "Holz/weg")
}

// The | is where a word is divided on its page.
const openers: List<Text> = ["Holz", "Holzweg", "Holz-Recht", "Bau|holz", "1739"]
const partings: List<Text> = [" ", "/", ",", ";", ":", "–", "—", "/ ", " /", " — ", ",„", ".:"]

fn opener(pick: u8) -> Text { choose(openers, pick) }

// Each pick is a word, and what parts it from the next.
fn phrase(picks: [(u8, u8)]) -> Text {
  picks.map(((word, parting)) => opener(word) + choose(partings, parting)).join("")
}

test "a catchword matches just when its words start the page, whatever parts them" (
  shared: List<(u8, u8, u8)>,
  ends: [(u8, u8); 2],
) {
  catchword = shared.first_items(3).map(((word, parting, _)) => (word, parting)) + [ends[0]]
  page = shared.first_items(3).map(((word, _, parting)) => (word, parting)) + [ends[1]]
  expect is_accepted(phrase(catchword).replace("|", ""), phrase(page).replace("|", "-\n") + "kam")
    == (opener(ends[0].0) == opener(ends[1].0))
}

test "a sign for what couldn't be read counts as a word" {
  expect not is_accepted("Holz", "{each("[?]", "?", "[...]", "...", "…")} Holz")
}

test "any other difference is reported" {
  expect not is_accepted("Holz", each("Holtz", "Holzrecht", "Hol z", "das Holz", "[head] Holz"))
  expect not is_accepted("Holzrecht", "Holz und")
  expect not is_accepted("Das Holz", each("Das Laub", "Das"))
  expect not is_accepted(each("[?]", "-", "§"), each("Holz", "*"))
}

test "every letter and digit of a catchword counts, on either side of punctuation" {
  expect is_accepted("1739/Holz", "1739/Holz")
  expect not is_accepted("1739/Holz", each("1740/Holz", "1739/Laub", "Holz", "1739"))
  expect not is_accepted("Wälder", "Walder")
  expect not is_accepted("Maße", "Masse")
}

test "a catchword that ends in a hyphen has to be the start of the word" {
  expect not is_accepted(each("mei-", "meister-", "Forstmeisters-"), "Forstmeister Huber")
  expect not is_accepted(each("Forst--", "Forst—", "Forst\u{ad} /"), "Forstmeister Huber")
}

test "a catchword that's cut short after a sign starts just a word with that sign" {
  start = each(lost_pieces + amounts)
  expect is_accepted("{start}-", "{start}{each("", "-", "-\n")}ige Zinsen")
  expect not is_accepted("{start}-", each("ige", "40", "1740", "20", "1¼ige"))
}

test "a catchword that's only brackets and a hyphen doesn't start every word" {
  expect not is_accepted(each("[]-", "[-]-", "[*]-"), "Holz")
}

test "only the last word of a catchword may be just a start" {
  expect is_accepted("Das Hol-", "Das Holz")
  expect not is_accepted(each("Da Holz", "Da- Holz", "Da Hol-", "Da- Hol-", "Das Hol"), "Das Holz")
}

test "only the body of the next page can match" {
  mark = each("[head]", "[foot]", "[note]", "[more]")
  expect not is_accepted("Holz", "{mark} Holz\nLaub und Streu")
  expect is_accepted("Laub", "{mark} Holz\nLaub und Streu")
}

test "blank pages are passed over" {
  expect doubts_of(["am Lech\n[catch] und", "", "[head] Tafel I", "und Isar"]) == []
}

test "nothing is joined across a gap, and the catchword is kept there" {
  book: List<Str> = ["Waldweg und Wald-\n[catch] meister", "weg ist er"]
  expect text_of(book) == """
    [p. 1] Waldweg und Wald-

    [possible missing page; catchword: meister]

    [p. 2] weg ist er

    """
  expect doubts_of(book) == [
    `1.txt:2: possible missing page: the catchword is "meister", but the next page starts "weg"`,
    `1.txt:1: unfinished word: nothing continues "Wald-"`,
  ]
}

test "a plate's note isn't continued where the missing page may lie" {
  book: List<Str> = [
    "Der Waldweg ist\n[catch] lang\n",
    "[note] Tafel Wald-\n",
    "[more] weg im Holz.\nund so fort.\n",
  ]

  expect text_of(book) == """
    [p. 1] Der Waldweg ist

    [possible missing page; catchword: lang]

    [p. 2] [note 1]

        [note 1] Tafel Wald-

    [p. 3] [note 2] und so fort.

        [note 2] weg im Holz.

    """
  expect doubts_of(book) == [
    `1.txt:2: possible missing page: the catchword is "lang", but the next page starts "und"`,
    `2.txt:1: unfinished word: nothing continues "Wald-"`,
    "3.txt:1: note without a start: there's no note for [more] to continue",
  ]
}

test "a gap reaches to the next page with a body, or else to the end of the book" {
  (start, plate, is_joined) = each(
    ("am Lech\n[catch] und", "", false),
    ("am Lech\n[catch] und", "die Isar\n", true),
    ("am Lech", "", true),
  )

  book: List<Str> = [start, "", "{plate}[note] Wald-", "", "[more] weg"]
  expect text_of(book, ["Waldweg"]).contains("Waldweg") == is_joined
}

test "a plate's own catchword doesn't close a gap, even if it matches" {
  (catchword, is_joined) = each(("die", true), ("und", false))
  book: List<Str> = [
    "am Lech\n[catch] {catchword}",
    "[note] Wald-\n[catch] die",
    "[more] weg\ndie Isar",
  ]
  expect text_of(book, ["Waldweg"]).contains("Waldweg") == is_joined
}

test "a catchword on the last page is reported" {
  expect doubts_of(["am Lech\n[catch] und", ""])
    == [`1.txt:2: possible missing page: the catchword is "und", but no text follows`]
}

test "a lone last word that the next page repeats is a catchword, and a doubt" {
  book: List<Str> = ["am Lech\nund\n[foot] 2", "und Isar"]
  expect text_of(book) == "[p. 1] am Lech [p. 2] und Isar\n"
  expect doubts_of(book) == [`1.txt:2: unmarked catchword: took "und" for one`]
}

test "a lone last word that's set to the right is a catchword, even if it doesn't match" {
  book: List<Str> = ["am Lech\n        und", "die Isar"]
  expect text_of(book).contains("am Lech\n\n[possible missing page; catchword: und]\n")
  expect doubts_of(book)[0].starts_with("1.txt:2: possible missing page")
}

test "any other lone last word is kept, and doubted if it's in mid-sentence" {
  book: List<Str> = ["am Lech\nund", "die Isar"]
  expect text_of(book) == "[p. 1] am Lech und [p. 2] die Isar\n"
  expect doubts_of(book)
    == [`1.txt:2: lone word: kept "und"; if it's a catchword, a page may be missing before "die"`]
  expect doubts_of(["am\nLech.", "  Die Isar"]) == []
  expect doubts_of(["am Lech-\nfeld", "und Isar"], ["Lechfeld"]) == []
}

test "a lone last word in mid-sentence is doubted at the end of the book too" {
  expect doubts_of(["am Lech\nund"])
    == [`1.txt:2: lone word: kept "und"; if it's a catchword, a page may be missing after it`]
  expect doubts_of(["am\nLech."]) == []
}

test "a stop with a comma after it ends no sentence" {
  expect doubts_of(["am Lech\n{each("Hrn.,", "Hrn. ,", "Hrn.“;")}", "die Isar"]).size == 1
  expect doubts_of(["am Lech usw.,", "Die Isar"]) == []
}

test "a repeated word isn't a catchword if it shares its line, or the page says it has none" {
  page = each("Bäume, die", "Bäume,\ndie\n[catch]")
  expect text_of([page, "die Stadt"]) == "[p. 1] Bäume, die [p. 2] die Stadt\n"
  expect doubts_of([page, "die Stadt"]) == []
}

test "the end of a divided word is a catchword only if the next page can end that word" {
  expect text_of(["der Forst-\nmeister", "meister kam"], ["Forstmeister"])
    == "[p. 1] der Forstmeister [p. 2] kam\n"
  expect text_of(["der Forst-\nmeister", "  Meister Huber"], ["Forstmeister"])
    == "[p. 1] der Forstmeister\n\n[p. 2] Meister Huber\n"
}

test "a repeated word is a catchword before a new paragraph, if it ends no divided word" {
  expect text_of(["am Lech.\nAnno", "  Anno 1739"]) == "[p. 1] am Lech.\n\n[p. 2] Anno 1739\n"
}

test "a lone number, or a page's only line, is never taken for a catchword" {
  expect text_of(["im Jahr\n      1739", "1739 kam"]) == "[p. 1] im Jahr\n\n1739 [p. 2] 1739 kam\n"
  expect text_of(["  Holz", "Holz kam"]) == "[p. 1] Holz [p. 2] Holz kam\n"
}

test "a last word is alone even if its punctuation is typed apart" {
  expect text_of(["am Lech\n      Holz /", "Holz / und"]) == "[p. 1] am Lech [p. 2] Holz / und\n"
  expect doubts_of(["am Lech\n      Holz /", "Laub und"])[0].contains("possible missing page")
}
