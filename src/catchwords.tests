import ./helpers { amounts, choose, doubts_of, hyphen_kinds, lost_pieces, text_of }

fn is_accepted(catchword: Str, next_page: Str) -> Bool {
  not doubts_of(["am Lech\n[catch] {catchword}", next_page])
    .any(doubt => { doubt.contains("possible missing page") })
}

test "a catchword that matches is removed" {
  expect text_of(["der Forst-\n[catch] meister", "[head] Forstmeister\nmeister kam"])
    == "[p. 1] der Forstmeister [p. 2] kam\n"
}

test "a catchword may differ in case and punctuation, be a syllable, or be several words" {
  expect is_accepted("holz", "„Holz, und")
  expect is_accepted("Forſt=", "Forstmeister Huber")
  expect is_accepted("§ 3. Von", "§ 3.\nVon der Streu")
}

test "punctuation doesn't count, even if it's typed apart from its word" {
  expect is_accepted("Holz /", "Holz/ und")
  expect is_accepted("Holz", "„ Holz und")
  expect is_accepted("§. 3.", "§ 3. Von")
  expect is_accepted("—", "— Holz")
  expect is_accepted("§{each(hyphen_kinds)}", "§ 3")
}

test "a catchword matches a first word that's divided on its own page" {
  expect is_accepted(each("Forstmeister", "Forstmei-", "Forst-"), "Forst-\nmeister Huber")
  expect is_accepted("Vom Stadtwald", "Vom Stadt-\nwald")
  expect is_accepted(each("Waldweg Wald,", "Waldweg WALD§ 3"), "Wald-\nweg Wald-\n§ 3")
  expect not is_accepted(
    "Forstmeister",
    each("Forst-\nhaus am", "Forst- meister", "Forst\nmeister"),
  )
}

test "a catchword matches a word that only a separator parts from the next" {
  expect is_accepted(each("Holz/", "Holz"), each("Holz/vnd", "Holz—und", "holz,das"))
  expect is_accepted("Rinde/vnd", "Rinde/ vnd Reisig")
  expect not is_accepted(each("Holz/", "Holz"), each("Holzweg", "Holz-Weg", "Holz.Weg", "Bau/Holz"))
  expect not is_accepted(each("/", "—", ",,"), "Holz")
}

test "a separator that only one of them has is still passed over as punctuation" {
  expect is_accepted("Holz/weg", "Holzweg") and is_accepted("Holzweg", "Holz/weg")
  expect is_accepted("Holzw-", "Holz/weg")
}

test "each of the four comparisons has a catchword that needs it" {
  expect is_accepted("—", "— Holz")
  expect is_accepted("Bauholzweg", "Bau-\nholz/weg")
  expect is_accepted("Holz/Bau", "Holz Bau-\nholz")
  expect is_accepted("Bauholz", "Bau-\nholz/vnd")
}

// The | is where a word is divided on its page.
const openers: List<Text> = ["Holz", "Holzweg", "Holz-Recht", "Bau|holz", "1739"]
const partings: List<Text> = [" ", "/", ",", ";", ":", "–", "—", "/ ", " /", " — ", ",„", ".:"]

fn opener(pick: u8) -> Text { choose(openers, pick) }

// Each pick is a word, and what parts it from the next.
fn phrase(picks: [(u8, u8)]) -> Text {
  picks.map(((word, parting)) => opener(word) + choose(partings, parting)).join("")
}

test "a catchword matches just when its words start the page, whatever parts them" (
  shared: List<(u8, u8, u8)>,
  ends: [(u8, u8); 2],
) {
  catchword = shared.first_items(3).map(((word, parting, _)) => (word, parting)) + [ends[0]]
  page = shared.first_items(3).map(((word, _, parting)) => (word, parting)) + [ends[1]]
  expect is_accepted(phrase(catchword).replace("|", ""), phrase(page).replace("|", "-\n") + "kam")
    == (opener(ends[0].0) == opener(ends[1].0))
}

test "a lost piece counts as a word" {
  expect not is_accepted("Holz", "{each("[?]", "?", "[...]", "...", "…")} Holz")
}

test "any other difference is reported" {
  expect not is_accepted("Holz", each("Holtz", "Holzrecht", "Hol z", "das Holz", "[head] Holz"))
  expect not is_accepted("Holzrecht", "Holz und")
  expect not is_accepted("Das Holz", each("Das Laub", "Das"))
  expect not is_accepted(each("[?]", "-", "§"), each("Holz", "*"))
}

test "every letter and digit of a catchword counts, on either side of punctuation" {
  expect is_accepted("1739/Holz", "1739/Holz")
  expect not is_accepted("1739/Holz", each("1740/Holz", "1739/Laub", "Holz", "1739"))
  expect not is_accepted("Wälder", "Walder")
  expect not is_accepted("Maße", "Masse")
}

test "a catchword that ends in a hyphen has to be the start of the word" {
  expect not is_accepted(each("mei-", "meister-", "Forstmeisters-"), "Forstmeister Huber")
  expect not is_accepted(each("Forst--", "Forst—", "Forst\u{ad} /"), "Forstmeister Huber")
}

test "a catchword that's cut short after a stand-in starts just a word that has it" {
  start = each(lost_pieces + amounts)
  expect is_accepted("{start}-", "{start}{each("", "-", "-\n")}ige Zinsen")
  expect not is_accepted("{start}-", each("ige", "40", "1740", "20", "1¼ige"))
}

test "a catchword that's only brackets and a hyphen doesn't start every word" {
  expect not is_accepted(each("[]-", "[-]-", "[*]-"), "Holz")
}

test "only the last word of a catchword may be just a start" {
  expect is_accepted("Das Hol-", "Das Holz")
  expect not is_accepted(each("Da Holz", "Da- Holz", "Da Hol-", "Da- Hol-", "Das Hol"), "Das Holz")
}

test "only the body of the next page can match" {
  mark = each("[head]", "[foot]", "[note]", "[more]")
  expect not is_accepted("Holz", "{mark} Holz\nLaub und Streu")
  expect is_accepted("Laub", "{mark} Holz\nLaub und Streu")
}

test "blank pages are passed over" {
  expect doubts_of(["am Lech\n[catch] und", "", "[head] Tafel I", "und Isar"]) == []
}
