import unicode
import ./helpers { amounts, choose, doubts_of, hyphen_kinds, lost_pieces, mended, text_of }

// Which spelling a word gets.

test "a hyphen goes if the book has the joined spelling" {
  hyphen = each(hyphen_kinds)
  expect mended("(Forſt{hyphen} \nmeister),", "FORSTMEISTER.") == ("(Forſtmeister),", "")
  expect mended("Holz/Streu-\nrecht/Weide", "Streurecht") == ("Holz/Streurecht/Weide", "")
}

test "a hyphen stays if the book has it" {
  expect mended("St.-\nVeit", "St.-Veit") == ("St.-Veit", "")
  hyphen = each(hyphen_kinds)
  expected = if hyphen == "\u{ad}" { "NiederBayern" } else { "Nieder=Bayern" }
  expect mended("Nieder=\nBayern", "Nieder{hyphen}Bayern") == (expected, "")
}

test "with no evidence a hyphen stays, as a doubt" {
  elsewhere = each("", "Forst meister", "Forstmeisters", "Oberforstmeister", "Forstm-eister")
  expect mended("Forst-\nmeister", elsewhere) == ("Forst-meister", "unsettled hyphen")
  expect doubts_of(["a\nForst-\nmeister"]) == [
    `1.txt:2: unsettled hyphen: kept "Forst-meister", as no word in the book or the word list `
      + "settles it",
  ]
}

test "where the book has both, the commoner wins and a tie keeps the hyphen" {
  expect mended("Wald-\nweg", "Waldweg Wald-Weg Waldweg") == ("Waldweg", "disputed hyphen")
  expect mended("Wald-\nweg", "Waldweg Wald-Weg") == ("Wald-weg", "disputed hyphen")
  expect doubts_of(["Wald-\nweg Wald-weg Waldweg Wald-weg"]) == [
    `1.txt:1: disputed hyphen: chose "Wald-weg"; the book has "Waldweg" 1 time and "Wald-weg" 2 times`,
  ]
}

test "a word may be divided more than once, or have a hyphen of its own" {
  expect mended("Ober-\nforst-\namt", "Oberforstamt") == ("Oberforstamt", "")
  expect mended("Ober-\nför-\nster", "Ober-Förster") == ("Ober-förster", "")
  expect mended("Ober-\nforst-\namt", "Oberforst Forstamt")
    == ("Ober-forst-amt", "unsettled hyphen")
  expect mended("Stadt-Forst-\namt", "Stadt-Forstamt") == ("Stadt-Forstamt", "")
}

test "a word is mended across pages" {
  expect text_of(["der Forst-", "meister, ein Forstmeister"])
    == "[p. 1] der Forstmeister, [p. 2] ein Forstmeister\n"
}

test "a word that's divided at the end of a paragraph is a doubt" {
  expect mended("Wald-\n\nweg", "Waldweg") == ("Wald-\n\nweg", "unfinished word")
}

// What is looked up.

test "all of a divided word is looked up, whatever brackets it has" {
  expect mended("Bau-\ner[n]hof", "Bauer") == ("Bau-er[n]hof", "unsettled hyphen")
  expect mended("[Forst]mei-\nster", "Meister") == ("[Forst]mei-ster", "unsettled hyphen")
  expect mended("Bau-\ner[…]hof", "Bauer Bauerhof") == ("Bau-er[…]hof", "unsettled hyphen")
  expect mended("Forst-\nmei[s]ter", "Forstmeister") == ("Forstmei[s]ter", "")
  expect doubts_of(["(Forst-\nmei[s]te[r])"])[0].contains(`kept "Forst-mei[s]te[r]"`)
}

const separators = "/,;:–—"

// Any character may be typed inside a word. Of these, most are ASCII or general punctuation.
fn drawn_char(code: u16) -> Char? {
  point = u32(code / 3)
  Char.of(
    if code % 3 == 0 { point % 0x80 } else if code % 3 == 1 { 0x2000 + point % 0x70 } else { point }
  )
}

test "only a space or a separator ends a word, in the evidence or in what's divided" (code: u16) {
  c = drawn_char(code) else return
  sign = Text.from_chars([c])
  if c.is_space() or sign.has_controls() { return }
  is_apart = separators.contains(sign)
  expect (mended("Wald-\nweg", "Waldweg{sign}bau").0 == "Waldweg") == is_apart
  expect (mended("Wald-\nweg", "Ober{sign}waldweg").0 == "Waldweg") == is_apart
  expect (mended("Wald-\nweg{sign}bau", "Waldweg").1 == "") == is_apart
  expect (mended("Ober{sign}wald-\nweg", "Waldweg").1 == "") == is_apart
}

test "a capital after a small letter with an accent makes another spelling" {
  expect mended("Stam\u{304}-\nHolz", "Stam\u{304}holz") == ("Stam\u{304}-Holz", "unsettled hyphen")
}

test "a part with no letter counts in the spelling, but the book can't know a lost piece" {
  start = each(lost_pieces + amounts)
  for (before, after) in [("", ""), ("„", "“,"), ("Holz/(", ")")] {
    page = "{before}{start}-\nige{after}"
    unsettled = (page.replace("\n", ""), "unsettled hyphen")
    expect mended(page, "ige -ige ¼ige ¼-ige 1ige", ["ige", "-ige", "4ige"]) == unsettled
    for word in ["{start}ige", "{start}-ige"] {
      settled = ("{before}{word}{after}", "")
      expect mended(page, "", [word]) == settled
      expect mended(page, settled.0) == if amounts.has(start) { settled } else { unsettled }
      expect mended("Ober-\n{start}-\nige", "Ober{word}") == ("Ober{word}", "")
    }
  }
}

test "a stand-in before a word's first letter is still punctuation" {
  stand_in = each("½", "%", "[…]")
  expect mended("{stand_in}Klaf-\nter", "Klafter") == ("{stand_in}Klafter", "")
  expect mended("Klaf-\nter", "{stand_in}Klafter") == ("Klafter", "")
}

// The word list.

test "the word list settles a hyphen, whatever the book has" {
  elsewhere = each("", "Waldweg", "Wald-Weg", "Waldweg Wald-Weg")
  expect mended("Wald-\nweg", elsewhere, ["Waldweg"]) == ("Waldweg", "")
  expect mended("Wald-\nweg", elsewhere, ["Wald-Weg"]) == ("Wald-weg", "")
  expect mended("St.-\nVeit, 12-\n14", "", ["St.-Veit", "12-14"]) == ("St.-Veit, 12-14", "")
}

test "a word list with both spellings leaves the doubt" {
  expect mended("Wald-\nweg", "", ["Waldweg", "Wald-Weg"]) == ("Wald-weg", "disputed hyphen")
}

test "the word list settles a word with ck or a last part like a conjunction" {
  expect mended("Ak-\nker-\nBau", "", ["Acker-Bau"]) == ("Acker-Bau", "")
  expect mended("Rück-\nkauf-\nak-\nker", "", ["Rückkaufacker"]) == ("Rückkaufacker", "")
  expect mended("AK-\nKER", "", ["Acker"]) == ("ACKER", "")
  expect mended("Reisig-\ngeb-\nund", "", ["Reisiggebund"]) == ("Reisiggebund", "")
}

// Each has a place to divide it at its |, where ck may be written k-k.
const stems: List<Text> = ["wald", "ac|ker", "rück|kauf", "mok|ka", "geb|und", "forst|amt", "stück"]

// Each pick is a stem, and says how it's joined to the one before and whether it's divided.
test "any word that's divided in any way gets the spelling that's listed" (
  picks: List<(u8, Bool, Bool, Bool)>,
  in_capitals: Bool,
) {
  var word = "", typed = ""
  for at, (pick, has_hyphen, starts_line, is_divided) in picks.first_items(5) {
    stem = choose(stems, pick)
    if at > 0 {
      word.add(if has_hyphen { "-" } else { "" })
      typed.add(if starts_line { "-\n" } else if has_hyphen { "-" } else { "" })
    }

    word.add(stem.replace("|", ""))
    typed.add(
      if is_divided { stem.replace("c|", "k|").replace("|", "-\n") } else { stem.replace("|", "") }
    )
  }

  if word.is_empty() { return }
  (page, expected) = if in_capitals {
    (unicode.upper(typed), unicode.upper(word))
  } else {
    (typed, word)
  }

  expect mended("{page} kam", "", [word]) == ("{expected} kam", "")
}

// Shared endings.

test "a hyphen before und or oder stands for a shared ending" {
  expect mended("Forst-\nund Jagdrecht", "") == ("Forst- und Jagdrecht", "")
  expect mended("Holz=\nvnnd Streu=\nu. Weide", "") == ("Holz= vnnd Streu= u. Weide", "")
  expect mended("Bau-\nholz-\noder Streu", "Bauholz- und") == ("Bauholz- oder Streu", "")
  expect mended("ein Geb-\nund Reisig", "Gebund") == ("ein Gebund Reisig", "")
}

test "a shared ending keeps its space, even if it's typed without one elsewhere" {
  expect mended("Das Forst-und Jagdrecht und das Forst-\nund Weiderecht bleiben.\n", "")
    == ("Das Forst-und Jagdrecht und das Forst- und Weiderecht bleiben.", "")
}

test "a shared ending is closed up only by a known word with no hyphen there" {
  (start, whole) = each(("Forst", "Forst"), ("Bau-\nholz", "Bauholz"), ("Bau-\nholz", "Bau-holz"))
  conjunction = each("und", "oder", "sowie")
  for joint in hyphen_kinds + [""] {
    known = "{whole}{joint}{conjunction}"
    page = "{start}-\n{conjunction} Jagd"
    gap = if joint == "" or joint == "\u{ad}" { "" } else { "- " }
    expected = "{whole}{gap}{conjunction} Jagd"

    // The first half is looked up with its hyphen, if it's divided too.
    expect mended(page, "{whole}- {known}") == (expected, "")
    expect mended(page, "", ["{whole}-", known]) == (expected, "")
  }
}

test "only a conjunction keeps a divided word from being joined or doubted" {
  conjunction = each(
    "und",
    "undt",
    "unnd",
    "unndt",
    "vnd",
    "vndt",
    "vnnd",
    "vnndt",
    "u.",
    "&",
    "oder",
    "od.",
    "sowie",
    "bzw.",
    "UND",
    "ſowie",
  )

  expect mended("Forst-\n{conjunction} Jagd", "") == ("Forst- {conjunction} Jagd", "")
}

test "what only looks like a conjunction is the rest of the word" {
  rest = each("der", "den", "u", "od", "so", "wie", "bis", "undicht", "und,", "Hund")
  expect mended("Forst-\n{rest} Jagd", "") == ("Forst-{rest} Jagd", "unsettled hyphen")
}

// The old k-k for ck.

test "k-k is read as ck only if that spelling is known" {
  expect mended("Ak-\nker", "Acker") == ("Acker", "changed letter")
  expect mended("Ak-\nker", "", ["Acker"]) == ("Acker", "")
  expect mended("Ak-\nker", "") == ("Ak-ker", "unsettled hyphen")
  expect mended("Rück-\nkauf", "Rückkauf") == ("Rückkauf", "")
  expect mended("Ak-\nker", "Acker Akker Acker") == ("Acker", "disputed hyphen")
}

test "k-k stays, as a doubt, if the letters before it can't be lined up with a known word's" {
  // A j and this accent make one character, but a J and it don't.
  start = "J\u{30c}".repeat(3)
  expect mended("{start}k-\nk", "", ["{start}ck"]).1 == "unsettled hyphen"
}

test "a soft hyphen beside k-k doesn't hide it" {
  expect mended("Ak\u{ad}-\n\u{ad}ker", "", ["Ac\u{ad}ker\u{ad}"]) == ("Ac\u{ad}\u{ad}ker", "")
}
