import ./helpers { all_spaces, mended, odd_line_ends }

test "the lexicon counts words, but not numbers" {
  var lexicon = Lexicon([])
  for typed in ["Wald,", "(wald)", "1214", "Stadt=Wald"] { lexicon.add_from_book(typed) }
  expect lexicon.count("WALD") == 2
  expect not lexicon.has(each("1214", "Stadt", "Stadtwald"))
  expect lexicon.forms_of("Stadtwald") == ["stadt-wald"]
}

test "a word list may have comments and blank lines" {
  lexicon = Lexicon(["# Orte", "", " Lechfeld  # not Lech-Feld", "St.-Veit"])
  expect lexicon.is_listed(each("lechfeld", "St.-Veit"))
  expect not lexicon.has(each("Orte", "Lech-Feld", "Veit"))
}

test "a word list is refused for the same spaces as a page, even in a comment" {
  for space in all_spaces() {
    for line in ["_", "Waldweg_Holzweg", "# Wege_Waldweg"] {
      text = "Lechfeld\r\n\n{line.replace("_", space)}"
      if odd_line_ends.has(space) {
        expect word_list_of(text) fails Mistake { line: 3, problem: :odd_line_end }
      } else {
        expect word_list_of(text) succeeds
      }
    }
  }
}

test "notes and headings are evidence, and catchwords and lines at the foot aren't" {
  expect mended("Wald-\nweg", each("[note] Waldweg", "[note] Am\n[more] Waldweg", "[head] Waldweg"))
    == ("Waldweg", "")
  expect mended("Wald-\nweg", "[foot] Waldweg") == ("Wald-weg", "unsettled hyphen")
  expect mended("Wald-\nweg", each("[catch] Waldweg", "am Lech\n      Waldweg")).0 == "Wald-weg"
}

test "divided words and their parts are no evidence" {
  expect mended("Forst-\nmeister", "Forst-\nmeister").0 == "Forst-meister"
  expect mended("mei-\nster", "Forst-\nmeister").0 == "mei-ster"
  expect mended("Wald-\nweg", "Waldweg-\nbau").0 == "Wald-weg"
  expect mended("mei-\nster", "Forst-\n[note] Holz\nmeister").0 == "mei-ster"
  expect mended("mei-\nster", "[note] Forst-\nHolz\n[more] meister").0 == "mei-ster"
}

test "what only looks like the joined spelling is no evidence" {
  expect mended("Ober-\nBayern", "Oberbayern") == ("Ober-Bayern", "unsettled hyphen")
  expect mended("12-\n14", "1214") == ("12-14", "unsettled hyphen")
  expect mended("St.-\nVeit", "Veit") == ("St.-Veit", "unsettled hyphen")
  expect mended("Wald-\n„weg“", "Wald") == ("Wald-„weg“", "unsettled hyphen")
}

test "a piece of a word, as far as a bracket or the like, is no evidence" {
  piece = each("Waldweg[e]bau", "(Ober)waldweg", "Waldweg'n", "Ober\u{200c}waldweg")
  expect mended("Wald-\nweg", piece) == ("Wald-weg", "unsettled hyphen")
}

test "a word that was only half read is no evidence" {
  page = "Der Wald{each("[?]", "?", "(?)", "[…]", "[...]", "*")}weg und der Wald-\nweg sind lang."
  expect mended(page, "") == (page.replace("\n", ""), "unsettled hyphen")
}
