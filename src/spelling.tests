test "case, long s, kinds of hyphen and encodings don't make another spelling" {
  expect key(each("Forſt=Häusl", "FORST⸗HÄUSL", "forst¬ha\u{308}usl")) == "forst-häusl"
}

test "other differences do" {
  expect key("Maße") != key("Masse")
  expect key("Wälder") != key("Walder")
  expect key("OberBayern") != key("Oberbayern")
  expect letters("OberBayern") == letters("Ober=Bayern")
}

test "words are found among punctuation" {
  expect words_in("„Holtz/Stadt=Wald,ſchu\u{364}tzen“")
    == ["Holtz", "Stadt=Wald", "ſchu\u{364}tzen"]
  expect leading_word("holz,Streu") == "holz"
  expect trailing_word("Holz/(Streu-") == "Streu-"
}

test "a hyphen divides a word, and a dash doesn't" {
  expect looks_divided(each("Forst-", "Forst=", "Forst¬", "Forst⸗", "1739-", "St.-", "Fo[rst]-"))
  expect not looks_divided(each("Forst", "-", "=", "Forst--", "Forst—", "30.-", ""))
}

test "the lexicon counts words, but not numbers" {
  var lexicon = Lexicon([])
  for typed in ["Wald,", "(wald)", "1214", "Stadt=Wald"] { lexicon.add_from_book(typed) }
  expect lexicon.count("WALD") == 2
  expect not lexicon.has(each("1214", "Stadt", "Stadtwald"))
  expect lexicon.hyphenated_forms("Stadtwald") == ["stadt-wald"]
}

test "a word list may have comments and blank lines" {
  lexicon = Lexicon(["# Orte", "", " Lechfeld  # not Lech-Feld", "St.-Veit"])
  expect lexicon.is_listed(each("lechfeld", "St.-Veit"))
  expect not lexicon.has(each("Orte", "Lech-Feld", "Veit"))
}
