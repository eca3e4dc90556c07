import ./helpers { doubts_of, mended, text_of }

test "a hyphen divides a word, and a dash doesn't" {
  expect looks_divided(each("Forst-", "Forst=", "Forst¬", "Forst⸗", "1739-", "St.-", "Fo[rst]-"))
  expect not looks_divided(each("Forst", "-", "=", "Forst--", "Forst—", "Forst–", "30.-", ""))
}

test "a dash, or a hyphen inside a line, is left alone" {
  expect mended("Wald -\nweg 30.-\nfl. Wald- weg", "Waldweg")
    == ("Wald - weg 30.- fl. Wald- weg", "")
}

test "a dash or a sum divides nothing" {
  end = each("30.-", "30,-", "30..-", "½.-", "[30].-", "4% -", "[…]--", "[…]–", "§-", "3²-", "(3)-")
  expect mended("{end}\nige kam", "") == ("{end} ige kam", "")
}

test "a hyphen after a lost piece or an amount divides a word" {
  expect mended("[…]-\nmeister", "meister") == ("[…]-meister", "unsettled hyphen")
  expect mended("1½-\njährige", "1½-jährige") == ("1½-jährige", "")
  expect mended("4%-\nige", "4%ige") == ("4%ige", "")
}

test "a soft hyphen that divides a word is shown whatever keeps it" {
  expect mended("Forst\u{ad}\nund Jagd", "") == ("Forst- und Jagd", "")
  expect mended("Forst\u{ad}\nund\u{ad}\nicht", "") == ("Forst-und-icht", "unsettled hyphen")
  expect mended("der Forst\u{ad}", "") == ("der Forst-", "unfinished word")
  expect doubts_of(["Forst\u{ad}\namt"])[0].contains(`kept "Forst-amt"`)
  expect text_of(["der\n[catch] Forst\u{ad}"]).ends_with("catchword: Forst-]\n")
}

test "a soft hyphen that divides nothing stays as typed" {
  end = each("Wald \u{ad}", "30.\u{ad}", "Wald\u{ad}.", "Wald\u{ad} und")
  expect mended("{end}\nweg kam", "Waldweg") == ("{end} weg kam", "")
}

test "a soft hyphen is no spelling inside a line, and can be seen if it stays at a line's end" {
  page =
    "In Ober-Bayern sind der Wald\u{ad}weg, der Waldweg und der Wald-\nweg in Ober\u{ad}\nBayern.\n"
  expect text_of([page])
    == "[p. 1] In Ober-Bayern sind der Wald\u{ad}weg, der Waldweg und der Waldweg in\nOber-Bayern.\n"
  expect doubts_of([page]) == []
}
