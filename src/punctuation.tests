test "words are found among punctuation" {
  expect words_in("„Holtz/Stadt=Wald,ſchu\u{364}tzen“")
    == ["Holtz", "Stadt=Wald", "ſchu\u{364}tzen"]
  expect leading_word("holz,Streu") == "holz"
  expect trailing_word("Holz/(Streu-") == "Streu-"
}

test "an accent or an old font's letter doesn't end a word" {
  word = "Hol{each("\u{304}", "\u{903}", "\u{f4f9}")}"
  expect words_in("{word}z,") == ["{word}z"]
  expect leading_word("{word}z,") == "{word}z" and trailing_word("({word}z") == "{word}z"
}

test "a sentence ends in a stop, perhaps before a bracket or a quote" {
  expect ends_sentence("Lech{each(".", "!", "?")}{each("", ")", "“")}")
  expect not ends_sentence(each("Lech", "Lech,", "Lech:", "St.-", "z.B"))
}
