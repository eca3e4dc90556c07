test "case, long s, kinds of hyphen and encodings don't make another spelling" {
  expect key(each("Forſt=Häusl", "FORST⸗HÄUSL", "forst¬ha\u{308}usl")) == "forst-häusl"
}

test "other differences do" {
  expect key("Maße") != key("Masse")
  expect key("Wälder") != key("Walder")
  expect key("OberBayern") != key("Oberbayern")
  expect letters("OberBayern") == letters("Ober=Bayern")
}

test "any character in a word is spelling, except a bracket or an invisible one" {
  for point in 0..0x10000 {
    c = Char.of(u32(point)) else continue
    is_left_out = "[]()<>⟨⟩".char_list().has(c) or unicode.category(c) is :format
    expect (key("d{c}w") == "dw") == is_left_out
  }
}

test "a letter keeps its case under any accents" (accents: List<u8>) {
  // The combining accents start at U+0300.
  marks = Text.from_chars(accents.map(n => Char.of(0x300 + u32(n) % 0x45) else panic("an accent")))
  letter = each("m", "u", "ſ", "l\u{f4f9}")
  expect key("{letter}{marks}H") != key("{letter}{marks}h")
  expect key("N{marks}H") == key("N{marks}h")
}

test "no two small letters or digits make the same spelling" {
  alphabet = "abcdefghijklmnopqrstuvwxyzäöüßéÿ0123456789²\u{f4f9}".char_list()
  words = alphabet.map(c => "W{c}ld")
  expect Set.of(words.map(word => key(word))).size == alphabet.size
  expect Set.of(words.map(word => letters(word))).size == alphabet.size
}
