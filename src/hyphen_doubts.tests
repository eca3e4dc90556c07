import ./helpers { doubts_of, mended }

test "a doubt names the word to put in the list" {
  expect doubts_of(["Holz/Streu-\nrecht,"])[0].contains(`kept "Streu-recht"`)
}

test "a doubt quotes a word with the brackets that it has inside it" {
  (page, kept) = each(
    ("Wald-\nweg[sic],", "Wald-weg[sic]"),
    ("([Forst]mei-\nster)", "[Forst]mei-ster"),
    ("Wald-\nweg(sic!).", "Wald-weg(sic!)"),
    ("Wald-\nweg[sic, recte]", "Wald-weg[sic"),
    ("[Wald-\nweg]", "Wald-weg"),
    ("Wald-\nweg[?]", "Wald-weg"),
    ("Auf\u{200c}la-\nge", "Aufla-ge"),
  )

  expect doubts_of([page])[0].contains("kept \"{kept}\",")
}

test "whatever is in brackets, a doubt quotes the word as the reading text has it" {
  (opening, closing) = each(("[", "]"), ("(", ")"), ("<", ">"), ("⟨", "⟩"), ("[\u{200c}", "]"))
  elsewhere = each("", "Hofakker Hofak-ker", "Hofakker Hofakker Hofak-ker", "Hofacker")
  pieces: List<Text> = ["Ho", "fa", "k-\nk", "e", "r"]
  for start in 0..pieces.size {
    for end in start + 1..=pieces.size {
      if end - start == pieces.size { continue }  // Those brackets are around the word.
      page = (pieces[..start] + [opening] + pieces[start..end] + [closing] + pieces[end..]).join("")
      word = mended(page, elsewhere).0
      doubt = doubts_of(["„{page}“,", "  {elsewhere}"])[0]
      expect ["kept", "chose", "the book's"].any(verb => doubt.contains("{verb} \"{word}\""))
    }
  }
}
