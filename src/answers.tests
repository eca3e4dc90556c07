import ./edition { Edition }
import ./helpers { amounts, book_of, header, hyphen_kinds, lost_pieces, place_and_kind }

// Joins a book with the rows of a sheet named a.csv.
fn answered(texts: [Str], rows: [Str], words: [Text] = []) -> Edition {
  edition.join(book_of(texts), words, read("a.csv", header + rows.join("\n")))
}

fn kinds(joined: Edition) -> List<Text> { joined.doubts.map(doubt => place_and_kind(doubt)) }

const bote = `[Bote] kam,"stray mark: took ""[Bote]"" for text"`

test "ok takes a doubt out of the list and the sheet, and leaves the text as it is" {
  book: List<Str> = ["Ein\n[Bote] kam\n[more] Holz"]
  plain = answered(book, [], ["Bote", "[Bote]"])
  expect kinds(plain) == ["1.txt:2 stray mark", "1.txt:3 note without a start"]

  joined = answered(book, ["{each("ok", "OK", " Ok ")},1.txt,2,{bote}"])
  expect joined.doubts == plain.doubts[1..] and joined.answers_used == 1
  expect joined.questions.lines() == [plain.questions.lines()[0], plain.questions.lines()[2]]
  expect joined.reading == plain.reading and joined.trace == plain.trace
}

test "ok needs the same file, text and doubt" {
  row = each(
    "ok,2.txt,1,{bote}",
    "ok,1.txt,1,{bote.replace("kam", "ging")}",
    "ok,1.txt,1,{bote.replace("took", "kept")}",
    "ok,1.txt,1,[Bote] kam,",
  )

  joined = answered(["[Bote] kam", "her"], [row])
  expect kinds(joined) == ["1.txt:1 stray mark", "a.csv:2 unused answer"]
  expect joined.answers_used == 0 and not joined.questions.contains("unused")
}

test "ok accepts just one of the doubts at a line" {
  expect kinds(answered(["[Bote] kam Forst-"], ["ok,1.txt,1,{bote.replace("kam", "kam Forst-")}"]))
    == ["1.txt:1 unfinished word"]
}

test "the line may differ if the file has just one such place, and else it has to match" {
  expect kinds(answered(["Ein\n[Bote] kam", "[Bote] kam"], ["ok,1.txt,9,{bote}"]))
    == ["2.txt:1 stray mark"]
  twice: List<Str> = ["[Bote] kam\n[Bote] kam"]
  expect kinds(answered(twice, ["ok,1.txt,2,{bote}"])) == ["1.txt:1 stray mark"]
  expect answered(twice, ["ok,1.txt,9,{bote}"]).doubts[2]
    == `a.csv:2: unused answer: "ok" for 1.txt:9 fits several places, and none is at that line`
      + "\n"
}

test "a possible missing page can't be accepted" {
  doubt = `"possible missing page: the catchword is ""rand"", but no text follows"`
  expect kinds(answered(["Der Wald\n[catch] rand"], ["ok,1.txt,2,rand,{doubt}"]))
    == ["1.txt:2 possible missing page", "a.csv:2 unused answer"]
}

test "rows that agree count once" {
  joined = answered(["[Bote] kam"], ["ok,1.txt,1,{bote}", "OK,1.txt,5,{bote}"])
  expect joined.doubts == [] and joined.answers_used == 1
}

test "an unused answer is one line, whatever its cells have" {
  expect answered(["Wald"], ["\"\nok\",\"1\n.txt\",1,a,b"]).doubts
    == ["a.csv:2: unused answer: \"ok\" for 1\u{fffd}.txt:1 fits no doubt that can be accepted\n"]
}

test "an unknown answer, or a line that's no number, is a mistake" {
  answer = each("jion", "okay", "ok ok", "join ok", "join,keep", "-")
  expect read("a.csv", "{header}ok,1.txt, 1 ,a,\n\"{answer}\",1.txt,1,a,") fails Mistake {
    line: 3,
    ..,
  }

  line = each("", "x", "1.5", "1 2")
  expect read("a.csv", "{header}ok,1.txt,{line},a,") fails Mistake { line: 2, .. }
}

test "join, keep and apart each settle one word, and are no evidence for another" {
  book: List<Str> = [
    "Der Wald-\nweg in Ober-\nBayern ist mehr Holz-\n[catch] als\n",
    "als Fahrweg. Ein Wald-\nweg bleibt.\n",
  ]

  joined = answered(book, [
    "join,1.txt,1,Der Wald- | weg in Ober-,",
    "keep,1.txt,2,weg in Ober- | Bayern ist mehr Holz-,",
    "apart,1.txt,3,Bayern ist mehr Holz- | als Fahrweg. Ein Wald-,",
    ",2.txt,1,als Fahrweg. Ein Wald- | weg bleibt.,",
  ])

  expect joined.reading
    == "[p. 1] Der Waldweg in Ober-Bayern ist mehr Holz- [p. 2] als Fahrweg. Ein\nWald-weg bleibt.\n"
  expect kinds(joined) == ["2.txt:1 unsettled hyphen"] and joined.answers_used == 3
  expect joined.trace.contains("\n1.txt,3,Holz-,body,Holz-,1,44\n")
  expect joined.trace.contains("\n2.txt,1,als,body,als,1,57\n")
}

test "a part that's set apart is no evidence" {
  expect kinds(answered(["Holz-\nWaldweg\nWald-\nweg"], ["apart,1.txt,1,Holz- | Waldweg,"]))
    == ["1.txt:3 unsettled hyphen"]
}

// The text that comes of answering a page that's just one divided word.
fn written(page: Str, answer: Str, words: [Text] = []) -> Text {
  joined = answered([page], ["{answer},1.txt,1,{page.replace("\n", " | ")},any"], words)
  expect joined.doubts == [] and joined.answers_used == 1
  copy joined.reading.trim_prefix("[p. 1]").trim()
}

test "an answer outranks the word list, and changes no letter" {
  listed: List<Text> = [each("Acker", "Ak-ker", "Akker", "Wald")]
  expect written("Ak=\nker", "join", listed) == "Akker"
  expect written("Ak=\nker", "keep", listed) == "Ak=ker"
  expect written("Ak=\nker", "apart", listed) == "Ak= ker"
}

test "a soft hyphen that an answer keeps is written as a plain one" {
  expect ["join", "keep", "apart"].map(answer => written("Ober\u{ad}\nBayern", answer))
    == ["OberBayern", "Ober-Bayern", "Ober- Bayern"]
}

test "a word that's divided twice takes one answer, or one for each hyphen" {
  (answer, expected) = each(
    ("join", "NiederBayern"),
    ("apart", "Nie- der- Bayern"),
    ("JOIN  keep", "Nieder-Bayern"),
    ("join apart", "Nieder- Bayern"),
    ("apart keep", "Nie- der-Bayern"),
  )

  expect written("Nie-\nder-\nBayern", answer) == expected
}

test "a word with no doubt can be answered, in just one of two places that are alike" {
  book: List<Str> = ["Der Wald-\nweg ist lang.\nDer Wald-\nweg ist lang.\n"]
  rows: List<Str> = [
    "keep,1.txt,3,Der Wald- | weg ist lang.,",
    "keep,1.txt,2,Der Wald- | weg ist lang.,",
  ]
  joined = answered(book, rows, ["Waldweg"])
  expect joined.reading == "[p. 1] Der Waldweg ist lang. Der Wald-weg ist lang.\n"
  expect kinds(joined) == ["a.csv:3 unused answer"] and joined.answers_used == 1
}

test "no answer joins what's unfinished, or apart anyway" {
  (book, text): (List<Str>, Str) = each(
    (["Wald-\n[catch] rand", "weg"], "Wald- | weg"),
    (["Wald-\n[catch] rand", "weg"], "Wald-"),
    (["Wald-\n\nweg"], "Wald- | weg"),
    (["Wald-\nweg-"], "Wald- | weg-"),
    (["Wald-\nund"], "Wald- | und"),
    (["Wald-\nund"], "Wald-"),
    (["Wald -\nweg"], "Wald - | weg"),
  )

  plain = answered(book, [])
  answer = each("join", "keep", "apart")
  joined = answered(book, ["{answer},1.txt,1,{text},"])
  why = "fits no divided word that's finished and joined"
  expect joined.doubts
    == plain.doubts + ["a.csv:2: unused answer: \"{answer}\" for 1.txt:1 {why}\n"]
  expect joined.reading == plain.reading
}

test "before a conjunction, just the hyphens that would be joined are answered" {
  expect written("Geb-\nund", "apart", ["Gebund"]) == "Geb- und"
  joined = answered(["Bau-\nholz-\nund Streu"], ["join,1.txt,1,Bau- | holz-,"])
  expect joined.reading == "[p. 1] Bauholz- und Streu\n" and joined.doubts == []
}

const nieder =
  "1.txt,1,Nie- | der- | Bayern,\"unsettled hyphen: kept \"\"Nie-der-Bayern\"\", as no "
    + "word in the book or the word list settles it\""

test "rows that differ about a word are all unused, and those that agree count once" {
  book: List<Str> = ["Nie-\nder-\nBayern"]
  other = each("keep", "join keep", "ok", "join join join")
  joined = answered(book, ["join,{nieder}", "join join,{nieder}", "{other},{nieder}"])
  expect joined.reading == "[p. 1] Nie-der-Bayern\n" and joined.answers_used == 0
  expect kinds(joined)[1..] == [2, 3, 4].map(line => "a.csv:{line} unused answer")
  expect joined.doubts[1].ends_with("fits the same place as a row with another answer\n")

  agreed = answered(book, ["join,{nieder}", "join join,{nieder}"])
  expect agreed.reading == "[p. 1] NiederBayern\n" and agreed.answers_used == 1
}

test "the wrong number of answers settles nothing" {
  joined = answered(["Nie-\nder-\nBayern"], ["join join keep,{nieder}"])
  expect joined.reading == "[p. 1] Nie-der-Bayern\n" and joined.doubts.size == 2
  expect joined.doubts[1].ends_with("has the wrong number of answers, as the word has 2 hyphens\n")
}

test "a divided word that nothing settles is a doubt that can be answered, whatever it starts with" {
  start = each(lost_pieces + amounts + ["[]", "[-]", "[*]", "Forst"])
  for hyphen in hyphen_kinds {
    book: List<Str> = ["{start}{hyphen}\nmeister", "  Meister und -meister"]
    kept = start + hyphen.replace("\u{ad}", "-")
    expect answered(book, []).reading.starts_with("[p. 1] {kept}meister\n")
    expect kinds(answered(book, [])) == ["1.txt:1 unsettled hyphen"]
    for (answer, first) in [("join", start), ("keep", kept), ("apart", "{kept} ")] {
      joined = answered(book, ["{answer},1.txt,1,{start}{hyphen} | meister,"])
      expect joined.reading.starts_with("[p. 1] {first}meister\n") and joined.doubts == []
    }
  }
}
