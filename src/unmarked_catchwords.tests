import ./helpers { doubts_of, text_of }

test "a lone last word that the next page repeats is a catchword, and a doubt" {
  book: List<Str> = ["am Lech\nund\n[foot] 2", "und Isar"]
  expect text_of(book) == "[p. 1] am Lech [p. 2] und Isar\n"
  expect doubts_of(book) == [`1.txt:2: unmarked catchword: took "und" for one`]
}

test "a lone last word that's set to the right is a catchword, even if it doesn't match" {
  book: List<Str> = ["am Lech\n        und", "die Isar"]
  expect text_of(book).contains("am Lech\n\n[possible missing page; catchword: und]\n")
  expect doubts_of(book)[0].starts_with("1.txt:2: possible missing page")
}

test "a last word is alone even if its punctuation is typed apart" {
  expect text_of(["am Lech\n      Holz /", "Holz / und"]) == "[p. 1] am Lech [p. 2] Holz / und\n"
  expect doubts_of(["am Lech\n      Holz /", "Laub und"])[0].contains("possible missing page")
}

test "the end of a divided word is a catchword only if the next page can end that word" {
  expect text_of(["der Forst-\nmeister", "meister kam"], ["Forstmeister"])
    == "[p. 1] der Forstmeister [p. 2] kam\n"
  expect text_of(["der Forst-\nmeister", "  Meister Huber"], ["Forstmeister"])
    == "[p. 1] der Forstmeister\n\n[p. 2] Meister Huber\n"
}

test "a repeated word is a catchword before a new paragraph, if it ends no divided word" {
  expect text_of(["am Lech.\nAnno", "  Anno 1739"]) == "[p. 1] am Lech.\n\n[p. 2] Anno 1739\n"
}

test "a repeated word isn't a catchword if it shares its line, or the page says it has none" {
  page = each("Bäume, die", "Bäume,\ndie\n[catch]")
  expect text_of([page, "die Stadt"]) == "[p. 1] Bäume, die [p. 2] die Stadt\n"
  expect doubts_of([page, "die Stadt"]) == []
}

test "a lone number, or a page's only line, is never taken for a catchword" {
  expect text_of(["im Jahr\n      1739", "1739 kam"]) == "[p. 1] im Jahr\n\n1739 [p. 2] 1739 kam\n"
  expect text_of(["  Holz", "Holz kam"]) == "[p. 1] Holz [p. 2] Holz kam\n"
}

test "any other lone last word is kept, and doubted if it's in mid-sentence" {
  book: List<Str> = ["am Lech\nund", "die Isar"]
  expect text_of(book) == "[p. 1] am Lech und [p. 2] die Isar\n"
  expect doubts_of(book)
    == [`1.txt:2: lone word: kept "und"; if it's a catchword, a page may be missing before "die"`]
  expect doubts_of(["am\nLech.", "  Die Isar"]) == []
  expect doubts_of(["am Lech-\nfeld", "und Isar"], ["Lechfeld"]) == []
}

test "a lone last word in mid-sentence is doubted at the end of the book too" {
  expect doubts_of(["am Lech\nund"])
    == [`1.txt:2: lone word: kept "und"; if it's a catchword, a page may be missing after it`]
  expect doubts_of(["am\nLech."]) == []
}

test "a stop with a comma after it ends no sentence" {
  expect doubts_of(["am Lech\n{each("Hrn.,", "Hrn. ,", "Hrn.“;")}", "die Isar"]).size == 1
  expect doubts_of(["am Lech usw.,", "Die Isar"]) == []
}
