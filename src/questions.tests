import ./edition
import ./helpers { book_of, choose, header }
import ./random_books { random_runs }
import ./text_files

fn sheet_of(texts: [Str]) -> Text { edition.join(book_of(texts)).questions }

fn texts_in(sheet: Str) -> List<Text> { csv.rows(sheet, ',')[1..].map(row => row[3]) }

test "each doubt has a row, except a possible missing page" {
  expect sheet_of(["Es kam ein\n[Bote]  zur Stadt,\n[more]\tHolz\n[catch] und"]) == """
    \u{feff}answer,file,line,text,doubt
    "","1.txt","2","[Bote] zur Stadt,","stray mark: took ""[Bote]"" for text"
    ,1.txt,3,Holz,note without a start: there's no note for [more] to continue

    """
  expect sheet_of(["Der Wald"]) == "\u{feff}answer,file,line,text,doubt\n"
}

test "a divided word's text is every line with a piece of it, as typed" {
  book: List<Str> = [
    "  Der Wald\u{ad}\n[note] Aus Nie-\n[more] der=\n[catch] weg",
    "[head] Chronik\n[more] Bayern.\nweg am [note] Forst-\nhaus-",
  ]

  expect texts_in(sheet_of(book)) == [
    "Der Wald\u{ad} | weg am [note] Forst-",
    "Aus Nie- | der= | Bayern.",
    "weg am [note] Forst-",
    "weg am [note] Forst- | haus-",
  ]
}

test "a doubt at a line with no words has no text" {
  source = text_files.lines_of(each("", "\nDer Wald", "[catch]"))
  book = [pages.parse(0, "1.txt", ["Anno"]), pages.parse(1, "ix.txt", source)]
  expect texts_in(edition.join(book).questions) == [""]
}

test "a cell that a spreadsheet would run or change starts with an apostrophe" {
  expect texts_in(sheet_of(["=1 Wald-\n\n[more] 3-4"])) == ["'=1 Wald-", "'3-4"]
}

test "the rows are the lines of the list of doubts, in order" (seed: u32) {
  for run in random_runs(seed) {
    rows = csv.rows(run.output.questions, ',')[1..]
    expect rows.map(row => "{row[0]}{row[1]}:{row[2]}: {csv.unescape_formula(row[4])}\n")
      == run.output.doubts.filter(doubt => not doubt.contains(": possible missing page: "))
  }
}

test "a sheet may have a byte order mark, semicolons, and more columns in any order" {
  sheet = each(
    header + "join,1.txt,7,\"a; b, c- | d\",why\n",
    "\u{feff}" + header.replace("\n", "\r\n") + "join,1.txt,7,\"a; b, c- | d\",why",
    "doubt;by, when;text;;line;file;;answer\r\nwhy;me;\"a; b, c- | d\";;7;1.txt;;join\r\n",
    `"x";"x";"answer";"file";"line";"text";"doubt"` + "\n1;2;join;1.txt;7;\"a; b, c- | d\";why",
  )

  expect answered_rows(sheet)
    == [Row { at: 2, answer: "join", file: "1.txt", line: "7", text: "a; b, c- | d", doubt: "why" }]
}

test "rows with no answer are skipped, and the others know their lines" {
  sheet = header + ",1.txt,x,\"two\nlines\",\n\n,,\n \u{a0},1.txt,1,a,\n?,1.txt,1,a,\n"
  expect answered_rows(sheet).map(row => (row.at, row.answer)) == [(7, "?")]
}

fn mistake_in(sheet: [u8]) -> Text {
  _ = answered_rows(sheet) catch mistake { return "{mistake.line}: {mistake.problem.message()}" }
  ""
}

test "a sheet has to have each of the five columns once" {
  name = each(columns)
  expect mistake_in(header.replace(name, "other")) == "1: the \"{name}\" column is missing"
  expect mistake_in("\n{name},{header}") == "2: there's more than one \"{name}\" column"
  expect mistake_in(each("", header.replace(",", "\t"))) == "1: the \"answer\" column is missing"
}

test "what isn't CSV in UTF-8 is refused at its line" {
  expect mistake_in(concat([header, ",1.txt,1,a,\n,1.txt,2,", [0xe4], ",\n"]))
    == "3: this isn't CSV in UTF-8"
  row = each(`ok,1.txt,1,"a,`, `ok,1.txt,1,a"b,`, "ok,1.txt,1,a", "ok,1.txt,1,a, b,", ",,,,,ok")
  expect mistake_in("{header}\n{row}\n").starts_with("3: this isn't CSV: ")
}

test "any bytes are read or refused, without a panic" (bytes: List<u8>, has_header: Bool) {
  _ = mistake_in(concat([if has_header { header } else { "" }, bytes]))
}

const signs: List<Text> = ["a", "0", "7", "'", "\"", ",", ";", "=", "-", "+", "@", "|", " ", "ä"]

test "a sheet that's written has no answer, and its cells read back as they were" (
  name: List<u8>,
  line: List<u8>,
) {
  [file, text] = [name, line].map(picks => {
    picks.map(pick => choose(signs, pick)).join("").words().list().join(" ")
  }) else panic("there are two")

  if text.is_empty() { return }
  book = [pages.parse(0, "{file}.txt", ["[more] {text}"])]
  doubt = Doubt { place: Place { page: 0, line: 1 }, question: :stray_mark(text) }
  sheet = write(book, [doubt])
  expect answered_rows(sheet) == []
  expect answered_rows(sheet.replace("\n,", "\nok,").replace("\n\"\",", "\nok,")) == [
    Row {
      at: 2,
      answer: "ok",
      file: "{file}.txt",
      line: "1",
      text,
      doubt: doubts.message(doubt.question),
    },
  ]
}
