import ./edition
import ./helpers { book_of }
import ./random_books { random_runs }

fn sheet_of(texts: [Str]) -> Text { edition.join(book_of(texts)).questions }

fn texts_in(sheet: Str) -> List<Text> { csv.rows(sheet, ',')[1..].map(row => row[3]) }

test "each doubt has a row, except a possible missing page" {
  expect sheet_of(["Es kam ein\n[Bote]  zur Stadt,\n[more]\tHolz\n[catch] und"]) == """
    \u{feff}answer,file,line,text,doubt
    "","1.txt","2","[Bote] zur Stadt,","stray mark: took ""[Bote]"" for text"
    ,1.txt,3,Holz,note without a start: there's no note for [more] to continue

    """
  expect sheet_of(["Der Wald"]) == "\u{feff}answer,file,line,text,doubt\n"
}

test "a divided word's text is every line with a piece of it, as typed" {
  book: List<Str> = [
    "  Der Wald\u{ad}\n[note] Aus Nie-\n[more] der=\n[catch] weg",
    "[head] Chronik\n[more] Bayern.\nweg am [note] Forst-\nhaus-",
  ]

  expect texts_in(sheet_of(book)) == [
    "Der Wald\u{ad} | weg am [note] Forst-",
    "Aus Nie- | der= | Bayern.",
    "weg am [note] Forst-",
    "weg am [note] Forst- | haus-",
  ]
}

test "a doubt at a line with no words has no text" {
  source = pages.lines_of(each("", "\nDer Wald", "[catch]"))
  book = [pages.parse(0, "1.txt", ["Anno"]), pages.parse(1, "ix.txt", source)]
  expect texts_in(edition.join(book).questions) == [""]
}

test "a cell that a spreadsheet would run or change starts with an apostrophe" {
  expect texts_in(sheet_of(["=1 Wald-\n\n[more] 3-4"])) == ["'=1 Wald-", "'3-4"]
}

test "the rows are the lines of the list of doubts, in order" (seed: u32) {
  for run in random_runs(seed) {
    rows = csv.rows(run.output.questions, ',')[1..]
    expect rows.map(row => "{row[0]}{row[1]}:{row[2]}: {csv.unescape_formula(row[4])}\n")
      == run.output.doubts.filter(doubt => not doubt.contains(": possible missing page: "))
  }
}
