// These tests run the real main on a simulated machine.
import server/scenarios {
  CommandResult, check_concurrent, read_file, run_command, set_disk_fault, write_file,
}
import ./helpers { header, place_and_kind }

fn with_empty_disk(scene: fn()) { scenarios.run(main, autostart: false, scene: () => scene()) }

// Starts with two pages in book/, which raise no doubt.
fn with_book(scene: fn()) {
  with_empty_disk(() => {
    write_file("book/9.txt", "Der Wald\n")
    write_file("book/10.txt", "am Lech.\n")
    scene()
  })
}

// Starts with these texts as pages/1.txt, pages/2.txt and so on.
fn with_pages(texts: [Text], scene: fn()) {
  with_empty_disk(() => {
    for at, text in texts { write_file("pages/{at + 1}.txt", text) }
    scene()
  })
}

fn succeeded(counts: Str) -> CommandResult {
  CommandResult { stderr: "pagejoin: joined {counts}\n" }
}

fn failed(exit_code: Int, messages: [Str]) -> CommandResult {
  CommandResult { exit_code, stderr: messages.map(message => "pagejoin: {message}\n").join("") }
}

fn answer_with(rows: [Str]) -> CommandResult {
  write_file("a.csv", header + rows.join("\n"))
  run_command("pages out --answers a.csv")
}

// The file, line and kind of each doubt in OUT.
fn saved_doubts() -> List<Text> {
  saved = read_file("out/doubts.txt") else panic("no doubts were saved")
  saved.lines().map(doubt => place_and_kind(doubt))
}

fn outputs(out: Str = "out") -> List<Text?> {
  [reading_file, doubts_file, trace_file, questions_file].map(name => read_file("{out}/{name}"))
}

// Joining the pages.

test "the pages are joined in the order of their numbers" with scenarios {
  with_book(() => {
    expect run_command("book out") == succeeded("2 pages, with 0 doubts")
    expect read_file("out/reading.txt") == "[p. 9] Der Wald [p. 10] am Lech.\n"
    expect (read_file("out/trace.csv") else "").ends_with("10.txt,1,Lech.,body,Lech.,1,28\n")
  })
}

test "case doesn't count in the order of the pages, whatever the letter" with scenarios {
  with_empty_disk(() => {
    (capital, small, later) = each(("A", "a", "O"), ("Ä", "ä", "Ö"), ("Γ", "γ", "Δ"))
    write_file("pages/{capital}1.txt", "Der Wald ist\n")
    write_file("pages/{later}1.txt", "reich an Holz.\n")
    write_file("pages/{small}1.txt", "alt und auch\n")
    expect run_command("pages out") == succeeded("3 pages, with 1 doubt")
    expect read_file("out/reading.txt")
      == "[p. {capital}1] Der Wald ist [p. {small}1] alt und auch [p. {later}1] reich an Holz.\n"
    expect (read_file("out/doubts.txt") else "").starts_with("{small}1.txt:1: page order")
  })
}

test "doubts are listed, and go once they're settled" with scenarios {
  with_book(() => {
    write_file("book/11.txt", "  Forst-\nmeister")
    expect run_command("book out") == succeeded("3 pages, with 1 doubt")
    expect (read_file("out/doubts.txt") else "").starts_with("11.txt:1: unsettled hyphen")
    expect (read_file("out/questions.csv") else "").contains("\n,11.txt,1,Forst- | meister,")
    write_file("book/12.txt", "der Forstmeister")
    expect run_command("book out").exit_code == 0
    expect read_file("out/doubts.txt") == ""
    expect read_file("out/questions.csv") == "\u{feff}answer,file,line,text,doubt\n"
  })
}

test "a file that isn't read is mentioned" with scenarios {
  with_book(() => {
    write_file("book/11.docx", "")
    write_file("book/.DS_Store", "")
    expect run_command("book out").stderr
      .starts_with("pagejoin: skipped what doesn't end in .txt, such as 11.docx (1 in all)\n")
  })
}

test "a heading with no mark is kept, and doubted" with scenarios {
  texts: List<Text> = [
    "Chronik 1\nDer Wald ist alt.\n",
    "Chronik 2\nEr liegt am\n",
    "Chronik 3\nLech bei der Stadt.\n",
  ]

  with_pages(texts, () => {
    expect run_command("pages out") == succeeded("3 pages, with 2 doubts")
    expect read_file("out/reading.txt")
      == "[p. 1] Chronik 1 Der Wald ist alt. [p. 2] Chronik 2 Er liegt am [p. 3]\n"
        + "Chronik 3 Lech bei der Stadt.\n"
    expect saved_doubts() == ["1.txt:1 unmarked heading", "2.txt:1 paragraph run on"]
  })
}

test "a lone last word is doubted, and goes if the next page repeats it" with scenarios {
  with_pages(["Sie fuhren das\nHolz\n", "Holz in die\nStadt\n", "am Lech.\n"], () => {
    expect run_command("pages out") == succeeded("3 pages, with 2 doubts")
    expect read_file("out/reading.txt")
      == "[p. 1] Sie fuhren das [p. 2] Holz in die Stadt [p. 3] am Lech.\n"
    expect saved_doubts() == ["1.txt:2 unmarked catchword", "2.txt:2 lone word"]
  })
}

test "catchwords match across separators, but not across a hyphen" with scenarios {
  texts: List<Text> = [
    "Sie fuhren das\n[catch] Holz/\n",
    "Holz/vnd das Bau-\n[catch] holz\n",
    "holz,das als Bauholz taugt, samt\n[catch] Rinde/vnd\n",
    "Rinde/ vnd Reisig auf dem\n[catch] Holz\n",
    "Holz-Weg in die Stadt.\n",
  ]

  with_pages(texts, () => {
    expect run_command("pages out") == succeeded("5 pages, with 1 doubt")
    expect (read_file("out/doubts.txt") else "").starts_with("4.txt:2: possible missing page")
  })
}

test "k-k becomes ck, with a doubt unless the word list has that spelling" with scenarios {
  with_pages(["Der Ak-\nker liegt am Acker des Müllers, die Brük-\nke am Lech.\n"], () => {
    write_file("words.txt", "Brücke\n")
    expect run_command("pages out --words words.txt") == succeeded("1 page, with 1 doubt")
    expect read_file("out/reading.txt")
      == "[p. 1] Der Acker liegt am Acker des Müllers, die Brücke am Lech.\n"
    expect saved_doubts() == ["1.txt:1 changed letter"]
  })
}

test "a word that the book spells both ways is disputed" with scenarios {
  page = "Waldweg, Waldweg, Wald-Weg und Wald-\nweg; Holzhof, Holz-Hof und Holz-\nhof am Lech.\n"
  with_pages([page], () => {
    expect run_command("pages out") == succeeded("1 page, with 2 doubts")
    expect read_file("out/reading.txt")
      == "[p. 1] Waldweg, Waldweg, Wald-Weg und Waldweg; Holzhof, Holz-Hof und\nHolz-hof am Lech.\n"
    expect saved_doubts() == ["1.txt:1 disputed hyphen", "1.txt:2 disputed hyphen"]
  })
}

test "ranges stay ranges, whatever numbers the book has" with scenarios {
  page = "Das Klafter kostet 3-\n4fl. und die Fuhre 34fl. in den Abteilungen I-\n"
    + "V, zuerst in IV, dann in I-\nX und IX, also in I-X zusammen.\n"
  with_pages([page], () => {
    expect run_command("pages out --unwrapped book.txt") == succeeded("1 page, with 2 doubts")
    expect read_file("book.txt") == "[p. 1] " + page.replace("-\n", "-")
  })
}

test "neither a bare number nor a word list with both spellings settles a range" with scenarios {
  page = "Die Schläge I-\nV, vor allem IV, geben 12-\n14 Klafter, also 12-14 Fuhren.\n"
  with_pages([page], () => {
    write_file("words.txt", "IV\nI-V\n")
    expect run_command("pages out --words words.txt") == succeeded("1 page, with 2 doubts")
    expect read_file("out/reading.txt")
      == "[p. 1] Die Schläge I-V, vor allem IV, geben 12-14 Klafter, also 12-14\nFuhren.\n"
    expect saved_doubts() == ["1.txt:1 disputed hyphen", "1.txt:2 unsettled hyphen"]
  })
}

// Pages, folders and options that are refused.

test "every page with a mistake is named, and nothing is written" with scenarios {
  with_book(() => {
    write_file("book/1.txt", [0xe4])
    write_file("book/2.txt", ['\n', 0])
    expect run_command("book out") == failed(1, [
      "1.txt:1: this isn't plain text in UTF-8",
      "2.txt:2: this isn't plain text in UTF-8",
    ])
    expect read_file("out/reading.txt") is none
  })
}

test "a page whose lines end in U+2028 is refused, and nothing is written" with scenarios {
  with_book(() => {
    write_file("book/1.txt", "Es kam der Forstmeister\nund der Forst-\u{2028}meister zur Stadt.\n")
    expect run_command("book out") == failed(1, [
      "1.txt:2: use ordinary line ends, not U+2028, U+2029, U+0085 or a vertical tab",
    ])
    expect outputs() == [none, none, none, none]
  })
}

test "a name with a line break is refused, since the trace would be a line out" with scenarios {
  with_book(() => {
    (name, shown) = each(("1\na.txt", `1\x0aa.txt`), ("1\ra.txt", `1\x0da.txt`))
    write_file("book/{name}", "Holz")
    expect run_command("book out") == failed(2, ["a page's name can't have a line break: {shown}"])
    expect read_file("out/reading.txt") is none
  })
}

test "folders that won't do are refused" with scenarios {
  with_book(() => {
    write_file("empty/.keep", "")
    expect run_command("nowhere out") == failed(2, ["nowhere: no such file or folder"])
    expect run_command("empty out") == failed(2, ["PAGES has no .txt files"])
    for out in ["book", "./book/out"] {
      expect run_command("book {out}") == failed(2, ["OUT can't be PAGES, or be inside it"])
    }
  })
}

test "a run that's refused writes nothing, and leaves the page as it was" with scenarios {
  (page, command, refusal) = each(
    (
      "Der Wald liegt\n[catch] am\nam Lech.\n",
      "pages out",
      failed(1, ["1.txt:3: the body or another catchword can't come after the page's catchword"]),
    ),
    (
      "Der Wald liegt am Lech.\n",
      "pages pages/out",
      failed(2, ["OUT can't be PAGES, or be inside it"]),
    ),
    (
      "Der Wald liegt am Lech.\n",
      "pages out --unwrapped pages/1.txt",
      failed(2, ["the page 1.txt would be overwritten by pages/1.txt"]),
    ),
  )

  with_pages([page], () => {
    expect run_command(command) == refusal
    expect outputs(each("out", "pages/out")) == [none, none, none, none]
    expect read_file("pages/1.txt") == page
  })
}

test "--unwrapped needs its FILE" with scenarios {
  with_book(() => {
    result = run_command("book out --unwrapped")
    expect result.exit_code == 2 and result.stderr.contains("--unwrapped")
  })
}

test "--words or --unwrapped given twice is refused, and nothing is written" with scenarios {
  with_pages(["Der Wald-\nweg ist ein Waldweg.\n"], () => {
    write_file("a.txt", "Wald-Weg\n")
    write_file("b.txt", "Lechfeld\n")
    (options, name) = each(
      ("--words a.txt --words b.txt", "--words"),
      ("--words a.txt --words b.txt --unwrapped a.txt", "--words"),
      ("--words=a.txt -w a.txt", "--words"),
      ("--unwrapped a.txt --unwrapped b.txt", "--unwrapped"),
    )

    result = run_command("pages out {options}")
    expect result.exit_code == 2 and result.stderr.contains("{name} was given twice")
    expect outputs() == [none, none, none, none]
    expect read_file("a.txt") == "Wald-Weg\n" and read_file("b.txt") == "Lechfeld\n"
  })
}

// The word list.

test "a word list is used, and isn't taken for a page" with scenarios {
  with_book(() => {
    list = each("words.txt", "book/words.txt", "out/words.txt")
    write_file("book/11.txt", "Forst-\nmeister")
    write_file(list, "\u{feff}Forstmeister\r\n")
    expect run_command("book out --words {list}").exit_code == 0
    expect read_file("out/reading.txt") == "[p. 9] Der Wald [p. 10] am Lech. [p. 11] Forstmeister\n"
  })
}

test "a word list that won't do is refused, and left as it is" with scenarios {
  with_book(() => {
    expect run_command("book out -w none") == failed(2, ["none: no such file or folder"])
    write_file("latin", [0xe4])
    expect run_command("book out -w latin")
      == failed(1, ["word list:1: this isn't plain text in UTF-8"])
    write_file("odd", "Lechfeld\n# Wege\u{2028}Waldweg")
    expect run_command("book out -w odd") == failed(1, [
      "word list:2: use ordinary line ends, not U+2028, U+2029, U+0085 or a vertical tab",
    ])
    name = each("doubts.txt", "trace.csv", "questions.csv", "reading.txt")
    write_file("out/{name}", "Lechfeld")
    expect run_command("book out -w out/{name}")
      == failed(2, ["the word list would be overwritten by {name}"])
    expect read_file("out/{name}") == "Lechfeld"
  })
}

test "the word list or an answer can close up a range" with scenarios {
  page = "Anno MDCC-\nXXXIX standen dort 2-\n3jährige Fichten, 4-\n"
    + "5jährige Tannen und 45jährige Eichen.\n"
  with_pages([page], () => {
    write_file("words.txt", "MDCCXXXIX\n")
    write_file("a.csv", header + `join,1.txt,2,"XXXIX standen dort 2- | 3jährige Fichten, 4-",`)
    expect run_command("pages out --words words.txt --answers a.csv")
      == succeeded("1 page, with 1 doubt and 1 answer used")
    expect read_file("out/reading.txt")
      == "[p. 1] Anno MDCCXXXIX standen dort 23jährige Fichten, 4-5jährige Tannen\n"
        + "und 45jährige Eichen.\n"
  })
}

// The answers.

test "a sheet that's moved and filled in settles its doubts, and isn't a page" with scenarios {
  with_book(() => {
    write_file("book/11.txt", "  [Bote] kam")
    expect run_command("book out") == succeeded("3 pages, with 1 doubt")
    path = each("a.csv", "out/a.csv", "book/answers.txt")
    sheet = (read_file("out/questions.csv") else "").replace("\n\"\",", "\nok,")
    write_file(path, sheet)
    expect run_command("book out --answers {path}")
      == succeeded("3 pages, with 0 doubts and 1 answer used")
    expect read_file(path) == sheet
  })
}

test "two sheets that are saved in different ways agree about a note" with scenarios {
  page = "[note] Aus Nie-\n[more] der-\n[more] Bayern.\nEs kam ein\n[Bote] zur Stadt.\n"
  with_pages([page], () => {
    write_file(
      "a.csv",
      "\u{feff}file;line;text;doubt;answer;by\r\n1.txt;1;Aus Nie- | der- | Bayern.;;JOIN keep;me\r\n",
    )
    write_file(
      "b.csv",
      """
        {header}ok,1.txt,5,[Bote] zur Stadt.,"stray mark: took ""[Bote]"" for text"
        join keep,1.txt,1,Aus Nie- | der- | Bayern.,
        """,
    )

    expect run_command("pages out --answers a.csv --answers b.csv")
      == succeeded("1 page, with 0 doubts and 2 answers used")
    expect (read_file("out/reading.txt") else "").ends_with("[note 1] Aus Nieder-Bayern.\n")
  })
}

const forest_path = "Der Wald-\nweg geht zum Forst-\nhaus am Lech.\n"

test "an answer outlasts a line that's added above it, but not a change to its own" with scenarios {
  with_pages(["[head] Chronik\n{forest_path}"], () => {
    expect answer_with([
      "join,1.txt,1,Der Wald- | weg geht zum Forst-,",
      "join,1.txt,3,weg geht zum Forst- | amt am Lech.,",
    ]) == succeeded("1 page, with 2 doubts and 1 answer used")
    expect read_file("out/reading.txt") == "[p. 1] Der Waldweg geht zum Forst-haus am Lech.\n"
  })
}

test "answers that clash or are too many are unused, and an unknown one is refused" with scenarios {
  with_pages([forest_path], () => {
    first = "1.txt,1,Der Wald- | weg geht zum Forst-,"
    second = "1.txt,2,weg geht zum Forst- | haus am Lech.,"
    expect answer_with(["join,{first}", "jion,{second}"])
      == failed(1, [`a.csv:3: unknown answer "jion"; write join, keep, apart or ok`])
    expect outputs() == [none, none, none, none]
    expect answer_with(["join,{first}", "keep,{first}", "join keep,{second}"])
      == succeeded("1 page, with 5 doubts and 0 answers used")
  })
}

test "no answer closes a gap" with scenarios {
  with_pages(["Der Wald-\n[catch] rand\n", "weg ist lang.\n"], () => {
    expect answer_with([
      "join,1.txt,1,Der Wald- | weg ist lang.,",
      `ok,1.txt,2,rand,"possible missing page: the catchword is ""rand"", `
        + `but the next page starts ""weg"""`,
    ]) == succeeded("2 pages, with 4 doubts and 0 answers used")
  })
}

test "ok accepts a doubt that quotes its word's brackets" with scenarios {
  with_pages(["Der Bauer[n]-\nhof liegt am Lech.\n"], () => {
    expect answer_with([
      `ok,1.txt,1,Der Bauer[n]- | hof liegt am Lech.,"unsettled hyphen: kept ""Bauer[n]-hof"", `
        + `as no word in the book or the word list settles it"`,
    ]) == succeeded("1 page, with 0 doubts and 1 answer used")
  })
}

test "words that are divided after a stand-in are settled, doubted or answered" with scenarios {
  page = "Der Meister und der […]-\nmeister zahlten dem [?]=\nknecht 30.-\n"
    + "für 1½-jährige Fichten und 1½-\njährige Tannen, dazu 4%-\nige Zinsen.\n"
  with_pages([page], () => {
    expect answer_with(["keep,1.txt,2,meister zahlten dem [?]= | knecht 30.-,"])
      == succeeded("1 page, with 2 doubts and 1 answer used")
    expect read_file("out/reading.txt") == """
      [p. 1] Der Meister und der […]-meister zahlten dem [?]=knecht 30.- für
      1½-jährige Fichten und 1½-jährige Tannen, dazu 4%-ige Zinsen.

      """
  })
}

test "the unused answers of each sheet come last in the doubts" with scenarios {
  with_book(() => {
    write_file("book/11.txt", "  [Bote] kam")
    write_file("a.csv", header + "ok,9.txt,1,Der Wald,\n")
    write_file("b.csv", header + "\nok,1.txt,4,am Lech.,\n")
    expect run_command("book out --answers b.csv --answers a.csv")
      == succeeded("3 pages, with 3 doubts and 0 answers used")
    expect read_file("out/doubts.txt") == """
      11.txt:1: stray mark: took "[Bote]" for text
      b.csv:3: unused answer: "ok" for 1.txt:4 fits no doubt that can be accepted
      a.csv:2: unused answer: "ok" for 9.txt:1 fits no doubt that can be accepted

      """
  })
}

test "every sheet with a mistake is named, and nothing is written" with scenarios {
  with_book(() => {
    write_file("a.csv", header + "ok,9.txt,one,Der Wald,\n")
    write_file("b.csv", "answer,file,line,text\n")
    write_file("c.csv", concat([header, [0xe4]]))
    expect run_command("book out --answers a.csv --answers b.csv --answers c.csv") == failed(1, [
      `a.csv:2: the line "one" isn't a number`,
      `b.csv:1: the "doubt" column is missing`,
      "c.csv:2: this isn't CSV in UTF-8",
    ])
    expect run_command("book out --answers none") == failed(2, ["none: no such file or folder"])
    expect outputs() == [none, none, none, none]
  })
}

test "answers that are one of the outputs are refused, and left as they are" with scenarios {
  with_book(() => {
    name = each("doubts.txt", "trace.csv", "questions.csv", "reading.txt")
    write_file("a.csv", header)
    write_file("out/{name}", header + each("", "ok,9.txt,1,Der Wald,\n"))
    before = outputs()
    expect run_command("book out --answers a.csv --answers ./out/{name}")
      == failed(2, ["the answers in ./out/{name} would be overwritten by {name}"])
    expect outputs() == before
  })
}

// Saving OUT's four files.

test "OUT may be written in any way" with scenarios {
  with_book(() => {
    write_file("out/.keep", "")
    out = each("out/", "./out", "out/.", "out/./", "out//", "book/../out")
    expect run_command("book {out}").exit_code == 0
    expect read_file("out/reading.txt") == "[p. 9] Der Wald [p. 10] am Lech.\n"
  })
}

test "a sheet in OUT that may have an answer in it is never overwritten" with scenarios {
  with_book(() => {
    expect run_command("book out").exit_code == 0
    write_file("book/1.txt", "Der Wald-\nweg ist lang.\n")
    (sheet, why) = each(
      (header + "join,1.txt,1,Der Wald- | weg ist lang.,\n", "has answers in it"),
      ("file;line;text;doubt;answer\r\n;;;;\r\n;;;;ask Anna\r\n", "has answers in it"),
      (header + "join,1.txt,1,\"Der Wald-", "can't be read as a sheet"),
      ("Antwort,file,line,text,doubt\njoin,1.txt,1,a,\n", "can't be read as a sheet"),
      ("", "can't be read as a sheet"),
    )

    write_file("out/questions.csv", sheet)
    before = outputs()
    expect run_command("book out")
      == failed(2, ["OUT's questions.csv {why}; move it out of the way"])
    expect outputs() == before
  })
}

test "a sheet in OUT with no answer is replaced, however it was saved" with scenarios {
  with_book(() => {
    write_file("out/questions.csv", "file;line;text;doubt;answer\r\n1.txt;1;a;b; \r\n")
    expect run_command("book out").exit_code == 0
    expect read_file("out/questions.csv") == "\u{feff}{header}"
  })
}

test "a full disk is reported" with scenarios {
  with_book(() => {
    set_disk_fault(:full)
    expect run_command("book out").exit_code == 3
  })
}

test "two runs into one folder don't mix their files" with scenarios {
  with_book(() => {
    write_file("other/1.txt", "Forst-\nmeister")
    check_concurrent("book out", "other out")
  })
}

test "whatever fails, answers that were left in OUT are kept" with scenarios {
  with_book(() => {
    write_file("out/questions.csv", header + "ok,9.txt,1,Der Wald,\n")
    before = outputs()
    expect simulate(() => run_command("book out")).exit_code != 0
    expect outputs() == before
  })
}

test "whatever fails, a reading text has its own three files beside it, and the pages are safe"
    with scenarios {
  with_book(() => {
    write_file("other/1.txt", "Forst-\nmeister")
    expect run_command("book out").exit_code == 0
    new_files = outputs()
    expect run_command("other out").exit_code == 0
    old_files = outputs()

    result = simulate(() => run_command("book out"))
    files = outputs()
    expect files[0] is none or files == old_files or files == new_files
    if result.exit_code == 0 { expect files == new_files }
    expect read_file("book/9.txt") == "Der Wald\n"

    expect run_command("book out").exit_code == 0
    expect outputs() == new_files
  })
}

// The unwrapped copy.

test "the unwrapped copy has a line for each paragraph and note" with scenarios {
  texts: List<Text> = [
    """
      [head] Chronik 1
        Anno 1739 hat ein großer Wind im Stadt-
      [note] Vom Wind-
      [more] bruch.
      wald viel Holz geworfen, und der Windbruch lag im
      [catch] ganzen

      """,
    "ganzen Stadtwald.\n  Der Rat ließ es aufarbeiten.\n",
  ]

  with_pages(texts, () => {
    expect run_command("pages out --unwrapped book.txt") == succeeded("2 pages, with 0 doubts")
    expect read_file("book.txt")
      == "[p. 1] Anno 1739 hat ein großer Wind im Stadtwald [note 1] viel Holz geworfen, "
        + "und der Windbruch lag im [p. 2] ganzen Stadtwald.\n"
        + "[note 1] Vom Windbruch.\nDer Rat ließ es aufarbeiten.\n"
  })
}

test "a note follows the paragraph that it stood beside, in the copy too" with scenarios {
  texts: List<Text> = [
    "Der Wind warf Holz im Stadt-\n[note] Vom Windbruch.\nwald.\n  Der Rat verkaufte den Stadt-\n",
    "[note] Vom Verkauf.\nwald.\n  Der Stadtwald wuchs nach.\n",
  ]

  with_pages(texts, () => {
    expect run_command("pages out --unwrapped book.txt") == succeeded("2 pages, with 0 doubts")
    expect read_file("book.txt") == """
      [p. 1] Der Wind warf Holz im Stadtwald. [note 1]
      [note 1] Vom Windbruch.
      Der Rat verkaufte den Stadtwald. [p. 2] [note 2]
      [note 2] Vom Verkauf.
      Der Stadtwald wuchs nach.

      """
  })
}

test "the copy has the answers' words and the gaps, and can go in a new OUT" with scenarios {
  texts: List<Text> = [
    "Der Wald-\nweg führt zum\n[catch] Lech\n",
    "[head] Tafel\n",
    "Eichen stehen dort.\n",
  ]

  with_pages(texts, () => {
    write_file("a.csv", header + "join,1.txt,1,Der Wald- | weg führt zum,\n")
    expect run_command("pages out --answers a.csv --unwrapped out/book.txt")
      == succeeded("3 pages, with 1 doubt and 1 answer used")
    expect read_file("out/book.txt") == """
      [p. 1] Der Waldweg führt zum
      [possible missing page; catchword: Lech]
      [p. 2]
      [p. 3] Eichen stehen dort.

      """
  })
}

const one_page = "Der Wald-\nweg bleibt.\n"

test "an older copy is replaced wherever it is, and the four files are the same" with scenarios {
  with_pages([one_page], () => {
    expect run_command("pages out").exit_code == 0
    without_copy = outputs()
    file =
      each("print/book.text", "reading.txt", "out/1.txt", "pages/print/1.txt", "pages/book.text")
    write_file(file, "A much longer text\nfrom the run before,\non three lines.\n")
    result = run_command("pages out --unwrapped {file}")
    expect result.exit_code == 0
    expect result.stderr.lines().last() == "pagejoin: joined 1 page, with 1 doubt"
    expect read_file(file) == "[p. 1] Der Wald-weg bleibt.\n"
    expect outputs() == without_copy
  })
}

test "a copy that can't be saved is named, and OUT is made all the same" with scenarios {
  with_pages([one_page], () => {
    write_file("print/cover.txt", "Chronik\n")
    (file, why) = each(
      ("nowhere/book.txt", "no such file or folder"),
      ("print", "it's a folder"),
      ("out", "it's a folder"),
      ("pages/1.txt/book.txt", "it isn't a folder"),
    )

    expect run_command("pages out --unwrapped {file}") == failed(3, ["{file}: {why}"])
    expect read_file("out/reading.txt") == "[p. 1] Der Wald-weg bleibt.\n"
    expect read_file("print/cover.txt") == "Chronik\n"
  })
}

test "a run that exits 1 or 2 leaves the copy as it was" with scenarios {
  with_book(() => {
    write_file("book.txt", "old\n")
    write_file("pages/1.txt", "Der Wald\n[note]\nbleibt stehen.\n")
    expect run_command("pages out --unwrapped book.txt")
      == failed(1, ["1.txt:2: a mark needs its text on the same line"])
    expect run_command("nowhere out --unwrapped book.txt")
      == failed(2, ["nowhere: no such file or folder"])
    write_file("out/questions.csv", header + "ok,9.txt,1,Der Wald,\n")
    expect run_command("book out --unwrapped book.txt")
      == failed(2, ["OUT's questions.csv has answers in it; move it out of the way"])
    expect read_file("book.txt") == "old\n"
  })
}

test "the copy never replaces a page, the word list or the answers" with scenarios {
  with_book(() => {
    write_file("words", "Lechfeld")
    write_file("a.csv", header)
    write_file("b.csv", header)
    (input, what) = each(
      ("book/10.txt", "the page 10.txt"),
      ("words", "the word list"),
      ("b.csv", "the answers in b.csv"),
    )

    before = read_file(input)
    command = "book out -w words --answers a.csv --answers b.csv --unwrapped"
    file = each("", "book/../") + input
    expect run_command("{command} {file}") == failed(2, ["{what} would be overwritten by {file}"])
    expect outputs() == [none, none, none, none]

    // This path leads nowhere until OUT is made.
    expect run_command("{command} out/../{input}")
      == failed(3, ["{what} would be overwritten by out/../{input}"])
    expect read_file(input) == before
  })
}

test "the copy can't go where it would become a page" with scenarios {
  with_book(() => {
    file = each("book/all.txt", "book/../book/11.TXT")
    expect run_command("book out --unwrapped {file}")
      == failed(2, ["the next run would take {file} for a page"])
    expect read_file(file) is none
  })
}

test "the copy can't be one of the four files, whether or not they're there yet" with scenarios {
  with_book(() => {
    if each(false, true) { expect run_command("book out").exit_code == 0 }
    before = outputs()
    name = each("doubts.txt", "trace.csv", "questions.csv", "reading.txt")
    expect run_command("book ./out/ --unwrapped out/{name}")
      == failed(2, ["OUT's {name} would be overwritten by out/{name}"])
    expect outputs() == before
  })
}

test "two runs into one folder leave the copy of its reading text" with scenarios {
  with_book(() => {
    write_file("other/1.txt", "Forst-\nmeister")
    check_concurrent("book out --unwrapped book.txt", "other out --unwrapped book.txt")
  })
}

test "whatever fails, the copy is whole, and is the old one after exit 1 or 2" with scenarios {
  with_book(() => {
    write_file("book.txt", "old\n")
    result = simulate(() => run_command("book out --unwrapped book.txt"))
    is_new = read_file("book.txt") == "[p. 9] Der Wald [p. 10] am Lech.\n"
    expect is_new or read_file("book.txt") == "old\n"
    if result.exit_code == 0 { expect is_new }
    if result.exit_code is 1 | 2 { expect not is_new }
  })
}
