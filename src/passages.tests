import ./helpers { doubts_of, text_of }

test "a note is marked where it stood, and follows its paragraph" {
  page = "Der Forst-\n[note] Der Wind-\nmeister kam.\n[more] bruch\n\n[note] 1740\nWindbruch Forstmeister"
  expect text_of([page]) == """
    [p. 1] Der Forstmeister [note 1] kam.

        [note 1] Der Windbruch

    [note 2] Windbruch Forstmeister

        [note 2] 1740

    """
}

test "a note at the foot stays with its page, and one at the top with its own" {
  expect text_of(["Ende.\n[note] a", "[note] B\n  Anfang"]) == """
    [p. 1] Ende. [note 1]

        [note 1] a

    [p. 2] [note 2] Anfang

        [note 2] B

    """
}

test "a note is continued on the next page, past a blank one" {
  book: List<Str> = ["a\n[note] Von der", "", "[more] Streu\nb"]
  expect text_of(book) == "[p. 1] a [note 1] [p. 2] [p. 3] b\n\n    [note 1] Von der [p. 3] Streu\n"
  expect doubts_of(book) == []
}

test "the rest of a divided word continues a note without the mark" {
  expect text_of(["[note] Wind-", "[note] bruch 1739"], ["Windbruch"])
    == "[p. 1] [note 1] [p. 2]\n\n    [note 1] Windbruch [p. 2] 1739\n"
  expect doubts_of(["[note] Wind-", "[note] Anno 1739"])
    == [`1.txt:1: unfinished word: nothing continues "Wind-"`]
}

test "a note that only looks continued stays apart, as a doubt" {
  book: List<Str> = ["[note] Von der Streu", "[note] und Weide"]
  expect text_of(book).ends_with("[note 2] und Weide\n")
  expect doubts_of(book)
    == ["2.txt:1: note kept apart: if it continues the previous page's, mark it [more]"]
  expect doubts_of(["[note] Von der Streu.", "[note] und Weide"]) == []
  expect doubts_of(["[note] Von der Streu\n[note] und Weide"]) == []
  expect doubts_of(["[note] Von der Streu", "am Lech", "[note] und Weide"]) == []
}

test "a note isn't continued across a gap or a page of text" {
  between = each("[catch] Holz", "Wald")
  book: List<Str> = ["[note] Wind-", between, "[more] bruch\nam Lech"]
  expect text_of(book, ["Windbruch"]).ends_with("[note 2] bruch\n")
  expect doubts_of(book)
    .has("3.txt:1: note without a start: there's no note for [more] to continue")
}

test "a note beside the rest of a paragraph's last word stays with that paragraph" {
  rest = "[note] Vom Windbruch.\nwald.\n  Der Stadtwald"
  after = "[note 1]\n\n    [note 1] Vom Windbruch.\n\nDer Stadtwald\n"
  expect text_of(["im Stadt-\n{rest}"]) == "[p. 1] im Stadtwald. {after}"
  expect text_of(["im Stadt-", rest]) == "[p. 1] im Stadtwald. [p. 2] {after}"
}

test "with no note beside the rest of that word, its page's marker starts the next paragraph" {
  expect text_of(["im Stadt-", "wald.\n  Der Stadtwald"])
    == "[p. 1] im Stadtwald.\n\n[p. 2] Der Stadtwald\n"
  expect text_of(["im Stadt-\n[note] A", "wald.\n[note] B\n  Der Stadtwald"]) == """
    [p. 1] im Stadtwald. [note 1]

        [note 1] A

    [p. 2] [note 2] Der Stadtwald

        [note 2] B

    """
}
