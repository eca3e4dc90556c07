import ./edition
import ./helpers { text_of }
import ./pages
import ./random_books { random_runs }

fn unwrap(reading: Str) -> Text { copy_of(reading).into_text() else panic("not UTF-8") }

test "a paragraph or a note is one line, however long" {
  (body, note) = ("Wälder ".repeat(40), "Bäume ".repeat(40))
  expect unwrap(text_of(["[note] {note}\n{body}\n  Das Ende."]))
    == "[p. 1] [note 1] {body.trim()}\n[note 1] {note.trim()}\nDas Ende.\n"
}

test "a gap has its own line, and so has a page's marker that stands alone" {
  expect unwrap(text_of(["zum\n[catch] Lech", "[head] Tafel", "", "Eichen"]))
    == "[p. 1] zum\n[possible missing page; catchword: Lech]\n[p. 2]\n[p. 3]\n[p. 4] Eichen\n"
  expect unwrap(text_of([""])) == "[p. 1]\n"
}

test "a hyphen that ends a line of the reading text keeps its space" {
  long = "a".repeat(58)
  reading = text_of(["{long} Forst-\nund Jagdamt"])
  expect reading == "[p. 1] {long} Forst-\nund Jagdamt\n"
  expect unwrap(reading) == "[p. 1] {long} Forst- und Jagdamt\n"
}

test "a marker is copied as it is, whatever spaces its page's name has" {
  name = each("Blatt  1", " 1 ", "1\ta", "1\u{a0}a")
  reading = edition.join([pages.parse(0, "{name}.txt", ["Wald"])]).reading
  expect unwrap(reading) == "[p. {name}] Wald\n"
}

test "each block of a random book's reading text is a line with just its words" (seed: u32) {
  for run in random_runs(seed) {
    blocks = run.output.reading.split_text("\n\n").filter(block => not block.is_blank())
    expect unwrap(run.output.reading)
      == blocks.map(block => block.words().list().join(" ") + "\n").join("")
  }
}
