// Checks the rules of NOTES.md on random books. It looks only at what was typed and at the three
// outputs, and shares no code with the program.
import csv
import random
import ./edition { Edition }
import ./helpers { book_of }

// With so few words, parts often join into a word that's elsewhere, and catchwords often match.
const vocabulary: List<Text> = [
  "wald", "weg", "bau", "waldweg", "wald-weg", "wegbau", "waldwegbau", "wald-wegbau", "und",
  "ende.",
]

const line_ends: List<Text> = ["wald-", "wald-", "weg-"]

const line_starts: List<Text> = [
  "", "", "", "", "", "", "  ", "\n", "[note] ", "[more] ", "[head] ",
]

fn pick(edit rng: random.Rng, choices: [Text]) -> Text { choices[rng.below(choices.size)] }

fn random_page(edit rng: random.Rng) -> Text {
  var page = ""
  for _ in 0..rng.below(7) {
    var words = List<Text>()
    for _ in 0..rng.below(3) {
      words.push(pick(edit rng, vocabulary[..pick_size(edit rng)]))
    }

    if words.is_empty() or rng.below(2) == 0 { words.push(pick(edit rng, line_ends)) }
    page.add("{pick(edit rng, line_starts)}{words.join(" ")}\n")
  }

  if rng.below(2) == 0 { page.add("[catch] {pick(edit rng, vocabulary[..3])}\n") }
  page
}

// Favors the first three words, which are the parts of the others.
fn pick_size(edit rng: random.Rng) -> Int {
  if rng.below(2) == 0 { 3 } else { vocabulary.size }
}

// A row of the trace. `position` is (0, 0) for what was left out.
data Row { page: Int, line: Int, typed: Text, role: Text, word: Text, position: (Int, Int) }

data Run { pages: List<Text>, word_list: List<Text>, output: Edition, rows: List<Row> }

fn number(text: Str) -> Int { text.to_int() else panic("not a number") }

fn random_run(seed: u32) -> Run {
  var rng = random.new(seed), pages = List<Text>(), word_list = List<Text>()
  for _ in 0..1 + rng.below(5) { pages.push(random_page(edit rng)) }
  for _ in 0..rng.below(2) { word_list.push(pick(edit rng, vocabulary)) }
  output = edition.join(book_of(pages.map(page => page[..])), word_list)
  rows = csv.rows(output.trace, ',')[1..].map(cells => Row {
    page: number(cells[0].trim_suffix(".txt")),
    line: number(cells[1]),
    typed: cells[2],
    role: cells[3],
    word: cells[4],
    position: if cells[5].is_empty() { (0, 0) } else { (number(cells[5]), number(cells[6])) },
  })

  Run { pages, word_list, output, rows }
}

// The rows that make up each word of the reading text, in that text's order.
fn Run.words(self) -> List<List<Row>> {
  kept = @rows.filter(row => row.position != (0, 0)).sorted_by(row => row.position)
  kept.chunks_by(row => row.position).map(rows => copy rows)
}

fn Run.has_doubt(self, row: Row, kind: Str) -> Bool {
  @output.doubts.any(doubt => doubt.starts_with("{row.page}.txt:{row.line}: {kind}"))
}

// Whether the word list has a word, or the book has it where it can't be part of a divided one.
fn Run.knows(self, word: Str) -> Bool {
  for role in ["body", "note", "heading"] {
    typed = @rows.filter(row => row.role == role).map(row => row.typed)
    for at, text in typed {
      is_part = text.ends_with("-") or (at > 0 and typed[at - 1].ends_with("-"))
      if text == word and not is_part { return true }
    }
  }

  @word_list.has(word)
}

test "the trace has all that was typed, and only headings and catchwords are left out" (seed: u32) {
  run = random_run(seed)
  var typed = List<(Int, Int, Text)>()
  for page, text in run.pages {
    for line, content in text.lines() {
      for word in content.words() {
        if not word.starts_with("[") { typed.push((page + 1, line + 1, copy word)) }
      }
    }
  }

  expect run.rows.map(row => (row.page, row.line, row.typed)) == typed
  for row in run.rows {
    line = run.pages[row.page - 1].lines()[row.line - 1]
    is_marked = line.starts_with("[head]") or line.starts_with("[catch]")
    expect (row.position == (0, 0)) == (is_marked or run.has_doubt(row, "unmarked catchword"))
    expect (row.role == "note") == (line.starts_with("[note]") or line.starts_with("[more]"))
  }
}

test "the reading text has those words in order, each after its page's marker" (seed: u32) {
  run = random_run(seed)
  lines = run.output.reading.lines()
  words = run.words()
  for rows in words {
    (line, column) = rows[0].position
    expect lines[line - 1][column - 1..].words().first() == rows[0].word
    expect rows[0].word.replace("-", "") == rows.map(row => row.typed).join("").replace("-", "")
    if rows[0].role == "body" {
      before = lines[..line - 1].filter(text => not text.starts_with(" ")).join(" ")
      expect (before + lines[line - 1][..column - 1]).count("[p. ") == rows[0].page
    }
  }

  unmarked = run.output.reading.split('[').map(part => part.cut_last(']').1 else part).join(" ")
  expect unmarked.words().map(word => copy word) == words.map(rows => rows[0].word)
  for role in ["body", "note"] {
    expect run.rows.filter(row => row.role == role).map(row => row.position).is_sorted()
  }

  body = lines.filter(text => not text.starts_with(" ")).join(" ")
  expect body.split_text("[p. ")[1..].map(rest => number(rest.cut(']').0))
    == List.filled_by(run.pages.size, at => at + 1)
}

test "a hyphen goes only for a known spelling, and one that isn't settled is a doubt" (seed: u32) {
  run = random_run(seed)
  for rows in run.words().filter(rows => rows.size > 1) {
    word = rows[0].word
    as_typed = rows.map(row => row.typed).join("")
    if word != as_typed { expect run.knows(word) }
    if not run.knows(word) { expect run.has_doubt(rows[0], "un") }
  }
}

test "a word in two parts takes the one spelling that's listed or in the book" (seed: u32) {
  run = random_run(seed)
  for rows in run.words() {
    [first, second] = rows else continue
    if second.typed.ends_with("-") { continue }
    spellings: List<Text> = [
      first.typed + second.typed,
      first.typed.trim_suffix("-") + second.typed,
    ]
    listed = spellings.filter(word => run.word_list.has(word))
    known = spellings.filter(word => run.knows(word))
    if listed is [only] { expect first.word == only }
    if known is [only] { expect first.word == only }
  }
}

test "a catchword is reported just when it doesn't match, and no word crosses that gap" (
  seed: u32,
) {
  run = random_run(seed)
  for catchword in run.rows.filter(row => row.role == "catchword") {
    next = run.rows.first_where(row => row.page > catchword.page and row.role == "body")
    found = (next?.typed else "").replace("-", "").replace(".", "")
    expected = catchword.typed.replace("-", "").replace(".", "")
    is_match = found == expected or (catchword.typed.ends_with("-") and found.starts_with(expected))
    expect run.has_doubt(catchword, "possible missing page") == not is_match
    if is_match { continue }
    for rows in run.words() {
      expect not (rows[0].page <= catchword.page < rows[rows.size - 1].page)
    }
  }
}
