// Makes random books, joins them, and reads back the trace.
import csv
import random { Rng }
import ./answers { Answer }
import ./edition { Edition }
import ./helpers { book_of, hyphen_kinds }

// With so few words, parts often join into a word that's elsewhere. The first three are the parts.
const vocabulary: List<Text> = [
  "wald", "weg", "häusl", "waldweg", "wald-weg", "weghäusl", "waldweghäusl", "wald-weghäusl", "und",
  "ende.", "acker", "wald-", "§",
  // These come up more often, so that books have both spellings of a word, or one with ck.
  "waldweg", "wald-weg", "acker",
]

const line_ends: List<Text> = ["wald-", "wald-", "wald-", "wald-", "weg-", "weg-", "ak-"]

const line_starts: List<Text> = [
  "", "", "", "", "", "", "  ", "\n", "[note] ", "[more] ", "[head] ", "[foot] ",
]

fn pick(edit rng: Rng, choices: [Text]) -> Text { choices[rng.below(choices.size)] }

fn random_word(edit rng: Rng) -> Text {
  pick(edit rng, vocabulary[..if rng.below(2) == 0 { 3 } else { vocabulary.size }])
}

// Writes a word in one of the ways that a volunteer might.
fn restyled(edit rng: Rng, word: Str) -> Text {
  cased: Text = match rng.below(8) {
    0 => word.replace("w", "W").replace("h", "H")
    1 => word.upper_ascii().replace("ä", "Ä")
    else => word
  }

  cased
    .replace("-", pick(edit rng, hyphen_kinds))
    .replace("s", pick(edit rng, ["s", "ſ"]))
    .replace("ä", pick(edit rng, ["ä", "a\u{308}"]))
}

fn as_typed(edit rng: Rng, word: Str) -> Text {
  if word == "§" { return word }
  before = if rng.below(10) == 0 { "„" } else { "" }
  after = if rng.below(6) == 0 and not word.ends_with("-") { "," } else { "" }
  "{before}{restyled(edit rng, word)}{after}"
}

data Line { start: Text, words: List<Text> }

// `last` is the word before, so that the line can start with the rest of it.
fn random_line(edit rng: Rng, last: Str) -> Line {
  var words = List<Text>()
  if last == "ak-" { words.push("ker") }
  if last.ends_with("d-") and rng.below(3) == 0 { words.push("weg") }
  for _ in 0..rng.below(3) { words.push(random_word(edit rng)) }
  if words.is_empty() or rng.below(2) == 0 { words.push(pick(edit rng, line_ends)) }
  Line { start: pick(edit rng, line_starts), words }
}

// Usually the first words of the next page, of which one may have lost its start or its end.
fn random_catchword(edit rng: Rng, next_body: [Text]) -> List<Text> {
  if next_body.is_empty() or rng.below(4) == 0 { return [pick(edit rng, vocabulary[..3])] }
  var words = copy next_body.first_items(1 + rng.below(3))
  at = rng.below(words.size)
  letters = words[at].replace("-", "").replace(".", "").char_list()
  if letters.size == 1 or rng.below(3) == 0 { return words }
  cut = 1 + rng.below(letters.size - 1)
  part = Text.from_chars(if rng.below(3) == 0 { letters[cut..] } else { letters[..cut] })
  words[at] = if rng.below(3) == 0 { part } else { part + "-" }
  words
}

// The words of some lines, with those that are divided put together again.
fn undivided(lines: [Line]) -> List<Text> {
  text = lines.map(line => line.words.join(" ") + "\n").join("").replace("-\n", "")
  text.words().map(word => copy word)
}

// The pages are made from the last to the first, since a catchword depends on the next page.
fn random_pages(edit rng: Rng) -> List<Text> {
  var pages = List<Text>(), next_body = List<Text>()
  for _ in 0..1 + rng.below(5) {
    var lines = List<Line>()
    for _ in 0..rng.below(7) {
      lines.push(random_line(edit rng, lines.last()?.words.last() else ""))
    }

    body = lines.filter(line => not line.start.has('['))
    if rng.below(2) == 0 {
      lines.push(Line { start: "[catch] ", words: random_catchword(edit rng, next_body) })
    }

    if not body.is_empty() {
      next_body = if rng.below(2) == 0 {
        undivided(body)
      } else {
        body.flat_map(line => line.words)
      }
    }

    var page = ""
    for line in lines {
      page.add("{line.start}{line.words.map(word => as_typed(edit rng, word)).join(" ")}\n")
    }

    pages.insert(0, page)
  }

  pages
}

// A row of the trace. `position` is (0, 0) for what was left out. `shown` isn't from the trace:
// it's `typed`, with a plain hyphen for a soft one that divides it at the end of its line.
pub data Row {
  page: Int,
  line: Int,
  typed: Text,
  shown: Text,
  role: Text,
  word: Text,
  position: (Int, Int),
}

pub data Run { pages: List<Text>, word_list: List<Text>, output: Edition, rows: List<Row> }

pub fn number(text: Str) -> Int { text.to_int() else panic("not a number") }

fn random_run(edit rng: Rng) -> Run {
  pages = random_pages(edit rng)
  var word_list = List<Text>()
  for _ in 0..rng.below(3) {
    word = pick(edit rng, vocabulary)
    word_list.push(restyled(edit rng, word))
  }

  run_of(pages, word_list)
}

pub fn run_of(pages: [Text], word_list: [Text], given: [Answer] = []) -> Run {
  output = edition.join(book_of(pages.map(page => page[..])), word_list, given)
  var rows = csv.rows(output.trace, ',')[1..].map(cells => Row {
    page: number(cells[0].trim_suffix(".txt")),
    line: number(cells[1]),
    typed: cells[2],
    shown: cells[2],
    role: cells[3],
    word: cells[4],
    position: if cells[5].is_empty() { (0, 0) } else { (number(cells[5]), number(cells[6])) },
  })

  for at in 0..rows.size {
    ends_line =
      rows.get(at + 1).map(next => (next.page, next.line)) != (rows[at].page, rows[at].line)
    stem = rows[at].typed.strip_suffix("\u{ad}") else continue
    if ends_line and stem.trim_prefix("„") != "§" { rows[at].shown = stem + "-" }
  }

  Run { pages, word_list, output, rows }
}

pub fn random_runs(seed: u32, count: Size = 8) -> List<Run> {
  var rng = random.new(seed)
  List.filled_by(count, _ => random_run(edit rng))
}

test "the random books raise every kind of doubt that the rules are about" {
  doubts = random_runs(1, 500).flat_map(run => run.output.doubts)
  kinds = [
    "possible missing page",
    "unmarked catchword",
    "unsettled hyphen",
    "disputed hyphen",
    "changed letter",
    "unfinished word",
    "note without a start",
  ]

  for kind in kinds { expect doubts.count(doubt => doubt.contains(kind)) >= 5 }
}
