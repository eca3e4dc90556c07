// The table that leads from each word of the reading text back to its page and line.
import csv
import ./pages { Page, Place, Role }
import ./reading { Placed }
import ./sheet { Position }

// Something that was typed, and the word that it's now part of, unless it was left out.
data Row { place: Place, typed: Str, role: Role, word: Str = "", position: Position? = none }

const columns: List<Text> = [
  "file", "line", "typed", "role", "word", "reading_line", "reading_column",
]

// Returns CSV with a row for everything that was typed, in the order that it was typed.
pub fn write(book: [Page], words: [Placed]) -> Text {
  // Without the byte order mark, Excel garbles umlauts.
  var table = "\u{feff}"
  var writer = csv.Writer.for_people(',', [:general, :general, :words, :general, :words], :lf)
  writer.write_row(columns)
  for row in rows(book, words) {
    writer.write_row([
      book[row.place.page].file,
      "{row.place.line}",
      row.typed,
      row.role.name,
      row.word,
      row.position.map(position => "{position.line}") else "",
      row.position.map(position => "{position.column}") else "",
    ])
  }

  table + writer.take_text()
}

fn rows(book: [Page], words: [Placed]) -> List<Row> {
  var all = List<Row>()
  for placed in words {
    for token in placed.word.tokens {
      all.push(Row {
        place: token.place,
        typed: token.text,
        role: placed.role,
        word: placed.word.text,
        position: placed.position,
      })
    }
  }

  for page in book {
    for line in page.lines {
      if not line.role.is_left_out { continue }
      for typed in line.words { all.push(Row { place: line.place, typed, role: line.role }) }
    }
  }

  all.sort_by(row => (row.place.page, row.place.line))
  all
}
