// The table that leads from each word of the reading text back to its page and line.
import csv
import ./pages { Line, Page, Place, Role }
import ./reading { Placed }
import ./sheet { Position }
import ./text_files { byte_order_mark }

// Something that was typed, and the word that it's now part of, unless it was left out.
data Row { place: Place, typed: Str, role: Role, word: Str = "", position: Position? = none }

const columns: List<Text> = [
  "file", "line", "typed", "role", "word", "reading_line", "reading_column",
]

// Returns CSV with a row for everything that was typed, in the order that it was typed.
pub fn write(book: [Page], words: [Placed]) -> Text {
  claim is_trace(result, book, words)

  var writer = csv.Writer.for_people(',', [:general, :general, :words, :general, :words], :lf)
  writer.write_row(columns)
  all = rows(book, words)
  for at, row in all {
    invariant writer.separator_byte() == ',' and is_table(writer.pending_text(), all[..at], book)

    line = cells(book, row)
    writer.write_row(line)
  }

  byte_order_mark + writer.take_text()
}

fn cells(book: [Page], row: Row) -> List<Text> {
  claim are_cells_of(result, row, book)

  [
    book[row.place.page].file,
    "{row.place.line}",
    row.typed,
    row.role.name,
    row.word,
    row.position.map(position => "{position.line}") else "",
    row.position.map(position => "{position.column}") else "",
  ]
}

fn rows(book: [Page], words: [Placed]) -> List<Row> {
  claim are_rows_of(result, book, words)

  var all = List<Row>()
  for done, placed in words {
    invariant all == words[..done].flat_map(each => word_rows(each))

    for token in placed.word.tokens {
      all.push(Row {
        place: token.place,
        typed: token.text,
        role: placed.role,
        word: placed.word.text,
        position: placed.position,
      })
    }
  }

  spec kept = all
  for done, page in book {
    invariant all == kept + book[..done].flat_map(each => left_out_rows(each.lines))

    spec before = all
    for at, line in page.lines {
      invariant all == before + left_out_rows(page.lines[..at])

      if not line.role.is_left_out { continue }
      all.append(line.words.map(typed => Row { place: line.place, typed, role: line.role }))
    }
  }

  all.sort_by(row => (row.place.page, row.place.line))
  all
}

// The rest of this file defines the terms that the claims use.

// The text has a row for each typed piece of these words, and for each word that's left out of the
// book, sorted by page and line.
pub spec fn is_trace(text: [u8], book: [Page], words: [Placed]) -> Bool {
  any all: List<Row> {
    are_rows_of(all, book, words)
      and text.starts_with(byte_order_mark)
      and is_table(text[byte_order_mark.size..], all, book)
  }
}

spec fn are_rows_of(all: [Row], book: [Page], words: [Placed]) -> Bool {
  is_permutation(
    all,
    words.flat_map(placed => word_rows(placed)) + book.flat_map(page => left_out_rows(page.lines)),
  ) and every at in 1..all.size { all[at - 1].place <= all[at].place }
}

spec fn word_rows(placed: Placed) -> [Row] {
  placed.word.tokens.map(token => Row {
    place: token.place,
    typed: token.text,
    role: placed.role,
    word: placed.word.text,
    position: placed.position,
  })
}

spec fn left_out_rows(lines: [Line]) -> [Row] {
  lines.flat_map(line => {
    if line.role is :body | :note | :more { return [] }
    line.words.map(typed => Row { place: line.place, typed, role: line.role })
  })
}

// The text is the names of the columns, and then a line of CSV for each row.
spec fn is_table(text: [u8], all: [Row], book: [Page]) -> Bool {
  decreases all.size

  last = all.last() else return adds_line(text, [], columns)
  any start in 0..=text.size {
    is_table(text[..start], all[..all.size - 1], book) and any line: List<Text> {
      are_cells_of(line, last, book) and adds_line(text, text[..start], line)
    }
  }
}

spec fn adds_line(text: [u8], before: [u8], line: [Text]) -> Bool {
  any writer: csv.Writer {
    writer.separator_byte() == ',' and csv.appends_row(text, before, line, writer)
  }
}

spec fn are_cells_of(line: [Text], row: Row, book: [Page]) -> Bool {
  [file, line_number, typed, role, word, reading_line, reading_column] = line else return false
  is_at_position = if row.position is some(position) {
    reading_line == signed_decimal(position.line)
      and reading_column == signed_decimal(position.column)
  } else {
    reading_line.is_empty() and reading_column.is_empty()
  }

  book.get(row.place.page)?.file == file
    and line_number == signed_decimal(row.place.line)
    and typed == row.typed
    and role == row.role.name
    and word == row.word
    and is_at_position
}
