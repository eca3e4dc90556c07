// The spreadsheet in which the doubts are answered.
import csv
import unicode
import ./doubts { Doubt }
import ./mistakes { Mistake }
import ./pages { Page, Place }
import ./text_files { byte_order_mark }

const columns: List<Text> = ["answer", "file", "line", "text", "doubt"]

// A row that has an answer in it. `at` is its own line in the sheet, and the rest are its cells.
pub data Row { at: Int, answer: Text, file: Text, line: Text, text: Text, doubt: Text }

// Returns CSV with a row for each doubt that can be answered, in the order of the list of doubts.
pub fn write(book: [Page], found: [Doubt]) -> Text {
  var writer = csv.Writer.for_people(',', [:general, :general, :general, :words, :words], :lf)
  writer.write_row(columns)
  for doubt in doubts.in_order(found) {
    if not doubt.can_be_answered() { continue }
    writer.write_row([
      "",
      book[doubt.place.page].file,
      "{doubt.place.line}",
      text_at(book, doubt.place, doubt.later_parts),
      doubts.message(doubt.question),
    ])
  }

  byte_order_mark + writer.take_text()
}

// What a row's `text` is, for a line or for the lines of a divided word.
pub fn text_at(book: [Page], start: Place, later_parts: [Place]) -> Text {
  var text = book[start.page].typed_on(start.line)
  for place in later_parts { text.add(" | {book[place.page].typed_on(place.line)}") }
  text
}

// Reads a sheet as a spreadsheet may have saved it, and returns the rows that have an answer.
pub fn answered_rows(bytes: [u8]) -> List<Row> {
  text = bytes.utf8() else {
    index = bytes.split('\n').list().find_where(line => line.utf8() is none)
      else panic("a line break is never inside a character")
    fail Mistake { line: index + 1, problem: :sheet_not_utf8 }
  }

  separator: csv.Separator = if known_names(text, ';') > known_names(text, ',') { ';' } else { ',' }
  read_rows(text, separator) catch csv.ParseError(e) {
    fail Mistake { line: e.line, problem: :not_csv("{e.kind.message()}") }
  }
}

// How many of the columns the header names, if it has this separator.
fn known_names(text: Str, separator: csv.Separator) -> Int {
  var reader = csv.reader(text, separator)
  _ = reader.next() catch csv.ParseError(_) { return 0 }
  columns.count(name => reader.row.has(name))
}

// The library's named reader would refuse two extra columns with one name.
fn read_rows(text: Str, separator: csv.Separator) -> List<Row> {
  var reader = csv.reader(text, separator), rows = List<Row>()
  header: List<Text> = if reader.next() { reader.row } else { [] }
  positions = columns.map(name => position_in(header, name, reader.line))
  while reader.next() {
    if reader.row.all(cell => unicode.trim(cell).is_empty()) { continue }
    if reader.row.size != header.size {
      fail csv.ParseError { line: reader.line, kind: :wrong_cell_count }
    }

    [answer, file, line, typed, doubt] =
      positions.map(at => csv.unescape_formula(reader.row[at])) else panic("there are five columns")
    if not unicode.trim(answer).is_empty() {
      rows.push(Row { at: reader.line, answer, file, line, text: typed, doubt })
    }
  }

  rows
}

fn position_in(header: [Text], name: Str, line: Int) -> Int {
  if header.count(each => each == name) > 1 {
    fail Mistake { line, problem: :repeated_column(name) }
  }

  header.find_where(each => each == name) else fail Mistake { line, problem: :missing_column(name) }
}
