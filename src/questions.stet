// The spreadsheet in which the doubts are answered.
import csv
import ./doubts { Doubt }
import ./pages { Page, Place }
import ./trace_table

const columns: List<Text> = ["answer", "file", "line", "text", "doubt"]

// Returns CSV with a row for each doubt that can be answered, in the order of the list of doubts.
pub fn write(book: [Page], found: [Doubt]) -> Text {
  var writer = csv.Writer.for_people(',', [:general, :general, :general, :words, :words], :lf)
  writer.write_row(columns)
  for doubt in doubts.in_order(found) {
    if not doubt.can_be_answered() { continue }
    writer.write_row([
      "",
      book[doubt.place.page].file,
      "{doubt.place.line}",
      text_at(book, doubt.place, doubt.later_parts),
      doubts.message(doubt.question),
    ])
  }

  trace_table.byte_order_mark + writer.take_text()
}

// What a row's `text` is, for a line or for the lines of a divided word.
fn text_at(book: [Page], start: Place, later_parts: [Place]) -> Text {
  var text = book[start.page].typed_on(start.line)
  for place in later_parts { text.add(" | {book[place.page].typed_on(place.line)}") }
  text
}
