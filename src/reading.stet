// Lays out the reading text, with a marker where each page began.
import unicode
import ./hyphens { Word }
import ./pages { Page }

const width = 72

// Fills lines of up to `width` columns.
type Sheet { text: Text = "", column: Int = 0 }

fn Sheet.put(edit self, word: Str) {
  size = unicode.display_width(word)
  if @column > 0 and @column + 1 + size > width { @end_line() }
  if @column > 0 {
    @text.push(' ')
    @column += 1
  }

  @text.add(word)
  @column += max(size, 1)
}

fn Sheet.end_line(edit self) {
  @text.push('\n')
  @column = 0
}

// Leaves a blank line after whatever has been put so far.
fn Sheet.start_block(edit self) {
  if @column > 0 { @end_line() }
  if not @text.is_empty() { @end_line() }
}

fn marker(page: Page) -> Text { "[p. {page.name()}]" }

pub fn lay_out(book: [Page], paragraphs: [List<Word>]) -> Text {
  var sheet = Sheet {}, pages_begun = 0
  for paragraph in paragraphs {
    sheet.start_block()
    for word in paragraph {
      // A word that's divided between two pages stays whole, before the second page's marker.
      while pages_begun <= word.tokens[0].place.page {
        sheet.put(marker(book[pages_begun]))
        pages_begun += 1
      }

      sheet.put(word.text)
    }
  }

  for page in book[pages_begun..] { sheet.put(marker(page)) }
  if sheet.column > 0 { sheet.end_line() }
  sheet.text
}
