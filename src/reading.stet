// Lays out the reading text, with a marker where each page began.
import unicode
import ./catchwords { Gap }
import ./hyphens { Word }
import ./pages { Page }

const width = 72

// Fills lines of up to `width` columns.
type Sheet { text: Text = "", column: Int = 0, pages_begun: Size = 0 }

fn Sheet.put(edit self, word: Str) {
  size = unicode.display_width(word)
  if @column > 0 and @column + 1 + size > width { @end_line() }
  if @column > 0 {
    @text.push(' ')
    @column += 1
  }

  @text.add(word)
  @column += max(size, 1)
}

fn Sheet.end_line(edit self) {
  @text.push('\n')
  @column = 0
}

// Leaves a blank line after whatever has been put so far.
fn Sheet.start_block(edit self) {
  if @column > 0 { @end_line() }
  if not @text.is_empty() { @end_line() }
}

// Puts a marker for each of these pages that doesn't have one yet.
fn Sheet.begin_pages(edit self, pages: [Page]) {
  for page in pages[@pages_begun..] { @put("[p. {page.name()}]") }
  @pages_begun = pages.size
}

// A stretch of pages once its words are mended. `end` is the position of the page after it.
pub data Section { end: Size, paragraphs: List<List<Word>>, gap: Gap? }

pub fn lay_out(book: [Page], sections: [Section]) -> Text {
  var sheet = Sheet {}
  for section in sections {
    if section.paragraphs.is_empty() { sheet.start_block() }
    for paragraph in section.paragraphs {
      sheet.start_block()
      for word in paragraph {
        // A word that's divided between two pages stays whole, before the second page's marker.
        sheet.begin_pages(book[..word.tokens[0].place.page + 1])
        sheet.put(word.text)
      }
    }

    sheet.begin_pages(book[..section.end])
    if section.gap is some(gap) {
      sheet.start_block()
      sheet.put("[possible missing page; catchword: {gap.catchword.text()}]")
    }
  }

  if sheet.column > 0 { sheet.end_line() }
  sheet.text
}
