// Fills lines with words.
import unicode

const width = 72

pub type Sheet { text: Text = "", column: Int = 0, indent: Size = 0 }

pub fn Sheet.new() -> Sheet { Sheet {} }

// Leaves a blank line after whatever has been put so far.
pub fn Sheet.start_block(edit self, indent: Size = 0) {
  if @column > 0 {
    @end_line()
    @end_line()
  }

  @indent = indent
}

pub fn Sheet.put(edit self, word: Str) {
  size = max(unicode.display_width(word), 1)
  if @column > 0 and @column + 1 + size > width { @end_line() }
  spaces = if @column == 0 { @indent } else { 1 }
  @text.add(" ".repeat(spaces))
  @text.add(word)
  @column += spaces + size
}

fn Sheet.end_line(edit self) {
  @text.push('\n')
  @column = 0
}

pub fn Sheet.finish(take self) -> Text {
  if @column > 0 { @text + "\n" } else { @text }
}
