// Fills lines with words.

const width = 72

// Both count from 1, and a column is a character.
pub data Position { line: Int, column: Int }

// `column` is how many characters the last line has.
pub type Sheet { text: Text = "", line: Int = 1, column: Int = 0, indent: Size = 0 }

pub fn Sheet.new() -> Sheet { Sheet {} }

// Leaves a blank line after whatever has been put so far.
pub fn Sheet.start_block(edit self, indent: Size = 0) {
  if @column > 0 {
    @end_line()
    @end_line()
  }

  @indent = indent
}

// Returns where the word starts.
pub fn Sheet.put(edit self, word: Str) -> Position {
  size = word.char_count()
  if @column > 0 and @column + 1 + size > width { @end_line() }
  spaces = if @column == 0 { @indent } else { 1 }
  @text.add(" ".repeat(spaces))
  @text.add(word)
  @column += spaces + size
  Position { line: @line, column: @column - size + 1 }
}

fn Sheet.end_line(edit self) {
  @text.push('\n')
  @line += 1
  @column = 0
}

pub fn Sheet.finish(take self) -> Text {
  if @column > 0 { @text + "\n" } else { @text }
}
