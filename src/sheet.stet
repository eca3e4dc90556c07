// Fills lines with words.

part proofs/sheet

const width = 72

// Both count from 1, and a column is a character.
pub data Position { line: Int, column: Int }

// A word or a marker, and where it starts.
pub data Piece { text: Text, position: Position }

// `column` is how many characters the last line has.
pub type Sheet {
  text: Text = "",
  line: Int = 1,
  column: Int = 0,
  indent: Size = 0,
  pub readonly pieces: ProofOnly<List<Piece>> = proof_only([]),
}
  claim shows(@text, @pieces)
  claim @line == @text.bytes.count_of('\n') + 1 and @column == last_line_width(@text)
  claim @column > 0 or (@column == 0 and (@text.is_empty() or @text.ends_with("\n")))

pub fn Sheet.new() -> Sheet {
  claim result.pieces.is_empty()

  Sheet {}
}

// Leaves a blank line after whatever has been put so far.
pub fn Sheet.start_block(edit self, indent: Size = 0) {
  claim @pieces == old @pieces

  if @column > 0 {
    @end_line()
    @end_line()
  }

  @indent = indent
}

// Returns where the word starts. A line break inside it would put every later position out.
pub fn Sheet.put(edit self, word: Str) -> Position {
  require not word.has('\n')
  claim @pieces == old @pieces + [Piece { text: word, position: result }]

  size = word.char_count()
  if @column > 0 and @column + 1 + size > width { @end_line() }
  spaces = if @column == 0 { @indent } else { 1 }
  spec before = @text
  @text.add(" ".repeat(spaces))
  spec spaced = @text
  prove spaced == before + repeated_byte(' ', spaces)
  proof blanks_show_nothing(before, repeated_byte(' ', spaces), @pieces)
  proof spaces_widen(before, spaces)
  @text.add(word)
  proof word_widens(spaced, word)
  @column += spaces + size
  position = Position { line: @line, column: @column - size + 1 }
  proof shows_one_more(spaced, @pieces, Piece { text: word, position })
  @pieces = proof_only(@pieces + [Piece { text: word, position }])
  position
}

fn Sheet.end_line(edit self) {
  claim @pieces == old @pieces and @column == 0

  @text.push('\n')
  @line += 1
  @column = 0
}

pub fn Sheet.finish(take self) -> Text {
  claim shows(result, old @pieces)

  if @column > 0 { @text + "\n" } else { @text }
}

// The rest of this file defines the terms that the claims use.

// The text is just these pieces, in order and each at its position, with blanks between them.
pub spec fn shows(text: [u8], pieces: [Piece]) -> Bool {
  decreases pieces.size

  last = pieces.last() else return is_blank(text)
  any start in 0..=text.size {
    shows(text[..start], pieces[..pieces.size - 1]) and is_last_piece(text, last, start)
  }
}

spec fn is_last_piece(text: [u8], piece: Piece, start: Int) -> Bool {
  appears_at(text, piece.text, start)
    and (start == 0 or text[start - 1] is ' ' | '\n')
    and is_blank(text[start + piece.text.size..])
    and piece.position.line == text[..start].count_of('\n') + 1
    and piece.position.column == last_line_width(text[..start]) + 1
}

spec fn is_blank(text: [u8]) -> Bool {
  every byte in text { byte is ' ' | '\n' }
}

spec fn last_line_width(text: [u8]) -> Int {
  last = text.last() else return 0
  if last == '\n' { return 0 }
  continues_char = (last & 0xc0) == 0x80
  last_line_width(text[..text.size - 1]) + Int(not continues_char)
}
