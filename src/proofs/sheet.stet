// Lemmas for the claims in sheet.stet.
part of sheet

proof fn blanks_show_nothing(text: [u8], blanks: [u8], pieces: [Piece]) {
  require shows(text, pieces), is_blank(blanks)
  claim shows(text + blanks, pieces)
}

proof fn shows_one_more(text: [u8], pieces: [Piece], piece: Piece) {
  require shows(text, pieces), text.is_empty() or text[text.size - 1] is ' ' | '\n'
  require piece.position.line == text.count_of('\n') + 1
  require piece.position.column == last_line_width(text) + 1
  claim shows(text + piece.text, pieces + [piece])
}

proof fn word_widens(text: [u8], word: [u8]) {
  require not word.has('\n')
  claim last_line_width(text + word) == last_line_width(text) + word.char_count()
}

proof fn spaces_widen(text: [u8], count: Int) {
  require count >= 0
  claim last_line_width(text + repeated_byte(' ', count)) == last_line_width(text) + count
}
