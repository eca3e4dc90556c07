// Takes the filling out of the reading text, for a word processor that fills its own lines.

// Puts each block of lines on one line, with no indent and no empty line after it.
pub fn copy_of(reading: [u8]) -> List<u8> {
  var text = List<u8>(), line_ends = 0  // Those since the last word.
  for byte in reading {
    is_indent = byte == ' ' and (line_ends > 0 or text.is_empty())
    if byte == '\n' {
      line_ends += 1
    } else if not is_indent {
      if line_ends > 0 and not text.is_empty() {
        text.push(if line_ends > 1 { '\n' } else { ' ' })
      }

      text.push(byte)
      line_ends = 0
    }
  }

  if not text.is_empty() { text.push('\n') }
  text
}
