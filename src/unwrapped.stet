// Takes the filling out of the reading text, for a word processor that fills its own lines.

// Puts each block of lines on one line, with no indent and no empty line after it.
pub fn copy_of(reading: [u8]) -> List<u8> {
  // It has every word and marker, once and in order, and nothing else.
  claim words_in(result) == words_in(reading)

  // There are no empty lines or indents, and the last line is ended too.
  claim has_plain_lines(result) and (result.is_empty() or result.last() == '\n')

  var text = List<u8>(), line_ends = 0  // Those since the last word.
  for at, byte in reading {
    invariant ends_in_word(reading[..at]) == (line_ends == 0 and ends_in_word(text))

    is_indent = byte == ' ' and (line_ends > 0 or text.is_empty())
    if byte == '\n' {
      line_ends += 1
    } else if not is_indent {
      if line_ends > 0 and not text.is_empty() {
        text.push(if line_ends > 1 { '\n' } else { ' ' })
      }

      text.push(byte)
      line_ends = 0
    }
  }

  if not text.is_empty() { text.push('\n') }
  text
}

// The rest of this file defines the terms that the claims use.

// What stands between the spaces and line ends.
pub spec fn words_in(text: [u8]) -> [[u8]] {
  last = text.last() else return []
  before = text[..text.size - 1]
  words = words_in(before)
  if last is ' ' | '\n' { return words }
  if ends_in_word(before) and words.last() is some(word) {
    words[..words.size - 1] + [word + [last]]
  } else {
    words + [[last]]
  }
}

spec fn ends_in_word(text: [u8]) -> Bool { text.last() is some(last) and last is not ' ' | '\n' }

// Every line starts with a word.
spec fn has_plain_lines(text: [u8]) -> Bool {
  every at, byte in text {
    if at == 0 or text[at - 1] == '\n' { byte is not ' ' | '\n' }
  }
}
