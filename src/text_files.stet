// What's common to the text files that are read and written, whatever they hold.
import unicode
import ./mistakes { Mistake }

// A CSV file has to start with this, or Excel garbles its umlauts.
pub const byte_order_mark = "\u{feff}"

// Splits a file into lines, whichever system's line ends it has.
pub fn lines_of(bytes: [u8]) -> List<Text> {
  var lines = List<Text>()
  for raw in bytes.replace("\r\n", "\n").replace("\r", "\n").split('\n') {
    mistake = Mistake { line: lines.size + 1, problem: :not_text }
    text = raw.utf8() else fail mistake

    // UTF-16 can pass for UTF-8, but is full of zero bytes.
    if text.has_controls() and unicode.words(text).any(word => word.has_controls()) { fail mistake }
    lines.push(text.trim_prefix(byte_order_mark))
  }

  lines
}

// Some editors end a line at these and others don't, so no line number would be right in them all.
pub fn has_odd_line_end(text: Str) -> Bool {
  text.char_list().any(c => c is '\u{2028}' | '\u{2029}' | '\u{85}' | '\u{b}')
}
