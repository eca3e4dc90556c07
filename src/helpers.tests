// What the tests of several modules share.
import ./edition
import ./pages { Page }
import ./text_files

pub const hyphen_kinds: List<Text> = ["-", "=", "¬", "⸗", "\u{ad}", "\u{2010}", "\u{2011}"]

// First parts of a word that have no letter.
pub const lost_pieces: List<Text> = ["[…]", "[...]", "[?]", "…", "..."]
pub const amounts: List<Text> = ["4%", "%", "1½", "½", "¾", "⅓", "2⅞", "¹\u{2044}₁₆", "17[39]", "3"]

// The first line of a sheet of answers.
pub const header = "answer,file,line,text,doubt\n"

// Turns a generated number into one of the choices.
pub fn choose<T: Copy>(choices: [T], pick: Int) -> T { choices[pick % choices.size] }

// Parses a book whose pages are 1.txt, 2.txt and so on.
pub fn book_of(texts: [Str]) -> List<Page> {
  var book = List<Page>()
  for at, text in texts {
    book.push(pages.parse(at, "{at + 1}.txt", text_files.lines_of(text)))
  }

  book
}

pub fn text_of(texts: [Str], words: [Text] = []) -> Text {
  edition.join(book_of(texts), words).reading
}

pub fn doubts_of(texts: [Str], words: [Text] = []) -> List<Text> {
  edition.join(book_of(texts), words).doubts.map(line => copy line.trim_end())
}

// The kind of a line of doubts.txt, such as "stray mark".
pub fn kind_of(doubt: Str) -> Text { doubt.split_text(": ")[1] }

// That with its file and line, such as "1.txt:2 stray mark".
pub fn place_and_kind(doubt: Str) -> Text { "{doubt.cut_text(": ").0} {kind_of(doubt)}" }

// Mends a page of a book whose next page is `elsewhere`. Returns its text, and the kinds of doubt.
pub fn mended(page: Str, elsewhere: Str, words: [Text] = []) -> (Text, Text) {
  book = [page, "  {elsewhere}"[..]]
  text = text_of(book, words)
  kinds = doubts_of(book, words).map(doubt => kind_of(doubt))
  (copy text.cut_text("[p. 2]").0.trim_prefix("[p. 1]").trim(), kinds.join(", "))
}

pub const odd_line_ends: List<Text> = ["\u{2028}", "\u{2029}", "\u{85}", "\u{b}"]

pub fn all_spaces() -> List<Text> {
  var spaces = List<Text>()
  for point in 0..0x10000 {
    if Char.of(u32(point)) is some(c) and c.is_space() { spaces.push(Text.from_chars([c])) }
  }

  spaces
}
