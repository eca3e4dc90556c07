import ./edition
import ./pages { Page }

pub const hyphens: List<Text> = ["-", "=", "¬", "⸗", "\u{ad}", "\u{2010}", "\u{2011}"]

// First parts of a word that have no letter.
pub const lost_pieces: List<Text> = ["[…]", "[...]", "[?]", "…", "..."]
pub const amounts: List<Text> = ["4%", "%", "1½", "½", "¾", "⅓", "2⅞", "¹\u{2044}₁₆", "17[39]", "3"]

// Parses a book whose pages are 1.txt, 2.txt and so on.
pub fn book_of(texts: [Str]) -> List<Page> {
  var book = List<Page>()
  for at, text in texts {
    book.push(pages.parse(at, "{at + 1}.txt", pages.lines_of(text)))
  }

  book
}

pub fn text_of(texts: [Str], words: [Text] = []) -> Text {
  edition.join(book_of(texts), words).reading
}

pub fn doubts_of(texts: [Str], words: [Text] = []) -> List<Text> {
  edition.join(book_of(texts), words).doubts.map(line => copy line.trim_end())
}
