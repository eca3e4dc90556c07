// Makes all that the command writes from the parsed pages. Nothing here touches a file.
import ./pages { Page }
import ./passages
import ./reading

pub data Edition { reading: Text }

pub fn join(book: [Page]) -> Edition {
  paragraphs = passages.paragraphs(book.flat_map(page => page.lines))
  Edition { reading: reading.lay_out(book, paragraphs) }
}
