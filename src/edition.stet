// Makes all that the command writes from the parsed pages. Nothing here touches a file.
import ./doubts
import ./hyphens
import ./pages { Page }
import ./passages
import ./reading
import ./spelling { Lexicon }

pub data Edition { reading: Text, doubts: List<Text> }

pub fn join(book: [Page], word_list: [Text] = []) -> Edition {
  paragraphs = passages.paragraphs(book.flat_map(page => page.lines_as(:body)))
  var lexicon = Lexicon(word_list)
  for paragraph in paragraphs { hyphens.learn(edit lexicon, paragraph) }
  for page in book {
    hyphens.learn(edit lexicon, passages.tokens_of(page.lines_as(:heading)))
  }

  mended = paragraphs.map(paragraph => hyphens.mend(paragraph, lexicon))
  found = mended.flat_map(words => words.filter_map(word => word.doubt()))
  Edition { reading: reading.lay_out(book, mended), doubts: doubts.report(book, found) }
}
