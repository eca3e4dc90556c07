// Makes all that the command writes from the parsed pages. Nothing here touches a file.
import ./catchwords
import ./doubts { Doubt }
import ./hyphens
import ./pages { Page, Role }
import ./passages
import ./reading { Section }
import ./spelling { Lexicon }

pub data Edition { reading: Text, doubts: List<Text> }

pub fn join(book: [Page], word_list: [Text] = []) -> Edition {
  lexicon = lexicon_of(book, word_list)
  var sections = List<Section>(), found = List<Doubt>()
  for stretch in catchwords.stretches(book) {
    body = book[stretch.start..stretch.end].flat_map(page => page.lines_as(:body))
    paragraphs = passages.paragraphs(body).map(passage => hyphens.mend(passage, lexicon))
    for words in paragraphs { found.append(words.filter_map(word => word.doubt())) }
    if stretch.gap is some(gap) { found.push(gap.doubt()) }
    sections.push(Section { end: stretch.end, paragraphs, gap: stretch.gap })
  }

  Edition { reading: reading.lay_out(book, sections), doubts: doubts.report(book, found) }
}

// Catchwords and lines at the foot are no evidence, since they're often just part of a word.
fn lexicon_of(book: [Page], word_list: [Text]) -> Lexicon {
  var lexicon = Lexicon(word_list)
  for role in [Role.body, Role.heading] {
    hyphens.learn(edit lexicon, passages.tokens_of(book.flat_map(page => page.lines_as(role))))
  }

  lexicon
}
