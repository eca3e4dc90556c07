// Lays out the reading text, with a marker where each page began and where each note stood.
import ./catchwords { Gap }
import ./hyphens { Word }
import ./pages { Page, Place, Role }
import ./sheet { Position, Sheet }

// A stretch of pages once its words are mended. `end` is the position of the page after it.
pub data Section { end: Size, paragraphs: List<List<Word>>, notes: List<List<Word>>, gap: Gap? }

// A word, and where it is in the reading text.
pub data Placed { word: Word, role: Role, position: Position }

pub data Reading { text: Text, words: List<Placed> }

const note_indent = 4

// The notes of the whole book are numbered in one series, from 1.
type Layout {
  book: [Page],
  notes: List<[Word]>,
  sheet: Sheet = Sheet(),
  placed: List<Placed> = [],
  pages_marked: Size = 0,
  notes_marked: Size = 0,
}

pub fn lay_out(book: [Page], sections: [Section]) -> Reading {
  var layout = Layout { book, notes: [] }
  for section in sections {
    for note in section.notes { layout.notes.push(note) }
    if section.paragraphs.is_empty() { layout.put_paragraph([], section.end) }
    for at, paragraph in section.paragraphs {
      next_page = section.paragraphs.get(at + 1).map(next => next[0].place().page) else section.end
      layout.put_paragraph(paragraph, next_page)
    }

    if section.gap is some(gap) { layout.put_gap(gap) }
  }

  Reading { text: layout.sheet.finish(), words: layout.placed }
}

// Puts a paragraph and then its notes. They include all those before `next_page`, where the next
// paragraph starts, so that a note at the foot of a page stays with that page.
fn Layout.put_paragraph(edit self, words: [Word], next_page: Size) {
  first_note = @notes_marked
  @sheet.start_block()
  for word in words {
    // A divided word stays whole, before the marker of anything that came between its parts.
    @put_markers_before(word.place())
    @put_word(word, :body)
  }

  @put_markers_before(top_of(next_page))
  for index in first_note..@notes_marked { @put_note(index) }
}

fn Layout.put_word(edit self, word: Word, role: Role) {
  position = @sheet.put(word.text)
  @placed.push(Placed { word, role, position })
}

fn top_of(page: Size) -> Place { Place { page, line: 0 } }

fn Layout.put_markers_before(edit self, place: Place) {
  loop {
    next_page = top_of(@pages_marked)
    if @notes.get(@notes_marked) is some(note) and note[0].place() < min(place, next_page) {
      _ = @sheet.put(note_marker(@notes_marked))
      @notes_marked += 1
    } else if next_page < place {
      _ = @sheet.put(page_marker(@book[@pages_marked]))
      @pages_marked += 1
    } else {
      return
    }
  }
}

// A note that runs on to another page has that page's marker too.
fn Layout.put_note(edit self, index: Size) {
  @sheet.start_block(note_indent)
  _ = @sheet.put(note_marker(index))
  words = @notes[index]
  var page = words[0].place().page
  for word in words {
    if word.place().page != page {
      page = word.place().page
      _ = @sheet.put(page_marker(@book[page]))
    }

    @put_word(word, :note)
  }
}

fn Layout.put_gap(edit self, gap: Gap) {
  @sheet.start_block()
  _ = @sheet.put("[possible missing page; catchword: {gap.catchword.text()}]")
}

fn page_marker(page: Page) -> Text { "[p. {page.name()}]" }

fn note_marker(index: Size) -> Text { "[note {index + 1}]" }
