// Lays out the reading text, with a marker where each page began and where each note stood.
import ./gaps { Gap }
import ./hyphens { Word }
import ./pages { Page, Place, Role }
import ./sheet { Piece, Position, Sheet }

part proofs/reading

// A stretch of pages once its words are mended. `end` is the position of the page after it.
pub data Section { end: Size, paragraphs: List<List<Word>>, notes: List<List<Word>>, gap: Gap? }

// A word, and where it is in the reading text.
pub data Placed { word: Word, role: Role, position: Position }

pub data Reading { text: Text, words: List<Placed>, items: ProofOnly<List<Item>> }

// A piece of the reading text, and what it stands for. Only the claims use these.
pub data Item { piece: Piece, meaning: Meaning }

// `page` marks where a page began in the body, and `page_in_note` where a note runs on to it.
pub type Meaning = word(Word, Role) | page(Size) | page_in_note(Size) | note(Size) | gap(Gap)

const note_indent = 4

// The notes of the whole book are numbered in one series, from 1.
type Layout {
  book: [Page],
  notes: List<[Word]>,
  sheet: Sheet = Sheet(),
  placed: List<Placed> = [],
  pages_marked: Size = 0,
  notes_marked: Size = 0,
  items: ProofOnly<List<Item>> = proof_only([]),
}
  claim @sheet.pieces == @items.map(item => item.piece)
  claim @placed == words_among(@items)
  claim every item in @items { is_written_right(item, @book) }
  claim @notes_marked <= @notes.size
  claim marks_pages(@items, @pages_marked)

pub fn lay_out(book: [Page], sections: [Section]) -> Reading {
  proved require every section in sections { has_notes_inside(section) }
  proved require every at, section in sections { has_body_inside(section, end_of(sections[..at])) }
  claim has_just(result, book) and marks_pages(result.items, end_of(sections))

  // Those words are the paragraphs' and the notes', once each and in order.
  claim words_as(result.words, :body) == body_words(sections)
  claim words_as(result.words, :note) == all_notes(sections).flat_map(words => words)

  var layout = Layout { book, notes: [] }
  for done, section in sections {
    invariant layout.book == book and layout.pages_marked == end_of(sections[..done])
    invariant layout.notes == all_notes(sections[..done])
      and layout.notes_marked == layout.notes.size
    invariant layout.has_put_notes()
    invariant words_as(layout.placed, :body) == body_words(sections[..done])

    for at, note in section.notes {
      invariant layout.notes == all_notes(sections[..done]) + section.notes[..at]
      invariant layout.has_put_notes()

      layout.notes.push(note)
    }

    if section.paragraphs.is_empty() { layout.put_paragraph([], section.end) }
    for at, paragraph in section.paragraphs {
      invariant layout.pages_marked <= section.end
        and (at < section.paragraphs.size or layout.pages_marked == section.end)
      invariant pages.are_in_order(
        starts_of(section.paragraphs[at..].flat_map(words => words)),
        layout.pages_marked - 1,
        section.end,
      )
      invariant layout.book == book and layout.notes == all_notes(sections[..done + 1])
      invariant layout.has_put_notes() and layout.notes_marked >= all_notes(sections[..done]).size
      invariant at < section.paragraphs.size or layout.notes_marked == layout.notes.size
      invariant words_as(layout.placed, :body)
        == body_words(sections[..done]) + section.paragraphs[..at].flat_map(words => words)

      next_page = section.paragraphs.get(at + 1).map(next => next[0].place().page) else section.end
      spec later = section.paragraphs[at + 1..].flat_map(words => words)
      prove section.paragraphs[at..].flat_map(words => words) == paragraph + later
      prove next_page == if later.first() is some(word) { start_of(word).page } else { section.end }
      proof order_of_parts(paragraph, later, layout.pages_marked - 1, section.end)
      layout.put_paragraph(paragraph, next_page)
    }

    if section.gap is some(gap) { layout.put_gap(gap) }
  }

  Reading { text: layout.sheet.finish(), words: layout.placed, items: layout.items }
}

// Puts a paragraph and then its notes. They include all those before `next_page`, where the next
// paragraph starts, so that a note at the foot of a page stays with that page. If the paragraph
// ends on `next_page`, they include those above its last line too.
fn Layout.put_paragraph(edit self, words: [Word], next_page: Size) {
  proved require @has_put_notes()
  proved require pages.are_in_order(starts_of(words), @pages_marked - 1, next_page + 1)
  claim @pages_marked == max(
    next_page,
    if words.last() is some(last) { start_of(last).page + 1 } else { old @pages_marked },
  ) or (@pages_marked == next_page + 1 and (old self).has_note_to_mark_on(next_page))
  claim @book == old @book and @notes == old @notes and @notes_marked >= old @notes_marked
  claim @has_put_notes() and @has_marked_notes_before(next_page)
  claim words_as(@placed, :body) == words_as(old @placed, :body) + words

  first_note = @notes_marked
  @sheet.start_block()
  for at, word in words {
    invariant @book == old @book and @notes == old @notes and @notes_marked >= first_note
    invariant @pages_marked
      == if at > 0 { start_of(words[at - 1]).page + 1 } else { old @pages_marked }
    invariant words_as(@placed, :body) == words_as(old @placed, :body) + words[..at]
    invariant words_as(@placed, :note) == words_as(old @placed, :note)

    // A divided word stays whole, before the marker of anything that came between its parts.
    @put_markers_before(word.place())
    @put_word(word, :body)
  }

  @put_markers_before(top_of(next_page))

  // A note beside the rest of the last word needs its page's marker, which otherwise waits.
  if words.last() is some(last)
      and last.last_place().page == next_page
      and @notes.get(@notes_marked) is some(note)
      and note[0].place() < last.last_place() {
    @put_markers_before(last.last_place())
  }

  for index in first_note..@notes_marked {
    invariant words_as(@placed, :note) == @notes[..index].flat_map(note => note)

    @put_note(index)
  }
}

fn Layout.put_word(edit self, word: Word, role: Role) {
  proved require role is :note or (role is :body and start_of(word).page == @pages_marked - 1)
  claim identical(self, Layout { ..old self, sheet: @sheet, placed: @placed, items: @items })
  claim every each: Role {
    words_as(@placed, each) == words_as(old @placed, each) + if each == role { [word] } else { [] }
  }

  position = @sheet.put(word.text)
  @placed.push(Placed { word, role, position })
  @items = proof_only(
    @items + [Item { piece: Piece { text: word.text, position }, meaning: :word(word, role) }]
  )
}

fn Layout.put_marker(edit self, text: Str, meaning: ProofOnly<Meaning>) {
  proved require meaning is not :word(_, _) | :page(_)
  proved require every position: Position {
    is_written_right(Item { piece: Piece { text, position }, meaning }, @book)
  }

  claim identical(self, Layout { ..old self, sheet: @sheet, items: @items })

  position = @sheet.put(text)
  @items = proof_only(@items + [Item { piece: Piece { text, position }, meaning }])
}

fn Layout.put_page_marker(edit self) {
  claim identical(self, Layout {
    ..old self,
    sheet: @sheet,
    items: @items,
    pages_marked: old @pages_marked + 1,
  })

  text = page_marker(@book[@pages_marked])
  position = @sheet.put(text)
  @items =
    proof_only(@items + [Item { piece: Piece { text, position }, meaning: :page(@pages_marked) }])
  @pages_marked += 1
}

fn top_of(page: Size) -> Place { Place { page, line: 0 } }

fn Layout.put_markers_before(edit self, place: Place) {
  claim @book == old @book and @notes == old @notes and @placed == old @placed
  claim @notes_marked >= old @notes_marked and @has_marked_notes_before(place.page)
  claim @pages_marked == max(old @pages_marked, place.page + Int(place.line > 0))

  loop {
    invariant old @pages_marked
      <= @pages_marked
      <= max(old @pages_marked, place.page + Int(place.line > 0))

    next_page = top_of(@pages_marked)
    if @notes.get(@notes_marked) is some(note) and note[0].place() < min(place, next_page) {
      @put_marker(note_marker(@notes_marked), proof_only(:note(@notes_marked)))
      @notes_marked += 1
    } else if next_page < place {
      @put_page_marker()
    } else {
      return
    }
  }
}

// A note that runs on to another page has that page's marker too.
fn Layout.put_note(edit self, index: Size) {
  claim identical(self, Layout { ..old self, sheet: @sheet, placed: @placed, items: @items })
  claim words_as(@placed, :body) == words_as(old @placed, :body)
  claim index < @notes.size
    and words_as(@placed, :note) == words_as(old @placed, :note) + @notes[index]

  @sheet.start_block(note_indent)
  @put_marker(note_marker(index), proof_only(:note(index)))
  words = @notes[index]
  var page = words[0].place().page
  for at, word in words {
    invariant identical(self, Layout { ..old self, sheet: @sheet, placed: @placed, items: @items })
    invariant words_as(@placed, :body) == words_as(old @placed, :body)
    invariant words_as(@placed, :note) == words_as(old @placed, :note) + words[..at]

    if word.place().page != page {
      page = word.place().page
      @put_marker(page_marker(@book[page]), proof_only(:page_in_note(page)))
    }

    @put_word(word, :note)
  }
}

fn Layout.put_gap(edit self, gap: Gap) {
  claim identical(self, Layout { ..old self, sheet: @sheet, items: @items })

  @sheet.start_block()
  @put_marker(gap_marker(gap), proof_only(:gap(gap)))
}

fn page_marker(page: Page) -> Text { "[p. {page.name()}]" }

fn note_marker(index: Size) -> Text { "[note {index + 1}]" }

fn gap_marker(gap: Gap) -> Text { "[possible missing page; catchword: {gap.catchword.text()}]" }

// The rest of this file defines the terms that the claims use.

// The text has these words, each at its position, and otherwise only markers and blanks.
pub spec fn has_just(reading: Reading, book: [Page]) -> Bool {
  sheet.shows(reading.text, reading.items.map(item => item.piece))
    and reading.words == words_among(reading.items)
    and every item in reading.items { is_written_right(item, book) }
}

spec fn words_among(items: [Item]) -> [Placed] {
  items.flat_map(item => {
    if item.meaning is :word(word, role) {
      [Placed { word, role, position: item.piece.position }]
    } else {
      []
    }
  })
}

spec fn is_written_right(item: Item, book: [Page]) -> Bool {
  match item.meaning {
    :word(word, role) => item.piece.text == word.text and role is :body | :note
    :page(at) | :page_in_note(at) => at < book.size and item.piece.text == page_marker(book[at])
    :note(index) => item.piece.text == note_marker(index)
    :gap(gap) => item.piece.text == gap_marker(gap)
  }
}

pub spec fn words_as(placed: [Placed], role: Role) -> [Word] {
  placed.filter(each => each.role == role).map(each => each.word)
}

pub spec fn body_words(sections: [Section]) -> [Word] {
  sections.flat_map(section => section.paragraphs.flat_map(words => words))
}

pub spec fn all_notes(sections: [Section]) -> [List<Word>] {
  sections.flat_map(section => section.notes)
}

// The body has each page's marker once, in order, and each word follows the marker of the page
// where it starts.
pub spec fn marks_pages(items: [Item], page_count: Int) -> Bool {
  pages_begun(items) == page_count
    and every at, item in items { fits_after(item, pages_begun(items[..at])) }
}

spec fn pages_begun(items: [Item]) -> Int { items.count(item => item.meaning is :page(_)) }

spec fn fits_after(item: Item, page_count: Int) -> Bool {
  match item.meaning {
    :page(at) => at == page_count
    :word(word, :body) => start_of(word).page == page_count - 1
    else => true
  }
}

pub spec fn start_of(word: Word) -> Place { word.tokens.first()?.place else top_of(0) }

pub spec fn starts_of(words: [Word]) -> [Place] { words.map(word => start_of(word)) }

pub spec fn end_of(sections: [Section]) -> Int { sections.last()?.end else 0 }

// The section's body is in order, on the pages from `start` to its end.
pub spec fn has_body_inside(section: Section, start: Int) -> Bool {
  start <= section.end
    and pages.are_in_order(
      starts_of(section.paragraphs.flat_map(words => words)),
      start,
      section.end,
    )
}

// Every note starts on a page before its section's end.
pub spec fn has_notes_inside(section: Section) -> Bool {
  every note in section.notes {
    if note.first() is some(word) and word.tokens.first() is some(token) {
      token.place.page < section.end
    }
  }
}

// Each note whose marker is in the body has been put after a paragraph.
spec fn Layout.has_put_notes(self) -> Bool {
  @notes_marked <= @notes.size
    and words_as(@placed, :note) == @notes[..@notes_marked].flat_map(words => words)
}

// Whether the first note that's still to be marked starts on this page or later.
spec fn Layout.has_marked_notes_before(self, page: Int) -> Bool {
  if @notes.get(@notes_marked) is some(note) {
    note.first() is some(word) and word.tokens.first() is some(token) and token.place.page >= page
  } else {
    true
  }
}

// Whether a note that's still to be marked starts on this page.
spec fn Layout.has_note_to_mark_on(self, page: Int) -> Bool {
  any at in @notes_marked..@notes.size {
    @notes[at].first() is some(word)
      and word.tokens.first() is some(token)
      and token.place.page == page
  }
}
