// Lemmas for the claims in edition.stet.
part of edition

proof fn body_is_in_order(book: [Page], start: Int, end: Int) {
  require pages.is_book(book), 0 <= start <= end <= book.size
  claim pages.are_in_order(places_of(passages.typed_tokens(body_of(book[start..end]))), start, end)
  decreases end

  if start < end {
    body_is_in_order(book, start, end - 1)

    tokens_are_on_page(body_of([book[end - 1]]), end - 1)
  }
}

proof fn words_are_in_order(words: [Word], start: Int, end: Int) {
  require every word in words { word.tokens.size > 0 }
  require pages.are_in_order(places_of(words.flat_map(word => word.tokens)), start, end)
  claim pages.are_in_order(reading.starts_of(words), start, end)
  decreases words.size

  if words.last() is some(last) {
    spec earlier = words[..words.size - 1]
    words_are_in_order(earlier, start, reading.start_of(last).page + 1)
  }
}

proof fn tokens_are_on_page(lines: [Line], page: Int) {
  require every line in lines { line.place.page == page and line.place.line >= 1 }
  claim every token in passages.typed_tokens(lines) {
    token.place.page == page and token.place.line >= 1
  }
}

proof fn one_more_section(sections: [Section], section: Section, stretch: Stretch, book: [Page]) {
  require is_made_from(section, stretch, book), has_all_typed(sections, book[..stretch.start])
  claim has_all_typed(sections + [section], book[..stretch.end])

  prove book[..stretch.end] == book[..stretch.start] + book[stretch.start..stretch.end]
}

proof fn answers_keep_tokens(all: [List<Word>], before: [List<Word>], outcome: Outcome) {
  require are_applied(all, before, outcome)
  claim hyphens.tokens_in(all) == hyphens.tokens_in(before)
  claim if every words in before { hyphens.has_whole_words(words) } {
    every words in all {
      every word in words { word.tokens.size > 0 }
    }
  }

  decreases all.size

  if all.size > 0 {
    answers_keep_tokens(all[..all.size - 1], before[..all.size - 1], outcome)
  }
}

proof fn answered_section(
  section: Section,
  mended: Section,
  outcome: Outcome,
  stretch: Stretch,
  book: [Page],
) {
  require pages.is_book(book), is_answered(section, mended, outcome)
  require is_made_from(mended, stretch, book)
  require every words in mended.paragraphs + mended.notes { hyphens.has_whole_words(words) }
  claim is_made_from(section, stretch, book) and all_tokens(section) == all_tokens(mended)
  claim reading.has_body_inside(section, stretch.start) and reading.has_notes_inside(section)

  answers_keep_tokens(section.paragraphs, mended.paragraphs, outcome)
  answers_keep_tokens(section.notes, mended.notes, outcome)
  body_is_in_order(book, stretch.start, stretch.end)
  words_are_in_order(section.paragraphs.flat_map(words => words), stretch.start, stretch.end)
  prove every line in margin_of(book[stretch.start..stretch.end]) { line.place.page < stretch.end }
  prove every token in hyphens.tokens_in(section.notes) { token.place.page < stretch.end }
}

proof fn answers_keep_the_order(
  sections: [Section],
  mended: [Section],
  outcome: Outcome,
  stretches: [Stretch],
  book: [Page],
) {
  require pages.is_book(book), are_answered(sections, mended, outcome)
  require mended.size <= stretches.size
  require every at, section in mended { is_made_from(section, stretches[at], book) }
  require every section in mended {
    every words in section.paragraphs + section.notes { hyphens.has_whole_words(words) }
  }

  claim every at, section in sections {
    section.end == mended[at].end
      and all_tokens(section) == all_tokens(mended[at])
      and reading.has_body_inside(section, stretches[at].start)
      and reading.has_notes_inside(section)
  }

  claim reading.body_words(sections).flat_map(word => word.tokens)
    == reading.body_words(mended).flat_map(word => word.tokens)
  claim hyphens.tokens_in(reading.all_notes(sections))
    == hyphens.tokens_in(reading.all_notes(mended))
  decreases sections.size

  if sections.size > 0 {
    spec last = sections.size - 1
    answers_keep_the_order(sections[..last], mended[..last], outcome, stretches, book)
    answered_section(sections[last], mended[last], outcome, stretches[last], book)
  }
}
