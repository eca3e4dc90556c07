// Lemmas for the claims in edition.stet.
part of edition

proof fn body_is_in_order(book: [Page], start: Int, end: Int) {
  require pages.is_book(book), 0 <= start <= end <= book.size
  claim pages.are_in_order(places_of(passages.typed_tokens(body_of(book[start..end]))), start, end)
  decreases end

  if start < end {
    body_is_in_order(book, start, end - 1)

    tokens_are_on_page(body_of([book[end - 1]]), end - 1)
  }
}

proof fn words_are_in_order(words: [Word], start: Int, end: Int) {
  require every word in words { word.tokens.size > 0 }
  require pages.are_in_order(places_of(words.flat_map(word => word.tokens)), start, end)
  claim pages.are_in_order(reading.starts_of(words), start, end)
  decreases words.size

  if words.last() is some(last) {
    spec earlier = words[..words.size - 1]
    words_are_in_order(earlier, start, reading.start_of(last).page + 1)
  }
}

proof fn tokens_are_on_page(lines: [Line], page: Int) {
  require every line in lines { line.place.page == page and line.place.line >= 1 }
  claim every token in passages.typed_tokens(lines) {
    token.place.page == page and token.place.line >= 1
  }
}

proof fn one_more_section(sections: [Section], section: Section, stretch: Stretch, book: [Page]) {
  require is_made_from(section, stretch, book), has_all_typed(sections, book[..stretch.start])
  claim has_all_typed(sections + [section], book[..stretch.end])

  prove book[..stretch.end] == book[..stretch.start] + book[stretch.start..stretch.end]
}
