// One page as a volunteer typed it: its lines, and what each of them is.
import unicode
import ./line_ends
import ./mistakes { Mistake }
import ./punctuation
import ./text_files

// `page` is a position in the book, from 0. `line` is a line of that page's file, from 1.
pub data Place { page: Size, line: Int }

pub Place is Ordered

// What was typed between two spaces, with its punctuation.
pub type Typed = Text where it.size > 0

// A line is part of the body unless it starts with one of the other marks.
pub table Role | mark: Str | is_left_out: Bool {
  body         | ""        | false
  note         | "[note]"  | false
  more         | "[more]"  | false
  heading      | "[head]"  | true
  foot         | "[foot]"  | true
  catchword    | "[catch]" | true
}

// A line that isn't blank, without its mark.
pub data Line {
  place: Place,
  role: Role,
  words: List<Typed>,
  starts_paragraph: Bool,
  is_indented: Bool,
}

pub fn Line.text(self) -> Text { @shown_words().join(" ") }

// The words, with a plain hyphen for a soft one that divides the last.
pub fn Line.shown_words(self) -> List<Typed> {
  var shown = @words
  shown[shown.size - 1] = @last_word()
  shown
}

pub fn Line.last_word(self) -> Text { line_ends.at_line_end(@words[@words.size - 1]) }

// The full stop may be typed apart, or be followed by a dash or the like.
pub fn Line.ends_sentence(self) -> Bool {
  words = @shown_words()
  last = words.find_last_where(word => not punctuation.is_lone_stop(word)) else 0
  stops = words[last + 1..].filter(stop => punctuation.words_in(stop).is_empty())
  punctuation.ends_sentence(words[last] + stops.join(""))
}

// `has_catch_mark` is also true after a [catch] with no word, which says that the page has none.
pub data Page { file: Text, lines: List<Line>, has_catch_mark: Bool }

// The page's name in the reading text, such as "12r" for 12r.txt.
pub fn Page.name(self) -> Str { @file.cut_last('.').0 }

pub fn Page.lines_as(self, role: Role) -> List<Line> { @lines.filter(line => line.role == role) }

pub fn Page.has_body(self) -> Bool { @lines.any(line => line.role is :body) }

pub fn Page.catchword(self) -> read Line? { @lines.first_where(line => line.role is :catchword) }

// The words on a line of the page's file, with single spaces. It's empty if that line has none.
pub fn Page.typed_on(self, number: Int) -> Text {
  line = @lines.get(@lines.partition_point(line => line.place.line < number)) else return ""
  if line.place.line == number { line.words.join(" ") } else { "" }
}

// Whether a line of this page was typed with a mark, which a guessed catchword wasn't.
pub fn Page.has_mark_on(self, line: Line) -> Bool {
  if line.role is :catchword { @has_catch_mark } else { line.role is not :body }
}

// Reads the page that's at `position` in the book.
pub fn parse(position: Size, file: Str, source: [Text]) -> Page {
  // Each line has the words and the mark of the line that its place names, and they're in the order
  // typed.
  claim if succeeds {
    every line in result.lines { line.place.page == position and is_from(line, source) }
      and every at in 1..result.lines.size {
        result.lines[at - 1].place.line < result.lines[at].place.line
      }
  }

  claim if succeeds { result.file == file }

  // A marked catchword is never overlooked in favor of a guess.
  claim if succeeds {
    every line in result.lines { line.role is not :catchword or result.has_catch_mark }
  }

  // No line with a word on it is passed over.
  claim if succeeds {
    every at in 0..source.size { is_accounted_for(at, source, result.lines) }
  }

  // A page is refused only for an odd line end, a mark with no text, or what follows a catchword.
  claim if fails {
    any text in source {
      text_files.has_odd_line_end(text)
        or has_role(unicode.trim(text), :catchword)
        or (words_of(text).is_empty() and not unicode.trim(text).is_empty())
    }
  }

  var lines = List<Line>(), has_body = false, has_catch_mark = false, follows_blank = false
  for index, text in source {
    invariant every line in lines {
      line.place.page == position and line.place.line <= index and is_from(line, source)
    }

    invariant if has_catch_mark {
      any earlier in source { has_role(unicode.trim(earlier), :catchword) }
    }

    if text_files.has_odd_line_end(text) {
      fail Mistake { line: index + 1, problem: :odd_line_end }
    }

    if unicode.trim(text).is_empty() {
      // Blank lines at the top of a page say nothing about the paragraph.
      follows_blank = has_body
      continue
    }

    place = Place { page: position, line: index + 1 }
    role = split_mark(unicode.trim(text)).0
    words = words_of(text)
    if words.is_empty() and role is not :catchword {
      fail Mistake { line: place.line, problem: :empty_mark }
    }

    if has_catch_mark and role is :body | :catchword {
      fail Mistake { line: place.line, problem: :after_catchword }
    }

    is_indented = starts_with_space(text)
    starts_paragraph = role is :body and (follows_blank or is_indented)
    if not words.is_empty() {
      lines.push(Line { place, role, words, starts_paragraph, is_indented })
    }

    if role is :catchword { has_catch_mark = true }
    if role is :body {
      has_body = true
      follows_blank = false
    }
  }

  Page { file, lines, has_catch_mark }
}

fn words_of(text: Str) -> List<Typed> {
  unicode.words(split_mark(unicode.trim(text)).1).map(word => copy word)
}

fn split_mark(text: Str) -> (Role, Str) {
  claim has_role(text, result.0) and result.1.bytes == text.bytes[result.0.mark.size..]

  for role in Role.all {
    start = text.first_bytes(role.mark.size)
    if role is not :body and start.equals_no_case_ascii(role.mark) {
      return (role, text[start.size..])
    }
  }

  (:body, text)
}

fn starts_with_space(text: Str) -> Bool {
  not unicode.split_prefix_where(text, c => c.is_space()).0.is_empty()
}

// The rest of this file defines the terms that the claims use.

// Every line knows which page it's on.
pub spec fn is_book(book: [Page]) -> Bool {
  every at, page in book {
    every line in page.lines { line.place.page == at and line.place.line >= 1 }
  }
}

// The places are on the pages from `start` up to `end`, and never go back to an earlier page.
pub spec fn are_in_order(places: [Place], start: Int, end: Int) -> Bool {
  (every place in places { start <= place.page < end and place.line >= 1 })
    and every later in 0..places.size {
      every earlier in 0..later { places[earlier].page <= places[later].page }
    }
}

spec fn is_from(line: Line, source: [Text]) -> Bool {
  1 <= line.place.line <= source.size
    and line.words == words_of(source[line.place.line - 1])
    and has_role(unicode.trim(source[line.place.line - 1]), line.role)
}

// A line is the body's unless it starts with a mark, in capitals or not.
spec fn has_role(text: Str, role: Role) -> Bool {
  if role is not :body { return is_marked(text, role) }
  every other: Role { other is :body or not is_marked(text, other) }
}

spec fn is_marked(text: [u8], role: Role) -> Bool {
  role.mark.size <= text.size
    and every at, byte in role.mark.bytes { text[at].lower_ascii() == byte }
}

spec fn is_accounted_for(index: Int, source: [Text], lines: [Line]) -> Bool {
  0 <= index < source.size
    and (unicode.trim(source[index]).is_empty()
      or words_of(source[index]).is_empty()
      or lines.any(line => line.place.line == index + 1))
}
