// Reconnects the lines of a paragraph or a note, from one page to the next.
import ./characters
import ./doubts { Doubt }
import ./line_ends
import ./pages { Line, Page, Place, Typed }
import ./runs

// Something typed, and where. One that `is_divided` ends its line with a hyphen.
pub data Token { text: Typed, place: Place, is_divided: Bool }

// The text, with a plain hyphen for a soft one that divides it.
pub fn Token.shown(self) -> Text {
  if @is_divided { line_ends.at_line_end(@text) } else { @text }
}

pub fn texts_of(tokens: [Token]) -> List<Text> {
  claim result == tokens.map(token => token.shown())

  tokens.map(token => token.shown())
}

pub type Passage = List<Token>

pub fn paragraphs(lines: [Line]) -> List<Passage> {
  claim result.flat_map(passage => passage) == typed_tokens(lines)

  passages_of(runs.gather(lines, (_, line) => not line.starts_paragraph))
}

// Gathers the lines in the margin into notes.
pub fn notes(book: [Page], lines: [Line]) -> List<Passage> {
  claim result.flat_map(passage => passage) == typed_tokens(lines)

  passages_of(runs.gather(lines, (before, line) => continues_note(book, before, line)))
}

fn passages_of(gathered: [List<Line>]) -> List<Passage> {
  claim result.flat_map(passage => passage) == typed_tokens(gathered.flat_map(run => run))

  gathered.map(run => tokens_of(run))
}

// Someone who types one page may not know that its note goes on from the last, so the rest of a
// divided word continues a note even without the mark.
fn continues_note(book: [Page], before: Line, line: Line) -> Bool {
  ends_word = line_ends.looks_divided(before.last_word()) and characters.starts_small(line.words[0])
  (line.role is :more or ends_word) and are_near(book, before, line)
}

// Whether no page of text lies between two lines.
fn are_near(book: [Page], before: Line, line: Line) -> Bool {
  line.place.page == before.place.page
    or not book[before.place.page + 1..line.place.page].any(page => page.has_body())
}

pub fn note_doubts(book: [Page], lines: [Line]) -> List<Doubt> {
  var found = List<Doubt>()
  for at, line in lines {
    if at > 0 and continues_note(book, lines[at - 1], line) { continue }
    if line.role is :more {
      found.push(Doubt { place: line.place, question: :note_without_start })
    } else if at > 0 and may_continue_note(book, lines[at - 1], line) {
      found.push(Doubt { place: line.place, question: :note_may_continue })
    }
  }

  found
}

fn may_continue_note(book: [Page], before: Line, line: Line) -> Bool {
  before.place.page < line.place.page
    and are_near(book, before, line)
    and not before.ends_sentence()
    and characters.starts_small(line.words[0])
}

pub fn tokens_of(lines: [Line]) -> List<Token> {
  claim result == typed_tokens(lines)

  // Each word is there once, in order, with the place of its line.
  claim result.map(token => token.text) == lines.flat_map(line => line.words)
  claim result.map(token => token.place) == lines.flat_map(line => line.words.map(_ => line.place))

  var tokens = List<Token>()
  for line in lines { tokens.append(tokens_in(line)) }

  tokens
}

fn tokens_in(line: Line) -> List<Token> {
  claim result == line_tokens(line)
  claim result.map(token => token.text) == line.words
  claim result.map(token => token.place) == line.words.map(_ => line.place)

  var tokens = line.words.map(text => Token { text, place: line.place, is_divided: false })
  if not tokens.is_empty() {
    tokens[tokens.size - 1].is_divided = line_ends.looks_divided(line.last_word())
  }

  tokens
}

// The rest of this file defines the terms that the claims use.

// Only the last word of a line can be divided.
pub spec fn typed_tokens(lines: [Line]) -> [Token] { lines.flat_map(line => line_tokens(line)) }

pub spec fn line_tokens(line: Line) -> [Token] {
  range_list(0, line.words.size).map(at => Token {
    text: line.words[at],
    place: line.place,
    is_divided: at == line.words.size - 1
      and line_ends.looks_divided(line_ends.at_line_end(line.words[at])),
  })
}
