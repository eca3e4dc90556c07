// Whether a catchword matches the start of the next page.
import ./characters { has_letter, is_alphanumeric, is_stand_in }
import ./line_ends
import ./pages { Line, Page, Typed }
import ./passages
import ./punctuation
import ./runs
import ./spelling

// The body of the first page that has one. A blank page or a plate may come before it.
pub fn next_body(later_pages: [Page]) -> List<Line> {
  claim result == next_lines(later_pages)

  page = later_pages.first_where(page => page.has_body()) else return []
  page.lines_as(:body)
}

// The first `count` words of a body, for a doubt to quote.
pub fn opening(body: [Line], count: Size) -> Text? {
  if body.is_empty() { return none }
  body.flat_map(line => line.shown_words()).first_items(count).join(" ")
}

// A catchword's words aren't always parted as the page's are, so it's compared in four ways. Each
// comment has a case that only its way accepts, with ⏎ for a line end.
pub fn matches(catchword: [Typed], body: [Line]) -> Bool {
  claim result == is_match(catchword, body)

  // As typed, for a catchword that's only punctuation: "—" before "— Holz".
  if are_first_words(catchword, body.flat_map(line => line.words)) { return true }

  // With divided words whole, and a separator passed over: "Bauholzweg" before "Bau-⏎holz/weg".
  whole = whole_words(body)
  if are_first_words(real_words(catchword), whole) { return true }

  // Parted at separators, with a divided word's first part: "Holz/Bau" before "Holz Bau-⏎holz".
  parts = parted(catchword)
  if are_first_words(parts, body.flat_map(line => parted(line.words))) { return true }

  // Parted at separators, with divided words whole: "Bauholz" before "Bau-⏎holz/vnd".
  are_first_words(parts, parted(whole))
}

// Leaves out any punctuation that's typed apart from its word.
pub fn real_words(typed: [Typed]) -> List<Typed> {
  typed.filter(word => not punctuation.is_lone_stop(word))
}

// The real words of some lines, with the parts of each divided one put together.
fn whole_words(lines: [Line]) -> List<Typed> {
  words = runs.gather(passages.tokens_of(lines), (token, _) => token.is_divided)
  real_words(words.map(parts => parts.map(part => part.text[..]).join("")))
}

// The real words, where a separator such as / parts two as a space does.
fn parted(typed: [Typed]) -> List<Typed> {
  real_words(typed.flat_map(word => punctuation.between_separators(word).map(part => copy part)))
}

// Whether the catchword's words are the first of `next`, apart from case and punctuation. The last
// may be cut short.
fn are_first_words(catchword: [Typed], next: [Typed]) -> Bool {
  claim result == is_start_of(catchword, next)

  if catchword.is_empty() or catchword.size > next.size { return false }
  for at, word in catchword {
    is_last = at + 1 == catchword.size
    if not (bare(next[at]) == bare(word) or (is_last and is_cut_short(word, next[at]))) {
      return false
    }
  }

  true
}

// Whether `start` is the word, cut short with a hyphen. If it has no letter, its stand-in counts,
// or "4%-" would begin "40".
fn is_cut_short(start: Str, word: Str) -> Bool {
  claim result == is_cut_from(start, word)

  if not line_ends.looks_divided(start) { return false }
  if ends_in_lone_stand_in(start) {
    letters_and_stand_ins(word).starts_with(letters_and_stand_ins(start))
  } else {
    bare(word).starts_with(bare(start))
  }
}

// What a word is compared by, which is its letters and digits. One with none, such as §, is
// compared as it's typed, less any stops around it.
fn bare(typed: Str) -> Text {
  letters = spelling.letters(typed)
  if not letters.is_empty() { return letters }
  symbol = punctuation.without_stops(typed)
  if symbol.is_empty() { typed } else { symbol }
}

// Whether a text has no letter and ends in a stand-in, apart from any punctuation, as "1½-" does.
fn ends_in_lone_stand_in(text: Str) -> Bool {
  not has_letter(text)
    and letters_and_stand_ins(text).char_list().last() is some(c)
    and is_stand_in(c)
}

fn letters_and_stand_ins(word: Str) -> Text {
  spelled = spelling.key(word).replace("...", "…")
  Text.from_chars(spelled.char_list().filter(c => is_alphanumeric(c) or is_stand_in(c)))
}

// The rest of this file defines the terms that the claims use.

pub spec fn next_lines(later_pages: [Page]) -> [Line] {
  page = later_pages.first_where(page => page.lines.any(line => line.role is :body)) else return []
  page.lines.filter(line => line.role == :body)
}

// The body starts with the catchword as they're typed, or with its real words, or does so once both
// are parted at their separators.
pub spec fn is_match(catchword: [Typed], body: [Line]) -> Bool {
  opaque

  is_start_of(catchword, body.flat_map(line => line.words))
    or is_start_of(real_words(catchword), whole_words(body))
    or is_start_of(parted(catchword), body.flat_map(line => parted(line.words)))
    or is_start_of(parted(catchword), parted(whole_words(body)))
}

// There's a word, and each has the same letters, but the last may be cut short with a hyphen.
spec fn is_start_of(catchword: [Typed], words: [Typed]) -> Bool {
  0 < catchword.size <= words.size and every at, word in catchword {
    bare(word) == bare(words[at]) or (at == catchword.size - 1 and is_cut_from(word, words[at]))
  }
}

spec fn is_cut_from(start: Str, word: Str) -> Bool {
  opaque

  line_ends.looks_divided(start)
    and if ends_in_lone_stand_in(start) {
      letters_and_stand_ins(start).is_prefix_of(letters_and_stand_ins(word))
    } else {
      bare(start).is_prefix_of(bare(word))
    }
}
