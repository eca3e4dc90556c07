// Checks each catchword against the next page, to find where a page may be missing.
import ./characters { has_letter, is_alphanumeric, is_stand_in }
import ./doubts { Doubt }
import ./line_ends
import ./pages { Line, Page, Typed }
import ./passages
import ./punctuation
import ./runs
import ./spelling

// A catchword that the next page doesn't start with. `found` is what it does start with, or none
// at the end of the book.
pub data Gap { catchword: Line, found: Text? }

pub fn Gap.doubt(self) -> Doubt {
  Doubt { place: @catchword.place, question: :missing_page(@catchword.text(), @found) }
}

// The pages from `start` up to `end`, which follow on from one another. Nothing is joined from one
// stretch to the next. It has a `gap` if its own last page has the catchword that doesn't match.
pub data Stretch { start: Size, end: Size, gap: Gap? }

// Cuts the book at each page break from a catchword that doesn't match to the next page with a
// body.
pub fn stretches(book: [Page]) -> List<Stretch> {
  // The stretches cover the book, one after another.
  claim result.is_empty() == book.is_empty()
  claim every at, stretch in result {
    stretch.start == (if at == 0 { 0 } else { result[at - 1].end })
      and stretch.start < stretch.end <= book.size
  }

  claim if result.last() is some(last) { last.end == book.size }

  // A gap is never inside a stretch, and one at its end is never forgotten.
  claim every stretch in result { has_its_gap(book, stretch) }

  // The book is cut nowhere else.
  claim every stretch in result {
    may_precede_gap(book, stretch.end - 1) or stretch.end == book.size
  }

  var all = List<Stretch>(), start = 0, is_in_gap = false
  for at, page in book {
    invariant at < book.size or start == at

    // No page could be missing inside the stretch so far.
    invariant every earlier in start..at { not may_precede_gap(book, earlier) }
    invariant is_in_gap == may_precede_gap(book, at - 1)

    gap = gap_after(book, at)
    is_in_gap = gap is not none or (is_in_gap and not page.has_body())
    if is_in_gap or at + 1 == book.size {
      all.push(Stretch { start, end: at + 1, gap })
      start = at + 1
    }
  }

  all
}

pub spec fn has_its_gap(book: [Page], stretch: Stretch) -> Bool {
  stretch.start < stretch.end <= book.size
    and stretch.gap?.catchword == unmatched_catchword(book, stretch.end - 1)
    and every at in stretch.start..stretch.end - 1 { not may_precede_gap(book, at) }
}

// The page that an unmatched catchword points to could lie straight after the page at `at`, since
// no body has come in between.
pub spec fn may_precede_gap(book: [Page], at: Int) -> Bool {
  at < book.size and any earlier in 0..=at {
    unmatched_catchword(book, earlier) is not none
      and every later in earlier + 1..=at { not book[later].has_body() }
  }
}

// A page's catchword, unless the body of the next page that has one starts with it.
pub spec fn unmatched_catchword(book: [Page], at: Int) -> Line? {
  opaque

  page = try book.get(at)
  catchword = try page.lines.first_where(line => line.role is :catchword)
  if is_match(catchword.shown_words(), next_lines(book[at + 1..])) { none } else { catchword }
}

spec fn next_lines(later_pages: [Page]) -> [Line] {
  page = later_pages.first_where(page => page.lines.any(line => line.role is :body)) else return []
  page.lines.filter(line => line.role == :body)
}

// The body starts with the catchword as they're typed, or with its real words, or does so once both
// are parted at their separators.
spec fn is_match(catchword: [Typed], body: [Line]) -> Bool {
  opaque

  is_start_of(catchword, body.flat_map(line => line.words))
    or is_start_of(real_words(catchword), whole_words(body))
    or is_start_of(parted(catchword), body.flat_map(line => parted(line.words)))
    or is_start_of(parted(catchword), parted(whole_words(body)))
}

// There's a word, and each has the same letters, but the last may be cut short with a hyphen.
spec fn is_start_of(catchword: [Typed], words: [Typed]) -> Bool {
  0 < catchword.size <= words.size and every at, word in catchword {
    bare(word) == bare(words[at]) or (at == catchword.size - 1 and is_cut_from(word, words[at]))
  }
}

spec fn is_cut_from(start: Str, word: Str) -> Bool {
  opaque

  line_ends.looks_divided(start)
    and if ends_in_lone_stand_in(start) {
      letters_and_stand_ins(start).is_prefix_of(letters_and_stand_ins(word))
    } else {
      bare(start).is_prefix_of(bare(word))
    }
}

fn gap_after(book: [Page], at: Size) -> Gap? {
  claim result?.catchword == unmatched_catchword(book, at)

  catchword = try book[at].catchword()
  next = next_body(book[at + 1..])
  if matches(catchword.shown_words(), next) { return none }
  Gap { catchword, found: opening(next, catchword.words.size) }
}

// Gives their role to the catchwords that were typed without a mark. Each is a guess, and a doubt.
pub fn find_unmarked(edit book: [Page]) -> List<Doubt> {
  claim differs_in_catchwords(book, old book, result)

  var found = List<Doubt>()
  for at in 0..book.size {
    index = lone_last_word(book[at]) else continue
    line = book[at].lines[index]
    word = line.text()
    next = next_body(book[at + 1..])
    is_repeated = matches(line.shown_words(), next) and not must_end_word(book[at], next)
    if line.is_indented or is_repeated {
      found.push(Doubt { place: line.place, question: :unmarked_catchword(word) })
      book[at].lines[index].role = :catchword
    } else if not explains_last_word(book[at].lines_as(:body)) {
      found.push(Doubt { place: line.place, question: :lone_word(word, opening(next, 1)) })
    }
  }

  found
}

// The book is as it was typed, except that a lone word that ends a page's body may have become its
// catchword, with a doubt.
pub spec fn differs_in_catchwords(book: [Page], typed: [Page], doubts: [Doubt]) -> Bool {
  book.size == typed.size and every at, page in book {
    page.file == typed[at].file
      and page.lines.size == typed[at].lines.size
      and every index, line in page.lines {
        line == typed[at].lines[index]
          or (is_guessed(line, typed[at].lines[index], doubts)
            and may_be_catchword(typed[at], index))
      }
  }
}

// The page has no [catch], and this is the last line of its body, but not the only one.
spec fn may_be_catchword(page: Page, index: Int) -> Bool {
  not page.has_catch_mark
    and (any at, line in page.lines { at < index and line.role is :body })
    and every at, line in page.lines { at <= index or line.role is not :body }
}

spec fn is_guessed(line: Line, typed: Line, doubts: [Doubt]) -> Bool {
  typed.role is :body
    and line == Line { ..typed, role: :catchword }
    and real_words(line.words).size == 1
    and doubts.has(Doubt { place: line.place, question: :unmarked_catchword(line.text()) })
}

// Finds the last line of the body, if it's a single word that could be a catchword.
fn lone_last_word(page: Page) -> Int? {
  if page.has_catch_mark { return none }
  last = try page.lines.find_last_where(line => line.role is :body)
  words = real_words(page.lines[last].words)
  is_below_text = page.lines[..last].any(line => line.role is :body)
  if is_below_text and words.size == 1 and characters.has_letter(words[0]) { last } else { none }
}

// Whether a page's last line is needed to end a divided word, as the next page starts afresh.
fn must_end_word(page: Page, next: [Line]) -> Bool {
  body = page.lines_as(:body)
  line_ends.looks_divided(body[body.size - 2].last_word())
    and next.first() is some(line)
    and line.starts_paragraph
}

// Whether the last word has a reason to be alone, as the end of a sentence or part of a word.
fn explains_last_word(body: [Line]) -> Bool {
  body[body.size - 1].ends_sentence()
    or body.last_items(2).any(line => line_ends.looks_divided(line.last_word()))
}

// The body of the first page that has one. A blank page or a plate may come before it.
fn next_body(later_pages: [Page]) -> List<Line> {
  claim result == next_lines(later_pages)

  page = later_pages.first_where(page => page.has_body()) else return []
  page.lines_as(:body)
}

fn opening(body: [Line], count: Size) -> Text? {
  if body.is_empty() { return none }
  body.flat_map(line => line.shown_words()).first_items(count).join(" ")
}

fn matches(catchword: [Typed], body: [Line]) -> Bool {
  claim result == is_match(catchword, body)

  if starts(catchword, body.flat_map(line => line.words)) { return true }
  whole = whole_words(body)
  starts(real_words(catchword), whole)
    or starts(parted(catchword), body.flat_map(line => parted(line.words)))
    or starts(parted(catchword), parted(whole))
}

// The real words, where a separator such as / parts two as a space does.
fn parted(typed: [Typed]) -> List<Typed> {
  real_words(typed.flat_map(word => punctuation.between_separators(word).map(part => copy part)))
}

fn real_words(typed: [Typed]) -> List<Typed> {
  typed.filter(word => not punctuation.is_lone_stop(word))
}

// The real words of some lines, with the parts of each divided one put together.
fn whole_words(lines: [Line]) -> List<Typed> {
  words = runs.gather(passages.tokens_of(lines), (token, _) => token.is_divided)
  real_words(words.map(parts => parts.map(part => part.text[..]).join("")))
}

// Case and punctuation may differ. A catchword that ends in a hyphen need only start the word.
fn starts(catchword: [Typed], next: [Typed]) -> Bool {
  claim result == is_start_of(catchword, next)

  if catchword.is_empty() or catchword.size > next.size { return false }
  for at, word in catchword {
    is_last = at + 1 == catchword.size
    if not (bare(next[at]) == bare(word) or (is_last and begins(word, next[at]))) { return false }
  }

  true
}

// Whether `start` is the word, cut short with a hyphen. If it has no letter, its stand-in counts,
// or "4%-" would begin "40".
fn begins(start: Str, word: Str) -> Bool {
  claim result == is_cut_from(start, word)

  if not line_ends.looks_divided(start) { return false }
  if ends_in_lone_stand_in(start) {
    letters_and_stand_ins(word).starts_with(letters_and_stand_ins(start))
  } else {
    bare(word).starts_with(bare(start))
  }
}

// What has no letter or digit, such as §, is compared as it's typed, less any stops around it.
fn bare(typed: Str) -> Text {
  letters = spelling.letters(typed)
  if not letters.is_empty() { return letters }
  sign = punctuation.without_stops(typed)
  if sign.is_empty() { typed } else { sign }
}

// Whether a text has no letter and ends in a stand-in, apart from any punctuation, as "1½-" does.
fn ends_in_lone_stand_in(text: Str) -> Bool {
  not has_letter(text)
    and letters_and_stand_ins(text).char_list().last() is some(c)
    and is_stand_in(c)
}

fn letters_and_stand_ins(word: Str) -> Text {
  spelled = spelling.key(word).replace("...", "…")
  Text.from_chars(spelled.char_list().filter(c => is_alphanumeric(c) or is_stand_in(c)))
}
