// Guesses whether a lone word at the foot of a page is a catchword that was typed without its mark.
import ./catchwords
import ./characters
import ./doubts { Doubt }
import ./line_ends
import ./pages { Line, Page }

// Gives their role to the catchwords that were typed without a mark. Each is a guess, and a doubt.
pub fn guess(edit book: [Page]) -> List<Doubt> {
  claim differs_in_catchwords(book, old book, result)

  var found = List<Doubt>()
  for at in 0..book.size {
    index = lone_last_word(book[at]) else continue
    line = book[at].lines[index]
    word = line.text()
    next = catchwords.next_body(book[at + 1..])
    is_repeated = catchwords.matches(line.shown_words(), next) and not must_end_word(book[at], next)
    if line.is_indented or is_repeated {
      found.push(Doubt { place: line.place, question: :unmarked_catchword(word) })
      book[at].lines[index].role = :catchword
    } else if not explains_last_word(book[at].lines_as(:body)) {
      found.push(Doubt {
        place: line.place,
        question: :lone_word(word, catchwords.opening(next, 1)),
      })
    }
  }

  found
}

// Finds the last line of the body, if it's a single word that could be a catchword.
fn lone_last_word(page: Page) -> Int? {
  if page.has_catch_mark { return none }
  last = try page.lines.find_last_where(line => line.role is :body)
  words = catchwords.real_words(page.lines[last].words)
  is_below_text = page.lines[..last].any(line => line.role is :body)
  if is_below_text and words.size == 1 and characters.has_letter(words[0]) { last } else { none }
}

// Whether a page's last line is needed to end a divided word, as the next page starts afresh.
fn must_end_word(page: Page, next: [Line]) -> Bool {
  body = page.lines_as(:body)
  line_ends.looks_divided(body[body.size - 2].last_word())
    and next.first() is some(line)
    and line.starts_paragraph
}

// Whether the last word has a reason to be alone, as the end of a sentence or part of a word.
fn explains_last_word(body: [Line]) -> Bool {
  body[body.size - 1].ends_sentence()
    or body.last_items(2).any(line => line_ends.looks_divided(line.last_word()))
}

// The rest of this file defines the terms that the claims use.

// The book is as it was typed, except that a lone word that ends a page's body may have become its
// catchword, with a doubt.
pub spec fn differs_in_catchwords(book: [Page], typed: [Page], doubts: [Doubt]) -> Bool {
  book.size == typed.size and every at, page in book {
    page.file == typed[at].file
      and page.lines.size == typed[at].lines.size
      and every index, line in page.lines {
        line == typed[at].lines[index]
          or (is_guessed(line, typed[at].lines[index], doubts)
            and may_be_catchword(typed[at], index))
      }
  }
}

// The page has no [catch], and this is the last line of its body, but not the only one.
spec fn may_be_catchword(page: Page, index: Int) -> Bool {
  not page.has_catch_mark
    and (any at, line in page.lines { at < index and line.role is :body })
    and every at, line in page.lines { at <= index or line.role is not :body }
}

spec fn is_guessed(line: Line, typed: Line, doubts: [Doubt]) -> Bool {
  typed.role is :body
    and line == Line { ..typed, role: :catchword }
    and catchwords.real_words(line.words).size == 1
    and doubts.has(Doubt { place: line.place, question: :unmarked_catchword(line.text()) })
}
