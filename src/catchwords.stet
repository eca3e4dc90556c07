// Checks each catchword against the next page, to find where a page may be missing.
import ./doubts { Doubt }
import ./pages { Line, Page, Typed }
import ./spelling

// A catchword that the next page doesn't start with. `found` is what it does start with, or none
// at the end of the book.
pub data Gap { catchword: Line, found: Text? }

pub fn Gap.doubt(self) -> Doubt {
  Doubt { place: @catchword.place, question: :missing_page(@catchword.text(), @found) }
}

// The pages from `start` up to `end`, which follow on from one another. Nothing is joined from one
// stretch to the next.
pub data Stretch { start: Size, end: Size, gap: Gap? }

// Cuts the book after each page whose catchword doesn't match.
pub fn stretches(book: [Page]) -> List<Stretch> {
  var all = List<Stretch>(), start = 0
  for at, _ in book {
    gap = gap_after(book, at)
    if gap is not none or at + 1 == book.size {
      all.push(Stretch { start, end: at + 1, gap })
      start = at + 1
    }
  }

  all
}

fn gap_after(book: [Page], at: Size) -> Gap? {
  catchword = try book[at].catchword()
  next = opening(book[at + 1..], catchword.words.size)
  if matches(catchword.words, next) { return none }
  Gap { catchword, found: if next.is_empty() { none } else { next.join(" ") } }
}

// The first words of the first page that has a body. A blank page or a plate may come before it.
fn opening(later_pages: [Page], count: Size) -> List<Typed> {
  page = later_pages.first_where(page => page.has_body()) else return []
  copy page.lines_as(:body).flat_map(line => line.words).first_items(count)
}

// Case and punctuation may differ. A catchword that ends in a hyphen need only start the word.
fn matches(catchword: [Typed], next: [Typed]) -> Bool {
  if catchword.size != next.size { return false }
  for at, word in catchword {
    expected = bare(word)
    is_start = at + 1 == catchword.size and spelling.looks_divided(word)
    if not (bare(next[at]) == expected or (is_start and bare(next[at]).starts_with(expected))) {
      return false
    }
  }

  true
}

// A sign such as § has no letters, and is compared as it's typed.
fn bare(typed: Str) -> Text {
  letters = spelling.letters(spelling.words_in(typed).join(""))
  if letters.is_empty() { typed } else { letters }
}
