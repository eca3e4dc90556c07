// Cuts the book wherever a catchword shows that a page may be missing.
import ./catchwords
import ./doubts { Doubt }
import ./pages { Line, Page }

// A catchword that the next page doesn't start with. `found` is what it does start with, or none
// at the end of the book.
pub data Gap { catchword: Line, found: Text? }

pub fn Gap.doubt(self) -> Doubt {
  Doubt { place: @catchword.place, question: :missing_page(@catchword.text(), @found) }
}

// The pages from `start` up to `end`, which follow on from one another. Nothing is joined from one
// stretch to the next. It has a `gap` if its own last page has the catchword that doesn't match.
pub data Stretch { start: Size, end: Size, gap: Gap? }

// Cuts the book at each page break from a catchword that doesn't match to the next page with a
// body.
pub fn stretches(book: [Page]) -> List<Stretch> {
  // The stretches cover the book, one after another.
  claim result.is_empty() == book.is_empty()
  claim every at, stretch in result {
    stretch.start == (if at == 0 { 0 } else { result[at - 1].end })
      and stretch.start < stretch.end <= book.size
  }

  claim if result.last() is some(last) { last.end == book.size }

  // A gap is never inside a stretch, and one at its end is never forgotten.
  claim every stretch in result { has_its_gap(book, stretch) }

  // The book is cut nowhere else.
  claim every stretch in result {
    may_precede_gap(book, stretch.end - 1) or stretch.end == book.size
  }

  var all = List<Stretch>(), start = 0, is_in_gap = false
  for at, page in book {
    invariant at < book.size or start == at

    // No page could be missing inside the stretch so far.
    invariant every earlier in start..at { not may_precede_gap(book, earlier) }
    invariant is_in_gap == may_precede_gap(book, at - 1)

    gap = gap_after(book, at)
    is_in_gap = gap is not none or (is_in_gap and not page.has_body())
    if is_in_gap or at + 1 == book.size {
      all.push(Stretch { start, end: at + 1, gap })
      start = at + 1
    }
  }

  all
}

fn gap_after(book: [Page], at: Size) -> Gap? {
  claim result?.catchword == unmatched_catchword(book, at)

  catchword = try book[at].catchword()
  next = catchwords.next_body(book[at + 1..])
  if catchwords.matches(catchword.shown_words(), next) { return none }
  Gap { catchword, found: catchwords.opening(next, catchword.words.size) }
}

// The rest of this file defines the terms that the claims use.

spec fn has_its_gap(book: [Page], stretch: Stretch) -> Bool {
  stretch.start < stretch.end <= book.size
    and stretch.gap?.catchword == unmatched_catchword(book, stretch.end - 1)
    and every at in stretch.start..stretch.end - 1 { not may_precede_gap(book, at) }
}

// The page that an unmatched catchword points to could lie straight after the page at `at`, since
// no body has come in between.
pub spec fn may_precede_gap(book: [Page], at: Int) -> Bool {
  at < book.size and any earlier in 0..=at {
    unmatched_catchword(book, earlier) is not none
      and every later in earlier + 1..=at { not book[later].has_body() }
  }
}

// A page's catchword, unless the body of the next page that has one starts with it.
pub spec fn unmatched_catchword(book: [Page], at: Int) -> Line? {
  opaque

  page = try book.get(at)
  catchword = try page.lines.first_where(line => line.role is :catchword)
  if catchwords.is_match(catchword.shown_words(), catchwords.next_lines(book[at + 1..])) {
    none
  } else {
    catchword
  }
}
