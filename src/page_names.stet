// What the files' names say: which are pages, their order, and where that order is in doubt.
import big { Nat }
import unicode
import ./doubts { Doubt, NameFault }
import ./pages { Page, Place }

const extension = ".txt"

pub fn is_page_file(name: Str) -> Bool {
  name.lower_ascii().ends_with(extension) and not name.starts_with(".")
}

// Sorts file names as a person would, so that 9 comes before 10, 12 before 12a, and 12r before 12v.
pub fn in_order(files: [Text]) -> List<Text> { files.sorted_by(file => order_key(file)) }

// Names that differ only in case or leading zeros have the same key.
fn order_key(file: Str) -> List<(Int, Text)> {
  unicode.fold_simple(file.cut_last('.').0).char_list().chunks_by(c => c.is_digit()).map(run => {
    text = Text.from_chars(run)
    digits = text.trim_start_chars("0")
    if run[0].is_digit() { (digits.size, copy digits) } else { (Int.max_value(), text) }
  })
}

// Finds the names which suggest that a page is missing, doubled or out of place.
pub fn order_doubts(book: [Page]) -> List<Doubt> {
  var found = List<Doubt>()
  for at in 0..book.size {
    faults = faults_of(book, at)
    if not faults.is_empty() {
      found.push(Doubt { place: Place { page: at, line: 1 }, question: :page_order(faults) })
    }
  }

  found
}

fn faults_of(book: [Page], at: Size) -> List<NameFault> {
  page = book[at]
  var faults = List<NameFault>()
  if book.get(at - 1) is some(previous) {
    if jumps(previous, page) and not is_compared_across(book[..at], book[at..]) {
      faults.push(:jumps(previous.file))
    }

    if order_key(previous.file) == order_key(page.file) { faults.push(:repeats(previous.file)) }
  }

  if book.size > 1 and last_number(page) is none { faults.push(:no_digit) }
  faults
}

fn jumps(previous: Page, page: Page) -> Bool {
  (earlier_start, earlier) = last_number(previous) else return false
  (start, number) = last_number(page) else return false
  unicode.equals_no_case(earlier_start, start) and number.compare(earlier.add(Nat.from_u64(1))) > 0
}

// What a page's name has before its last number, and that number, which may be too long for an Int.
fn last_number(page: Page) -> (Str, Nat)? {
  numbered = unicode.split_suffix_where(page.name(), c => not c.is_digit()).0
  (start, digits) = unicode.split_suffix_where(numbered, c => c.is_digit())
  (start, try Nat.parse_decimal(digits, digits.size))
}

// Whether a catchword of the earlier pages is compared with the body of a later one.
fn is_compared_across(earlier: [Page], later: [Page]) -> Bool {
  last =
    earlier.last_where(page => page.has_body() or page.catchword() is not none) else return false
  last.catchword() is not none and later.any(page => page.has_body())
}
