// Doubts about how the pages were typed. They leave the reading text as it is.
import unicode
import ./characters
import ./doubts { Doubt }
import ./line_ends
import ./pages { Line, Page, Role }
import ./punctuation
import ./spelling

// A first line has to be on this many pages to look like a running heading.
const heading_repeats = 3

// Finds where a sentence ends with its page. Without an indent, nothing says whether the paragraph
// ends too.
pub fn paragraph_ends(body: [Line]) -> List<Doubt> {
  var found = List<Doubt>()
  for at in 1..body.size {
    before = body[at - 1]
    line = body[at]
    if before.place.page == line.place.page or line.starts_paragraph { continue }
    if before.ends_sentence() and not characters.starts_small(line.words[0]) {
      found.push(Doubt { place: line.place, question: :paragraph_may_end })
    }
  }

  found
}

// Finds pages that start with the same line, apart from its numbers. Such a line is never left out,
// since in a chronicle it may well be "Anno 1739".
pub fn unmarked_headings(book: [Page]) -> List<Doubt> {
  var alike = Map<Text, List<Line>>()
  for page in book {
    if page.lines.any(line => line.role is :heading) { continue }
    first = page.lines.first_where(line => line.role is :body) else continue
    text = first.text()
    words = punctuation.words_in(text).filter(word => characters.has_letter(word))
    if not words.is_empty() {
      alike.get_or_insert(spelling.key(words.join(" ")), []).push(first)
    }
  }

  alike.filter_map((_, lines) => {
    if lines.size < heading_repeats { return none }
    Doubt { place: lines[0].place, question: :unmarked_heading(lines[0].text(), lines.size) }
  })
}

// Finds lines of the text that end in something like a hyphen, such as a dash, "[-]" or " =".
pub fn possible_hyphens(book: [Page]) -> List<Doubt> {
  var found = List<Doubt>()
  for page in book {
    for line in page.lines {
      if line.role.is_left_out { continue }
      if line_ends.may_be_divided(line.last_word()) {
        found.push(Doubt { place: line.place, question: :possible_hyphen(line.last_word()) })
      } else if word_with_lone_hyphen(line) is some(typed) {
        found.push(Doubt { place: line.place, question: :lone_hyphen(typed) })
      }
    }
  }

  found
}

// The end of a line, such as "Forst =", if it's a word with a hyphen that's typed apart.
fn word_with_lone_hyphen(line: Line) -> Text? {
  if not line_ends.is_lone_hyphen(line.last_word()) { return none }
  at = try line.words[..line.words.size - 1].find_last_where(
    word => not punctuation.is_lone_stop(word)
  )
  if characters.has_letter(line.words[at]) { line.words[at..].join(" ") } else { none }
}

// Finds what was probably meant as a mark, but is misspelled, in the middle of a line or written
// "[note:", and what a reader would take for one of the reading text's own markers.
pub fn stray_marks(book: [Page]) -> List<Doubt> {
  var found = List<Doubt>()
  for page in book {
    for line in page.lines {
      if not page.has_mark_on(line) and starts_with_misspelled_mark(line.words[0]) {
        found.push(Doubt { place: line.place, question: :stray_mark(line.words[0]) })
      } else if line.words.first_where(word => resembles_mark(word)) is some(word) {
        found.push(Doubt { place: line.place, question: :stray_mark(word) })
      }
    }
  }

  found
}

const marker_starts: List<Text> = ["[p.", "[note", "[possible"]

fn resembles_mark(word: Str) -> Bool {
  if not word.has('[') { return false }
  lower = word.lower_ascii()
  marker_starts.any(start => lower.contains(start))
    or Role.all.any(role => role is not :body and lower.contains(role.mark.trim_suffix("]")))
}

fn starts_with_misspelled_mark(word: Str) -> Bool {
  rest = word.strip_prefix("[") else return false
  (name, some(_)) = rest.cut(']') else return false
  typed = unicode.fold_simple(unicode.nfc("[{name}]")).char_list()
  Role.all.any(role => role is not :body and is_within_one_slip(typed, role.mark.char_list()))
}

// A slip is a letter that's added, dropped or changed, or two neighbors that are swapped.
fn is_within_one_slip(typed: [Char], meant: [Char]) -> Bool {
  var wrong = typed, right = meant
  while not wrong.is_empty() and wrong.first() == right.first() {
    wrong = wrong[1..]
    right = right[1..]
  }

  while not wrong.is_empty() and wrong.last() == right.last() {
    wrong = wrong[..wrong.size - 1]
    right = right[..right.size - 1]
  }

  max(wrong.size, right.size) <= 1 or (wrong.size == 2 and wrong.reversed() == right)
}
