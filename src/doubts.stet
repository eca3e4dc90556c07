// What a person should check, and how it's put to them.
import ./pages { Page, Place }

// If it's about a divided word, `later_parts` has the places of all its parts but the first.
pub data Doubt { place: Place, question: Question, later_parts: List<Place> = [] }

pub fn Doubt.can_be_answered(self) -> Bool { @question is not :missing_page(_, _) }

// A spelling, and how often the book has it.
pub data Tally { word: Text, count: Int }

// What's odd about a page's name. `previous` is the file before it.
pub type NameFault = jumps(previous: Text) | repeats(previous: Text) | no_digit

pub type Question =
  | missing_page(catchword: Text, found: Text?)
  | unmarked_catchword(word: Text)
  | lone_word(word: Text, next: Text?)
  | unsettled_hyphen(word: Text)
  | disputed_hyphen(chosen: Text, found: List<Tally>)
  | restored_ck(typed: Text, chosen: Text)
  | unfinished_word(typed: Text)
  | possible_hyphen(typed: Text)
  | lone_hyphen(typed: Text)
  | note_without_start
  | note_may_continue
  | paragraph_may_end
  | unmarked_heading(text: Text, page_count: Int)
  | stray_mark(typed: Text)
  | page_order(faults: List<NameFault>)

pub fn message(question: Question) -> Text {
  match question {
    :missing_page(catchword, found) => {
      instead = found.map(start => "the next page starts \"{start}\"") else "no text follows"
      "possible missing page: the catchword is \"{catchword}\", but {instead}"
    }
    :unmarked_catchword(word) => "unmarked catchword: took \"{word}\" for one"
    :lone_word(word, next) => {
      gap = next.map(start => "before \"{start}\"") else "after it"
      "lone word: kept \"{word}\"; if it's a catchword, a page may be missing {gap}"
    }
    :unsettled_hyphen(word) =>
      "unsettled hyphen: kept \"{word}\", as no word in the book or the word list settles it"
    :disputed_hyphen(chosen, found) => {
      counts = found.map(tally => "\"{tally.word}\" {tally.count.with_noun("time", "times")}")
      "disputed hyphen: chose \"{chosen}\"; the book has {counts.join(" and ")}"
    }
    :restored_ck(typed, chosen) => "changed letter: read \"{typed}\" as the book's \"{chosen}\""
    :unfinished_word(typed) => "unfinished word: nothing continues \"{typed}\""
    :possible_hyphen(typed) =>
      "possible hyphen: took \"{typed}\" for a whole word; if it's divided, end the line with -"
    :lone_hyphen(typed) =>
      "possible hyphen: kept \"{typed}\"; if the word is divided, take out the space"
    :note_without_start => "note without a start: there's no note for [more] to continue"
    :note_may_continue => "note kept apart: if it continues the previous page's, mark it [more]"
    :paragraph_may_end => "paragraph run on: if a new one starts here, indent this line"
    :unmarked_heading(text, page_count) =>
      "unmarked heading: kept \"{text}\", though {page_count} pages start like this"
    :stray_mark(typed) => "stray mark: took \"{typed}\" for text"
    :page_order(faults) => "page order: {faults.map(fault => describe(fault)).join("; ")}"
  }
}

fn describe(fault: NameFault) -> Text {
  match fault {
    :jumps(previous) => "its number jumps from \"{previous}\", so a page may be missing"
    :repeats(previous) => "its name differs from \"{previous}\" only in case or leading zeros"
    :no_digit => "its name has no digit, so it may be out of place"
  }
}

// One of the lines has the doubt's file, line and message.
pub spec fn is_listed(doubt: Doubt, lines: [Text], book: [Page]) -> Bool {
  any line in lines { is_line_for(line, doubt, book) }
}

spec fn is_line_for(line: [u8], doubt: Doubt, book: [Page]) -> Bool {
  book.get(doubt.place.page) is some(page)
    and line
      == page.file + ":" + signed_decimal(doubt.place.line) + ": " + message(doubt.question) + "\n"
}

// Sorts the doubts into the book's order, except that missing pages come first.
pub fn in_order(doubts: [Doubt]) -> List<Doubt> {
  doubts.sorted_by(doubt => {
    (doubt.question is not :missing_page(_, _), doubt.place.page, doubt.place.line)
  })
}

// One line for each doubt.
pub fn report(book: [Page], doubts: [Doubt]) -> List<Text> {
  claim result.size == doubts.size
  claim every doubt in doubts { is_listed(doubt, result, book) }

  in_order(doubts).map(doubt => line_for(book, doubt))
}

fn line_for(book: [Page], doubt: Doubt) -> Text {
  claim is_line_for(result, doubt, book)

  "{book[doubt.place.page].file}:{doubt.place.line}: {message(doubt.question)}\n"
}
