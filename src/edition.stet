// Makes all that the command writes from the parsed pages. Nothing here touches a file.
import ./answers { Answer, Outcome, Subject }
import ./doubts { Doubt }
import ./evidence { Lexicon }
import ./gaps { Stretch }
import ./hints
import ./hyphens { Word }
import ./page_names
import ./pages { Line, Page, Place, Role }
import ./passages { Token }
import ./questions
import ./reading { Placed, Reading, Section }
import ./trace_table
import ./unmarked_catchwords

part proofs/edition

pub data Edition {
  reading: Text,
  doubts: List<Text>,
  trace: Text,
  questions: Text,
  answers_used: Size,
  draft: ProofOnly<Draft>,
}

// What the texts were written from, for the claims on `join`. In this `book`, the unmarked
// catchwords have their role. `mended` is what `sections` were before the answers were applied.
pub data Draft {
  book: List<Page>,
  lexicon: Lexicon,
  mended: List<Section>,
  found: List<Doubt>,
  subjects: List<Subject>,
  outcome: Outcome,
  sections: List<Section>,
  laid_out: Reading,
}

const margin: [Role] = [:note, :more]

pub fn join(take book: List<Page>, word_list: [Text] = [], given: [Answer] = []) -> Edition {
  proved require pages.is_book(book)
  spec draft = result.draft

  // The reading text has the words of the body and of the notes, and otherwise only markers.
  claim unmarked_catchwords.differs_in_catchwords(draft.book, old book, draft.found)
  claim result.reading == draft.laid_out.text and reading.has_just(draft.laid_out, draft.book)
  claim tokens_as(draft.laid_out.words, :body) == passages.typed_tokens(body_of(draft.book))
  claim tokens_as(draft.laid_out.words, :note) == passages.typed_tokens(margin_of(draft.book))

  // It shows where every page began, and every word can be traced to its page and line.
  claim reading.marks_pages(draft.laid_out.items, draft.book.size)
  claim trace_table.is_trace(result.trace, draft.book, draft.laid_out.words)

  // Those words are the sections' paragraphs and notes.
  claim reading.words_as(draft.laid_out.words, :body) == reading.body_words(draft.sections)
  claim reading.words_as(draft.laid_out.words, :note)
    == reading.all_notes(draft.sections).flat_map(words => words)

  // Before the answers, a hyphen is removed only on evidence, and a word that has none is a doubt.
  // For a range of numbers, that evidence has to be in the word list.
  claim every section in draft.mended {
    is_mended(section, draft.book, word_list) and has_its_doubts(section, draft.found)
  }

  // And no evidence is passed over.
  claim every spelled: Text {
    draft.lexicon.has_key(spelled) == has_evidence(spelled, draft.book, word_list)
  }

  claim every section in draft.mended { uses_lexicon(section, draft.lexicon) }

  // An answer settles just the place that it fits, or else is in the doubts.
  claim answers.is_outcome(draft.outcome, given, draft.subjects, draft.book)
  claim every line in draft.outcome.unused { result.doubts.has(line) }

  // A word changes, or a doubt is left out, only if it's settled. A missing page never is.
  claim are_answered(draft.sections, draft.mended, draft.outcome)
  claim every doubt in draft.found {
    doubts.is_listed(doubt, result.doubts, draft.book)
      or (doubt.question is not :missing_page(_, _)
        and draft.outcome.settled.has(Subject.of_doubt(doubt)))
  }

  // A catchword that doesn't match is reported, and no word, paragraph or note crosses that gap.
  claim every at in 0..draft.book.size { is_reported(at, draft.book, draft.found) }
  claim every section in draft.sections { crosses_no_gap(section, draft.book) }

  // The book is cut nowhere else.
  claim every section in draft.sections {
    section.end == draft.book.size or gaps.may_precede_gap(draft.book, section.end - 1)
  }

  var found = unmarked_catchwords.guess(edit book)
  found.append(page_names.order_doubts(book))
  found.append(hints.unmarked_headings(book))
  found.append(hints.possible_hyphens(book))
  found.append(hints.stray_marks(book))
  lexicon = lexicon_of(book, word_list)
  var sections = List<Section>()
  spec guessed = found
  stretches = gaps.stretches(book)
  for done, stretch in stretches {
    invariant guessed.is_prefix_of(found)
    invariant every at in 0..reading.end_of(sections) { is_reported(at, book, found) }
    invariant every section in sections {
      crosses_no_gap(section, book) and uses_lexicon(section, lexicon)
    }

    invariant every section in sections {
      is_mended(section, book, word_list) and has_its_doubts(section, found)
    }

    invariant 0 <= reading.end_of(sections) <= book.size
      and has_all_typed(sections, book[..reading.end_of(sections)])
    invariant every section in sections { reading.has_notes_inside(section) }
    invariant sections.size == done and every at, section in sections {
      is_made_from(section, stretches[at], book)
        and reading.has_body_inside(section, stretches[at].start)
    }

    section = section_of(book, stretch, lexicon, edit found)
    proof one_more_section(sections, section, stretch, book)
    sections.push(section)
  }

  subjects = subjects_in(sections, found)
  outcome = answers.settle(book, subjects, given)
  spec mended = sections
  sections = with_answers(sections, outcome)
  proof answers_keep_the_order(sections, mended, outcome, stretches, book)
  open = found.filter(doubt => outcome.is_open(doubt))
  laid_out = reading.lay_out(book, sections)
  prove book[..reading.end_of(sections)] == book
  Edition {
    reading: laid_out.text,
    doubts: doubts.report(book, open) + outcome.unused[..],
    trace: trace_table.write(book, laid_out.words),
    questions: questions.write(book, open),
    answers_used: outcome.settled.size,
    draft: proof_only(
      Draft { book, lexicon, mended, found, subjects, outcome, sections, laid_out }
    ),
  }
}

// All that can be answered, which includes the divided words that raise no doubt.
fn subjects_in(sections: [Section], found: [Doubt]) -> List<Subject> {
  claim every subject in result { subject.question is not some(:missing_page(_, _)) }

  var subjects =
    found.filter(doubt => doubt.can_be_answered()).map(doubt => Subject.of_doubt(doubt))
  for section in sections {
    for words in section.paragraphs { subjects.append(undoubted(words)) }
    for words in section.notes { subjects.append(undoubted(words)) }
  }

  subjects
}

fn undoubted(words: [Word]) -> List<Subject> {
  words.filter_map(word => {
    if word.tokens.size > 1 and word.question is none { Subject.of_word(word) } else { none }
  })
}

fn with_answers(take sections: List<Section>, outcome: Outcome) -> List<Section> {
  claim are_answered(result, old sections, outcome)

  // This saves copying every word of the book.
  if outcome.settled.is_empty() { return sections }
  sections.map(section => Section {
    end: section.end,
    paragraphs: section.paragraphs.map(words => outcome.apply(words)),
    notes: section.notes.map(words => outcome.apply(words)),
    gap: section.gap,
  })
}

// Joins the pages of a stretch, and adds its doubts to `found`.
fn section_of(
  book: [Page],
  stretch: Stretch,
  lexicon: Lexicon,
  edit found: List<Doubt>,
) -> Section {
  proved require pages.is_book(book)
  claim is_made_from(result, stretch, book) and reading.has_notes_inside(result)
  claim reading.has_body_inside(result, stretch.start)
  claim every token in all_tokens(result) { stretch.start <= token.place.page < stretch.end }
  claim (old found).is_prefix_of(found) and has_its_doubts(result, found)
  claim uses_lexicon(result, lexicon)
  claim every words in result.paragraphs + result.notes {
    hyphens.has_whole_words(words)
      and every word in words { hyphens.is_known(word, lexicon) or hyphens.is_as_typed(word) }
  }

  body = lines_as(book[stretch.start..stretch.end], [:body])
  in_margin = lines_as(book[stretch.start..stretch.end], margin)
  section = Section {
    end: stretch.end,
    paragraphs: hyphens.mend_all(passages.paragraphs(body), lexicon),
    notes: hyphens.mend_all(passages.notes(book, in_margin), lexicon),
    gap: stretch.gap,
  }

  prove every line in in_margin { stretch.start <= line.place.page < stretch.end }
  prove every token in hyphens.tokens_in(section.notes) {
    stretch.start <= token.place.page < stretch.end
  }

  proof body_is_in_order(book, stretch.start, stretch.end)
  proof words_are_in_order(section.paragraphs.flat_map(words => words), stretch.start, stretch.end)
  found.append(doubts_in(section))
  found.append(passages.note_doubts(book, in_margin))
  found.append(hints.paragraph_ends(body))
  section
}

fn lines_as(book: [Page], roles: [Role]) -> List<Line> {
  claim if roles == [:body] { result == body_of(book) }
  claim if roles == [:note, :more] { result == margin_of(book) }
  claim if roles == [:heading] { result == headings_of(book) }

  book.flat_map(page => page.lines.filter(line => roles.has(line.role)))
}

// Catchwords and lines at the foot are no evidence, since they're often just part of a word.
fn lexicon_of(book: [Page], word_list: [Text]) -> Lexicon {
  claim every spelled: Text {
    result.has_key(spelled) == has_evidence(spelled, book, word_list)
  }

  claim every spelled: Text {
    result.lists_key(spelled) == evidence.is_in_list(spelled, word_list)
  }

  var lexicon = Lexicon(word_list)
  lexicon.learn(passages.tokens_of(lines_as(book, [:body])))
  lexicon.learn(passages.tokens_of(lines_as(book, margin)))
  lexicon.learn(passages.tokens_of(lines_as(book, [:heading])))
  lexicon
}

fn doubts_in(section: Section) -> List<Doubt> {
  claim has_its_doubts(section, result)

  var found = List<Doubt>()
  if section.gap is some(gap) { found.push(gap.doubt()) }
  for words in section.paragraphs { found.append(words.filter_map(word => word.doubt())) }
  for words in section.notes { found.append(words.filter_map(word => word.doubt())) }
  found
}

// The rest of this file defines the terms that the claims use.

spec fn tokens_as(words: [Placed], role: Role) -> [Token] {
  reading.words_as(words, role).flat_map(word => word.tokens)
}

// Each word is as it was typed, or is joined to a spelling for which there's evidence.
spec fn is_mended(section: Section, book: [Page], word_list: [Text]) -> Bool {
  every words in section.paragraphs + section.notes {
    hyphens.has_whole_words(words) and every word in words {
      hyphens.is_as_typed(word) or any spelled: Text {
        hyphens.is_joined_as(word, spelled, evidence.is_in_list(spelled, word_list))
          and has_evidence(spelled, book, word_list)
      }
    }
  }
}

spec fn are_answered(sections: [Section], mended: [Section], outcome: Outcome) -> Bool {
  sections.size == mended.size
    and every at, section in sections { is_answered(section, mended[at], outcome) }
}

spec fn is_answered(section: Section, mended: Section, outcome: Outcome) -> Bool {
  opaque

  section.end == mended.end
    and section.gap == mended.gap
    and are_applied(section.paragraphs, mended.paragraphs, outcome)
    and are_applied(section.notes, mended.notes, outcome)
}

spec fn are_applied(all: [List<Word>], before: [List<Word>], outcome: Outcome) -> Bool {
  all.size == before.size
    and every at, words in all { answers.is_applied(words, before[at], outcome.settled) }
}

spec fn uses_lexicon(section: Section, lexicon: Lexicon) -> Bool {
  every words in section.paragraphs + section.notes { hyphens.are_settled(words, lexicon) }
}

spec fn has_its_doubts(section: Section, found: [Doubt]) -> Bool {
  (section.gap is not some(gap) or reports(gap.catchword, found))
    and every words in section.paragraphs + section.notes {
      every word in words {
        if word.question is some(question) {
          any doubt in found {
            doubt.place == reading.start_of(word)
              and doubt.question == question
              and word.tokens.size > 0
              and doubt.later_parts == places_of(word.tokens[1..])
          }
        }
      }
    }
}

// If the catchword of the page at `at` doesn't match, there's a doubt about a missing page.
spec fn is_reported(at: Int, book: [Page], found: [Doubt]) -> Bool {
  catchword = gaps.unmatched_catchword(book, at) else return true
  reports(catchword, found)
}

spec fn reports(catchword: Line, found: [Doubt]) -> Bool {
  any doubt in found {
    doubt.place == catchword.place and doubt.question is :missing_page(_, _)
  }
}

// No missing page could lie between two things that were typed in the section.
spec fn crosses_no_gap(section: Section, book: [Page]) -> Bool {
  every first in all_tokens(section) {
    every last in all_tokens(section) {
      every at in first.place.page..last.place.page { not gaps.may_precede_gap(book, at) }
    }
  }
}

spec fn all_tokens(section: Section) -> [Token] {
  hyphens.tokens_in(section.paragraphs) + hyphens.tokens_in(section.notes)
}

spec fn has_all_typed(sections: [Section], book: [Page]) -> Bool {
  reading.body_words(sections).flat_map(word => word.tokens) == passages.typed_tokens(body_of(book))
    and hyphens.tokens_in(reading.all_notes(sections)) == passages.typed_tokens(margin_of(book))
}

// A section's paragraphs and notes have all that was typed in its stretch, and nothing else.
spec fn is_made_from(section: Section, stretch: Stretch, book: [Page]) -> Bool {
  stretch.start <= stretch.end <= book.size
    and section.end == stretch.end
    and section.gap == stretch.gap
    and hyphens.tokens_in(section.paragraphs)
      == passages.typed_tokens(body_of(book[stretch.start..stretch.end]))
    and hyphens.tokens_in(section.notes)
      == passages.typed_tokens(margin_of(book[stretch.start..stretch.end]))
}

spec fn body_of(book: [Page]) -> [Line] {
  book.flat_map(page => page.lines.filter(line => line.role is :body))
}

spec fn margin_of(book: [Page]) -> [Line] {
  book.flat_map(page => page.lines.filter(line => line.role is :note | :more))
}

spec fn headings_of(book: [Page]) -> [Line] {
  book.flat_map(page => page.lines.filter(line => line.role is :heading))
}

// A spelling is in the word list, or is a whole word of the body, a note or a heading.
spec fn has_evidence(spelled: Str, book: [Page], word_list: [Text]) -> Bool {
  evidence.is_in_list(spelled, word_list)
    or evidence.is_whole_in(spelled, passages.typed_tokens(body_of(book)))
    or evidence.is_whole_in(spelled, passages.typed_tokens(margin_of(book)))
    or evidence.is_whole_in(spelled, passages.typed_tokens(headings_of(book)))
}

spec fn places_of(tokens: [Token]) -> [Place] { tokens.map(token => token.place) }
