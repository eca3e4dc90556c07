// Finds the one place that each of the user's answers fits, or says why it's unused.
import printf
import unicode
import ./doubts { Doubt, Question }
import ./hyphens { Word }
import ./joining { Joint }
import ./mistakes { Mistake }
import ./pages { Page, Place }
import ./passages { Token }
import ./questions { Row }

part proofs/answers

// What the user says is to become of a hyphen at the end of a line.
pub type Fate = join | keep | apart

pub type Reply = ok | hyphens(List<Fate>)

// `row` is from the file named `sheet`. `reply` and `line` are what its cells mean.
pub data Answer { sheet: Text, row: Row, reply: Reply, line: Int }

// What an answer can be about: a doubt, or a divided word. A word and its doubt are one subject.
pub data Subject { place: Place, later_parts: List<Place>, question: Question? }

pub fn Subject.of_doubt(doubt: Doubt) -> Subject {
  Subject { place: doubt.place, later_parts: doubt.later_parts, question: doubt.question }
}

pub fn Subject.of_word(word: Word) -> Subject {
  Subject { place: word.place(), later_parts: word.later_parts(), question: word.question }
}

// Whether it's a divided word that's finished, and whose parts are joined.
fn Subject.has_hyphens(self) -> Bool {
  not @later_parts.is_empty() and @question is not some(:unfinished_word(_))
}

// What a row has to say to fit a subject, apart from the line. Only `ok` has to give the doubt.
data Label { file: Text, text: Text, doubt: Text? }

type Reason = no_place | no_line | wrong_count(hyphens: Size) | disputed

// `unused` has a line for the list of doubts about each answer that settled nothing.
pub data Outcome { settled: Map<Subject, Reply> = Map(), unused: List<Text> = [] }

pub fn read(sheet: Str, bytes: [u8]) -> List<Answer> {
  questions.answered_rows(bytes).map(row => {
    reply = reply_in(row.answer)
      else fail Mistake { line: row.at, problem: :unknown_answer(row.answer) }
    line = unicode.trim(row.line).to_int()
      else fail Mistake { line: row.at, problem: :line_not_number(row.line) }
    Answer { sheet, row, reply, line }
  })
}

fn reply_in(cell: Str) -> Reply? {
  words = unicode.words(cell).map(word => word.lower_ascii())
  if words == ["ok"] { return :ok }
  fates = words.filter_map(word => Fate.from_name(word))
  if fates.size == words.size { :hyphens(fates) } else { none }
}

pub fn settle(book: [Page], subjects: [Subject], answers: [Answer]) -> Outcome {
  claim is_outcome(result, answers, subjects, book)
  claim every subject, _ in result.settled { subjects.has(subject) }

  var outcome = Outcome {}
  if answers.is_empty() { return outcome }
  labeled = by_label(book, subjects)
  replies = replies_by_subject(answers, labeled)
  prove every answer in answers {
    subject_for(answer, labeled) == target(answer, subjects, book)
  }

  for done, answer in answers {
    invariant every subject, reply in outcome.settled {
      is_agreed(subject, reply, answers, subjects, book)
    }

    invariant every earlier in answers[..done] {
      if is_usable(earlier, answers, subjects, book) {
        is_used(earlier, outcome.settled, subjects, book)
      } else {
        is_listed(earlier, outcome.unused)
      }
    }

    subject = subject_for(answer, labeled) else {
      reason: Reason = if labeled.has(answer.label()) { :no_line } else { :no_place }
      prove not is_usable(answer, answers, subjects, book)
      outcome.add_unused(answer, reason)
      continue
    }

    reply = answer.reply_to(subject)
    proof agreement(answer, subject, replies, answers, subjects, book)
    if objection(subject, reply, replies[subject]) is some(reason) {
      prove not is_usable(answer, answers, subjects, book)
      outcome.add_unused(answer, reason)
    } else {
      prove is_agreed(subject, reply, answers, subjects, book)
      prove is_usable(answer, answers, subjects, book)
      outcome.settled[subject] = reply
    }
  }

  outcome
}

// Why a reply can't settle its subject, if that's been given all of `replies`.
fn objection(subject: Subject, reply: Reply, replies: [Reply]) -> Reason? {
  if reply is :hyphens(fates) and fates.size != subject.later_parts.size {
    return :wrong_count(subject.later_parts.size)
  }

  if replies.any(other => other != reply) { :disputed } else { none }
}

fn Outcome.add_unused(edit self, answer: Answer, reason: Reason) {
  claim identical(@settled, old @settled)
  claim is_listed(answer, @unused)
  claim every other: Answer {
    if is_listed(other, old @unused) { is_listed(other, @unused) }
  }

  @unused.push(unused_line(answer, reason))
}

// The different replies that each subject is given.
fn replies_by_subject(
  answers: [Answer],
  labeled: Map<Label, List<Subject>>,
) -> Map<Subject, List<Reply>> {
  claim every subject: Subject {
    every reply: Reply {
      (result.get(subject) is some(given) and given.has(reply)) == any answer in answers {
        subject_for(answer, labeled) == subject and answer.reply_to(subject) == reply
      }
    }
  }

  var replies = Map<Subject, List<Reply>>()
  for answer in answers {
    subject = subject_for(answer, labeled) else continue
    replies.get_or_insert(subject, []).push_unique(answer.reply_to(subject))
  }

  replies
}

// A single fate stands for each of the word's hyphens.
fn Answer.reply_to(self, subject: Subject) -> Reply {
  :hyphens([fate]) = @reply else return @reply
  :hyphens(List.filled(subject.later_parts.size, fate))
}

fn Answer.label(self) -> Label {
  Label { file: @row.file, text: @row.text, doubt: if @reply is :ok { @row.doubt } else { none } }
}

fn by_label(book: [Page], subjects: [Subject]) -> Map<Label, List<Subject>> {
  claim every label: Label {
    (result.get(label) else []) == subjects.filter(subject => has_label(subject, label, book))
  }

  var labeled = Map<Label, List<Subject>>()
  for done, subject in subjects {
    invariant every label: Label {
      (labeled.get(label) else []) == subjects[..done].filter(each => has_label(each, label, book))
    }

    if subject.has_hyphens() {
      labeled.get_or_insert(label_of(book, subject, none), []).push(subject)
    }

    if subject.question is some(question) {
      labeled.get_or_insert(label_of(book, subject, doubts.message(question)), []).push(subject)
    }
  }

  labeled
}

fn label_of(book: [Page], subject: Subject, take doubt: Text?) -> Label {
  text = questions.text_at(book, subject.place, subject.later_parts)
  Label { file: book[subject.place.page].file, text, doubt }
}

// Pages get corrected, so the line only has to match where it tells two places apart.
fn subject_for(answer: Answer, labeled: Map<Label, List<Subject>>) -> Subject? {
  alike = try labeled.get(answer.label())
  if alike.size == 1 { return alike[0] }
  alike.first_where(subject => subject.place.line == answer.line)
}

// A cell or a sheet's name may have a line break, but a doubt is one line.
fn unused_line(answer: Answer, reason: Reason) -> Text {
  why = match reason {
    :no_place if answer.reply is :ok => "fits no doubt that can be accepted"
    :no_place => "fits no divided word that's finished and joined"
    :no_line => "fits several places, and none is at that line"
    :wrong_count(count) =>
      "has the wrong number of answers, as the word has {count.with_noun("hyphen", "hyphens")}"
    :disputed => "fits the same place as a row with another answer"
  }

  said = "\"{unicode.words(answer.row.answer).join(" ")}\" for {answer.row.file}:{answer.line}"
  printf.replace_control_chars("{answer.sheet}:{answer.row.at}: unused answer: {said} {why}") + "\n"
}

pub fn Outcome.is_open(self, doubt: Doubt) -> Bool { not @settled.has(Subject.of_doubt(doubt)) }

// Rewrites those words of a paragraph or a note whose hyphens are answered.
pub fn Outcome.apply(self, words: [Word]) -> List<Word> {
  claim is_applied(result, words, @settled)

  words.flat_map(word => {
    if word.tokens.size > 1 and @settled.get(Subject.of_word(word)) is some(:hyphens(fates)) {
      as_answered(word.tokens, fates)
    } else {
      [word]
    }
  })
}

// Writes a divided word as the user says, with a fate for each hyphen between its parts. That makes
// several words if any is `apart`.
fn as_answered(tokens: [Token], fates: [Fate]) -> List<Word> {
  require tokens.size == fates.size + 1
  claim result.flat_map(word => word.tokens) == tokens
  claim every word in result { word.tokens.size > 0 and is_as_answered(word, tokens, fates) }

  var words = List<Word>(), start = 0
  for last in 0..tokens.size {
    invariant words.flat_map(word => word.tokens) == tokens[..start]
    invariant start == 0 or start == tokens.size or fates[start - 1] is :apart
    invariant every at in start..last { at < fates.size and fates[at] is not :apart }

    if fates.get(last) is some(:join | :keep) { continue }
    parts = tokens[start..last + 1]
    joints = fates[start..last].map(fate => if fate is :join { Joint.removed } else { Joint.kept })
    words.push(Word { text: joining.spell(passages.texts_of(parts), joints), tokens: parts })
    start = last + 1
  }

  words
}

// The rest of this file defines the terms that the claims use.

// Only what the answers agree on is settled. Each answer is used if it can be, and else is listed.
pub spec fn is_outcome(
  outcome: Outcome,
  answers: [Answer],
  subjects: [Subject],
  book: [Page],
) -> Bool {
  (every subject, reply in outcome.settled { is_agreed(subject, reply, answers, subjects, book) })
    and every answer in answers {
      is_used(answer, outcome.settled, subjects, book)
        or (is_listed(answer, outcome.unused) and not is_usable(answer, answers, subjects, book))
    }
}

// The one place that an answer fits.
spec fn target(answer: Answer, subjects: [Subject], book: [Page]) -> Subject? {
  opaque

  claim if result is some(subject) { subjects.has(subject) }

  alike = subjects.filter(subject => has_label(subject, answer.label(), book))
  if alike.size == 1 { return alike[0] }
  alike.first_where(subject => subject.place.line == answer.line)
}

spec fn has_label(subject: Subject, label: Label, book: [Page]) -> Bool {
  book.get(subject.place.page)?.file == label.file
    and label.text == questions.text_at(book, subject.place, subject.later_parts)
    and if label.doubt is some(doubt) {
      subject.question is some(question) and doubts.message(question) == doubt
    } else {
      subject.later_parts.size > 0 and subject.question is not some(:unfinished_word(_))
    }
}

// Some answer fits the subject, and all that do give it this reply, which suits its hyphens.
spec fn is_agreed(
  subject: Subject,
  reply: Reply,
  answers: [Answer],
  subjects: [Subject],
  book: [Page],
) -> Bool {
  opaque

  (reply is not :hyphens(fates) or fates.size == subject.later_parts.size)
    and (any answer in answers { target(answer, subjects, book) == subject })
    and every answer in answers {
      if target(answer, subjects, book) == subject { answer.reply_to(subject) == reply }
    }
}

spec fn is_usable(answer: Answer, answers: [Answer], subjects: [Subject], book: [Page]) -> Bool {
  target(answer, subjects, book) is some(subject)
    and is_agreed(subject, answer.reply_to(subject), answers, subjects, book)
}

spec fn is_used(
  answer: Answer,
  settled: Map<Subject, Reply>,
  subjects: [Subject],
  book: [Page],
) -> Bool {
  target(answer, subjects, book) is some(subject) and settled.has(subject)
}

spec fn is_listed(answer: Answer, lines: [Text]) -> Bool {
  opaque

  any reason: Reason { lines.has(unused_line(answer, reason)) }
}

// The words have the same parts as before. Each is as it was, unless its own hyphens are answered.
pub spec fn is_applied(words: [Word], before: [Word], settled: Map<Subject, Reply>) -> Bool {
  opaque

  words.flat_map(word => word.tokens) == before.flat_map(word => word.tokens)
    and every word in words {
      any source in before { comes_from(word, source, settled) }
    }
}

spec fn comes_from(word: Word, source: Word, settled: Map<Subject, Reply>) -> Bool {
  if source.tokens.size > 1 and settled.get(Subject.of_word(source)) is some(:hyphens(fates)) {
    word.tokens.size > 0 and is_as_answered(word, source.tokens, fates)
  } else {
    word == source
  }
}

// The word is all the parts from one `apart` to the next, or to either end.
spec fn is_as_answered(word: Word, tokens: [Token], fates: [Fate]) -> Bool {
  opaque

  any start in 0..tokens.size { is_answered_from(word, tokens, fates, start) }
}

spec fn is_answered_from(word: Word, tokens: [Token], fates: [Fate], start: Int) -> Bool {
  last = start + word.tokens.size - 1
  0 <= start <= last <= fates.size
    and tokens.size == fates.size + 1
    and word.tokens == tokens[start..last + 1]
    and (start == 0 or fates[start - 1] is :apart)
    and (last == fates.size or fates[last] is :apart)
    and is_written_with(word, fates[start..last])
}

// Its parts have lost the hyphens that are answered with `join`, and are otherwise as typed.
spec fn is_written_with(word: Word, fates: [Fate]) -> Bool {
  any joints: List<Joint> {
    word.text == joining.joined(passages.texts_of(word.tokens), joints)
      and joints.size == fates.size
      and every at, fate in fates {
        (fate is :join and joints[at] is :removed) or (fate is :keep and joints[at] is :kept)
      }
  }
}
