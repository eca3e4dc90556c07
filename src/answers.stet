// Finds the one place that each of the user's answers fits, or says why it's unused.
import printf
import unicode
import ./doubts { Doubt, Question }
import ./hyphens { Fate, Word }
import ./pages { Page, Place }
import ./questions { Mistake, Row }

pub type Reply = ok | hyphens(List<Fate>)

// `row` is from the file named `sheet`. `reply` and `line` are what its cells mean.
pub data Answer { sheet: Text, row: Row, reply: Reply, line: Int }

// What an answer can be about: a doubt, or a divided word. A word and its doubt are one subject.
pub data Subject { place: Place, later_parts: List<Place>, question: Question? }

pub fn Subject.of_doubt(doubt: Doubt) -> Subject {
  Subject { place: doubt.place, later_parts: doubt.later_parts, question: doubt.question }
}

pub fn Subject.of_word(word: Word) -> Subject {
  Subject { place: word.place(), later_parts: word.later_parts(), question: word.question }
}

// Whether it's a divided word that's finished, and whose parts are joined.
fn Subject.has_hyphens(self) -> Bool {
  not @later_parts.is_empty() and @question is not some(:unfinished_word(_))
}

// What a row has to say to fit a subject, apart from the line. Only `ok` has to give the doubt.
data Label { file: Text, text: Text, doubt: Text? }

type Reason = no_place | no_line | wrong_count(hyphens: Size) | disputed

// `unused` has a line for the list of doubts about each answer that settled nothing.
pub data Outcome { settled: Map<Subject, Reply> = Map(), unused: List<Text> = [] }

pub fn read(sheet: Str, bytes: [u8]) -> List<Answer> {
  questions.answered_rows(bytes).map(row => {
    reply = reply_in(row.answer) else fail Mistake {
      line: row.at,
      message: "unknown answer \"{row.answer}\"; write join, keep, apart or ok",
    }

    line = unicode.trim(row.line).to_int()
      else fail Mistake { line: row.at, message: "the line \"{row.line}\" isn't a number" }
    Answer { sheet, row, reply, line }
  })
}

fn reply_in(cell: Str) -> Reply? {
  words = unicode.words(cell).map(word => word.lower_ascii())
  if words == ["ok"] { return :ok }
  fates = words.filter_map(word => Fate.from_name(word))
  if fates.size == words.size { :hyphens(fates) } else { none }
}

pub fn settle(book: [Page], subjects: [Subject], answers: [Answer]) -> Outcome {
  var outcome = Outcome {}
  if answers.is_empty() { return outcome }
  labeled = by_label(book, subjects)
  replies = replies_by_subject(answers, labeled)
  for answer in answers {
    subject = subject_for(answer, labeled) else {
      reason: Reason = if labeled.has(answer.label()) { :no_line } else { :no_place }
      outcome.unused.push(unused_line(answer, reason))
      continue
    }

    reply = answer.reply_to(subject)
    if reply is :hyphens(fates) and fates.size != subject.later_parts.size {
      outcome.unused.push(unused_line(answer, :wrong_count(subject.later_parts.size)))
    } else if replies[subject].any(other => other != reply) {
      outcome.unused.push(unused_line(answer, :disputed))
    } else {
      outcome.settled[subject] = reply
    }
  }

  outcome
}

// The different replies that each subject is given.
fn replies_by_subject(
  answers: [Answer],
  labeled: Map<Label, List<Subject>>,
) -> Map<Subject, List<Reply>> {
  var replies = Map<Subject, List<Reply>>()
  for answer in answers {
    subject = subject_for(answer, labeled) else continue
    replies.get_or_insert(subject, []).push_unique(answer.reply_to(subject))
  }

  replies
}

// A single fate stands for each of the word's hyphens.
fn Answer.reply_to(self, subject: Subject) -> Reply {
  :hyphens([fate]) = @reply else return @reply
  :hyphens(List.filled(subject.later_parts.size, fate))
}

fn Answer.label(self) -> Label {
  Label { file: @row.file, text: @row.text, doubt: if @reply is :ok { @row.doubt } else { none } }
}

fn by_label(book: [Page], subjects: [Subject]) -> Map<Label, List<Subject>> {
  var labeled = Map<Label, List<Subject>>()
  for subject in subjects {
    for label in labels_of(book, subject) { labeled.get_or_insert(label, []).push(subject) }
  }

  labeled
}

fn labels_of(book: [Page], subject: Subject) -> List<Label> {
  file = book[subject.place.page].file
  text = questions.text_at(book, subject.place, subject.later_parts)
  var labels = List<Label>()
  if subject.has_hyphens() { labels.push(Label { file, text, doubt: none }) }
  if subject.question is some(question) {
    labels.push(Label { file, text, doubt: doubts.message(question) })
  }

  labels
}

// Pages get corrected, so the line only has to match where it tells two places apart.
fn subject_for(answer: Answer, labeled: Map<Label, List<Subject>>) -> Subject? {
  alike = try labeled.get(answer.label())
  if alike.size == 1 { return alike[0] }
  alike.first_where(subject => subject.place.line == answer.line)
}

// A cell or a sheet's name may have a line break, but a doubt is one line.
fn unused_line(answer: Answer, reason: Reason) -> Text {
  why = match reason {
    :no_place if answer.reply is :ok => "fits no doubt that can be accepted"
    :no_place => "fits no divided word that's finished and joined"
    :no_line => "fits several places, and none is at that line"
    :wrong_count(count) =>
      "has the wrong number of answers, as the word has {count.with_noun("hyphen", "hyphens")}"
    :disputed => "fits the same place as a row with another answer"
  }

  said = "\"{unicode.words(answer.row.answer).join(" ")}\" for {answer.row.file}:{answer.line}"
  printf.replace_control_chars("{answer.sheet}:{answer.row.at}: unused answer: {said} {why}") + "\n"
}

pub fn Outcome.is_open(self, doubt: Doubt) -> Bool { not @settled.has(Subject.of_doubt(doubt)) }

// Rewrites those words of a paragraph or a note whose hyphens are answered.
pub fn Outcome.apply(self, words: [Word]) -> List<Word> {
  words.flat_map(word => {
    if word.tokens.size > 1 and @settled.get(Subject.of_word(word)) is some(:hyphens(fates)) {
      hyphens.as_answered(word.tokens, fates)
    } else {
      [word]
    }
  })
}
