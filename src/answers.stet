// Finds the one place that each of the user's answers fits, or says why it's unused.
import printf
import unicode
import ./doubts { Doubt, Question }
import ./pages { Page, Place }
import ./questions { Mistake, Row }

pub type Reply = ok

// `row` is from the file named `sheet`. `reply` and `line` are what its cells mean.
pub data Answer { sheet: Text, row: Row, reply: Reply, line: Int }

// What an answer can be about.
pub data Subject { place: Place, later_parts: List<Place>, question: Question? }

pub fn Subject.of_doubt(doubt: Doubt) -> Subject {
  Subject { place: doubt.place, later_parts: doubt.later_parts, question: doubt.question }
}

// What a row has to say to fit a subject, apart from the line.
data Label { file: Text, text: Text, doubt: Text? }

type Reason = no_doubt | no_line

// `unused` has a line for the list of doubts about each answer that settled nothing.
pub data Outcome { settled: Map<Subject, Reply> = Map(), unused: List<Text> = [] }

pub fn read(sheet: Str, bytes: [u8]) -> List<Answer> {
  questions.answered_rows(bytes).map(row => {
    reply = reply_in(row.answer)
      else fail Mistake { line: row.at, message: "unknown answer \"{row.answer}\"; write ok" }

    line = unicode.trim(row.line).to_int()
      else fail Mistake { line: row.at, message: "the line \"{row.line}\" isn't a number" }
    Answer { sheet, row, reply, line }
  })
}

fn reply_in(cell: Str) -> Reply? {
  words = unicode.words(cell).map(word => word.lower_ascii())
  if words == ["ok"] { :ok } else { none }
}

pub fn settle(book: [Page], subjects: [Subject], answers: [Answer]) -> Outcome {
  var outcome = Outcome {}
  if answers.is_empty() { return outcome }
  labeled = by_label(book, subjects)
  for answer in answers {
    if subject_for(answer, labeled) is some(subject) {
      outcome.settled[subject] = answer.reply
    } else {
      reason: Reason = if labeled.has(answer.label()) { :no_line } else { :no_doubt }
      outcome.unused.push(unused_line(answer, reason))
    }
  }

  outcome
}

fn Answer.label(self) -> Label {
  Label { file: @row.file, text: @row.text, doubt: @row.doubt }
}

fn by_label(book: [Page], subjects: [Subject]) -> Map<Label, List<Subject>> {
  var labeled = Map<Label, List<Subject>>()
  for subject in subjects {
    for label in labels_of(book, subject) { labeled.get_or_insert(label, []).push(subject) }
  }

  labeled
}

fn labels_of(book: [Page], subject: Subject) -> List<Label> {
  file = book[subject.place.page].file
  text = questions.text_at(book, subject.place, subject.later_parts)
  var labels = List<Label>()
  if subject.question is some(question) {
    labels.push(Label { file, text, doubt: doubts.message(question) })
  }

  labels
}

// Pages get corrected, so the line only has to match where it tells two places apart.
fn subject_for(answer: Answer, labeled: Map<Label, List<Subject>>) -> Subject? {
  alike = try labeled.get(answer.label())
  if alike.size == 1 { return alike[0] }
  alike.first_where(subject => subject.place.line == answer.line)
}

// A cell or a sheet's name may have a line break, but a doubt is one line.
fn unused_line(answer: Answer, reason: Reason) -> Text {
  why = match reason {
    :no_doubt => "fits no doubt that can be accepted"
    :no_line => "fits several places, and none is at that line"
  }

  said = "\"{unicode.words(answer.row.answer).join(" ")}\" for {answer.row.file}:{answer.line}"
  printf.replace_control_chars("{answer.sheet}:{answer.row.at}: unused answer: {said} {why}") + "\n"
}
