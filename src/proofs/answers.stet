// Lemmas for the claims in answers.stet.
part of answers

proof fn agreement(
  answer: Answer,
  subject: Subject,
  replies: Map<Subject, List<Reply>>,
  answers: [Answer],
  subjects: [Subject],
  book: [Page],
) {
  require answers.has(answer), target(answer, subjects, book) == subject
  require every reply: Reply {
    (replies.get(subject) is some(given) and given.has(reply)) == any other in answers {
      target(other, subjects, book) == subject and other.reply_to(subject) == reply
    }
  }

  claim every reply: Reply {
    if answer.reply_to(subject) == reply {
      is_agreed(subject, reply, answers, subjects, book)
        == ((reply is not :hyphens(fates) or fates.size == subject.later_parts.size)
          and every other in (replies.get(subject) else []) { other == reply })
    }
  }
}
