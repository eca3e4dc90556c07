// Mends divided words, and decides whether each hyphen at the end of a line belongs.
import ./doubts { Doubt, Question, Tally }
import ./passages { Passage, Token }
import ./runs
import ./spelling { Lexicon }

// A word of the reading text, with its punctuation, and what it was made from.
pub data Word { text: Text, tokens: List<Token>, question: Question? = none }

// What becomes of the hyphen between two parts of a word.
type Joint = removed | kept

// A way to join a word's parts, and the spelling that comes of it.
data Choice { joints: List<Joint>, word: Text }

// Learns the spellings of a passage. The parts of a divided word are no evidence of anything.
pub fn learn(edit lexicon: Lexicon, passage: Passage) {
  var follows_hyphen = false
  for token in passage {
    if not follows_hyphen and not token.is_divided { lexicon.add_from_book(token.text) }
    follows_hyphen = token.is_divided
  }
}

pub fn mend(passage: Passage, lexicon: Lexicon) -> List<Word> {
  runs.gather(passage, (token, _) => token.is_divided).map(tokens => mend_word(tokens, lexicon))
}

pub fn Word.doubt(self) -> Doubt? { Doubt { place: @tokens[0].place, question: try @question } }

// In a narrow margin, a word can be divided more than once.
fn mend_word(tokens: [Token], lexicon: Lexicon) -> Word {
  typed = tokens.map(token => token.text[..])
  as_typed = typed.join("")
  if tokens[tokens.size - 1].is_divided {
    return Word { text: as_typed, tokens, question: :unfinished_word(as_typed) }
  }

  if tokens.size == 1 { return Word { text: as_typed, tokens } }
  parts = without_punctuation(typed)
  choices = known_choices(parts, lexicon)

  // The commonest spelling wins, and a tie keeps the hyphen.
  best = choices.max_by(choice => {
    (lexicon.count(choice.word), choice.joints.count(joint => joint is :kept))
  }) else return Word { text: as_typed, tokens, question: :unsettled_hyphen(parts.join("")) }

  Word { text: spell(typed, best.joints), tokens, question: dispute(best, choices, lexicon) }
}

fn dispute(best: Choice, choices: [Choice], lexicon: Lexicon) -> Question? {
  if choices.size == 1 { return none }
  found = choices.map(choice => Tally { word: choice.word, count: lexicon.count(choice.word) })
  :disputed_hyphen(best.word, found)
}

// Leaves out whatever is before the divided word in its first part, and after it in its last.
// Punctuation beside the hyphen stays, or "Veit" would be evidence about "St.-" and "Veit".
fn without_punctuation(typed: [Str]) -> List<Str> {
  from typed

  var parts = copy typed
  first = spelling.trailing_word(typed[0])
  last = spelling.leading_word(typed[typed.size - 1])
  if not spelling.letters(first).is_empty() { parts[0] = first }
  if not spelling.letters(last).is_empty() { parts[typed.size - 1] = last }
  parts
}

// The ways to join the parts that give a known spelling. The word list overrules the book.
fn known_choices(parts: [Str], lexicon: Lexicon) -> List<Choice> {
  // A dash isn't the rest of a word.
  if parts.any(part => spelling.letters(part).is_empty()) { return [] }
  var ways: List<List<Joint>> = [List.filled(parts.size - 1, Joint.removed)]
  for form in lexicon.hyphenated_forms(parts.join("")) {
    ways.push_unique(joints_like(form, parts))
  }

  choices = ways.map(joints => Choice { joints, word: spell(parts, joints) })
  listed = choices.filter(choice => lexicon.is_listed(choice.word))
  if listed.is_empty() { choices.filter(choice => lexicon.has(choice.word)) } else { listed }
}

// Keeps the hyphens that `form`, a key with the same letters as the parts, has too.
fn joints_like(form: Str, parts: [Str]) -> List<Joint> {
  hyphens = Set.of(ends_of(form.split('-').list()))
  ends_of(parts[..parts.size - 1]).map(end => if hyphens.has(end) { :kept } else { :removed })
}

// Where each part ends, among the letters of them all.
fn ends_of(parts: [Str]) -> List<Int> {
  var ends = List<Int>()
  for part in parts {
    ends.push((ends.last() else 0) + spelling.letters(part).size)
  }

  ends
}

// Writes the parts as one word. There's a joint after each but the last.
fn spell(parts: [Str], joints: [Joint]) -> Text {
  var word = ""
  for at, joint in joints {
    word.add(match joint {
      :kept => parts[at]
      :removed => spelling.before_hyphen(parts[at]) else panic("a divided part ends in a hyphen")
    })
  }

  word + parts[joints.size]
}
