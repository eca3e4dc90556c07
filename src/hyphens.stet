// Mends divided words, and decides whether each hyphen at the end of a line belongs.
import ./doubts { Doubt, Question }
import ./evidence { Lexicon }
import ./hyphen_doubts
import ./joining { Choice, Joint }
import ./pages { Place }
import ./passages { Passage, Token }
import ./punctuation
import ./ranges
import ./runs
import ./spelling

// A word of the reading text, with its punctuation, and what it was made from.
pub data Word { text: Text, tokens: List<Token>, question: Question? = none }

// Where the word starts.
pub fn Word.place(self) -> Place { @tokens[0].place }

pub fn Word.last_place(self) -> Place { @tokens[@tokens.size - 1].place }

pub fn Word.later_parts(self) -> List<Place> { @tokens[1..].map(token => token.place) }

pub fn Word.doubt(self) -> Doubt? {
  Doubt { place: @place(), question: try @question, later_parts: @later_parts() }
}

// The words that follow a hyphen which stands for a shared ending, as in "Forst- und Jagdrecht".
const conjunctions: List<Text> = [
  "und", "undt", "unnd", "unndt", "vnd", "vndt", "vnnd", "vnndt", "u.", "&",
  "oder", "od.", "sowie", "bzw.",
]

pub fn mend_all(all: [Passage], lexicon: Lexicon) -> List<List<Word>> {
  claim tokens_in(result) == all.flat_map(passage => passage)
  claim every words in result { has_whole_words(words) and are_settled(words, lexicon) }
  claim every words in result {
    every word in words { is_known(word, lexicon) or is_as_typed(word) }
  }

  all.map(passage => mend(passage, lexicon))
}

fn mend(passage: Passage, lexicon: Lexicon) -> List<Word> {
  // Each typed piece goes into just one word, in order, and keeps its place.
  claim result.flat_map(word => word.tokens) == passage
  claim every word in result { is_known(word, lexicon) or is_as_typed(word) }
  claim has_whole_words(result)
  claim are_settled(result, lexicon)

  words = runs.gather(passage, (token, next) => {
    token.is_divided and not is_suspended(passage, next, lexicon)
  })

  prove every at in 1..words.size {
    if words[at - 1][words[at - 1].size - 1].is_divided {
      conjunctions.has(spelling.key(words[at][0].shown()))
    }
  }

  var mended = List<Word>()
  for at, tokens in words {
    invariant mended.size == at and every done in 0..at { mended[done].tokens == words[done] }
    invariant if 0 < at == words.size and words[at - 1][words[at - 1].size - 1].is_divided {
      mended[at - 1].question is some(:unfinished_word(_))
    }

    is_unfinished = at + 1 == words.size and tokens[tokens.size - 1].is_divided
    mended.push(if is_unfinished { unfinished(tokens) } else { mend_word(tokens, lexicon) })
  }

  mended
}

// Whether the hyphen before `next` ends its word, which it doesn't in a known word such as "Geb-"
// and "und".
fn is_suspended(passage: Passage, next: Token, lexicon: Lexicon) -> Bool {
  claim if result { conjunctions.has(spelling.key(next.shown())) }

  if not conjunctions.has(spelling.key(next.shown())) { return false }

  // `next` is the first token of its line.
  at = passage.partition_point(token => token.place < next.place)
  start = (passage[..at].find_last_where(token => not token.is_divided) else -1) + 1
  choices = known_choices(without_punctuation(passages.texts_of(passage[start..at + 1])), lexicon)
  not choices.any(choice => choice.joints.last() is some(:removed))
}

fn unfinished(tokens: [Token]) -> Word {
  text = passages.texts_of(tokens).join("")
  Word { text, tokens, question: :unfinished_word(text) }
}

// In a narrow margin, a word can be divided more than once.
fn mend_word(tokens: [Token], lexicon: Lexicon) -> Word {
  claim result.tokens == tokens
  claim is_known(result, lexicon) or is_as_typed(result)
  claim if is_known_as_one(tokens, lexicon) { is_known(result, lexicon) }

  if tokens.size == 1 { return Word { text: tokens[0].shown(), tokens } }
  typed = passages.texts_of(tokens)
  as_typed = typed.join("")
  parts = without_punctuation(typed)
  choices = known_choices(parts, lexicon)

  // The commonest spelling wins, and a tie keeps the hyphen.
  best = choices.max_by(choice => {
    count = if closes_range(choice, parts) { 0 } else { lexicon.count(choice.word) }
    (count, choice.joints.count(joint => joint is :kept))
  })
    else return Word { text: as_typed, tokens, question: hyphen_doubts.about_unknown(typed, parts) }

  question = hyphen_doubts.about_choice(typed, parts, best, choices, lexicon)
  word = Word { text: joining.spell(typed, best.joints), tokens, question }
  prove is_joined_as(word, spelling.key(best.word), lexicon.is_listed(best.word))
  prove is_known(word, lexicon)
  word
}

// Leaves out whatever is before the divided word in its first part, and after it in its last.
// Punctuation beside the hyphen stays, or "Veit" would be evidence about "St.-" and "Veit".
fn without_punctuation(typed: [Text]) -> List<Text> {
  claim is_inner(result, typed)

  var parts = copy typed
  first = punctuation.trailing_word(typed[0])
  last = punctuation.leading_word(typed[typed.size - 1])
  if spelling.has_spelling(first) { parts[0] = first }
  if spelling.has_spelling(last) { parts[typed.size - 1] = last }
  parts
}

// The ways to join the parts that give a known spelling. The word list overrules the book.
fn known_choices(parts: [Text], lexicon: Lexicon) -> List<Choice> {
  claim every choice in result { is_way_to_join(choice, parts) and lexicon.has(choice.word) }
  claim every choice in result {
    lexicon.is_listed(choice.word) or keeps_ranges(choice.joints, parts)
  }

  claim if result.is_empty() { not is_word_in(parts, lexicon) }

  if parts.any(part => not spelling.has_spelling(part)) { return [] }
  var ways: List<List<Joint>> = [List.filled(parts.size - 1, Joint.removed)]
  for form in lexicon.forms_of(parts.join("")) {
    invariant every joints in ways { joining.fits(joints, parts) }

    ways.push_unique(joining.joints_like(form, parts))
  }

  prove every joints in ways { joining.fits(joints, parts) }
  choices = ways.map(joints => Choice { joints, word: joining.spell(parts, joints) })
  listed = choices.filter(choice => lexicon.is_listed(choice.word))
  if not listed.is_empty() { return listed }
  choices.filter(choice => lexicon.has(choice.word) and not closes_range(choice, parts))
}

// The book is no evidence for such a choice, since its "IV" says nothing about "I-V".
fn closes_range(choice: Choice, parts: [Text]) -> Bool {
  any at, joint in choice.joints {
    joint is not :kept and ranges.is_range(parts[at], parts[at + 1])
  }
}

// The rest of this file defines the terms that the claims use.

pub spec fn tokens_in(mended: [List<Word>]) -> [Token] {
  mended.flat_map(words => words).flat_map(word => word.tokens)
}

// Pieces are joined only at a hyphen that ends a line. They're joined at every such hyphen, unless
// it's before a conjunction, or the word is doubted as unfinished.
pub spec fn has_whole_words(words: [Word]) -> Bool {
  every at, word in words {
    last = word.tokens.size - 1
    last >= 0
      and (every part in 0..last { word.tokens[part].is_divided })
      and (not word.tokens[last].is_divided
        or if words.get(at + 1) is some(next) {
          next.tokens.first() is some(token) and conjunctions.has(spelling.key(token.shown()))
        } else {
          word.question is some(:unfinished_word(_))
        })
  }
}

// The word has all its hyphens, and raises a doubt if it was divided.
pub spec fn is_as_typed(word: Word) -> Bool {
  word.text == word.tokens.map(token => token.shown()).join("")
    and (word.tokens.size == 1 or word.question is not none)
}

// The word is its parts, joined in a way that gives a spelling from the book or the word list.
pub spec fn is_known(word: Word, lexicon: Lexicon) -> Bool {
  opaque

  any spelled: Text {
    is_joined_as(word, spelled, lexicon.lists_key(spelled)) and lexicon.has_key(spelled)
  }
}

// The word is its parts, joined in some way, and without its punctuation it has the key `spelled`.
// A range has kept its hyphen, unless that spelling is in the word list.
pub spec fn is_joined_as(word: Word, spelled: Str, is_listed: Bool) -> Bool {
  opaque

  typed = passages.texts_of(word.tokens)
  any parts: List<Text> {
    any choice: Choice {
      is_inner(parts, typed)
        and is_way_to_join(choice, parts)
        and word.text == joining.joined(typed, choice.joints)
        and spelling.key(choice.word) == spelled
        and (is_listed or keeps_ranges(choice.joints, parts))
    }
  }
}

// The parts are what was typed, less anything that punctuation sets apart at either end.
spec fn is_inner(parts: [Text], typed: [Text]) -> Bool {
  last = typed.size - 1
  parts.size == typed.size
    and (last < 1
      or (punctuation.is_cut_before_word(parts[0], typed[0])
        and punctuation.is_cut_after_word(parts[last], typed[last])
        and every at in 1..last { parts[at] == typed[at] }))
}

// Every part has some spelling, and a k only turns into a c before another k.
spec fn is_way_to_join(choice: Choice, parts: [Text]) -> Bool {
  joining.fits(choice.joints, parts)
    and choice.word == joining.joined(parts, choice.joints)
    and every part in parts { spelling.has_spelling(part) }
}

spec fn keeps_ranges(joints: [Joint], parts: [Text]) -> Bool {
  joints.size + 1 == parts.size and every at, joint in joints {
    joint is :kept or not ranges.is_range(parts[at], parts[at + 1])
  }
}

// A word that's known without its hyphens is always settled, if it's finished. A range has to be
// known so from the word list.
pub spec fn are_settled(words: [Word], lexicon: Lexicon) -> Bool {
  opaque

  every word in words {
    if word.tokens.last() is some(last)
        and not last.is_divided
        and is_known_as_one(word.tokens, lexicon) {
      is_known(word, lexicon)
    }
  }
}

spec fn is_known_as_one(tokens: [Token], lexicon: Lexicon) -> Bool {
  opaque

  tokens.size > 1 and is_word_in(without_punctuation(passages.texts_of(tokens)), lexicon)
}

spec fn is_word_in(parts: [Text], lexicon: Lexicon) -> Bool {
  parts.size > 0
    and (every part in parts { spelling.has_spelling(part) })
    and if any at in 0..parts.size - 1 { ranges.is_range(parts[at], parts[at + 1]) } {
      lexicon.is_listed(joining.spell(parts, List.filled(parts.size - 1, Joint.removed)))
    } else {
      lexicon.has(joining.spell(parts, List.filled(parts.size - 1, Joint.removed)))
    }
}
