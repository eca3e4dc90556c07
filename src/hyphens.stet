// Mends divided words, and decides whether each hyphen at the end of a line belongs.
import ./characters
import ./doubts { Doubt, Question, Tally }
import ./evidence { Lexicon }
import ./line_ends
import ./pages { Place }
import ./passages { Passage, Token }
import ./punctuation
import ./ranges
import ./runs
import ./spelling

// A word of the reading text, with its punctuation, and what it was made from.
pub data Word { text: Text, tokens: List<Token>, question: Question? = none }

// What becomes of the hyphen between two parts of a word. German used to divide ck as k-k, so
// `as_ck` removes the hyphen and turns the k before it back into a c.
type Joint = removed | kept | as_ck

// What the user says is to become of a hyphen at the end of a line.
pub type Fate = join | keep | apart

// The words that follow a hyphen which stands for a shared ending, as in "Forst- und Jagdrecht".
const conjunctions: List<Text> = [
  "und", "undt", "unnd", "unndt", "vnd", "vndt", "vnnd", "vnndt", "u.", "&",
  "oder", "od.", "sowie", "bzw.",
]

// A way to join a word's parts, and the spelling that comes of it.
data Choice { joints: List<Joint>, word: Text }

// The word is its parts, joined in a way that gives a spelling from the book or the word list.
pub spec fn is_known(word: Word, lexicon: Lexicon) -> Bool {
  opaque

  any spelled: Text {
    is_joined_as(word, spelled, lexicon.lists_key(spelled)) and lexicon.has_key(spelled)
  }
}

// The word is its parts, joined in some way, and without its punctuation it has the key `spelled`.
// A range has kept its hyphen, unless that spelling is in the word list.
pub spec fn is_joined_as(word: Word, spelled: Str, is_listed: Bool) -> Bool {
  opaque

  typed = texts_of(word.tokens)
  any parts: List<Text> {
    any choice: Choice {
      is_inner(parts, typed)
        and is_way_to_join(choice, parts)
        and word.text == joined(typed, choice.joints)
        and spelling.key(choice.word) == spelled
        and (is_listed or keeps_ranges(choice.joints, parts))
    }
  }
}

// Every part has some spelling, and a k only turns into a c before another k.
spec fn is_way_to_join(choice: Choice, parts: [Text]) -> Bool {
  fits(choice.joints, parts)
    and choice.word == joined(parts, choice.joints)
    and every part in parts { spelling.has_spelling(part) }
}

spec fn fits(joints: [Joint], parts: [Text]) -> Bool {
  joints.size + 1 == parts.size and every at, joint in joints {
    joint is not :as_ck
      or meet_at("k", parts[at], parts[at + 1])
      or meet_at("K", parts[at], parts[at + 1])
  }
}

spec fn keeps_ranges(joints: [Joint], parts: [Text]) -> Bool {
  joints.size + 1 == parts.size and every at, joint in joints {
    joint is :kept or not ranges.is_range(parts[at], parts[at + 1])
  }
}

// The letter is on both sides of the hyphen between two parts.
spec fn meet_at(letter: Str, part: Str, next: Str) -> Bool {
  line_ends.before_hyphen(part) is some(letters)
    and characters.without_soft_hyphens(letters).ends_with(letter)
    and characters.without_soft_hyphens(next).starts_with(letter)
}

// The word has all its hyphens, and raises a doubt if it was divided.
pub spec fn is_as_typed(word: Word) -> Bool {
  word.text == word.tokens.map(token => token.shown()).join("")
    and (word.tokens.size == 1 or word.question is not none)
}

// Pieces are joined only at a hyphen that ends a line. They're joined at every such hyphen, unless
// it's before a conjunction, or the word is doubted as unfinished.
pub spec fn has_whole_words(words: [Word]) -> Bool {
  every at, word in words {
    last = word.tokens.size - 1
    last >= 0
      and (every part in 0..last { word.tokens[part].is_divided })
      and (not word.tokens[last].is_divided
        or if words.get(at + 1) is some(next) {
          next.tokens.first() is some(token) and conjunctions.has(spelling.key(token.shown()))
        } else {
          word.question is some(:unfinished_word(_))
        })
  }
}

// A word that's known without its hyphens is always settled, if it's finished. A range has to be
// known so from the word list.
pub spec fn are_settled(words: [Word], lexicon: Lexicon) -> Bool {
  opaque

  every word in words {
    if word.tokens.last() is some(last)
        and not last.is_divided
        and is_known_as_one(word.tokens, lexicon) {
      is_known(word, lexicon)
    }
  }
}

spec fn is_known_as_one(tokens: [Token], lexicon: Lexicon) -> Bool {
  opaque

  tokens.size > 1 and is_word_in(without_punctuation(texts_of(tokens)), lexicon)
}

spec fn is_word_in(parts: [Text], lexicon: Lexicon) -> Bool {
  parts.size > 0
    and (every part in parts { spelling.has_spelling(part) })
    and if any at in 0..parts.size - 1 { ranges.is_range(parts[at], parts[at + 1]) } {
      lexicon.is_listed(spell(parts, List.filled(parts.size - 1, Joint.removed)))
    } else {
      lexicon.has(spell(parts, List.filled(parts.size - 1, Joint.removed)))
    }
}

pub spec fn tokens_in(mended: [List<Word>]) -> [Token] {
  mended.flat_map(words => words).flat_map(word => word.tokens)
}

pub fn mend_all(all: [Passage], lexicon: Lexicon) -> List<List<Word>> {
  claim tokens_in(result) == all.flat_map(passage => passage)
  claim every words in result { has_whole_words(words) and are_settled(words, lexicon) }
  claim every words in result {
    every word in words { is_known(word, lexicon) or is_as_typed(word) }
  }

  all.map(passage => mend(passage, lexicon))
}

fn mend(passage: Passage, lexicon: Lexicon) -> List<Word> {
  // Each typed piece goes into just one word, in order, and keeps its place.
  claim result.flat_map(word => word.tokens) == passage
  claim every word in result { is_known(word, lexicon) or is_as_typed(word) }
  claim has_whole_words(result)
  claim are_settled(result, lexicon)

  words = runs.gather(passage, (token, next) => {
    token.is_divided and not is_suspended(passage, next, lexicon)
  })

  prove every at in 1..words.size {
    if words[at - 1][words[at - 1].size - 1].is_divided {
      conjunctions.has(spelling.key(words[at][0].shown()))
    }
  }

  var mended = List<Word>()
  for at, tokens in words {
    invariant mended.size == at and every done in 0..at { mended[done].tokens == words[done] }
    invariant if 0 < at == words.size and words[at - 1][words[at - 1].size - 1].is_divided {
      mended[at - 1].question is some(:unfinished_word(_))
    }

    is_unfinished = at + 1 == words.size and tokens[tokens.size - 1].is_divided
    mended.push(if is_unfinished { unfinished(tokens) } else { mend_word(tokens, lexicon) })
  }

  mended
}

// Whether the hyphen before `next` ends its word, which it doesn't in a known word such as "Geb-"
// and "und".
fn is_suspended(passage: Passage, next: Token, lexicon: Lexicon) -> Bool {
  claim if result { conjunctions.has(spelling.key(next.shown())) }

  if not conjunctions.has(spelling.key(next.shown())) { return false }

  // `next` is the first token of its line.
  at = passage.partition_point(token => token.place < next.place)
  start = (passage[..at].find_last_where(token => not token.is_divided) else -1) + 1
  choices = known_choices(without_punctuation(texts_of(passage[start..at + 1])), lexicon)
  not choices.any(choice => choice.joints.last() is some(:removed))
}

fn unfinished(tokens: [Token]) -> Word {
  text = texts_of(tokens).join("")
  Word { text, tokens, question: :unfinished_word(text) }
}

fn texts_of(tokens: [Token]) -> List<Text> {
  claim result == tokens.map(token => token.shown())

  tokens.map(token => token.shown())
}

// Where the word starts.
pub fn Word.place(self) -> Place { @tokens[0].place }

pub fn Word.last_place(self) -> Place { @tokens[@tokens.size - 1].place }

pub fn Word.later_parts(self) -> List<Place> { @tokens[1..].map(token => token.place) }

pub fn Word.doubt(self) -> Doubt? {
  Doubt { place: @place(), question: try @question, later_parts: @later_parts() }
}

// In a narrow margin, a word can be divided more than once.
fn mend_word(tokens: [Token], lexicon: Lexicon) -> Word {
  claim result.tokens == tokens
  claim is_known(result, lexicon) or is_as_typed(result)
  claim if is_known_as_one(tokens, lexicon) { is_known(result, lexicon) }

  if tokens.size == 1 { return Word { text: tokens[0].shown(), tokens } }
  typed = texts_of(tokens)
  as_typed = typed.join("")
  parts = without_punctuation(typed)
  choices = known_choices(parts, lexicon)

  // The commonest spelling wins, and a tie keeps the hyphen.
  best = choices.max_by(choice => {
    count = if closes_range(choice, parts) { 0 } else { lexicon.count(choice.word) }
    (count, choice.joints.count(joint => joint is :kept))
  }) else {
    kept = quote(parts.join(""), typed)
    return Word { text: as_typed, tokens, question: :unsettled_hyphen(kept) }
  }

  question = question_about(typed, best, choices, lexicon)
  word = Word { text: spell(typed, best.joints), tokens, question }
  prove is_joined_as(word, spelling.key(best.word), lexicon.is_listed(best.word))
  prove is_known(word, lexicon)
  word
}

fn question_about(typed: [Text], best: Choice, choices: [Choice], lexicon: Lexicon) -> Question? {
  if choices.size == 1 {
    changes_letter = best.joints.has(:as_ck) and not lexicon.is_listed(best.word)
    if not changes_letter { return none }
    return :restored_ck(quote(without_punctuation(typed).join(""), typed), quote(best.word, typed))
  }

  found = choices.map(choice => {
    Tally { word: quote(choice.word, typed), count: lexicon.count(choice.word) }
  })

  :disputed_hyphen(quote(best.word, typed), found)
}

// How a doubt gives a spelling of the typed parts. A bracket that was left out as punctuation comes
// back, if the word has the other of its pair.
fn quote(word: Str, typed: [Text]) -> Text {
  if not spelling.has_bracket(word) { return word }
  parts = without_punctuation(typed)
  last = typed.size - 1
  (before, after) = (typed[0].trim_suffix(parts[0]), typed[last].trim_prefix(parts[last]))
  spelling.with_paired_brackets(before, word, after)
}

// Writes a divided word as the user says, with a fate for each hyphen between its parts. That makes
// several words if any is `apart`.
pub fn as_answered(tokens: [Token], fates: [Fate]) -> List<Word> {
  require tokens.size == fates.size + 1
  claim result.flat_map(word => word.tokens) == tokens
  claim every word in result { word.tokens.size > 0 and is_as_answered(word, tokens, fates) }

  var words = List<Word>(), start = 0
  for last in 0..tokens.size {
    invariant words.flat_map(word => word.tokens) == tokens[..start]
    invariant start == 0 or start == tokens.size or fates[start - 1] is :apart
    invariant every at in start..last { at < fates.size and fates[at] is not :apart }

    if fates.get(last) is some(:join | :keep) { continue }
    parts = tokens[start..last + 1]
    joints = fates[start..last].map(fate => if fate is :join { Joint.removed } else { Joint.kept })
    words.push(Word { text: spell(texts_of(parts), joints), tokens: parts })
    start = last + 1
  }

  words
}

// The word is all the parts from one `apart` to the next, or to either end.
pub spec fn is_as_answered(word: Word, tokens: [Token], fates: [Fate]) -> Bool {
  opaque

  any start in 0..tokens.size { is_stretch_of(word, tokens, fates, start) }
}

spec fn is_stretch_of(word: Word, tokens: [Token], fates: [Fate], start: Int) -> Bool {
  last = start + word.tokens.size - 1
  0 <= start <= last <= fates.size
    and tokens.size == fates.size + 1
    and word.tokens == tokens[start..last + 1]
    and (start == 0 or fates[start - 1] is :apart)
    and (last == fates.size or fates[last] is :apart)
    and is_written_with(word, fates[start..last])
}

// Its parts have lost the hyphens that are answered with `join`, and are otherwise as typed.
spec fn is_written_with(word: Word, fates: [Fate]) -> Bool {
  any joints: List<Joint> {
    word.text == joined(texts_of(word.tokens), joints)
      and joints.size == fates.size
      and every at, fate in fates {
        (fate is :join and joints[at] is :removed) or (fate is :keep and joints[at] is :kept)
      }
  }
}

// The parts are what was typed, less anything that punctuation sets apart at either end.
spec fn is_inner(parts: [Text], typed: [Text]) -> Bool {
  last = typed.size - 1
  parts.size == typed.size
    and (last < 1
      or (punctuation.is_cut_before_word(parts[0], typed[0])
        and punctuation.is_cut_after_word(parts[last], typed[last])
        and every at in 1..last { parts[at] == typed[at] }))
}

// Leaves out whatever is before the divided word in its first part, and after it in its last.
// Punctuation beside the hyphen stays, or "Veit" would be evidence about "St.-" and "Veit".
fn without_punctuation(typed: [Text]) -> List<Text> {
  claim is_inner(result, typed)

  var parts = copy typed
  first = punctuation.trailing_word(typed[0])
  last = punctuation.leading_word(typed[typed.size - 1])
  if spelling.has_spelling(first) { parts[0] = first }
  if spelling.has_spelling(last) { parts[typed.size - 1] = last }
  parts
}

// The ways to join the parts that give a known spelling. The word list overrules the book.
fn known_choices(parts: [Text], lexicon: Lexicon) -> List<Choice> {
  claim every choice in result { is_way_to_join(choice, parts) and lexicon.has(choice.word) }
  claim every choice in result {
    lexicon.is_listed(choice.word) or keeps_ranges(choice.joints, parts)
  }

  claim if result.is_empty() { not is_word_in(parts, lexicon) }

  if parts.any(part => not spelling.has_spelling(part)) { return [] }
  var ways: List<List<Joint>> = [List.filled(parts.size - 1, Joint.removed)]
  for form in lexicon.forms_of(parts.join("")) {
    invariant every joints in ways { fits(joints, parts) }

    ways.push_unique(joints_like(form, parts))
  }

  prove every joints in ways { fits(joints, parts) }
  choices = ways.map(joints => Choice { joints, word: spell(parts, joints) })
  listed = choices.filter(choice => lexicon.is_listed(choice.word))
  if not listed.is_empty() { return listed }
  choices.filter(choice => lexicon.has(choice.word) and not closes_range(choice, parts))
}

// The book is no evidence for such a choice, since its "IV" says nothing about "I-V".
fn closes_range(choice: Choice, parts: [Text]) -> Bool {
  any at, joint in choice.joints {
    joint is not :kept and ranges.is_range(parts[at], parts[at + 1])
  }
}

fn divides_ck(part: Str, next: Str) -> Bool {
  before = characters.without_soft_hyphens(stem(part))
  after = characters.without_soft_hyphens(next)
  (before.ends_with("k") and after.starts_with("k"))
    or (before.ends_with("K") and after.starts_with("K"))
}

// Joins the parts as `form` does, which is a key with the same outline.
fn joints_like(form: Str, parts: [Text]) -> List<Joint> {
  claim fits(result, parts)

  spelled = spelling.unhyphenated(form)
  hyphens = Set.of(ends_of(form.split('-').map(part => copy part)))
  ends = ends_of(parts)
  List.filled_by(parts.size - 1, at => {
    if hyphens.has(ends[at]) {
      Joint.kept
    } else if divides_ck(parts[at], parts[at + 1]) and spelled.get(ends[at] - 1) == 'c' {
      Joint.as_ck
    } else {
      Joint.removed
    }
  })
}

// Where each part ends, in the unhyphenated spelling of them all.
fn ends_of(parts: [Text]) -> List<Int> {
  claim result.size == parts.size

  var ends = List<Int>()
  for part in parts {
    ends.push((ends.last() else 0) + spelling.unhyphenated(part).size)
  }

  ends
}

spec fn joined(parts: [Text], joints: [Joint]) -> [u8] {
  if parts.size <= joints.size { return [] }
  range_list(0, joints.size).flat_map(at => written(parts[at], joints[at])) + parts[joints.size]
}

// Nothing is left out of a part but its final hyphen, and nothing is changed but the k before that.
spec fn written(part: [u8], joint: Joint) -> [u8] {
  letters = part[..part.size - line_ends.hyphen_size(part)]
  match joint {
    :kept => part
    :removed => letters
    :as_ck => {
      at = letters.find_last_where(byte => byte is 'k' | 'K') else return letters
      letters[..at] + (if letters[at] == 'k' { "c" } else { "C" }) + letters[at + 1..]
    }
  }
}

// Writes the parts as one word. There's a joint after each but the last.
fn spell(parts: [Text], joints: [Joint]) -> Text {
  claim result == joined(parts, joints)

  var word = ""
  for at, joint in joints {
    invariant word == range_list(0, at).flat_map(done => written(parts[done], joints[done]))

    match joint {
      :kept => word.add(parts[at])
      :removed => word.add(stem(parts[at]))
      :as_ck => word.add(with_final_c(stem(parts[at])))
    }
  }

  word + parts[joints.size]
}

// Soft hyphens may follow the k, and they stay.
fn with_final_c(letters: Str) -> Text {
  at = letters.bytes.find_last_where(byte => byte is 'k' | 'K') else return letters
  letters[..at] + (if letters[at] == 'k' { "c" } else { "C" }) + letters[at + 1..]
}

fn stem(part: Str) -> Str {
  line_ends.before_hyphen(part) else panic("a divided part has a hyphen")
}
