// Which doubt a mended word raises, and how that quotes it. Throughout, `typed` is the word's parts
// as they were typed, and `parts` is the same without the punctuation around the word.
import unicode
import ./characters { is_bracket, is_closing, is_opening, without_silent }
import ./doubts { Question, Tally }
import ./evidence { Lexicon }
import ./joining { Choice }

// The doubt about a word that has no known spelling.
pub fn about_unknown(typed: [Text], parts: [Text]) -> Question {
  :unsettled_hyphen(quote(parts.join(""), typed, parts))
}

// The doubt, if there is one, about taking `best` from a word's known spellings.
pub fn about_choice(
  typed: [Text],
  parts: [Text],
  best: Choice,
  choices: [Choice],
  lexicon: Lexicon,
) -> Question? {
  if choices.size == 1 {
    changes_letter = best.joints.has(:as_ck) and not lexicon.is_listed(best.word)
    if not changes_letter { return none }
    return :restored_ck(quote(parts.join(""), typed, parts), quote(best.word, typed, parts))
  }

  found = choices.map(choice => {
    Tally { word: quote(choice.word, typed, parts), count: lexicon.count(choice.word) }
  })

  :disputed_hyphen(quote(best.word, typed, parts), found)
}

// How a doubt gives one of the word's spellings. If that has a bracket, it's just as the text would
// have it, as far as the bracket's partner. Any other loses its invisible characters.
fn quote(word: Str, typed: [Text], parts: [Text]) -> Text {
  if not word.chars.any(c => is_bracket(c)) { return without_silent(word) }
  last = typed.size - 1
  with_paired_brackets(typed[0].trim_suffix(parts[0]), word, typed[last].trim_prefix(parts[last]))
}

// A word, with as much of the punctuation around it as it takes to pair up the brackets inside it.
fn with_paired_brackets(before: Str, word: Str, after: Str) -> Text {
  var unopened: Size = 0, unclosed: Size = 0
  for c in word.chars {
    if is_opening(c) {
      unclosed += 1
    } else if is_closing(c) {
      if unclosed > 0 { unclosed -= 1 } else { unopened += 1 }
    }
  }

  openings = unicode.char_indices(before).filter(((_, c)) => is_opening(c))
  closings = unicode.char_indices(after).filter(((_, c)) => is_closing(c))
  start = openings.last_items(unopened).first().map(((at, _)) => at) else before.size
  end = closings.first_items(unclosed).last().map(((at, c)) => at + c.utf8_size()) else 0
  before[start..] + word + after[..end]
}
