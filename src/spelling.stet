// When two words are spelled alike.
import unicode
import ./characters {
  has_unknown_case, is_alphanumeric, is_bracket, is_closing, is_hyphen, is_opening, is_silent,
  soft_hyphen, without_soft_hyphens,
}
import ./line_ends

pub fn has_bracket(word: Str) -> Bool { word.char_list().any(c => is_bracket(c)) }

// A word, with as much of the punctuation around it as it takes to pair up the brackets inside it.
pub fn with_paired_brackets(before: Str, word: Str, after: Str) -> Text {
  var unopened: Size = 0, unclosed: Size = 0
  for c in word.chars {
    if is_opening(c) {
      unclosed += 1
    } else if is_closing(c) {
      if unclosed > 0 { unclosed -= 1 } else { unopened += 1 }
    }
  }

  openings = unicode.char_indices(before).filter(((_, c)) => is_opening(c))
  closings = unicode.char_indices(after).filter(((_, c)) => is_closing(c))
  start = openings.last_items(unopened).first().map(((at, _)) => at) else before.size
  end = closings.first_items(unclosed).last().map(((at, c)) => at + c.utf8_size()) else 0
  before[start..] + word + after[..end]
}

// Two words have the same key if they differ only in case, long s, silent characters, the kind of
// hyphen or the way that an accent is encoded. A capital after a small letter does count, or
// "Oberbayern" would be a reason to write "OberBayern".
pub fn key(word: Str) -> Text {
  var folded = "", follows_small = false

  // A soft hyphen would keep an accent from its letter. Most words have none, and need no copy.
  composed = if word.contains(soft_hyphen) {
    unicode.nfc(without_soft_hyphens(word))
  } else {
    unicode.nfc(word)
  }

  for c in composed.chars {
    if is_silent(c) { continue }
    if is_hyphen(c) {
      folded.push('-')
    } else {
      folded.push_char(if follows_small and unicode.is_upper(c) { c } else { unicode.fold_char(c) })
    }

    if not has_unknown_case(c) { follows_small = unicode.is_lower(c) }
  }

  folded
}

// A word's letters and digits alone, in one case.
pub fn letters(word: Str) -> Text {
  unicode.fold_simple(Text.from_chars(key(word).char_list().filter(c => is_alphanumeric(c))))
}

// All of a word's spelling but its hyphens, in one case.
pub fn unhyphenated(word: Str) -> Text { unicode.fold_simple(key(word).replace("-", "")) }

// Whether a part of a divided word has anything to look up. A dash isn't the rest of a word, and
// "meister" is no evidence about "[]-" and "meister".
pub fn has_spelling(part: Str) -> Bool {
  not letters(part).is_empty()
    or (line_ends.looks_divided(part) and key(part).bytes.any(byte => byte != '-'))
}
