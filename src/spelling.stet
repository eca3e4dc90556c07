// When two words are spelled alike.
import unicode
import ./characters {
  has_unknown_case, is_alphanumeric, is_hyphen, is_silent, soft_hyphen, without_soft_hyphens,
}
import ./line_ends

// Two words have the same key if they differ only in case, long s, silent characters, the kind of
// hyphen or the way that an accent is encoded. A capital after a small letter does count, or
// "Oberbayern" would be a reason to write "OberBayern".
pub fn key(word: Str) -> Text {
  var folded = "", follows_small = false

  // A soft hyphen would keep an accent from its letter. Most words have none, and need no copy.
  composed = if word.contains(soft_hyphen) {
    unicode.nfc(without_soft_hyphens(word))
  } else {
    unicode.nfc(word)
  }

  for c in composed.chars {
    if is_silent(c) { continue }
    if is_hyphen(c) {
      folded.push('-')
    } else {
      folded.push_char(if follows_small and unicode.is_upper(c) { c } else { unicode.fold_char(c) })
    }

    if not has_unknown_case(c) { follows_small = unicode.is_lower(c) }
  }

  folded
}

// A word's letters and digits alone, in one case.
pub fn letters(word: Str) -> Text {
  unicode.fold_simple(Text.from_chars(key(word).char_list().filter(c => is_alphanumeric(c))))
}

// All of a word's spelling but its hyphens, in one case.
pub fn unhyphenated(word: Str) -> Text { unicode.fold_simple(key(word).replace("-", "")) }

// Whether a part of a divided word has anything to look up. A dash isn't the rest of a word, and
// "meister" is no evidence about "[]-" and "meister".
pub fn has_spelling(part: Str) -> Bool {
  not letters(part).is_empty()
    or (line_ends.looks_divided(part) and key(part).bytes.any(byte => byte != '-'))
}
