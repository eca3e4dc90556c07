// What counts as a word, and when two words are spelled alike.
import unicode
import ./characters {
  has_letter, has_unknown_case, is_alphanumeric, is_bracket, is_closing, is_hyphen, is_in_word,
  is_opening, is_separator, is_silent, is_stand_in, is_stop, soft_hyphen, without_soft_hyphens,
}
import ./line_ends

// Whether a text ends in a full stop or the like, perhaps inside brackets or quotes.
pub fn ends_sentence(text: Str) -> Bool {
  ending = unicode.split_suffix_where(text, c => not is_in_word(c)).1
  last = ending.char_list().last_where(c => c is '.' | '!' | '?' | ',' | ';' | ':')
  last is some('.' | '!' | '?')
}

pub fn without_stops(typed: Str) -> Str { unicode.trim_where(typed, c => is_stop(c)) }

// Whether something is just punctuation that was typed apart from its word, as in "Holz /".
pub fn is_lone_stop(typed: Str) -> Bool {
  without_stops(typed).is_empty() and not typed.contains("..")
}

pub fn between_separators(text: Str) -> List<Str> {
  unicode.split_where(text, c => is_separator(c)).filter(part => not part.is_empty())
}

// The words in a text, without the punctuation around them.
pub fn words_in(text: Str) -> List<Str> {
  unicode
    .split_where(text, c => is_separator(c))
    .map(word => unicode.trim_where(word, c => not is_in_word(c)))
    .filter(word => not word.is_empty())
}

// A text as far as the end of its first word. It's empty if a separator comes before that word.
pub fn leading_word(text: Str) -> Str {
  claim is_cut_after_word(result, text)

  first = unicode.split_prefix_where(text, c => not is_separator(c)).0
  word = unicode.split_suffix_where(first, c => not is_in_word(c)).0
  prove first.size == text.size or is_separator_at(text, first.size)
  word
}

// A text from the start of its last word. If that has no letter or digit, it starts at its
// stand-in.
pub fn trailing_word(text: Str) -> Str {
  claim is_cut_before_word(result, text)

  last = unicode.split_suffix_where(text, c => not is_separator(c)).1
  word = unicode.split_prefix_where(last, c => not is_in_word(c)).1
  if word.char_list().any(c => is_alphanumeric(c)) { return word }
  unicode.split_prefix_where(last, c => not (is_in_word(c) or is_stand_in(c) or c == '.')).1
}

// `part` is a start of `text`, and only punctuation lies between it and a separator or the end.
pub spec fn is_cut_after_word(part: Str, text: Str) -> Bool {
  text.starts_with(part) and any end in part.size..=text.size {
    (end == text.size or is_separator_at(text, end)) and is_punctuation(text, part.size, end)
  }
}

// `part` is an end of `text`, and only punctuation lies between it and a separator or the start.
pub spec fn is_cut_before_word(part: Str, text: Str) -> Bool {
  end = text.size - part.size
  text.ends_with(part) and any start in 0..=end {
    is_punctuation(text, start, end)
      and (start == 0 or any at in 0..start {
        at + utf8_width(text[at]) == start and is_separator_at(text, at)
      })
  }
}

spec fn is_separator_at(text: Str, at: Int) -> Bool {
  any c: Char { is_char_at(c, text, at) and is_separator(c) }
}

spec fn is_punctuation(text: Str, start: Int, end: Int) -> Bool {
  every at in start..end {
    every c: Char { not (is_char_at(c, text, at) and is_in_word(c)) }
  }
}

spec fn is_char_at(c: Char, text: Str, at: Int) -> Bool {
  0 <= at < text.size and utf8_whole(text, at) and Int(c) == utf8_point(text, at)
}

// Whether a part of a divided word has anything to look up. A dash isn't the rest of a word, and
// "meister" is no evidence about "[]-" and "meister".
pub fn has_spelling(part: Str) -> Bool {
  not letters(part).is_empty()
    or (line_ends.looks_divided(part) and key(part).bytes.any(byte => byte != '-'))
}

pub fn has_bracket(word: Str) -> Bool { word.char_list().any(c => is_bracket(c)) }

// A word, with as much of the punctuation around it as it takes to pair up the brackets inside it.
pub fn with_paired_brackets(before: Str, word: Str, after: Str) -> Text {
  var unopened: Size = 0, unclosed: Size = 0
  for c in word.chars {
    if is_opening(c) {
      unclosed += 1
    } else if is_closing(c) {
      if unclosed > 0 { unclosed -= 1 } else { unopened += 1 }
    }
  }

  openings = unicode.char_indices(before).filter(((_, c)) => is_opening(c))
  closings = unicode.char_indices(after).filter(((_, c)) => is_closing(c))
  start = openings.last_items(unopened).first().map(((at, _)) => at) else before.size
  end = closings.first_items(unclosed).last().map(((at, c)) => at + c.utf8_size()) else 0
  before[start..] + word + after[..end]
}

// Two words have the same key if they differ only in case, long s, silent characters, the kind of
// hyphen or the way that an accent is encoded. A capital after a small letter does count, or
// "Oberbayern" would be a reason to write "OberBayern".
pub fn key(word: Str) -> Text {
  var folded = "", follows_small = false

  // A soft hyphen would keep an accent from its letter. Most words have none, and need no copy.
  composed = if word.contains(soft_hyphen) {
    unicode.nfc(without_soft_hyphens(word))
  } else {
    unicode.nfc(word)
  }

  for c in composed.chars {
    if is_silent(c) { continue }
    if is_hyphen(c) {
      folded.push('-')
    } else {
      folded.push_char(if follows_small and unicode.is_upper(c) { c } else { unicode.fold_char(c) })
    }

    if not has_unknown_case(c) { follows_small = unicode.is_lower(c) }
  }

  folded
}

// A word's letters and digits alone, in one case.
pub fn letters(word: Str) -> Text {
  unicode.fold_simple(Text.from_chars(key(word).char_list().filter(c => is_alphanumeric(c))))
}

// All of a word's spelling but its hyphens, in one case.
pub fn unhyphenated(word: Str) -> Text { unicode.fold_simple(key(word).replace("-", "")) }

pub fn letters_and_stand_ins(word: Str) -> Text {
  spelled = key(word).replace("...", "…")
  Text.from_chars(spelled.char_list().filter(c => is_alphanumeric(c) or is_stand_in(c)))
}

// Whether a text has no letter and ends in a stand-in, apart from any punctuation, as "1½-" does.
pub fn ends_in_lone_stand_in(text: Str) -> Bool {
  not has_letter(text)
    and letters_and_stand_ins(text).char_list().last() is some(c)
    and is_stand_in(c)
}

// What stays the same of a word however it's divided.
pub fn outline(word: Str) -> Text { letters(word).replace("ck", "kk") }
