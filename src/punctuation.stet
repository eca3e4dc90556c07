// Where words and sentences begin and end, among the punctuation that was typed with them.
import unicode
import ./characters { is_alphanumeric, is_in_word, is_separator, is_stand_in, is_stop }

pub fn between_separators(text: Str) -> List<Str> {
  unicode.split_where(text, c => is_separator(c)).filter(part => not part.is_empty())
}

// The words in a text, without the punctuation around them.
pub fn words_in(text: Str) -> List<Str> {
  between_separators(text).filter_map(part => {
    word = unicode.trim_where(part, c => not is_in_word(c))
    if word.is_empty() { none } else { word }
  })
}

// A text as far as the end of its first word. It's empty if a separator comes before that word.
pub fn leading_word(text: Str) -> Str {
  claim is_cut_after_word(result, text)

  first = unicode.split_prefix_where(text, c => not is_separator(c)).0
  word = unicode.split_suffix_where(first, c => not is_in_word(c)).0
  prove first.size == text.size or is_separator_at(text, first.size)
  word
}

// A text from the start of its last word. If that has no letter or digit, it starts at its
// stand-in.
pub fn trailing_word(text: Str) -> Str {
  claim is_cut_before_word(result, text)

  last = unicode.split_suffix_where(text, c => not is_separator(c)).1
  word = unicode.split_prefix_where(last, c => not is_in_word(c)).1
  if word.char_list().any(c => is_alphanumeric(c)) { return word }
  unicode.split_prefix_where(last, c => not (is_in_word(c) or is_stand_in(c) or c == '.')).1
}

pub fn without_stops(typed: Str) -> Str { unicode.trim_where(typed, c => is_stop(c)) }

// Whether something is just punctuation that was typed apart from its word, as in "Holz /".
pub fn is_lone_stop(typed: Str) -> Bool {
  without_stops(typed).is_empty() and not typed.contains("..")
}

// Whether a text ends in a full stop or the like, perhaps inside brackets or quotes.
pub fn ends_sentence(text: Str) -> Bool {
  ending = unicode.split_suffix_where(text, c => not is_in_word(c)).1
  last = ending.char_list().last_where(c => c is '.' | '!' | '?' | ',' | ';' | ':')
  last is some('.' | '!' | '?')
}

// The rest of this file defines the terms that the claims use.

// `part` is a start of `text`, and only punctuation lies between it and a separator or the end.
pub spec fn is_cut_after_word(part: Str, text: Str) -> Bool {
  text.starts_with(part) and any end in part.size..=text.size {
    (end == text.size or is_separator_at(text, end)) and is_punctuation(text, part.size, end)
  }
}

// `part` is an end of `text`, and only punctuation lies between it and a separator or the start.
pub spec fn is_cut_before_word(part: Str, text: Str) -> Bool {
  end = text.size - part.size
  text.ends_with(part) and any start in 0..=end {
    is_punctuation(text, start, end)
      and (start == 0 or any at in 0..start {
        at + utf8_width(text[at]) == start and is_separator_at(text, at)
      })
  }
}

spec fn is_separator_at(text: Str, at: Int) -> Bool {
  any c: Char { is_char_at(c, text, at) and is_separator(c) }
}

spec fn is_punctuation(text: Str, start: Int, end: Int) -> Bool {
  every at in start..end {
    every c: Char { not (is_char_at(c, text, at) and is_in_word(c)) }
  }
}

spec fn is_char_at(c: Char, text: Str, at: Int) -> Bool {
  0 <= at < text.size and utf8_whole(text, at) and Int(c) == utf8_point(text, at)
}
