// What counts as a word, and when two words are spelled alike.
import unicode
import ./characters {
  can_end_part, has_letter, has_unknown_case, is_alphanumeric, is_bracket, is_closing, is_hyphen,
  is_in_word, is_opening, is_separator, is_silent, is_soft_hyphen, is_stand_in, is_stop, is_stroke,
  soft_hyphen, without_silent, without_soft_hyphens,
}

// Whether a text ends in a full stop or the like, perhaps inside brackets or quotes.
pub fn ends_sentence(text: Str) -> Bool {
  ending = unicode.split_suffix_where(text, c => not is_in_word(c)).1
  last = ending.char_list().last_where(c => c is '.' | '!' | '?' | ',' | ';' | ':')
  last is some('.' | '!' | '?')
}

pub fn without_stops(typed: Str) -> Str { unicode.trim_where(typed, c => is_stop(c)) }

// Whether something is just punctuation that was typed apart from its word, as in "Holz /".
pub fn is_lone_stop(typed: Str) -> Bool {
  without_stops(typed).is_empty() and not typed.contains("..")
}

pub fn between_separators(text: Str) -> List<Str> {
  unicode.split_where(text, c => is_separator(c)).filter(part => not part.is_empty())
}

// The words in a text, without the punctuation around them.
pub fn words_in(text: Str) -> List<Str> {
  unicode
    .split_where(text, c => is_separator(c))
    .map(word => unicode.trim_where(word, c => not is_in_word(c)))
    .filter(word => not word.is_empty())
}

// A text as far as the end of its first word. It's empty if a separator comes before that word.
pub fn leading_word(text: Str) -> Str {
  claim is_cut_after_word(result, text)

  first = unicode.split_prefix_where(text, c => not is_separator(c)).0
  word = unicode.split_suffix_where(first, c => not is_in_word(c)).0
  prove first.size == text.size or is_separator_at(text, first.size)
  word
}

// A text from the start of its last word. If that has no letter or digit, it starts at its
// stand-in.
pub fn trailing_word(text: Str) -> Str {
  claim is_cut_before_word(result, text)

  last = unicode.split_suffix_where(text, c => not is_separator(c)).1
  word = unicode.split_prefix_where(last, c => not is_in_word(c)).1
  if word.char_list().any(c => is_alphanumeric(c)) { return word }
  unicode.split_prefix_where(last, c => not (is_in_word(c) or is_stand_in(c) or c == '.')).1
}

// `part` is a start of `text`, and only punctuation lies between it and a separator or the end.
pub spec fn is_cut_after_word(part: Str, text: Str) -> Bool {
  text.starts_with(part) and any end in part.size..=text.size {
    (end == text.size or is_separator_at(text, end)) and is_punctuation(text, part.size, end)
  }
}

// `part` is an end of `text`, and only punctuation lies between it and a separator or the start.
pub spec fn is_cut_before_word(part: Str, text: Str) -> Bool {
  end = text.size - part.size
  text.ends_with(part) and any start in 0..=end {
    is_punctuation(text, start, end)
      and (start == 0 or any at in 0..start {
        at + utf8_width(text[at]) == start and is_separator_at(text, at)
      })
  }
}

spec fn is_separator_at(text: Str, at: Int) -> Bool {
  any c: Char { is_char_at(c, text, at) and is_separator(c) }
}

spec fn is_punctuation(text: Str, start: Int, end: Int) -> Bool {
  every at in start..end {
    every c: Char { not (is_char_at(c, text, at) and is_in_word(c)) }
  }
}

spec fn is_char_at(c: Char, text: Str, at: Int) -> Bool {
  0 <= at < text.size and utf8_whole(text, at) and Int(c) == utf8_point(text, at)
}

// How many bytes a text's final hyphen takes, which is 0 if it has none.
pub spec fn hyphen_size(text: [u8]) -> Int {
  if text.ends_with("-") or text.ends_with("=") { return 1 }
  if text.ends_with("¬") { return 2 }
  if text.ends_with("⸗") or text.ends_with("\u{2010}") or text.ends_with("\u{2011}") {
    3
  } else {
    0
  }
}

// Returns what's before a final hyphen, or none if the text doesn't end in one.
pub fn before_hyphen(text: Str) -> Str? {
  claim (result is not none) == (hyphen_size(text) > 0)
  claim if result is some(stem) { stem.bytes == text.bytes[..text.size - hyphen_size(text)] }

  var rest = text
  last = try rest.next_back()
  if is_hyphen(last) { rest } else { none }
}

// Whether a word would be divided, if this were at the end of a line. A dash isn't a hyphen, and
// nor is the stroke in a sum such as "30.-".
pub fn looks_divided(text: Str) -> Bool {
  claim if result { hyphen_size(text) > 0 }

  stem = before_hyphen(text) else return false
  last = stem.char_list().last_where(c => not is_soft_hyphen(c)) else return false
  is_alphanumeric(last) or (has_letter(stem) and not is_hyphen(last)) or ends_like_part(stem)
}

// Whether a text ends as a part of a word may without any letter, as "17[39]", "..." and "4%" do.
fn ends_like_part(stem: Str) -> Bool {
  visible = without_soft_hyphens(stem)
  last = visible.char_list().last_where(c => c is not '₀'..='₉') else return false
  can_end_part(last) or visible.ends_with("...")
}

// Whether a part of a divided word has anything to look up. A dash isn't the rest of a word, and
// "meister" is no evidence about "[]-" and "meister".
pub fn has_spelling(part: Str) -> Bool {
  not letters(part).is_empty() or (looks_divided(part) and key(part).bytes.any(byte => byte != '-'))
}

// How the last word of a line is read and shown: if a soft hyphen divides it, with a plain one.
pub fn at_line_end(typed: Str) -> Text {
  claim result == typed
    or (typed.ends_with(soft_hyphen)
      and result.bytes == typed.bytes[..typed.size - soft_hyphen.size] + "-")

  stem = typed.strip_suffix(soft_hyphen) else return typed
  shown = stem + "-"
  if looks_divided(shown) { shown } else { typed }
}

// Whether a word ends in a stroke that divides nothing, but may have been meant to. A comma shows
// that it wasn't, as in "Forst-, Jagd- und Weiderecht".
pub fn may_be_divided(text: Str) -> Bool {
  (word, rest) = unicode.split_suffix_where(text, c => not is_alphanumeric(c))
  has_letter(word)
    and not looks_divided(text)
    and not rest.has(',')
    and (without_silent(rest).char_list().first().map(c => is_stroke(c))
      else rest.contains(soft_hyphen))
}

// Whether something is just a hyphen, of a kind that isn't also used for a dash.
pub fn is_lone_hyphen(typed: Str) -> Bool { without_silent(typed) is "=" | "¬" | "⸗" }

pub fn has_bracket(word: Str) -> Bool { word.char_list().any(c => is_bracket(c)) }

// A word, with as much of the punctuation around it as it takes to pair up the brackets inside it.
pub fn with_paired_brackets(before: Str, word: Str, after: Str) -> Text {
  var unopened: Size = 0, unclosed: Size = 0
  for c in word.chars {
    if is_opening(c) {
      unclosed += 1
    } else if is_closing(c) {
      if unclosed > 0 { unclosed -= 1 } else { unopened += 1 }
    }
  }

  openings = unicode.char_indices(before).filter(((_, c)) => is_opening(c))
  closings = unicode.char_indices(after).filter(((_, c)) => is_closing(c))
  start = openings.last_items(unopened).first().map(((at, _)) => at) else before.size
  end = closings.first_items(unclosed).last().map(((at, c)) => at + c.utf8_size()) else 0
  before[start..] + word + after[..end]
}

// Whether a hyphen between two parts makes a range of numbers, as in "3-4fl." or "I.-V.". Any
// punctuation may be around either number.
pub fn is_range(part: Str, next: Str) -> Bool {
  (before, after) = (last_run(part), first_run(next))
  last = before.char_list().last() else return false
  first = after.char_list().first() else return false
  (unicode.is_digit(last) and unicode.is_digit(first)) or (is_roman(before) and is_roman(after))
}

fn is_roman(number: Str) -> Bool {
  number.char_list().all(c => c is 'I' | 'V' | 'X' | 'L' | 'C' | 'D' | 'M')
}

// A word's first letters and digits, as far as any punctuation that isn't silent.
fn first_run(word: Str) -> Text {
  spelled = without_silent(unicode.split_prefix_where(word, c => not is_alphanumeric(c)).1)
  unicode.split_prefix_where(spelled, c => is_alphanumeric(c)).0
}

fn last_run(word: Str) -> Text {
  spelled = without_silent(unicode.split_suffix_where(word, c => not is_alphanumeric(c)).0)
  unicode.split_suffix_where(spelled, c => is_alphanumeric(c)).1
}

// Two words have the same key if they differ only in case, long s, silent characters, the kind of
// hyphen or the way that an accent is encoded. A capital after a small letter does count, or
// "Oberbayern" would be a reason to write "OberBayern".
pub fn key(word: Str) -> Text {
  var folded = "", follows_small = false

  // A soft hyphen would keep an accent from its letter. Most words have none, and need no copy.
  composed = if word.contains(soft_hyphen) {
    unicode.nfc(without_soft_hyphens(word))
  } else {
    unicode.nfc(word)
  }

  for c in composed.chars {
    if is_silent(c) { continue }
    if is_hyphen(c) {
      folded.push('-')
    } else {
      folded.push_char(if follows_small and unicode.is_upper(c) { c } else { unicode.fold_char(c) })
    }

    if not has_unknown_case(c) { follows_small = unicode.is_lower(c) }
  }

  folded
}

// A word's letters and digits alone, in one case.
pub fn letters(word: Str) -> Text {
  unicode.fold_simple(Text.from_chars(key(word).char_list().filter(c => is_alphanumeric(c))))
}

// All of a word's spelling but its hyphens, in one case.
pub fn unhyphenated(word: Str) -> Text { unicode.fold_simple(key(word).replace("-", "")) }

pub fn letters_and_stand_ins(word: Str) -> Text {
  spelled = key(word).replace("...", "…")
  Text.from_chars(spelled.char_list().filter(c => is_alphanumeric(c) or is_stand_in(c)))
}

// Whether a text has no letter and ends in a stand-in, apart from any punctuation, as "1½-" does.
pub fn ends_in_lone_stand_in(text: Str) -> Bool {
  not has_letter(text)
    and letters_and_stand_ins(text).char_list().last() is some(c)
    and is_stand_in(c)
}

// What stays the same of a word however it's divided.
pub fn outline(word: Str) -> Text { letters(word).replace("ck", "kk") }
