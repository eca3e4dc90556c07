// Whether what ends a line is a hyphen that divides a word.
import unicode
import ./characters {
  can_end_part, has_letter, is_alphanumeric, is_hyphen, is_soft_hyphen, is_stroke, soft_hyphen,
  without_silent, without_soft_hyphens,
}

// Whether a word would be divided, if this were at the end of a line. A dash isn't a hyphen, and
// nor is the stroke in a sum such as "30.-".
pub fn looks_divided(text: Str) -> Bool {
  claim if result { hyphen_size(text) > 0 }

  stem = before_hyphen(text) else return false
  last = stem.char_list().last_where(c => not is_soft_hyphen(c)) else return false
  is_alphanumeric(last) or (has_letter(stem) and not is_hyphen(last)) or ends_like_part(stem)
}

// Returns what's before a final hyphen, or none if the text doesn't end in one.
pub fn before_hyphen(text: Str) -> Str? {
  claim (result is not none) == (hyphen_size(text) > 0)
  claim if result is some(stem) { stem.bytes == text.bytes[..text.size - hyphen_size(text)] }

  var rest = text
  last = try rest.next_back()
  if is_hyphen(last) { rest } else { none }
}

// Whether a text ends as a part of a word may without any letter, as "17[39]", "..." and "4%" do.
fn ends_like_part(stem: Str) -> Bool {
  visible = without_soft_hyphens(stem)
  last = visible.char_list().last_where(c => c is not '₀'..='₉') else return false
  can_end_part(last) or visible.ends_with("...")
}

// How the last word of a line is read and shown: if a soft hyphen divides it, with a plain one.
pub fn at_line_end(typed: Str) -> Text {
  claim result == typed
    or (typed.ends_with(soft_hyphen)
      and result.bytes == typed.bytes[..typed.size - soft_hyphen.size] + "-")

  stem = typed.strip_suffix(soft_hyphen) else return typed
  shown = stem + "-"
  if looks_divided(shown) { shown } else { typed }
}

// Whether a word ends in a stroke that divides nothing, but may have been meant to. A comma shows
// that it wasn't, as in "Forst-, Jagd- und Weiderecht".
pub fn may_be_divided(text: Str) -> Bool {
  (word, rest) = unicode.split_suffix_where(text, c => not is_alphanumeric(c))
  has_letter(word)
    and not looks_divided(text)
    and not rest.has(',')
    and (without_silent(rest).char_list().first().map(c => is_stroke(c))
      else rest.contains(soft_hyphen))
}

// Whether something is just a hyphen, of a kind that isn't also used for a dash.
pub fn is_lone_hyphen(typed: Str) -> Bool { without_silent(typed) is "=" | "¬" | "⸗" }

// The rest of this file defines the terms that the claims use.

// How many bytes a text's final hyphen takes, which is 0 if it has none.
pub spec fn hyphen_size(text: [u8]) -> Int {
  if text.ends_with("-") or text.ends_with("=") { return 1 }
  if text.ends_with("¬") { return 2 }
  if text.ends_with("⸗") or text.ends_with("\u{2010}") or text.ends_with("\u{2011}") {
    3
  } else {
    0
  }
}
