// Which hyphens stand between two numbers, so that closing them up would make another number.
import unicode
import ./characters { is_alphanumeric, without_silent }

// Whether a hyphen between two parts makes a range of numbers, as in "3-4fl." or "I.-V.". Any
// punctuation may be around either number.
pub fn is_range(part: Str, next: Str) -> Bool {
  (before, after) = (last_run(part), first_run(next))
  last = before.char_list().last() else return false
  first = after.char_list().first() else return false
  (unicode.is_digit(last) and unicode.is_digit(first)) or (is_roman(before) and is_roman(after))
}

fn is_roman(number: Str) -> Bool {
  number.char_list().all(c => c is 'I' | 'V' | 'X' | 'L' | 'C' | 'D' | 'M')
}

// A word's first letters and digits, as far as any punctuation that isn't silent.
fn first_run(word: Str) -> Text {
  spelled = without_silent(unicode.split_prefix_where(word, c => not is_alphanumeric(c)).1)
  unicode.split_prefix_where(spelled, c => is_alphanumeric(c)).0
}

fn last_run(word: Str) -> Text {
  spelled = without_silent(unicode.split_suffix_where(word, c => not is_alphanumeric(c)).0)
  unicode.split_suffix_where(spelled, c => is_alphanumeric(c)).1
}
