// The kinds of character that a transcription has.
import unicode

pub fn is_alphanumeric(c: Char) -> Bool {
  unicode.is_letter(c) or unicode.is_digit(c) or has_unknown_case(c)
}

// An accent, or a letter of a font for old scripts, which keeps those in the private area. It's
// taken to have the case of the letter before it.
pub fn has_unknown_case(c: Char) -> Bool {
  unicode.category(c) is :nonspacing_mark | :spacing_mark | :private_use
}

pub fn has_letter(text: Str) -> Bool { text.char_list().any(c => unicode.is_letter(c)) }

pub fn starts_small(text: Str) -> Bool {
  text.char_list().first_where(c => not is_soft_hyphen(c)) is some(c) and unicode.is_lower(c)
}

// Transcribers write a hyphen in many ways, such as = or ⸗ for the double stroke of German script.
pub fn is_hyphen(c: Char) -> Bool { c is '-' | '=' | '¬' | '⸗' | '\u{2010}' | '\u{2011}' }

// A hyphen, or a dash that could be taken for one.
pub fn is_stroke(c: Char) -> Bool {
  is_hyphen(c) or c == '−' or unicode.category(c) is :dash_punctuation
}

// This one can't be seen. It's silent, unless it divides a word at the end of a line.
pub const soft_hyphen = "\u{ad}"

pub fn is_soft_hyphen(c: Char) -> Bool { c == '\u{ad}' }

pub fn without_soft_hyphens(text: Str) -> Text { text.replace(soft_hyphen, "") }

pub fn is_in_word(c: Char) -> Bool { is_alphanumeric(c) or is_hyphen(c) }

// These part two words even without a space. Other punctuation may be inside one, as in "St.-Veit"
// or "Bauer[n]hof".
pub fn is_separator(c: Char) -> Bool { c.is_space() or c is '/' | ',' | ';' | ':' | '–' | '—' }

// Ordinary punctuation, unlike § or what marks a lost piece, such as [?] and "...".
pub fn is_stop(c: Char) -> Bool {
  c is '.' | ',' | ';' | ':' | '!' | '/' | '(' | ')' | '"' | '\'' | '„' | '‚'
    or is_hyphen(c)
    or is_soft_hyphen(c)
    or unicode.category(c) is :dash_punctuation | :initial_punctuation | :final_punctuation
}

pub fn is_opening(c: Char) -> Bool { c is '[' | '(' | '<' | '⟨' }

pub fn is_closing(c: Char) -> Bool { c is ']' | ')' | '>' | '⟩' }

pub fn is_bracket(c: Char) -> Bool { is_opening(c) or is_closing(c) }

// An editor's brackets and invisible characters, such as the one that breaks a ligature, aren't
// spelling.
pub fn is_silent(c: Char) -> Bool { is_bracket(c) or unicode.category(c) is :format }

pub fn without_silent(word: Str) -> Text {
  Text.from_chars(word.char_list().filter(c => not is_silent(c)))
}

// The first part of a divided word may have no letter, as in "½-" or "[…]-". Three questions come
// up about such a part, and each has its own set of characters.

// Does a hyphen after this divide a word at all? It doesn't after a raised digit or a bare ?, as in
// "3²-". It does after the `]` of "[?]" or "17[39]", and after the slash of a fraction that's
// built from raised and lowered digits.
pub fn can_end_part(c: Char) -> Bool {
  c is ']' | '…' | '%' | '¼'..='¾' | '⅐'..='⅟' | '↉' | '\u{2044}'
}

// What is the part looked up and compared by, in place of letters? That's an amount, or what marks
// a lost piece. Beside a word's letters, these are only punctuation.
pub fn is_stand_in(c: Char) -> Bool { is_amount(c) or c is '…' | '?' }

// Which stand-ins can the book be evidence for? A percent sign, a fraction or a raised digit means
// the same everywhere, whereas two lost pieces may have been different words.
pub fn is_amount(c: Char) -> Bool { c == '%' or unicode.category(c) is :other_number }
