// Which spellings are known, from the user's word list and from the book's whole words.
import unicode
import ./characters { has_letter, is_amount, is_in_word }
import ./mistakes { Mistake }
import ./passages { Passage, Token }
import ./punctuation
import ./spelling { key }
import ./text_files

pub type Lexicon {
  listed: Set<Text> = Set(),            // The keys of the user's word list.
  in_book: Map<Text, Int> = Map(),      // How often the book has each key.
  forms: Map<Text, Set<Text>> = Map(),  // The keys that have a hyphen or ck, by their outline.
}

// Splits the word list's file into lines. An odd line end is refused, since it wouldn't end a
// comment, and so could hide a spelling.
pub fn word_list_of(bytes: [u8]) -> List<Text> {
  lines = text_files.lines_of(bytes)
  if lines.find_where(text => text_files.has_odd_line_end(text)) is some(index) {
    fail Mistake { line: index + 1, problem: :odd_line_end }
  }

  lines
}

// Starts from the lines of the user's word list, in which # begins a comment.
pub fn Lexicon.new(word_list: [Text]) -> Lexicon {
  claim every spelled: Text { result.has_key(spelled) == is_in_list(spelled, word_list) }
  claim every spelled: Text { result.lists_key(spelled) == result.has_key(spelled) }

  var lexicon = Lexicon {}
  for at, line in word_list {
    invariant every spelled: Text {
      lexicon.has_key(spelled) == any done in 0..at { is_on_line(spelled, word_list[done]) }
    }

    lexicon.add_from_list(unicode.words(line.cut('#').0))
  }

  lexicon
}

fn Lexicon.add_from_list(edit self, words: [Str]) {
  claim every spelled: Text {
    @has_key(spelled) == ((old self).has_key(spelled) or any word in words { key(word) == spelled })
  }

  claim identical(@in_book, old @in_book)

  for word in words {
    @listed.add(key(word))
    @index_form(word)
  }
}

// Learns the spellings of a passage. The parts of a divided word are no evidence of anything.
pub fn Lexicon.learn(edit self, passage: Passage) {
  claim every spelled: Text {
    @has_key(spelled) == ((old self).has_key(spelled) or is_whole_in(spelled, passage))
  }

  claim every spelled: Text { @lists_key(spelled) == (old self).lists_key(spelled) }

  var follows_hyphen = false
  for at, token in passage {
    invariant follows_hyphen == (at > 0 and passage[at - 1].is_divided)

    if not follows_hyphen and not token.is_divided { @add_from_book(token.text) }
    follows_hyphen = token.is_divided
  }
}

// Learns the words in something that was typed in the book. Numbers are passed over, since the
// year 1214 says nothing about "12-14".
fn Lexicon.add_from_book(edit self, typed: Str) {
  claim every spelled: Text {
    @has_key(spelled) == ((old self).has_key(spelled) or is_word_of(spelled, typed))
  }

  claim every spelled: Text { @lists_key(spelled) == (old self).lists_key(spelled) }

  for word in spellings_in(typed) {
    if not has_letter(word) { continue }
    @in_book.increment(key(word))
    @index_form(word)
  }
}

// The words in a text. One that starts with an amount, as "½-jährige" does, comes both with and
// without it.
fn spellings_in(text: Str) -> List<Str> {
  if not text.chars.any(c => is_amount(c)) { return punctuation.words_in(text) }
  punctuation.words_in(text)
    + punctuation.between_separators(text)
      .map(part => unicode.split_prefix_where(part, c => not (is_in_word(c) or is_amount(c))).1)
      .filter(part => part.char_list().first() is some(c) and is_amount(c))
      .map(part => punctuation.leading_word(part))
}

fn Lexicon.index_form(edit self, word: Str) {
  claim identical(self, Lexicon { ..old self, forms: @forms })

  spelled = key(word)
  if spelled.has('-') or spelled.contains("ck") {
    @forms.get_or_insert(outline(word), Set()).add(spelled)
  }
}

// What stays the same of a word however it's divided.
fn outline(word: Str) -> Text { spelling.letters(word).replace("ck", "kk") }

pub fn Lexicon.is_listed(self, word: Str) -> Bool { @listed.has(key(word)) }

pub fn Lexicon.count(self, word: Str) -> Int { @in_book.get(key(word)) else 0 }

pub fn Lexicon.has(self, word: Str) -> Bool {
  claim result == @has_key(key(word))

  @is_listed(word) or @in_book.has(key(word))
}

// The keys of the known words that have the same outline as this one, and a hyphen or ck somewhere.
pub fn Lexicon.forms_of(self, word: Str) -> List<Text> {
  forms = @forms.get(outline(word)) else return []
  forms.keys()
}

// The rest of this file defines the terms that the claims use. In each, `spelled` is a word's key.

pub spec fn Lexicon.has_key(self, spelled: Str) -> Bool {
  @listed.has(spelled) or @in_book.has(spelled)
}

pub spec fn Lexicon.lists_key(self, spelled: Str) -> Bool { @listed.has(spelled) }

pub spec fn is_in_list(spelled: Str, word_list: [Text]) -> Bool {
  any line in word_list { is_on_line(spelled, line) }
}

spec fn is_on_line(spelled: Str, line: Str) -> Bool {
  any word in unicode.words(line.cut('#').0) { key(word) == spelled }
}

spec fn is_word_of(spelled: Str, typed: Str) -> Bool {
  any word in spellings_in(typed) { has_letter(word) and key(word) == spelled }
}

// Whether a passage has a word that's on neither side of a hyphen at the end of a line.
pub spec fn is_whole_in(spelled: Str, passage: [Token]) -> Bool {
  any at in 0..passage.size { is_whole_at(spelled, passage, at) }
}

spec fn is_whole_at(spelled: Str, passage: [Token], at: Int) -> Bool {
  0 <= at < passage.size
    and not passage[at].is_divided
    and (at == 0 or not passage[at - 1].is_divided)
    and is_word_of(spelled, passage[at].text)
}
