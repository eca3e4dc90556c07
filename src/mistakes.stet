// What has to be put right in a page, the word list or a sheet before the pages can be joined.

pub data Mistake { line: Int, problem: Problem }

pub type Problem =
  | not_text
  | odd_line_end
  | empty_mark
  | after_catchword
  | sheet_not_utf8
  | not_csv(why: Text)
  | missing_column(name: Text)
  | repeated_column(name: Text)
  | unknown_answer(cell: Text)
  | line_not_number(cell: Text)

pub fn Mistake.describe(self, file: Str) -> Text { "{file}:{@line}: {@problem.message()}" }

pub fn Problem.message(self) -> Text {
  match self {
    :not_text => "this isn't plain text in UTF-8"
    :odd_line_end => "use ordinary line ends, not U+2028, U+2029, U+0085 or a vertical tab"
    :empty_mark => "a mark needs its text on the same line"
    :after_catchword => "the body or another catchword can't come after the page's catchword"
    :sheet_not_utf8 => "this isn't CSV in UTF-8"
    :not_csv(why) => "this isn't CSV: {why}"
    :missing_column(name) => "the \"{name}\" column is missing"
    :repeated_column(name) => "there's more than one \"{name}\" column"
    :unknown_answer(cell) => "unknown answer \"{cell}\"; write join, keep, apart or ok"
    :line_not_number(cell) => "the line \"{cell}\" isn't a number"
  }
}
