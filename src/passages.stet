// Reconnects the lines of a paragraph, from one page to the next.
import ./pages { Line, Place, Typed }
import ./runs
import ./spelling

// Something typed, and where. One that `is_divided` ends its line with a hyphen.
pub data Token { text: Typed, place: Place, is_divided: Bool }

pub type Passage = List<Token>

pub fn paragraphs(lines: [Line]) -> List<Passage> {
  runs.gather(lines, (_, line) => not line.starts_paragraph).map(run => tokens_of(run))
}

pub fn tokens_of(lines: [Line]) -> List<Token> {
  var tokens = List<Token>()
  for line in lines {
    for at, text in line.words {
      is_divided = at + 1 == line.words.size and spelling.looks_divided(text)
      tokens.push(Token { text, place: line.place, is_divided })
    }
  }

  tokens
}
