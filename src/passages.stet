// Reconnects the lines of a paragraph, from one page to the next.
import ./pages { Line }

pub data Passage { lines: List<Line> } where lines.size > 0

pub fn paragraphs(lines: [Line]) -> List<Passage> {
  gather(lines, (_, line) => not line.starts_paragraph)
}

// Groups the lines. `continues` is given each line after the first, and the one before it.
fn gather(lines: [Line], continues: fn(Line, Line) -> Bool) -> List<Passage> {
  var passages = List<Passage>(), start = 0
  for at, line in lines {
    if at + 1 == lines.size or not continues(line, lines[at + 1]) {
      passages.push(Passage { lines: copy lines[start..at + 1] })
      start = at + 1
    }
  }

  passages
}
