import ./helpers { all_spaces, odd_line_ends }
import ./text_files

fn parsed(text: Str) -> List<Line> { parse(0, "1.txt", text_files.lines_of(text)).lines }

test "a page's name is all of its file's but the extension" {
  expect parse(0, "Band 1.12r.TXT", []).name() == "Band 1.12r"
}

test "a line keeps its number, whatever ends it" {
  lines = parsed("\u{feff}Der  Wald\n\nam\u{a0}Lech".replace("\n", each("\n", "\r\n", "\r")))
  expect lines.map(line => (line.place.line, line.words.join("|")))
    == [(1, "Der|Wald"), (3, "am|Lech")]
}

test "of all spaces, just the odd line ends are refused, wherever they are" {
  for space in all_spaces() {
    for line in ["_", "_Wald", "Wald_", "Wald-_weg", "[head] Vom_Wald", "[catch]_"] {
      text = "am Lech\r\n\n{line.replace("_", space)}"
      if odd_line_ends.has(space) {
        expect parsed(text) fails Mistake { line: 3, problem: :odd_line_end }
      } else {
        expect parsed(text) succeeds
      }
    }
  }
}

test "reading loses nothing but spaces, and a byte order mark that starts a line" (
  lines: List<List<Char>>,
) {
  typed =
    lines.map(line => line.filter(c => c.is_space() or not Text.from_chars([c]).has_controls()))
  text = typed.map(line => "a" + Text.from_chars(line)).join("\n")
  if odd_line_ends.any(end => text.contains(end)) {
    expect parsed(text) fails Mistake { problem: :odd_line_end, .. }
    return
  }

  unmarked = text.replace("\n\u{feff}", "\n").replace("\r\u{feff}", "\r")
  expect parsed(text).flat_map(line => line.words).join("")
    == Text.from_chars(unmarked.char_list().filter(c => not c.is_space()))
}

test "any kind of space is an indent" {
  expect parsed("{each(" ", "\t", "\u{a0}", "\u{2003}")}Wald")[0].starts_paragraph
}

test "an indent or a blank line starts a paragraph, but not a blank line at the top" {
  expect parsed("\na\n  b\nc\n \nd\n\te").map(line => line.starts_paragraph)
    == [false, true, false, true, true]
}

test "a mark at the start of a line gives it a role, and other brackets are text" {
  lines = parsed(" [HEAD]Chronik 17\n[Der] Wald [head]\n[foot] A 2")
  expect lines.map(line => (line.role, line.words.join("|")))
    == [(:heading, "Chronik|17"), (:body, "[Der]|Wald|[head]"), (:foot, "A|2")]
}

test "a mark alone on its line is refused, since its text would pass for the body" {
  expect parsed("\n[head] \nChronik") fails Mistake { line: 2, problem: :empty_mark }
}

test "the catchword ends the body" {
  expect parsed("a\n[catch] b\n[foot] 17").size == 3
  expect parsed("a\n[catch] b\n" + each("c", "[catch] c")) fails Mistake {
    line: 3,
    problem: :after_catchword,
  }
}
