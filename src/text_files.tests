test "Latin-1 and UTF-16 are refused" {
  expect lines_of(['a', '\n', 0xe4]) fails Mistake { line: 2, problem: :not_text }
  expect lines_of(['a', 0, 'b', 0]) fails Mistake { line: 1, problem: :not_text }
  expect lines_of("a\u{1b}b") fails Mistake { line: 1, problem: :not_text }
}
