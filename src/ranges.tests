import ./helpers { choose, hyphen_kinds, mended }
import ./line_ends
import ./punctuation

test "the book doesn't close up a range, but it can settle that the hyphen stays" {
  expect mended("3-\n4fl.", "34fl.") == ("3-4fl.", "unsettled hyphen")
  expect mended("I-\nV", each("IV", "[head] IV")) == ("I-V", "unsettled hyphen")
  expect mended("I-\nV", "IV I-V IV") == ("I-V", "")
}

// The two sides of a hyphen, and whether they make a range.
const sides: List<(Text, Text, Bool)> = [
  ("3", "4fl", true),
  ("fl.12", "14", true),
  ("Nr7", "9ter", true),
  ("1,2", "3jährige", true),
  ("I", "V", true),
  ("MDCC", "XL", true),
  ("M[D]C", "L\u{ad}X", true),
  ("Abt.I", "X", true),
  ("II", "V-Schläge", true),
  ("3", "jährige", false),
  ("B", "2", false),
  ("X", "2", false),
  ("17", "C", false),
  ("WIL", "D", false),
  ("D", "IE", false),
  ("W[I]L", "D", false),
  ("L", "Inde", false),
  ("I\u{308}", "V", false),
  ("i", "v", false),
]

// Each _ is a side, and | is the hyphen.
const surroundings: List<Text> = [
  "_|_",
  "(_|_),",
  "„_|_“",
  "Holz/_|_;Laub",
  "_.|_.",
  "[_]|[_]",
  "_|„_“",
  "_\u{200c}|\u{ad}_",
]

test "only the word list closes up a range, and the book settles any other word" (
  cases: List<(u8, u8, u8, u8)>,
) {
  for (pick, around, stroke, source) in cases.first_items(10) {
    (left, right, is_range) = choose(sides, pick)
    (before, after) = choose(surroundings, around).cut('|')
    (start, end) = (before.replace("_", left), (after else "").replace("_", right))
    hyphen = choose(hyphen_kinds, stroke)
    if not line_ends.looks_divided("{start}-") { continue }  // "3.-" is a sum.
    page = "{start}{hyphen}\n{end} kam"
    (kept, closed) = (start + hyphen.replace("\u{ad}", "-") + end, start + end)
    mark = choose(["", "[note] ", "[head] "], source)
    (as_kept, as_closed) = ("{kept} kam", "{closed} kam")

    expect mended(page, "{mark}{closed}")
      == if is_range { (as_kept, "unsettled hyphen") } else { (as_closed, "") }
    expect mended(page, "{mark}{closed} {kept} {closed}")
      == if is_range { (as_kept, "") } else { (as_closed, "disputed hyphen") }

    listed = [closed, kept].map(word => punctuation.words_in(word).join(" "))
    expect mended(page, "{mark}{kept}", listed[..1]) == (as_closed, "")
    expect mended(page, "{mark}{closed}", listed)
      == (if is_range { as_kept } else { as_closed }, "disputed hyphen")
  }
}
