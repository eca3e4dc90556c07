import ./edition
import ./helpers { choose }
import ./text_files

test "only .txt files that aren't hidden are pages" {
  expect is_page_file(each("1.txt", "1.TXT"))
  expect not is_page_file(each("1.jpg", "._1.txt", "1.txt~"))
}

test "pages are sorted by their numbers" {
  files: List<Text> = [
    "9.txt", "010.txt", "12.txt", "12a.txt", "12r.txt", "12V.TXT", "100.txt", "Anhang.txt",
  ]
  expect in_order(files.reversed()) == files
  expect order_key("b2-s99999999999999999999.txt") < order_key("b10-s1.txt")
}

// Each page is its file's name and its text. They're given in the book's order.
fn doubts_of_files(files: [(Text, Text)]) -> List<Text> {
  var book = List<Page>()
  for at, (file, text) in files { book.push(pages.parse(at, file, text_files.lines_of(text))) }
  edition.join(book).doubts.map(line => copy line.trim_end())
}

test "a name that repeats, jumps or has no number is a doubt" {
  expect doubts_of_files([
    ("01.txt", "Der Wald ist gar\n"),
    ("1.txt", "Der Wald ist gar\n"),
    ("3.txt", "alt und groß und\n[catch] reich\n"),
    ("6.txt", "reich an Holz und\n"),
    ("iv.txt", "an Wild dazu.\n"),
  ])
    == [
      `1.txt:1: page order: its name differs from "01.txt" only in case or leading zeros`,
      `3.txt:1: page order: its number jumps from "1.txt", so a page may be missing`,
      "iv.txt:1: page order: its name has no digit, so it may be out of place",
    ]
}

fn doubts_of_names(names: [Text]) -> List<Text> {
  doubts_of_files(names.map(name => ("{name}.txt", "")))
}

test "a number may be of any length, and a lone page needs none" {
  nines = "9".repeat(40)
  expect doubts_of_names([nines, "1{"0".repeat(40)}"]) == []
  expect doubts_of_names([nines, "1{"0".repeat(39)}1"]).size == 1
  expect doubts_of_names(["Chronik"]) == []
}

test "names don't show a missing verso, or a page between two series" {
  expect doubts_of_names(["12r", "13r", "13v", "b1-s20", "b3-s30"]) == []
}

test "a name with two faults has one doubt, which gives both" {
  expect doubts_of_names(["IV", "iv"])[1..] == [
    `iv.txt:1: page order: its name differs from "IV.txt" only in case or leading zeros; `
      + "its name has no digit, so it may be out of place",
  ]
}

// A page's name is made of these. Numbers start at 8, so that some gain a digit.
data Name { series: u8, number: u8?, has_zeros: Bool, is_verso: Bool, in_capitals: Bool }

const series: List<Text> = ["", "blätter ", "b2-s"]

fn Name.start(self) -> Text { choose(series, @series) }

fn Name.value(self) -> Int? { @number.map(number => 8 + Int(number) % 4) }

fn Name.file(self) -> Text {
  digits = @value().map(value => value.zero_pad(if @has_zeros { 3 } else { 1 })) else "i"
  file = "{@start()}{digits}{if @is_verso { "v" } else { "" }}.txt"
  if @in_capitals { unicode.upper(file) } else { file }
}

test "any two names are doubted just when they repeat, jump or have no number" (
  pairs: List<(Name, Name)>,
) {
  for (first, second) in pairs {
    found = doubts_of_files([(first.file(), "am Lech"), (second.file(), "und Isar")])
    is_one_series = first.start() == second.start()
    repeats =
      is_one_series and first.value() == second.value() and first.is_verso == second.is_verso
    jumps = is_one_series and (first.value(), second.value()) is (some(a), some(b)) and b - a > 1
    expect found.count(doubt => doubt.contains("leading zeros")) == Int(repeats)
    expect found.count(doubt => doubt.contains("jumps")) == Int(jumps)
    expect found.count(doubt => doubt.contains("no digit"))
      == [first, second].count(name => name.number is none and name.start() != "b2-s")
  }
}

const page_kinds: List<Text> = [
  "am Lech",
  "am Lech\n[catch]",
  "am Lech\n[catch] am",
  "am Lech\n[catch] Holz",
  "am Lech\n      am",
  "[note] Tafel",
  "[note] Tafel\n[catch] am",
]

test "a jump is doubted unless a catchword before it is compared with a body after it" (
  books: List<([u8; 4], u8)>,
) {
  for (picks, place) in books {
    texts = picks.map(pick => choose(page_kinds, pick))
    jump = 1 + Int(place) % 3
    files = List.filled_by(4, at => ("{at + Int(at >= jump)}.txt", texts[at]))
    is_compared = any at in 0..jump {
      (texts[at].ends_with(" am") or texts[at].ends_with(" Holz"))
        and texts[at + 1..].find_where(text => text.starts_with("am")) is some(skipped)
        and at + 1 + skipped >= jump
    }

    doubted = doubts_of_files(files).filter(doubt => doubt.contains("page order"))
    expect doubted.size == Int(not is_compared)
    expect doubted.all(doubt => doubt.starts_with("{jump + 1}.txt:1: "))
  }
}
