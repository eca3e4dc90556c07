import unicode
import ./edition
import ./helpers { doubts_of, hyphens, text_of }

test "a page that ends with a sentence may end its paragraph" {
  book: List<Str> = ["am Lech.“", "[head] Chronik\nDie Isar"]
  expect text_of(book) == "[p. 1] am Lech.“ [p. 2] Die Isar\n"
  expect doubts_of(book)
    == ["2.txt:2: paragraph run on: if a new one starts here, indent this line"]
  expect doubts_of(["am Lech.", each("  Die Isar", "die Isar")]) == []
  expect doubts_of(["am Lech,", "Die Isar"]) == []
  expect doubts_of(["in St.{each(hyphens)}", "Veit am Lech"], ["St.-Veit"]) == []
  expect doubts_of(["am Lech. {each("—", "-", "“")}", "Die Isar"])
    == doubts_of(["am Lech.", "Die Isar"])
}

test "a first line that's on three pages may be a running heading, but is kept" {
  book: List<Str> = ["1 Vom Wald\na b", "Vom Wald 2\nc d", "3 VOM WALD.\ne f"]
  expect text_of(book) == "[p. 1] 1 Vom Wald a b [p. 2] Vom Wald 2 c d [p. 3] 3 VOM WALD. e f\n"
  expect doubts_of(book)
    == [`1.txt:1: unmarked heading: kept "1 Vom Wald", though 3 pages start like this`]
  expect doubts_of(book[..2]) == []
}

test "a mark in the wrong place or form is text, and a doubt" {
  expect doubts_of(["Wald [note] Holz [unleserlich]\n[Heading] Chronik\n[?] Lech"]) == [
    `1.txt:1: stray mark: took "[note]" for text`,
    `1.txt:2: stray mark: took "[Heading]" for text`,
  ]
}

test "a misspelled mark is text, and a doubt" {
  book: List<Str> = [
    "Der Forstmeister kam\n[und] mit ihm der\n[cath] Jäger\n",
    "[NTOE] Vom Holz.\nHolz kam spät.\n",
  ]

  expect text_of(book) == """
    [p. 1] Der Forstmeister kam [und] mit ihm der [cath] Jäger [p. 2] [NTOE]
    Vom Holz. Holz kam spät.

    """
  expect doubts_of(book) == [
    `1.txt:3: stray mark: took "[cath]" for text`,
    `2.txt:1: stray mark: took "[NTOE]" for text`,
  ]
}

const mark_names: List<Text> = ["head", "foot", "note", "more", "catch"]

// Every word that one slip makes of this one.
fn slips_of(word: Str) -> List<Text> {
  letters = word.char_list().map(c => Text.from_chars([c]))
  var slips = List<Text>()
  for at in 0..=letters.size {
    (start, rest) = (letters[..at].join(""), letters[at..])
    for c in "acdefhmnortuxö".chars {
      slips.push("{start}{c}{rest.join("")}")
      if rest.size > 0 { slips.push("{start}{c}{rest[1..].join("")}") }
    }

    if rest.size > 0 { slips.push("{start}{rest[1..].join("")}") }
    if rest.size > 1 { slips.push("{start}{rest[1]}{rest[0]}{rest[2..].join("")}") }
  }

  slips.filter(slip => not mark_names.has(slip))
}

const misspelled_marks = mark_names.flat_map(name => slips_of(name))

fn count_stray_marks(line: Str) -> Int {
  doubts_of(["am Lech\n{line}"]).count(doubt => doubt.starts_with("1.txt:2: stray mark"))
}

test "every slip in a mark is a doubt at the start of a line, in any case" {
  // The last of these is also taken for an unmarked catchword.
  line = each("[_] Jäger", "[_]", "      [_]Jäger")
  for word in misspelled_marks {
    for typed in [word, unicode.nfd(unicode.upper(word))] {
      expect count_stray_marks(line.replace("_", typed)) == 1
    }
  }
}

test "two slips, or one further on in the line, are no doubt" (picks: List<(u16, u16)>) {
  for (first, second) in picks {
    further = slips_of(misspelled_marks[Int(first) % misspelled_marks.size])
    word = further[Int(second) % further.size]
    has_whole_mark = mark_names.any(name => word.starts_with(name))
    expect count_stray_marks("[{word}] Jäger") == Int(has_whole_mark or misspelled_marks.has(word))
    for start in ["der", "[note]", "[catch]"] {
      expect count_stray_marks("{start} [{word}] Jäger") == Int(has_whole_mark)
    }
  }
}

test "what would pass for a page's marker is a doubt" {
  expect doubts_of(["am Lech [p. 3] und Isar"]) == [`1.txt:1: stray mark: took "[p." for text`]
  expect doubts_of(["am Lech [p]ost [pag.] und Isar"]) == []
}

test "a first line isn't doubted if the pages have marked headings" {
  page = "[head] Chronik\nAnno 1739\nam Lech"
  expect doubts_of([page, page, page]) == []
}

test "a sentence that ends a line inside a page is no doubt" {
  expect doubts_of(["am Lech.\nDie Isar"]) == []
}

test "a line that may end in a hyphen, but isn't mended, is a doubt" {
  end = each("Forst-\u{200b}", "Forst[-]", "[Forst-]", "Forst-[?]", "Forst⹀", "Forst–")
  advice = "if it's divided, end the line with -"
  expect doubts_of(["der {end}\nmeister, ein Forstmeister"])
    == ["1.txt:1: possible hyphen: took \"{end}\" for a whole word; {advice}"]
}

test "a dash that stands apart, a sum and a shared ending in a list are no such doubt" {
  end = each("Forst –", "Forst.—", "30.-", "1739–", "Forst-,", "Forst– und")
  expect doubts_of(["der {end}\nam Lech"]) == []
  expect doubts_of(["{each("[head]", "[foot]")} Chronik–\nam Lech"]) == []
}

test "a hyphen that's typed apart from its word is kept, and a doubt" {
  page = """
    Der Forstmeister und der Forst =
    meister kamen spät -
    [note] Vom Holz ⸗
    [more] recht.
    und zahlten 30 =
    für das Holz.
    """

  expect text_of([page]) == """
    [p. 1] Der Forstmeister und der Forst = meister kamen spät - [note 1]
    und zahlten 30 = für das Holz.

        [note 1] Vom Holz ⸗ recht.

    """
  expect doubts_of([page]) == [
    `1.txt:1: possible hyphen: kept "Forst ="; if the word is divided, take out the space`,
    `1.txt:3: possible hyphen: kept "Holz ⸗"; if the word is divided, take out the space`,
  ]
}

fn all_dashes() -> List<Text> {
  var dashes = List<Text>()
  for point in 0..0x11000 {
    c = Char.of(u32(point)) else continue
    if unicode.category(c) is :dash_punctuation { dashes.push(Text.from_chars([c])) }
  }

  dashes
}

const strokes = hyphens + all_dashes() + ["−"]
const wrappings: List<Text> = ["", "", "[", "]", "(", ")", "\u{200b}", "\u{200e}", "\u{feff}"]

test "a word that ends its line in any stroke is mended or doubted" (picks: [u8; 4]) {
  stroke = strokes[Int(picks[0]) % strokes.size]
  before = wrappings[Int(picks[1]) % wrappings.size]
  after = wrappings[Int(picks[2]) % wrappings.size]
  (first, second) = if picks[3] % 2 == 0 { ("", "") } else { ("[note] ", "[more] ") }
  book: List<Str> = ["{first}der Forst{before}{stroke}{after}\n{second}meister kam"]
  is_mended = text_of(book, ["Forstmeister"]).contains("Forst{before}meister")
  expect doubts_of(book, ["Forstmeister"]).size == if is_mended { 0 } else { 1 }
}

const words_with_letters: List<Text> = ["Forst", "St.", "Fo[rſt]", "3ten", "Holz /", "Ä"]
const other_words: List<Text> = ["Holz 30", "Holz §", "Holz [?]", "/", ""]

const line_marks: List<Text> = [
  "",
  "[note] ",
  "[note] Vom\n[more] ",
  "[head] ",
  "[foot] ",
  "[catch] ",
]

test "of all lone strokes, just =, ¬ and ⸗ are doubted, after a word of the text" (picks: [u8; 4]) {
  words = words_with_letters + other_words
  word = words[Int(picks[0]) % words.size]
  mark = line_marks[Int(picks[1]) % line_marks.size]
  space = [" ", "  ", "\t", "\u{a0}"][Int(picks[2]) % 4]
  after = wrappings[Int(picks[3]) % wrappings.size]
  may_divide = words_with_letters.has(word) and line_marks[..3].has(mark)
  for stroke in strokes {
    found = doubts_of(["{mark}{word}{space}{stroke}{after}{space}"])
    expect found.count(doubt => doubt.contains("possible hyphen"))
      == Int(may_divide and "=¬⸗".contains(stroke))
  }
}

// Each page is its file's name and its text. They're given in the book's order.
fn doubts_of_files(files: [(Text, Text)]) -> List<Text> {
  var book = List<Page>()
  for at, (file, text) in files { book.push(pages.parse(at, file, pages.lines_of(text))) }
  edition.join(book).doubts.map(line => copy line.trim_end())
}

test "a name that repeats, jumps or has no number is a doubt" {
  expect doubts_of_files([
    ("01.txt", "Der Wald ist gar\n"),
    ("1.txt", "Der Wald ist gar\n"),
    ("3.txt", "alt und groß und\n[catch] reich\n"),
    ("6.txt", "reich an Holz und\n"),
    ("iv.txt", "an Wild dazu.\n"),
  ])
    == [
      `1.txt:1: page order: its name differs from "01.txt" only in case or leading zeros`,
      `3.txt:1: page order: its number jumps from "1.txt", so a page may be missing`,
      "iv.txt:1: page order: its name has no digit, so it may be out of place",
    ]
}

fn doubts_of_names(names: [Text]) -> List<Text> {
  doubts_of_files(names.map(name => ("{name}.txt", "")))
}

test "a number may be of any length, and a lone page needs none" {
  nines = "9".repeat(40)
  expect doubts_of_names([nines, "1{"0".repeat(40)}"]) == []
  expect doubts_of_names([nines, "1{"0".repeat(39)}1"]).size == 1
  expect doubts_of_names(["Chronik"]) == []
}

test "names don't show a missing verso, or a page between two series" {
  expect doubts_of_names(["12r", "13r", "13v", "b1-s20", "b3-s30"]) == []
}

test "a name with two faults has one doubt, which gives both" {
  expect doubts_of_names(["IV", "iv"])[1..] == [
    `iv.txt:1: page order: its name differs from "IV.txt" only in case or leading zeros; `
      + "its name has no digit, so it may be out of place",
  ]
}

// A page's name is made of these. Numbers start at 8, so that some gain a digit.
data Name { series: u8, number: u8?, has_zeros: Bool, is_verso: Bool, in_capitals: Bool }

const series: List<Text> = ["", "blätter ", "b2-s"]

fn Name.start(self) -> Text { series[Int(@series) % series.size] }

fn Name.value(self) -> Int? { @number.map(number => 8 + Int(number) % 4) }

fn Name.file(self) -> Text {
  digits = @value().map(value => value.zero_pad(if @has_zeros { 3 } else { 1 })) else "i"
  file = "{@start()}{digits}{if @is_verso { "v" } else { "" }}.txt"
  if @in_capitals { unicode.upper(file) } else { file }
}

test "any two names are doubted just when they repeat, jump or have no number" (
  pairs: List<(Name, Name)>,
) {
  for (first, second) in pairs {
    found = doubts_of_files([(first.file(), "am Lech"), (second.file(), "und Isar")])
    is_one_series = first.start() == second.start()
    repeats =
      is_one_series and first.value() == second.value() and first.is_verso == second.is_verso
    jumps = is_one_series and (first.value(), second.value()) is (some(a), some(b)) and b - a > 1
    expect found.count(doubt => doubt.contains("leading zeros")) == Int(repeats)
    expect found.count(doubt => doubt.contains("jumps")) == Int(jumps)
    expect found.count(doubt => doubt.contains("no digit"))
      == [first, second].count(name => name.number is none and name.start() != "b2-s")
  }
}

const page_kinds: List<Text> = [
  "am Lech",
  "am Lech\n[catch]",
  "am Lech\n[catch] am",
  "am Lech\n[catch] Holz",
  "am Lech\n      am",
  "[note] Tafel",
  "[note] Tafel\n[catch] am",
]

test "a jump is doubted unless a catchword before it is compared with a body after it" (
  books: List<([u8; 4], u8)>,
) {
  for (picks, place) in books {
    texts = picks.map(pick => page_kinds[Int(pick) % page_kinds.size])
    jump = 1 + Int(place) % 3
    files = List.filled_by(4, at => ("{at + Int(at >= jump)}.txt", texts[at]))
    is_compared = any at in 0..jump {
      (texts[at].ends_with(" am") or texts[at].ends_with(" Holz"))
        and texts[at + 1..].find_where(text => text.starts_with("am")) is some(skipped)
        and at + 1 + skipped >= jump
    }

    doubted = doubts_of_files(files).filter(doubt => doubt.contains("page order"))
    expect doubted.size == Int(not is_compared)
    expect doubted.all(doubt => doubt.starts_with("{jump + 1}.txt:1: "))
  }
}
