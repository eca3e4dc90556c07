import unicode
import ./helpers { choose, doubts_of, hyphen_kinds, text_of }

test "a page that ends with a sentence may end its paragraph" {
  book: List<Str> = ["am Lech.“", "[head] Chronik\nDie Isar"]
  expect text_of(book) == "[p. 1] am Lech.“ [p. 2] Die Isar\n"
  expect doubts_of(book)
    == ["2.txt:2: paragraph run on: if a new one starts here, indent this line"]
  expect doubts_of(["am Lech.", each("  Die Isar", "die Isar")]) == []
  expect doubts_of(["am Lech,", "Die Isar"]) == []
  expect doubts_of(["in St.{each(hyphen_kinds)}", "Veit am Lech"], ["St.-Veit"]) == []
  expect doubts_of(["am Lech. {each("—", "-", "“")}", "Die Isar"])
    == doubts_of(["am Lech.", "Die Isar"])
}

test "a first line that's on three pages may be a running heading, but is kept" {
  book: List<Str> = ["1 Vom Wald\na b", "Vom Wald 2\nc d", "3 VOM WALD.\ne f"]
  expect text_of(book) == "[p. 1] 1 Vom Wald a b [p. 2] Vom Wald 2 c d [p. 3] 3 VOM WALD. e f\n"
  expect doubts_of(book)
    == [`1.txt:1: unmarked heading: kept "1 Vom Wald", though 3 pages start like this`]
  expect doubts_of(book[..2]) == []
}

test "a mark in the wrong place or form is text, and a doubt" {
  expect doubts_of(["Wald [note] Holz [unleserlich]\n[Heading] Chronik\n[?] Lech"]) == [
    `1.txt:1: stray mark: took "[note]" for text`,
    `1.txt:2: stray mark: took "[Heading]" for text`,
  ]
}

test "a misspelled mark is text, and a doubt" {
  book: List<Str> = [
    "Der Forstmeister kam\n[und] mit ihm der\n[cath] Jäger\n",
    "[NTOE] Vom Holz.\nHolz kam spät.\n",
  ]

  expect text_of(book) == """
    [p. 1] Der Forstmeister kam [und] mit ihm der [cath] Jäger [p. 2] [NTOE]
    Vom Holz. Holz kam spät.

    """
  expect doubts_of(book) == [
    `1.txt:3: stray mark: took "[cath]" for text`,
    `2.txt:1: stray mark: took "[NTOE]" for text`,
  ]
}

const mark_names: List<Text> = ["head", "foot", "note", "more", "catch"]

// Every word that one slip makes of this one.
fn slips_of(word: Str) -> List<Text> {
  letters = word.char_list().map(c => Text.from_chars([c]))
  var slips = List<Text>()
  for at in 0..=letters.size {
    (start, rest) = (letters[..at].join(""), letters[at..])
    for c in "acdefhmnortuxö".chars {
      slips.push("{start}{c}{rest.join("")}")
      if rest.size > 0 { slips.push("{start}{c}{rest[1..].join("")}") }
    }

    if rest.size > 0 { slips.push("{start}{rest[1..].join("")}") }
    if rest.size > 1 { slips.push("{start}{rest[1]}{rest[0]}{rest[2..].join("")}") }
  }

  slips.filter(slip => not mark_names.has(slip))
}

const misspelled_marks = mark_names.flat_map(name => slips_of(name))

fn count_stray_marks(line: Str) -> Int {
  doubts_of(["am Lech\n{line}"]).count(doubt => doubt.starts_with("1.txt:2: stray mark"))
}

test "every slip in a mark is a doubt at the start of a line, in any case" {
  // The last of these is also taken for an unmarked catchword.
  line = each("[_] Jäger", "[_]", "      [_]Jäger")
  for word in misspelled_marks {
    for typed in [word, unicode.nfd(unicode.upper(word))] {
      expect count_stray_marks(line.replace("_", typed)) == 1
    }
  }
}

test "two slips, or one further on in the line, are no doubt" (picks: List<(u16, u16)>) {
  for (first, second) in picks {
    further = slips_of(choose(misspelled_marks, first))
    word = choose(further, second)
    has_whole_mark = mark_names.any(name => word.starts_with(name))
    expect count_stray_marks("[{word}] Jäger") == Int(has_whole_mark or misspelled_marks.has(word))
    for start in ["der", "[note]", "[catch]"] {
      expect count_stray_marks("{start} [{word}] Jäger") == Int(has_whole_mark)
    }
  }
}

test "what would pass for a page's marker is a doubt" {
  expect doubts_of(["am Lech [p. 3] und Isar"]) == [`1.txt:1: stray mark: took "[p." for text`]
  expect doubts_of(["am Lech [p]ost [pag.] und Isar"]) == []
}

test "a first line isn't doubted if the pages have marked headings" {
  page = "[head] Chronik\nAnno 1739\nam Lech"
  expect doubts_of([page, page, page]) == []
}

test "a sentence that ends a line inside a page is no doubt" {
  expect doubts_of(["am Lech.\nDie Isar"]) == []
}

test "a line that may end in a hyphen, but isn't mended, is a doubt" {
  end = each("Forst-\u{200b}", "Forst[-]", "[Forst-]", "Forst-[?]", "Forst⹀", "Forst–")
  advice = "if it's divided, end the line with -"
  expect doubts_of(["der {end}\nmeister, ein Forstmeister"])
    == ["1.txt:1: possible hyphen: took \"{end}\" for a whole word; {advice}"]
}

test "a dash that stands apart, a sum and a shared ending in a list are no such doubt" {
  end = each("Forst –", "Forst.—", "30.-", "1739–", "Forst-,", "Forst– und")
  expect doubts_of(["der {end}\nam Lech"]) == []
  expect doubts_of(["{each("[head]", "[foot]")} Chronik–\nam Lech"]) == []
}

test "a hyphen that's typed apart from its word is kept, and a doubt" {
  page = """
    Der Forstmeister und der Forst =
    meister kamen spät -
    [note] Vom Holz ⸗
    [more] recht.
    und zahlten 30 =
    für das Holz.
    """

  expect text_of([page]) == """
    [p. 1] Der Forstmeister und der Forst = meister kamen spät - [note 1]
    und zahlten 30 = für das Holz.

        [note 1] Vom Holz ⸗ recht.

    """
  expect doubts_of([page]) == [
    `1.txt:1: possible hyphen: kept "Forst ="; if the word is divided, take out the space`,
    `1.txt:3: possible hyphen: kept "Holz ⸗"; if the word is divided, take out the space`,
  ]
}

fn all_dashes() -> List<Text> {
  var dashes = List<Text>()
  for point in 0..0x11000 {
    c = Char.of(u32(point)) else continue
    if unicode.category(c) is :dash_punctuation { dashes.push(Text.from_chars([c])) }
  }

  dashes
}

const strokes = hyphen_kinds + all_dashes() + ["−"]
const wrappings: List<Text> = ["", "", "[", "]", "(", ")", "\u{200b}", "\u{200e}", "\u{feff}"]

test "a word that ends its line in any stroke is mended or doubted" (picks: [u8; 4]) {
  stroke = choose(strokes, picks[0])
  before = choose(wrappings, picks[1])
  after = choose(wrappings, picks[2])
  (first, second) = if picks[3] % 2 == 0 { ("", "") } else { ("[note] ", "[more] ") }
  book: List<Str> = ["{first}der Forst{before}{stroke}{after}\n{second}meister kam"]
  is_mended = text_of(book, ["Forstmeister"]).contains("Forst{before}meister")
  expect doubts_of(book, ["Forstmeister"]).size == if is_mended { 0 } else { 1 }
}

const words_with_letters: List<Text> = ["Forst", "St.", "Fo[rſt]", "3ten", "Holz /", "Ä"]
const other_words: List<Text> = ["Holz 30", "Holz §", "Holz [?]", "/", ""]

const line_marks: List<Text> = [
  "",
  "[note] ",
  "[note] Vom\n[more] ",
  "[head] ",
  "[foot] ",
  "[catch] ",
]

test "of all lone strokes, just =, ¬ and ⸗ are doubted, after a word of the text" (picks: [u8; 4]) {
  words = words_with_letters + other_words
  word = choose(words, picks[0])
  mark = choose(line_marks, picks[1])
  space = choose([" ", "  ", "\t", "\u{a0}"], picks[2])
  after = choose(wrappings, picks[3])
  may_divide = words_with_letters.has(word) and line_marks[..3].has(mark)
  for stroke in strokes {
    found = doubts_of(["{mark}{word}{space}{stroke}{after}{space}"])
    expect found.count(doubt => doubt.contains("possible hyphen"))
      == Int(may_divide and "=¬⸗".contains(stroke))
  }
}
