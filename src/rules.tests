// Checks the rules of NOTES.md on random books. It looks only at what was typed and at the four
// outputs, and shares no code with the program.
import csv
import random { Rng }
import ./answers
import ./helpers { doubts_of, hyphen_kinds, place_and_kind }
import ./random_books { Row, Run, number, random_runs, run_of }

// Undoes the differences that aren't spelling, apart from case.
fn plain(text: Str) -> Text {
  var result = text.replace("\u{ad}", "").replace("ſ", "s").replace("a\u{308}", "ä")
  for hyphen in hyphen_kinds { result = result.replace(hyphen, "-") }
  result
}

fn is_small(c: Char) -> Bool { c is 'a'..='z' | 'ä' }

// The only capitals that are left are those after a small letter.
fn spelling(word: Str) -> Text {
  var result = "", before = Char(' ')
  for c in plain(word).char_list() {
    result.push_char(if is_small(before) { c } else if c == 'Ä' { 'ä' } else { c.lower_ascii() })
    before = c
  }

  result
}

fn unpunctuated(text: Str) -> Str { text.trim_prefix("„").trim_end_chars(ascii_set(",.")) }

fn letters(text: Str) -> Text {
  plain(unpunctuated(text)).replace("-", "").replace("Ä", "ä").lower_ascii()
}

fn ends_in_hyphen(text: Str) -> Bool { plain(text).ends_with("-") }

// The rows that make up each word of the reading text, in that text's order.
fn Run.words(self) -> List<List<Row>> {
  kept = @rows.filter(row => row.position != (0, 0)).sorted_by(row => row.position)
  kept.chunks_by(row => row.position).map(rows => copy rows)
}

fn Run.rows_as(self, role: Str) -> List<Row> { @rows.filter(row => row.role == role) }

fn Run.source_of(self, row: Row) -> Str { @pages[row.page - 1].lines()[row.line - 1] }

fn Run.has_doubt(self, row: Row, kind: Str) -> Bool {
  @output.doubts.any(doubt => doubt.starts_with("{row.page}.txt:{row.line}: {kind}"))
}

fn share_a_line(a: Row, b: Row) -> Bool { a.page == b.page and a.line == b.line }

// Whether one of the rows of a role ends its line with a hyphen.
fn is_divided(rows: [Row], at: Int) -> Bool {
  ends_in_hyphen(rows[at].shown)
    and (at + 1 == rows.size or not share_a_line(rows[at], rows[at + 1]))
}

// How often the book has a word where it can't be part of a divided one.
fn Run.count(self, word: Str) -> Int {
  var count = 0
  for role in ["body", "note", "heading"] {
    rows = @rows_as(role)
    for at, row in rows {
      is_part = is_divided(rows, at) or (at > 0 and is_divided(rows, at - 1))
      if not is_part and spelling(unpunctuated(row.shown)) == spelling(unpunctuated(word)) {
        count += 1
      }
    }
  }

  count
}

fn Run.lists(self, word: Str) -> Bool {
  @word_list.any(listed => spelling(listed) == spelling(unpunctuated(word)))
}

fn Run.knows(self, word: Str) -> Bool { @lists(word) or @count(word) > 0 }

// Every way to write the parts as one word, with those that keep a hyphen before those that don't.
fn ways_to_join(rows: [Row]) -> List<Text> {
  first = rows[0].shown
  if rows.size == 1 { return [first] }
  letters_before = first.char_list()
  stem = Text.from_chars(letters_before[..letters_before.size - 1])
  var starts: List<Text> = [first, stem]
  for (k, c) in [("k", "c"), ("K", "C")] {
    if stem.ends_with(k) and rows[1].shown.starts_with(k) { starts.push(stem.trim_suffix(k) + c) }
  }

  ends = ways_to_join(rows[1..])
  starts.flat_map(start => ends.map(end => start + end))
}

fn Run.catchword_of(self, page: Int) -> List<Row> {
  @rows_as("catchword").filter(row => row.page == page)
}

// Whether a page has a catchword that the next page of text doesn't start with.
fn Run.has_gap_after(self, page: Int) -> Bool {
  catchword = @catchword_of(page)
  later = @rows_as("body").filter(row => row.page > page)
  next = later.filter(row => row.page == later[0].page)
  var whole = List<Text>()
  for at, row in next {
    if at == 0 or not is_divided(next, at - 1) { whole.push("") }
    whole[whole.size - 1] += letters(row.shown)
  }

  not repeats(catchword, next.map(row => letters(row.shown))) and not repeats(catchword, whole)
}

// A § counts only if it stands alone.
fn without_sign(word: Str) -> Text {
  if word == "§" { word } else { word.replace("§", "") }
}

// `words` have no hyphens or punctuation.
fn repeats(catchword: [Row], words: [Text]) -> Bool {
  if words.size < catchword.size { return false }
  for at, row in catchword {
    (expected, found) = (without_sign(letters(row.shown)), without_sign(words[at]))
    may_be_start = at + 1 == catchword.size and ends_in_hyphen(row.shown)
    if not (found == expected or (may_be_start and found.starts_with(expected))) { return false }
  }

  true
}

test "the trace has all that was typed, and only what's around the text is left out" (seed: u32) {
  for run in random_runs(seed) {
    var typed = List<(Int, Int, Text)>()
    for page, text in run.pages {
      for line, content in text.lines() {
        for word in content.words() {
          if not word.starts_with("[") { typed.push((page + 1, line + 1, copy word)) }
        }
      }
    }

    expect run.rows.map(row => (row.page, row.line, row.typed)) == typed
    for row in run.rows {
      role = match run.source_of(row).cut(' ').0 {
        "[head]" => "heading"
        "[foot]" => "foot"
        "[catch]" => "catchword"
        "[note]" | "[more]" => "note"
        else => if run.has_doubt(row, "unmarked catchword") { "catchword" } else { "body" }
      }

      expect row.role == role
      expect (row.position != (0, 0)) == (role == "body" or role == "note")
    }
  }
}

test "the reading text has those words in order, each after its page's marker" (seed: u32) {
  for run in random_runs(seed) {
    lines = run.output.reading.lines()
    words = run.words()
    for rows in words {
      (line, column) = rows[0].position
      chars = lines[line - 1].char_list()
      expect Text.from_chars(chars[column - 1..]).words().first() == rows[0].word
      expect ways_to_join(rows).has(rows[0].word)
      if rows[0].role == "body" {
        before = lines[..line - 1].filter(text => not text.starts_with(" ")).join(" ")
        expect (before + Text.from_chars(chars[..column - 1])).count("[p. ") == rows[0].page
      }
    }

    unmarked = run.output.reading.split('[').map(part => part.cut_last(']').1 else part).join(" ")
    expect unmarked.words().map(word => copy word) == words.map(rows => rows[0].word)
    for role in ["body", "note"] {
      expect run.rows_as(role).map(row => row.position).is_sorted()
    }

    body = lines.filter(text => not text.starts_with(" ")).join(" ")
    expect body.split_text("[p. ")[1..].map(rest => number(rest.cut(']').0))
      == List.filled_by(run.pages.size, at => at + 1)
  }
}

test "a hyphen goes only for a known spelling, and one that isn't settled is a doubt" (seed: u32) {
  for run in random_runs(seed) {
    for rows in run.words().filter(rows => rows.size > 1) {
      word = rows[0].word
      as_typed = rows.map(row => row.shown).join("")
      if word != as_typed { expect run.knows(word) }
      if not run.knows(word) { expect run.has_doubt(rows[0], "un") }
    }
  }
}

test "a divided word takes the spelling that's listed, or else the book's commonest" (seed: u32) {
  for run in random_runs(seed) {
    for rows in run.words() {
      if rows.size == 1 or run.has_doubt(rows[0], "unfinished word") { continue }
      ways = ways_to_join(rows)
      listed = ways.filter(way => run.lists(way))
      known = if listed.is_empty() { ways.filter(way => run.knows(way)) } else { listed }
      best = known.sorted_by(way => -run.count(way)).first() else ways[0]
      expect rows[0].word == best
      expect run.has_doubt(rows[0], "unsettled hyphen") == known.is_empty()
      expect run.has_doubt(rows[0], "disputed hyphen") == (known.size > 1)
      expect run.has_doubt(rows[0], "changed letter")
        == (known.size == 1 and listed.is_empty() and best.lower_ascii().contains("acker"))
    }
  }
}

fn without_soft_hyphens(text: Str) -> Text { text.replace("\u{ad}", "") }

// Puts soft hyphens in and beside some words, but not in a mark or at the end of a line.
fn with_soft_hyphens(edit rng: Rng, text: Str) -> Text {
  var result = "", before = Char('\n'), is_in_mark = false
  for c in text.chars {
    if c == '[' { is_in_mark = true }
    is_by_word = c != '\n' and not (c.is_space() and before.is_space())
    if is_by_word and not is_in_mark and rng.below(4) == 0 { result.add("\u{ad}") }
    if c == ' ' { is_in_mark = false }
    result.push_char(c)
    before = c
  }

  result
}

test "soft hyphens inside lines or in the word list stay, and change no word or doubt" (seed: u32) {
  var rng = random.new(seed)
  for run in random_runs(seed) {
    other = run_of(
      run.pages.map(page => with_soft_hyphens(edit rng, page)),
      run.word_list.map(word => with_soft_hyphens(edit rng, word)),
    )

    expect other.rows.map(row => without_soft_hyphens(row.word))
      == run.rows.map(row => without_soft_hyphens(row.word))
    expect without_soft_hyphens(other.output.doubts.join(""))
      == without_soft_hyphens(run.output.doubts.join(""))
    for rows in other.words() {
      expect rows[0].word.count("\u{ad}") == rows.sum(row => row.shown.count("\u{ad}"))
    }
  }
}

test "a catchword is reported just when it doesn't match, and no word crosses that gap" (
  seed: u32,
) {
  for run in random_runs(seed) {
    for catchword in run.rows_as("catchword") {
      is_gap = run.has_gap_after(catchword.page)
      expect run.has_doubt(catchword, "possible missing page") == is_gap
    }

    for rows in run.words() {
      expect not run.may_have_gap_between(rows[0], rows[rows.size - 1])
    }
  }
}

test "a last word that's alone in mid-sentence never passes without a doubt" (seed: u32) {
  for run in random_runs(seed) {
    rows = run.rows.filter(row => not run.source_of(row).starts_with("["))
    for page in rows.chunks_by(row => row.page) {
      [.., before, last] = page else continue
      is_explained = share_a_line(before, last)
        or run.pages[last.page - 1].contains("[catch]")
        or [before, last].any(row => ends_in_hyphen(row.shown))
        or last.shown.ends_with(".")
        or last.shown == "§"
      if run.has_doubt(last, "unmarked catchword") { continue }
      expect run.has_doubt(last, "lone word") == not is_explained
    }
  }
}

// A missing page may lie anywhere from its catchword to the next page with a body.
fn Run.may_have_gap_between(self, first: Row, last: Row) -> Bool {
  first.page < last.page and any page in 1..last.page {
    @has_gap_after(page) and not @rows_as("body").any(row => page < row.page <= first.page)
  }
}

// Which paragraph or note of the reading text a row is in, counting the blank lines above it.
fn Run.block_of(self, row: Row) -> Int {
  @output.reading.lines()[..row.position.0].count(line => line.is_empty())
}

fn Run.continues_paragraph(self, before: Row, row: Row) -> Bool {
  follows_blank = before.page == row.page
    and @pages[row.page - 1].lines()[before.line..row.line].any(line => line.is_empty())
  not follows_blank and not @source_of(row).starts_with(" ")
}

fn Run.continues_note(self, before: Row, row: Row) -> Bool {
  ends_word = ends_in_hyphen(before.shown) and is_small(plain(row.shown).char_list()[0])
  (@source_of(row).starts_with("[more]") or ends_word)
    and not @rows_as("body").any(other => before.page < other.page < row.page)
}

test "a paragraph or a note goes on just where it should, and never across a gap" (seed: u32) {
  for run in random_runs(seed) {
    for role in ["body", "note"] {
      rows = run.rows_as(role)
      for at in 1..rows.size {
        (before, row) = (rows[at - 1], rows[at])
        continues = share_a_line(before, row)
          or if role == "body" {
            run.continues_paragraph(before, row)
          } else {
            run.continues_note(before, row)
          }

        expect (run.block_of(before) == run.block_of(row))
          == (continues and not run.may_have_gap_between(before, row))
      }
    }
  }
}

test "a divided word goes on, unless it shares an ending or is doubted as unfinished" (seed: u32) {
  for run in random_runs(seed) {
    for role in ["body", "note"] {
      rows = run.rows_as(role)
      for at, row in rows {
        next = rows.get(at + 1)
        is_last = next is not some(other) or run.block_of(other) != run.block_of(row)
        shares_ending = spelling(next?.shown else "") == "und"
        expect (next?.position == row.position)
          == (is_divided(rows, at) and not is_last and not shares_ending)
        if is_last and is_divided(rows, at) {
          start = rows.first_where(part => part.position == row.position) else row
          expect run.has_doubt(start, "unfinished word")
        }
      }
    }
  }
}

test "a gap is shown with its catchword, between the pages' words and notes" (seed: u32) {
  for run in random_runs(seed) {
    lines = run.output.reading.lines()
    gaps = List.filled_by(run.pages.size, at => at + 1).filter(page => run.has_gap_after(page))
    expect run.output.reading.count("[possible") == gaps.size
    var line = 0
    for page in gaps {
      line += 1
        + (lines[line..].find_where(text => text.starts_with("[possible")) else panic("gone"))
      catchword = run.catchword_of(page).map(row => row.shown).join(" ")
      expect lines[line - 1] == "[possible missing page; catchword: {catchword}]"
      for rows in run.words() { expect (rows[0].position.0 < line) == (rows[0].page <= page) }
    }
  }
}

test "each marker of the reading text would be a doubt if a volunteer had typed it" (seed: u32) {
  for run in random_runs(seed) {
    for rest in run.output.reading.split('[').list()[1..] {
      marker = "[{rest.cut(']').0}]"
      expect doubts_of(["am {marker} Lech"]).any(doubt => doubt.contains("stray mark"))
    }
  }
}

fn last_marker(text: Str, start: Str) -> Int? {
  parts = text.split_text(start)
  if parts.size == 1 { none } else { number(parts[parts.size - 1].cut(']').0) }
}

test "a reader can tell the page of each word in a note from the markers" (seed: u32) {
  for run in random_runs(seed) {
    lines = run.output.reading.lines()
    body = lines.filter(text => not text.starts_with(" ")).join(" ")
    notes = run.words().filter(rows => rows[0].role == "note").map(rows => rows[0])
    note_count = notes.chunks_by(row => run.block_of(row)).size
    for text in [body, lines.filter(text => text.starts_with(" ")).join(" ")] {
      expect text.split_text("[note ")[1..].map(rest => number(rest.cut(']').0))
        == List.filled_by(note_count, at => at + 1)
    }

    for row in notes {
      (line, column) = row.position
      before =
        lines[..line - 1].join(" ") + Text.from_chars(lines[line - 1].char_list()[..column - 1])
      note = last_marker(before, "[note ") else panic("a note has no number")
      in_note = last_marker(before.split_text("[note ").last() else "", "[p. ")
      in_body = last_marker(body.cut_text("[note {note}]").0, "[p. ")
      expect (in_note else in_body) == row.page
    }
  }
}

// A word on the line of the body that a note stands beside, or at the foot of a page, the last one.
fn Run.beside(self, note: Row) -> Row? {
  body = @rows_as("body").filter(row => row.page == note.page)
  body.first_where(row => row.line > note.line) else body.last()
}

test "a note and its marker go with the paragraph that it stood beside" (seed: u32) {
  for run in random_runs(seed, 32) {
    blocks = run.output.reading.split_text("\n\n")
    for at, rows in run.rows_as("note").chunks_by(row => run.block_of(row)) {
      paragraph = run.block_of(run.beside(rows[0]) else continue)
      expect blocks[paragraph].contains("[note {at + 1}]")
      expect blocks[..run.block_of(rows[0])].find_last_where(block => not block.starts_with(" "))
        == paragraph
    }
  }
}

// Something that can be answered. `parts` are the rows of a finished divided word, if it is one,
// and `doubt` is empty if it raises none.
data Spot { page: Int, line: Int, text: Text, doubt: Text, parts: List<Row> }

// A row of a sheet, which was copied from `spot` and then perhaps changed.
data Reply { words: List<Text>, spot: Spot }

const word_doubts: List<Text> = [
  "unsettled hyphen", "disputed hyphen", "changed letter", "unfinished word",
]

fn Run.typed_on(self, page: Int, line: Int) -> Text {
  @rows.filter(row => row.page == page and row.line == line).map(row => row.typed).join(" ")
}

fn Run.text_of(self, parts: [Row]) -> Text {
  parts.map(row => @typed_on(row.page, row.line)).join(" | ")
}

fn Run.spots(self) -> List<Spot> {
  divided = @words().filter(rows => rows.size > 1)
  var spots = List<Spot>()
  for listed in @output.doubts {
    (place, some(doubt)) = listed.trim_end().cut_text(": ") else panic("a doubt has a place")
    (page, line) = (number(place.cut('.').0), number(place.cut(':').1 else ""))
    var spot = Spot { page, line, text: @typed_on(page, line), doubt, parts: [] }
    if word_doubts.has(copy doubt.cut(':').0)
        and divided.first_where(rows => rows[0].page == page and rows[0].line == line)
          is some(rows) {
      spot.text = @text_of(rows)
      if not doubt.starts_with("unfinished") { spot.parts = rows }
    }

    spots.push(spot)
  }

  for parts in divided {
    if word_doubts.any(kind => @has_doubt(parts[0], kind)) { continue }
    spots.push(Spot {
      page: parts[0].page,
      line: parts[0].line,
      text: @text_of(parts),
      doubt: "",
      parts,
    })
  }

  spots
}

fn Spot.can_be_accepted(self) -> Bool {
  not @doubt.is_empty() and not @doubt.starts_with("possible missing page")
}

fn random_reply(edit rng: Rng, spots: [Spot]) -> Reply {
  fates: List<Text> = ["join", "keep", "apart"]
  var spot = spots[rng.below(spots.size)]
  if rng.below(4) == 0 { spot.line += 1 }
  if rng.below(10) == 0 { spot.page += 1 }
  if rng.below(3) == 0 { return Reply { words: ["ok"], spot } }
  count = [1, max(spot.parts.size - 1, 1), 1 + rng.below(3)][rng.below(3)]
  Reply { words: List.filled_by(count, _ => fates[rng.below(3)]), spot }
}

fn Reply.target(self, spots: [Spot]) -> Spot? {
  alike = spots.filter(spot => {
    spot.page == @spot.page
      and spot.text == @spot.text
      and if @words == ["ok"] {
        spot.can_be_accepted() and spot.doubt == @spot.doubt
      } else {
        not spot.parts.is_empty()
      }
  })

  [only] = alike.filter(spot => alike.size == 1 or spot.line == @spot.line) else return none
  only
}

// One word for each hyphen, if the row has just one for them all.
fn Reply.spelled_out(self, spot: Spot) -> List<Text> {
  if @words.size > 1 or @words == ["ok"] { return @words }
  List.filled(spot.parts.size - 1, @words[0])
}

fn Reply.is_used(self, all: [Reply], spots: [Spot]) -> Bool {
  spot = @target(spots) else return false
  (@words == ["ok"] or @spelled_out(spot).size == spot.parts.size - 1)
    and all.all(
      other => other.target(spots) != spot or other.spelled_out(spot) == @spelled_out(spot)
    )
}

fn Run.with_replies(self, replies: [Reply]) -> Run {
  var writer = csv.Writer.for_programs(';')
  writer.write_row(["answer", "file", "line", "text", "doubt"])
  for reply in replies {
    spot = reply.spot
    writer.write_row([
      reply.words.join(" "),
      "{spot.page}.txt",
      "{spot.line}",
      spot.text,
      spot.doubt,
    ])
  }

  run_of(@pages, @word_list, answers.read("a.csv", writer.take_text()))
}

fn answered_text(parts: [Row], fates: [Text]) -> Text {
  var text = ""
  for at, row in parts {
    chars = row.shown.char_list()
    text.add(Text.from_chars(if fates.get(at) == "join" { chars[..chars.size - 1] } else { chars }))
    if fates.get(at) == "apart" { text.add(" ") }
  }

  text
}

test "the sheet has each doubt's text as it was typed" (seed: u32) {
  for run in random_runs(seed) {
    expect csv.rows(run.output.questions, ',')[1..].map(row => csv.unescape_formula(row[3]))
      == run.spots().filter(spot => spot.can_be_accepted()).map(spot => spot.text)
  }
}

test "an answer changes just the place that it fits, or else is in the doubts" (seed: u32) {
  var rng = random.new(seed)
  for single in random_runs(seed) {
    // A page that's typed twice over has places that are alike.
    pages = single.pages.map(page => page.repeat(if page.contains("[catch]") { 1 } else { 2 }))
    run = if rng.below(2) == 0 { single } else { run_of(pages, single.word_list) }
    spots = run.spots()
    if spots.is_empty() { continue }
    replies = List.filled_by(rng.below(2 * spots.size), _ => random_reply(edit rng, spots))
    var used = Map<Spot, List<Text>>(), unused = List<Text>()
    for at, reply in replies {
      if reply.target(spots) is some(spot) and reply.is_used(replies, spots) {
        used[spot] = reply.spelled_out(spot)
      } else {
        unused.push("a.csv:{at + 2} unused answer")
      }
    }

    other = run.with_replies(replies)
    open = spots.filter(spot => not spot.doubt.is_empty() and not used.has(spot))
    expect other.output.answers_used == used.size
    expect other.output.doubts[..open.size]
      == open.map(spot => "{spot.page}.txt:{spot.line}: {spot.doubt}\n")
    expect other.output.doubts[open.size..].map(doubt => place_and_kind(doubt)) == unused
    expect other.output.questions.lines().size == 1 + open.count(spot => spot.can_be_accepted())

    expected = run.words().flat_map(rows => {
      answered = used.keys().first_where(spot => spot.parts == rows and used[spot] != ["ok"])
      text = answered.map(spot => answered_text(rows, used[spot])) else rows[0].word
      text.words().map(word => copy word)
    })

    expect other.words().map(rows => rows[0].word) == expected
    expect other.words().all(rows => ways_to_join(rows).has(rows[0].word))
    expect other.rows.map(row => (row.page, row.line, row.typed, row.role))
      == run.rows.map(row => (row.page, row.line, row.typed, row.role))
  }
}
