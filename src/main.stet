// pagejoin PAGES OUT [--words FILE] [--answers FILE]... [--unwrapped FILE]
//
// Reads the pages, has the edition module join them, and saves what it makes.
import cli
import file_details
import io
import system
import ./answers { Answer }
import ./edition { Edition }
import ./evidence
import ./page_names
import ./pages { Page }
import ./questions
import ./text_files
import ./unwrapped

part clashes

// Joins page-by-page transcriptions into a reading text, with a list of doubts.
data Options {
  pages: cli.File,          // a folder with a .txt file for each page
  out: cli.File,            // the folder to write to
  words: cli.File?,         // a list of spellings that settle hyphens, one on each line
  answers: List<cli.File>,  // a copy of questions.csv that's filled in
  unwrapped: cli.File?,     // also save the reading text there, with each paragraph on one line
}

Options is cli.Cli {
  pages as "PAGES",
  out as "OUT",
  words as "-w --words FILE",
  answers as "--answers FILE",
  unwrapped as "--unwrapped FILE"
}

// One of the user's own files, and what a message calls it.
data Input { path: Path, what: Text }

fn Options.word_list_and_sheets(self) -> List<Input> {
  claim every sheet in @answers { result.any(input => input.path == sheet.path()) }

  sheets = @answers.map(file => Input { path: file.path(), what: "the answers in {file.text()}" })
  word_list = @words else return sheets
  [Input { path: word_list.path(), what: "the word list" }] + sheets
}

// The ways that a run can fail, besides a Clash, with the messages for the user.
type Failure = mistakes(List<Text>) | refused(Text) | not_saved(Text)

const doubts_file = "doubts.txt"
const trace_file = "trace.csv"
const questions_file = "questions.csv"
const reading_file = "reading.txt"
const output_files = [doubts_file, trace_file, questions_file, reading_file]

fn say(message: Str) { Log.line("pagejoin: {system.unquoted_line(message)}") }

fn read_word_list(path: Path) -> List<Text> {
  bytes = io.reader(path).read_all()
  evidence.word_list_of(bytes) catch mistake {
    fail Failure.mistakes([mistake.describe("word list")])
  }
}

fn read_answers(sheets: [cli.File]) -> List<Answer> {
  var all = List<Answer>(), mistakes = List<Text>()
  for sheet in sheets {
    bytes = io.reader(sheet.path()).read_all()
    all.append(answers.read(sheet.text(), bytes)) catch mistake {
      mistakes.push(mistake.describe(sheet.text()))
    }
  }

  if not mistakes.is_empty() { fail Failure.mistakes(mistakes) }
  all
}

// Returns the names of the pages' files, in the book's order. The word list and the answers may be
// kept among them.
fn list_pages(folder: Path, other_inputs: [Input]) -> List<Text> {
  names = io.list_names(folder).filter(name => not name.starts_with("."))
  others = names.filter(name => not page_names.is_page_file(name))
  if others.first() is some(first) {
    say("skipped what doesn't end in .txt, such as {first} ({others.size} in all)")
  }

  files = names
    .filter(name => page_names.is_page_file(name))
    .filter(name => not other_inputs.any(input => io.is_same_file("{folder}/{name}", input.path)))
  page_names.in_order(files)
}

fn read_book(options: Options) -> List<Page> {
  claim if succeeds { pages.is_book(result) }

  folder = options.pages.path()
  files = list_pages(folder, options.word_list_and_sheets())
  if files.is_empty() { fail Failure.refused("PAGES has no .txt files") }

  // A page's name goes into its marker, where a line break would move every word after it.
  if files.first_where(file => file.has('\n') or file.has('\r')) is some(file) {
    fail Failure.refused("a page's name can't have a line break: {file}")
  }

  var book = List<Page>(), mistakes = List<Text>()
  for position, file in files {
    invariant if mistakes.is_empty() { book.size == position and pages.is_book(book) }

    bytes = io.read("{folder}/{file}")
    book.push(pages.parse(position, file, text_files.lines_of(bytes))) catch mistake {
      mistakes.push(mistake.describe(file))
    }
  }

  if not mistakes.is_empty() { fail Failure.mistakes(mistakes) }
  book
}

// Refuses to go on if the sheet that an earlier run left may have been filled in.
fn check_unanswered(sheet: Path) {
  claim if succeeds {
    io.exists(sheet) returned false or any questions.answered_rows(bytes) returned rows {
      rows.is_empty() and any io.read(file, _) returned read { file == sheet and read == bytes }
    }
  }

  if not io.exists(sheet) { return }
  rows = questions.answered_rows(io.read(sheet)) catch _ {
    fail Failure.refused("OUT's {questions_file} can't be read as a sheet; move it out of the way")
  }

  if not rows.is_empty() {
    fail Failure.refused("OUT's {questions_file} has answers in it; move it out of the way")
  }
}

// Its place is checked again, since a path may lead elsewhere now that OUT and its files are there.
fn save_copy(file: Path, reading: Str, options: Options) {
  claim before io.save(path, _, _) { path == file and check_copy(file, options) returned _ }
  claim if succeeds {
    any io.save(_, saved, _) returned _ {
      unwrapped.words_in(saved) == unwrapped.words_in(reading)
        and any unwrapped.copy_of(_) returned made { saved == made }
    }
  }

  check_copy(file, options) catch Clash(clash) { fail Failure.not_saved(clash.message) }
  io.save(file, unwrapped.copy_of(reading))
}

// The reading text goes first and comes back last, so that whenever it's there, the other files
// belong to it. The unwrapped copy follows, before another run into OUT can have its turn.
fn save(out: Path, joined: Edition, options: Options) {
  claim if succeeds {
    every text in [joined.reading, joined.trace, joined.questions, joined.doubts.join("")] {
      any io.save(_, saved, _) returned _ { saved == text }
    }
  }

  // The copy is made from this run's reading text, and just when it's asked for.
  claim before save_copy(_, reading, _) { reading == joined.reading }
  claim if options.unwrapped is none { save_copy never called }
  claim if succeeds and options.unwrapped is some(file) { save_copy(file: file.path()) returned _ }

  // Nothing is replaced until the old sheet is known to have no answers.
  claim before io.remove(_, _) { check_unanswered returned _ }
  claim before io.save(_, _, _) { check_unanswered returned _ }

  io.make_folders(out)
  _lock = io.lock(out)
  check_unanswered("{out}/{questions_file}")
  io.remove("{out}/{reading_file}")
  io.save("{out}/{doubts_file}", joined.doubts.join(""))
  io.save("{out}/{trace_file}", joined.trace)
  io.save("{out}/{questions_file}", joined.questions)
  io.save("{out}/{reading_file}", joined.reading)
  if options.unwrapped is some(file) { save_copy(file.path(), joined.reading, options) }
}

fn run(options: Options) {
  check_for_clashes(options)
  words: List<Text> = if options.words is some(file) { read_word_list(file.path()) } else { [] }
  given = read_answers(options.answers)
  book = read_book(options)
  joined = edition.join(book, words, given)
  save(options.out.path(), joined, options) catch io.Error(e) {
    fail Failure.not_saved(e.unquoted())
  }

  var counts = joined.doubts.size.with_noun("doubt", "doubts")
  if not options.answers.is_empty() {
    counts.add(" and {joined.answers_used.with_noun("answer", "answers")} used")
  }

  say("joined {book.size.with_noun("page", "pages")}, with {counts}")
}

// Files are changed only by `save`, which gets just what `join` made of the pages that were read,
// and only once its folder is known to be outside theirs.
claim never uses files except [files.read, save]

claim before save(out, joined, _) {
  any read_book(options) returned book {
    io.is_within(out, options.pages.path()) returned false
      and any edition.join(parsed, _) returned made { parsed == book and made == joined }
  }
}

// The answers are the user's, and no sheet of them is one of the files that are saved.
claim before edition.join(_, _, given) {
  any read_answers(_) returned read { read == given }
}

claim before save(out, _, _) {
  every read_answers(sheets) returned _ {
    every sheet in sheets {
      any check_not_output(input, folder) returned _ {
        input.path == sheet.path() and folder == out
      }
    }
  }
}

// The word list that settles the hyphens is the user's, if there is one.
claim before edition.join(_, words) {
  any read_book(options) returned _ {
    if options.words is none {
      words.is_empty()
    } else {
      any read_word_list(_) returned listed { listed == words }
    }
  }
}

fn main() -> u8 {
  options = cli.read<Options>("pagejoin", reject_repeats: true) catch e { return cli.report(e) }
  run(options) catch e {
    (exit_code, messages): (u8, List<Text>) = match e {
      Failure(:mistakes(mistakes)) => (1, mistakes)
      Failure(:refused(message)) => (2, [message])
      Clash(clash) => (2, [clash.message])
      io.Error(error) => (2, [error.unquoted()])
      Failure(:not_saved(message)) => (3, [message])
    }

    for message in messages { say(message) }
    return exit_code
  }

  0
}
