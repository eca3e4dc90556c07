// pagejoin PAGES OUT
//
// Reads the pages, has the edition module join them, and saves what it makes.
import cli
import io
import system
import ./edition { Edition }
import ./pages { Mistake, Page }

// Joins page-by-page transcriptions into a reading text, with a list of doubts.
data Options {
  pages: cli.File,  // a folder with a .txt file for each page
  out: cli.File,    // the folder to write to
}

Options is cli.Cli { pages as "PAGES", out as "OUT" }

// The ways that a run can fail, with the messages for the user.
type Failure = mistakes(List<Text>) | refused(Text) | not_saved(Text)

fn say(message: Str) { Log.line("pagejoin: {system.unquoted_line(message)}") }

fn describe(file: Str, mistake: Mistake) -> Text {
  "{file}:{mistake.line}: {mistake.problem.message}"
}

// Returns the names of the pages' files, in the book's order.
fn list_pages(folder: Path) -> List<Text> {
  names = io.list_names(folder).filter(name => not name.starts_with("."))
  others = names.filter(name => not pages.is_page_file(name))
  if others.first() is some(first) {
    say("skipped what doesn't end in .txt, such as {first} ({others.size} in all)")
  }

  names.filter(name => pages.is_page_file(name)).sorted_by(name => pages.order_key(name))
}

fn read_book(folder: Path) -> List<Page> {
  files = list_pages(folder)
  if files.is_empty() { fail Failure.refused("PAGES has no .txt files") }
  var book = List<Page>(), mistakes = List<Text>()
  for position, file in files {
    bytes = io.read("{folder}/{file}")
    book.push(pages.parse(position, file, pages.lines_of(bytes))) catch mistake {
      mistakes.push(describe(file, mistake))
    }
  }

  if not mistakes.is_empty() { fail Failure.mistakes(mistakes) }
  book
}

fn save(out: Path, joined: Edition) {
  io.make_folders(out)
  io.save("{out}/doubts.txt", joined.doubts.join(""))
  io.save("{out}/reading.txt", joined.reading)
}

fn run(options: Options) {
  folder = options.pages.path()
  out = options.out.path()
  if io.is_within(out, folder) { fail Failure.refused("OUT can't be PAGES, or be inside it") }
  book = read_book(folder)
  joined = edition.join(book)
  save(out, joined) catch e { fail Failure.not_saved(e.unquoted()) }
  doubts = joined.doubts.size.with_noun("doubt", "doubts")
  say("joined {book.size.with_noun("page", "pages")}, with {doubts}")
}

fn main() -> u8 {
  options = cli.read<Options>("pagejoin") catch e { return cli.report(e) }
  run(options) catch e {
    (exit_code, messages): (u8, List<Text>) = match e {
      Failure(:mistakes(mistakes)) => (1, mistakes)
      Failure(:refused(message)) => (2, [message])
      io.Error(error) => (2, [error.unquoted()])
      Failure(:not_saved(message)) => (3, [message])
    }

    for message in messages { say(message) }
    return exit_code
  }

  0
}
