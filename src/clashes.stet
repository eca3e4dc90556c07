// The checks that a run won't write over the user's files or its own, or among the pages.
part of main

// Each check fails with this.
type Clash { message: Text }

// Checks all that the command line asks to have written, before anything is read.
fn check_for_clashes(options: Options) {
  out = options.out.path()
  if io.is_within(out, options.pages.path()) {
    fail Clash { message: "OUT can't be PAGES, or be inside it" }
  }

  inputs = options.word_list_and_sheets()
  for done, input in inputs {
    invariant every earlier in inputs[..done] { check_not_output(earlier, out) returned _ }

    check_not_output(input, out)
  }

  if options.unwrapped is some(file) {
    // A path that can't be followed yet is left to `save_copy`, which reports it once OUT is made.
    check_copy(file.path(), options) catch io.Error(_) {}
  }
}

fn check_not_output(input: Input, out: Path) {
  for name in output_files { check_not_overwritten(input, "{out}/{name}", name) }
}

// Checks that saving the unwrapped copy to `file` would harm no input or output.
fn check_copy(file: Path, options: Options) {
  (folder, out) = (options.pages.path(), options.out.path())
  (target, shown): (Path, Text) = (file_details.resolve_link(file), "{file}")
  for input in options.word_list_and_sheets() { check_not_overwritten(input, target, shown) }
  for name in io.list_names(folder) {
    if not page_names.is_page_file(name) { continue }
    check_not_overwritten(Input { path: "{folder}/{name}", what: "the page {name}" }, target, shown)
  }

  if target.name() is some(name)
      and page_names.is_page_file("{name}")
      and is_same_place(target, "{folder}/{name}") {
    fail Clash { message: "the next run would take {file} for a page" }
  }

  for name in output_files {
    if is_same_place(target, "{out}/{name}") {
      fail Clash { message: "OUT's {name} would be overwritten by {file}" }
    }
  }
}

// `target` is to be written, and `shown` is how a message names it.
fn check_not_overwritten(input: Input, target: Path, shown: Str) {
  if io.is_same_file(target, input.path) {
    fail Clash { message: "{input.what} would be overwritten by {shown}" }
  }
}

// Whether two paths lead to one file, or would once it's made.
fn is_same_place(first: Path, second: Path) -> Bool {
  io.is_same_file(first, second) or (io.is_within(first, second) and io.is_within(second, first))
}
