// Reads a CSV file or standard input, in the way that the plants and the roles share.
import cli
import csv
import io
import system

pub data InvalidInput { line: Int, problem: LogLine }

pub data ChangedInput { file: Text }

// Fails if a named file changes while `parse` reads it. A pipe's size and time mean nothing.
pub fn read_input<T: Owned>(
  input: cli.FileOrDash,
  parse: fn(take io.Reader) -> T fails InvalidInput | io.Error,
) -> T {
  path = input.path() else return parse(io.stdin())
  file = io.open(path)
  opened = file.stat()
  if opened.kind is not :file { return parse(file.reader()) }

  // A mix of two versions can look like a mistake that's in neither.
  parsed = parse(file.reader()) catch e {
    check_unchanged(file, opened)
    fail e
  }

  check_unchanged(file, opened)
  parsed
}

// This asks the open file and not its name, so renaming another file over it does no harm.
fn check_unchanged(file: io.File, opened: io.Stat) {
  now = file.stat()
  if now.size != opened.size or now.modified != opened.modified {
    fail ChangedInput { file: file.name }
  }
}

// Returns a reader for the rows that follow these column names.
pub fn read_header(edit input: io.Reader, columns: [Text]) -> csv.LineReader {
  var rows = csv.line_reader(',')
  rows.max_row_bytes = system.no_limit
  if not next_row(edit input, edit rows) or rows.row != columns {
    expected = system.unquoted_line(columns.join(","))
    fail InvalidInput { line: max(rows.line, 1), problem: "expected the header {expected}" }
  }

  rows
}

// Moves `rows` to the next row that isn't blank. Returns false at the end of the input.
pub fn next_row(edit input: io.Reader, edit rows: csv.LineReader) -> Bool {
  while input.read_line() is some(line) {
    // The reader is given a blank line as an empty one, which it skips but still counts.
    is_blank = line.all(byte => byte is ' ' | '\t')
    var found = rows.add_line(if is_blank { line[..0] } else { line[..] })

    // A row ends with its line, so that a stray quote can't draw the whole file into memory.
    if found is :need_input { found = rows.end() }
    match found {
      :row => return true
      :need_input => {}
      :invalid(kind) => fail InvalidInput { line: rows.line, problem: "{kind.message()}" }
    }
  }

  false
}
