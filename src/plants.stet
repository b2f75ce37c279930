// The candidate parents. Only their names and ploidies stay in memory: the input is read once, a
// plant at a time, into a scratch file of equal-sized records.
import io
import ./genotype { Genotype, Ploidy }
import ./inputs { InvalidInput, next_row, read_header }

pub type Plants {
  pub readonly names: List<Text> = [],
  pub readonly ploidies: List<Ploidy> = [],
  pub readonly marker_count: Size = 0,
  pub readonly record_bytes: Size = 0,
  pub readonly records: io.File,
}
  // No name spans lines, which would split its rows in the tables.
  claim every name in @names {
    every byte in name.bytes { byte != '\r' and byte != '\n' }
  }

const header: List<Text> = ["plant", "ploidy", "calls"]

// Reads CSV from `input`. `records` has to be an empty file.
pub fn Plants.read(take input: io.Reader, take records: io.File) -> Plants {
  var plants = Plants { records }, seen = Set<Text>(), rows = read_header(edit input, header)
  while next_row(edit input, edit rows) {
    plants.add(rows.row, rows.line)
    if not seen.add(rows.row[0]) {
      fail InvalidInput { line: rows.line, problem: "there's already a plant named {rows.row[0]}" }
    }
  }

  plants
}

fn Plants.add(edit self, row: [Text], line: Int) {
  [name, ploidy_text, calls] = row
    else fail InvalidInput { line, problem: "expected a name, a ploidy and the calls" }

  if name.is_blank() { fail InvalidInput { line, problem: "the plant has no name" } }
  if name.has('\r') or name.has('\n') {
    fail InvalidInput { line, problem: "a name can't span lines" }
  }

  ploidy = genotype.parse_ploidy(ploidy_text)
    else fail InvalidInput { line, problem: "expected a ploidy from 1 to 9" }
  if calls.is_empty() {
    fail InvalidInput { line, problem: "the plant has no calls" }
  }

  if not @names.is_empty() and calls.size != @marker_count {
    fail InvalidInput { line, problem: "expected {@marker_count} calls, but found {calls.size}" }
  }

  plant = Genotype.parse(ploidy, calls) catch e {
    fail InvalidInput { line, problem: "call {e.marker} isn't a dot or a digit from 0 to {ploidy}" }
  }

  record = plant.encode()
  @records.add(record)
  @names.push(name)
  @ploidies.push(ploidy)
  @marker_count = calls.size
  @record_bytes = record.size
}
