import system { FakeDisk }

with Fs, Disk, FileInfo, FileControl = FakeDisk.new()

fn read_text(text: Str) -> Plants {
  Fs.files["plants.csv"] = copy text.bytes
  Plants.read(io.reader("plants.csv"), io.open_to_write("records"))
}

test "plants are packed in order, from CSV as a spreadsheet or R writes it" {
  plants = read_text(
    "\u{feff}\"plant\",ploidy,calls\r\n\"Pisang, Lilin\",2,012\r\n\r\nMbwazirume,3,\"3.0\""
  )
  expect plants.names == ["Pisang, Lilin", "Mbwazirume"] and plants.ploidies == [2, 3]
  expect plants.marker_count == 3 and plants.record_bytes == 3
  expect plants.records.read_all() == [2, 0x10, 0xf2, 3, 0xf3, 0xf0]
}

test "a file without the header is refused, so that its first plant isn't lost" {
  expect read_text(each("", "a,2,01\n")) fails InvalidInput { line: 1, .. }
}

test "a mistake is reported with its line" {
  (row, expected) = each(
    ("b,2", "expected a name, a ploidy and the calls"),
    ("\" \"", "expected a name, a ploidy and the calls"),
    (" ,\t", "expected a name, a ploidy and the calls"),
    (",,", "the plant has no name"),
    (" ,2,01", "the plant has no name"),
    ("\"\rb\",2,01", "a name can't span lines"),
    ("\"b\r\",2,01", "a name can't span lines"),
    ("b,0,00", "expected a ploidy from 1 to 9"),
    ("b,258,00", "expected a ploidy from 1 to 9"),
    ("b,2,", "the plant has no calls"),
    ("b,2,0", "expected 2 calls, but found 1"),
    ("b,2,03", "call 2 isn't a dot or a digit from 0 to 2"),
    ("a,2,01", "there's already a plant named a"),
    ("\"b,2,01\nc\",2,01", "quote"),
  )

  _ = read_text("plant,ploidy,calls\na,2,01\n\n{row}\n") catch InvalidInput(e) {
    expect e.line == 4 and "{e.problem}".contains(expected)
    return
  }

  panic("the row was accepted")
}

table Space | text: Str {
  space     | " "
  tab       | "\t"
}

data BlankLine { position: u8, spaces: List<Space>, has_cr: Bool }

// Returns the lines, each with its ending, and with the blank ones put anywhere among them.
fn with_blanks(lines: [Str], blanks: [BlankLine]) -> List<Text> {
  var mixed = lines.map(line => "{line}\n")
  for blank in blanks {
    ending = if blank.has_cr { "\r\n" } else { "\n" }
    spaces = blank.spaces.map(space => space.text).join("")
    mixed.insert(blank.position % (mixed.size + 1), spaces + ending)
  }

  mixed
}

test "blank lines change no plant, wherever they are" (blanks: List<BlankLine>) {
  lines = with_blanks(["plant,ploidy,calls", " a ,2,01", "\tb,3,3."], blanks)
  plants = read_text(each("", "\u{feff}") + lines.join("") + each("", " \t"))
  expect plants.names == [" a ", "\tb"]
  expect plants.records.read_all() == [2, 0x10, 3, 0xf3]
}

test "blank lines count in a mistake's line number" (blanks: List<BlankLine>) {
  lines = with_blanks([each("plant,ploidy,calls", "plant,ploidy"), "a,2"], blanks)
  mistake = lines.find_where(line => line.count(",") == 1) else panic("a line lacks a cell")
  _ = read_text(lines.join("")) catch InvalidInput(e) {
    expect e.line == mistake + 1
    return
  }

  panic("the mistake was accepted")
}
