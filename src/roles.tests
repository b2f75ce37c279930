import system { FakeDisk }

with Fs, Disk, FileInfo, FileControl = FakeDisk.new()

fn read_text(text: Str) -> List<Role?> {
  Fs.files["roles.csv"] = copy text.bytes
  parse(io.reader("roles.csv"), ["a", "b", "Pisang, Lilin", "d", "e"])
}

test "roles are read like the plants, in any order, and an unlisted plant has none" {
  text =
    "\u{feff} \r\n\"plant\",role\r\nd,both\r\n\t\n\"Pisang, Lilin\",\"seed\"\n\ne,none\na,pollen"
  expect read_text(text) == [:pollen, none, :seed, :both, none]
  expect read_text("plant,role\n") == [none, none, none, none, none]
}

test "a file without the header is refused" {
  text = each("", "a,seed\n", "role,plant\n", "plant,role,\n", "plant,ploidy,calls\n")
  expect read_text(text) fails InvalidInput { line: 1, .. }
}

test "a mistake is reported with its line" {
  (row, expected) = each(
    ("b", "expected a name and a role"),
    ("b,seed,", "expected a name and a role"),
    ("b,", "expected seed, pollen, both or none"),
    ("b,Seed", "expected seed, pollen, both or none"),
    ("b, seed", "expected seed, pollen, both or none"),
    ("B,seed", "there's no plant named B"),
    ("b ,seed", "there's no plant named"),
    ("z,none", "there's no plant named z"),
    (",", "there's no plant named"),
    ("a,none", "there's already a role for a"),
    ("a,seed", "there's already a role for a"),
    ("\"b,seed\nd\",seed", "quote"),
  )

  _ = read_text("plant,role\na,{each("none", "seed")}\n \n{row}\n") catch InvalidInput(e) {
    expect e.line == 4 and "{e.problem}".contains(expected)
    return
  }

  panic("the row was accepted")
}
