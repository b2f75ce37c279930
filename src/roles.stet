// The file that says which plants may be seed or pollen parents.
import cli
import io
import ./eligibility { Role }
import ./inputs { InvalidInput, next_row, read_header, read_input }

const header: List<Text> = ["plant", "role"]

pub data InvalidRoles { file: Text, mistake: InvalidInput }

// Returns the role of each plant in `names`. One that isn't listed has none.
pub fn read_roles(file: cli.FileOrDash, names: [Text]) -> List<Role?> {
  read_input(file, reader => parse(reader, names)) catch InvalidInput(mistake) {
    fail InvalidRoles { file: file.text(), mistake }
  }
}

fn parse(take input: io.Reader, names: [Text]) -> List<Role?> {
  var rows = read_header(edit input, header), seen = Set<Text>()
  var roles: List<Role?> = List.filled(names.size, none), numbers = Map<Text, Int>()
  for plant, name in names { numbers[name] = plant }

  while next_row(edit input, edit rows) {
    line = rows.line
    [name, word] = rows.row else fail InvalidInput { line, problem: "expected a name and a role" }
    plant = numbers.get(name)
      else fail InvalidInput { line, problem: "there's no plant named {name}" }
    if not seen.add(name) {
      fail InvalidInput { line, problem: "there's already a role for {name}" }
    }

    if word == "none" { continue }
    roles[plant] = Role.from_name(word)
      else fail InvalidInput { line, problem: "expected seed, pollen, both or none" }
  }

  roles
}
