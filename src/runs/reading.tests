// Mistakes in the plants or the roles, and files that change while they're read.
import io
import sim
import tasks
import server/scenarios { CommandResult, main_host, read_file, run_command, write_file }
import ./fixtures {
  expect_nothing_written, garden_scores, in_garden, mixed_ploidies, partly_called, rows_of,
  score_mixed,
}

test "a line of only spaces or tabs is skipped" with scenarios {
  in_garden(() => {
    input = " \nplant,ploidy,calls\nA,2,012\n \t \r\nB,2,210\n\t\n"
    expect run_command("score - --out out --helpers 1", input: input) == CommandResult {
      stdout: "1 pair scored, 0 without a score\n1 block, 1 load, 6 bytes of plants sent\n",
    }
  })
}

test "a name with a carriage return is refused, and nothing is written" with scenarios {
  in_garden(() => {
    input = "plant,ploidy,calls\nA,2,012\n  \n\"Pisang\rLilin\",2,210\n"
    expect run_command("score - --out out", input: input)
      == CommandResult { exit_code: 2, stderr: "parents: line 4: a name can't span lines\n" }

    expect read_file("out/scores.csv") is none and read_file("out/partners.csv") is none
  })
}

test "a repeated name is refused at its second line" with scenarios {
  in_garden(() => {
    ran = run_command("score - --out out", input: "plant,ploidy,calls\nA,2,012\nB,2,210\nA,3,330\n")
    expect_nothing_written(ran)
    expect ran.stderr == "parents: line 4: there's already a plant named A\n"
  })
}

test "the line of a plant that isn't used is still checked" with scenarios {
  in_garden(() => {
    ran = run_command("score - --out out --ploidies 4x2", input: "{mixed_ploidies}\nF,3,0004")
    expect_nothing_written(ran)
    expect Exec.calls.is_empty() and ran.stderr.starts_with("parents: line 7: ")
  })
}

test "a mistake in the roles names the file and the line" with scenarios {
  in_garden(() => {
    (text, message) = each(
      ("plant,role\nA,seed\nb,pollen\n", "line 3: there's no plant named b"),
      ("\nplant,sex\n", "line 2: expected the header plant,role"),
    )

    write_file("roles.csv", text)
    ran = score_mixed("--roles roles.csv")
    expect_nothing_written(ran)
    expect Exec.calls.is_empty() and ran.stderr == "parents: roles.csv: {message}\n"
  })
}

test "the roles can come from standard input, unless the plants do" with scenarios {
  in_garden(() => {
    (option, problem) = each(("-", "can't both be standard input"), ("missing.csv", "missing.csv"))
    refused = score_mixed("--roles {option}")
    expect_nothing_written(refused)
    expect refused.stderr.contains(problem)

    listed = "plant,role\nMbwazirume,seed\nCalcutta 4,pollen\n"
    ran = run_command("score plants.csv --out out --roles -", input: listed)
    expect ran.exit_code == 0 and rows_of("out/scores.csv")[1..] == ["{garden_scores[2]},pollen"]
  })
}

// Three clones, in a file that takes several reads.
fn clones(call: Str) -> Text {
  "plant,ploidy,calls\n"
    + ["A", "B", "C"].map(name => partly_called(name, call, 5000, 5000)).join("")
}

fn overwrite(path: Path, text: Str) {
  file = io.open_to_write(path)
  file.write_at(0, text)
  file.resize(text.size)
}

// Returns none if the run ends before that file operation.
fn run_with_change(
  command: Str,
  operation: Int,
  change: concurrent fn() fails io.Error,
) -> CommandResult? {
  _ = tasks.sleep(1s)  // Or the change could have the same time as the file's first version.
  (ran, changed) = sim.pause_at_file_operation(
    operation,
    1m,
    () => run_command(command),
    _ => {
      main_host().run_function(() => change() catch e { panic("{e}") })
    },
  )

  changed.map(_ => ran)
}

test "clones that are overwritten by other clones never look unrelated" with scenarios {
  in_garden(() => {
    write_file("clones.csv", clones("0"))
    _ = run_with_change(
      "score clones.csv --out out",
      each(1..40),
      () => overwrite("clones.csv", clones("2")),
    )
    if read_file("out/scores.csv") is some(scores) { expect scores.count(",1.000000,") == 3 }
  })
}

// The blank lines make the file take several reads.
fn roles_of_clones(first: Str, last: Str) -> Text {
  "plant,role\nA,{first}\nB,both{"\n".repeat(5000)}C,{last}\n"
}

test "whenever and however an input changes, a run uses one whole version or says it changed"
    with scenarios {
  in_garden(() => {
    write_file("clones.csv", clones("0"))
    write_file("roles.csv", roles_of_clones("seed", "none"))
    (name, new_text) = each(
      ("clones.csv", clones("2").replace("2\n", ".\n")),
      ("clones.csv", clones("0").replace("0\n", "00\n")),
      ("clones.csv", clones("0").replace("0\n", "\n")),
      ("clones.csv", clones("0") + "D,2"),
      ("clones.csv", ""),
      ("roles.csv", roles_of_clones("none", "seed")),
      ("roles.csv", roles_of_clones("pollen", "pollen")),
      ("roles.csv", "plant,role\n"),
    )

    (old_text, is_renamed) = (read_file(name) else panic("it was just written"), each(false, true))
    command = "score clones.csv --roles roles.csv --out"
    var versions = List<(Text, CommandResult, Text?)>(), endings = List<Text>()
    for (version, text) in [("old", old_text), ("new", new_text)] {
      write_file(name, text)
      versions.push(
        (version, run_command("{command} {version}"), read_file("{version}/scores.csv"))
      )
    }

    // The change comes just before each of a run's file operations in turn.
    loop {
      write_file(name, old_text)
      (out, started) = ("out{endings.size}", Exec.calls.size)
      ran = run_with_change("{command} {out}", endings.size + 1, () => {
        if is_renamed { io.save("./{name}", new_text) } else { overwrite("./{name}", new_text) }
      }) else break

      scores = read_file("{out}/scores.csv")
      if versions.first_where(version => version.1 == ran and version.2 == scores) is some(same) {
        endings.push(same.0)
      } else {
        expect ran.exit_code == 2 and ran.stderr.contains(name) and ran.stderr.contains("changed")
        expect Exec.calls.size == started and not main_host().edit_disk(disk => disk.is_folder(out))
        endings.push("refused")
      }
    }

    endings.dedup()
    expect endings.join(" ") == if is_renamed { "new old" } else { "new refused old" }
  })
}
