// The two tables, their folder and the summary.
import io
import tasks
import server/scenarios { CommandResult, main_host, read_file, run_command, write_file }
import ./fixtures { garden, garden_scores, in_garden, mixed_ploidies, plantation, rows_of }

test "a run writes both tables" with scenarios {
  in_garden(() => {
    expect run_command("score plants.csv --out out --partners 1") == CommandResult {
      stdout: "6 pairs scored, 0 without a score\n1 block, 1 load, 12 bytes of plants sent\n",
    }

    expect rows_of("out/scores.csv") == garden_scores
    expect rows_of("out/partners.csv") == [
      "plant,rank,partner,relatedness,shared_markers,unscored_partners",
      "Calcutta 4,1,Pisang Lilin,0.250000,4,0",
      "Pisang Lilin,1,Calcutta 4,0.250000,4,0",
      "Mbwazirume,1,Pisang Lilin,0.333333,3,0",
      "1201K-1,1,Pisang Lilin,0.312500,4,0",
    ]
  })
}

test "the scores don't depend on the blocks or the helpers" with scenarios {
  in_garden(() => {
    shape = "--block-size {each(1..4)} --helpers {each(1, 3)} --max-blocks {each(2, 3)}"
    ran = run_command("score - -o out {shape}", input: garden)
    expect ran.exit_code == 0 and ran.stderr == ""
    expect rows_of("out/scores.csv") == garden_scores
  })
}

test "fewer than two plants make no pairs" with scenarios {
  in_garden(() => {
    input = "plant,ploidy,calls\n{each("", "alone,2,01\n")}"
    expect run_command("score - --out out", input: input).exit_code == 0
    expect rows_of("out/scores.csv") == garden_scores[..1]
  })
}

test "an input with no plants has a summary of zeros" with scenarios {
  in_garden(() => {
    ran = run_command("score - --out out --helpers 1", input: "plant,ploidy,calls\n")
    expect ran == CommandResult {
      stdout: "0 pairs scored, 0 without a score\n0 blocks, 0 loads, 0 bytes of plants sent\n",
    }
  })
}

test "the summary's counts of pairs have commas" with scenarios {
  in_garden(() => {
    (option, expected) = each(
      ("", "1,035 pairs scored, 0 without a score"),
      ("--min-shared 3", "0 pairs scored, 1,035 without a score"),
    )

    ran = run_command("score - --out out {option}", input: plantation(46))
    expect ran.stdout.lines()[0] == expected
    expect ran.stdout.ends_with("\n1,035 pairs below --min-shared 3\n") == (option != "")
  })
}

test "bad input writes nothing, and earlier results are never replaced" with scenarios {
  in_garden(() => {
    expect run_command("score - --out out", input: "{garden}\nshort,2,0")
      == CommandResult { exit_code: 2, stderr: "parents: line 6: expected 4 calls, but found 1\n" }

    expect run_command("score missing.csv --out out").exit_code == 2
    expect read_file("out/scores.csv") is none

    write_file("out/scores.csv", "last year's")
    expect run_command("score plants.csv --out out").exit_code == 2
    expect read_file("out/scores.csv") == "last year's"
  })
}

test "a spreadsheet's file is scored, but not a second time into the same folder" with scenarios {
  in_garden(() => {
    write_file("mixed.csv", "\u{feff}{mixed_ploidies}\n".replace("\n", "\r\n"))
    command = "score mixed.csv --out out --helpers 1"
    expect run_command("{command} --block-size 2 --max-blocks 2") == CommandResult {
      stdout: "10 pairs scored, 0 without a score\n3 blocks, 4 loads, 18 bytes of plants sent\n",
    }

    expect run_command(command)
      == CommandResult { exit_code: 2, stderr: "parents: \"out\": it already exists\n" }
  })
}

test "not even an empty folder or a file is replaced" with scenarios {
  in_garden(() => {
    main_host().run_function(() => io.make_folders("empty") catch e { panic("{e}") })
    out = each("empty", "plants.csv")
    expect run_command("score plants.csv --out {out}")
      == CommandResult { exit_code: 2, stderr: "parents: \"{out}\": it already exists\n" }

    expect read_file("empty/scores.csv") is none and read_file("plants.csv") == garden
  })
}

test "whatever fails, both tables are there and whole, or neither is" with scenarios {
  in_garden(() => {
    ran = simulate(() => run_command("score plants.csv --out out --helpers 1"))
    if read_file("out/scores.csv") is none {
      expect ran.exit_code > 1 and read_file("out/partners.csv") is none
    } else if rows_of("out/scores.csv") == garden_scores {
      expect ran.exit_code != 1 and rows_of("out/partners.csv").size == 13
    } else {
      // Only the loss of three helpers can fail the garden's one tile.
      expect ran.exit_code != 0 and ran.stderr.count("parents: helper 1 ") >= 3
      expect rows_of("out/scores.csv").count(row => row.contains(",NA,NA,")) == 6
      expect rows_of("out/partners.csv").size == 5
    }
  })
}

test "of two runs at once for the same folder, just one writes it" with scenarios {
  in_garden(() => {
    codes = simulate(only: [], () => tasks.map([1, 2], partners => {
      run_command("score plants.csv --out out --partners {partners}").exit_code
    }))

    expect codes.sorted() == [0, 2]
    expect rows_of("out/partners.csv").size == if codes[0] == 0 { 5 } else { 9 }
  })
}
