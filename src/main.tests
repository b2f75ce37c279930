// The command line. The other tests of whole runs are in runs/, with a file for each subject.
import server/scenarios { read_file, run_command, write_file }
import ./runs/fixtures { expect_nothing_written, garden_scores, in_garden, rows_of, score_mixed }

test "the help explains the default minimum, roles, ploidies and --mean" with scenarios {
  in_garden(() => {
    help = run_command("score --help").stdout.words().list().join(" ")
    expect help.contains("a quarter of the input's markers, rounded up, or 1,000 if that's less")
    expect help.contains("--roles FILE CSV with the header plant,role")
    expect help.contains("--ploidies LIST the allowed crosses, such as 4x2,2x2")
    expect help.contains("--mean add to partners.csv each plant's mean relatedness")
  })
}

test "options far beyond the input's size, or an empty TMPDIR, do no harm" with scenarios {
  in_garden(() => {
    option = each("--helpers", "--block-size", "--max-blocks", "--partners")
    ran = run_command("TMPDIR= score plants.csv --out out {option} {Int.max_value()}")
    expect ran.exit_code == 0 and rows_of("out/scores.csv") == garden_scores
  })
}

test "a malformed --ploidies is a mistake" with scenarios {
  in_garden(() => {
    ran = score_mixed("--ploidies={each("4x2,2x", "", "0x2")}")
    expect_nothing_written(ran)
    expect Exec.calls.is_empty()
      and ran.stderr.contains("--ploidies")
      and ran.stderr.contains("such as 4x2,2x2")
  })
}

test "--mean takes no value" with scenarios {
  in_garden(() => {
    expect_nothing_written(score_mixed(each("--mean 3", "--mean=3", "--mean=true")))
  })
}

test "an option that takes a value can't be given twice, however it's written" with scenarios {
  in_garden(() => {
    write_file("spring.csv", "plant,role\nA,seed\nB,pollen\n")
    write_file("autumn.csv", "plant,role\nE,seed\nD,pollen\n")
    (name, options) = each(
      ("--ploidies", "--ploidies 2x2 --ploidies 4x2"),
      ("--ploidies", "--ploidies=4x2 --mean --ploidies 4x2"),
      ("--roles", "--roles spring.csv --roles autumn.csv"),
      ("--min-shared", "--min-shared 5 --min-shared 1"),
      ("--partners", "--partners 5 --partners 5"),
      ("--max-blocks", "--max-blocks 2 --max-blocks 3"),
      ("--block-size", "--block-size 2 --block-size 3"),
      ("--patience", "--patience 1s --patience 2s"),
      ("--timeout", "--timeout 1m --timeout 2m"),
      ("--helper-program", "--helper-program one --helper-program other"),
      // The command has each of these already.
      ("--helpers", "--helpers 1"),
      ("--out", "--out other"),
      ("--out", "-o other"),
    )

    ran = score_mixed(options)
    expect_nothing_written(ran)
    expect ran.stderr.contains("{name} was given twice") and read_file("other/scores.csv") is none
  })
}
