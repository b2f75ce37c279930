// The minimum of shared markers that a pair needs for a score.
import server/scenarios { CommandResult, run_command, write_file }
import ./fixtures { in_garden, partly_called, rows_of, score_with_three_kills, with_failed_sample }

test "a pair with too few shared markers says so, and isn't ranked" with scenarios {
  in_garden(() => {
    expect run_command("score plants.csv --out out --min-shared 4").exit_code == 1
    expect rows_of("out/scores.csv")[2] == "Calcutta 4,Mbwazirume,NA,3,too few shared markers"
    expect rows_of("out/partners.csv").filter(row => row.contains("Mbwazirume"))
      == ["Mbwazirume,NA,,NA,NA,3"]
  })
}

test "a failed sample gets no score, and is nobody's partner" with scenarios {
  in_garden(() => {
    ran = run_command("score - --out out --helpers 1", input: with_failed_sample)
    expect ran.exit_code == 1
      and ran.stdout.lines() == [
        "1 pair scored, 2 without a score",
        "1 block, 1 load, 21 bytes of plants sent",
        "2 pairs below --min-shared 3",
      ]

    expect rows_of("out/scores.csv")[1..]
      == ["A,B,0.916667,12,", "A,C,NA,2,too few shared markers", "B,C,NA,2,too few shared markers"]
    expect rows_of("out/partners.csv")[1..]
      == ["A,1,B,0.916667,12,1", "B,1,A,0.916667,12,1", "C,NA,,NA,NA,2"]
  })
}

test "--min-shared 1 scores even a failed sample" with scenarios {
  in_garden(() => {
    ran = run_command("score - --out out --helpers 1 --min-shared 1", input: with_failed_sample)
    expect ran == CommandResult {
      stdout: "3 pairs scored, 0 without a score\n1 block, 1 load, 21 bytes of plants sent\n",
    }

    expect rows_of("out/scores.csv")[1..]
      == ["A,B,0.916667,12,", "A,C,0.000000,2,", "B,C,0.000000,2,"]
  })
}

test "a score takes just the minimum, whatever the blocks and helpers" with scenarios {
  in_garden(() => {
    (markers, option, minimum) = each(
      (5, "", 2),
      (12, "", 3),
      (13, "", 4),
      (3996, "", 999),
      (3997, "", 1000),
      (4001, "", 1000),
      (13, "--min-shared 2", 2),
      (13, "--min-shared 13", 13),
      (4400, "--min-shared 1001", 1001),
    )

    shape = each("--helpers 1", "--helpers 3 --block-size 1 --max-blocks 2")
    input = "plant,ploidy,calls\n"
      + partly_called("short", "2", minimum - 1, markers)
      + partly_called("enough", "1", minimum, markers)
      + partly_called("full", "0", markers, markers)
    ran = run_command("score - --out out {option} {shape}", input: input)
    expect ran.exit_code == 1
      and ran.stdout.lines()[2..] == ["2 pairs below --min-shared {minimum}"]
    expect rows_of("out/scores.csv")[1..] == [
      "short,enough,NA,{minimum - 1},too few shared markers",
      "short,full,NA,{minimum - 1},too few shared markers",
      "enough,full,0.500000,{minimum},",
    ]

    expect rows_of("out/partners.csv")[1..] == [
      "short,NA,,NA,NA,2",
      "enough,1,full,0.500000,{minimum},1",
      "full,1,enough,0.500000,{minimum},1",
    ]
  })
}

test "the summary counts the pairs below the minimum that was used" with scenarios {
  in_garden(() => {
    (rows, option, summary) = each(
      (
        "A,2,0120120120120\nB,4,0244.........\nC,3,..........303\n",
        "",
        "1 pair scored, 2 without a score\n1 block, 1 load, 24 bytes of plants sent\n"
          + "2 pairs below --min-shared 4\n",
      ),
      (
        "A,2,{"01".repeat(2200)}\n"
          + partly_called("B", "2", 1000, 4400)
          + partly_called("C", "1", 999, 4400),
        "",
        "1 pair scored, 2 without a score\n1 block, 1 load, 6,603 bytes of plants sent\n"
          + "2 pairs below --min-shared 1000\n",
      ),
      (
        "A,2,001122001122\nB,2,001122001111\n",
        "--min-shared 13",
        "0 pairs scored, 1 without a score\n1 block, 1 load, 14 bytes of plants sent\n"
          + "1 pair below --min-shared 13\n",
      ),
      (
        "Calcutta 4,2,0012\nPisang Lilin,2,221.\nMbwazirume,3,...3\n",
        "",
        "2 pairs scored, 1 without a score\n1 block, 1 load, 9 bytes of plants sent\n"
          + "1 pair below --min-shared 1\n",
      ),
    )

    ran = run_command("score - --out out --helpers 1 {option}", input: "plant,ploidy,calls\n{rows}")
    expect ran == CommandResult { exit_code: 1, stdout: summary }
  })
}

test "only eligible pairs count as below the minimum" with scenarios {
  in_garden(() => {
    write_file("roles.csv", "plant,role\nA,seed\nB,pollen\nC,pollen\nD,pollen\n")
    input = "plant,ploidy,calls\nA,2,00112200\nB,2,0011....\nC,2,....2211\nD,2,2.......\n"
    expect run_command("score - --out out --helpers 1 --roles roles.csv", input: input)
      == CommandResult {
        exit_code: 1,
        stdout: "2 pairs scored, 1 without a score\n1 block, 1 load, 20 bytes of plants sent\n"
          + "1 pair below --min-shared 2\n3 pairs not eligible\n",
      }
  })
}

test "pairs that were lost with a helper aren't counted as below the minimum" with scenarios {
  in_garden(() => {
    ran = score_with_three_kills("--min-shared 4")
    expect ran.stdout.starts_with("2 pairs scored, 4 without a score\n")
    expect ran.stdout.ends_with("\n3 pairs below --min-shared 4\n")
  })
}
