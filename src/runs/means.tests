// Runs with --mean.
import exec { Script }
import random
import server/scenarios { CommandResult, run_command, write_file }
import ../teams { BlockSize, Shape }
import ../trials { Trial }
import ./fixtures {
  in_garden, mixed_ploidies, options_for, plants_of, rows_of, score_mixed, score_with_three_kills,
  with_failed_sample,
}

test "--mean adds a last column to partners.csv, and a last line to the summary" with scenarios {
  in_garden(() => {
    expect score_mixed("--ploidies 4x2 --partners 1 --mean") == CommandResult {
      stdout: "4 pairs scored, 0 without a score\n1 block, 1 load, 12 bytes of plants sent\n"
        + "6 pairs not eligible\nlowest mean relatedness 0.437500: A\n",
    }

    expect rows_of("out/partners.csv") == [
      "plant,rank,partner,relatedness,shared_markers,unscored_partners,role,mean_relatedness",
      "A,1,B,0.000000,4,0,seed,0.437500",
      "B,1,A,0.000000,4,0,pollen,0.500000",
      "C,NA,,NA,NA,0,NA,NA",
      "D,1,E,0.125000,4,0,pollen,0.500000",
      "E,1,D,0.125000,4,0,seed,0.562500",
    ]
  })
}

test "a failed sample has no mean, and lowers no other plant's" with scenarios {
  in_garden(() => {
    ran = run_command("score - --out out --mean", input: with_failed_sample)
    expect ran.exit_code == 1
    expect ran.stdout.lines()[2..]
      == ["2 pairs below --min-shared 3", "lowest mean relatedness 0.916667: A"]
    expect rows_of("out/partners.csv") == [
      "plant,rank,partner,relatedness,shared_markers,unscored_partners,mean_relatedness",
      "A,1,B,0.916667,12,1,0.916667",
      "B,1,A,0.916667,12,1,0.916667",
      "C,NA,,NA,NA,2,NA",
    ]
  })
}

test "a failed sample that comes first isn't named as the least related" with scenarios {
  in_garden(() => {
    input = "plant,ploidy,calls\nFailed,2,....\nA,2,0000\nB,2,0011\nC,2,2222\n"
    expect run_command("score - --out out --helpers 1 --mean", input: input) == CommandResult {
      exit_code: 1,
      stdout: "3 pairs scored, 3 without a score\n1 block, 1 load, 12 bytes of plants sent\n"
        + "3 pairs below --min-shared 1\nlowest mean relatedness 0.125000: C\n",
    }
  })
}

test "a pair that was lost with a helper is left out of its plants' means" with scenarios {
  in_garden(() => {
    ran = score_with_three_kills("--partners 1 --mean")
    expect ran.exit_code == 1
    expect ran.stdout.lines()[2..] == ["lowest mean relatedness 0.322916: Pisang Lilin"]
    expect rows_of("out/partners.csv")[1..] == [
      "Calcutta 4,1,Mbwazirume,0.666667,3,1,0.802084",
      "Pisang Lilin,1,1201K-1,0.312500,4,1,0.322916",
      "Mbwazirume,1,Pisang Lilin,0.333333,3,0,0.583333",
      "1201K-1,1,Pisang Lilin,0.312500,4,0,0.666667",
    ]
  })
}

test "if no helper can be started, no plant has the lowest mean" with scenarios {
  in_garden(() => {
    Exec.register("absent", Script { runnable: false })
    ran = score_mixed("--helper-program absent --mean")
    expect ran.exit_code == 1
    expect ran.stdout.lines() == [
      "0 pairs scored, 10 without a score",
      "1 block, 0 loads, 0 bytes of plants sent",
      "lowest mean relatedness NA",
    ]
  })
}

test "roles from standard input choose the pairs that a mean is over" with scenarios {
  in_garden(() => {
    write_file("mixed.csv", mixed_ploidies)
    listed = "plant,role\nE,seed\nB,pollen\nD,pollen\n"
    ran = run_command("score mixed.csv --out out --helpers 1 --roles - --mean", input: listed)
    expect ran == CommandResult {
      stdout: "2 pairs scored, 0 without a score\n1 block, 1 load, 9 bytes of plants sent\n"
        + "8 pairs not eligible\nlowest mean relatedness 0.125000: D\n",
    }
  })
}

test "the summary names the first plant with the lowest mean, as it was given" with scenarios {
  in_garden(() => {
    write_file("roles.csv", "plant,role\nA,pollen\nB,pollen\nC,seed\nD,pollen\n")
    (rows, options, counts, lowest) = each(
      (
        "B,2,2200\nC,3,3300\nD,2,0012\nE,4,4400\nA,4,0044\n",
        "--partners 1",
        "10 pairs scored, 0 without a score\n1 block, 1 load, 15 bytes of plants sent\n",
        "0.218750: A",
      ),
      (
        "A,4,0044\nB,2,2200\nC,3,3300\nD,2,0012\nE,4,4400\n",
        "--roles roles.csv --block-size 1 --max-blocks 2",
        "3 pairs scored, 0 without a score\n4 blocks, 4 loads, 12 bytes of plants sent\n"
          + "7 pairs not eligible\n",
        "0.000000: A",
      ),
      (
        "Mbwazirume,2,11\n\"Pisang, \"\"wild\"\"\",2,22\nCalcutta 4,2,00\n",
        "",
        "3 pairs scored, 0 without a score\n1 block, 1 load, 6 bytes of plants sent\n",
        `0.250000: Pisang, "wild"`,
      ),
      (
        "A,2,222\nB,2,022\nC,2,000\n",
        "",
        "3 pairs scored, 0 without a score\n1 block, 1 load, 9 bytes of plants sent\n",
        "0.166666: C",
      ),
      (
        "A,2,222\nB,2,122\nC,2,000\n",
        "",
        "3 pairs scored, 0 without a score\n1 block, 1 load, 9 bytes of plants sent\n",
        "0.083334: C",
      ),
      (
        "A,4,0044\nB,2,2200\nC,3,3300\nD,2,0012\nE,4,4400\n",
        "--ploidies 3x3",
        "0 pairs scored, 0 without a score\n0 blocks, 0 loads, 0 bytes of plants sent\n"
          + "10 pairs not eligible\n",
        "NA",
      ),
      (
        "A,4,0044\n",
        "",
        "0 pairs scored, 0 without a score\n1 block, 1 load, 3 bytes of plants sent\n",
        "NA",
      ),
      (
        "",
        "",
        "0 pairs scored, 0 without a score\n0 blocks, 0 loads, 0 bytes of plants sent\n",
        "NA",
      ),
    )

    input = "plant,ploidy,calls\n{rows}"
    expect run_command("score - --out out --helpers 1 {options} --mean", input: input)
      == CommandResult { stdout: "{counts}lowest mean relatedness {lowest}\n" }
  })
}

test "--mean adds its column and its line, and changes nothing else" (
  trial: Trial,
  block_size: BlockSize,
) with scenarios {
  in_garden(() => {
    options = "--helpers 1 --block-size {block_size} --partners 2 {options_for(trial)}"
    plain = run_command("score - --out plain {options}", input: plants_of(trial))
    started = Exec.calls.size
    ran = run_command("score - --out out {options} --mean", input: plants_of(trial))

    expect ran.exit_code == plain.exit_code and ran.stderr == ""
    expect ran.stdout.cut_text("lowest mean relatedness ").0 == plain.stdout
    expect rows_of("out/scores.csv") == rows_of("plain/scores.csv")
    expect rows_of("out/partners.csv").map(row => "{row.cut_last(',').0}")
      == rows_of("plain/partners.csv")
    expect Exec.calls[started..] == Exec.calls[..started]
    for child in 0..started {
      expect Exec.stdin_of(started + child) == Exec.stdin_of(child)
    }
  })
}

// Returns each row's first plant and its mean.
fn means_in(path: Str) -> Set<(Text, Text)> {
  Set.of(rows_of(path)[1..].map(row => ("{row.cut(',').0}", "{row.cut_last(',').1 else ""}")))
}

test "a mean doesn't depend on the input's order, the blocks or --partners" (
  trial: Trial,
  team: Shape,
  block_size: BlockSize,
  seed: u8,
) with scenarios {
  in_garden(() => {
    (input, options) = (plants_of(trial), "--mean {options_for(trial)}")
    _ = run_command("score - --out listed --helpers 1 --partners 1 {options}", input: input)

    var lines = input.lines(), rng = random.new(seed)
    rng.shuffle(edit lines[1..])
    layout = "--block-size {block_size} {team.options()}"
    _ = run_command("score - --out shuffled {layout} {options}", input: lines.join("\n"))
    expect means_in("shuffled/partners.csv") == means_in("listed/partners.csv")
  })
}
