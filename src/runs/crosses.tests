// Runs with --roles or --ploidies.
import server/scenarios { CommandResult, run_command, write_file }
import ../teams { BlockSize, Shape }
import ../trials { Trial }
import ./fixtures { in_garden, options_for, plantation, plants_of, rows_of, score_mixed }
import ./scripted_helpers { script_after_load }

test "--ploidies leaves only its crosses in the tables, with each plant's role" with scenarios {
  in_garden(() => {
    expect score_mixed("--ploidies 4x2 --partners 1") == CommandResult {
      stdout: "4 pairs scored, 0 without a score\n1 block, 1 load, 12 bytes of plants sent\n"
        + "6 pairs not eligible\n",
    }

    expect rows_of("out/scores.csv") == [
      "plant_a,plant_b,relatedness,shared_markers,failure,role",
      "A,B,0.000000,4,,seed",
      "A,D,0.875000,4,,seed",
      "B,E,1.000000,4,,pollen",
      "D,E,0.125000,4,,pollen",
    ]

    expect rows_of("out/partners.csv") == [
      "plant,rank,partner,relatedness,shared_markers,unscored_partners,role",
      "A,1,B,0.000000,4,0,seed",
      "B,1,A,0.000000,4,0,pollen",
      "C,NA,,NA,NA,0,NA",
      "D,1,E,0.125000,4,0,pollen",
      "E,1,D,0.125000,4,0,seed",
    ]
  })
}

test "with no eligible pair, the run succeeds and starts no helper" with scenarios {
  in_garden(() => {
    expect score_mixed("--ploidies 3x3") == CommandResult {
      stdout: "0 pairs scored, 0 without a score\n0 blocks, 0 loads, 0 bytes of plants sent\n"
        + "10 pairs not eligible\n",
    }

    expect Exec.calls.is_empty() and rows_of("out/scores.csv").size == 1
    expect rows_of("out/partners.csv")[1..]
      == ["A", "B", "C", "D", "E"].map(name => "{name},NA,,NA,NA,0,NA")
  })
}

test "the summary counts the pairs that aren't eligible, even if there are none" with scenarios {
  in_garden(() => {
    (list, ending) =
      each(("2x2", "\n0 pairs not eligible\n"), ("4x2", "\n1,035 pairs not eligible\n"))
    ran = run_command("score - --out out --ploidies {list}", input: plantation(46))
    expect ran.exit_code == 0 and ran.stdout.ends_with(ending)
  })
}

test "a cross may be repeated within one list" with scenarios {
  in_garden(() => {
    expect score_mixed("--ploidies 2x2,4x2,2x2") == CommandResult {
      stdout: "5 pairs scored, 0 without a score\n1 block, 1 load, 12 bytes of plants sent\n"
        + "5 pairs not eligible\n",
    }
  })
}

test "--roles chooses the pairs and the plants that are sent, alone or with --ploidies"
    with scenarios {
  in_garden(() => {
    (listed, options, summary) = each(
      (
        "A,seed\nB,pollen\n",
        "",
        "1 pair scored, 0 without a score\n1 block, 1 load, 6 bytes of plants sent\n"
          + "9 pairs not eligible\n",
      ),
      (
        "D,both\n\"A\",seed\n \nE,none\nB,pollen\n",
        "",
        "3 pairs scored, 0 without a score\n1 block, 1 load, 9 bytes of plants sent\n"
          + "7 pairs not eligible\n",
      ),
      (
        "A,pollen\nB,seed\nC,both\nD,pollen\nE,seed\n",
        "--ploidies 4x2,4x2",
        "1 pair scored, 0 without a score\n1 block, 1 load, 6 bytes of plants sent\n"
          + "9 pairs not eligible\n",
      ),
      (
        "A,pollen\nB,pollen\nC,seed\nD,pollen\nE,pollen\n",
        "--block-size 1 --max-blocks 2",
        "4 pairs scored, 0 without a score\n5 blocks, 5 loads, 15 bytes of plants sent\n"
          + "6 pairs not eligible\n",
      ),
    )

    write_file("roles.csv", "plant,role\n{listed}")
    expect score_mixed("--roles roles.csv {options}") == CommandResult { stdout: summary }
  })
}

test "a plant with no role has no rows, and any other without a partner has one" with scenarios {
  in_garden(() => {
    write_file("roles.csv", "plant,role\nD,both\nB,both\nC,seed\nE,none\n")
    ran = score_mixed("--roles roles.csv --ploidies 2x2,4x2")
    expect ran.exit_code == 0 and rows_of("out/scores.csv")[1..] == ["B,D,0.125000,4,,both"]
    expect rows_of("out/partners.csv")[1..]
      == ["B,1,D,0.125000,4,0,both", "C,NA,,NA,NA,0,NA", "D,1,B,0.125000,4,0,both"]
  })
}

test "a lost helper fails only the eligible pairs of its tile" with scenarios {
  in_garden(() => {
    Exec.register("faulty", script_after_load(:sleep(0s)))
    ran = score_mixed("--ploidies 4x2 --helper-program faulty")
    expect ran.exit_code == 1 and ran.stdout.starts_with("0 pairs scored, 4 without a score\n")
    expect ran.stdout.lines()[2..] == ["6 pairs not eligible"]
    expect rows_of("out/scores.csv")[1..] == [
      "A,B,NA,NA,helper died,seed",
      "A,D,NA,NA,helper died,seed",
      "B,E,NA,NA,helper died,pollen",
      "D,E,NA,NA,helper died,pollen",
    ]

    expect rows_of("out/partners.csv")[2..4] == ["B,NA,,NA,NA,2,NA", "C,NA,,NA,NA,0,NA"]
  })
}

// Returns a row's two plants, whose names are in these columns.
fn pair_in(row: Str, first: Int, second: Int) -> (Size, Size) {
  numbers = row.split(',').map(cell => cell.trim_prefix("p").to_int() else 0)
  (numbers[first], numbers[second])
}

fn plain_role(trial: Trial, plant: Size, other: Size) -> Str {
  if not trial.can_pollinate(plant, other) { return "pollen" }
  if trial.can_pollinate(other, plant) { "both" } else { "seed" }
}

test "the tables are those of a run on all pairs, less the pairs that aren't eligible" (
  trial: Trial,
  team: Shape,
  block_size: BlockSize,
) with scenarios {
  if not trial.eligibility().is_restricted { return }
  in_garden(() => {
    (input, count) = (plants_of(trial), trial.plants.size)
    _ = run_command("score - --out all --helpers 1 --partners {count + 1}", input: input)
    options = "--partners 2 --block-size {block_size} {team.options()} {options_for(trial)}"
    ran = run_command("score - --out out {options}", input: input)

    var scores = List<Text>(), unscored = List.filled(count, 0)
    for row in rows_of("all/scores.csv")[1..] {
      (a, b) = pair_in(row, 0, 1)
      if not trial.is_pair(a, b) { continue }
      scores.push("{row},{plain_role(trial, a, b)}")
      if row.contains(",NA,") {
        for plant in [a, b] { unscored[plant] += 1 }
      }
    }

    var partners = List<Text>()
    ranked = rows_of("all/partners.csv")[1..].filter(row => not row.contains(",NA,"))
    for plant, (role, _) in trial.plants {
      own = ranked.filter(
        row => pair_in(row, 0, 2).0 == plant and trial.is_pair(plant, pair_in(row, 0, 2).1)
      )
      if own.is_empty() and (role is not none or not trial.has_roles) {
        partners.push("p{plant},NA,,NA,NA,{unscored[plant]},NA")
      }

      for index, row in own.first_items(2) {
        cells = row.split(',').list()[2..5].join(",")
        own_role = plain_role(trial, plant, pair_in(row, 0, 2).1)
        partners.push("p{plant},{index + 1},{cells},{unscored[plant]},{own_role}")
      }
    }

    expect rows_of("out/scores.csv")[1..] == scores and rows_of("out/partners.csv")[1..] == partners
    expect ran.exit_code == (if unscored.sum() == 0 { 0 } else { 1 }) and ran.stderr == ""
    left_out = count * (count - 1) / 2 - scores.size
    expect ran.stdout.ends_with("\n{left_out.with_noun("pair", "pairs")} not eligible\n")
  })
}
