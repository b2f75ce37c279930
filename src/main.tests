// These tests run the real main on a simulated machine.
import exec { Script, ScriptStep }
import random
import server/scenarios { CommandResult, main_host, read_file, run_command, write_file }
import ./trials { Trial }
import ./runs/fake_helpers { Delay, Few, Shape, Troubles, run_troubled }
import ./runs/fixtures {
  expect_nothing_written, garden, garden_scores, in_garden, options_for, partly_called, plantation,
  plants_of, rows_of, score_mixed, with_failed_sample,
}
import ./runs/scripted_helpers { first_helper_taking, script_after_load, two_blocks }

test "a pair with too few shared markers says so, and isn't ranked" with scenarios {
  in_garden(() => {
    expect run_command("score plants.csv --out out --min-shared 4").exit_code == 1
    expect rows_of("out/scores.csv")[2] == "Calcutta 4,Mbwazirume,NA,3,too few shared markers"
    expect rows_of("out/partners.csv").filter(row => row.contains("Mbwazirume"))
      == ["Mbwazirume,NA,,NA,NA,3"]
  })
}

test "a failed sample gets no score, and is nobody's partner" with scenarios {
  in_garden(() => {
    ran = run_command("score - --out out --helpers 1", input: with_failed_sample)
    expect ran.exit_code == 1
      and ran.stdout.lines() == [
        "1 pair scored, 2 without a score",
        "1 block, 1 load, 21 bytes of plants sent",
        "2 pairs below --min-shared 3",
      ]

    expect rows_of("out/scores.csv")[1..]
      == ["A,B,0.916667,12,", "A,C,NA,2,too few shared markers", "B,C,NA,2,too few shared markers"]
    expect rows_of("out/partners.csv")[1..]
      == ["A,1,B,0.916667,12,1", "B,1,A,0.916667,12,1", "C,NA,,NA,NA,2"]
  })
}

test "a score takes just the minimum, whatever the blocks and helpers" with scenarios {
  in_garden(() => {
    (markers, option, minimum) = each(
      (5, "", 2),
      (12, "", 3),
      (13, "", 4),
      (3996, "", 999),
      (3997, "", 1000),
      (4001, "", 1000),
      (13, "--min-shared 2", 2),
      (13, "--min-shared 13", 13),
      (4400, "--min-shared 1001", 1001),
    )

    shape = each("--helpers 1", "--helpers 3 --block-size 1 --max-blocks 2")
    input = "plant,ploidy,calls\n"
      + partly_called("short", "2", minimum - 1, markers)
      + partly_called("enough", "1", minimum, markers)
      + partly_called("full", "0", markers, markers)
    ran = run_command("score - --out out {option} {shape}", input: input)
    expect ran.exit_code == 1
      and ran.stdout.lines()[2..] == ["2 pairs below --min-shared {minimum}"]
    expect rows_of("out/scores.csv")[1..] == [
      "short,enough,NA,{minimum - 1},too few shared markers",
      "short,full,NA,{minimum - 1},too few shared markers",
      "enough,full,0.500000,{minimum},",
    ]

    expect rows_of("out/partners.csv")[1..] == [
      "short,NA,,NA,NA,2",
      "enough,1,full,0.500000,{minimum},1",
      "full,1,enough,0.500000,{minimum},1",
    ]
  })
}

test "the summary counts the pairs below the minimum that was used" with scenarios {
  in_garden(() => {
    (rows, option, summary) = each(
      (
        "A,2,0120120120120\nB,4,0244.........\nC,3,..........303\n",
        "",
        "1 pair scored, 2 without a score\n1 block, 1 load, 24 bytes of plants sent\n"
          + "2 pairs below --min-shared 4\n",
      ),
      (
        "A,2,{"01".repeat(2200)}\n"
          + partly_called("B", "2", 1000, 4400)
          + partly_called("C", "1", 999, 4400),
        "",
        "1 pair scored, 2 without a score\n1 block, 1 load, 6,603 bytes of plants sent\n"
          + "2 pairs below --min-shared 1000\n",
      ),
      (
        "A,2,001122001122\nB,2,001122001111\n",
        "--min-shared 13",
        "0 pairs scored, 1 without a score\n1 block, 1 load, 14 bytes of plants sent\n"
          + "1 pair below --min-shared 13\n",
      ),
      (
        "Calcutta 4,2,0012\nPisang Lilin,2,221.\nMbwazirume,3,...3\n",
        "",
        "2 pairs scored, 1 without a score\n1 block, 1 load, 9 bytes of plants sent\n"
          + "1 pair below --min-shared 1\n",
      ),
    )

    ran = run_command("score - --out out --helpers 1 {option}", input: "plant,ploidy,calls\n{rows}")
    expect ran == CommandResult { exit_code: 1, stdout: summary }
  })
}

test "--min-shared 1 scores even a failed sample" with scenarios {
  in_garden(() => {
    ran = run_command("score - --out out --helpers 1 --min-shared 1", input: with_failed_sample)
    expect ran == CommandResult {
      stdout: "3 pairs scored, 0 without a score\n1 block, 1 load, 21 bytes of plants sent\n",
    }

    expect rows_of("out/scores.csv")[1..]
      == ["A,B,0.916667,12,", "A,C,0.000000,2,", "B,C,0.000000,2,"]
  })
}

test "the help gives the default minimum" with scenarios {
  in_garden(() => {
    help = run_command("score --help").stdout.words().list().join(" ")
    expect help.contains("a quarter of the input's markers, rounded up, or 1,000 if that's less")
  })
}

test "options far beyond the input's size, or an empty TMPDIR, do no harm" with scenarios {
  in_garden(() => {
    option = each("--helpers", "--block-size", "--max-blocks", "--partners")
    ran = run_command("TMPDIR= score plants.csv --out out {option} {Int.max_value()}")
    expect ran.exit_code == 0 and rows_of("out/scores.csv") == garden_scores
  })
}

data Usage { loads: Int = 0, most_held: Int = 0 }

// Follows the requests that really went down one helper's pipe.
fn usage_of(sent: Str) -> Usage {
  var usage = Usage {}, held = Set<Text>()
  for line in sent.lines() {
    request = line[line.bytes.find_where(byte => byte.is_letter()) else line.size..]
    match request.split(' ').list() {
      ["load", block, _, _] => {
        expect held.add(block)
        usage = Usage { loads: usage.loads + 1, most_held: max(usage.most_held, held.size) }
      }
      ["drop", block] => { expect held.swap_remove(block) }
      ["compare", low, high] => { expect held.has(low) and held.has(high) }
      else => panic("{request} isn't a request")
    }
  }

  usage
}

test "each helper is told the user's limit, and is filled to it and no further" with scenarios {
  in_garden(() => {
    (option, limit) =
      each(("--max-blocks 2", 2), ("--max-blocks 3", 3), ("", 4), ("--max-blocks 7", 7))
    (choice, program) = each(("", "/proc/self/exe"), ("--helper-program other", "other"))
    command = "score - --out out --helpers 2 --block-size 2 {option} {choice}"
    ran = run_command(command, input: plantation(31))
    expect ran.exit_code == 0 and ran.stderr == ""
    expect Exec.calls.map(words => words.join(" "))
      == List.filled(2, "{program} helper --max-blocks {limit}")
    expect [0, 1].map(child => usage_of(Exec.stdin_of(child)).most_held) == [limit, limit]
  })
}

test "a generous limit leaves no helper unused" with scenarios {
  in_garden(() => {
    command = "score - --out out --block-size 1 --helpers 4 --max-blocks 1000"
    expect run_command(command, input: plantation(16)).exit_code == 0
    expect Exec.calls.size == 4
  })
}

test "a whole run's loads stay near the fewest possible, and are counted truly" with scenarios {
  in_garden(() => {
    (block_count, helper_count, limit) = (60, each(1, 4), each(4, 8))
    command = "score - --out out --block-size 1 --helpers {helper_count} --max-blocks {limit}"
    ran = run_command(command, input: plantation(block_count))
    loads = List.filled_by(Exec.calls.size, child => usage_of(Exec.stdin_of(child)).loads).sum()
    expect ran.exit_code == 0
      and ran.stdout.ends_with(
        ", {loads} loads, {(2 * loads).with_commas()} bytes of plants sent\n"
      )

    // A block that's loaded meets at most limit - 1 others, and every two blocks have to meet.
    fewest = (block_count * (block_count - 1) / 2).ceil_div(limit - 1)
    expect fewest <= loads <= fewest * 115 / 100
  })
}

table Mishap      | step: ScriptStep                      | failure: Str {
  exits           | :sleep(0s)                            | "helper died"
  exits_mid_line  | :stdout("scores 0 0 - - - - - 1:1")   | "helper died"
  hangs           | :sleep(24h)                           | "helper timed out"
  babbles         | :stdout("banana\n")                   | "helper sent an invalid reply"
  floods          | :stdout("x".repeat(1000))             | "helper sent an invalid reply"
  skips_a_pair    | :stdout("scores 0 0 - - - - -\n")     | "helper sent an invalid reply"
  adds_a_pair     | :stdout("scores 0 0 - - - - - - -\n") | "helper sent an invalid reply"
  invents_markers | :stdout("scores 0 0 - - - - - 0:5\n") | "helper sent an invalid reply"
  invents_a_tile  | :stdout("scores 0 9 -\n")             | "helper sent an invalid reply"
  repeats_itself  | :stdout("loaded 0\n")                 | "helper sent an invalid reply"
}

test "a helper that goes wrong is replaced, and changes no score" with scenarios {
  in_garden(() => {
    Exec.register_once("/proc/self/exe", script_after_load(each(Mishap.all).step))
    ran = run_command("score plants.csv --out out --helpers 1 --timeout 20s")
    expect ran.exit_code == 0 and ran.stderr.starts_with("parents: helper 1 ")
    expect rows_of("out/scores.csv") == garden_scores
  })
}

test "if every helper goes wrong, each pair says how" with scenarios {
  in_garden(() => {
    mishap = each(Mishap.all)
    Exec.register("faulty", script_after_load(mishap.step))
    ran = run_command("score plants.csv --out out --helper-program faulty --timeout 20s")
    expect ran.exit_code == 1 and ran.stderr.lines().size == 3 and ran.stdout.lines().size == 2
    expect rows_of("out/scores.csv").count(row => row.ends_with(",NA,NA,{mishap.failure}")) == 6
    expect rows_of("out/partners.csv").count(row => row.ends_with(",NA,,NA,NA,3")) == 4
  })
}

test "a helper that confirms a block before it has all been sent is asked nothing more"
    with scenarios {
  in_garden(() => {
    hasty = Script {
      steps: [
        :stdout("ready\n"),
        :read_until("load 0 "),
        :stdout("loaded 0\n"),
        :read_until("compare 0 0\n"),
        :stdout("scores 0 0 0:1\n"),
        :sleep(1s),
      ],
    }

    // This block is more than the pipe and its queue can take at once.
    calls = "1".repeat(1_000_000)
    Exec.register_once("/proc/self/exe", hasty)
    ran = run_command("score - --out out", input: "plant,ploidy,calls\na,2,{calls}\nb,2,{calls}\n")
    expect ran.stderr == "parents: helper 1 sent an invalid reply\n"
    expect not Exec.stdin_of(0).contains("compare")
    expect rows_of("out/scores.csv")[1..] == ["a,b,1.000000,1000000,"]
  })
}

test "if no helper can be started, each pair says so" with scenarios {
  in_garden(() => {
    Exec.register("faulty", each(Script { runnable: false }, Script { code: 1 }))
    expect run_command("score plants.csv --out out --helper-program faulty").exit_code == 1
    expect rows_of("out/scores.csv").count(row => row.ends_with("no helper could be started")) == 6
  })
}

test "an idle helper stands in for a slow one, long before its time limit" with scenarios {
  in_garden(() => {
    stuck = each(script_after_load(:sleep(24h)), Script { steps: [:sleep(24h)] })
    Exec.register_once("/proc/self/exe", stuck)
    start = Clock.monotonic()
    ran = run_command("score plants.csv --out out --helpers 2 --patience 30s")
    expect ran.exit_code == 0 and 30s <= Clock.monotonic() - start < 31s
    expect rows_of("out/scores.csv") == garden_scores
  })
}

test "a helper that's idle, or keeps within both --timeout and --patience, is left alone"
    with scenarios {
  in_garden(() => {
    Exec.register_once("/proc/self/exe", first_helper_taking(19s, 19s))
    ran = run_command("{two_blocks} --helpers 2 --patience 100s --timeout 20s")
    expect ran.exit_code == 0 and ran.stderr == ""
    expect Exec.calls.size == 2 and Exec.stdin_of(1).count("compare") == 1
    expect rows_of("out/scores.csv") == garden_scores
  })
}

test "a stand-in that has long been idle isn't taken for slow itself" with scenarios {
  in_garden(() => {
    Exec.register_once("/proc/self/exe", first_helper_taking(1s, 24h))
    ran = run_command("{two_blocks} --helpers 3 --patience 30s")
    expect ran.exit_code == 0 and ran.stderr == ""
    expect Exec.stdin_of(1).ends_with("compare 0 1\n")
    expect Exec.calls.size == 2  // The third helper is never needed.
    expect rows_of("out/scores.csv") == garden_scores
  })
}

fn run_with_pause(command: Str, start: Duration, length: Duration) -> CommandResult {
  (ran, _) = tasks.all(
    () => run_command(command),
    () => {
      _ = tasks.sleep(start)
      main_host().pause(length)
    },
  )

  ran
}

test "a pause of any length, during any request, costs no helper" with scenarios {
  in_garden(() => {
    Exec.register_once("/proc/self/exe", first_helper_taking(10s, 10s))
    (start, length) = (10s * each(0..5) + each(1ms, 9s), each(1s, 15s, 1h))
    ran = run_with_pause("{two_blocks} --helpers 2 --patience 55s --timeout 20s", start, length)
    expect ran.exit_code == 0 and ran.stderr == ""
    expect Exec.calls.size == 2 and Exec.stdin_of(1).count("compare") == 1
    expect rows_of("out/scores.csv") == garden_scores
  })
}

test "after a pause, a helper that hangs has just the rest of its time" with scenarios {
  in_garden(() => {
    Exec.register_once("/proc/self/exe", script_after_load(:sleep(24h)))
    (began, length) = (Clock.monotonic(), each(1s, 1h))
    command = "score plants.csv --out out --helpers 1 --timeout 20s"
    ran = run_with_pause(command, each(500ms, 15500ms), length)
    expect ran.exit_code == 0 and ran.stderr == "parents: helper 1 timed out\n"
    expect 18s <= Clock.monotonic() - began - length < 20100ms
  })
}

test "a helper that works does the tile whose new helpers keep dying" with scenarios {
  in_garden(() => {
    var healthy = first_helper_taking(1s, 1s)
    _ = healthy.steps.pop()
    healthy.steps.append([
      :read_until("compare 1 1\n"),
      :stdout("scores 1 1 750000:3\n"),
      :read_to_end,
    ])

    // Once the healthy helper has lagged, two new processes try each of its two tiles as well.
    (patience, losses) = each(("6s", 2), ("2s", 6))
    Exec.register_once("cramped", healthy)
    Exec.register("cramped", Script { steps: [:stdout("ready\n"), :read_until("load")], code: 1 })
    ran = run_command("{two_blocks} --helpers 2 --helper-program cramped --patience {patience}")
    expect rows_of("out/scores.csv") == garden_scores
    expect ran.exit_code == 0
      and ran.stderr == "parents: helper 2 exited with code 1\n".repeat(losses)
  })
}

// In blocks of two, these are the tiles of the garden's pairs, in the order of their rows.
const garden_tiles: List<Text> = ["0 0", "0 1", "0 1", "0 1", "0 1", "1 1"]

fn was_answered(tile: Str) -> Bool {
  writes =
    Stdout.write_unbuffered.calls.filter(call => call.args.data.starts_with("scores {tile} "))
  if writes.is_empty() { return false }
  if writes.any(call => call.result is some(:done)) { return true }

  // The helper ended during its write, which may be just before or just after the bytes left.
  row = 1 + (garden_tiles.find(tile) else panic("the garden has no such tile"))
  rows_of("out/scores.csv")[row] == garden_scores[row]
}

// Returns the rows of partners.csv that go with these rows of scores.csv, if all partners fit.
fn partners_for(scores: [Text]) -> List<Text> {
  var rows = List<Text>()
  for plant in garden.lines()[1..].map(line => line.cut(',').0) {
    pairs = scores[1..].map(row => row.split(',').list()).filter(cells => cells[..2].has(plant))
    ranked = pairs.filter(cells => cells[2] != "NA").sorted_by(cells => cells[2])
    unscored = pairs.size - ranked.size
    if ranked.is_empty() { rows.push("{plant},NA,,NA,NA,{unscored}") }
    for index, cells in ranked {
      partner = if cells[0] == plant { cells[1] } else { cells[0] }
      rows.push("{plant},{index + 1},{partner},{cells[2]},{cells[3]},{unscored}")
    }
  }

  rows
}

// A pair has its score if any helper lived to give it, and it takes three kills to lose a tile.
fn expect_only_unanswered_tiles_failed(ran: CommandResult) {
  var expected = copy garden_scores, lost_tiles = Set<Text>()
  for pair, tile in garden_tiles {
    if was_answered(tile) { continue }
    lost_tiles.add(tile)
    cells = garden_scores[pair + 1].split(',').list()
    expected[pair + 1] = "{cells[0]},{cells[1]},NA,NA,helper died"
  }

  expect 3 * lost_tiles.size <= ran.stderr.count("was killed by signal 9")
  expect ran.exit_code == if lost_tiles.is_empty() { 0 } else { 1 }
  expect rows_of("out/scores.csv") == expected
  expect rows_of("out/partners.csv")[1..] == partners_for(expected)
}

test "any helper can be killed at any moment, while others work" with scenarios {
  in_garden(() => {
    limit = each(2, 3)
    ran = simulate(only: [:process_crash], () => {
      run_command("score plants.csv --out out --helpers 2 --block-size 2 --max-blocks {limit}")
    })

    if ran.exit_code == 137 { return }  // The scheduler itself was killed, as in a test below.
    expect_only_unanswered_tiles_failed(ran)
  })
}

test "three kills on one tile fail that tile, and no other" with scenarios {
  in_garden(() => {
    ran = simulate(
      only: [:process_crash],
      replay: "crash(Stdin.read_into, 1), crash(Stdin.read_into, 2), crash(Stdin.read_into, 3)",
      () => run_command("score plants.csv --out out --helpers 2 --block-size 2 --max-blocks 3"),
    )

    expect ran.stdout.starts_with("5 pairs scored, 1 without a score\n")
    expect rows_of("out/scores.csv")[1] == "Calcutta 4,Pisang Lilin,NA,NA,helper died"
    expect_only_unanswered_tiles_failed(ran)
  })
}

test "pairs that were lost with a helper aren't counted as below the minimum" with scenarios {
  in_garden(() => {
    command = "score plants.csv --out out --helpers 2 --block-size 2 --max-blocks 3 --min-shared 4"
    ran = simulate(
      only: [:process_crash],
      replay: "crash(Stdin.read_into, 1), crash(Stdin.read_into, 2), crash(Stdin.read_into, 3)",
      () => run_command(command),
    )

    expect ran.stdout.starts_with("2 pairs scored, 4 without a score\n")
    expect ran.stdout.ends_with("\n3 pairs below --min-shared 4\n")
  })
}

test "--ploidies leaves only its crosses in the tables, with each plant's role" with scenarios {
  in_garden(() => {
    expect score_mixed("--ploidies 4x2 --partners 1") == CommandResult {
      stdout: "4 pairs scored, 0 without a score\n1 block, 1 load, 12 bytes of plants sent\n"
        + "6 pairs not eligible\n",
    }

    expect rows_of("out/scores.csv") == [
      "plant_a,plant_b,relatedness,shared_markers,failure,role",
      "A,B,0.000000,4,,seed",
      "A,D,0.875000,4,,seed",
      "B,E,1.000000,4,,pollen",
      "D,E,0.125000,4,,pollen",
    ]

    expect rows_of("out/partners.csv") == [
      "plant,rank,partner,relatedness,shared_markers,unscored_partners,role",
      "A,1,B,0.000000,4,0,seed",
      "B,1,A,0.000000,4,0,pollen",
      "C,NA,,NA,NA,0,NA",
      "D,1,E,0.125000,4,0,pollen",
      "E,1,D,0.125000,4,0,seed",
    ]
  })
}

test "with no eligible pair, the run succeeds and starts no helper" with scenarios {
  in_garden(() => {
    expect score_mixed("--ploidies 3x3") == CommandResult {
      stdout: "0 pairs scored, 0 without a score\n0 blocks, 0 loads, 0 bytes of plants sent\n"
        + "10 pairs not eligible\n",
    }

    expect Exec.calls.is_empty() and rows_of("out/scores.csv").size == 1
    expect rows_of("out/partners.csv")[1..]
      == ["A", "B", "C", "D", "E"].map(name => "{name},NA,,NA,NA,0,NA")
  })
}

test "the summary counts the pairs that aren't eligible, even if there are none" with scenarios {
  in_garden(() => {
    (list, ending) =
      each(("2x2", "\n0 pairs not eligible\n"), ("4x2", "\n1,035 pairs not eligible\n"))
    ran = run_command("score - --out out --ploidies {list}", input: plantation(46))
    expect ran.exit_code == 0 and ran.stdout.ends_with(ending)
  })
}

test "a malformed --ploidies is a mistake" with scenarios {
  in_garden(() => {
    ran = score_mixed("--ploidies={each("4x2,2x", "", "0x2")}")
    expect_nothing_written(ran)
    expect Exec.calls.is_empty()
      and ran.stderr.contains("--ploidies")
      and ran.stderr.contains("such as 4x2,2x2")
  })
}

test "a lost helper fails only the eligible pairs of its tile" with scenarios {
  in_garden(() => {
    Exec.register("faulty", script_after_load(:sleep(0s)))
    ran = score_mixed("--ploidies 4x2 --helper-program faulty")
    expect ran.exit_code == 1 and ran.stdout.starts_with("0 pairs scored, 4 without a score\n")
    expect ran.stdout.lines()[2..] == ["6 pairs not eligible"]
    expect rows_of("out/scores.csv")[1..] == [
      "A,B,NA,NA,helper died,seed",
      "A,D,NA,NA,helper died,seed",
      "B,E,NA,NA,helper died,pollen",
      "D,E,NA,NA,helper died,pollen",
    ]

    expect rows_of("out/partners.csv")[2..4] == ["B,NA,,NA,NA,2,NA", "C,NA,,NA,NA,0,NA"]
  })
}

test "--roles chooses the pairs and the plants that are sent, alone or with --ploidies"
    with scenarios {
  in_garden(() => {
    (listed, options, summary) = each(
      (
        "A,seed\nB,pollen\n",
        "",
        "1 pair scored, 0 without a score\n1 block, 1 load, 6 bytes of plants sent\n"
          + "9 pairs not eligible\n",
      ),
      (
        "D,both\n\"A\",seed\n \nE,none\nB,pollen\n",
        "",
        "3 pairs scored, 0 without a score\n1 block, 1 load, 9 bytes of plants sent\n"
          + "7 pairs not eligible\n",
      ),
      (
        "A,pollen\nB,seed\nC,both\nD,pollen\nE,seed\n",
        "--ploidies 4x2,4x2",
        "1 pair scored, 0 without a score\n1 block, 1 load, 6 bytes of plants sent\n"
          + "9 pairs not eligible\n",
      ),
      (
        "A,pollen\nB,pollen\nC,seed\nD,pollen\nE,pollen\n",
        "--block-size 1 --max-blocks 2",
        "4 pairs scored, 0 without a score\n5 blocks, 5 loads, 15 bytes of plants sent\n"
          + "6 pairs not eligible\n",
      ),
    )

    write_file("roles.csv", "plant,role\n{listed}")
    expect score_mixed("--roles roles.csv {options}") == CommandResult { stdout: summary }
  })
}

test "a plant with no role has no rows, and any other without a partner has one" with scenarios {
  in_garden(() => {
    write_file("roles.csv", "plant,role\nD,both\nB,both\nC,seed\nE,none\n")
    ran = score_mixed("--roles roles.csv --ploidies 2x2,4x2")
    expect ran.exit_code == 0 and rows_of("out/scores.csv")[1..] == ["B,D,0.125000,4,,both"]
    expect rows_of("out/partners.csv")[1..]
      == ["B,1,D,0.125000,4,0,both", "C,NA,,NA,NA,0,NA", "D,1,B,0.125000,4,0,both"]
  })
}

test "only eligible pairs count as below the minimum" with scenarios {
  in_garden(() => {
    write_file("roles.csv", "plant,role\nA,seed\nB,pollen\nC,pollen\nD,pollen\n")
    input = "plant,ploidy,calls\nA,2,00112200\nB,2,0011....\nC,2,....2211\nD,2,2.......\n"
    expect run_command("score - --out out --helpers 1 --roles roles.csv", input: input)
      == CommandResult {
        exit_code: 1,
        stdout: "2 pairs scored, 1 without a score\n1 block, 1 load, 20 bytes of plants sent\n"
          + "1 pair below --min-shared 2\n3 pairs not eligible\n",
      }
  })
}

test "the help explains roles and ploidies" with scenarios {
  in_garden(() => {
    help = run_command("score --help").stdout.words().list().join(" ")
    expect help.contains("--roles FILE CSV with the header plant,role")
    expect help.contains("--ploidies LIST the allowed crosses, such as 4x2,2x2")
  })
}

// Returns a row's two plants, whose names are in these columns.
fn pair_in(row: Str, first: Int, second: Int) -> (Size, Size) {
  numbers = row.split(',').map(cell => cell.trim_prefix("p").to_int() else 0)
  (numbers[first], numbers[second])
}

fn plain_role(trial: Trial, plant: Size, other: Size) -> Str {
  if not trial.can_pollinate(plant, other) { return "pollen" }
  if trial.can_pollinate(other, plant) { "both" } else { "seed" }
}

test "the tables are those of a run on all pairs, less the pairs that aren't eligible" (
  trial: Trial,
  shape: u8,
) with scenarios {
  if not trial.eligibility().is_restricted { return }
  in_garden(() => {
    (input, count) = (plants_of(trial), trial.plants.size)
    _ = run_command("score - --out all --helpers 1 --partners {count + 1}", input: input)
    team =
      "--block-size {1 + shape % 4} --max-blocks {2 + shape / 4 % 3} --helpers {1 + shape / 12 % 3}"
    ran = run_command("score - --out out --partners 2 {team} {options_for(trial)}", input: input)

    var scores = List<Text>(), unscored = List.filled(count, 0)
    for row in rows_of("all/scores.csv")[1..] {
      (a, b) = pair_in(row, 0, 1)
      if not trial.is_pair(a, b) { continue }
      scores.push("{row},{plain_role(trial, a, b)}")
      if row.contains(",NA,") {
        for plant in [a, b] { unscored[plant] += 1 }
      }
    }

    var partners = List<Text>()
    ranked = rows_of("all/partners.csv")[1..].filter(row => not row.contains(",NA,"))
    for plant, (role, _) in trial.plants {
      own = ranked.filter(
        row => pair_in(row, 0, 2).0 == plant and trial.is_pair(plant, pair_in(row, 0, 2).1)
      )
      if own.is_empty() and (role is not none or not trial.has_roles) {
        partners.push("p{plant},NA,,NA,NA,{unscored[plant]},NA")
      }

      for index, row in own.first_items(2) {
        cells = row.split(',').list()[2..5].join(",")
        own_role = plain_role(trial, plant, pair_in(row, 0, 2).1)
        partners.push("p{plant},{index + 1},{cells},{unscored[plant]},{own_role}")
      }
    }

    expect rows_of("out/scores.csv")[1..] == scores and rows_of("out/partners.csv")[1..] == partners
    expect ran.exit_code == (if unscored.sum() == 0 { 0 } else { 1 }) and ran.stderr == ""
    left_out = count * (count - 1) / 2 - scores.size
    expect ran.stdout.ends_with("\n{left_out.with_noun("pair", "pairs")} not eligible\n")
  })
}

// 20 tetraploids among 2,000 diploids, with 20 triploids that are never used.
fn scattered(few: Role, many: Role, has_roles: Bool) -> Trial {
  var trial = Trial { plants: [], has_roles, crosses: if has_roles { [] } else { [(4, 2)] } }
  for n in 0..2040 {
    trial.plants.push(match n % 102 {
      40 => (few, 4)
      77 => (none, 3)
      else => (many, 2)
    })
  }

  trial
}

test "20 parents scattered among 2,000 others have each block sent once" with scenarios {
  in_garden(() => {
    trial = each(
      scattered(:seed, :pollen, true),
      scattered(:pollen, :seed, true),
      scattered(:both, :both, false),
    )
    ran = run_command("score - --out out --helpers 1 {options_for(trial)}", input: plants_of(trial))
    expect ran.stdout.lines()[1] == "64 blocks, 64 loads, 4,040 bytes of plants sent"
    expect rows_of("out/scores.csv").size == 1 + 40_000

    // A triploid's record would be the only way for a 3 to go down the pipe.
    sent = Exec.stdin_of(0)
    expect usage_of(sent).loads == 64 and sent.count("compare") == 64 and not sent.has(3)
  })
}

test "helpers share the eligible pairs, and take over from one that's slow or dead" with scenarios {
  in_garden(() => {
    trial = scattered(:seed, :pollen, true)
    (input, options) = (plants_of(trial), options_for(trial))
    _ = run_command("score - --out alone --helpers 1 {options}", input: input)
    steps: List<ScriptStep> = [:stdout("ready\n"), :read_until("load"), :sleep(each(0s, 24h))]
    Exec.register_once("/proc/self/exe", Script { steps })
    _ = run_command("score - --out out --helpers 4 {options}", input: input)
    expect [2, 3, 4].all(child => Exec.stdin_of(child).count("compare") >= 10)
    for name in ["scores.csv", "partners.csv"] {
      expect read_file("out/{name}") == read_file("alone/{name}")
    }
  })
}

test "--mean adds a last column to partners.csv, and a last line to the summary" with scenarios {
  in_garden(() => {
    expect score_mixed("--ploidies 4x2 --partners 1 --mean") == CommandResult {
      stdout: "4 pairs scored, 0 without a score\n1 block, 1 load, 12 bytes of plants sent\n"
        + "6 pairs not eligible\nlowest mean relatedness 0.437500: A\n",
    }

    expect rows_of("out/partners.csv") == [
      "plant,rank,partner,relatedness,shared_markers,unscored_partners,role,mean_relatedness",
      "A,1,B,0.000000,4,0,seed,0.437500",
      "B,1,A,0.000000,4,0,pollen,0.500000",
      "C,NA,,NA,NA,0,NA,NA",
      "D,1,E,0.125000,4,0,pollen,0.500000",
      "E,1,D,0.125000,4,0,seed,0.562500",
    ]
  })
}

test "a failed sample has no mean, and lowers no other plant's" with scenarios {
  in_garden(() => {
    ran = run_command("score - --out out --mean", input: with_failed_sample)
    expect ran.exit_code == 1
    expect ran.stdout.lines()[2..]
      == ["2 pairs below --min-shared 3", "lowest mean relatedness 0.916667: A"]
    expect rows_of("out/partners.csv") == [
      "plant,rank,partner,relatedness,shared_markers,unscored_partners,mean_relatedness",
      "A,1,B,0.916667,12,1,0.916667",
      "B,1,A,0.916667,12,1,0.916667",
      "C,NA,,NA,NA,2,NA",
    ]
  })
}

test "a failed sample that comes first isn't named as the least related" with scenarios {
  in_garden(() => {
    input = "plant,ploidy,calls\nFailed,2,....\nA,2,0000\nB,2,0011\nC,2,2222\n"
    expect run_command("score - --out out --helpers 1 --mean", input: input) == CommandResult {
      exit_code: 1,
      stdout: "3 pairs scored, 3 without a score\n1 block, 1 load, 12 bytes of plants sent\n"
        + "3 pairs below --min-shared 1\nlowest mean relatedness 0.125000: C\n",
    }
  })
}

test "a pair that was lost with a helper is left out of its plants' means" with scenarios {
  in_garden(() => {
    team = "--helpers 2 --block-size 2 --max-blocks 3"
    ran = simulate(
      only: [:process_crash],
      replay: "crash(Stdin.read_into, 1), crash(Stdin.read_into, 2), crash(Stdin.read_into, 3)",
      () => run_command("score plants.csv --out out {team} --partners 1 --mean"),
    )

    expect ran.exit_code == 1
    expect ran.stdout.lines()[2..] == ["lowest mean relatedness 0.322916: Pisang Lilin"]
    expect rows_of("out/partners.csv")[1..] == [
      "Calcutta 4,1,Mbwazirume,0.666667,3,1,0.802084",
      "Pisang Lilin,1,1201K-1,0.312500,4,1,0.322916",
      "Mbwazirume,1,Pisang Lilin,0.333333,3,0,0.583333",
      "1201K-1,1,Pisang Lilin,0.312500,4,0,0.666667",
    ]
  })
}

test "the summary names the first plant with the lowest mean, as it was given" with scenarios {
  in_garden(() => {
    write_file("roles.csv", "plant,role\nA,pollen\nB,pollen\nC,seed\nD,pollen\n")
    (rows, options, counts, lowest) = each(
      (
        "B,2,2200\nC,3,3300\nD,2,0012\nE,4,4400\nA,4,0044\n",
        "--partners 1",
        "10 pairs scored, 0 without a score\n1 block, 1 load, 15 bytes of plants sent\n",
        "0.218750: A",
      ),
      (
        "A,4,0044\nB,2,2200\nC,3,3300\nD,2,0012\nE,4,4400\n",
        "--roles roles.csv --block-size 1 --max-blocks 2",
        "3 pairs scored, 0 without a score\n4 blocks, 4 loads, 12 bytes of plants sent\n"
          + "7 pairs not eligible\n",
        "0.000000: A",
      ),
      (
        "Mbwazirume,2,11\n\"Pisang, \"\"wild\"\"\",2,22\nCalcutta 4,2,00\n",
        "",
        "3 pairs scored, 0 without a score\n1 block, 1 load, 6 bytes of plants sent\n",
        `0.250000: Pisang, "wild"`,
      ),
      (
        "A,2,222\nB,2,022\nC,2,000\n",
        "",
        "3 pairs scored, 0 without a score\n1 block, 1 load, 9 bytes of plants sent\n",
        "0.166666: C",
      ),
      (
        "A,2,222\nB,2,122\nC,2,000\n",
        "",
        "3 pairs scored, 0 without a score\n1 block, 1 load, 9 bytes of plants sent\n",
        "0.083334: C",
      ),
      (
        "A,4,0044\nB,2,2200\nC,3,3300\nD,2,0012\nE,4,4400\n",
        "--ploidies 3x3",
        "0 pairs scored, 0 without a score\n0 blocks, 0 loads, 0 bytes of plants sent\n"
          + "10 pairs not eligible\n",
        "NA",
      ),
      (
        "A,4,0044\n",
        "",
        "0 pairs scored, 0 without a score\n1 block, 1 load, 3 bytes of plants sent\n",
        "NA",
      ),
      (
        "",
        "",
        "0 pairs scored, 0 without a score\n0 blocks, 0 loads, 0 bytes of plants sent\n",
        "NA",
      ),
    )

    input = "plant,ploidy,calls\n{rows}"
    expect run_command("score - --out out --helpers 1 {options} --mean", input: input)
      == CommandResult { stdout: "{counts}lowest mean relatedness {lowest}\n" }
  })
}

test "the help explains --mean, which takes no value" with scenarios {
  in_garden(() => {
    help = run_command("score --help").stdout.words().list().join(" ")
    expect help.contains("--mean add to partners.csv each plant's mean relatedness")
    expect_nothing_written(score_mixed(each("--mean 3", "--mean=3", "--mean=true")))
  })
}

test "--mean adds its column and its line, and changes nothing else" (trial: Trial, shape: u8)
    with scenarios {
  in_garden(() => {
    options = "--helpers 1 --block-size {1 + shape % 4} --partners 2 {options_for(trial)}"
    plain = run_command("score - --out plain {options}", input: plants_of(trial))
    started = Exec.calls.size
    ran = run_command("score - --out out {options} --mean", input: plants_of(trial))

    expect ran.exit_code == plain.exit_code and ran.stderr == ""
    expect ran.stdout.cut_text("lowest mean relatedness ").0 == plain.stdout
    expect rows_of("out/scores.csv") == rows_of("plain/scores.csv")
    expect rows_of("out/partners.csv").map(row => "{row.cut_last(',').0}")
      == rows_of("plain/partners.csv")
    expect Exec.calls[started..] == Exec.calls[..started]
    for child in 0..started {
      expect Exec.stdin_of(started + child) == Exec.stdin_of(child)
    }
  })
}

// Returns each row's first plant and its mean.
fn means_in(path: Str) -> Set<(Text, Text)> {
  Set.of(rows_of(path)[1..].map(row => ("{row.cut(',').0}", "{row.cut_last(',').1 else ""}")))
}

test "a mean doesn't depend on the input's order, the blocks or --partners" (
  trial: Trial,
  shape: u8,
) with scenarios {
  in_garden(() => {
    (input, options) = (plants_of(trial), "--mean {options_for(trial)}")
    _ = run_command("score - --out listed --helpers 1 --partners 1 {options}", input: input)

    var lines = input.lines(), rng = random.new(shape)
    rng.shuffle(edit lines[1..])
    team = "--block-size {1 + shape % 4} --helpers {1 + shape / 4 % 3}"
    _ = run_command("score - --out shuffled {team} {options}", input: lines.join("\n"))
    expect means_in("shuffled/partners.csv") == means_in("listed/partners.csv")
  })
}

test "an option that takes a value can't be given twice, however it's written" with scenarios {
  in_garden(() => {
    write_file("spring.csv", "plant,role\nA,seed\nB,pollen\n")
    write_file("autumn.csv", "plant,role\nE,seed\nD,pollen\n")
    (name, options) = each(
      ("--ploidies", "--ploidies 2x2 --ploidies 4x2"),
      ("--ploidies", "--ploidies=4x2 --mean --ploidies 4x2"),
      ("--roles", "--roles spring.csv --roles autumn.csv"),
      ("--min-shared", "--min-shared 5 --min-shared 1"),
      ("--partners", "--partners 5 --partners 5"),
      ("--max-blocks", "--max-blocks 2 --max-blocks 3"),
      ("--block-size", "--block-size 2 --block-size 3"),
      ("--patience", "--patience 1s --patience 2s"),
      ("--timeout", "--timeout 1m --timeout 2m"),
      ("--helper-program", "--helper-program one --helper-program other"),
      // The command has each of these already.
      ("--helpers", "--helpers 1"),
      ("--out", "--out other"),
      ("--out", "-o other"),
    )

    ran = score_mixed(options)
    expect_nothing_written(ran)
    expect ran.stderr.contains("{name} was given twice") and read_file("other/scores.csv") is none
  })
}

test "a cross may be repeated within one list" with scenarios {
  in_garden(() => {
    expect score_mixed("--ploidies 2x2,4x2,2x2") == CommandResult {
      stdout: "5 pairs scored, 0 without a score\n1 block, 1 load, 12 bytes of plants sent\n"
        + "5 pairs not eligible\n",
    }
  })
}

test "four helpers with memory for fewer blocks than their limit score every pair" with scenarios {
  ran = run_troubled(300, "--helpers {each(1, 4)}", Troubles { room: each(3, 2) })
  expect ran.summary == "44,850 pairs scored, 0 without a score"
}

test "more helpers lose no pair that one would score" (shape: Shape, amount: Few) with scenarios {
  troubles = each(
    Troubles { room: 2 + amount },
    Troubles { lifetime: 1 + amount },
    Troubles { places: 1 + amount },
  )
  expect shape.run(troubles).summary.ends_with(", 0 without a score")
}

test "a hung helper and a bad block don't make the run wait for the timeout" with scenarios {
  hang = Delay { process: 0, prompt_answers: 4, time: 24h }
  ran = run_troubled(300, "--helpers 4", Troubles { bad_block: 5, delays: [hang] })
  expect ran.summary == "35,778 pairs scored, 9,072 without a score" and ran.time < 10s
}

type Several = Int where 0 <= it < 12

data Deaths { bad_block: Several?, extra_room: Few?, extra_lifetime: Few? }

fn Deaths.troubles(self, shape: Shape, delays: [Delay]) -> Troubles {
  Troubles {
    bad_block: @bad_block.map(block => Size(block % shape.block_count())),
    room: @extra_room.map(extra => 2 + extra),
    lifetime: @extra_lifetime.map(extra => 1 + extra),
    delays,
  }
}

test "whenever helpers hang, and whatever the others die of, the run soon ends" (
  shape: Shape,
  deaths: Deaths,
  first: (Several, Several),
  second: (Several, Several),
) with scenarios {
  // At least one helper is left.
  hangs = [first, second].first_items(1 + shape.extra_helpers)
    .map(((process, prompt_answers)) => { Delay { process, prompt_answers, time: 24h } })

  troubles = deaths.troubles(shape, hangs)
  ran = shape.run(troubles)
  expect ran.summary == shape.summary(troubles.bad_block) and ran.time < 10s
}

test "a tile that has cost one helper can still be an audition" with scenarios {
  delays = [(2, 0), (0, 3)].map(((process, prompt_answers)) => Delay {
    process,
    prompt_answers,
    time: 24h,
  })

  ran = run_troubled(6, "--block-size 2 --helpers 3 --max-blocks 3", Troubles {
    bad_block: 2,
    lifetime: 1,
    delays,
  })

  expect ran.summary == "6 pairs scored, 9 without a score" and ran.time < 10s
}

test "the only helper with enough memory does all the work, however slow it is" (
  shape: Shape,
  prompt_answers: Several,
) with scenarios {
  // Whichever of the first processes gets the memory is slow.
  delays = List.filled_by(2 + shape.extra_helpers, process => {
    Delay { process, prompt_answers: 3 + prompt_answers, time: 2500ms }
  })

  troubles = Troubles { places: 1, spare_room: each(0, 1), delays }
  expect shape.run(troubles).summary == shape.summary(none)
}

test "idle helpers take over from one that's slow, though each answer is within --patience"
    with scenarios {
  slow = Delay { process: each(0, 3), prompt_answers: 0, time: 1500ms }
  options = "--block-size 2 --helpers 4 --max-blocks {each(4, 16, 64)}"
  ran = run_troubled(125, options, Troubles { delays: [slow] })
  expect ran.summary == "7,750 pairs scored, 0 without a score" and ran.time < 10s
}

test "whenever helpers slow down, and by however much, the run soon ends" (
  shape: Shape,
  deaths: Deaths,
  first: (Several, Several, Few),
  second: (Several, Several, Few),
) with scenarios {
  // At least one helper is quick.
  delays = [first, second].first_items(1 + shape.extra_helpers)
    .map(((process, prompt_answers, pace)) => {
      Delay { process, prompt_answers, time: [1900ms, 400ms, 2500ms, 24h][pace] }
    })

  troubles = deaths.troubles(shape, delays)
  ran = shape.run(troubles)
  expect ran.summary == shape.summary(troubles.bad_block) and ran.time < 10s
}

test "the helper that takes over may turn out to be slow too" with scenarios {
  delays = List.filled_by(2, process => Delay { process, prompt_answers: 0, time: 1900ms })
  expect run_troubled(6, "--block-size 2 --helpers 3", Troubles { delays }).time < 10s
}

test "equally slow helpers' loads stay near the fewest possible" with scenarios {
  (block_count, limit) = (60, each(4, 8))
  delays = List.filled_by(4, process => Delay { process, prompt_answers: 0, time: 1s })
  options = "--block-size 1 --helpers 4 --max-blocks {limit}"
  fewest = (block_count * (block_count - 1) / 2).ceil_div(limit - 1)
  expect run_troubled(block_count, options, Troubles { delays }).loads <= fewest * 115 / 100
}

test "new processes that have no memory soon stop trying to take over" with scenarios {
  delays = List.filled_by(4, process => Delay { process, prompt_answers: 2, time: 100ms })
  (helper_count, places) = each((2, 1), (4, 1), (4, 2))
  options = "--block-size 1 --helpers {helper_count} --max-blocks {each(4, 64)}"
  [hasty, patient] = ["2s", "1h"].map(patience => {
    run_troubled(20, "{options} --patience {patience}", Troubles { places, delays })
  }) else panic("there are two runs")

  // There are six auditions, and two attempts on each part of a route that's taken over.
  expect hasty.losses <= patient.losses + 6 + 2 * (helper_count - places)
  expect hasty.summary == "190 pairs scored, 0 without a score"
}
