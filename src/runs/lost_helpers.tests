// Helpers that die, babble, are killed or run short of memory.
import exec { Script, ScriptStep }
import server/scenarios { CommandResult, run_command }
import ../teams { Few }
import ./fake_helpers { Job, Troubles, run_troubled }
import ./fixtures { garden, garden_scores, in_garden, rows_of, score_with_three_kills }
import ./scripted_helpers { first_helper_taking, script_after_load, two_blocks }

table Mishap      | step: ScriptStep                      | failure: Str {
  exits           | :sleep(0s)                            | "helper died"
  exits_mid_line  | :stdout("scores 0 0 - - - - - 1:1")   | "helper died"
  hangs           | :sleep(24h)                           | "helper timed out"
  babbles         | :stdout("banana\n")                   | "helper sent an invalid reply"
  floods          | :stdout("x".repeat(1000))             | "helper sent an invalid reply"
  skips_a_pair    | :stdout("scores 0 0 - - - - -\n")     | "helper sent an invalid reply"
  adds_a_pair     | :stdout("scores 0 0 - - - - - - -\n") | "helper sent an invalid reply"
  invents_markers | :stdout("scores 0 0 - - - - - 0:5\n") | "helper sent an invalid reply"
  invents_a_tile  | :stdout("scores 0 9 -\n")             | "helper sent an invalid reply"
  repeats_itself  | :stdout("loaded 0\n")                 | "helper sent an invalid reply"
}

test "a helper that goes wrong is replaced, and changes no score" with scenarios {
  in_garden(() => {
    Exec.register_once("/proc/self/exe", script_after_load(each(Mishap.all).step))
    ran = run_command("score plants.csv --out out --helpers 1 --timeout 20s")
    expect ran.exit_code == 0 and ran.stderr.starts_with("parents: helper 1 ")
    expect rows_of("out/scores.csv") == garden_scores
  })
}

test "if every helper goes wrong, each pair says how" with scenarios {
  in_garden(() => {
    mishap = each(Mishap.all)
    Exec.register("faulty", script_after_load(mishap.step))
    ran = run_command("score plants.csv --out out --helper-program faulty --timeout 20s")
    expect ran.exit_code == 1 and ran.stderr.lines().size == 3 and ran.stdout.lines().size == 2
    expect rows_of("out/scores.csv").count(row => row.ends_with(",NA,NA,{mishap.failure}")) == 6
    expect rows_of("out/partners.csv").count(row => row.ends_with(",NA,,NA,NA,3")) == 4
  })
}

test "a helper that confirms a block before it has all been sent is asked nothing more"
    with scenarios {
  in_garden(() => {
    hasty = Script {
      steps: [
        :stdout("ready\n"),
        :read_until("load 0 "),
        :stdout("loaded 0\n"),
        :read_until("compare 0 0\n"),
        :stdout("scores 0 0 0:1\n"),
        :sleep(1s),
      ],
    }

    // This block is more than the pipe and its queue can take at once.
    calls = "1".repeat(1_000_000)
    Exec.register_once("/proc/self/exe", hasty)
    ran = run_command("score - --out out", input: "plant,ploidy,calls\na,2,{calls}\nb,2,{calls}\n")
    expect ran.stderr == "parents: helper 1 sent an invalid reply\n"
    expect not Exec.stdin_of(0).contains("compare")
    expect rows_of("out/scores.csv")[1..] == ["a,b,1.000000,1000000,"]
  })
}

test "if no helper can be started, each pair says so" with scenarios {
  in_garden(() => {
    Exec.register("faulty", each(Script { runnable: false }, Script { code: 1 }))
    expect run_command("score plants.csv --out out --helper-program faulty").exit_code == 1
    expect rows_of("out/scores.csv").count(row => row.ends_with("no helper could be started")) == 6
  })
}

// In blocks of two, these are the tiles of the garden's pairs, in the order of their rows.
const garden_tiles: List<Text> = ["0 0", "0 1", "0 1", "0 1", "0 1", "1 1"]

fn was_answered(tile: Str) -> Bool {
  writes =
    Stdout.write_unbuffered.calls.filter(call => call.args.data.starts_with("scores {tile} "))
  if writes.is_empty() { return false }
  if writes.any(call => call.result is some(:done)) { return true }

  // The helper ended during its write, which may be just before or just after the bytes left.
  row = 1 + (garden_tiles.find(tile) else panic("the garden has no such tile"))
  rows_of("out/scores.csv")[row] == garden_scores[row]
}

// Returns the rows of partners.csv that go with these rows of scores.csv, if all partners fit.
fn partners_for(scores: [Text]) -> List<Text> {
  var rows = List<Text>()
  for plant in garden.lines()[1..].map(line => line.cut(',').0) {
    pairs = scores[1..].map(row => row.split(',').list()).filter(cells => cells[..2].has(plant))
    ranked = pairs.filter(cells => cells[2] != "NA").sorted_by(cells => cells[2])
    unscored = pairs.size - ranked.size
    if ranked.is_empty() { rows.push("{plant},NA,,NA,NA,{unscored}") }
    for index, cells in ranked {
      partner = if cells[0] == plant { cells[1] } else { cells[0] }
      rows.push("{plant},{index + 1},{partner},{cells[2]},{cells[3]},{unscored}")
    }
  }

  rows
}

// A pair has its score if any helper lived to give it, and it takes three kills to lose a tile.
fn expect_only_unanswered_tiles_failed(ran: CommandResult) {
  var expected = copy garden_scores, lost_tiles = Set<Text>()
  for pair, tile in garden_tiles {
    if was_answered(tile) { continue }
    lost_tiles.add(tile)
    cells = garden_scores[pair + 1].split(',').list()
    expected[pair + 1] = "{cells[0]},{cells[1]},NA,NA,helper died"
  }

  expect 3 * lost_tiles.size <= ran.stderr.count("was killed by signal 9")
  expect ran.exit_code == if lost_tiles.is_empty() { 0 } else { 1 }
  expect rows_of("out/scores.csv") == expected
  expect rows_of("out/partners.csv")[1..] == partners_for(expected)
}

test "any helper can be killed at any moment, while others work" with scenarios {
  in_garden(() => {
    limit = each(2, 3)
    ran = simulate(only: [:process_crash], () => {
      run_command("score plants.csv --out out --helpers 2 --block-size 2 --max-blocks {limit}")
    })

    if ran.exit_code == 137 { return }  // The scheduler itself was killed, as in a test below.
    expect_only_unanswered_tiles_failed(ran)
  })
}

test "three kills on one tile fail that tile, and no other" with scenarios {
  in_garden(() => {
    ran = score_with_three_kills("")
    expect ran.stdout.starts_with("5 pairs scored, 1 without a score\n")
    expect rows_of("out/scores.csv")[1] == "Calcutta 4,Pisang Lilin,NA,NA,helper died"
    expect_only_unanswered_tiles_failed(ran)
  })
}

test "a helper that works does the tile whose new helpers keep dying" with scenarios {
  in_garden(() => {
    var healthy = first_helper_taking(1s, 1s)
    _ = healthy.steps.pop()
    healthy.steps.append([
      :read_until("compare 1 1\n"),
      :stdout("scores 1 1 750000:3\n"),
      :read_to_end,
    ])

    // Once the healthy helper has lagged, two new processes try each of its two tiles as well.
    (patience, losses) = each(("6s", 2), ("2s", 6))
    Exec.register_once("cramped", healthy)
    Exec.register("cramped", Script { steps: [:stdout("ready\n"), :read_until("load")], code: 1 })
    ran = run_command("{two_blocks} --helpers 2 --helper-program cramped --patience {patience}")
    expect rows_of("out/scores.csv") == garden_scores
    expect ran.exit_code == 0
      and ran.stderr == "parents: helper 2 exited with code 1\n".repeat(losses)
  })
}

test "four helpers with memory for fewer blocks than their limit score every pair" with scenarios {
  ran = run_troubled(300, "--helpers {each(1, 4)}", Troubles { room: each(3, 2) })
  expect ran.summary == "44,850 pairs scored, 0 without a score"
}

test "more helpers lose no pair that one would score" (job: Job, amount: Few) with scenarios {
  troubles = each(
    Troubles { room: 2 + amount },
    Troubles { lifetime: 1 + amount },
    Troubles { places: 1 + amount },
  )
  expect job.run(troubles).summary.ends_with(", 0 without a score")
}
