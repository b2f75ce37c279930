// What goes down the pipes: the helpers' limits, their loads and their shares of the work.
import exec { Script, ScriptStep }
import server/scenarios { read_file, run_command }
import ../eligibility { Role }
import ../teams { expect_nearly_fewest_loads }
import ../trials { Trial }
import ./fake_helpers { Delay, Troubles, run_troubled }
import ./fixtures { in_garden, options_for, plantation, plants_of, rows_of }

data Usage { loads: Int = 0, most_held: Int = 0 }

// Follows the requests that really went down one helper's pipe.
fn usage_of(sent: Str) -> Usage {
  var usage = Usage {}, held = Set<Text>()
  for line in sent.lines() {
    request = line[line.bytes.find_where(byte => byte.is_letter()) else line.size..]
    match request.split(' ').list() {
      ["load", block, _, _] => {
        expect held.add(block)
        usage = Usage { loads: usage.loads + 1, most_held: max(usage.most_held, held.size) }
      }
      ["drop", block] => { expect held.swap_remove(block) }
      ["compare", low, high] => { expect held.has(low) and held.has(high) }
      else => panic("{request} isn't a request")
    }
  }

  usage
}

test "each helper is told the user's limit, and is filled to it and no further" with scenarios {
  in_garden(() => {
    (option, limit) =
      each(("--max-blocks 2", 2), ("--max-blocks 3", 3), ("", 4), ("--max-blocks 7", 7))
    (choice, program) = each(("", "/proc/self/exe"), ("--helper-program other", "other"))
    command = "score - --out out --helpers 2 --block-size 2 {option} {choice}"
    ran = run_command(command, input: plantation(31))
    expect ran.exit_code == 0 and ran.stderr == ""
    expect Exec.calls.map(words => words.join(" "))
      == List.filled(2, "{program} helper --max-blocks {limit}")
    expect [0, 1].map(child => usage_of(Exec.stdin_of(child)).most_held) == [limit, limit]
  })
}

test "a generous limit leaves no helper unused" with scenarios {
  in_garden(() => {
    command = "score - --out out --block-size 1 --helpers 4 --max-blocks 1000"
    expect run_command(command, input: plantation(16)).exit_code == 0
    expect Exec.calls.size == 4
  })
}

test "a whole run's loads stay near the fewest possible, and are counted truly" with scenarios {
  in_garden(() => {
    (block_count, helper_count, limit) = (60, each(1, 4), each(4, 8))
    command = "score - --out out --block-size 1 --helpers {helper_count} --max-blocks {limit}"
    ran = run_command(command, input: plantation(block_count))
    loads = List.filled_by(Exec.calls.size, child => usage_of(Exec.stdin_of(child)).loads).sum()
    expect ran.exit_code == 0
      and ran.stdout.ends_with(
        ", {loads} loads, {(2 * loads).with_commas()} bytes of plants sent\n"
      )

    expect_nearly_fewest_loads(loads, block_count, limit)
  })
}

test "equally slow helpers' loads stay near the fewest possible" with scenarios {
  (block_count, limit) = (60, each(4, 8))
  delays = List.filled_by(4, process => Delay { process, prompt_answers: 0, time: 1s })
  options = "--block-size 1 --helpers 4 --max-blocks {limit}"
  ran = run_troubled(block_count, options, Troubles { delays })
  expect_nearly_fewest_loads(ran.loads, block_count, limit)
}

// 20 tetraploids among 2,000 diploids, with 20 triploids that are never used.
fn scattered(few: Role, many: Role, has_roles: Bool) -> Trial {
  var trial = Trial { plants: [], has_roles, crosses: if has_roles { [] } else { [(4, 2)] } }
  for n in 0..2040 {
    trial.plants.push(match n % 102 {
      40 => (few, 4)
      77 => (none, 3)
      else => (many, 2)
    })
  }

  trial
}

test "20 parents scattered among 2,000 others have each block sent once" with scenarios {
  in_garden(() => {
    trial = each(
      scattered(:seed, :pollen, true),
      scattered(:pollen, :seed, true),
      scattered(:both, :both, false),
    )
    ran = run_command("score - --out out --helpers 1 {options_for(trial)}", input: plants_of(trial))
    expect ran.stdout.lines()[1] == "64 blocks, 64 loads, 4,040 bytes of plants sent"
    expect rows_of("out/scores.csv").size == 1 + 40_000

    // A triploid's record would be the only way for a 3 to go down the pipe.
    sent = Exec.stdin_of(0)
    expect usage_of(sent).loads == 64 and sent.count("compare") == 64 and not sent.has(3)
  })
}

test "helpers share the eligible pairs, and take over from one that's slow or dead" with scenarios {
  in_garden(() => {
    trial = scattered(:seed, :pollen, true)
    (input, options) = (plants_of(trial), options_for(trial))
    _ = run_command("score - --out alone --helpers 1 {options}", input: input)
    steps: List<ScriptStep> = [:stdout("ready\n"), :read_until("load"), :sleep(each(0s, 24h))]
    Exec.register_once("/proc/self/exe", Script { steps })
    _ = run_command("score - --out out --helpers 4 {options}", input: input)
    expect [2, 3, 4].all(child => Exec.stdin_of(child).count("compare") >= 10)
    for name in ["scores.csv", "partners.csv"] {
      expect read_file("out/{name}") == read_file("alone/{name}")
    }
  })
}
