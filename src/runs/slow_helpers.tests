// Helpers that slow down or hang, and runs that are suspended.
import exec { Script }
import tasks
import server/scenarios { CommandResult, main_host, run_command }
import ../teams { Few, Room, Several }
import ./fake_helpers { Delay, Job, Troubles, run_troubled }
import ./fixtures { garden_scores, in_garden, rows_of }
import ./scripted_helpers { first_helper_taking, script_after_load, two_blocks }

test "an idle helper stands in for a slow one, long before its time limit" with scenarios {
  in_garden(() => {
    stuck = each(script_after_load(:sleep(24h)), Script { steps: [:sleep(24h)] })
    Exec.register_once("/proc/self/exe", stuck)
    start = Clock.monotonic()
    ran = run_command("score plants.csv --out out --helpers 2 --patience 30s")
    expect ran.exit_code == 0 and 30s <= Clock.monotonic() - start < 31s
    expect rows_of("out/scores.csv") == garden_scores
  })
}

test "a helper that's idle, or keeps within both --timeout and --patience, is left alone"
    with scenarios {
  in_garden(() => {
    Exec.register_once("/proc/self/exe", first_helper_taking(19s, 19s))
    ran = run_command("{two_blocks} --helpers 2 --patience 100s --timeout 20s")
    expect ran.exit_code == 0 and ran.stderr == ""
    expect Exec.calls.size == 2 and Exec.stdin_of(1).count("compare") == 1
    expect rows_of("out/scores.csv") == garden_scores
  })
}

test "a stand-in that has long been idle isn't taken for slow itself" with scenarios {
  in_garden(() => {
    Exec.register_once("/proc/self/exe", first_helper_taking(1s, 24h))
    ran = run_command("{two_blocks} --helpers 3 --patience 30s")
    expect ran.exit_code == 0 and ran.stderr == ""
    expect Exec.stdin_of(1).ends_with("compare 0 1\n")
    expect Exec.calls.size == 2  // The third helper is never needed.
    expect rows_of("out/scores.csv") == garden_scores
  })
}

fn run_with_pause(command: Str, start: Duration, length: Duration) -> CommandResult {
  (ran, _) = tasks.all(
    () => run_command(command),
    () => {
      _ = tasks.sleep(start)
      main_host().pause(length)
    },
  )

  ran
}

test "a pause of any length, during any request, costs no helper" with scenarios {
  in_garden(() => {
    Exec.register_once("/proc/self/exe", first_helper_taking(10s, 10s))
    (start, length) = (10s * each(0..5) + each(1ms, 9s), each(1s, 15s, 1h))
    ran = run_with_pause("{two_blocks} --helpers 2 --patience 55s --timeout 20s", start, length)
    expect ran.exit_code == 0 and ran.stderr == ""
    expect Exec.calls.size == 2 and Exec.stdin_of(1).count("compare") == 1
    expect rows_of("out/scores.csv") == garden_scores
  })
}

test "after a pause, a helper that hangs has just the rest of its time" with scenarios {
  in_garden(() => {
    Exec.register_once("/proc/self/exe", script_after_load(:sleep(24h)))
    (began, length) = (Clock.monotonic(), each(1s, 1h))
    command = "score plants.csv --out out --helpers 1 --timeout 20s"
    ran = run_with_pause(command, each(500ms, 15500ms), length)
    expect ran.exit_code == 0 and ran.stderr == "parents: helper 1 timed out\n"
    expect 18s <= Clock.monotonic() - began - length < 20100ms
  })
}

test "idle helpers take over from one that's slow, though each answer is within --patience"
    with scenarios {
  slow = Delay { process: each(0, 3), prompt_answers: 0, time: 1500ms }
  options = "--block-size 2 --helpers 4 --max-blocks {each(4, 16, 64)}"
  ran = run_troubled(125, options, Troubles { delays: [slow] })
  expect ran.summary == "7,750 pairs scored, 0 without a score" and ran.time < 10s
}

test "the helper that takes over may turn out to be slow too" with scenarios {
  delays = List.filled_by(2, process => Delay { process, prompt_answers: 0, time: 1900ms })
  expect run_troubled(6, "--block-size 2 --helpers 3", Troubles { delays }).time < 10s
}

test "a hung helper and a bad block don't make the run wait for the timeout" with scenarios {
  hang = Delay { process: 0, prompt_answers: 4, time: 24h }
  ran = run_troubled(300, "--helpers 4", Troubles { bad_block: 5, delays: [hang] })
  expect ran.summary == "35,778 pairs scored, 9,072 without a score" and ran.time < 10s
}

test "a tile that has cost one helper can still be an audition" with scenarios {
  delays = [(2, 0), (0, 3)].map(((process, prompt_answers)) => Delay {
    process,
    prompt_answers,
    time: 24h,
  })

  ran = run_troubled(6, "--block-size 2 --helpers 3 --max-blocks 3", Troubles {
    bad_block: 2,
    lifetime: 1,
    delays,
  })

  expect ran.summary == "6 pairs scored, 9 without a score" and ran.time < 10s
}

test "new processes that have no memory soon stop trying to take over" with scenarios {
  delays = List.filled_by(4, process => Delay { process, prompt_answers: 2, time: 100ms })
  (helper_count, places) = each((2, 1), (4, 1), (4, 2))
  options = "--block-size 1 --helpers {helper_count} --max-blocks {each(4, 64)}"
  [hasty, patient] = ["2s", "1h"].map(patience => {
    run_troubled(20, "{options} --patience {patience}", Troubles { places, delays })
  }) else panic("there are two runs")

  // There are six auditions, and two attempts on each part of a route that's taken over.
  expect hasty.losses <= patient.losses + 6 + 2 * (helper_count - places)
  expect hasty.summary == "190 pairs scored, 0 without a score"
}

type Lifetime = Int where 1 <= it <= 4

// Drawn values for those fields of Troubles.
data Deaths { bad_block: Several?, room: Room?, lifetime: Lifetime? }

fn Deaths.troubles(self, job: Job, delays: [Delay]) -> Troubles {
  Troubles {
    bad_block: @bad_block.map(block => Size(block % job.block_count())),
    room: @room,
    lifetime: @lifetime,
    delays,
  }
}

test "whenever helpers hang, and whatever the others die of, the run soon ends" (
  job: Job,
  deaths: Deaths,
  first: (Several, Several),
  second: (Several, Several),
) with scenarios {
  // At least one helper is left.
  hangs = [first, second].first_items(job.team.helper_count - 1)
    .map(((process, prompt_answers)) => { Delay { process, prompt_answers, time: 24h } })

  troubles = deaths.troubles(job, hangs)
  ran = job.run(troubles)
  expect ran.summary == job.summary(troubles.bad_block) and ran.time < 10s
}

test "whenever helpers slow down, and by however much, the run soon ends" (
  job: Job,
  deaths: Deaths,
  first: (Several, Several, Few),
  second: (Several, Several, Few),
) with scenarios {
  // At least one helper is quick.
  delays = [first, second].first_items(job.team.helper_count - 1)
    .map(((process, prompt_answers, pace)) => {
      Delay { process, prompt_answers, time: [1900ms, 400ms, 2500ms, 24h][pace] }
    })

  troubles = deaths.troubles(job, delays)
  ran = job.run(troubles)
  expect ran.summary == job.summary(troubles.bad_block) and ran.time < 10s
}

test "the only helper with enough memory does all the work, however slow it is" (
  job: Job,
  prompt_answers: Several,
) with scenarios {
  // Whichever of the first processes gets the memory is slow.
  delays = List.filled_by(job.team.helper_count, process => {
    Delay { process, prompt_answers: 3 + prompt_answers, time: 2500ms }
  })

  troubles = Troubles { places: 1, spare_room: each(0, 1), delays }
  expect job.run(troubles).summary == job.summary(none)
}
