// Helpers for runs on the garden, which follow a script that knows what they'll be asked.
import exec { Script, ScriptStep }

// With the default block size the garden is one tile, so these helpers know what they'll be asked.
pub fn script_after_load(last_step: ScriptStep) -> Script {
  Script {
    steps: [
      :stdout("ready\n"),
      :read_until("load 0 4 3\n"),
      :stdout("loaded 0\n"),
      :read_until("compare 0 0\n"),
      last_step,
      :sleep(1s),
    ],
  }
}

// With two blocks and room for both, the first helper is asked for these and the second for 1 1.
pub fn first_helper_taking(answer_time: Duration, last_answer_time: Duration) -> Script {
  var steps: List<ScriptStep> = [:sleep(answer_time), :stdout("ready\n")]
  for (request, time, answer) in [
    ("load 0 2 3\n", answer_time, "loaded 0\n"),
    ("compare 0 0\n", answer_time, "scores 0 0 250000:4\n"),
    ("load 1 2 3\n", answer_time, "loaded 1\n"),
    ("compare 0 1\n", last_answer_time, "scores 0 1 666667:3 937500:4 333333:3 312500:4\n"),
  ] {
    steps.append([:read_until(request), :sleep(time), :stdout(answer)])
  }

  Script { steps: steps + [:read_to_end] }
}

pub const two_blocks = "score plants.csv --out out --block-size 2 --max-blocks 2"
