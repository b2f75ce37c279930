// Carries out a subcommand, and reports how it ended. `parents score` does a whole run, and starts
// copies of `parents helper` for it.
import cli
import exec
import io
import sockets
import tasks
import ./command_line { HelperOptions, ScoreOptions, Subcommand }
import ./helper
import ./inputs { ChangedInput, InvalidInput }
import ./roles { InvalidRoles }
import ./schedule
import ./scoring { score }

// The limit that the schedule keeps to is the user's --max-blocks.
claim before schedule.Schedule.new(_, _, limit) {
  any cli.read<Subcommand>(_, _, _, _, _) returned :score(_, options) {
    limit == options.max_blocks
  }
}

// So is the last word of every helper's command, unless that's invalid and starts nothing.
claim before exec.start(command, _) {
  if command.words().last() is some(word) {
    any cli.read<Subcommand>(_, _, _, _, _) returned :score(_, options) {
      word == "{options.max_blocks}"
    }
  }
}

fn run_score(input: cli.FileOrDash, options: ScoreOptions) -> u8 {
  if input.file() is none and options.roles is some(file) and file.file() is none {
    return io.report(2, "parents: the plants and --roles can't both be standard input")
  }

  summary = score(input, options) catch e {
    if tasks.is_canceled() { return io.report(2, "parents: interrupted") }
    return match e {
      InvalidInput(invalid) => io.report(2, "parents: line {invalid.line}: {invalid.problem}")
      InvalidRoles { file, mistake } =>
        io.report(2, "parents: {file}: line {mistake.line}: {mistake.problem}")
      ChangedInput { file } => io.report(2, "parents: {file} changed while it was being read")
      else => io.report(2, "parents: {e}")
    }
  }

  summary.print()
  if summary.unscored == 0 { 0 } else { 1 }
}

// A signal cancels the run, which then ends its helpers and removes its unfinished folder.
fn run_score_until_signal(input: cli.FileOrDash, options: ScoreOptions) -> u8 {
  (exit_code, received) =
    sockets.until_signal([:int, :term, :hup], 5s, () => run_score(input, options))
  if received is some(signal) { Signals.exit_with_signal(signal) }
  exit_code
}

fn run_helper(options: HelperOptions) -> u8 {
  helper.serve(options.max_blocks) catch e {
    return match e {
      helper.Refusal(refusal) => io.report(2, "parents helper: {refusal.message}")
      io.Error(cause) => io.report(2, "parents helper: {cause}")
    }
  }

  0
}

pub fn main() -> u8 {
  // A script that starts the built-in helper may still add a --max-blocks of its own.
  is_score = Env.args().first() is some(word) and word == "score"
  subcommand = cli.read<Subcommand>("parents", reject_repeats: is_score) catch e {
    return cli.report(e)
  }

  match subcommand {
    :score(input, options) => run_score_until_signal(input, options)
    :helper(options) => run_helper(options)
  }
}
