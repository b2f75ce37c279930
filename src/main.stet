// The command line. `parents score` does a whole run, and starts copies of `parents helper` for it.
import cli
import exec
import file_changes
import file_trees
import io
import sockets
import system
import tasks
import unix
import ./blocks { BlockLimit, Count }
import ./eligibility { Eligibility, Ploidies }
import ./genotype { MarkerCount }
import ./helper
import ./inputs { ChangedInput, InvalidInput, read_input }
import ./partners { lowest_mean }
import ./plants { Plants }
import ./results
import ./roles { InvalidRoles, read_roles }
import ./runner
import ./schedule
import ./summary { Summary, count_ineligible, find_least_related }
import ./tables

// Scores how closely every pair of banana plants is related.
type Subcommand =
  | score(plants: cli.FileOrDash, ScoreOptions)  // score every pair, and rank each plant's partners
  | helper(HelperOptions)                        // answer load, drop and compare requests

data ScoreOptions {
  out: cli.File,        // a new folder, for scores.csv and partners.csv
  partners: Count = 5,  // how many partners to list for each plant
  // add to partners.csv each plant's mean relatedness, over its
  // eligible pairs that have a score, and name the lowest in the summary
  mean: Bool,
  // CSV with the header plant,role, which gives plants the role seed,
  // pollen, both or none. An unlisted plant is none, and without this
  // option every plant is both
  roles: cli.FileOrDash?,
  // the allowed crosses, such as 4x2,2x2: the seed parent's ploidy,
  // x, and the pollen parent's (by default any are allowed)
  ploidies: Ploidies?,
  // the fewest shared markers that give a score (by default a quarter
  // of the input's markers, rounded up, or 1,000 if that's less)
  min_shared: MarkerCount?,
  helpers: Count?,               // how many helpers to run, if not one for each CPU
  max_blocks: BlockLimit = 4,    // how many blocks a helper may hold
  block_size: Count = 32,        // how many plants are in a block
  patience: Wait = 2s,           // share a helper's work out if it holds others up this long
  timeout: Wait = 10m,           // replace a helper if an answer takes this long
  helper_program: cli.Setting?,  // the helper to run, if not this program's own
}

type Wait = Duration where it > 0s

data HelperOptions {
  max_blocks: BlockLimit,  // refuse to hold more blocks than this
}

Subcommand is cli.Cli

ScoreOptions is cli.Cli {
  out as "-o --out FOLDER",
  roles as "--roles FILE",
  ploidies as "--ploidies LIST",
  helper_program as "--helper-program PROGRAM"
}

HelperOptions is cli.Cli

// The limit that the schedule keeps to is the user's --max-blocks.
claim before schedule.Schedule.new(_, _, limit) {
  any cli.read<Subcommand>(_, _, _, _, _) returned :score(_, options) {
    limit == options.max_blocks
  }
}

// So is the last word of every helper's command, unless that's invalid and starts nothing.
claim before exec.start(command, _) {
  if command.words().last() is some(word) {
    any cli.read<Subcommand>(_, _, _, _, _) returned :score(_, options) {
      word == "{options.max_blocks}"
    }
  }
}

// The file has no name, so it's gone however the run ends. /tmp is often in memory, which is short.
fn scratch_file() -> io.File {
  folder: Path = if Env.get("TMPDIR") is some(chosen) and not chosen.is_empty() {
    "{chosen}"
  } else {
    "/var/tmp"
  }

  file_changes.create_unnamed(folder)
}

fn fill_folder(
  edit folder: file_trees.TreeWriter,
  input: cli.FileOrDash,
  options: ScoreOptions,
) -> Summary {
  claim before runner.run(team, _, _, _) {
    team.patience == options.patience and team.timeout == options.timeout
  }

  // The same pairs are compared and written. They follow from the input and the user's options.
  claim before Eligibility.new(ploidies, listed, allowed) {
    allowed == options.ploidies
      and (any Plants.read(_, _) returned input_plants { ploidies == input_plants.ploidies })
      and if listed is some(given) {
        any read_roles(_, _) returned read { read == given }
      } else {
        options.roles is none
      }
  }

  claim before runner.run(_, _, chosen, _) {
    last Eligibility.new(_, _, _) returned made and identical(made, chosen)
  }

  claim before tables.write_scores(_, chosen, _, _, _, _) {
    last Eligibility.new(_, _, _) returned made and identical(made, chosen)
  }

  // The tables follow the user's options, and the partners are those that were ranked.
  claim before tables.write_scores(_, _, _, min_shared, partner_count, _) {
    partner_count == options.partners
      and if options.min_shared is some(given) { min_shared == given }
  }

  claim before tables.write_partners(_, _, shortlists, with_mean, _) {
    with_mean == options.mean and any tables.write_scores(_, _, _, _, _, _) returned totals {
      identical(totals.shortlists, shortlists)
    }
  }

  // The lowest mean is chosen from those same shortlists.
  claim before lowest_mean(shortlists) {
    any tables.write_scores(_, _, _, _, _, _) returned totals {
      identical(totals.shortlists, shortlists)
    }
  }

  // Unless the user chose a minimum, a pair gets a score just if it shares enough of the input's
  // markers. So a failed sample gets none, and plants that share every marker always get one.
  claim before tables.write_scores(_, _, _, min_shared, _, _) {
    if options.min_shared is none {
      any Plants.read(_, _) returned input_plants {
        every shared: MarkerCount {
          (shared >= min_shared) == (4 * shared >= input_plants.marker_count or shared >= 1000)
        }
      }
    }
  }

  candidates = read_input(input, reader => Plants.read(reader, scratch_file()))
  names = candidates.names
  given_roles = if options.roles is some(file) { read_roles(file, names) } else { none }
  pairs = Eligibility.new(candidates.ploidies, given_roles, options.ploidies)
  min_shared = options.min_shared else results.default_min_shared(candidates.marker_count)
  team = runner.Options {
    helper_count: min(options.helpers else Process.cpus().size, max(names.size, 1)),
    max_blocks: options.max_blocks,
    block_size: options.block_size,
    patience: options.patience,
    timeout: options.timeout,
    program: options.helper_program,
  }

  (found, traffic) = runner.run(team, candidates, pairs, scratch_file())
  var totals = tables.Totals { shortlists: [] }
  folder.add_file("scores.csv", add => {
    totals = tables.write_scores(names, pairs, found, min_shared, options.partners, add)
  })

  folder.add_file(
    "partners.csv",
    add => tables.write_partners(names, pairs, totals.shortlists, options.mean, add),
  )

  Summary {
    scored: totals.scored,
    unscored: totals.unscored,
    block_count: found.placement.layout.block_count(),
    traffic,
    below_minimum: totals.below_minimum,
    min_shared,
    ineligible: count_ineligible(pairs, totals),
    least_related: if options.mean { find_least_related(names, totals.shortlists) } else { none },
  }
}

// The whole run is inside the save, so a folder that can't be made is found before any work is
// done.
fn score(input: cli.FileOrDash, options: ScoreOptions) -> Summary {
  var summary: Summary? = none
  limits = system.TreeOptions { max_total_bytes: Size.largest(), mode: 0o666 }
  file_trees.save_tree_with(options.out.path(), limits, (edit folder) => {
    summary = fill_folder(edit folder, input, options)
  })

  summary else panic("a save that succeeds has filled its folder")
}

fn run_score(input: cli.FileOrDash, options: ScoreOptions) -> u8 {
  if input.file() is none and options.roles is some(file) and file.file() is none {
    return io.report(2, "parents: the plants and --roles can't both be standard input")
  }

  summary = score(input, options) catch e {
    if tasks.is_canceled() { return io.report(2, "parents: interrupted") }
    return match e {
      InvalidInput(invalid) => io.report(2, "parents: line {invalid.line}: {invalid.problem}")
      InvalidRoles { file, mistake } =>
        io.report(2, "parents: {file}: line {mistake.line}: {mistake.problem}")
      ChangedInput { file } => io.report(2, "parents: {file} changed while it was being read")
      else => io.report(2, "parents: {e}")
    }
  }

  summary.print()
  if summary.unscored == 0 { 0 } else { 1 }
}

// A signal cancels the run, which then ends its helpers and removes its unfinished folder.
fn run_score_until_signal(input: cli.FileOrDash, options: ScoreOptions) -> u8 {
  (exit_code, received) =
    sockets.until_signal([:int, :term, :hup], 5s, () => run_score(input, options))
  if received is some(signal) { Signals.exit_with_signal(signal) }
  exit_code
}

fn run_helper(options: HelperOptions) -> u8 {
  helper.serve(options.max_blocks) catch e {
    return match e {
      helper.Refusal(refusal) => io.report(2, "parents helper: {refusal.message}")
      io.Error(cause) => io.report(2, "parents helper: {cause}")
    }
  }

  0
}

pub fn main() -> u8 {
  // A script that starts the built-in helper may still add a --max-blocks of its own.
  is_score = Env.args().first() is some(word) and word == "score"
  subcommand = cli.read<Subcommand>("parents", reject_repeats: is_score) catch e {
    return cli.report(e)
  }

  match subcommand {
    :score(input, options) => run_score_until_signal(input, options)
    :helper(options) => run_helper(options)
  }
}
