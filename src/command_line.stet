// The subcommands and their options. The comments on them are the text of --help.
import cli
import ./blocks { BlockLimit, Count }
import ./eligibility { Ploidies }
import ./genotype { MarkerCount }

// Scores how closely every pair of banana plants is related.
pub type Subcommand =
  | score(plants: cli.FileOrDash, ScoreOptions)  // score every pair, and rank each plant's partners
  | helper(HelperOptions)                        // answer load, drop and compare requests

pub data ScoreOptions {
  out: cli.File,        // a new folder, for scores.csv and partners.csv
  partners: Count = 5,  // how many partners to list for each plant
  // add to partners.csv each plant's mean relatedness, over its
  // eligible pairs that have a score, and name the lowest in the summary
  mean: Bool,
  // CSV with the header plant,role, which gives plants the role seed,
  // pollen, both or none. An unlisted plant is none, and without this
  // option every plant is both
  roles: cli.FileOrDash?,
  // the allowed crosses, such as 4x2,2x2: the seed parent's ploidy,
  // x, and the pollen parent's (by default any are allowed)
  ploidies: Ploidies?,
  // the fewest shared markers that give a score (by default a quarter
  // of the input's markers, rounded up, or 1,000 if that's less)
  min_shared: MarkerCount?,
  helpers: Count?,               // how many helpers to run, if not one for each CPU
  max_blocks: BlockLimit = 4,    // how many blocks a helper may hold
  block_size: Count = 32,        // how many plants are in a block
  patience: Wait = 2s,           // share a helper's work out if it holds others up this long
  timeout: Wait = 10m,           // replace a helper if an answer takes this long
  helper_program: cli.Setting?,  // the helper to run, if not this program's own
}

pub type Wait = Duration where it > 0s

pub data HelperOptions {
  max_blocks: BlockLimit,  // refuse to hold more blocks than this
}

pub Subcommand is cli.Cli

pub ScoreOptions is cli.Cli {
  out as "-o --out FOLDER",
  roles as "--roles FILE",
  ploidies as "--ploidies LIST",
  helper_program as "--helper-program PROGRAM"
}

pub HelperOptions is cli.Cli
