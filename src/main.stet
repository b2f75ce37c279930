// The command line. `parents helper` compares the blocks of plants that it's sent.
import cli
import io
import ./blocks { BlockLimit }
import ./helper

// Scores how closely every pair of banana plants is related.
type Subcommand =
  | helper(HelperOptions)  // answer load, drop and compare requests from standard input

data HelperOptions {
  max_blocks: BlockLimit,  // refuse to hold more blocks than this
}

Subcommand is cli.Cli
HelperOptions is cli.Cli

fn run_helper(options: HelperOptions) -> u8 {
  helper.serve(options.max_blocks) catch e {
    return match e {
      helper.Refusal(refusal) => io.report(2, "parents helper: {refusal.message}")
      io.Error(cause) => io.report(2, "parents helper: {cause}")
    }
  }

  0
}

fn main() -> u8 {
  subcommand = cli.read<Subcommand>("parents") catch e { return cli.report(e) }
  match subcommand {
    :helper(options) => run_helper(options)
  }
}
