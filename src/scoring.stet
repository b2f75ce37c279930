// A whole run, from reading the input to saving the tables.
import cli
import file_changes
import file_trees
import io
import system
import unix
import ./command_line { ScoreOptions }
import ./eligibility { Eligibility }
import ./genotype { MarkerCount }
import ./inputs { read_input }
import ./partners { lowest_mean }
import ./plants { Plants }
import ./results
import ./roles { read_roles }
import ./runner
import ./summary { Summary, count_ineligible, find_least_related }
import ./tables

// The whole run is inside the save, so a folder that can't be made is found before any work is
// done.
pub fn score(input: cli.FileOrDash, options: ScoreOptions) -> Summary {
  var summary: Summary? = none
  limits = system.TreeOptions { max_total_bytes: Size.largest(), mode: 0o666 }
  file_trees.save_tree_with(options.out.path(), limits, (edit folder) => {
    summary = fill_folder(edit folder, input, options)
  })

  summary else panic("a save that succeeds has filled its folder")
}

fn fill_folder(
  edit folder: file_trees.TreeWriter,
  input: cli.FileOrDash,
  options: ScoreOptions,
) -> Summary {
  claim before runner.run(team, _, _, _) {
    team.patience == options.patience and team.timeout == options.timeout
  }

  // The same pairs are compared and written. They follow from the input and the user's options.
  claim before Eligibility.new(ploidies, listed, allowed) {
    allowed == options.ploidies
      and (any Plants.read(_, _) returned input_plants { ploidies == input_plants.ploidies })
      and if listed is some(given) {
        any read_roles(_, _) returned read { read == given }
      } else {
        options.roles is none
      }
  }

  claim before runner.run(_, _, chosen, _) {
    last Eligibility.new(_, _, _) returned made and identical(made, chosen)
  }

  claim before tables.write_scores(_, chosen, _, _, _, _) {
    last Eligibility.new(_, _, _) returned made and identical(made, chosen)
  }

  // The tables follow the user's options, and the partners are those that were ranked.
  claim before tables.write_scores(_, _, _, min_shared, partner_count, _) {
    partner_count == options.partners
      and if options.min_shared is some(given) { min_shared == given }
  }

  claim before tables.write_partners(_, _, shortlists, with_mean, _) {
    with_mean == options.mean and any tables.write_scores(_, _, _, _, _, _) returned totals {
      identical(totals.shortlists, shortlists)
    }
  }

  // The lowest mean is chosen from those same shortlists.
  claim before lowest_mean(shortlists) {
    any tables.write_scores(_, _, _, _, _, _) returned totals {
      identical(totals.shortlists, shortlists)
    }
  }

  // Unless the user chose a minimum, a pair gets a score just if it shares enough of the input's
  // markers. So a failed sample gets none, and plants that share every marker always get one.
  claim before tables.write_scores(_, _, _, min_shared, _, _) {
    if options.min_shared is none {
      any Plants.read(_, _) returned input_plants {
        every shared: MarkerCount {
          (shared >= min_shared) == (4 * shared >= input_plants.marker_count or shared >= 1000)
        }
      }
    }
  }

  candidates = read_input(input, reader => Plants.read(reader, scratch_file()))
  names = candidates.names
  given_roles = if options.roles is some(file) { read_roles(file, names) } else { none }
  pairs = Eligibility.new(candidates.ploidies, given_roles, options.ploidies)
  min_shared = options.min_shared else results.default_min_shared(candidates.marker_count)
  team = runner.Options {
    helper_count: min(options.helpers else Process.cpus().size, max(names.size, 1)),
    max_blocks: options.max_blocks,
    block_size: options.block_size,
    patience: options.patience,
    timeout: options.timeout,
    program: options.helper_program,
  }

  (found, traffic) = runner.run(team, candidates, pairs, scratch_file())
  var totals = tables.Totals { shortlists: [] }
  folder.add_file("scores.csv", add => {
    totals = tables.write_scores(names, pairs, found, min_shared, options.partners, add)
  })

  folder.add_file(
    "partners.csv",
    add => tables.write_partners(names, pairs, totals.shortlists, options.mean, add),
  )

  Summary {
    scored: totals.scored,
    unscored: totals.unscored,
    block_count: found.placement.layout.block_count(),
    traffic,
    below_minimum: totals.below_minimum,
    min_shared,
    ineligible: count_ineligible(pairs, totals),
    least_related: if options.mean { find_least_related(names, totals.shortlists) } else { none },
  }
}

// The file has no name, so it's gone however the run ends. /tmp is often in memory, which is short.
fn scratch_file() -> io.File {
  folder: Path = if Env.get("TMPDIR") is some(chosen) and not chosen.is_empty() {
    "{chosen}"
  } else {
    "/var/tmp"
  }

  file_changes.create_unnamed(folder)
}
