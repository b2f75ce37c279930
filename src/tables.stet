// The two tables that a run writes.
part proofs/tables

import csv
import io
import ./blocks { Count, Plant }
import ./eligibility { Eligibility }
import ./genotype { MarkerCount, Score, Similarity, max_score }
import ./partners { Partner, Shortlist }
import ./results { Results, Strips, Verdict }

// A spreadsheet would read an empty cell as zero.
const missing = "NA"

pub data Totals {
  scored: Int = 0,
  unscored: Int = 0,
  below_minimum: Int = 0,  // These are among the unscored.
  shortlists: List<Shortlist>,
}

// Whether each shortlist was offered only its own pairs' verdicts.
spec fn Totals.has_own_verdicts(self, found: Results, min_shared: MarkerCount) -> Bool {
  every stored: List<u8> {
    if io.holds(found.scores.file.name, stored) {
      every plant, shortlist in @shortlists {
        every offer in shortlist.offered {
          found.is_verdict(
            stored,
            min_shared,
            min(plant, offer.plant),
            max(plant, offer.plant),
            offer.verdict,
          )
        }
      }
    }
  }
}

// Writes a row for each eligible pair, and ranks the partners in the same pass.
pub fn write_scores<E>(
  names: [Text],
  pairs: Eligibility,
  found: Results,
  min_shared: MarkerCount,
  partner_count: Count,
  add: fn([u8]) fails E,
) -> Totals {
  require names.size == pairs.parents.size
  spec plant_count = names.size

  // Just the eligible pairs get rows. Rows follow the input's order, so no pair gets two.
  claim if succeeds {
    every first: Plant {
      every second: Plant {
        if first < second and pairs.is_eligible(first, second) {
          write_score_row(first: first, second: second) returned _
        }
      }
    }
  } except [add]

  claim before write_score_row(_, first, second, _, _) {
    first < second
      and pairs.is_eligible(first, second)
      and every write_score_row(_, a, b, _, _) returned _ {
        a < first or (a == first and b < second)
      }
  } except [add]

  // Each row has its own pair's verdict.
  claim never uses files except [files.read, add]
  claim before write_score_row(_, first, second, verdict, _) {
    every stored: List<u8> {
      if io.holds(found.scores.file.name, stored) {
        found.is_verdict(stored, min_shared, first, second, verdict)
      }
    }
  } except [add]

  // Each plant's shortlist is chosen from just its eligible pairs, by those same verdicts.
  claim if succeeds {
    result.shortlists.size == plant_count and every plant, shortlist in result.shortlists {
      shortlist.max_size == partner_count and every other: Plant {
        shortlist.was_offered(other) == pairs.is_eligible(plant, other)
      }
    }
  }

  claim if succeeds { result.has_own_verdicts(found, min_shared) } except [add]

  var totals = Totals { shortlists: List.filled(names.size, Shortlist.new(partner_count)) }
  sheet = Sheet.new(names, pairs)
  add(sheet.header("plant_a,plant_b,relatedness,shared_markers,failure"))
  var strips = Strips.new(found, pairs.group_count())
  for first in 0..names.size {
    invariant has_rows_before(pairs, first, 0)
    invariant totals.has_offers_before(pairs, first, 0, partner_count)
    invariant totals.has_own_verdicts(found, min_shared) and is_read_from(strips, found, min_shared)

    (group, mates) = (pairs.groups[first], pairs.later_mates(first))
    for at, second in mates {
      invariant has_rows_before(pairs, first, mates.get(at) else plant_count)
      invariant totals.has_offers_before(
        pairs,
        first,
        mates.get(at) else plant_count,
        partner_count,
      )
      invariant totals.has_own_verdicts(found, min_shared)
        and is_read_from(strips, found, min_shared)

      verdict = strips.verdict(found, min_shared, group, first, second)
      write_score_row(sheet, first, second, verdict, add)
      totals.shortlists[first].offer(second, verdict)
      totals.shortlists[second].offer(first, verdict)
      if verdict is :scored(_) { totals.scored += 1 } else { totals.unscored += 1 }
      if verdict is :too_few_markers(_) { totals.below_minimum += 1 }
    }
  }

  totals
}

fn write_score_row<E>(
  sheet: Sheet,
  first: Plant,
  second: Plant,
  verdict: Verdict,
  add: fn([u8]) fails E,
) {
  cells = "{sheet.name_cells[first]},{sheet.name_cells[second]},{verdict_cells(verdict)}"
  add(sheet.line(cells, () => sheet.role_cell(first, second)))
}

// A row of partners.csv. It has a rank and a partner, unless the plant has no scored partner.
data PartnerRow { plant: Plant, ranked: (Count, Partner)?, unscored: Int, mean: Str }

// A plant that has no scored partner still gets a row, so that it can't be overlooked, unless it
// has no role.
pub fn write_partners<E>(
  names: [Text],
  pairs: Eligibility,
  shortlists: [Shortlist],
  with_mean: Bool,
  add: fn([u8]) fails E,
) {
  // Each plant's shortlist is written whole, once, and in order.
  claim if succeeds {
    every plant, shortlist in shortlists {
      every rank in 1..=shortlist.partners.size {
        any write_partner_row(_, row, _) returned _ { row.plant == plant and row.rank() == rank }
      }
    }
  } except [add]

  claim before write_partner_row(used, row, _) {
    shortlists.get(row.plant) is some(shortlist)
      and (if row.ranked is some((rank, partner)) {
        shortlist.partners.get(rank - 1) == partner
      } else {
        shortlist.partners.is_empty()
      })
      and row.unscored == shortlist.unscored
      and row.mean == mean_cell(shortlist.mean())
      and used.with_mean == with_mean
      and every write_partner_row(_, earlier, _) returned _ {
        earlier.plant < row.plant or (earlier.plant == row.plant and earlier.rank() < row.rank())
      }
  } except [add]

  sheet = Sheet.new(names, pairs, with_mean)
  add(sheet.header("plant,rank,partner,relatedness,shared_markers,unscored_partners"))
  for plant, shortlist in shortlists {
    mean = mean_cell(shortlist.mean())
    unranked = PartnerRow { plant, ranked: none, unscored: shortlist.unscored, mean }
    if shortlist.partners.is_empty() and pairs.parents[plant].role is not none {
      write_partner_row(sheet, unranked, add)
    }

    for index, partner in shortlist.partners {
      write_partner_row(sheet, PartnerRow { ..unranked, ranked: (index + 1, partner) }, add)
    }
  }
}

spec fn PartnerRow.rank(self) -> Int {
  if @ranked is some((rank, _)) { rank } else { 0 }
}

fn write_partner_row<E>(sheet: Sheet, row: PartnerRow, add: fn([u8]) fails E) {
  ranked = if row.ranked is some((rank, partner)) {
    "{rank},{sheet.name_cells[partner.plant]},{similarity_cells(partner.similarity)}"
  } else {
    "{missing},,{missing},{missing}"
  }

  cells = "{sheet.name_cells[row.plant]},{ranked},{row.unscored}"
  other = row.ranked.map(((_, partner)) => partner.plant)
  add(sheet.line(cells, () => sheet.role_cell(row.plant, other), row.mean))
}

// What it takes to lay out one table's lines.
type Sheet { name_cells: List<Text>, pairs: read Eligibility, with_mean: Bool }

fn Sheet.new(names: [Text], pairs: Eligibility, with_mean: Bool = false) -> Sheet {
  Sheet { name_cells: names.map(name => name_cell(name)), pairs, with_mean }
}

// Adds the optional columns that this table has to the cells that it always has. `role` is a
// function so that a run on all pairs doesn't work one out for every row.
fn Sheet.line(self, take cells: Text, role: fn() -> Str, mean: Str = missing) -> Text {
  claim if @with_mean and mean == "NA" { result.ends_with(",NA\n") }

  if @pairs.is_restricted { cells.add(",{role()}") }
  if @with_mean { cells.add(",{mean}") }
  cells.push('\n')
  cells
}

fn Sheet.header(self, headings: Str) -> Text { @line(headings, () => "role", "mean_relatedness") }

fn Sheet.role_cell(self, plant: Plant, partner: Plant?) -> Str {
  other = partner else return missing
  role = @pairs.role(plant, other) else panic("only an eligible pair gets a row")
  role.name
}

fn mean_cell(mean: Score?) -> Text {
  // A plant without a mean never has a number in its place.
  claim if mean is none { result == "NA" }

  if mean is some(score) { score_text(score) } else { missing }
}

// Names are the only cells that may need quotes.
fn name_cell(name: Text) -> Text {
  var row = ""
  csv.add_exact_row(edit row, [name], ',', :lf)
  row.trim_suffix("\n")
}

fn verdict_cells(verdict: Verdict) -> Text {
  // A pair without a score never has a number in its place.
  claim if verdict is not :scored(_) { result.starts_with("NA,") }

  match verdict {
    :scored(similarity) => "{similarity_cells(similarity)},"
    :too_few_markers(shared) => "{missing},{shared},too few shared markers"
    :failed(cause) => "{missing},{missing},{cause.message}"
  }
}

fn similarity_cells(similarity: Similarity) -> Text {
  "{score_text(similarity.score)},{similarity.shared_markers}"
}

pub fn score_text(score: Score) -> Text { "{score / max_score}.{(score % max_score).zero_pad(6)}" }

expect verdict_cells(:scored(Similarity { score: 0, shared_markers: 7 })) == "0.000000,7,"
expect verdict_cells(:scored(Similarity { score: 1_000_000, shared_markers: 7 })) == "1.000000,7,"
expect verdict_cells(:too_few_markers(0)) == "NA,0,too few shared markers"
expect verdict_cells(:failed(:timed_out)) == "NA,NA,helper timed out"

test "a score is written with six places, and reads back as itself" (similarity: Similarity) {
  [score, shared] = similarity_cells(similarity).split(',').list() else panic("expected two cells")
  expect score.size == 8 and score[1] == '.' and score.replace(".", "").to_int() == similarity.score
  expect shared.to_int() == similarity.shared_markers
}

test "every plant is in the partners' table, even one without a score" {
  var first = Shortlist.new(1), second = Shortlist.new(1), written = List<u8>()
  first.offer(1, :scored(Similarity { score: 50_000, shared_markers: 9 }))
  second.offer(0, :failed(:died))
  pairs = Eligibility.new([2, 2], none, none)
  write_partners(["a", `b, "wild"`], pairs, [first, second], false, row => written.extend(row))
  expect written.utf8_lossy().lines()[1..]
    == [`a,1,"b, ""wild""",0.050000,9,0`, `"b, ""wild""",NA,,NA,NA,1`]
}
