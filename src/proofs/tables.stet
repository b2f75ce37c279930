// How far the tables' loops have got, for their invariants.
part of tables

// Whether the row of a and b comes before that of first and second.
spec fn comes_before(a: Int, b: Int, first: Int, second: Int) -> Bool {
  a < first or (a == first and b < second)
}

// Whether the rows so far are those of all the eligible pairs before this one, and none after it.
spec fn has_rows_before(pairs: Eligibility, first: Int, second: Int) -> Bool {
  (every a: Plant {
    every b: Plant {
      if a < b and pairs.is_eligible(a, b) and comes_before(a, b, first, second) {
        write_score_row(first: a, second: b) returned _
      }
    }
  }) and (every write_score_row(_, a, b, _, _) returned _ { comes_before(a, b, first, second) })
}

// Whether each shortlist has been offered just its plant's eligible pairs before this one.
spec fn Totals.has_offers_before(
  self,
  pairs: Eligibility,
  first: Int,
  second: Int,
  max_size: Int,
) -> Bool {
  @shortlists.size == pairs.parents.size and every plant, shortlist in @shortlists {
    shortlist.max_size == max_size and every other: Plant {
      shortlist.was_offered(other)
        == (pairs.is_eligible(plant, other)
          and comes_before(min(plant, other), max(plant, other), first, second))
    }
  }
}

spec fn is_read_from(strips: Strips, found: Results, min_shared: MarkerCount) -> Bool {
  every stored: List<u8> {
    if io.holds(found.scores.file.name, stored) { strips.is_from(found, stored, min_shared) }
  }
}
