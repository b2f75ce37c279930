// How far the tables' loops have got, for their invariants.
part of tables

// Whether the rows so far are those of all the pairs that come before this one, and no others.
spec fn has_rows_before(first: Int, second: Int, plant_count: Int) -> Bool {
  (every a: Plant {
    every b: Plant {
      if a < b < plant_count and (a < first or (a == first and b < second)) {
        write_score_row(first: a, second: b) returned _
      }
    }
  })
    and (every write_score_row(_, a, b, _, _) returned _ {
      a < first or (a == first and b < second)
    })
}

// How many of a plant's pairs come before this one.
spec fn offer_count(plant: Int, first: Int, second: Int, plant_count: Int) -> Int {
  if plant < first {
    plant_count - 1
  } else if plant == first {
    second - 1
  } else if plant < second {
    first + 1
  } else {
    first
  }
}

// Whether each shortlist has been offered just its plant's pairs that come before this one.
spec fn Totals.has_offers_before(
  self,
  first: Int,
  second: Int,
  plant_count: Int,
  max_size: Int,
) -> Bool {
  @shortlists.size == plant_count and every plant, shortlist in @shortlists {
    shortlist.max_size == max_size
      and shortlist.offered.size == offer_count(plant, first, second, plant_count)
      and every at, offer in shortlist.offered {
        offer.plant == if at < plant { at } else { at + 1 }
      }
  }
}
