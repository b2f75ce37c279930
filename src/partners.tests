// It has room for one partner, so a mean can't come from the list alone.
fn shortlist_of(scores: [Score?]) -> Shortlist {
  var shortlist = Shortlist.new(1)
  for plant, given in scores {
    verdict: Verdict = match given {
      some(score) => :scored(Similarity { score, shared_markers: 1 + plant })
      none => if plant % 2 == 0 { :failed(:died) } else { :too_few_markers(plant) }
    }

    shortlist.offer(plant, verdict)
  }

  shortlist
}

test "a mean is rounded to the nearest millionth, with halves going to the even digit" {
  expect shortlist_of([0, 875_000]).mean() == 437_500
  expect shortlist_of([0, 333_333]).mean() == 166_666
  expect shortlist_of([0, 166_667]).mean() == 83_334
  expect shortlist_of([0, 0, 1]).mean() == 0
  expect shortlist_of([999_999, 1_000_000, 1_000_000]).mean() == 1_000_000
}

test "a score of zero counts toward a mean, and a missing score doesn't" {
  expect shortlist_of([0]).mean() == 0
  expect shortlist_of([none, none, 800_000, 0]).mean() == 400_000
  expect shortlist_of([none, none]).mean() is none
  expect shortlist_of([]).mean() is none
}

test "a mean is the same in any order, and without the missing scores" (scores: List<Score?>) {
  given = scores.filter(score => score is not none).sorted_by(score => score else 0)
  expect shortlist_of(scores).mean() == shortlist_of(given).mean()
}

test "the lowest mean is the first of those that round alike, and never a missing one" {
  (unscored, rounded_down, exact) =
    (shortlist_of([none]), shortlist_of([7, 7, 8]), shortlist_of([7]))
  expect lowest_mean([unscored, shortlist_of([8]), rounded_down, exact, unscored]) is some((2, 7))
  expect lowest_mean([unscored, shortlist_of([1_000_000])]) is some((1, 1_000_000))
  expect lowest_mean([unscored, shortlist_of([])]) is none
}
