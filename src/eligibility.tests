import ./trials { Trial, ploidies_of }

test "a list of ploidies keeps each cross once, and the way round that it's written" {
  expect ploidies_of("4x2,2x2,4x2,1x9").crosses == [(4, 2), (2, 2), (1, 9)]
}

test "a malformed list of ploidies is refused" {
  item =
    each("", "4", "4x", "x2", "x", "0x2", "4x10", "258x2", "4X2", "4x2x2", " 4x2", "+4x2", "4×2")
  expect Ploidies.read(each("{item}", "{item},2x2", "2x2,{item}")) is none
}

test "roles and ploidies have to fit the same way round" {
  (roles, list, expected): ([Role?; 2], Str, Role?) = each(
    ([:seed, :pollen], "4x2", :seed),
    ([:pollen, :seed], "4x2", none),
    ([:pollen, :seed], "2x4", :pollen),
    ([:both, :both], "4x2", :seed),
    ([:both, :both], "4x2,2x4", :both),
    ([:both, :both], "4x4,2x2", none),
    ([:both, :seed], "4x2,2x4", :pollen),
    ([:seed, :seed], "4x2,2x4", none),
    ([none, :both], "4x2,2x4", none),
  )

  expect Eligibility.new([4, 2], copy roles[..], ploidies_of(list)).role(0, 1) == expected
}

test "without roles or ploidies, all plants are one group" {
  pairs = Eligibility.new([2, 3, 4], none, none)
  expect not pairs.is_restricted and pairs.groups == [0, 0, 0] and pairs.role(2, 0) == :both
}

test "a plant isn't a pair with itself" {
  pairs = Eligibility.new([2, 3, 2], none, ploidies_of("2x2,3x3"))
  expect [0, 1, 2].map(plant => pairs.is_in_a_pair(plant)) == [true, false, true]
  expect pairs.role(0, 0) is none
}

test "each plant's mates and roles match the plain rule" (trial: Trial) {
  (pairs, all) = (trial.eligibility(), List.filled_by(trial.plants.size, plant => plant))
  for plant in all {
    expected = all.filter(other => trial.is_pair(plant, other))
    expect pairs.mates_of(plant).filter(mate => mate != plant) == expected
    expect pairs.later_mates(plant) == expected.filter(mate => mate > plant)
    expect pairs.is_in_a_pair(plant) == not expected.is_empty()
    for other in all {
      role = pairs.role(plant, other)
      expect (role is some(:seed | :both)) == trial.can_pollinate(plant, other)
      expect (role is some(:pollen | :both)) == trial.can_pollinate(other, plant)
    }
  }
}
