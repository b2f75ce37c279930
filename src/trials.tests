// Drawn plants, roles and ploidies, with a plain version of the rule that pairs them.
import ./blocks { Plant }
import ./eligibility { Eligibility, Ploidies, Role }
import ./genotype { Ploidy }

pub fn ploidies_of(text: Str) -> Ploidies { Ploidies.read(text) else panic("{text} is malformed") }

// Few ploidies, so that drawn plants often match a drawn cross.
pub type CommonPloidy = u8 where 2 <= it <= 4

pub data Trial {
  plants: List<(Role?, CommonPloidy)>,
  has_roles: Bool,
  crosses: List<(CommonPloidy, CommonPloidy)>,  // If there are none, any are allowed.
}

pub fn Trial.eligibility(self) -> Eligibility {
  Eligibility.new(
    @plants.map(plant => Ploidy(plant.1)),
    if @has_roles { @plants.map(plant => plant.0) } else { none },
    if @crosses.is_empty() { none } else { ploidies_of(@list()) },
  )
}

pub fn Trial.list(self) -> Text {
  @crosses.map(((seed, pollen)) => "{seed}x{pollen}").join(",")
}

// The plain version of the rule.
pub fn Trial.can_pollinate(self, seed: Plant, pollen: Plant) -> Bool {
  seed != pollen
    and (not @has_roles
      or (@plants[seed].0 is some(:seed | :both) and @plants[pollen].0 is some(:pollen | :both)))
    and (@crosses.is_empty() or @crosses.has((@plants[seed].1, @plants[pollen].1)))
}

pub fn Trial.is_pair(self, first: Plant, second: Plant) -> Bool {
  @can_pollinate(first, second) or @can_pollinate(second, first)
}
