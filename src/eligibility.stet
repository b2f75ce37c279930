// Which pairs of plants can be crossed.
import ./blocks { Plant }
import ./genotype { Ploidy }

pub type Role = seed | pollen | both

// What decides a plant's crosses. One with no role isn't used.
pub data Parent { role: Role?, ploidy: Ploidy }

// The allowed crosses, each as the seed parent's ploidy and then the pollen parent's.
pub data Ploidies { crosses: List<(Ploidy, Ploidy)> }

pub Ploidies is Shown {
  fn text(self) -> Text {
    @crosses.map(((seed, pollen)) => "{seed}x{pollen}").join(",")
  }
}

pub Ploidies is FromText {
  misfit = "must be a list such as 4x2,2x2, with each ploidy from 1 to 9"

  fn read(text: Str) -> Ploidies? {
    var crosses = List<(Ploidy, Ploidy)>()
    for cross in text.split(',') {
      (seed, pollen) = cross.cut('x')
      crosses.push_unique((try genotype.parse_ploidy(seed), try genotype.parse_ploidy(try pollen)))
    }

    Ploidies { crosses }
  }
}

fn can_cross(seed: Parent, pollen: Parent, allowed: Ploidies?) -> Bool {
  if seed.role is none or seed.role == :pollen { return false }
  if pollen.role is none or pollen.role == :seed { return false }
  listed = allowed else return true
  listed.crosses.has((seed.ploidy, pollen.ploidy))
}

// Returns what `first` can be in a cross with `second`.
fn role_in_cross(first: Parent, second: Parent, allowed: Ploidies?) -> Role? {
  match (can_cross(first, second, allowed), can_cross(second, first, allowed)) {
    (true, true) => :both
    (true, false) => :seed
    (false, true) => :pollen
    (false, false) => none
  }
}

// Plants that have the same mates are one group, so there are few groups however many plants.
pub type Group = Size

pub type Eligibility {
  pub readonly is_restricted: Bool,  // Whether the user gave roles or ploidies.
  pub readonly parents: List<Parent>,
  pub readonly allowed: Ploidies?,
  pub readonly groups: List<Group>,  // Each plant's group.
  mates: List<List<Plant>>,          // Each group's mates, which may include its own plants.
}

pub spec fn Eligibility.can_pollinate(self, seed: Int, pollen: Int) -> Bool {
  (some(mother), some(father)) = (@parents.get(seed), @parents.get(pollen)) else return false
  mother.role is some(:seed | :both)
    and father.role is some(:pollen | :both)
    and if @allowed is some(listed) { listed.crosses.has((mother.ploidy, father.ploidy)) }
}

pub spec fn Eligibility.is_eligible(self, first: Int, second: Int) -> Bool {
  first != second and (@can_pollinate(first, second) or @can_pollinate(second, first))
}

// `ploidies` has an item for each plant, and so has `roles` if it's given.
pub fn Eligibility.new(ploidies: [Ploidy], roles: List<Role?>?, allowed: Ploidies?) -> Eligibility {
  parents = List.filled_by(ploidies.size, plant => {
    Parent {
      role: if roles is some(given) { given[plant] } else { :both },
      ploidy: ploidies[plant],
    }
  })

  var groups = List<Group>(), mates = List<List<Plant>>(), known = Map<Parent, Group>()
  for parent in parents {
    if not known.has(parent) {
      found = mates_for(parent, parents, allowed)
      known[parent] = mates.find(found) else mates.size
      if known[parent] == mates.size { mates.push(found) }
    }

    groups.push(known[parent])
  }

  is_restricted = roles is not none or allowed is not none
  Eligibility { is_restricted, parents, allowed, groups, mates }
}

fn mates_for(parent: Parent, parents: [Parent], allowed: Ploidies?) -> List<Plant> {
  var mates = List<Plant>()
  for plant, other in parents {
    if role_in_cross(parent, other, allowed) is not none { mates.push(plant) }
  }

  mates
}

pub fn Eligibility.group_count(self) -> Size { @mates.size }

// Returns the plants that this one can be crossed with, in the input's order. If it could be
// crossed with a copy of itself, it's among them.
pub fn Eligibility.mates_of(self, plant: Plant) -> [Plant] { @mates[@groups[plant]] }

// Returns the plants that come after this one in the input, and make an eligible pair with it.
pub fn Eligibility.later_mates(self, plant: Plant) -> [Plant] {
  mates = @mates_of(plant)
  mates[mates.partition_point(mate => mate <= plant)..]
}

pub fn Eligibility.is_in_a_pair(self, plant: Plant) -> Bool {
  @mates_of(plant).any(mate => mate != plant)
}

// Returns what `first` can be in this pair, or none if the pair isn't eligible.
pub fn Eligibility.role(self, first: Plant, second: Plant) -> Role? {
  if first == second { return none }
  role_in_cross(@parents[first], @parents[second], @allowed)
}
