// Which pairs of plants can be crossed.
import ./blocks { Plant }
import ./genotype { Ploidy }

pub type Role = seed | pollen | both

// What decides a plant's crosses. One with no role isn't used.
pub data Parent { role: Role?, ploidy: Ploidy }

// The allowed crosses, each as the seed parent's ploidy and then the pollen parent's.
pub data Ploidies { crosses: List<(Ploidy, Ploidy)> }

pub Ploidies is Shown {
  fn text(self) -> Text {
    @crosses.map(((seed, pollen)) => "{seed}x{pollen}").join(",")
  }
}

pub Ploidies is FromText {
  misfit = "must be a list such as 4x2,2x2, with each ploidy from 1 to 9"

  fn read(text: Str) -> Ploidies? {
    var crosses = List<(Ploidy, Ploidy)>()
    for cross in text.split(',') {
      (seed, pollen) = cross.cut('x')
      crosses.push_unique((try genotype.parse_ploidy(seed), try genotype.parse_ploidy(try pollen)))
    }

    Ploidies { crosses }
  }
}

spec fn may_pollinate(seed: Parent, pollen: Parent, allowed: Ploidies?) -> Bool {
  seed.role is some(:seed | :both)
    and pollen.role is some(:pollen | :both)
    and if allowed is some(listed) { listed.crosses.has((seed.ploidy, pollen.ploidy)) }
}

fn can_cross(seed: Parent, pollen: Parent, allowed: Ploidies?) -> Bool {
  claim result == may_pollinate(seed, pollen, allowed)

  if seed.role is none or seed.role == :pollen { return false }
  if pollen.role is none or pollen.role == :seed { return false }
  listed = allowed else return true
  listed.crosses.has((seed.ploidy, pollen.ploidy))
}

// Returns what `first` can be in a cross with `second`.
fn role_in_cross(first: Parent, second: Parent, allowed: Ploidies?) -> Role? {
  match (can_cross(first, second, allowed), can_cross(second, first, allowed)) {
    (true, true) => :both
    (true, false) => :seed
    (false, true) => :pollen
    (false, false) => none
  }
}

pub spec fn is_rising(plants: [Plant]) -> Bool {
  every later, plant in plants {
    every earlier in 0..later { plants[earlier] < plant }
  }
}

// Whether these are just the plants that `parent` can be crossed with, in the input's order.
spec fn are_mates(mates: [Plant], parent: Parent, parents: [Parent], allowed: Ploidies?) -> Bool {
  is_rising(mates) and every plant: Plant {
    mates.has(plant)
      == (parents.get(plant) is some(other)
        and (may_pollinate(parent, other, allowed) or may_pollinate(other, parent, allowed)))
  }
}

// Plants that have the same mates are one group, so there are few groups however many plants.
pub type Group = Size

pub type Eligibility {
  pub readonly is_restricted: Bool,  // Whether the user gave roles or ploidies.
  pub readonly parents: List<Parent>,
  pub readonly allowed: Ploidies?,
  pub readonly groups: List<Group>,  // Each plant's group.
  mates: List<List<Plant>>,          // Each group's mates, which may include its own plants.
}
  claim @groups.size == @parents.size and every plant, group in @groups {
    group < @mates.size and are_mates(@mates[group], @parents[plant], @parents, @allowed)
  }

pub spec fn Eligibility.can_pollinate(self, seed: Int, pollen: Int) -> Bool {
  (some(mother), some(father)) = (@parents.get(seed), @parents.get(pollen)) else return false
  may_pollinate(mother, father, @allowed)
}

pub spec fn Eligibility.is_eligible(self, first: Int, second: Int) -> Bool {
  first != second and (@can_pollinate(first, second) or @can_pollinate(second, first))
}

// A run on all pairs compares every plant, even if there's only one.
pub spec fn Eligibility.is_compared(self, plant: Int) -> Bool {
  if @is_restricted {
    any other in 0..@parents.size { @is_eligible(plant, other) }
  } else {
    0 <= plant < @parents.size
  }
}

// `ploidies` has an item for each plant, and so has `roles` if it's given.
pub fn Eligibility.new(ploidies: [Ploidy], roles: List<Role?>?, allowed: Ploidies?) -> Eligibility {
  claim result.allowed == allowed
    and result.is_restricted == (roles is not none or allowed is not none)
  claim result.parents.size == ploidies.size and every plant, parent in result.parents {
    parent.ploidy == ploidies[plant]
      and if roles is some(given) {
        given.get(plant) == some(parent.role)
      } else {
        parent.role == :both
      }
  }

  // Without roles or ploidies, every two plants are a pair.
  claim if not result.is_restricted {
    every first in 0..ploidies.size {
      every second in 0..first { result.is_eligible(first, second) }
    }
  }

  parents = List.filled_by(ploidies.size, plant => {
    Parent {
      role: if roles is some(given) { given[plant] } else { :both },
      ploidy: ploidies[plant],
    }
  })

  var groups = List<Group>(), mates = List<List<Plant>>(), known = Map<Parent, Group>()
  for done, parent in parents {
    invariant every kind, group in known {
      group < mates.size and are_mates(mates[group], kind, parents, allowed)
    }

    invariant groups.size == done
      and every plant, group in groups { known.get(parents[plant]) == group }

    if not known.has(parent) {
      found = mates_for(parent, parents, allowed)
      known[parent] = mates.find(found) else mates.size
      if known[parent] == mates.size { mates.push(found) }
    }

    groups.push(known[parent])
  }

  is_restricted = roles is not none or allowed is not none
  Eligibility { is_restricted, parents, allowed, groups, mates }
}

fn mates_for(parent: Parent, parents: [Parent], allowed: Ploidies?) -> List<Plant> {
  claim are_mates(result, parent, parents, allowed)

  var mates = List<Plant>()
  for plant, other in parents {
    if role_in_cross(parent, other, allowed) is not none { mates.push(plant) }
  }

  mates
}

pub fn Eligibility.group_count(self) -> Size { @mates.size }

// Returns the plants that this one can be crossed with, in the input's order. If it could be
// crossed with a copy of itself, it's among them.
pub fn Eligibility.mates_of(self, plant: Plant) -> [Plant] {
  claim is_rising(result)
  claim every other: Plant {
    if other != plant { result.has(other) == @is_eligible(plant, other) }
  }

  @mates[@groups[plant]]
}

pub proof fn Eligibility.share_mates(self, plant: Plant, other: Plant) {
  require plant < @groups.size and other < @groups.size and @groups[plant] == @groups[other]
  claim every mate: Plant {
    if mate != plant and @is_eligible(other, mate) { @is_eligible(plant, mate) }
  }
}

// Returns the plants that come after this one in the input, and make an eligible pair with it.
pub fn Eligibility.later_mates(self, plant: Plant) -> [Plant] {
  claim is_rising(result)
  claim every other: Plant {
    result.has(other) == (plant < other and @is_eligible(plant, other))
  }

  mates = @mates_of(plant)
  mates[mates.partition_point(mate => mate <= plant)..]
}

pub fn Eligibility.is_in_a_pair(self, plant: Plant) -> Bool {
  claim result == any other in 0..@parents.size { @is_eligible(plant, other) }

  @mates_of(plant).any(mate => mate != plant)
}

// Returns what `first` can be in this pair, or none if the pair isn't eligible.
pub fn Eligibility.role(self, first: Plant, second: Plant) -> Role? {
  claim (result is some(:seed | :both)) == (first != second and @can_pollinate(first, second))
  claim (result is some(:pollen | :both)) == (first != second and @can_pollinate(second, first))

  if first == second { return none }
  role_in_cross(@parents[first], @parents[second], @allowed)
}
