// A village's profile, and the groups of nearby villages that start together.
part proofs/village

import graph
import json { Json }
import ./plan { Code, Meters, Name, max_villages_per_county }

// These ranges are a box around Kenya, so they also catch a swapped pair.
pub type Degrees = Decimal(6)
pub type Latitude = Degrees where -5 <= it <= 5.5
pub type Longitude = Degrees where 33.5 <= it <= 42

pub type Households = Int where 1 <= it <= 100_000
pub type HouseholdCount = Int where 0 <= it <= 100_000

pub data Profile {
  name: Name,
  latitude: Latitude,
  longitude: Longitude,
  households: Households,
  poor_households: HouseholdCount,
  phone_households: HouseholdCount,
}
  where poor_households <= households and phone_households <= households,
    "can't have more poor_households or phone_households than households"

pub Profile is Json

pub data Village { code: Code, profile: Profile }

// So near the equator, a degree is within half a percent of 111 km in either direction. Whole
// numbers give every auditor the same groups, which trigonometry in floats might not.
const millimeters_per_microdegree = 111

pub fn are_nearby(a: Profile, b: Profile, meters: Meters) -> Bool {
  north = (a.latitude.units - b.latitude.units) * millimeters_per_microdegree
  east = (a.longitude.units - b.longitude.units) * millimeters_per_microdegree
  reach = meters * 1_000
  north * north + east * east <= reach * reach
}

// `labels` has a number for each village, such as its group or its wave.
pub spec fn keeps_neighbors_together(villages: [Village], meters: Meters, labels: [Size]) -> Bool {
  labels.size == villages.size and every i in 0..villages.size {
    every j in 0..i {
      if are_nearby(villages[i].profile, villages[j].profile, meters) { labels[i] == labels[j] }
    }
  }
}

pub fn splits_neighbors(villages: [Village], meters: Meters, labels: [Size]) -> Bool {
  require labels.size == villages.size
  claim result == not keeps_neighbors_together(villages, meters, labels)

  for i in 0..villages.size {
    for j in 0..i {
      if are_nearby(villages[i].profile, villages[j].profile, meters) and labels[i] != labels[j] {
        return true
      }
    }
  }

  false
}

// Villages, by their positions.
spec data Chain { stops: List<Int> }

// It leads from the village at `a` to the one at `b`, and each stop is near the one before it.
spec fn Chain.joins(self, villages: [Village], meters: Meters, a: Int, b: Int) -> Bool {
  @stops.first() == a
    and @stops.last() == b
    and every stop in @stops { 0 <= stop < villages.size }
    and every i in 1..@stops.size {
      are_nearby(villages[@stops[i - 1]].profile, villages[@stops[i]].profile, meters)
    }
}

pub spec fn are_chained(villages: [Village], meters: Meters, a: Int, b: Int) -> Bool {
  opaque
  any chain: Chain { chain.joins(villages, meters, a, b) }
}

// Nearby villages have the same leader. It's the first in its group, and a chain of nearby pairs
// joins it to each of the others. Only one list can meet all that.
pub spec fn are_leaders(villages: [Village], meters: Meters, leader_of: [Size]) -> Bool {
  keeps_neighbors_together(villages, meters, leader_of) and every i, leader in leader_of {
    leader <= i and leader_of[leader] == leader and are_chained(villages, meters, i, leader)
  }
}

// Returns each village's leader, which is the position of the first village in its group. Groups
// chain: a neighbor's neighbor has to start at the same time too.
pub fn find_leaders(villages: [Village], meters: Meters) -> List<Size> {
  require villages.size <= max_villages_per_county
  claim are_leaders(villages, meters, result)

  var groups = graph.UnionFind.new()
  proof each_is_chained_to_itself(villages, meters)
  for i in 0..villages.size {
    for j in 0..i {
      invariant every done in 0..i { is_joined(groups, villages, meters, done, done) }
      invariant is_joined(groups, villages, meters, i, j)
      invariant has_only_chains(groups, villages, meters)

      if are_nearby(villages[i].profile, villages[j].profile, meters) {
        proof neighbors_link(
          villages,
          meters,
          i,
          j,
          groups.smallest_in_set(i),
          groups.smallest_in_set(j),
        )
        _ = groups.union(i, j)
      }
    }
  }

  groups.labels(villages.size)
}
