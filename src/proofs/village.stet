// Why `find_leaders` joins the villages that it should, and no others.
part of village

// The village at `i` shares a group with each of its neighbors among the first `count`.
spec fn is_joined(
  groups: graph.UnionFind,
  villages: [Village],
  meters: Meters,
  i: Int,
  count: Int,
) -> Bool {
  0 <= count <= i < villages.size and every j in 0..count {
    if are_nearby(villages[i].profile, villages[j].profile, meters) {
      groups.smallest_in_set(i) == groups.smallest_in_set(j)
    }
  }
}

spec fn has_only_chains(groups: graph.UnionFind, villages: [Village], meters: Meters) -> Bool {
  every i in 0..villages.size {
    leader = groups.smallest_in_set(i)
    0 <= leader <= i
      and groups.smallest_in_set(leader) == leader
      and are_chained(villages, meters, i, leader)
  }
}

proof fn each_is_chained_to_itself(villages: [Village], meters: Meters) {
  claim every i in 0..villages.size { are_chained(villages, meters, i, i) } by {
    prove Chain { stops: [i] }.joins(villages, meters, i, i)
  }
}

// If the neighbors `i` and `j` reach `a` and `b`, then whatever reaches one of those reaches both.
proof fn neighbors_link(villages: [Village], meters: Meters, i: Size, j: Size, a: Int, b: Int) {
  require j < i < villages.size and are_nearby(villages[i].profile, villages[j].profile, meters)
  require are_chained(villages, meters, i, a) and are_chained(villages, meters, j, b)
  claim every k in 0..villages.size {
    are_chained(villages, meters, k, a) == are_chained(villages, meters, k, b)
  } by {
    chains_connect(villages, meters, k, a, b)  // for one direction
    chains_connect(villages, meters, k, b, a)  // for the other direction
  }

  prove Chain { stops: [i, j] }.joins(villages, meters, i, j)

  chains_reverse(villages, meters, i, a)
  chains_connect(villages, meters, a, i, j)
  chains_connect(villages, meters, a, j, b)  // So a chain runs from a, through i and j, to b,
  chains_reverse(villages, meters, a, b)     // and back.
}

proof fn chains_reverse(villages: [Village], meters: Meters, a: Int, b: Int) {
  claim if are_chained(villages, meters, a, b) { are_chained(villages, meters, b, a) }

  prove every chain: Chain {
    if chain.joins(villages, meters, a, b) { are_chained(villages, meters, b, a) }
  } by {
    prove Chain { stops: chain.stops.reversed() }.joins(villages, meters, b, a)
  }
}

proof fn chains_connect(villages: [Village], meters: Meters, a: Int, b: Int, c: Int) {
  claim if are_chained(villages, meters, a, b) and are_chained(villages, meters, b, c) {
    are_chained(villages, meters, a, c)
  }

  prove every first: Chain {
    if first.joins(villages, meters, a, b) and are_chained(villages, meters, b, c) {
      are_chained(villages, meters, a, c)
    }
  } by {
    prove every second: Chain {
      if second.joins(villages, meters, b, c) { are_chained(villages, meters, a, c) }
    } by {
      prove Chain { stops: first.stops + second.stops }.joins(villages, meters, a, c)
    }
  }
}
