// Why spare room is enough for `Groups.deal` to place every group.
part of dealing

proof fn each_is_counted_once(leaders: [Size], leader_of: [Size]) {
  require every leader in leader_of { leaders.count_of(leader) == 1 }
  claim members_of(leaders, leader_of) == leader_of.size

  if leader_of.last() is some(last) {
    earlier = leader_of[..leader_of.size - 1]
    each_is_counted_once(leaders, earlier)
  }
}

// If no wave has room for `needed` more villages, each has at most one fewer than that to spare.
proof fn full_waves_spare_little(dealt: [Load], capacities: [Capacity], needed: Int) {
  require dealt.size == capacities.size
  claim if every wave, load in dealt { load.villages + needed > capacities[wave] } {
    capacities.sum() <= dealt.sum(load => load.villages) + dealt.size * (needed - 1)
  }

  if dealt.size > 0 {
    full_waves_spare_little(dealt[..dealt.size - 1], capacities[..dealt.size - 1], needed)
  }
}
