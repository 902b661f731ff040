// Why spare room is enough for `Groups.deal` to place every group, and why it overfills no wave.
part of dealing

proof fn each_is_counted_once(leaders: [Size], leader_of: [Size]) {
  require every leader in leader_of { leaders.count_of(leader) == 1 }
  claim members_of(leaders, leader_of) == leader_of.size

  if leader_of.last() is some(last) {
    earlier = leader_of[..leader_of.size - 1]
    each_is_counted_once(leaders, earlier)
  }
}

// If no wave has room for `needed` more villages, each has at most one fewer than that to spare.
proof fn full_waves_spare_little(dealt: [Load], capacities: [TierCapacity], needed: Int) {
  require dealt.size == capacities.size
  claim if every wave, load in dealt { load.villages + needed > capacities[wave] } {
    capacities.sum() <= dealt.sum(load => load.villages) + dealt.size * (needed - 1)
  }

  if dealt.size > 0 {
    full_waves_spare_little(dealt[..dealt.size - 1], capacities[..dealt.size - 1], needed)
  }
}

// How many villages are in `wave`, of those whose groups have been dealt.
spec fn placed_in(wave: Int, leader_of: [Size], dealt: [Size], wave_of: [Size]) -> Int {
  last = leader_of.last() else return 0
  earlier = placed_in(wave, leader_of[..leader_of.size - 1], dealt, wave_of)
  if dealt.has(last) and wave_of.get(last) == wave { earlier + 1 } else { earlier }
}

proof fn none_are_placed(wave: Int, leader_of: [Size], dealt: [Size], wave_of: [Size]) {
  require dealt.is_empty()
  claim placed_in(wave, leader_of, dealt, wave_of) == 0

  if leader_of.size > 0 {
    none_are_placed(wave, leader_of[..leader_of.size - 1], dealt, wave_of)
  }
}

proof fn placing_adds_one_group(
  wave: Int,
  leader_of: [Size],
  order: [Size],
  done: Size,
  before: [Size],
  after: [Size],
) {
  require done < order.size
  require every leader in leader_of {
    leader == order[done] or after.get(leader) == before.get(leader)
  }

  claim placed_in(wave, leader_of, order[..done + 1], after)
    <= placed_in(wave, leader_of, order[..done], before)
      + if after.get(order[done]) == wave { leader_of.count_of(order[done]) } else { 0 }

  if leader_of.size > 0 {
    placing_adds_one_group(wave, leader_of[..leader_of.size - 1], order, done, before, after)
  }
}

proof fn all_are_placed(
  wave: Size,
  leader_of: [Size],
  order: [Size],
  wave_of: [Size],
  schedule: [Size],
) {
  require schedule.size == leader_of.size
  require every i, leader in leader_of { order.has(leader) and wave_of.get(leader) == schedule[i] }
  claim schedule.count_of(wave) == placed_in(wave, leader_of, order, wave_of)

  if leader_of.size > 0 {
    last = leader_of.size - 1
    all_are_placed(wave, leader_of[..last], order, wave_of, schedule[..last])
  }
}
