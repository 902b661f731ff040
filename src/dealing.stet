// Generates a county's schedules, which the draw then keeps or discards.
part proofs/dealing

import ./dice { Dice }
import ./plan { Capacities, Meters, TierCapacities, TierCapacity }
import ./village { Village, are_leaders, find_leaders }

// The order in which groups take their turns.
pub type Order = largest_first | shuffled

data Load { villages: Size = 0, households: Size = 0 }

// A group goes by its leader's position. The other positions in `loads` are unused.
pub type Groups { pub readonly leader_of: List<Size>, leaders: List<Size>, loads: List<Load> }
  claim @loads.size == @leader_of.size
  claim every leader in @leaders { @leader_of.get(leader) == leader }
  claim every leader in @leader_of { @leaders.has(leader) }
  claim every i, load in @loads { load.villages == @leader_of.count_of(i) }
  claim members_of(@leaders, @leader_of) == @leader_of.size

// How many villages the groups of these leaders have.
spec fn members_of(leaders: [Size], leader_of: [Size]) -> Int {
  leaders.sum(leader => leader_of.count_of(leader))
}

// There's so much spare capacity that a group fits somewhere, however the others have fallen. If
// every village is alone, that takes none.
pub spec fn has_spare_room(leader_of: [Size], capacities: TierCapacities) -> Bool {
  spare = capacities.sum() - leader_of.size
  every leader in leader_of {
    (capacities.size - 1) * (leader_of.count_of(leader) - 1) <= spare
  }
}

pub fn Groups.new(villages: [Village], meters: Meters) -> Groups {
  claim are_leaders(villages, meters, result.leader_of)

  leader_of = find_leaders(villages, meters)
  var leaders = List<Size>(), loads = List.filled(villages.size, Load {})
  for i, leader in leader_of {
    invariant every k in 0..loads.size {
      leaders.count_of(k) == if k < i and leader_of[k] == k { 1 } else { 0 }
    }

    if leader == i { leaders.push(leader) }
    loads[leader].villages += 1
    loads[leader].households += villages[i].profile.households
  }

  proof each_is_counted_once(leaders, leader_of)
  Groups { leader_of, leaders, loads }
}

// How many villages the largest group has.
pub fn Groups.largest(self) -> Size {
  claim every leader in @leader_of { @leader_of.count_of(leader) <= result }
  claim result == 0 or any leader in @leader_of { @leader_of.count_of(leader) == result }

  @leaders.map(leader => @loads[leader].villages).max() else 0
}

// Returns each village's wave in the schedule for `label`, or none if a group was left with no
// room.
//
// Each group in turn goes to the wave that has the fewest households so far, of those with room
// for it. A uniform choice of wave would seldom give similar sizes, and a failed draw can't be
// tried again.
pub fn Groups.deal(self, turns: Order, capacities: TierCapacities, label: Str) -> List<Size>? {
  claim if result is some(schedule) {
    schedule.size == @leader_of.size
      and every wave in schedule { wave < capacities.size }
      and every i in 0..schedule.size {
        every j in 0..i {
          if @leader_of[i] == @leader_of[j] { schedule[i] == schedule[j] }
        }
      }
  }

  claim if has_spare_room(@leader_of, capacities) { result is not none }

  // No wave is dealt more than it can hold, so the draw discards none of these for lack of room.
  claim if result is some(schedule) {
    every wave, capacity in capacities { schedule.count_of(wave) <= capacity }
  }

  var dice = Dice(label), order = copy @leaders
  dice.shuffle(edit order)
  @arrange(edit order, turns)

  // Ties are broken in a shuffled order, so that being the first wave makes no difference.
  var waves = List<Size>.filled_by(capacities.size, wave => wave)
  dice.shuffle(edit waves)

  var dealt = List.filled(capacities.size, Load {}), wave_of = List<Size>.filled(@loads.size, 0)
  prove every w in 0..dealt.size { placed_in(w, @leader_of, order[..0], wave_of) == 0 } by {
    none_are_placed(w, @leader_of, order[..0], wave_of)
  }

  for done, leader in order {
    invariant dealt.sum(load => load.villages) + members_of(order[done..], @leader_of)
      == @leader_of.size
    invariant every w, load in dealt {
      placed_in(w, @leader_of, order[..done], wave_of) <= load.villages <= capacities[w]
    }

    group = @loads[leader]
    proof full_waves_spare_little(dealt, capacities, group.villages)
    wave = try lightest_with_room(waves, dealt, capacities, group)
    spec earlier = wave_of
    wave_of[leader] = wave
    prove every w in 0..dealt.size {
      placed_in(w, @leader_of, order[..done + 1], wave_of)
        <= placed_in(w, @leader_of, order[..done], earlier)
          + if w == wave { group.villages } else { 0 }
    } by {
      placing_adds_one_group(w, @leader_of, order, done, earlier, wave_of)
    }

    dealt[wave].villages += group.villages
    dealt[wave].households += group.households
  }

  schedule = @leader_of.map(leader => wave_of[leader])
  prove every w in 0..dealt.size {
    schedule.count_of(w) == placed_in(w, @leader_of, order, wave_of)
  } by {
    all_are_placed(w, @leader_of, order, wave_of, schedule)
  }

  schedule
}

// The group of the leader `a` has more villages than that of `b`.
spec fn Groups.outnumbers(self, a: Size, b: Size) -> Bool {
  @leader_of.count_of(a) > @leader_of.count_of(b)
}

// Puts the shuffled leaders in the order in which their groups are dealt.
fn Groups.arrange(self, edit order: [Size], turns: Order) {
  claim if turns is :largest_first {
    order.sorted((a, b) => @outnumbers(a, b))
      and keeps_ties(order, old order, (a, b) => @outnumbers(a, b))
  } else {
    order == old order
  }

  if turns is :largest_first { order.sort_by_int(leader => -@loads[leader].villages) }
}

fn lightest_with_room(
  waves: [Size],
  dealt: [Load],
  capacities: TierCapacities,
  group: Load,
) -> Size? {
  claim if result is some(wave) {
    wave < dealt.size
      and wave < capacities.size
      and dealt[wave].villages + group.villages <= capacities[wave]
  }

  claim if result is none {
    every wave in waves {
      wave < dealt.size
        and wave < capacities.size
        and dealt[wave].villages + group.villages > capacities[wave]
    }
  }

  var lightest: Size? = none, fewest = Int.max_value()
  for wave in waves {
    load = dealt[wave]
    if load.households < fewest and load.villages + group.villages <= capacities[wave] {
      lightest = wave
      fewest = load.households
    }
  }

  lightest
}
