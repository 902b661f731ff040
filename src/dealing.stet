// Generates a county's schedules, which the draw then keeps or discards.
import ./dice { Dice }
import ./plan { Capacities, Meters }
import ./village { Village, are_leaders, find_leaders }

data Load { villages: Size = 0, households: Size = 0 }

// A group goes by its leader's position. The other positions in `loads` are unused.
pub type Groups { pub readonly leader_of: List<Size>, leaders: List<Size>, loads: List<Load> }

pub fn Groups.new(villages: [Village], meters: Meters) -> Groups {
  claim are_leaders(villages, meters, result.leader_of)

  leader_of = find_leaders(villages, meters)
  var leaders = List<Size>(), loads = List.filled(villages.size, Load {})
  for i, leader in leader_of {
    if leader == i { leaders.push(leader) }
    loads[leader].villages += 1
    loads[leader].households += villages[i].profile.households
  }

  Groups { leader_of, leaders, loads }
}

// Returns each village's wave in the schedule for `label`, or none if a group was left with no
// room.
//
// The groups are shuffled, and each goes to the wave that has the fewest households so far, of
// those with room for it. A uniform choice of wave would seldom give similar sizes, and a failed
// draw can't be tried again.
pub fn Groups.deal(self, capacities: Capacities, label: Str) -> List<Size>? {
  claim if result is some(schedule) {
    schedule.size == @leader_of.size
      and every wave in schedule { wave < capacities.size }
      and every i in 0..schedule.size {
        every j in 0..i {
          if @leader_of[i] == @leader_of[j] { schedule[i] == schedule[j] }
        }
      }
  }

  var dice = Dice(label), order = copy @leaders
  dice.shuffle(edit order)

  // Ties are broken in a shuffled order, so that being the first wave makes no difference.
  var waves = List<Size>.filled_by(capacities.size, wave => wave)
  dice.shuffle(edit waves)

  var dealt = List.filled(capacities.size, Load {}), wave_of = List<Size>.filled(@loads.size, 0)
  for leader in order {
    group = @loads[leader]
    wave = try lightest_with_room(waves, dealt, capacities, group)
    wave_of[leader] = wave
    dealt[wave].villages += group.villages
    dealt[wave].households += group.households
  }

  @leader_of.map(leader => wave_of[leader])
}

fn lightest_with_room(waves: [Size], dealt: [Load], capacities: Capacities, group: Load) -> Size? {
  var lightest: Size? = none, fewest = Int.max_value()
  for wave in waves {
    load = dealt[wave]
    if load.households < fewest and load.villages + group.villages <= capacities[wave] {
      lightest = wave
      fewest = load.households
    }
  }

  lightest
}
