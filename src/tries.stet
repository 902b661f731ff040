// One try at a county's draw, which generates all of the plan's schedules in one way.
part of draw

// How a try groups, deals and judges.
data Setup {
  tier: Size,
  order: Order,
  nearby_meters: Meters,
  capacities: TierCapacities,
  limits: Limits,
}

// What a try found. `largest_group` counts villages.
pub data Try { tier: Size, order: Order, largest_group: Size, kept: Size, discarded: Discarded }

pub data Discarded {
  no_room: Size = 0,
  empty_wave: Size = 0,
  size_gap: Size = 0,
  poverty_gap: Size = 0,
  phone_gap: Size = 0,
}

fn Discarded.add(edit self, fault: Fault) {
  match fault {
    :no_room => @no_room += 1
    :empty_wave => @empty_wave += 1
    :size_gap => @size_gap += 1
    :poverty_gap => @poverty_gap += 1
    :phone_gap => @phone_gap += 1
  }
}

spec fn Discarded.total(self) -> Int {
  @no_room + @empty_wave + @size_gap + @poverty_gap + @phone_gap
}

// The numbers of the schedules that are kept, among the first `count`.
spec fn Inputs.kept_numbers(self, setup: Setup, groups: Groups, count: Size) -> [Int] {
  range_list(0, count).filter(number => @judge(setup, groups, number) is :kept(_))
}

// How many of those have the village at `i` in the first wave.
spec fn Inputs.times_first(self, setup: Setup, groups: Groups, count: Size, i: Int) -> Int {
  range_list(0, count).count(number => {
    @judge(setup, groups, number) is :kept(candidate) and candidate.schedule.get(i) == 0
  })
}

spec fn Inputs.times_discarded(
  self,
  setup: Setup,
  groups: Groups,
  count: Size,
  fault: Fault,
) -> Int {
  range_list(0, count).count(number => @judge(setup, groups, number) == :discarded(fault))
}

spec fn Inputs.has_discards(
  self,
  setup: Setup,
  groups: Groups,
  count: Size,
  discarded: Discarded,
) -> Bool {
  discarded.no_room == @times_discarded(setup, groups, count, :no_room)
    and discarded.empty_wave == @times_discarded(setup, groups, count, :empty_wave)
    and discarded.size_gap == @times_discarded(setup, groups, count, :size_gap)
    and discarded.poverty_gap == @times_discarded(setup, groups, count, :poverty_gap)
    and discarded.phone_gap == @times_discarded(setup, groups, count, :phone_gap)
}

// It has a draw if the try kept enough schedules.
data Attempt { found: Try, draw: Draw? }

fn Inputs.attempt(self, setup: Setup) -> Attempt {
  // Every count is true, and each schedule is counted once.
  claim {
    (found, groups) = (result.found, Groups(@villages, setup.nearby_meters))
    found.tier == setup.tier
      and found.order == setup.order
      and found.largest_group == groups.largest()
      and found.kept == @kept_numbers(setup, groups, @plan.schedules).size
      and @has_discards(setup, groups, @plan.schedules, found.discarded)
      and found.kept + found.discarded.total() == @plan.schedules
  }

  claim (result.draw is not none) == (result.found.kept >= (@plan.min_kept else 1))

  // The draw places every village, and meets this try's terms.
  claim if result.draw is some(draw) {
    draw.tier == setup.tier
      and draw.kept == result.found.kept
      and draw.placements.size == @villages.size
      and every i, placement in draw.placements {
        placement.code == @villages[i].code and placement.wave < setup.capacities.size
      }
  }

  claim if result.draw is some(draw) {
    keeps_neighbors_together(@villages, setup.nearby_meters, draw.schedule())
      and draw.waves == balance.add_up(@villages, draw.schedule(), setup.capacities.size)
      and meets_plan(draw.waves, setup.capacities, setup.limits)
  }

  // A village's group is named for the first village that a chain of nearby pairs joins it to.
  claim if result.draw is some(draw) {
    leader_of = Groups(@villages, setup.nearby_meters).leader_of
    are_leaders(@villages, setup.nearby_meters, leader_of)
      and every i, leader in leader_of { draw.placements[i].group == @villages[leader].code }
  }

  // Villages that are shown in the same group share a wave.
  claim if result.draw is some(draw) and @villages.all_distinct(village => village.code) {
    every a in draw.placements {
      every b in draw.placements {
        if a.group == b.group { a.wave == b.wave }
      }
    }
  }

  // The waves are those of the kept schedule that the seed's roll picks, out of all that were kept.
  claim if result.draw is some(draw) {
    groups = Groups(@villages, setup.nearby_meters)
    kept = @kept_numbers(setup, groups, @plan.schedules)
    draw.kept == kept.size
      and draw.kept >= 1
      and draw.chosen == kept[first_roll("{@seed}/{@county.code}/choice", draw.kept)]
      and @judge(setup, groups, draw.chosen) is :kept(chosen)
      and chosen.schedule == draw.schedule()
  }

  // A village's chance counts the kept schedules that have it in the first wave.
  claim if result.draw is some(draw) {
    groups = Groups(@villages, setup.nearby_meters)
    every i, placement in draw.placements {
      placement.times_first == @times_first(setup, groups, @plan.schedules, i)
    }
  }

  // No village goes first with a count of none, or has to wait when its count made it certain.
  claim if result.draw is some(draw) {
    every placement in draw.placements {
      if placement.wave == 0 {
        0 < placement.times_first <= draw.kept
      } else {
        placement.times_first < draw.kept
      }
    }
  }

  groups = Groups(@villages, setup.nearby_meters)
  var kept = List<Size>(), discarded = Discarded {}
  var times_first = List<Size>.filled(@villages.size, 0)
  for number in 0..@plan.schedules {
    invariant kept.map(it => Int(it)) == @kept_numbers(setup, groups, number)
    invariant @has_discards(setup, groups, number, discarded)
    invariant kept.size + discarded.total() == number
    invariant every i, times in times_first { times == @times_first(setup, groups, number, i) }
    invariant every times in times_first { times <= kept.size }
    invariant every earlier in kept {
      @judge(setup, groups, earlier) is :kept(candidate) and every i, times in times_first {
        if candidate.schedule.get(i) == 0 { times > 0 } else { times < kept.size }
      }
    }

    match @judge(setup, groups, number) {
      :discarded(fault) => discarded.add(fault)
      :kept(candidate) => {
        kept.push(number)
        count_first_wave(edit times_first, candidate.schedule)
      }
    }
  }

  found = Try {
    tier: setup.tier,
    order: setup.order,
    largest_group: groups.largest(),
    kept: kept.size,
    discarded,
  }

  if kept.size < @plan.fewest_to_keep() { return Attempt { found, draw: none } }

  // The kept schedules could take gigabytes, so the chosen one is generated again.
  chosen = kept[first_roll("{@seed}/{@county.code}/choice", kept.size)]
  :kept(Candidate { schedule, waves }) =
    @judge(setup, groups, chosen) else panic("a number always gives the same schedule")

  placements = List.filled_by(@villages.size, i => Placement {
    code: @villages[i].code,
    group: @villages[groups.leader_of[i]].code,
    wave: schedule[i],
    times_first: times_first[i],
  })

  Attempt { found, draw: Draw { tier: setup.tier, kept: kept.size, chosen, waves, placements } }
}

fn count_first_wave(edit times_first: [Size], schedule: [Size]) {
  require schedule.size == times_first.size
  claim every i, wave in schedule {
    times_first[i] == (old times_first)[i] + if wave == 0 { 1 } else { 0 }
  }

  for i, wave in schedule {
    if wave == 0 { times_first[i] += 1 }
  }
}

data Candidate { schedule: List<Size>, waves: List<Totals> }
type Verdict = kept(Candidate) | discarded(Fault)

// Generates the schedule with this number, and keeps it or says why not.
fn Inputs.judge(self, setup: Setup, groups: Groups, number: Size) -> Verdict {
  // No schedule that meets the terms is discarded, and any other counts under its first fault.
  claim match groups.deal(setup.order, setup.capacities, "{@seed}/{@county.code}/{number}") {
    none => result is :discarded(:no_room)
    some(schedule) => {
      waves = balance.add_up(@villages, schedule, setup.capacities.size)
      if meets_plan(waves, setup.capacities, setup.limits) {
        result == :kept(Candidate { schedule, waves })
      } else {
        result is :discarded(fault) and first_fault(waves, setup.capacities, setup.limits) == fault
      }
    }
  }

  schedule = groups.deal(setup.order, setup.capacities, "{@seed}/{@county.code}/{number}")
    else return :discarded(:no_room)
  waves = balance.add_up(@villages, schedule, setup.capacities.size)
  if first_fault(waves, setup.capacities, setup.limits) is some(fault) { return :discarded(fault) }
  :kept(Candidate { schedule, waves })
}
