// One county's draw, which depends on nothing but the plan, the method, the profiles and the seed.
import ./balance { Totals, describes, meets_plan }
import ./dealing { Groups, Method }
import ./dice { first_roll }
import ./plan { Code, County, Plan }
import ./village { Village, are_leaders, keeps_neighbors_together, splits_neighbors }

// `villages` is in the order of their codes.
pub data Inputs { plan: Plan, method: Method, county: County, villages: List<Village>, seed: Text }

pub data Placement {
  code: Code,
  group: Code,        // The code of the first village in its group.
  wave: Size,         // Counted from 0.
  times_first: Size,  // How many of the kept schedules have it in the first wave.
}

pub data Draw {
  kept: Size,    // How many schedules met the plan.
  chosen: Size,  // The number of the one that was drawn, among all that were generated.
  waves: List<Totals>,
  placements: List<Placement>,
}

pub type NoDraw = too_few_villages | too_many_villages | no_schedule_kept
pub type Outcome = drawn(Draw) | no_draw(NoDraw)

spec fn Draw.schedule(self) -> [Size] { @placements.map(placement => placement.wave) }

// The numbers of the schedules that are kept, among the first `count`.
spec fn Inputs.kept_numbers(self, groups: Groups, count: Size) -> [Int] {
  range_list(0, count).filter(number => @try_schedule(groups, number) is not none)
}

// How many of those have the village at `i` in the first wave.
spec fn Inputs.times_first(self, groups: Groups, count: Size, i: Int) -> Int {
  range_list(0, count).count(number => {
    @try_schedule(groups, number) is some(candidate) and candidate.schedule.get(i) == 0
  })
}

pub fn Inputs.draw_county(self) -> Outcome {
  // Every village lands in exactly one wave.
  claim if result is :drawn(draw) {
    draw.placements.size == @villages.size and every i, placement in draw.placements {
      placement.code == @villages[i].code and placement.wave < @county.capacities.size
    }
  }

  // Nearby villages start in the same wave.
  claim if result is :drawn(draw) {
    keeps_neighbors_together(@villages, @plan.nearby_meters, draw.schedule())
  }

  // The waves' totals are true, and they meet the capacities and the balance limits.
  claim if result is :drawn(draw) {
    meets_plan(draw.waves, @county.capacities, @plan.limits)
      and every wave, totals in draw.waves { describes(totals, @villages, draw.schedule(), wave) }
  }

  // A village's group is named for the first village that a chain of nearby pairs joins it to.
  claim if result is :drawn(draw) {
    leader_of = Groups(@villages, @plan.nearby_meters).leader_of
    are_leaders(@villages, @plan.nearby_meters, leader_of)
      and every i, leader in leader_of { draw.placements[i].group == @villages[leader].code }
  }

  // Villages that are shown in the same group share a wave.
  claim if result is :drawn(draw) and @villages.all_distinct(village => village.code) {
    every a in draw.placements {
      every b in draw.placements {
        if a.group == b.group { a.wave == b.wave }
      }
    }
  }

  // There's no draw only if its reason is true, so one is issued whenever a schedule is kept.
  claim (result is :no_draw(:too_few_villages)) == (@villages.size < @county.capacities.size)
  claim (result is :no_draw(:too_many_villages)) == (@villages.size > @county.capacities.sum())
  claim if result is :no_draw(:no_schedule_kept) {
    @kept_numbers(Groups(@villages, @plan.nearby_meters), @plan.schedules).is_empty()
  }

  // The waves are those of the kept schedule that the seed's roll picks, out of all that were kept.
  claim if result is :drawn(draw) {
    groups = Groups(@villages, @plan.nearby_meters)
    kept = @kept_numbers(groups, @plan.schedules)
    draw.kept == kept.size
      and draw.kept >= 1
      and draw.chosen == kept[first_roll("{@seed}/{@county.code}/choice", draw.kept)]
      and @try_schedule(groups, draw.chosen) is some(chosen)
      and chosen.schedule == draw.schedule()
  }

  // A village's chance counts the kept schedules that have it in the first wave.
  claim if result is :drawn(draw) {
    groups = Groups(@villages, @plan.nearby_meters)
    every i, placement in draw.placements {
      placement.times_first == @times_first(groups, @plan.schedules, i)
    }
  }

  // No village goes first with a count of none, or has to wait when its count made it certain.
  claim if result is :drawn(draw) {
    every placement in draw.placements {
      if placement.wave == 0 {
        0 < placement.times_first <= draw.kept
      } else {
        placement.times_first < draw.kept
      }
    }
  }

  // So the check at saving never leaves a county waiting for good.
  claim @allow(result)

  if @villages.size < @county.capacities.size { return :no_draw(:too_few_villages) }
  if @villages.size > @county.capacities.sum() { return :no_draw(:too_many_villages) }

  groups = Groups(@villages, @plan.nearby_meters)
  var kept = List<Size>(), times_first = List<Size>.filled(@villages.size, 0)
  for number in 0..@plan.schedules {
    invariant kept.map(it => Int(it)) == @kept_numbers(groups, number)
    invariant every i, times in times_first { times == @times_first(groups, number, i) }
    invariant every times in times_first { times <= kept.size }
    invariant every earlier in kept {
      @try_schedule(groups, earlier) is some(candidate) and every i, times in times_first {
        if candidate.schedule.get(i) == 0 { times > 0 } else { times < kept.size }
      }
    }

    candidate = @try_schedule(groups, number) else continue
    kept.push(number)
    count_first_wave(edit times_first, candidate.schedule)
  }

  if kept.is_empty() { return :no_draw(:no_schedule_kept) }

  // The kept schedules could take gigabytes, so the chosen one is generated again.
  chosen = kept[first_roll("{@seed}/{@county.code}/choice", kept.size)]
  Candidate { schedule, waves } =
    @try_schedule(groups, chosen) else panic("a number always gives the same schedule")

  placements = List.filled_by(@villages.size, i => Placement {
    code: @villages[i].code,
    group: @villages[groups.leader_of[i]].code,
    wave: schedule[i],
    times_first: times_first[i],
  })

  :drawn(Draw { kept: kept.size, chosen, waves, placements })
}

fn count_first_wave(edit times_first: [Size], schedule: [Size]) {
  require schedule.size == times_first.size
  claim every i, wave in schedule {
    times_first[i] == (old times_first)[i] + if wave == 0 { 1 } else { 0 }
  }

  for i, wave in schedule {
    if wave == 0 { times_first[i] += 1 }
  }
}

data Candidate { schedule: List<Size>, waves: List<Totals> }

// Generates the schedule with this number, and returns it if it's one to keep.
fn Inputs.try_schedule(self, groups: Groups, number: Size) -> Candidate? {
  // No schedule that meets the plan is discarded.
  claim match groups.deal(@method, @county.capacities, "{@seed}/{@county.code}/{number}") {
    none => result is none
    some(schedule) => {
      waves = balance.add_up(@villages, schedule, @county.capacities.size)
      if meets_plan(waves, @county.capacities, @plan.limits) {
        result == Candidate { schedule, waves }
      } else {
        result is none
      }
    }
  }

  schedule = try groups.deal(@method, @county.capacities, "{@seed}/{@county.code}/{number}")
  waves = balance.add_up(@villages, schedule, @county.capacities.size)
  if not balance.is_acceptable(waves, @county.capacities, @plan.limits) { return none }
  Candidate { schedule, waves }
}

// Checks an outcome without generating any schedule. It doesn't look at the groups' names,
// the choice, the counts, or whether any schedule should have been kept.
pub fn Inputs.allow(self, outcome: Outcome) -> Bool {
  (wave_count, room) = (@county.capacities.size, @county.capacities.sum())
  match outcome {
    :no_draw(:too_few_villages) => @villages.size < wave_count
    :no_draw(:too_many_villages) => @villages.size > room
    :no_draw(:no_schedule_kept) => wave_count <= @villages.size <= room
    :drawn(draw) => {
      schedule = draw.placements.map(placement => placement.wave)
      draw.placements.map(placement => placement.code) == @villages.map(village => village.code)
        and schedule.all(wave => wave < wave_count)
        and draw.waves == balance.add_up(@villages, schedule, wave_count)
        and balance.is_acceptable(draw.waves, @county.capacities, @plan.limits)
        and not splits_neighbors(@villages, @plan.nearby_meters, schedule)
    }
  }
}
