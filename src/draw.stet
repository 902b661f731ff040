// One county's draw, which depends on nothing but the plan, the profiles and the seed.
import ./balance { Totals, describes, meets_plan }
import ./dealing { Groups }
import ./dice { Dice }
import ./plan { Code, County, Plan }
import ./village { Village, are_leaders, keeps_neighbors_together }

pub data Placement {
  code: Code,
  group: Code,        // The code of the first village in its group.
  wave: Size,         // Counted from 0.
  times_first: Size,  // How many of the kept schedules have it in the first wave.
}

pub data Draw {
  kept: Size,    // How many schedules met the plan.
  chosen: Size,  // The number of the one that was drawn, among all that were generated.
  waves: List<Totals>,
  placements: List<Placement>,
}

pub type NoDraw = too_few_villages | too_many_villages | no_schedule_kept
pub type Outcome = drawn(Draw) | no_draw(NoDraw)

spec fn Draw.schedule(self) -> [Size] { @placements.map(placement => placement.wave) }

// `villages` is in the order of their codes.
pub fn draw_county(plan: Plan, county: County, villages: [Village], seed: Str) -> Outcome {
  // Every village lands in exactly one wave.
  claim if result is :drawn(draw) {
    draw.placements.size == villages.size and every i, placement in draw.placements {
      placement.code == villages[i].code and placement.wave < county.capacities.size
    }
  }

  // Nearby villages start in the same wave.
  claim if result is :drawn(draw) {
    keeps_neighbors_together(villages, plan.nearby_meters, draw.schedule())
  }

  // The waves' totals are true, and they meet the capacities and the balance limits.
  claim if result is :drawn(draw) {
    meets_plan(draw.waves, county.capacities, plan.limits)
      and every wave, totals in draw.waves { describes(totals, villages, draw.schedule(), wave) }
  }

  // A village's group is named for the first village that a chain of nearby pairs joins it to.
  claim if result is :drawn(draw) {
    leader_of = Groups(villages, plan.nearby_meters).leader_of
    are_leaders(villages, plan.nearby_meters, leader_of)
      and every i, leader in leader_of { draw.placements[i].group == villages[leader].code }
  }

  // Villages that are shown in the same group share a wave.
  claim if result is :drawn(draw) and villages.all_distinct(village => village.code) {
    every a in draw.placements {
      every b in draw.placements {
        if a.group == b.group { a.wave == b.wave }
      }
    }
  }

  if villages.size < county.capacities.size { return :no_draw(:too_few_villages) }
  if villages.size > county.capacities.sum() { return :no_draw(:too_many_villages) }

  groups = Groups(villages, plan.nearby_meters)
  var kept = List<Size>(), times_first = List<Size>.filled(villages.size, 0)
  for number in 0..plan.schedules {
    candidate = try_schedule(plan, county, villages, groups, seed, number) else continue
    kept.push(number)
    for i, wave in candidate.schedule {
      if wave == 0 { times_first[i] += 1 }
    }
  }

  if kept.is_empty() { return :no_draw(:no_schedule_kept) }

  // The kept schedules could take gigabytes, so the chosen one is generated again.
  var dice = Dice("{seed}/{county.code}/choice")
  chosen = kept[dice.below(kept.size)]
  Candidate { schedule, waves } = try_schedule(plan, county, villages, groups, seed, chosen)
    else panic("a number always gives the same schedule")

  placements = List.filled_by(villages.size, i => Placement {
    code: villages[i].code,
    group: villages[groups.leader_of[i]].code,
    wave: schedule[i],
    times_first: times_first[i],
  })

  :drawn(Draw { kept: kept.size, chosen, waves, placements })
}

data Candidate { schedule: List<Size>, waves: List<Totals> }

// Generates the schedule with this number, and returns it if it's one to keep.
fn try_schedule(
  plan: Plan,
  county: County,
  villages: [Village],
  groups: Groups,
  seed: Str,
  number: Size,
) -> Candidate? {
  schedule = try groups.deal(county.capacities, "{seed}/{county.code}/{number}")
  waves = balance.add_up(villages, schedule, county.capacities.size)
  if not balance.is_acceptable(waves, county.capacities, plan.limits) { return none }
  Candidate { schedule, waves }
}
