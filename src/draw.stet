// One county's draw, which depends on nothing but the plan, the method, the profiles and the seed.
part tries

import server/store
import ./balance { Fault, Totals, describes, first_fault, meets_plan }
import ./dealing { Groups, Method, Order, orders_to_try }
import ./dice { first_roll }
import ./plan { Capacities, Code, County, Limits, Meters, Plan }
import ./village { Village, are_leaders, keeps_neighbors_together, splits_neighbors }

// `villages` is in the order of their codes.
pub data Inputs { plan: Plan, method: Method, county: County, villages: List<Village>, seed: Text }

pub data Placement {
  code: Code,
  group: Code,        // The code of the first village in its group.
  wave: Size,         // Counted from 0.
  times_first: Size,  // How many of the kept schedules have it in the first wave.
}

pub data Draw {
  kept: Size,    // How many schedules met the plan.
  chosen: Size,  // The number of the one that was drawn, among all that were generated.
  waves: List<Totals>,
  placements: List<Placement>,
}

pub type NoDraw = too_few_villages | too_many_villages | no_schedule_kept | too_few_kept
pub type Outcome = drawn(Draw) | no_draw(NoDraw)

// An outcome, and the tries that led to it.
pub data Report { outcome: Outcome, tries: List<Try> }

// Earlier builds saved only the outcome, and their lotteries never show any tries.
pub Report is store.Row {
  version = 2
  fn upgrade(take outcome: Outcome) -> Report { Report { outcome, tries: [] } }
}

spec fn Draw.schedule(self) -> [Size] { @placements.map(placement => placement.wave) }

// Lists the tries that the county may need, in order.
fn Inputs.setups(self) -> List<Setup> {
  if not (@county.capacities.size <= @villages.size <= @county.capacities.sum()) { return [] }

  orders_to_try(@method, @county.capacities).map(order => Setup {
    order,
    nearby_meters: @plan.nearby_meters,
    capacities: @county.capacities,
    limits: @plan.limits,
  })
}

pub fn Inputs.draw_county(self) -> Report {
  // Every village lands in exactly one wave.
  claim if result.outcome is :drawn(draw) {
    draw.placements.size == @villages.size and every i, placement in draw.placements {
      placement.code == @villages[i].code and placement.wave < @county.capacities.size
    }
  }

  // Nearby villages start in the same wave.
  claim if result.outcome is :drawn(draw) {
    keeps_neighbors_together(@villages, @plan.nearby_meters, draw.schedule())
  }

  // The waves' totals are true, and they meet the capacities and the balance limits.
  claim if result.outcome is :drawn(draw) {
    meets_plan(draw.waves, @county.capacities, @plan.limits)
      and every wave, totals in draw.waves { describes(totals, @villages, draw.schedule(), wave) }
  }

  // Villages that are shown in the same group share a wave.
  claim if result.outcome is :drawn(draw) and @villages.all_distinct(village => village.code) {
    every a in draw.placements {
      every b in draw.placements {
        if a.group == b.group { a.wave == b.wave }
      }
    }
  }

  // The tries are made in order, and none is left out. Only a draw's last try keeps enough.
  claim result.tries.size <= @setups().size and every i, found in result.tries {
    found == @attempt(@setups()[i]).found
      and (found.kept >= (@plan.min_kept else 1))
        == (result.outcome is :drawn(_) and i == result.tries.size - 1)
  }

  // A draw comes from that try alone, and there's no draw only once every try has been made.
  claim match result.outcome {
    :drawn(draw) =>
      @setups().get(result.tries.size - 1) is some(last) and @attempt(last).draw == draw
    :no_draw(_) => result.tries.size == @setups().size
  }

  // The reason for no draw is true.
  claim (result.outcome is :no_draw(:too_few_villages))
    == (@villages.size < @county.capacities.size)
  claim (result.outcome is :no_draw(:too_many_villages))
    == (@villages.size > @county.capacities.sum())
  claim if result.outcome is :no_draw(:no_schedule_kept) {
    every found in result.tries { found.kept == 0 }
  }

  claim if result.outcome is :no_draw(:too_few_kept) {
    any found in result.tries { found.kept > 0 }
  }

  // No village goes first with a count of none, or has to wait when its count made it certain.
  claim if result.outcome is :drawn(draw) {
    every placement in draw.placements {
      if placement.wave == 0 {
        0 < placement.times_first <= draw.kept
      } else {
        placement.times_first < draw.kept
      }
    }
  }

  // So the check at saving never leaves a county waiting for good.
  claim @allow(result.outcome)

  var tries = List<Try>()
  for setup in @setups() {
    attempt = @attempt(setup)
    tries.push(attempt.found)
    if attempt.draw is some(draw) { return Report { outcome: :drawn(draw), tries } }
  }

  Report { outcome: :no_draw(@reason_for_no_draw(tries)), tries }
}

fn Inputs.reason_for_no_draw(self, tries: [Try]) -> NoDraw {
  if @villages.size < @county.capacities.size { return :too_few_villages }
  if tries.is_empty() { return :too_many_villages }
  if tries.all(found => found.kept == 0) { :no_schedule_kept } else { :too_few_kept }
}

// Checks an outcome without generating any schedule. So it can't tell whether the groups' names,
// the choice or the counts are true.
pub fn Inputs.allow(self, outcome: Outcome) -> Bool {
  (wave_count, room) = (@county.capacities.size, @county.capacities.sum())
  match outcome {
    :no_draw(:too_few_villages) => @villages.size < wave_count
    :no_draw(:too_many_villages) => @villages.size > room
    :no_draw(:no_schedule_kept) => wave_count <= @villages.size <= room
    :no_draw(:too_few_kept) => wave_count <= @villages.size <= room and @plan.fewest_to_keep() > 1
    :drawn(draw) => {
      schedule = draw.placements.map(placement => placement.wave)
      draw.placements.map(placement => placement.code) == @villages.map(village => village.code)
        and draw.kept >= @plan.fewest_to_keep()
        and schedule.all(wave => wave < wave_count)
        and draw.waves == balance.add_up(@villages, schedule, wave_count)
        and balance.is_acceptable(draw.waves, @county.capacities, @plan.limits)
        and not splits_neighbors(@villages, @plan.nearby_meters, schedule)
    }
  }
}
