// One county's draw, which depends on nothing but the plan, the method, the profiles and the seed.
part tries

import server/store
import ./balance { Fault, Totals, describes, first_fault, meets_plan }
import ./dealing { Groups, Order }
import ./dice { first_roll }
import ./methods { Method, orders_to_try }
import ./plan { Code, County, Limits, Meters, Plan, Terms, TierCapacities }
import ./village { Village, are_leaders, keeps_neighbors_together, splits_neighbors }

// `villages` is in the order of their codes.
pub data Inputs { plan: Plan, method: Method, county: County, villages: List<Village>, seed: Text }

pub data Placement {
  code: Code,
  group: Code,        // The code of the first village in its group.
  wave: Size,         // Counted from 0.
  times_first: Size,  // How many of the kept schedules have it in the first wave.
}

pub data Draw {
  kept: Size,    // How many schedules its try kept.
  chosen: Size,  // The number of the one that was drawn, among all that were generated.
  waves: List<Totals>,
  placements: List<Placement>,
  tier: Size = 0,  // The default is for those that were saved before there were fallbacks.
}

// The placements are in the order of their codes, as the villages were.
pub fn Draw.placement_of(self, code: Str) -> Placement {
  at = @placements.partition_point(placement => placement.code < code)
  if @placements.get(at) is some(found) and found.code == code { return found }
  panic("a draw has each of its county's villages, in order")
}

pub type NoDraw = too_few_villages | too_many_villages | no_schedule_kept | too_few_kept
pub type Outcome = drawn(Draw) | no_draw(NoDraw)

// An outcome, and the tries that led to it.
pub data Report { outcome: Outcome, tries: List<Try> }

// Earlier builds saved only the outcome, and their lotteries never show any tries.
pub Report is store.Row {
  version = 2
  fn upgrade(take outcome: Outcome) -> Report { Report { outcome, tries: [] } }
}

spec fn Draw.schedule(self) -> [Size] { @placements.map(placement => placement.wave) }

// There's a village for each wave, and these terms have a place for each village.
fn Inputs.fits(self, terms: Terms) -> Bool {
  @county.capacities.size <= @villages.size <= terms.capacities(@county).sum()
}

spec fn Setup.comes_before(self, later: Setup) -> Bool {
  @tier < later.tier
    or (@tier == later.tier and @order is :largest_first and later.order is :shuffled)
}

// Lists the tries that the county may need, in order.
fn Inputs.setups(self) -> List<Setup> {
  // Each is in a tier that has room, on that tier's terms and in one of the method's orders.
  claim every setup in result {
    @plan.tiers().get(setup.tier) is some(terms)
      and @county.capacities.size <= @villages.size <= terms.capacities(@county).sum()
      and setup.nearby_meters == terms.nearby_meters
      and setup.capacities == terms.capacities(@county)
      and setup.limits == terms.limits
      and orders_to_try(@method, @county.capacities).has(setup.order)
  }

  // None of those is left out.
  claim every tier, terms in @plan.tiers() {
    if @county.capacities.size <= @villages.size <= terms.capacities(@county).sum() {
      every order in orders_to_try(@method, @county.capacities) {
        any setup in result { setup.tier == tier and setup.order == order }
      }
    }
  }

  claim every i in 1..result.size { result[i - 1].comes_before(result[i]) }

  var setups = List<Setup>()
  for tier, terms in @plan.tiers() {
    if not @fits(terms) { continue }
    Terms { nearby_meters, limits, .. } = terms
    capacities = terms.capacities(@county)
    for order in orders_to_try(@method, @county.capacities) {
      setups.push(Setup { tier, order, nearby_meters, capacities, limits })
    }
  }

  setups
}

pub fn Inputs.draw_county(self) -> Report {
  // Every village lands in exactly one wave.
  claim if result.outcome is :drawn(draw) {
    draw.placements.size == @villages.size and every i, placement in draw.placements {
      placement.code == @villages[i].code and placement.wave < @county.capacities.size
    }
  }

  // Villages that are nearby, by the tier that's shown, start in the same wave.
  claim if result.outcome is :drawn(draw) {
    @plan.tiers().get(draw.tier) is some(terms)
      and keeps_neighbors_together(@villages, terms.nearby_meters, draw.schedule())
  }

  // The waves' totals are true, and they meet that tier's capacities and balance limits.
  claim if result.outcome is :drawn(draw) {
    @plan.tiers().get(draw.tier) is some(terms)
      and meets_plan(draw.waves, terms.capacities(@county), terms.limits)
      and every wave, totals in draw.waves { describes(totals, @villages, draw.schedule(), wave) }
  }

  // The tries are made in order, and none is left out. Only a draw's last try keeps enough.
  claim result.tries.size <= @setups().size and every i, found in result.tries {
    found == @attempt(@setups()[i]).found
      and (found.kept >= (@plan.min_kept else 1))
        == (result.outcome is :drawn(_) and i == result.tries.size - 1)
  }

  // A draw comes from that try alone, and there's no draw only once every try has been made.
  claim match result.outcome {
    :drawn(draw) =>
      @setups().get(result.tries.size - 1) is some(last) and @attempt(last).draw == draw
    :no_draw(_) => result.tries.size == @setups().size
  }

  // The reason for no draw is true.
  claim (result.outcome is :no_draw(:too_few_villages))
    == (@villages.size < @county.capacities.size)
  claim (result.outcome is :no_draw(:too_many_villages))
    == every terms in @plan.tiers() { @villages.size > terms.capacities(@county).sum() }
  claim if result.outcome is :no_draw(:no_schedule_kept) {
    every found in result.tries { found.kept == 0 }
  }

  claim if result.outcome is :no_draw(:too_few_kept) {
    any found in result.tries { found.kept > 0 }
  }

  // So the check at saving never leaves a county waiting for good.
  claim @allow(result.outcome)

  var tries = List<Try>()
  for setup in @setups() {
    attempt = @attempt(setup)
    tries.push(attempt.found)
    if attempt.draw is some(draw) { return Report { outcome: :drawn(draw), tries } }
  }

  Report { outcome: :no_draw(@reason_for_no_draw(tries)), tries }
}

fn Inputs.reason_for_no_draw(self, tries: [Try]) -> NoDraw {
  if @villages.size < @county.capacities.size { return :too_few_villages }
  if tries.is_empty() { return :too_many_villages }
  if tries.all(found => found.kept == 0) { :no_schedule_kept } else { :too_few_kept }
}

// Checks an outcome without generating any schedule. So it can't tell whether the groups' names,
// the choice or the counts are true.
pub fn Inputs.allow(self, outcome: Outcome) -> Bool {
  (wave_count, tiers) = (@county.capacities.size, @plan.tiers())
  has_tries = tiers.any(terms => @fits(terms))
  match outcome {
    :no_draw(:too_few_villages) => @villages.size < wave_count
    :no_draw(:too_many_villages) => @villages.size >= wave_count and not has_tries
    :no_draw(:no_schedule_kept) => has_tries
    :no_draw(:too_few_kept) => has_tries and @plan.fewest_to_keep() > 1
    :drawn(draw) => {
      terms = tiers.get(draw.tier) else return false
      schedule = draw.placements.map(placement => placement.wave)
      draw.placements.map(placement => placement.code) == @villages.map(village => village.code)
        and draw.kept >= @plan.fewest_to_keep()
        and schedule.all(wave => wave < wave_count)
        and draw.waves == balance.add_up(@villages, schedule, wave_count)
        and balance.is_acceptable(draw.waves, terms.capacities(@county), terms.limits)
        and not splits_neighbors(@villages, terms.nearby_meters, schedule)
    }
  }
}
