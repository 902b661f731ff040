// Judges a schedule against the capacities and the balance limits. A schedule gives each village's
// wave, counted from 0. Shares are compared by cross-multiplying, so nothing is rounded.
import ./plan { Limits, Percent, TierCapacities }
import ./village { Profile, Village }

pub data Totals { villages: Size, households: Size, poor_households: Size, phone_households: Size }

// Adds up `amount` over the villages of one wave.
spec fn total(villages: [Village], schedule: [Size], wave: Int, amount: fn(Profile) -> Int) -> Int {
  last = villages.last() else return 0
  earlier = total(villages[..villages.size - 1], schedule, wave, amount)
  if schedule.get(villages.size - 1) == wave { earlier + amount(last.profile) } else { earlier }
}

pub spec fn describes(totals: Totals, villages: [Village], schedule: [Size], wave: Int) -> Bool {
  totals.villages == total(villages, schedule, wave, _ => 1)
    and totals.households == total(villages, schedule, wave, it => it.households)
    and totals.poor_households == total(villages, schedule, wave, it => it.poor_households)
    and totals.phone_households == total(villages, schedule, wave, it => it.phone_households)
}

// Returns each wave's totals.
pub fn add_up(villages: [Village], schedule: [Size], wave_count: Size) -> List<Totals> {
  require schedule.size == villages.size
  claim result.size == wave_count
  claim every wave, totals in result { describes(totals, villages, schedule, wave) }

  empty = Totals { villages: 0, households: 0, poor_households: 0, phone_households: 0 }
  var waves = List.filled(wave_count, empty)
  for i, Village { profile, .. } in villages {
    edit totals = waves[schedule[i]]
    totals.villages += 1
    totals.households += profile.households
    totals.poor_households += profile.poor_households
    totals.phone_households += profile.phone_households
  }

  waves
}

// `part / whole` is at most `limit` percent.
spec fn is_at_most(part: Int, whole: Int, limit: Percent) -> Bool {
  part * 100 * 100 <= limit.units * whole
}

pub spec fn meets_plan(waves: [Totals], capacities: TierCapacities, limits: Limits) -> Bool {
  waves.size == capacities.size
    and every wave, totals in waves { 1 <= totals.villages <= capacities[wave] }
    and every a in waves {
      every b in waves { is_not_far_above(a, b, limits) }
    }
}

spec fn is_not_far_above(a: Totals, b: Totals, limits: Limits) -> Bool {
  not is_much_larger(a, b, limits)
    and not is_much_poorer(a, b, limits)
    and not has_many_more_phones(a, b, limits)
}

spec fn is_much_larger(a: Totals, b: Totals, limits: Limits) -> Bool {
  not is_at_most(a.households - b.households, a.households, limits.size_gap)
}

spec fn is_much_poorer(a: Totals, b: Totals, limits: Limits) -> Bool {
  more_poor = a.poor_households * b.households - b.poor_households * a.households
  not is_at_most(more_poor, a.households * b.households, limits.poverty_gap)
}

spec fn has_many_more_phones(a: Totals, b: Totals, limits: Limits) -> Bool {
  more_phones = a.phone_households * b.households - b.phone_households * a.households
  not is_at_most(more_phones, a.households * b.households, limits.phone_gap)
}

// Why a schedule is discarded. An empty wave is never acceptable, since it has no shares to
// compare.
pub type Fault = no_room | empty_wave | size_gap | poverty_gap | phone_gap

// Returns the first fault, in that order, that the waves have anywhere.
pub fn first_fault(waves: [Totals], capacities: TierCapacities, limits: Limits) -> Fault? {
  require waves.size == capacities.size
  claim (result is none) == meets_plan(waves, capacities, limits)
  claim if any wave, totals in waves { totals.villages > capacities[wave] } {
    result is some(:no_room)
  } else if any totals in waves { totals.villages == 0 } {
    result is some(:empty_wave)
  } else if any a in waves {
    any b in waves { is_much_larger(a, b, limits) }
  } {
    result is some(:size_gap)
  } else if any a in waves {
    any b in waves { is_much_poorer(a, b, limits) }
  } {
    result is some(:poverty_gap)
  } else if any a in waves {
    any b in waves { has_many_more_phones(a, b, limits) }
  } {
    result is some(:phone_gap)
  } else {
    result is none
  }

  for wave, totals in waves {
    if totals.villages > capacities[wave] { return :no_room }
  }

  if waves.any(totals => totals.villages == 0) { return :empty_wave }
  if waves.any(a => waves.any(b => exceeds_size_gap(a, b, limits))) { return :size_gap }
  if waves.any(a => waves.any(b => exceeds_poverty_gap(a, b, limits))) { return :poverty_gap }
  if waves.any(a => waves.any(b => exceeds_phone_gap(a, b, limits))) { return :phone_gap }
  none
}

pub fn is_acceptable(waves: [Totals], capacities: TierCapacities, limits: Limits) -> Bool {
  require waves.size == capacities.size
  claim result == meets_plan(waves, capacities, limits)

  first_fault(waves, capacities, limits) is none
}

fn exceeds_size_gap(a: Totals, b: Totals, limits: Limits) -> Bool {
  claim result == is_much_larger(a, b, limits)

  exceeds(a.households - b.households, a.households, limits.size_gap)
}

fn exceeds_poverty_gap(a: Totals, b: Totals, limits: Limits) -> Bool {
  claim result == is_much_poorer(a, b, limits)

  (size_a, size_b) = (i128(a.households), i128(b.households))
  gap = a.poor_households * size_b - b.poor_households * size_a
  exceeds(gap, size_a * size_b, limits.poverty_gap)
}

fn exceeds_phone_gap(a: Totals, b: Totals, limits: Limits) -> Bool {
  claim result == has_many_more_phones(a, b, limits)

  (size_a, size_b) = (i128(a.households), i128(b.households))
  gap = a.phone_households * size_b - b.phone_households * size_a
  exceeds(gap, size_a * size_b, limits.phone_gap)
}

fn exceeds(gap: i128, whole: i128, limit: Percent) -> Bool { gap * 10_000 > limit.units * whole }
