// Judges a schedule against the capacities and the balance limits. A schedule gives each village's
// wave, counted from 0. Shares are compared by cross-multiplying, so nothing is rounded.
import ./plan { Capacities, Limits, Percent }
import ./village { Profile, Village }

pub data Totals { villages: Size, households: Size, poor_households: Size, phone_households: Size }

// Adds up `amount` over the villages of one wave.
spec fn total(villages: [Village], schedule: [Size], wave: Int, amount: fn(Profile) -> Int) -> Int {
  last = villages.last() else return 0
  earlier = total(villages[..villages.size - 1], schedule, wave, amount)
  if schedule.get(villages.size - 1) == wave { earlier + amount(last.profile) } else { earlier }
}

pub spec fn describes(totals: Totals, villages: [Village], schedule: [Size], wave: Int) -> Bool {
  totals.villages == total(villages, schedule, wave, _ => 1)
    and totals.households == total(villages, schedule, wave, it => it.households)
    and totals.poor_households == total(villages, schedule, wave, it => it.poor_households)
    and totals.phone_households == total(villages, schedule, wave, it => it.phone_households)
}

// Returns each wave's totals.
pub fn add_up(villages: [Village], schedule: [Size], wave_count: Size) -> List<Totals> {
  require schedule.size == villages.size
  claim result.size == wave_count
  claim every wave, totals in result { describes(totals, villages, schedule, wave) }

  empty = Totals { villages: 0, households: 0, poor_households: 0, phone_households: 0 }
  var waves = List.filled(wave_count, empty)
  for i, Village { profile, .. } in villages {
    edit totals = waves[schedule[i]]
    totals.villages += 1
    totals.households += profile.households
    totals.poor_households += profile.poor_households
    totals.phone_households += profile.phone_households
  }

  waves
}

// `part / whole` is at most `limit` percent.
spec fn is_at_most(part: Int, whole: Int, limit: Percent) -> Bool {
  part * 100 * 100 <= limit.units * whole
}

pub spec fn meets_plan(waves: [Totals], capacities: Capacities, limits: Limits) -> Bool {
  waves.size == capacities.size
    and every wave, totals in waves { 1 <= totals.villages <= capacities[wave] }
    and every a in waves {
      every b in waves { is_not_far_above(a, b, limits) }
    }
}

spec fn is_not_far_above(a: Totals, b: Totals, limits: Limits) -> Bool {
  both = a.households * b.households
  more_poor = a.poor_households * b.households - b.poor_households * a.households
  more_phones = a.phone_households * b.households - b.phone_households * a.households
  is_at_most(a.households - b.households, a.households, limits.size_gap)
    and is_at_most(more_poor, both, limits.poverty_gap)
    and is_at_most(more_phones, both, limits.phone_gap)
}

// An empty wave is never acceptable, since it has no shares to compare.
pub fn is_acceptable(waves: [Totals], capacities: Capacities, limits: Limits) -> Bool {
  require waves.size == capacities.size
  claim result == meets_plan(waves, capacities, limits)

  for wave, totals in waves {
    if totals.villages == 0 or totals.villages > capacities[wave] { return false }
  }

  waves.all(a => waves.all(b => are_similar(a, b, limits)))
}

fn are_similar(a: Totals, b: Totals, limits: Limits) -> Bool {
  claim result == (is_not_far_above(a, b, limits) and is_not_far_above(b, a, limits))

  (size_a, size_b) = (i128(a.households), i128(b.households))
  poverty_gap = a.poor_households * size_b - b.poor_households * size_a
  phone_gap = a.phone_households * size_b - b.phone_households * size_a
  is_within(size_a - size_b, max(size_a, size_b), limits.size_gap)
    and is_within(poverty_gap, size_a * size_b, limits.poverty_gap)
    and is_within(phone_gap, size_a * size_b, limits.phone_gap)
}

fn is_within(gap: i128, whole: i128, limit: Percent) -> Bool {
  max(gap, -gap) * 10_000 <= limit.units * whole
}
