// Ties a stored outcome to the stored plan, method, profiles and seed, so that what's proved
// of `draw_county` is true of what's published.
part of state

// These are the lottery's plan, method and revealed seed, and one of its counties with its
// villages.
spec fn State.has_inputs(self, id: Text, county: Text, inputs: Inputs) -> Bool {
  lottery = @lotteries.row(id) else return false
  inputs.plan == lottery.plan
    and inputs.method == lottery.method
    and lottery.plan.counties.has(inputs.county)
    and inputs.county.code == county
    and lottery.seed.revealed()?.seed == inputs.seed
    and @has_villages(id, county, inputs.villages)
}

// These are the county's stored profiles, each once, in the order of their codes.
spec fn State.has_villages(self, id: Text, county: Text, villages: [Village]) -> Bool {
  opaque
  villages.all_distinct(village => village.code)
    and every i in 1..villages.size { villages[i - 1].code < villages[i].code }
    and every village in villages { @has_profile((id, county, village.code), village.profile) }
    and every code: Text {
      if @envelopes.row((id, county, code)) is not none {
        any village in villages { village.code == code }
      }
    }
}

spec fn State.has_profile(self, key: VillageKey, profile: Profile) -> Bool {
  @envelopes.row(key) is some(stored) and stored.inside()?.profile == profile
}

// Returns what a county's draw is made from, once the seed is revealed.
pub fn State.draw_inputs(self, id: Str, county_code: Str) -> Inputs? {
  claim if result is some(inputs) { @has_inputs(id, county_code, inputs) }
  claim if @lotteries.row(id) is some(stored) and stored.seed.is_revealed() {
    (result is not none) == stored.plan.counties.any(it => it.code == county_code)
  }

  lottery = try @lotteries.get(id)
  county = try lottery.plan.county(county_code)
  revealed = try lottery.seed.revealed()
  villages = @opened_villages(id, county_code)
  Inputs { plan: lottery.plan, method: lottery.method, county, villages, seed: revealed.seed }
}

fn State.opened_villages(self, id: Str, county: Str) -> List<Village> {
  claim @has_villages(id, county, result)

  keys = @envelopes.keys_in(:under((id, county)))
  villages = keys.map(key => @opened_village(key))

  // Without these steps, the search for this proof sometimes reaches its limit.
  prove every i, key in keys {
    key == (id, county, villages[i].code) and @has_profile(key, villages[i].profile)
  }

  prove every i in 1..villages.size { villages[i - 1].code < villages[i].code }
  prove every code: Text {
    if @envelopes.row((id, county, code)) is not none { keys.has((id, county, code)) }
  }

  villages
}

fn State.opened_village(self, key: VillageKey) -> Village {
  claim result.code == key.2 and @has_profile(key, result.profile)

  contents = access.open_in_public(self, key) else panic("the reveal opens every envelope")
  Village { code: key.2, profile: contents.profile }
}

// Saves a county's outcome. The draw ran outside this change, since it can take minutes.
pub fn State.publish(edit self, id: Str, county: Str, finished: Finished) {
  claim (old self).has_inputs(id, county, finished.inputs)
  claim @outcomes.row((id, county)) == finished.inputs.draw_county()
  claim @outcomes.differs_only_at(old @outcomes, (id, county))

  if @draw_inputs(id, county) != finished.inputs {
    panic("nothing that a draw reads changes after the reveal")
  }

  @outcomes.insert((id, county), finished.report)
}

// An outcome can't be taken back, so it's also checked as it's saved, whatever made it.
fn State.may_publish(self, id: Str, county: Str, outcome: Outcome) -> Bool {
  @draw_inputs(id, county) is some(inputs) and inputs.allow(outcome)
}
