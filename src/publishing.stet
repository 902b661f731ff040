// Ties a stored outcome to the stored plan, profiles and seed, so that what's proved of
// `draw_county` is true of what's published.
part of state

// These are the lottery's plan and revealed seed, one of its counties, and each of that county's
// stored profiles once, in the order of their codes.
spec fn State.has_inputs(self, id: Text, county: Text, inputs: Inputs) -> Bool {
  opaque
  lottery = @lotteries.row(id) else return false
  villages = inputs.villages
  inputs.plan == lottery.plan
    and lottery.plan.counties.has(inputs.county)
    and inputs.county.code == county
    and lottery.seed.revealed()?.seed == inputs.seed
    and every i in 1..villages.size { villages[i - 1].code < villages[i].code }
    and villages.all_distinct(village => village.code)
    and every village in villages {
      @envelopes.row((id, county, village.code)) is some(stored)
        and stored.inside()?.profile == village.profile
    }
    and every code: Text {
      if @envelopes.row((id, county, code)) is not none {
        any village in villages { village.code == code }
      }
    }
}

// Returns what a county's draw is made from, once the seed is revealed.
pub fn State.draw_inputs(self, id: Str, county_code: Str) -> Inputs? {
  claim if result is some(inputs) { @has_inputs(id, county_code, inputs) }

  lottery = try @lotteries.get(id)
  county = try lottery.plan.county(county_code)
  revealed = try lottery.seed.revealed()
  villages = @envelopes.keys_in(:under((id, county_code))).map(key => {
    contents = access.open_in_public(self, key) else panic("the reveal opens every envelope")
    Village { code: key.2, profile: contents.profile }
  })

  Inputs { plan: lottery.plan, county, villages, seed: revealed.seed }
}

// Saves a county's outcome. The draw ran outside this change, since it can take a minute.
pub fn State.publish(edit self, id: Str, county: Str, finished: Finished) {
  claim (old self).has_inputs(id, county, finished.inputs)
  claim @outcomes.row((id, county)) == finished.inputs.draw_county()
  claim @outcomes.differs_only_at(old @outcomes, (id, county))

  if @draw_inputs(id, county) != finished.inputs {
    panic("nothing that a draw reads changes after the reveal")
  }

  @outcomes.insert((id, county), finished.outcome)
}

// An outcome can't be taken back, so it's also checked as it's saved, whatever made it.
fn State.may_publish(self, id: Str, county: Str, outcome: Outcome) -> Bool {
  @draw_inputs(id, county) is some(inputs) and inputs.allow(outcome)
}
