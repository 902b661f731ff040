// Runs each county's draw once the seed is revealed, and publishes it.
import cores
import error
import json { Json }
import tasks
import server/http { Anyone, Request }
import server/jobs
import server/saved_state { Tx }
import server/verbs { Verbs }
import ./balance { Totals }
import ./draw { Draw, NoDraw, Placement, Try }
import ./envelope { VillageKey }
import ./finished { Finished }
import ./methods { Method, shows_tier_and_tries }
import ./plan { Plan }
import ./state { State, database }

pub fn add_routes(edit router: http.Router<Text>) {
  router.read("GET /lotteries/:id/counties/:county/draw", show)

  // The largest county's eight tries take six to eight minutes. A stopped draw starts over, so
  // these leave room for a machine that's ten times slower.
  options = jobs.Options {
    give_up: :not_ever,
    max_concurrent: 2,
    try_timeout: 160m,
    limits: tasks.Limits { cpu: :total(80m) },
  }

  router.background(() => PendingDraws {}.run(database, :exact, run_draw, save, options))
}

data PendingDraw { id: Text, county: Text }
PendingDraw is Json { is_saved = true }

data PendingDraws {}

PendingDraws is jobs.Queue {
  name = "draws"
  Value = PendingDraw
}

// Call this in the change that reveals the seed. From then on each outcome is settled, so a job
// that's run again after a crash can only find the same one.
pub fn queue_draws(edit tx: Tx, id: Str, plan: Plan) {
  for county in plan.counties {
    PendingDraws {}.add(edit tx, id, PendingDraw { id, county: county.code })
  }
}

fn run_draw(job: jobs.Job<PendingDraw>) -> Finished {
  inputs = database.state().draw_inputs(job.value.id, job.value.county)
    else panic("draws are queued at the reveal, for the plan's counties")

  cores.compute(() => Finished(inputs)) else fail error.unavailable("the draw was interrupted")
}

fn save(edit state: State, edit _tx: Tx, pending: PendingDraw, finished: Finished) {
  state.publish(pending.id, pending.county, finished)
}

pub type OutcomeView = pending | drawn(DrawView) | no_draw(NoDrawView)
OutcomeView is Json { tag = :member("status") }

data NoDrawView { reason: NoDraw, tries: List<Try>? }

// `tier` and `tries` are none if the lottery's method doesn't show them.
pub data DrawView {
  tier: Size?,
  tries: List<Try>?,
  schedules_kept: Int,
  chosen_schedule: Int,
  waves: List<WaveView>,
  villages: List<PlacementView>,
}

data WaveView {
  wave: Int,
  villages: Int,
  households: Int,
  poor_households: Int,
  phone_households: Int,
}

pub type Chance = Decimal(6)

pub data PlacementView {
  code: Text,
  group: Text,
  wave: Int,
  times_first: Int,
  chance_first: Chance,
}

fn show(_: Anyone, request: Request, id: Str, county: Str) -> OutcomeView {
  database.read(request, state => outcome_in(state, id, county))
}

pub fn outcome_in(state: State, id: Str, county: Str) -> OutcomeView {
  claim succeeds
    == (state.lotteries.row(id) is some(lottery)
      and lottery.plan.counties.any(it => it.code == county))
  claim if succeeds and state.lotteries.row(id)?.method is some(method) {
    match state.outcomes.row((id, county)) {
      none => result is :pending
      some(report) => match report.outcome {
        :no_draw(reason) => {
          tries = if method == 3 { some(report.tries) } else { none }
          result is :no_draw(shown) and shown == NoDrawView { reason, tries }
        }
        :drawn(draw) => result is :drawn(shown) and shown == view_of(draw, report.tries, method)
      }
    }
  }

  method = error.found(state.lottery_with_county(id, county)).method
  report = state.outcomes.get((id, county)) else return :pending
  match report.outcome {
    :no_draw(reason) => {
      tries = if shows_tier_and_tries(method) { some(report.tries) } else { none }
      :no_draw(NoDrawView { reason, tries })
    }
    :drawn(draw) => :drawn(view_of(draw, report.tries, method))
  }
}

// It's `times / kept` to the nearest millionth, and a tie is rounded up.
spec fn is_chance_of(chance: Chance, times: Int, kept: Int) -> Bool {
  -kept < 2 * (chance.units * kept - times * 1_000_000) <= kept
}

// The public counts waves from 1.
fn view_of(draw: Draw, tries: List<Try>, method: Method) -> DrawView {
  claim if method == 3 { result.tries == tries } else { result.tries is none }
  claim if method == 3 { result.tier == draw.tier } else { result.tier is none }
  claim result.schedules_kept == draw.kept and result.chosen_schedule == draw.chosen
  claim result.waves.size == draw.waves.size and every i, shown in result.waves {
    stored = draw.waves[i]
    shown.wave == i + 1
      and shown.villages == stored.villages
      and shown.households == stored.households
      and shown.poor_households == stored.poor_households
      and shown.phone_households == stored.phone_households
  }

  claim result.villages.size == draw.placements.size
  claim every i, shown in result.villages {
    stored = draw.placements[i]
    shown.code == stored.code
      and shown.group == stored.group
      and shown.wave == stored.wave + 1
      and shown.times_first == stored.times_first
      and is_chance_of(shown.chance_first, stored.times_first, draw.kept)
  }

  waves = List.filled_by(draw.waves.size, wave => {
    Totals { villages, households, poor_households, phone_households } = draw.waves[wave]
    WaveView { wave: wave + 1, villages, households, poor_households, phone_households }
  })

  DrawView {
    tier: if shows_tier_and_tries(method) { draw.tier } else { none },
    tries: if shows_tier_and_tries(method) { tries } else { none },
    schedules_kept: draw.kept,
    chosen_schedule: draw.chosen,
    waves,
    villages: draw.placements.map(placement => placement_view(placement, draw.kept)),
  }
}

fn placement_view(placement: Placement, kept: Size) -> PlacementView {
  PlacementView {
    code: placement.code,
    group: placement.group,
    wave: placement.wave + 1,
    times_first: placement.times_first,
    chance_first: Chance.from_ratio(placement.times_first, kept, :half_up)
      else panic("a draw has kept a schedule"),
  }
}

// Returns what its county's draw shows of a stored village, or none if there's no draw.
pub fn placement_in(state: State, key: VillageKey) -> PlacementView? {
  claim if outcome_in(state, key.0, key.1) returns published {
    match published {
      :drawn(shown) => result is some(found) and found.code == key.2 and shown.villages.has(found)
      :pending | :no_draw(_) => result is none
    }
  }

  (id, county, code) = key
  try state.outcomes.read((id, county), report => {
    :drawn(draw) = report.outcome else return none
    some(placement_view(draw.placement_of(code), draw.kept))
  })
}
