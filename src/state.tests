// These tests break each rule in `State.rules` on purpose. The routes never do, so nothing else
// would notice if a rule were weakened or removed.
import ./samples { no_limits, sample_plan, village_at }
import ./balance
import ./draw { Draw, NoDraw, Placement }
import ./envelope { Contents }
import ./plan { Fallback }

fn is_allowed(
  before: State,
  make_edit: fn(edit State),
  by: Str = "ann",
  at: Moment = Moment.epoch(),
  role: Int = coordinator_role,
) -> Bool {
  var after = copy before, tx = saved_state.fake_tx(by, at, role)
  make_edit(edit after)
  saved_state.run_rules(before, after, edit tx)
  tx.broken_rule is none
}

fn announced() -> State {
  var state = State {}
  state.lotteries.insert("lake", Lottery {
    plan: sample_plan(),
    seed: Seed(seed.hash_of("heads"), "tails"),
    method: 3,
  })

  state
}

fn State.edit_lottery(edit self, change: fn(edit Lottery)) {
  expect @lotteries.update("lake", change)
}

test "a plan is never changed or removed" {
  expect is_allowed(State {}, state => state = announced())
  expect not is_allowed(announced(), state => state.lotteries.remove("lake"))
  expect not is_allowed(announced(), state => {
    state.edit_lottery(lottery => lottery.plan.limits.size_gap = 21)
  })
}

test "`min_kept` and the fallbacks are filled in at announcement, and never change" {
  with_fallback = Plan { ..sample_plan(), fallbacks: [Fallback { extra_places: 1 }] }
  for plan in [
    with_fallback,
    Plan { ..sample_plan(), fallbacks: none },
    Plan { ..sample_plan(), min_kept: none },
  ] {
    is_filled_in = each(true, false)
    var new = announced()
    new.edit_lottery(lottery => lottery.plan = if is_filled_in { plan.filled_in() } else { plan })
    expect is_allowed(State {}, state => state = copy new) == is_filled_in
  }

  for plan in [with_fallback.filled_in(), Plan { ..sample_plan(), min_kept: 2 }] {
    expect not is_allowed(announced(), state => state.edit_lottery(lottery => lottery.plan = plan))
  }
}

// A lottery as an earlier build stored it.
fn inherited() -> State {
  var state = announced()
  state.edit_lottery(lottery => {
    lottery.method = 1
    lottery.plan = Plan { ..lottery.plan, audit_seconds: none, min_kept: none, fallbacks: none }
  })

  state
}

test "a new lottery has method 3, and no lottery's method changes" {
  older = each(1, 2)
  expect not is_allowed(State {}, state => {
    state = announced()
    state.edit_lottery(lottery => lottery.method = older)
  })

  expect not is_allowed(announced(), state => state.edit_lottery(it => it.method = older))
  expect not is_allowed(inherited(), state => state.edit_lottery(it => it.method = older + 1))
}

test "a lottery is drawn by its own method" {
  expect closed(announced()).draw_inputs("lake", "siaya")?.method == 3
  expect closed(inherited()).draw_inputs("lake", "siaya")?.method == 1
}

test "a lottery can't be announced with an empty secret, but one that has it can close" {
  var stored = announced()
  stored.edit_lottery(lottery => lottery.seed = Seed(seed.hash_of(""), "tails"))
  expect not is_allowed(State {}, state => state = copy stored)

  stored.edit_lottery(lottery => lottery.plan.audit_seconds = none)
  expect is_allowed(
    stored,
    state => state.edit_lottery(lottery => { expect lottery.seed.reveal_with("") }),
    at: sample_plan().deadline,
  )
}

fn State.close(edit self) {
  @edit_lottery(lottery => { expect lottery.seed.reveal_with("heads") })
}

fn closed(take state: State) -> State {
  state.close()
  state
}

test "a seed is never replaced or hidden again" {
  (ready, later) = (locked(announced()), sample_plan().deadline + 5s)
  expect is_allowed(ready, state => state.close(), at: later)
  expect not is_allowed(closed(copy ready), state => state = copy ready, at: later)

  other = each(Seed(seed.hash_of("heads"), "edge"), Seed(seed.hash_of("edge"), "tails"))
  expect not is_allowed(announced(), state => state.edit_lottery(lottery => lottery.seed = other))
}

test "a seed is hidden when it's announced, and until the deadline" {
  deadline = sample_plan().deadline
  expect not is_allowed(announced(), state => state.close(), at: deadline - 1ms)
  expect not is_allowed(inherited(), state => state.close(), at: deadline - 1ms)
  expect is_allowed(inherited(), state => state.close(), at: deadline)
  expect not is_allowed(State {}, state => state = closed(announced()), at: deadline)
}

fn State.lock(edit self, late_by: Duration = 0s) {
  @edit_lottery(lottery => lottery.lock(sample_plan().deadline + late_by))
}

fn locked(take state: State) -> State {
  state.lock()
  state
}

test "a lottery is locked from its deadline, for good, and that needs no coordinator" {
  deadline = sample_plan().deadline
  expect is_allowed(announced(), state => state.lock(), at: deadline, role: 0)
  expect not is_allowed(announced(), state => state.lock(), at: deadline - 1ms)
  expect not is_allowed(locked(announced()), state => state = announced(), at: deadline)
  expect not is_allowed(
    inherited(),
    state => state = closed(locked(inherited())),
    at: deadline,
    role: 0,
  )
}

test "a new lottery has a wait, and an old one is never given one" {
  expect not is_allowed(State {}, state => {
    state = announced()
    state.edit_lottery(lottery => lottery.plan.audit_seconds = none)
  })

  deadline = sample_plan().deadline
  expect is_allowed(inherited(), state => state.lock(), at: deadline, role: 0)
  expect not is_allowed(inherited(), state => {
    state.lock()
    state.edit_lottery(lottery => lottery.closes_from = deadline)
  }, at: deadline)
}

test "the wait counts from the lock, and its end never changes" {
  deadline = sample_plan().deadline
  expect is_allowed(announced(), state => state.lock(late_by: 3h), at: deadline + 3h)
  expect not is_allowed(announced(), state => state.lock(), at: deadline + 3h)
  expect not is_allowed(locked(announced()), state => state.lock(late_by: 3h), at: deadline + 3h)
  expect not is_allowed(locked(announced()), state => {
    state.edit_lottery(lottery => lottery.closes_from = none)
  })

  expect not is_allowed(announced(), state => {
    state.edit_lottery(lottery => lottery.closes_from = deadline + 5s)
  })
}

test "a new lottery's seed is hidden until it has been locked for the whole wait" {
  deadline = sample_plan().deadline
  expect not is_allowed(announced(), state => state.close(), at: deadline + 1_000h)

  var waiting = announced()
  waiting.lock(late_by: 3h)
  expect not is_allowed(waiting, state => state.close(), at: deadline + 3h + 5s - 1us)
  expect is_allowed(waiting, state => state.close(), at: deadline + 3h + 5s)
}

fn State.appoint(edit self, name: Str) { @officers.put(("lake", "siaya", name), Officer { name }) }

test "only a coordinator announces, appoints and closes" {
  expect is_allowed(announced(), state => state.appoint("ann"))
  expect not is_allowed(announced(), state => state.appoint("ann"), role: 0)
  expect not is_allowed(State {}, state => state = announced(), role: 0)
  expect not is_allowed(inherited(), state => state.close(), at: sample_plan().deadline, role: 0)
  expect not is_allowed(
    locked(announced()),
    state => state.close(),
    at: sample_plan().deadline + 5s,
    role: 0,
  )
}

fn State.submit(
  edit self,
  code: Str,
  author: Str = "ann",
  salt: Str = "",
  profile: Profile = village_at(0).profile,
) {
  key: VillageKey = ("lake", "siaya", code)
  @envelopes.put(key, Envelope(key, author, Contents { profile, salt }))
}

fn State.withdraw(edit self, code: Str) { @envelopes.remove(("lake", "siaya", code)) }

// Ann and Bo are officers, and Ann has submitted one village.
fn submitted() -> State {
  var state = announced()
  for name in ["ann", "bo"] { state.appoint(name) }
  state.submit("v0")
  state
}

type Step = add | correct | withdraw

fn State.take_step(edit self, step: Step) {
  match step {
    :add => @submit("v1")
    :correct => @submit("v0", salt: "new")
    :withdraw => @withdraw("v0")
  }
}

test "profiles are fixed at the deadline, and after the lock or the reveal whatever the clock says" {
  (step, deadline) = (each(Step.all), sample_plan().deadline)
  expect is_allowed(submitted(), state => state.take_step(step), at: deadline - 1ms)
  expect not is_allowed(submitted(), state => state.take_step(step), at: deadline)
  expect not is_allowed(locked(submitted()), state => state.take_step(step), at: deadline - 1ms)
  expect not is_allowed(closed(submitted()), state => state.take_step(step), at: deadline - 1ms)
}

test "officers submit as themselves, and not over a colleague" {
  expect is_allowed(submitted(), state => state.submit("v1", "bo"), by: "bo")
  expect not is_allowed(submitted(), state => state.submit("v1", "cy"), by: "cy")
  expect not is_allowed(submitted(), state => state.submit("v1", "ann"), by: "bo")
  expect not is_allowed(submitted(), state => state.submit("v0", "bo"), by: "bo")
  expect not is_allowed(submitted(), state => state.withdraw("v0"), by: "bo")
}

test "a seal fits only its own profile, salt and place" {
  key: VillageKey = ("lake", "siaya", "v1")
  profile = village_at(0).profile
  honest = Envelope(key, "ann", Contents { profile, salt: "salt" })
  expect is_allowed(submitted(), state => state.envelopes.put(key, honest))

  other_profiles = [
    Profile { ..profile, name: "Elsewhere" },
    Profile { ..profile, latitude: 0.000001 },
    Profile { ..profile, longitude: 34.000001 },
    Profile { ..profile, households: 101 },
    Profile { ..profile, poor_households: 1 },
    Profile { ..profile, phone_households: 1 },
  ]

  other_keys: List<VillageKey> = [
    ("coast", "siaya", "v1"),
    ("lake", "busia", "v1"),
    ("lake", "siaya", "v2"),
  ]
  var others =
    other_profiles.map(it => Envelope(key, "ann", Contents { profile: it, salt: "salt" }))
  others += other_keys.map(it => Envelope(it, "ann", Contents { profile, salt: "salt" }))
  others.push(Envelope(key, "ann", Contents { profile, salt: "pepper" }))
  for other in others {
    forged = Envelope { ..honest, seal: other.seal }
    expect not is_allowed(submitted(), state => state.envelopes.put(key, forged))
  }
}

test "a village is in one of its plan's counties" {
  county = each("busia", "kitui")
  var before = announced()
  before.officers.put(("lake", county, "ann"), Officer { name: "ann" })
  key: VillageKey = ("lake", county, "v0")
  sealed = Envelope(key, "ann", Contents { profile: village_at(0).profile, salt: "" })
  expect is_allowed(before, state => state.envelopes.put(key, sealed)) == (county == "busia")
}

test "a county has at most 5,000 villages" {
  expect is_allowed(submitted(), state => for i in 1..5_000 { state.submit("v{i}") })
  expect not is_allowed(submitted(), state => for i in 1..5_001 { state.submit("v{i}") })
}

fn with_villages(villages: [Village]) -> State {
  var state = announced()
  for village in villages { state.submit(village.code, profile: village.profile) }
  state
}

// A draw with these waves, and their true totals.
fn draw_of(villages: [Village], schedule: [Size]) -> Draw {
  placements = List.filled_by(villages.size, i => {
    Placement { code: villages[i].code, group: villages[i].code, wave: schedule[i], times_first: 1 }
  })

  Draw { kept: 1, chosen: 0, waves: balance.add_up(villages, schedule, 2), placements }
}

fn may_save(before: State, outcome: Outcome, county: Str = "siaya") -> Bool {
  is_allowed(before, state => state.outcomes.put(("lake", county), Report { outcome, tries: [] }))
}

fn may_issue(villages: [Village], schedule: [Size]) -> Bool {
  may_save(closed(with_villages(villages)), :drawn(draw_of(villages, schedule)))
}

test "a draw follows the reveal, and has each of its county's villages once" {
  (a, b, stranger) = (village_at(0), village_at(50), village_at(70))
  (ready, draw) = (closed(with_villages([a, b])), draw_of([a, b], [0, 1]))
  expect may_save(ready, :drawn(draw))
  expect not may_save(with_villages([a, b]), :drawn(draw))
  expect not may_save(ready, :drawn(draw), each("busia", "kitui"))
  expect not may_save(ready, :drawn(draw_of([], [])))
  expect not may_save(ready, :drawn(draw_of([a, stranger], [0, 1])))
  expect not may_save(ready, :drawn(draw_of([a, a], [0, 1])))
  expect not may_save(ready, :drawn(draw_of([a, a, b, b], [0, 0, 1, 1])))
}

test "a saved draw keeps to the capacities and the limits, and keeps neighbors together" {
  expect may_issue([village_at(0, 200), village_at(20), village_at(40)], [0, 1, 1])
  expect not may_issue(
    [village_at(0, 300), village_at(20), village_at(40), village_at(60)],
    [0, 1, 1, 1],
  )

  expect may_issue([village_at(0), village_at(10, 80, poor: 8, phones: 8)], [0, 1])
  unfit =
    each(village_at(10, 79), village_at(10, poor: 11), village_at(10, phones: 11), village_at(9))
  expect not may_issue([village_at(0), unfit], [0, 1])
}

test "a saved draw has true totals, and only the plan's waves" {
  pair = [village_at(0), village_at(50)]
  var draw = draw_of(pair, [0, 1])
  if each(true, false) { draw.waves[0].poor_households = 1 } else { draw.placements[1].wave = 2 }
  expect not may_save(closed(with_villages(pair)), :drawn(draw))
}

test "a saved draw is held to the terms of the tier that it shows" {
  fallbacks = [
    Fallback { nearby_meters: 0 },
    Fallback { extra_places: 1 },
    Fallback { limits: no_limits },
  ]
  cases: List<(List<Village>, List<Size>)> = [
    ([village_at(0), village_at(1)], [0, 1]),
    ([village_at(0, 300), village_at(20), village_at(40), village_at(60)], [0, 1, 1, 1]),
    ([village_at(0), village_at(50, 10)], [0, 1]),
  ]

  tier = each(0..=4)
  for i, (villages, schedule) in cases {
    var ready = closed(with_villages(villages))
    ready.edit_lottery(lottery => lottery.plan = Plan { ..lottery.plan, fallbacks })
    expect may_save(ready, :drawn(Draw { ..draw_of(villages, schedule), tier })) == (tier == i + 1)
  }
}

test "a saved draw kept at least `min_kept` schedules" {
  pair = [village_at(0), village_at(50)]
  var ready = closed(with_villages(pair))
  ready.edit_lottery(lottery => lottery.plan.min_kept = 2)
  kept = each(1, 2)
  expect may_save(ready, :drawn(Draw { ..draw_of(pair, [0, 1]), kept })) == (kept == 2)
  expect may_save(ready, :no_draw(:too_few_kept))
}

test "a saved reason for no draw fits the number of villages, and follows the reveal" {
  (count, fitting) = each(
    (1, NoDraw.too_few_villages),
    (2, NoDraw.no_schedule_kept),
    (4, NoDraw.no_schedule_kept),
    (5, NoDraw.too_many_villages),
  )
  state = with_villages(List.filled_by(count, step => village_at(step)))
  expect NoDraw.all.filter(reason => may_save(closed(copy state), :no_draw(reason))) == [fitting]
  expect not may_save(state, :no_draw(fitting))
}

test "an outcome is final, even if it's that there's no draw" {
  pair = [village_at(0), village_at(50)]
  var done = closed(with_villages(pair))
  second = Outcome.drawn(draw_of(pair, [1, 0]))
  expect may_save(done, second)

  first = each(Outcome.drawn(draw_of(pair, [0, 1])), Outcome.no_draw(:no_schedule_kept))
  done.outcomes.put(("lake", "siaya"), Report { outcome: first, tries: [] })
  expect not may_save(done, second)
  expect not is_allowed(done, state => state.outcomes.remove(("lake", "siaya")))
}
