// These tests break each rule in `State.rules` on purpose. The routes never do, so nothing else
// would notice if a rule were weakened or removed.
import ./samples { sample_plan, village_at }
import ./draw { Draw, Placement }
import ./envelope { Contents }

fn is_allowed(
  before: State,
  make_edit: fn(edit State),
  by: Str = "ann",
  at: Moment = Moment.epoch(),
  role: Int = coordinator_role,
) -> Bool {
  var after = copy before, tx = saved_state.fake_tx(by, at, role)
  make_edit(edit after)
  saved_state.run_rules(before, after, edit tx)
  tx.broken_rule is none
}

fn announced() -> State {
  var state = State {}
  state.lotteries.insert("lake", Lottery {
    plan: sample_plan(),
    seed: Seed(seed.hash_of("heads"), "tails"),
  })

  state
}

fn State.edit_lottery(edit self, change: fn(edit Lottery)) {
  expect @lotteries.update("lake", change)
}

test "a plan is never changed or removed" {
  expect is_allowed(State {}, state => state = announced())
  expect not is_allowed(announced(), state => state.lotteries.remove("lake"))
  expect not is_allowed(announced(), state => {
    state.edit_lottery(lottery => lottery.plan.limits.size_gap = 21)
  })
}

fn State.close(edit self) {
  @edit_lottery(lottery => { expect lottery.seed.reveal_with("heads") })
}

fn closed(take state: State) -> State {
  state.close()
  state
}

test "a seed is never replaced or hidden again" {
  deadline = sample_plan().deadline
  expect is_allowed(announced(), state => state.close(), at: deadline)
  expect not is_allowed(closed(announced()), state => state = announced(), at: deadline)

  other = each(Seed(seed.hash_of("heads"), "edge"), Seed(seed.hash_of("edge"), "tails"))
  expect not is_allowed(announced(), state => state.edit_lottery(lottery => lottery.seed = other))
}

fn State.appoint(edit self, name: Str) { @officers.put(("lake", "siaya", name), Officer { name }) }

test "only a coordinator announces, appoints and closes" {
  expect is_allowed(announced(), state => state.appoint("ann"))
  expect not is_allowed(announced(), state => state.appoint("ann"), role: 0)
  expect not is_allowed(State {}, state => state = announced(), role: 0)
  expect not is_allowed(announced(), state => state.close(), at: sample_plan().deadline, role: 0)
}

fn State.submit(edit self, code: Str, author: Str = "ann", salt: Str = "") {
  key: VillageKey = ("lake", "siaya", code)
  @envelopes.put(key, Envelope(key, author, Contents { profile: village_at(0).profile, salt }))
}

fn State.withdraw(edit self, code: Str) { @envelopes.remove(("lake", "siaya", code)) }

// Ann and Bo are officers, and Ann has submitted one village.
fn submitted() -> State {
  var state = announced()
  for name in ["ann", "bo"] { state.appoint(name) }
  state.submit("v0")
  state
}

type Step = add | correct | withdraw

fn State.take_step(edit self, step: Step) {
  match step {
    :add => @submit("v1")
    :correct => @submit("v0", salt: "new")
    :withdraw => @withdraw("v0")
  }
}

test "profiles are fixed at the deadline, and after the reveal whatever the clock says" {
  (step, deadline) = (each(Step.all), sample_plan().deadline)
  expect is_allowed(submitted(), state => state.take_step(step), at: deadline - 1ms)
  expect not is_allowed(submitted(), state => state.take_step(step), at: deadline)
  expect not is_allowed(closed(submitted()), state => state.take_step(step), at: deadline - 1ms)
}

test "officers submit as themselves, and not over a colleague" {
  expect is_allowed(submitted(), state => state.submit("v1", "bo"), by: "bo")
  expect not is_allowed(submitted(), state => state.submit("v1", "cy"), by: "cy")
  expect not is_allowed(submitted(), state => state.submit("v1", "ann"), by: "bo")
  expect not is_allowed(submitted(), state => state.submit("v0", "bo"), by: "bo")
  expect not is_allowed(submitted(), state => state.withdraw("v0"), by: "bo")
}

test "a county has at most 5,000 villages" {
  expect is_allowed(submitted(), state => for i in 1..5_000 { state.submit("v{i}") })
  expect not is_allowed(submitted(), state => for i in 1..5_001 { state.submit("v{i}") })
}

fn State.put_draw(edit self, codes: [Str], wave: Size = 0) {
  placements = codes.map(code => Placement { code, group: code, wave, times_first: 1 })
  @outcomes.put(("lake", "siaya"), :drawn(Draw { kept: 1, chosen: 0, waves: [], placements }))
}

test "a draw follows the reveal, and has each of its county's villages once" {
  ready = closed(submitted())
  expect is_allowed(ready, state => state.put_draw(["v0"]))
  expect not is_allowed(submitted(), state => state.put_draw(["v0"]))
  expect not is_allowed(ready, state => state.put_draw([]))
  expect not is_allowed(ready, state => state.put_draw(["v1"]))
  expect not is_allowed(ready, state => state.put_draw(["v0", "v0"]))
}

test "an outcome is final, even if it's that there's no draw" {
  var done = closed(submitted())
  done.put_draw(["v0"])
  if each(true, false) {
    done.outcomes.put(("lake", "siaya"), :no_draw(:no_schedule_kept))
  }

  expect not is_allowed(done, state => state.put_draw(["v0"], wave: 1))
  expect not is_allowed(done, state => state.outcomes.remove(("lake", "siaya")))
}
