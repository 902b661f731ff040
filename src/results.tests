// Tests of the draws that closing starts, and of how they're published.
import server/scenarios { anonymous, day, move_clock, power_loss, start, wait }
import ./draw { Inputs }
import ./plan { Fallback }
import ./samples { example_plan, sample_plan, village_at }
import ./scenes {
  Opened, announce, await_outcome, close, filled_lottery, log_in_coordinator, new_officer,
  siaya_villages, submit, wait_for_auditors, with_server,
}
import ./seed { hash_of }

with scenarios

test "closing publishes each county's waves and chances, or why it has no draw" {
  with_server(() => {
    Opened { coordinator, lottery, siaya, .. } = filled_lottery()
    wait(day)
    expect anonymous().get("{siaya}/draw").body == `{"status":"pending"}`
    expect anonymous().get("{lottery}/counties/kitui/draw").status() == 404
    wait_for_auditors(lottery)
    expect close(coordinator, lottery).status() == 200

    drawn = await_outcome(siaya)
    waves = List.filled_by(4, i => drawn.int_at("villages.{i}.wave"))
    expect waves == [1, 1, 2, 2] or waves == [2, 2, 1, 1]
    expect drawn.text_at("villages.1.group") == "v0"
    expect drawn.int_at("waves.{waves[2] - 1}.poor_households") == 105
    expect drawn.int_at("villages.0.times_first") + drawn.int_at("villages.2.times_first")
      == drawn.int_at("schedules_kept")
    expect await_outcome("{lottery}/counties/busia").body
      == `{"status":"no_draw","reason":"too_few_villages","tries":[]}`
  })
}

test "each county shows its own tier and tries, with every count" {
  with_server(() => {
    coordinator = log_in_coordinator()
    fallbacks = [Fallback { nearby_meters: 500 }, Fallback { nearby_meters: 0 }]
    lottery = announce(coordinator, plan: Plan { ..example_plan(), min_kept: none, fallbacks })
    (siaya, busia) = ("{lottery}/counties/siaya", "{lottery}/counties/busia")
    (ann, bo) = (new_officer(coordinator, siaya, "ann"), new_officer(coordinator, busia, "bo"))
    for step in [0, 4, 12, 16] { expect submit(ann, siaya, village_at(step)).status() == 201 }
    for step in [100, 200] { expect submit(bo, busia, village_at(step)).status() == 201 }
    wait(day)
    wait_for_auditors(lottery)
    expect close(coordinator, lottery).status() == 200

    (late, early) = (await_outcome(siaya), await_outcome(busia))
    expect (early.int_at("tier"), early.int_at("tries.size")) == (0, 1)
    expect (late.int_at("tier"), late.int_at("tries.size")) == (1, 3)
    expect late.json_at("tries.1")
      == `{"tier":0,"order":"shuffled","largest_group":4,"kept":0,"discarded":`
        + `{"no_room":20,"empty_wave":0,"size_gap":0,"poverty_gap":0,"phone_gap":0}}`

    power_loss()
    start([])
    expect anonymous().get("{siaya}/draw").body == late.body
  })
}

test "a closed lottery outlasts a power failure and a clock that's set back" {
  with_server(() => {
    Opened { coordinator, ann, lottery, siaya } = filled_lottery()
    wait(day)
    wait_for_auditors(lottery)
    expect close(coordinator, lottery).status() == 200
    drawn = await_outcome(siaya)

    power_loss()
    move_clock(-12h)
    start([])
    expect submit(ann, siaya, village_at(90)).text_at("error") == "not_open"
    expect close(coordinator, lottery).text_at("error") == "already_closed"
    expect anonymous().get("{siaya}/draw").body == drawn.body
  })
}

test "whatever fails during closing, the draw is the one that the announced seed gives" {
  set_time_limit(5m)
  with_server(() => {
    Opened { coordinator, lottery, siaya, .. } = filled_lottery()
    commitment = anonymous().get(lottery).text_at("service_commitment")
    wait(day)
    wait_for_auditors(lottery)
    (closing, glimpse) = simulate(() => {
      reply = close(coordinator, lottery)
      wait(2s)
      (reply, anonymous().get("{siaya}/draw"))
    })

    retry = close(coordinator, lottery)
    if closing.end is :status(200) { expect retry.text_at("error") == "already_closed" }
    drawn = await_outcome(siaya)
    if glimpse.end is :status(200) and glimpse.text_at("status") != "pending" {
      expect glimpse.body == drawn.body
    }

    closed = anonymous().get(lottery)
    expect hash_of(closed.text_at("revealed.service_secret")) == commitment
    (plan, seed_text) = (sample_plan(), closed.text_at("revealed.seed"))
    inputs = Inputs {
      plan,
      method: 3,
      county: plan.counties[0],
      villages: siaya_villages(),
      seed: seed_text,
    }

    expect inputs.draw_county().outcome is :drawn(expected)
      and expected.chosen == drawn.int_at("chosen_schedule")
  })
}
