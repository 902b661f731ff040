// Tests of the lock at the deadline, the wait for auditors and the revealing of the seed.
import json
import tasks
import server/scenarios {
  TestClient, anonymous, becomes_true, day, kill, move_clock, power_loss, set_disk_fault, start,
  wait,
}
import ./plan { Plan }
import ./samples { plan_due, sample_plan, village_at }
import ./scenes {
  Opened, announce, await_lock, await_outcome, close, closes_from, filled_lottery,
  log_in_coordinator, open_lottery, sign_up, submit, wait_for_auditors, wait_until,
  with_old_lottery, with_server,
}
import ./seed { hash_of }

with scenarios

test "the seed is revealed once, after the wait, by a coordinator who has the secret" {
  with_server(() => {
    coordinator = log_in_coordinator()
    lottery = announce(coordinator)
    announced = anonymous().get(lottery)
    expect announced.text_at("stage") == "open"
    expect close(coordinator, lottery).text_at("error") == "too_early"

    wait(day)
    wait_for_auditors(lottery)
    expect close(sign_up("ann"), lottery).status() == 403
    expect close(coordinator, lottery, "tails").text_at("error") == "wrong_secret"
    waiting = coordinator.get(lottery)
    expect waiting.text_at("stage") == "awaiting_secret"
    expect close(coordinator, lottery).text_at("stage") == "closed"
    expect close(coordinator, lottery).text_at("error") == "already_closed"

    closed = anonymous().get(lottery)
    service_secret = closed.text_at("revealed.service_secret")
    expect hash_of(service_secret) == announced.text_at("service_commitment")
    expect closed.text_at("revealed.seed") == hash_of("{service_secret}heads")
    expect not announced.contains(service_secret) and not waiting.contains(service_secret)
  })
}

test "a secret that doesn't fit in a request is refused" {
  with_server(() => {
    Opened { coordinator, lottery, .. } = open_lottery()
    refusal = close(coordinator, lottery, "x".repeat(70_000))
    expect refusal.status() == 413 and refusal.text_at("error") == "too_large"
  })
}

test "a profile at the deadline is either refused or drawn, and after the wait one closing wins" {
  with_server(() => {
    Opened { coordinator, ann, lottery, siaya } = open_lottery()
    for (step, households) in [(0, 100), (50, 95)] {
      expect submit(ann, siaya, village_at(step, households)).status() == 201
    }

    early = each(0ms, 1ms, 1s)
    wait(sample_plan().deadline - Clock.now() + 1ms - early)  // `wait` rounds down to whole ms.
    statuses = simulate(only: [], () => tasks.map_index(3, i => {
      if i == 0 { return submit(ann, siaya, village_at(90, 5)).status() }
      wait_for_auditors(lottery)
      close(coordinator, lottery).status()
    }))

    expect statuses[1..].sorted() == [200, 409]
    expect (statuses[0], await_outcome(siaya).int_at("villages.size")) is (201, 3) | (409, 2)
  })
}

test "at an old lottery's deadline, one closing wins, and a last profile is refused or drawn" {
  with_old_lottery((opened, deadline) => {
    Opened { coordinator, ann, lottery, siaya } = opened
    expect close(coordinator, lottery, "open").text_at("error") == "too_early"

    early = each(0ms, 1ms, 1s)
    wait_until(deadline - early)
    statuses = simulate(only: [], () => tasks.map_index(3, i => {
      if i == 0 {
        return ann.put("{siaya}/villages/e1", json.encode(village_at(400, 101, 30, 70).profile))
          .status()
      }

      wait(early)
      close(coordinator, lottery, "open").status()
    }))

    expect statuses[1..].sorted() == [200, 409]
    drawn = await_outcome(siaya)
    households = drawn.int_at("waves.0.households") + drawn.int_at("waves.1.households")
    expect (statuses[0], households) is (200, 801) | (409, 800)

    closed = anonymous().get(lottery)
    expect closed.int_at("method") == 1
    expect not closed.contains("audit_seconds") and not closed.contains("closes_from")
  })
}

test "the seals that are listed with `awaiting_secret` are final, even if a save is slow" {
  with_server(() => {
    Opened { ann, lottery, siaya, .. } = open_lottery()
    wait(sample_plan().deadline - Clock.now() - 100ms)
    set_disk_fault(:slow(1s))
    bodies = tasks.map_index(2, i => {
      if i == 0 { return submit(ann, siaya, village_at(0)).body }
      while anonymous().get(lottery).text_at("stage") == "open" { wait(50ms) }
      anonymous().get("{siaya}/villages").body
    })

    expect bodies[0].contains("seal")
    expect bodies[1] == anonymous().get("{siaya}/villages").body
  })
}

test "a last profile that's slow to save takes nothing from the wait" {
  with_server(() => {
    Opened { ann, lottery, siaya, .. } = open_lottery()
    wait(sample_plan().deadline - Clock.now() - 100ms)
    set_disk_fault(:slow(2s))
    times = tasks.map_index(2, i => {
      if i == 0 { expect submit(ann, siaya, village_at(0)).status() == 201 }
      var last_without_seal = Clock.now()
      while anonymous().get("{siaya}/villages").int_at("items.size") == 0 {
        last_without_seal = Clock.now()
        wait(50ms)
      }

      last_without_seal
    })

    await_lock(lottery)
    expect closes_from(lottery) >= times[1] + 5s
  })
}

test "a clock that's set back doesn't reopen a lottery that awaits its secret" {
  with_server(() => {
    Opened { ann, lottery, siaya, .. } = filled_lottery()
    wait(day)
    expect anonymous().get(lottery).text_at("stage") == "awaiting_secret"

    power_loss()
    move_clock(-12h)
    start([])
    expect anonymous().get(lottery).text_at("stage") == "awaiting_secret"
    expect submit(ann, siaya, village_at(90)).text_at("error") == "not_open"
    expect ann.delete("{siaya}/villages/v0").text_at("error") == "not_open"
  })
}

test "a lottery is locked even if the server was down at its deadline" {
  with_server(() => {
    lottery = announce(log_in_coordinator())
    kill()
    wait(day)
    start([])
    expect becomes_true(1s, () => anonymous().get(lottery).text_at("stage") == "awaiting_secret")
  })
}

fn noon() -> Moment { sample_plan().deadline - 21h }

fn announce_an_hours_wait(coordinator: TestClient) -> Text {
  announce(coordinator, plan: Plan { ..plan_due(noon()), audit_seconds: 3_600 })
}

test "closing is too early until `closes_from`, whatever the secret" {
  with_server(() => {
    coordinator = log_in_coordinator()
    lottery = announce_an_hours_wait(coordinator)
    move_clock(noon() + 1s - Clock.now())
    await_lock(lottery)
    end = closes_from(lottery)
    expect noon() + 1h + 1s <= end <= Clock.now() + 1h

    wait_until(end - 1s)
    for phrase in ["heads", "tails"] {
      early = close(coordinator, lottery, phrase)
      expect early.status() == 409 and early.text_at("error") == "too_early"
    }

    wait_until(end)
    wrong = close(coordinator, lottery, "tails")
    expect wrong.status() == 400 and wrong.text_at("error") == "wrong_secret"
    expect close(coordinator, lottery).text_at("stage") == "closed"
    expect closes_from(lottery) == end
  })
}

test "a lottery that isn't locked can't be closed, however long ago its deadline was" {
  with_server(() => {
    coordinator = log_in_coordinator()
    lottery = announce_an_hours_wait(coordinator)
    wait(100ms)
    move_clock(day)
    expect anonymous().get(lottery).text_at("stage") == "open"
    expect close(coordinator, lottery, each("heads", "tails")).text_at("error") == "too_early"
  })
}

test "whatever fails around the lock, `closes_from` is final once it's shown" {
  set_time_limit(5m)
  with_server(() => {
    coordinator = log_in_coordinator()
    lottery = announce_an_hours_wait(coordinator)
    move_clock(noon() - 1s - Clock.now())
    glimpse = simulate(() => {
      wait(3s)
      expect close(coordinator, lottery).end is not :status(200)
      anonymous().get(lottery)
    })

    power_loss()
    start([])
    await_lock(lottery)
    if glimpse.end is :status(200) and glimpse.text_at("stage") != "open" {
      expect anonymous().get(lottery).body == glimpse.body
    }
  })
}

test "a server that was down at the deadline gives the whole wait, and a restart adds none" {
  with_server(() => {
    coordinator = log_in_coordinator()
    lottery = announce_an_hours_wait(coordinator)
    wait_until(noon() - 1h)
    kill()
    wait_until(noon() + 3h)
    start([])
    await_lock(lottery)
    end = closes_from(lottery)
    expect noon() + 4h <= end <= Clock.now() + 1h  // Starting takes a few ms.

    wait_until(noon() + 3.5h)
    power_loss()
    start([])
    wait_until(noon() + 4h - 1s)
    expect closes_from(lottery) == end
    expect close(coordinator, lottery).text_at("error") == "too_early"
    wait_until(end)
    expect close(coordinator, lottery).status() == 200
  })
}
