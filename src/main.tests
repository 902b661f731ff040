// These tests run the real server on a simulated network, disk and clock.
import json
import tasks
import server/access_test { Customer }
import server/request_search
import server/scenarios {
  Reply, TestClient, anonymous, as_user, becomes_true, day, kill, move_clock, power_loss,
  set_disk_fault, start, wait,
}
import ./draw { Inputs }
import ./samples { example_plan, plan_due, sample_plan, village_at }
import ./scenes {
  Opened, announce, announcement, await_lock, await_outcome, close, closes_from, enter,
  filled_lottery, log_in_coordinator, new_officer, open_lottery, siaya_villages, sign_up, submit,
  wait_for_auditors, wait_until, with_old_lottery, with_server,
}
import ./seed { hash_of }
import ./plan { Fallback, Plan }

with scenarios

test "only a coordinator announces a lottery" {
  with_server(() => {
    expect anonymous().post("/lotteries", announcement()).status() == 401
    expect sign_up("ann").post("/lotteries", announcement()).status() == 403

    announced = log_in_coordinator().post("/lotteries", announcement())
    expect announced.status() == 201
    expect announced.json_at("plan") == json.encode(sample_plan())
  })
}

test "a plan that makes no sense is refused" {
  with_server(() => {
    coordinator = log_in_coordinator()
    mistakes = [
      ("2027-03-02", "2027-02-02"),
      ("busia", "siaya"),
      ("busia", "Busia"),
      ("[2,2]", "[]"),
      ("[2,2]", "[2,0]"),
      ("20.00", "100.01"),
      ("20.00", "-1"),
      (`"schedules":50`, `"schedules":0`),
      ("Lake region", " "),
    ]

    for (right, wrong) in mistakes {
      expect coordinator.post("/lotteries", announcement().replace(right, wrong)).status() == 400
    }
  })
}

test "every lottery is listed in public, and needs a secret of its own" {
  with_server(() => {
    coordinator = log_in_coordinator()
    for phrase in ["heads", "tails"] { _ = announce(coordinator, phrase) }
    expect coordinator.post("/lotteries", announcement("heads")).text_at("error") == "secret_reused"

    first = anonymous().get("/lotteries?limit=1")
    rest = anonymous().get("/lotteries?from={first.text_at("next")}")
    expect rest.int_at("items.size") == 1
    expect rest.text_at("items.0.id") != first.text_at("items.0.id")
  })
}

test "a new lottery shows method 3 at every stage, and nobody can choose another" {
  with_server(() => {
    coordinator = log_in_coordinator()
    for field in [`"plan":`, `"title":`] {
      chosen = announcement().replace(field, "\"method\":1,{field}")
      expect coordinator.post("/lotteries", chosen).status() == 400
    }

    announced = coordinator.post("/lotteries", announcement())
    lottery = "/lotteries/{announced.text_at("id")}"
    expect announced.int_at("method") == 3
    expect anonymous().get("/lotteries").int_at("items.0.method") == 3
    wait(day)
    expect anonymous().get(lottery).int_at("method") == 3
    wait_for_auditors(lottery)
    expect close(coordinator, lottery).int_at("method") == 3
  })
}

test "the wait is a whole number of seconds up to 30 days, and a day if it's left out" {
  with_server(() => {
    coordinator = log_in_coordinator()
    sample_wait = `,"audit_seconds":5`
    usual = coordinator.post("/lotteries", announcement().replace(sample_wait, ""))
    expect usual.int_at("plan.audit_seconds") == 86_400 and usual.int_at("method") == 3
    expect not usual.contains("closes_from")

    for seconds in ["0", "2592001", "1.5", "-1", "null", "1", "2592000"] {
      body = announcement(seconds).replace(sample_wait, ",\"audit_seconds\":{seconds}")
      reply = coordinator.post("/lotteries", body)
      if seconds is "1" | "2592000" {
        expect reply.status() == 201 and reply.json_at("plan.audit_seconds") == seconds
      } else {
        expect reply.status() == 400
      }
    }
  })
}

// Announces a plan of 20 schedules that has no `min_kept` or `fallbacks` but those in `fields`.
// They're JSON, so they can be what no Plan could hold.
fn announce_fields(coordinator: TestClient, fields: Str) -> Reply {
  body = announcement("+{fields}", Plan { ..example_plan(), min_kept: none, fallbacks: none })
  coordinator.post("/lotteries", body.replace(`"title"`, "{fields}\"title\""))
}

test "`min_kept` is a whole number up to the plan's schedules, and 1 if it's left out" {
  with_server(() => {
    coordinator = log_in_coordinator()
    expect announce_fields(coordinator, "").int_at("plan.min_kept") == 1
    expect announce_fields(coordinator, `"min_kept":20,`).int_at("plan.min_kept") == 20
    for wrong in ["0", "21", "-1", "1.5", "null"] {
      expect announce_fields(coordinator, "\"min_kept\":{wrong},").status() == 400
    }
  })
}

fn announce_fallbacks(coordinator: TestClient, fallbacks: Str) -> Reply {
  announce_fields(coordinator, "\"fallbacks\":{fallbacks},")
}

test "a plan shows its fallbacks, each filled in from tier 0" {
  with_server(() => {
    coordinator = log_in_coordinator()
    plain = announce_fields(coordinator, "")
    expect plain.json_at("plan.fallbacks") == "[]" and plain.int_at("method") == 3

    given = `[{"extra_places":1},{"nearby_meters":2000},{"extra_places":5000,"limits":TIGHT}]`
    (own, tight) = (
      `{"size_gap":10.00,"poverty_gap":5.00,"phone_gap":5.00}`,
      `{"size_gap":1.00,"poverty_gap":2.00,"phone_gap":3.00}`,
    )
    id = announce_fallbacks(coordinator, given.replace("TIGHT", tight)).text_at("id")
    shown = anonymous().get("/lotteries/{id}")
    for i, (meters, limits, places) in [(1_000, own, 1), (2_000, own, 0), (1_000, tight, 5_000)] {
      expect shown.int_at("plan.fallbacks.{i}.nearby_meters") == meters
      expect shown.json_at("plan.fallbacks.{i}.limits") == limits
      expect shown.int_at("plan.fallbacks.{i}.extra_places") == places
    }
  })
}

test "a bad fallback is refused, and so are two tiers with the same terms" {
  with_server(() => {
    coordinator = log_in_coordinator()
    mistakes = [
      `[{"extra_places":1},{"extra_places":2},{"extra_places":3},{"extra_places":4}]`,
      `[{}]`,
      `[{"nearby_meters":1000}]`,
      `[{"extra_places":0}]`,
      `[{"limits":{"size_gap":10.0,"poverty_gap":5,"phone_gap":5}}]`,
      `[{"extra_places":1},{"extra_places":1}]`,
      `[{"extra_places":1},{"extra_places":2},{"extra_places":1,"nearby_meters":1000}]`,
      `[{"extra_places":-1}]`,
      `[{"extra_places":5001}]`,
      `[{"extra_places":1.5}]`,
      `[{"nearby_meters":100001}]`,
      `[{"limits":{"size_gap":50}}]`,
      `[{"extra_places":1,"limits":null}]`,
      `[{"extra_places":1,"min_kept":1}]`,
      `[null]`,
      `null`,
    ]

    for wrong in mistakes {
      expect (wrong, announce_fallbacks(coordinator, wrong).status()) == (wrong, 400)
    }

    expect announce_fallbacks(coordinator, `[{"extra_places":1}]`).status() == 201
  })
}

test "a commitment to an empty secret is refused" {
  with_server(() => {
    body = announcement("")
    expect body.contains("e3b0c44298fc1c149afbf4c8996fb92427ae41e4649b934ca495991b7852b855")
    refusal = log_in_coordinator().post("/lotteries", body)
    expect refusal.status() == 400 and refusal.contains("secret is empty")
    expect anonymous().get("/lotteries").int_at("items.size") == 0
  })
}

test "the seed is revealed once, after the wait, by a coordinator who has the secret" {
  with_server(() => {
    coordinator = log_in_coordinator()
    lottery = announce(coordinator)
    announced = anonymous().get(lottery)
    expect announced.text_at("stage") == "open"
    expect close(coordinator, lottery).text_at("error") == "too_early"

    wait(day)
    wait_for_auditors(lottery)
    expect close(sign_up("ann"), lottery).status() == 403
    expect close(coordinator, lottery, "tails").text_at("error") == "wrong_secret"
    waiting = coordinator.get(lottery)
    expect waiting.text_at("stage") == "awaiting_secret"
    expect close(coordinator, lottery).text_at("stage") == "closed"
    expect close(coordinator, lottery).text_at("error") == "already_closed"

    closed = anonymous().get(lottery)
    service_secret = closed.text_at("revealed.service_secret")
    expect hash_of(service_secret) == announced.text_at("service_commitment")
    expect closed.text_at("revealed.seed") == hash_of("{service_secret}heads")
    expect not announced.contains(service_secret) and not waiting.contains(service_secret)
  })
}

test "a coordinator appoints and dismisses a county's officers" {
  with_server(() => {
    (coordinator, ann) = (log_in_coordinator(), sign_up("ann"))
    lottery = announce(coordinator)
    roster = "{lottery}/counties/siaya/officers"
    expect ann.put("{roster}/ann", "").status() == 403
    expect coordinator.put("{roster}/nobody", "").status() == 404
    expect coordinator.put("{lottery}/counties/kitui/officers/ann", "").status() == 404

    expect coordinator.put("{roster}/ann", "").status() == 204
    expect coordinator.get(roster).json_at("items") == `[{"name":"ann"}]`
    expect coordinator.get("{lottery}/counties/busia/officers").int_at("items.size") == 0
    expect ann.get(roster).status() == 403 and ann.delete("{roster}/ann").status() == 403

    expect coordinator.delete("{roster}/ann").status() == 204
    expect coordinator.delete("{roster}/ann").status() == 404
    expect coordinator.get(roster).int_at("items.size") == 0
  })
}

test "a name and a password can be sent as a form" {
  with_server(() => {
    for path in ["/join", "/login"] {
      entered = anonymous().post(path, "name=ann&password=a+long+phrase", :form)
      expect as_user("ann").with_login(entered).post("/logout", "").status() == 204
    }

    expect anonymous().post("/login", "name=bo&password=a+long+phrase", :form).status() == 401
  })
}

test "an email address is refused as a name, since its account could never be appointed" {
  with_server(() => {
    expect enter("/join", "otieno@example.org").status() == 400
    expect enter("/login", "otieno@example.org").status() == 401
    expect enter("/join", "otieno").status() == 200
  })
}

test "whoever can sign up can be appointed and dismissed by that name" {
  with_server(() => {
    coordinator = log_in_coordinator()
    roster = "{announce(coordinator)}/counties/siaya/officers"
    for mark in " !\"#$%&'()*+,-./0:;<=>?@A[\\]^_`\{|\}~ũ＠".chars {
      for name in ["{mark}", "{mark}b", "c{mark}", "d{mark}e", "f{mark}example.org"] {
        status = enter("/join", name).status()
        if status == 400 {
          expect mark is '/' | '@' or name != name.trim() or name == "."
          continue
        }

        officer = "{roster}/{name.percent_encode()}"
        expect (name, status, coordinator.put(officer, "").status()) == (name, 200, 204)
        expect coordinator.delete(officer).status() == 204
      }
    }
  })
}

test "a profile can be corrected until the deadline, and is sealed until closing" {
  with_server(() => {
    Opened { coordinator, ann, lottery, siaya } = open_lottery()
    for step in [0, 10] { expect submit(ann, siaya, village_at(step)).status() == 201 }
    expect ann.delete("{siaya}/villages/v10").status() == 204
    receipt = submit(ann, siaya, village_at(0, 250))
    expect receipt.status() == 200 and ann.get("{siaya}/villages/v0").body == receipt.body

    wait(day)
    expect submit(ann, siaya, village_at(0)).text_at("error") == "not_open"
    expect ann.delete("{siaya}/villages/v0").text_at("error") == "not_open"
    only_seal = json.object().put("code", "v0").put("seal", receipt.text_at("seal")).finish()
    expect coordinator.get("{siaya}/villages").json_at("items") == "[{only_seal}]"

    wait_for_auditors(lottery)
    expect close(coordinator, lottery).status() == 200
    expect anonymous().get("{siaya}/villages").json_at("items") == "[{receipt.body}]"
  })
}

test "until closing, no route shows a profile or its salt to anyone but its officer" {
  with_server(() => {
    Opened { coordinator, ann, lottery, siaya } = open_lottery()
    outsiders = [coordinator, new_officer(coordinator, siaya, "bo"), anonymous()]
    first_seal = submit(ann, siaya, village_at(0)).text_at("seal")
    receipt = submit(ann, siaya, village_at(0))
    expect receipt.text_at("seal") != first_seal  // So a seal can't confirm a guess.

    wait(each(0s, day))
    hidden: List<Text> = ["Village 0", "households", "latitude", receipt.text_at("salt")]
    paths = scenarios.served_routes().filter(route => route.0 == "GET").map(route => {
      route.1.replace("/lotteries/:id", lottery).replace(":county", "siaya").replace(":code", "v0")
    })

    for text in hidden {
      expect paths.any(path => ann.get(path).contains(text))
      expect outsiders.all(client => not paths.any(path => client.get(path).contains(text)))
    }
  })
}

test "a village is its officer's until they're dismissed" {
  with_server(() => {
    Opened { coordinator, ann, lottery, siaya } = open_lottery()
    bo = new_officer(coordinator, siaya, "bo")
    expect submit(coordinator, siaya, village_at(0)).status() == 403
    expect submit(ann, "{lottery}/counties/busia", village_at(0)).status() == 403
    expect submit(ann, siaya, village_at(0)).status() == 201
    expect submit(bo, siaya, village_at(0)).text_at("error") == "not_yours"
    expect bo.delete("{siaya}/villages/v0").text_at("error") == "not_yours"

    expect coordinator.delete("{siaya}/officers/ann").status() == 204
    expect ann.get("{siaya}/villages/v0").text_at("error") == "not_an_officer"
    expect submit(ann, siaya, village_at(0)).text_at("error") == "not_an_officer"
    expect bo.get("{siaya}/villages/v0").text_at("error") == "not_yours"
    expect submit(bo, siaya, village_at(0)).status() == 200
  })
}

test "a repeated submission gets its receipt only for its own officer, while they serve" {
  with_server(() => {
    Opened { coordinator, ann, siaya, .. } = open_lottery()
    bo = new_officer(coordinator, siaya, "bo").with_header("idempotency-key", "first-try")
    keyed_ann = ann.with_header("idempotency-key", "first-try")
    receipt = submit(keyed_ann, siaya, village_at(0))
    expect receipt.status() == 201 and submit(keyed_ann, siaya, village_at(0)).body == receipt.body
    expect submit(bo, siaya, village_at(0)).text_at("error") == "not_yours"

    expect coordinator.delete("{siaya}/officers/ann").status() == 204
    expect not submit(keyed_ann, siaya, village_at(0)).contains(receipt.text_at("salt"))
  })
}

test "a village can't be entered in two counties, even at the same moment" {
  with_server(() => {
    Opened { coordinator, ann, lottery, siaya } = open_lottery()
    busia = "{lottery}/counties/busia"
    rivals = [(ann, siaya), (new_officer(coordinator, busia, "bo"), busia)]
    statuses = simulate(only: [], () => {
      tasks.map(rivals, ((officer, county)) => submit(officer, county, village_at(0)).status())
    })

    expect statuses.sorted() == [201, 409]
  })
}

test "a profile that makes no sense is refused" {
  with_server(() => {
    Opened { ann, siaya, .. } = open_lottery()
    body = json.encode(village_at(0, 100, poor: 61, phones: 72).profile)
    mistakes = [
      ("100", "0"),
      ("61", "101"),
      ("72", "101"),
      ("72", "-1"),
      ("34.", "0."),
      (" ", `\n`),
    ]
    for (right, wrong) in mistakes {
      expect ann.put("{siaya}/villages/v0", body.replace(right, wrong)).status() == 400
    }
  })
}

test "closing publishes each county's waves and chances, or why it has no draw" {
  with_server(() => {
    Opened { coordinator, lottery, siaya, .. } = filled_lottery()
    wait(day)
    expect anonymous().get("{siaya}/draw").body == `{"status":"pending"}`
    expect anonymous().get("{lottery}/counties/kitui/draw").status() == 404
    wait_for_auditors(lottery)
    expect close(coordinator, lottery).status() == 200

    drawn = await_outcome(siaya)
    waves = List.filled_by(4, i => drawn.int_at("villages.{i}.wave"))
    expect waves == [1, 1, 2, 2] or waves == [2, 2, 1, 1]
    expect drawn.text_at("villages.1.group") == "v0"
    expect drawn.int_at("waves.{waves[2] - 1}.poor_households") == 105
    expect drawn.int_at("villages.0.times_first") + drawn.int_at("villages.2.times_first")
      == drawn.int_at("schedules_kept")
    expect await_outcome("{lottery}/counties/busia").body
      == `{"status":"no_draw","reason":"too_few_villages","tries":[]}`
  })
}

test "each county shows its own tier and tries, with every count" {
  with_server(() => {
    coordinator = log_in_coordinator()
    fallbacks = [Fallback { nearby_meters: 500 }, Fallback { nearby_meters: 0 }]
    lottery = announce(coordinator, plan: Plan { ..example_plan(), min_kept: none, fallbacks })
    (siaya, busia) = ("{lottery}/counties/siaya", "{lottery}/counties/busia")
    (ann, bo) = (new_officer(coordinator, siaya, "ann"), new_officer(coordinator, busia, "bo"))
    for step in [0, 4, 12, 16] { expect submit(ann, siaya, village_at(step)).status() == 201 }
    for step in [100, 200] { expect submit(bo, busia, village_at(step)).status() == 201 }
    wait(day)
    wait_for_auditors(lottery)
    expect close(coordinator, lottery).status() == 200

    (late, early) = (await_outcome(siaya), await_outcome(busia))
    expect (early.int_at("tier"), early.int_at("tries.size")) == (0, 1)
    expect (late.int_at("tier"), late.int_at("tries.size")) == (1, 3)
    expect late.json_at("tries.1")
      == `{"tier":0,"order":"shuffled","largest_group":4,"kept":0,"discarded":`
        + `{"no_room":20,"empty_wave":0,"size_gap":0,"poverty_gap":0,"phone_gap":0}}`

    power_loss()
    start([])
    expect anonymous().get("{siaya}/draw").body == late.body
  })
}

test "a closed lottery outlasts a power failure and a clock that's set back" {
  with_server(() => {
    Opened { coordinator, ann, lottery, siaya } = filled_lottery()
    wait(day)
    wait_for_auditors(lottery)
    expect close(coordinator, lottery).status() == 200
    drawn = await_outcome(siaya)

    power_loss()
    move_clock(-12h)
    start([])
    expect submit(ann, siaya, village_at(90)).text_at("error") == "not_open"
    expect close(coordinator, lottery).text_at("error") == "already_closed"
    expect anonymous().get("{siaya}/draw").body == drawn.body
  })
}

test "a profile at the deadline is either refused or drawn, and after the wait one closing wins" {
  with_server(() => {
    Opened { coordinator, ann, lottery, siaya } = open_lottery()
    for (step, households) in [(0, 100), (50, 95)] {
      expect submit(ann, siaya, village_at(step, households)).status() == 201
    }

    early = each(0ms, 1ms, 1s)
    wait(sample_plan().deadline - Clock.now() + 1ms - early)  // `wait` rounds down to whole ms.
    statuses = simulate(only: [], () => tasks.map_index(3, i => {
      if i == 0 { return submit(ann, siaya, village_at(90, 5)).status() }
      wait_for_auditors(lottery)
      close(coordinator, lottery).status()
    }))

    expect statuses[1..].sorted() == [200, 409]
    expect (statuses[0], await_outcome(siaya).int_at("villages.size")) is (201, 3) | (409, 2)
  })
}

test "at an old lottery's deadline, one closing wins, and a last profile is refused or drawn" {
  with_old_lottery((opened, deadline) => {
    Opened { coordinator, ann, lottery, siaya } = opened
    expect close(coordinator, lottery, "open").text_at("error") == "too_early"

    early = each(0ms, 1ms, 1s)
    wait_until(deadline - early)
    statuses = simulate(only: [], () => tasks.map_index(3, i => {
      if i == 0 {
        return ann.put("{siaya}/villages/e1", json.encode(village_at(400, 101, 30, 70).profile))
          .status()
      }

      wait(early)
      close(coordinator, lottery, "open").status()
    }))

    expect statuses[1..].sorted() == [200, 409]
    drawn = await_outcome(siaya)
    households = drawn.int_at("waves.0.households") + drawn.int_at("waves.1.households")
    expect (statuses[0], households) is (200, 801) | (409, 800)

    closed = anonymous().get(lottery)
    expect closed.int_at("method") == 1
    expect not closed.contains("audit_seconds") and not closed.contains("closes_from")
  })
}

test "the seals that are listed with `awaiting_secret` are final, even if a save is slow" {
  with_server(() => {
    Opened { ann, lottery, siaya, .. } = open_lottery()
    wait(sample_plan().deadline - Clock.now() - 100ms)
    set_disk_fault(:slow(1s))
    bodies = tasks.map_index(2, i => {
      if i == 0 { return submit(ann, siaya, village_at(0)).body }
      while anonymous().get(lottery).text_at("stage") == "open" { wait(50ms) }
      anonymous().get("{siaya}/villages").body
    })

    expect bodies[0].contains("seal")
    expect bodies[1] == anonymous().get("{siaya}/villages").body
  })
}

test "a last profile that's slow to save takes nothing from the wait" {
  with_server(() => {
    Opened { ann, lottery, siaya, .. } = open_lottery()
    wait(sample_plan().deadline - Clock.now() - 100ms)
    set_disk_fault(:slow(2s))
    times = tasks.map_index(2, i => {
      if i == 0 { expect submit(ann, siaya, village_at(0)).status() == 201 }
      var last_without_seal = Clock.now()
      while anonymous().get("{siaya}/villages").int_at("items.size") == 0 {
        last_without_seal = Clock.now()
        wait(50ms)
      }

      last_without_seal
    })

    await_lock(lottery)
    expect closes_from(lottery) >= times[1] + 5s
  })
}

test "a clock that's set back doesn't reopen a lottery that awaits its secret" {
  with_server(() => {
    Opened { ann, lottery, siaya, .. } = filled_lottery()
    wait(day)
    expect anonymous().get(lottery).text_at("stage") == "awaiting_secret"

    power_loss()
    move_clock(-12h)
    start([])
    expect anonymous().get(lottery).text_at("stage") == "awaiting_secret"
    expect submit(ann, siaya, village_at(90)).text_at("error") == "not_open"
    expect ann.delete("{siaya}/villages/v0").text_at("error") == "not_open"
  })
}

test "a lottery is locked even if the server was down at its deadline" {
  with_server(() => {
    lottery = announce(log_in_coordinator())
    kill()
    wait(day)
    start([])
    expect becomes_true(1s, () => anonymous().get(lottery).text_at("stage") == "awaiting_secret")
  })
}

fn noon() -> Moment { sample_plan().deadline - 21h }

fn announce_an_hours_wait(coordinator: TestClient) -> Text {
  announce(coordinator, plan: Plan { ..plan_due(noon()), audit_seconds: 3_600 })
}

test "closing is too early until `closes_from`, whatever the secret" {
  with_server(() => {
    coordinator = log_in_coordinator()
    lottery = announce_an_hours_wait(coordinator)
    move_clock(noon() + 1s - Clock.now())
    await_lock(lottery)
    end = closes_from(lottery)
    expect noon() + 1h + 1s <= end <= Clock.now() + 1h

    wait_until(end - 1s)
    for phrase in ["heads", "tails"] {
      early = close(coordinator, lottery, phrase)
      expect early.status() == 409 and early.text_at("error") == "too_early"
    }

    wait_until(end)
    wrong = close(coordinator, lottery, "tails")
    expect wrong.status() == 400 and wrong.text_at("error") == "wrong_secret"
    expect close(coordinator, lottery).text_at("stage") == "closed"
    expect closes_from(lottery) == end
  })
}

test "a lottery that isn't locked can't be closed, however long ago its deadline was" {
  with_server(() => {
    coordinator = log_in_coordinator()
    lottery = announce_an_hours_wait(coordinator)
    wait(100ms)
    move_clock(day)
    expect anonymous().get(lottery).text_at("stage") == "open"
    expect close(coordinator, lottery, each("heads", "tails")).text_at("error") == "too_early"
  })
}

test "whatever fails around the lock, `closes_from` is final once it's shown" {
  set_time_limit(5m)
  with_server(() => {
    coordinator = log_in_coordinator()
    lottery = announce_an_hours_wait(coordinator)
    move_clock(noon() - 1s - Clock.now())
    glimpse = simulate(() => {
      wait(3s)
      expect close(coordinator, lottery).end is not :status(200)
      anonymous().get(lottery)
    })

    power_loss()
    start([])
    await_lock(lottery)
    if glimpse.end is :status(200) and glimpse.text_at("stage") != "open" {
      expect anonymous().get(lottery).body == glimpse.body
    }
  })
}

test "a server that was down at the deadline gives the whole wait, and a restart adds none" {
  with_server(() => {
    coordinator = log_in_coordinator()
    lottery = announce_an_hours_wait(coordinator)
    wait_until(noon() - 1h)
    kill()
    wait_until(noon() + 3h)
    start([])
    await_lock(lottery)
    end = closes_from(lottery)
    expect noon() + 4h <= end <= Clock.now() + 1h  // Starting takes a few ms.

    wait_until(noon() + 3.5h)
    power_loss()
    start([])
    wait_until(noon() + 4h - 1s)
    expect closes_from(lottery) == end
    expect close(coordinator, lottery).text_at("error") == "too_early"
    wait_until(end)
    expect close(coordinator, lottery).status() == 200
  })
}

test "whatever fails during closing, the draw is the one that the announced seed gives" {
  set_time_limit(5m)
  with_server(() => {
    Opened { coordinator, lottery, siaya, .. } = filled_lottery()
    commitment = anonymous().get(lottery).text_at("service_commitment")
    wait(day)
    wait_for_auditors(lottery)
    (closing, glimpse) = simulate(() => {
      reply = close(coordinator, lottery)
      wait(2s)
      (reply, anonymous().get("{siaya}/draw"))
    })

    retry = close(coordinator, lottery)
    if closing.end is :status(200) { expect retry.text_at("error") == "already_closed" }
    drawn = await_outcome(siaya)
    if glimpse.end is :status(200) and glimpse.text_at("status") != "pending" {
      expect glimpse.body == drawn.body
    }

    closed = anonymous().get(lottery)
    expect hash_of(closed.text_at("revealed.service_secret")) == commitment
    (plan, seed_text) = (sample_plan(), closed.text_at("revealed.seed"))
    inputs = Inputs {
      plan,
      method: 3,
      county: plan.counties[0],
      villages: siaya_villages(),
      seed: seed_text,
    }

    expect inputs.draw_county().outcome is :drawn(expected)
      and expected.chosen == drawn.int_at("chosen_schedule")
  })
}

// A "customer" is an open lottery and its officers. A finished one shows the tests how to close.
fn set_up_customer(name: Str) -> Customer {
  coordinator = log_in_coordinator()
  siaya = "{announce(coordinator, name, plan_due(Clock.now() + day * 1_000))}/counties/siaya"
  officer = new_officer(coordinator, siaya, name)
  spare = new_officer(coordinator, siaya, "{name}spare")
  expect submit(officer, siaya, village_at(0)).status() == 201
  expect officer.get("{siaya}/villages/v0").status() == 200

  finished = announce(coordinator, "{name}'s earlier one", plan_due(Clock.now() + 2s))
  wait_for_auditors(finished)
  expect close(coordinator, finished, "{name}'s earlier one").status() == 200

  Customer {
    people: [officer],
    staff: [coordinator],
    staff_only: [
      "POST /lotteries",
      "POST /lotteries/:id/close",
      "/lotteries/:id/counties/:county/officers/*",
    ],
    leavers: [(spare, coordinator.new_request("DELETE", "{siaya}/officers/{name}spare", ""))],
  }
}

test "an officer has no rights in another lottery, as a coordinator, or once dismissed" {
  set_time_limit(5m)
  access_test.run(with_server, set_up_customer, [
    :shared("GET /lotteries"),
    :shared("GET /lotteries/:id"),
    :shared("GET /lotteries/:id/counties/:county/villages"),
    :shared("GET /lotteries/:id/counties/:county/draw"),
  ])
}

// Adds two lotteries that have profiles: one that's closed, and one that's ready to close. The
// search only sends requests as `people`, so here the coordinator is one of them.
fn set_up_every_stage(name: Str) -> Customer {
  Customer { people, staff, .. } = set_up_customer(name)
  (officer, coordinator) = (people[0], staff[0])
  lottery_paths = ["{name}'s closed one", "{name}'s ready one"].map(phrase => {
    lottery = announce(coordinator, phrase, plan_due(Clock.now() + 2s))
    siaya = "{lottery}/counties/siaya"
    expect coordinator.put("{siaya}/officers/{name}", "").status() == 204
    for step in [0, 50] {
      expect submit(officer, siaya, village_at(step)).status() == 201
    }

    // This gives the search a request that will work once the wait is over.
    expect close(coordinator, lottery, phrase).text_at("error") == "too_early"
    lottery
  })

  wait_for_auditors(lottery_paths[1])
  expect close(coordinator, lottery_paths[0], "{name}'s closed one").status() == 200
  Customer { people: [coordinator, officer] }
}

test "no sequence of requests breaks a rule" (search: request_search.Seed) {
  set_time_limit(5m)
  request_search.run(with_server, search, set_up_every_stage)
}
