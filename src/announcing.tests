// Tests of announcing a lottery, and of what its plan may say.
import json
import server/scenarios { Reply, TestClient, anonymous, day, wait }
import ./plan { Plan }
import ./samples { example_plan, sample_plan }
import ./scenes {
  announce, announcement, close, log_in_coordinator, sign_up, wait_for_auditors, with_server,
}

with scenarios

test "only a coordinator announces a lottery" {
  with_server(() => {
    expect anonymous().post("/lotteries", announcement()).status() == 401
    expect sign_up("ann").post("/lotteries", announcement()).status() == 403

    announced = log_in_coordinator().post("/lotteries", announcement())
    expect announced.status() == 201
    expect announced.json_at("plan") == json.encode(sample_plan())
  })
}

test "a plan that makes no sense is refused" {
  with_server(() => {
    coordinator = log_in_coordinator()
    mistakes = [
      ("2027-03-02", "2027-02-02"),
      ("busia", "siaya"),
      ("busia", "Busia"),
      ("[2,2]", "[]"),
      ("[2,2]", "[2,0]"),
      ("20.00", "100.01"),
      ("20.00", "-1"),
      (`"schedules":50`, `"schedules":0`),
      ("Lake region", " "),
    ]

    for (right, wrong) in mistakes {
      expect coordinator.post("/lotteries", announcement().replace(right, wrong)).status() == 400
    }
  })
}

test "every lottery is listed in public, and needs a secret of its own" {
  with_server(() => {
    coordinator = log_in_coordinator()
    for phrase in ["heads", "tails"] { _ = announce(coordinator, phrase) }
    expect coordinator.post("/lotteries", announcement("heads")).text_at("error") == "secret_reused"

    first = anonymous().get("/lotteries?limit=1")
    rest = anonymous().get("/lotteries?from={first.text_at("next")}")
    expect rest.int_at("items.size") == 1
    expect rest.text_at("items.0.id") != first.text_at("items.0.id")
  })
}

test "a new lottery shows method 3 at every stage, and nobody can choose another" {
  with_server(() => {
    coordinator = log_in_coordinator()
    for field in [`"plan":`, `"title":`] {
      chosen = announcement().replace(field, "\"method\":1,{field}")
      expect coordinator.post("/lotteries", chosen).status() == 400
    }

    announced = coordinator.post("/lotteries", announcement())
    lottery = "/lotteries/{announced.text_at("id")}"
    expect announced.int_at("method") == 3
    expect anonymous().get("/lotteries").int_at("items.0.method") == 3
    wait(day)
    expect anonymous().get(lottery).int_at("method") == 3
    wait_for_auditors(lottery)
    expect close(coordinator, lottery).int_at("method") == 3
  })
}

test "the wait is a whole number of seconds up to 30 days, and a day if it's left out" {
  with_server(() => {
    coordinator = log_in_coordinator()
    sample_wait = `,"audit_seconds":5`
    usual = coordinator.post("/lotteries", announcement().replace(sample_wait, ""))
    expect usual.int_at("plan.audit_seconds") == 86_400 and usual.int_at("method") == 3
    expect not usual.contains("closes_from")

    for seconds in ["0", "2592001", "1.5", "-1", "null", "1", "2592000"] {
      body = announcement(seconds).replace(sample_wait, ",\"audit_seconds\":{seconds}")
      reply = coordinator.post("/lotteries", body)
      if seconds is "1" | "2592000" {
        expect reply.status() == 201 and reply.json_at("plan.audit_seconds") == seconds
      } else {
        expect reply.status() == 400
      }
    }
  })
}

// Announces a plan of 20 schedules that has no `min_kept` or `fallbacks` but those in `fields`.
// They're JSON, so they can be what no Plan could hold.
fn announce_fields(coordinator: TestClient, fields: Str) -> Reply {
  body = announcement("+{fields}", Plan { ..example_plan(), min_kept: none, fallbacks: none })
  coordinator.post("/lotteries", body.replace(`"title"`, "{fields}\"title\""))
}

test "`min_kept` is a whole number up to the plan's schedules, and 1 if it's left out" {
  with_server(() => {
    coordinator = log_in_coordinator()
    expect announce_fields(coordinator, "").int_at("plan.min_kept") == 1
    expect announce_fields(coordinator, `"min_kept":20,`).int_at("plan.min_kept") == 20
    for wrong in ["0", "21", "-1", "1.5", "null"] {
      expect announce_fields(coordinator, "\"min_kept\":{wrong},").status() == 400
    }
  })
}

fn announce_fallbacks(coordinator: TestClient, fallbacks: Str) -> Reply {
  announce_fields(coordinator, "\"fallbacks\":{fallbacks},")
}

test "a plan shows its fallbacks, each filled in from tier 0" {
  with_server(() => {
    coordinator = log_in_coordinator()
    plain = announce_fields(coordinator, "")
    expect plain.json_at("plan.fallbacks") == "[]" and plain.int_at("method") == 3

    given = `[{"extra_places":1},{"nearby_meters":2000},{"extra_places":5000,"limits":TIGHT}]`
    (own, tight) = (
      `{"size_gap":10.00,"poverty_gap":5.00,"phone_gap":5.00}`,
      `{"size_gap":1.00,"poverty_gap":2.00,"phone_gap":3.00}`,
    )
    id = announce_fallbacks(coordinator, given.replace("TIGHT", tight)).text_at("id")
    shown = anonymous().get("/lotteries/{id}")
    for i, (meters, limits, places) in [(1_000, own, 1), (2_000, own, 0), (1_000, tight, 5_000)] {
      expect shown.int_at("plan.fallbacks.{i}.nearby_meters") == meters
      expect shown.json_at("plan.fallbacks.{i}.limits") == limits
      expect shown.int_at("plan.fallbacks.{i}.extra_places") == places
    }
  })
}

test "a bad fallback is refused, and so are two tiers with the same terms" {
  with_server(() => {
    coordinator = log_in_coordinator()
    mistakes = [
      `[{"extra_places":1},{"extra_places":2},{"extra_places":3},{"extra_places":4}]`,
      `[{}]`,
      `[{"nearby_meters":1000}]`,
      `[{"extra_places":0}]`,
      `[{"limits":{"size_gap":10.0,"poverty_gap":5,"phone_gap":5}}]`,
      `[{"extra_places":1},{"extra_places":1}]`,
      `[{"extra_places":1},{"extra_places":2},{"extra_places":1,"nearby_meters":1000}]`,
      `[{"extra_places":-1}]`,
      `[{"extra_places":5001}]`,
      `[{"extra_places":1.5}]`,
      `[{"nearby_meters":100001}]`,
      `[{"limits":{"size_gap":50}}]`,
      `[{"extra_places":1,"limits":null}]`,
      `[{"extra_places":1,"min_kept":1}]`,
      `[null]`,
      `null`,
    ]

    for wrong in mistakes {
      expect (wrong, announce_fallbacks(coordinator, wrong).status()) == (wrong, 400)
    }

    expect announce_fallbacks(coordinator, `[{"extra_places":1}]`).status() == 201
  })
}

test "a commitment to an empty secret is refused" {
  with_server(() => {
    body = announcement("")
    expect body.contains("e3b0c44298fc1c149afbf4c8996fb92427ae41e4649b934ca495991b7852b855")
    refusal = log_in_coordinator().post("/lotteries", body)
    expect refusal.status() == 400 and refusal.contains("secret is empty")
    expect anonymous().get("/lotteries").int_at("items.size") == 0
  })
}
