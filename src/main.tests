// Tests of the server as a whole. Like every scene, they run it on a simulated network, disk and
// clock, by the steps in scenes.tests.
import server/access_test { Customer }
import server/request_search
import server/scenarios { anonymous, day }
import ./samples { plan_due, village_at }
import ./scenes {
  announce, close, log_in_coordinator, new_officer, submit, wait_for_auditors, with_server,
}

with scenarios

test "anyone can ask whether the server is up" {
  with_server(() => {
    health = anonymous().get("/healthz")
    expect health.status() == 200 and health.body == "ok"
  })
}

// A "customer" is an open lottery and its officers. A finished one shows the tests how to close.
fn set_up_customer(name: Str) -> Customer {
  coordinator = log_in_coordinator()
  siaya = "{announce(coordinator, name, plan_due(Clock.now() + day * 1_000))}/counties/siaya"
  officer = new_officer(coordinator, siaya, name)
  spare = new_officer(coordinator, siaya, "{name}spare")
  expect submit(officer, siaya, village_at(0)).status() == 201
  expect officer.get("{siaya}/villages/v0").status() == 200

  finished = announce(coordinator, "{name}'s earlier one", plan_due(Clock.now() + 2s))
  wait_for_auditors(finished)
  expect close(coordinator, finished, "{name}'s earlier one").status() == 200

  Customer {
    people: [officer],
    staff: [coordinator],
    staff_only: [
      "POST /lotteries",
      "POST /lotteries/:id/close",
      "/lotteries/:id/counties/:county/officers/*",
    ],
    leavers: [(spare, coordinator.new_request("DELETE", "{siaya}/officers/{name}spare", ""))],
  }
}

test "an officer has no rights in another lottery, as a coordinator, or once dismissed" {
  set_time_limit(5m)
  access_test.run(with_server, set_up_customer, [
    :shared("GET /lotteries"),
    :shared("GET /lotteries/:id"),
    :shared("GET /lotteries/:id/counties/:county/villages"),
    :shared("GET /lotteries/:id/counties/:county/draw"),
  ])
}

// Adds two lotteries that have profiles: one that's closed, and one that's ready to close. The
// search only sends requests as `people`, so here the coordinator is one of them.
fn set_up_every_stage(name: Str) -> Customer {
  Customer { people, staff, .. } = set_up_customer(name)
  (officer, coordinator) = (people[0], staff[0])
  lottery_paths = ["{name}'s closed one", "{name}'s ready one"].map(phrase => {
    lottery = announce(coordinator, phrase, plan_due(Clock.now() + 2s))
    siaya = "{lottery}/counties/siaya"
    expect coordinator.put("{siaya}/officers/{name}", "").status() == 204
    for step in [0, 50] {
      expect submit(officer, siaya, village_at(step)).status() == 201
    }

    // This gives the search a request that will work once the wait is over.
    expect close(coordinator, lottery, phrase).text_at("error") == "too_early"
    lottery
  })

  wait_for_auditors(lottery_paths[1])
  expect close(coordinator, lottery_paths[0], "{name}'s closed one").status() == 200
  Customer { people: [coordinator, officer] }
}

test "no sequence of requests breaks a rule" (search: request_search.Seed) {
  set_time_limit(5m)
  request_search.run(with_server, search, set_up_every_stage)
}
