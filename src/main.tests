// These tests run the real server on a simulated network, disk and clock.
import json
import server/scenarios { Reply, TestClient, anonymous, as_user, day, kill, start, wait }
import ./samples { sample_plan }

with scenarios

fn with_server(scene: fn()) {
  scenarios.run(
    main,
    settings: ["COORDINATOR_NAME=wanjiru", "COORDINATOR_PASSWORD=a long phrase"],
    scene,
  )
}

fn enter(path: Str, name: Str) -> TestClient {
  as_user(name).with_login(anonymous().post(path, "name={name}&password=a+long+phrase", :form))
}

fn sign_up(name: Str) -> TestClient { enter("/join", name) }
fn log_in_coordinator() -> TestClient { enter("/login", "wanjiru") }

fn announcement() -> Text { json.encode(sample_plan()) }

test "only a coordinator announces a lottery" {
  with_server(() => {
    expect anonymous().post("/lotteries", announcement()).status() == 401
    expect sign_up("ann").post("/lotteries", announcement()).status() == 403

    announced = log_in_coordinator().post("/lotteries", announcement())
    expect announced.status() == 201
    expect announced.json_at("plan") == json.encode(sample_plan())
  })
}

test "a plan that makes no sense is refused" {
  with_server(() => {
    coordinator = log_in_coordinator()
    mistakes = [
      ("2027-03-02", "2027-02-02"),
      ("busia", "siaya"),
      ("busia", "Busia"),
      ("[2,2]", "[]"),
      ("[2,2]", "[2,0]"),
      ("20.00", "100.01"),
      ("20.00", "-1"),
      (`"schedules":50`, `"schedules":0`),
      ("Lake region", " "),
    ]

    for (right, wrong) in mistakes {
      expect coordinator.post("/lotteries", announcement().replace(right, wrong)).status() == 400
    }
  })
}
