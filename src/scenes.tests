// Steps that the tests of the whole server share.
import json
import time
import server/scenarios {
  Reply, TestClient, anonymous, as_user, becomes_true, move_clock, start, wait,
}
import ./main
import ./plan { Plan }
import ./samples { sample_plan, village_at }
import ./seed { hash_of }
import ./village { Village }

pub const usual_password = "a long phrase"
pub const settings = ["COORDINATOR_NAME=wanjiru", "COORDINATOR_PASSWORD=a long phrase"]

pub fn with_server(scene: fn()) { scenarios.run(main.main, settings: settings, scene) }

// `path` is /join or /login.
pub fn enter(path: Str, name: Str, password: Str = usual_password) -> Reply {
  anonymous().post(path, json.object().put("name", name).put("password", password).finish())
}

pub fn sign_up(name: Str) -> TestClient { as_user(name).with_login(enter("/join", name)) }

pub fn log_in(name: Str, password: Str = usual_password) -> TestClient {
  as_user(name).with_login(enter("/login", name, password))
}

pub fn log_in_coordinator() -> TestClient { log_in("wanjiru") }

// Returns a request's body. `phrase` is the coordinator's secret.
pub fn announcement(phrase: Str = "heads", plan: Plan = sample_plan()) -> Text {
  json.object().put("plan", plan).put("coordinator_commitment", hash_of(phrase)).finish()
}

// Returns the new lottery's path.
pub fn announce(
  coordinator: TestClient,
  phrase: Str = "heads",
  plan: Plan = sample_plan(),
) -> Text {
  "/lotteries/{coordinator.post("/lotteries", announcement(phrase, plan)).text_at("id")}"
}

pub fn closes_from(lottery: Str) -> Moment {
  time.parse(anonymous().get(lottery).text_at("closes_from")) else panic("that's a time")
}

// A scene's time passes in whole ms, and what its clock shows beyond that varies.
pub fn wait_until(moment: Moment) { wait(moment.round_up(1ms) - Clock.now().round_down(1ms)) }

pub fn await_lock(lottery: Str) {
  expect becomes_true(5s, () => anonymous().get(lottery).text_at("stage") == "awaiting_secret")
}

pub fn wait_for_auditors(lottery: Str) {
  await_lock(lottery)
  wait_until(closes_from(lottery))
}

pub fn close(client: TestClient, lottery: Str, phrase: Str = "heads") -> Reply {
  client.post("{lottery}/close", json.object().put("coordinator_secret", phrase).finish())
}

pub fn new_officer(coordinator: TestClient, county: Str, name: Str) -> TestClient {
  officer = sign_up(name)
  expect coordinator.put("{county}/officers/{name}", "").status() == 204
  officer
}

pub fn submit(officer: TestClient, county: Str, village: Village) -> Reply {
  officer.put("{county}/villages/{village.code}", json.encode(village.profile))
}

// An open lottery, with Ann as an officer of Siaya. The two texts are paths.
pub data Opened { coordinator: TestClient, ann: TestClient, lottery: Text, siaya: Text }

// Ann submits these villages in Siaya.
pub fn open_lottery(villages: [Village] = [], plan: Plan = sample_plan()) -> Opened {
  coordinator = log_in_coordinator()
  lottery = announce(coordinator, plan: plan)
  siaya = "{lottery}/counties/siaya"
  ann = new_officer(coordinator, siaya, "ann")
  for village in villages { expect submit(ann, siaya, village).status() == 201 }
  Opened { coordinator, ann, lottery, siaya }
}

// Siaya's only balanced schedules put the neighbors v0 and v1 in one wave, and the rest in the
// other.
pub fn siaya_villages() -> List<Village> {
  [(0, 80), (1, 20), (50, 45), (70, 60)].map(((step, poor)) => village_at(step, 100, poor))
}

// Busia is left with no villages.
pub fn filled_lottery() -> Opened { open_lottery(siaya_villages()) }

// test/upgraded_method_1.py says what these hold.
const old_files = embed "../test/support/method-1/data/"

// Starts a minute before the deadline of a lottery that was announced before there was a wait.
// Its secret is "open", and Siaya has eight villages of 100 households.
pub fn with_old_lottery(scene: fn(Opened, Moment)) {
  paths = old_files.map(((name, _)) => "data/{name}")
  var files = List<(Str, [u8])>()
  for i, path in paths { files.push((path, old_files[i].1)) }

  // A scene's password hashes don't match real ones, so this takes new accounts.
  new_settings = ["COORDINATOR_NAME=zawadi", "COORDINATOR_PASSWORD=a long phrase"]
  scenarios.run(main.main, autostart: false, settings: new_settings, files: files, () => {
    deadline = time.parse("2027-01-08T03:06:34.183804Z") else panic("that's a time")
    move_clock(deadline - 1m - Clock.now())
    start([])
    (coordinator, lottery) = (log_in("zawadi"), "/lotteries/0664863d6c8b988e05668dcf4cb1ace0")
    siaya = "{lottery}/counties/siaya"
    expect coordinator.delete("{siaya}/officers/ann").status() == 204
    ann = new_officer(coordinator, siaya, "new-ann")
    scene(Opened { coordinator, ann, lottery, siaya }, deadline)
  })
}

pub fn await_outcome(county: Str) -> Reply {
  expect becomes_true(30m, () => anonymous().get("{county}/draw").text_at("status") != "pending")
  anonymous().get("{county}/draw")
}
