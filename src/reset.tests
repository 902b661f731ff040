// Tests of resetting a coordinator's password.
import json
import server/scenarios {
  Reply, TestClient, anonymous, as_user, kill, run_command, start, stored_rows,
}
import ./samples
import ./scenes { Opened, announcement, filled_lottery, with_server }

with scenarios

const old_password = "a long phrase"
const new_password = "a newer long phrase"

fn start_with(reset: Str, name: Str, password: Str) {
  start(["COORDINATOR_RESET={reset}", "COORDINATOR_NAME={name}", "COORDINATOR_PASSWORD={password}"])
}

fn enter(path: Str, name: Str, password: Str) -> Reply {
  anonymous().post(path, json.object().put("name", name).put("password", password).finish())
}

fn can_log_in(name: Str, password: Str) -> Bool {
  status = enter("/login", name, password).status()
  expect status is 200 | 401
  status == 200
}

fn log_in(name: Str, password: Str) -> TestClient {
  as_user(name).with_login(enter("/login", name, password))
}

test "a reset replaces one coordinator's password and tokens, and nothing else" {
  with_server(() => {
    Opened { coordinator, ann, siaya, .. } = filled_lottery()
    expect coordinator.put("{siaya}/officers/wanjiru", "").status() == 204
    expect scenes.submit(coordinator, siaya, samples.village_at(9)).status() == 201
    start(["COORDINATOR_NAME=kamau"])
    kamau = log_in("kamau", old_password)
    pages: List<Text> = ["/lotteries", "{siaya}/villages", "{siaya}/officers"]
    before = pages.map(path => kamau.get(path).body)

    start_with("1", "wanjiru", new_password)
    expect not can_log_in("wanjiru", old_password)
    expect coordinator.post("/lotteries", announcement("tails")).status() == 401
    expect can_log_in("kamau", old_password) and can_log_in("ann", old_password)
    expect pages.map(path => kamau.get(path).body) == before
    expect ann.get("{siaya}/villages/v0").status() == 200

    renewed = log_in("wanjiru", new_password)
    expect renewed.post("/lotteries", announcement("tails")).status() == 201

    start_with("", "wanjiru", old_password)
    expect can_log_in("wanjiru", new_password) and not can_log_in("wanjiru", old_password)
    expect coordinator.get("{siaya}/villages/v9").status() == 401
    expect renewed.get("{siaya}/villages/v9").status() == 200
  })
}

test "a reset that can't be made says why, changes nothing and doesn't start" {
  with_server(() => {
    Opened { coordinator, ann, siaya, .. } = filled_lottery()
    kill()
    for (name, password, why) in [
      ("ann", new_password, "COORDINATOR_NAME: no coordinator has that name"),
      ("nobody", new_password, "COORDINATOR_NAME: no coordinator has that name"),
      ("", new_password, "COORDINATOR_NAME: a reset needs it"),
      ("wanjiru", "", "COORDINATOR_PASSWORD: a reset needs it"),
      ("wanjiru", "x", "too short"),
    ] {
      ended = run_command(
        "COORDINATOR_RESET=1 COORDINATOR_NAME='{name}' COORDINATOR_PASSWORD='{password}'"
      )
      expect ended.stderr.contains(why) and ended.exit_code == 2
    }

    start([])
    expect can_log_in("wanjiru", old_password) and can_log_in("ann", old_password)
    expect coordinator.get("{siaya}/officers").status() == 200
    expect ann.get("{siaya}/officers").status() == 403
    expect enter("/join", "nobody", old_password).status() == 200
  })
}
