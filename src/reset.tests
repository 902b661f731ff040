// Tests of resetting a coordinator's password.
import tasks
import server/scenarios {
  Reply, TestClient, anonymous, as_user, kill, power_loss, run_command, start, start_command,
  stored_rows, wait,
}
import ./samples
import ./scenes { Opened, announcement, enter, filled_lottery, log_in, open_lottery, with_server }

with scenarios

const old_password = scenes.usual_password
const new_password = "a newer long phrase"

fn start_with(reset: Str, name: Str, password: Str) {
  start(["COORDINATOR_RESET={reset}", "COORDINATOR_NAME={name}", "COORDINATOR_PASSWORD={password}"])
}

fn can_log_in(name: Str, password: Str) -> Bool {
  status = enter("/login", name, password).status()
  expect status is 200 | 401
  status == 200
}

test "a reset replaces one coordinator's password and tokens, and nothing else" {
  with_server(() => {
    Opened { coordinator, ann, siaya, .. } = filled_lottery()
    expect coordinator.put("{siaya}/officers/wanjiru", "").status() == 204
    expect scenes.submit(coordinator, siaya, samples.village_at(9)).status() == 201
    start(["COORDINATOR_NAME=kamau"])
    kamau = log_in("kamau", old_password)
    pages: List<Text> = ["/lotteries", "{siaya}/villages", "{siaya}/officers"]
    before = pages.map(path => kamau.get(path).body)

    start_with("1", "wanjiru", new_password)
    expect not can_log_in("wanjiru", old_password)
    expect coordinator.post("/lotteries", announcement("tails")).status() == 401
    expect can_log_in("kamau", old_password) and can_log_in("ann", old_password)
    expect pages.map(path => kamau.get(path).body) == before
    expect ann.get("{siaya}/villages/v0").status() == 200

    renewed = log_in("wanjiru", new_password)
    expect renewed.post("/lotteries", announcement("tails")).status() == 201

    start_with("", "wanjiru", old_password)
    expect can_log_in("wanjiru", new_password) and not can_log_in("wanjiru", old_password)
    expect coordinator.get("{siaya}/villages/v9").status() == 401
    expect renewed.get("{siaya}/villages/v9").status() == 200
  })
}

test "a reset that can't be made says why, changes nothing and doesn't start" {
  with_server(() => {
    Opened { coordinator, ann, siaya, .. } = filled_lottery()
    kill()
    for (name, password, why) in [
      ("ann", new_password, "COORDINATOR_NAME: no coordinator has that name"),
      ("nobody", new_password, "COORDINATOR_NAME: no coordinator has that name"),
      ("", new_password, "COORDINATOR_NAME: a reset needs it"),
      ("wanjiru", "", "COORDINATOR_PASSWORD: a reset needs it"),
      ("wanjiru", "x", "too short"),
    ] {
      ended = run_command(
        "COORDINATOR_RESET=1 COORDINATOR_NAME='{name}' COORDINATOR_PASSWORD='{password}'"
      )
      expect ended.stderr.contains(why) and ended.exit_code == 2
    }

    start([])
    expect can_log_in("wanjiru", old_password) and can_log_in("ann", old_password)
    expect coordinator.get("{siaya}/officers").status() == 200
    expect ann.get("{siaya}/officers").status() == 403
    expect enter("/join", "nobody", old_password).status() == 200
  })
}

test "an ordinary start with an officer's name warns, and leaves her account as it was" {
  with_server(() => {
    Opened { ann, siaya, .. } = open_lottery()
    since = scenarios.checkpoint()
    start_with("", "ann", new_password)
    expect since.was_logged("WARNING: no working admin")
    expect can_log_in("ann", old_password) and not can_log_in("ann", new_password)
    expect ann.get("{siaya}/officers").status() == 403
  })
}

test "a start with COORDINATOR_RESET=true is an ordinary one" {
  with_server(() => {
    Opened { coordinator, siaya, .. } = open_lottery()
    start_with("true", "wanjiru", new_password)
    expect can_log_in("wanjiru", old_password) and not can_log_in("wanjiru", new_password)
    expect coordinator.get("{siaya}/officers").status() == 200
  })
}

// Only :reset sets COORDINATOR_RESET to 1.
table Start  | setting: Str {
  reset      | "1"
  ordinary   | ""
  turned_off | "0"
}

table Phrase | text: Str {
  first      | "a long phrase"
  second     | "a newer long phrase"
}

type Coordinator = wanjiru | kamau
type Starts = List<(Start, Coordinator, Phrase)> where it.size <= 4

test "after any starts, a coordinator has just the last reset's password and later tokens" (
  starts: Starts,
) {
  set_time_limit(5m)
  with_server(() => {
    start(["COORDINATOR_NAME=kamau"])
    var passwords = Map.of(Coordinator.all, who => (who, Phrase.first))
    var live = Coordinator.all.map(who => log_in(who.name, old_password))
    var ended = List<TestClient>()
    for (kind, named, given) in starts {
      power_loss()
      start_with(kind.setting, named.name, given.text)
      if kind is :reset {
        passwords[named] = given
        ended += live.filter(client => client.name == named.name)
        live.retain(client => client.name != named.name)
      }

      for who, right in passwords {
        expect Phrase.all.filter(phrase => can_log_in(who.name, phrase.text)) == [right]
        live.push(log_in(who.name, right.text))
      }

      expect live.all(client => is_signed_in(client))
        and not ended.any(client => is_signed_in(client))
    }
  })
}

fn is_signed_in(coordinator: TestClient) -> Bool {
  status = coordinator.get("/lotteries/none/counties/siaya/officers").status()
  expect status is 404 | 401
  status == 404
}

test "a reset takes just the passwords that joining does" {
  name = "wanjirũ-k"
  passwords: List<Text> = [
    "7 chars",
    "8 chars!",
    "ũ".repeat(7),
    "ũ".repeat(2_048),
    "ũ".repeat(2_049),
    "x".repeat(4_097),
    "PassWord",
    " ".repeat(9),
    " a long phrase\n",
    name,
    "WANJIRũ-K",
    "WANJIRŨ-K",
    "wanjiru\u{303}-k",
    "wanjiru-k",
  ]
  password = passwords[each(0..passwords.size)]
  var can_join = false
  with_server(() => can_join = enter("/join", name, password).status() == 200)

  with_server(() => {
    start_with("", name, old_password)
    kill()
    resetting = start_command("COORDINATOR_RESET=1 COORDINATOR_PASSWORD='{password}'")
    expect resetting.wait_for_exit(5s) == if can_join { none } else { some(2) }
    if can_join { expect can_log_in(name, password) }
  })
}

test "whatever fails during a reset, the old token is never answered, even at the first moment" {
  set_time_limit(5m)
  with_server(() => {
    thief = log_in("wanjiru", old_password)
    kill()
    simulate(() => {
      _ = tasks.map_index(2, task => {
        if task == 0 { return start_with("1", "wanjiru", new_password) }
        for _ in 0..10 {
          expect thief.post("/lotteries", announcement()).end is not :status(201)
          wait(5ms)
        }
      })
    })

    power_loss()
    start_with("", "wanjiru", old_password)
    expect can_log_in("wanjiru", new_password) and not can_log_in("wanjiru", old_password)
    expect not is_signed_in(thief) and anonymous().get("/lotteries").int_at("items.size") == 0
  })
}
