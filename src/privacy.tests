// Plays one scene on two servers that differ only in a secret, and compares every byte that
// outsiders are sent by every route, apart from ids, dates and the public hashes.
//
// server/two_worlds can't leave out a hash, and it overruns a test's limits on these routes.
import json
import server/scenarios { Reply, TestClient, anonymous, day, served_routes, wait }
import ./main as service
import ./samples { plan_due, sample_plan, village_at }
import ./scenes {
  announce, announcement, await_outcome, close, log_in_coordinator, new_officer, sign_up, submit,
  wait_for_auditors,
}
import ./seed { hash_of }
import ./village { Profile, Village }

// Lets a scene choose the server's secrets and salts, which are then one byte repeated.
port Steering {
  chosen_byte() -> u8?
  choose(byte: u8?)
}

shared type Choice { byte: u8? = none }

Choice is Steering {
  fn chosen_byte(self) -> u8? { @byte }
  fn choose(edit self, byte: u8?) { @byte = byte }
}

data SteeredRandom {}

SteeredRandom is Random {
  forward below

  fn bytes(self, n: Int) -> List<u8> {
    if n == 32 and Steering.chosen_byte() is some(byte) {
      List.filled(n, byte)
    } else {
      Random.bytes(n)
    }
  }
}

fn main() -> u8 {
  with Random = SteeredRandom {} { service.main() }
}

with scenarios, Steering = Choice {}

// Bo's village lies between these two in every field, and is near only the first.
fn low() -> Profile {
  Profile { ..village_at(0, 9).profile, name: "Akala", latitude: -0.001 }
}

fn high() -> Profile {
  Profile {
    ..village_at(7_000, 100_000, 90_001, 80_001).profile,
    name: "Yala Township",
    latitude: 5,
  }
}

data Secrets { anns_profile: Profile, anns_salt: u8 = 0x00, service_secret: u8 = 0x11 }

type Situation =
  | open
  | ann_is_dismissed
  | past_the_deadline
  | past_the_wait
  | another_lottery_has_closed

// Leaves out the values of the fields that are meant to differ.
fn blanked(body: Str) -> Text {
  var text = copy body
  for field in ["id", "next", "seal", "service_commitment"] { text = blank(text, "\"{field}\":\"") }
  text
}

fn blank(text: Str, label: Str) -> Text {
  (before, after) = text.cut_text(label)
  rest = after?.cut('"').1 else return text
  "{before}{label}\"{blank(rest, label)}"
}

// `lottery` is the path of the one that has the secrets.
data Transcript { lottery: Text, lines: List<Text> = [] }

fn Transcript.record(edit self, asked: Str, reply: Reply) {
  head = reply.header_text.lines().filter(line => not line.starts_with("date:"))
  @lines.push("{asked}: {blanked(reply.body)} {head}")
}

// A page's cursor is made from ids, so the pages that it leads to are recorded in its place.
fn Transcript.call(edit self, client: TestClient, method: Str, path: Str, body: Str = "") {
  var reply = client.call(method, path, body)
  loop {
    @record("{client.name} {method} {path.replace(@lottery, "LOTTERY")}", reply)
    if not reply.body.contains(`"next":`) { return }
    reply = client.get("{path}&from={reply.text_at("next")}")
  }
}

// Each outsider calls each route, including any that's added later. A write is sent each kind of
// body, with a right and a wrong guess at Ann's profile among them. A search guesses at her
// village's name in the same way, and "v" finds it by its code.
fn Transcript.call_routes(edit self, outsiders: [TestClient], routes: [(Text, Text)]) {
  bodies = [
    json.encode(low()),
    json.encode(high()),
    announcement(),
    copy `{"coordinator_secret":"edge"}`,
  ]
  queries: List<Text> = ["", "?limit=1", "?q={low().name}", "?q=township", "?q=v&limit=1"]
  for (method, pattern) in routes {
    for path in paths_for(pattern, @lottery) {
      for client in outsiders {
        if method == "GET" {
          for query in queries { @call(client, method, "{path}{query}") }
        } else {
          for body in bodies { @call(client, method, path, body) }
        }
      }
    }
  }
}

fn paths_for(pattern: Str, lottery: Str) -> List<Text> {
  var paths = List<Text>()
  for (county, code) in [("siaya", "new"), ("busia", "new"), ("busia", "v0"), ("siaya", "v0")] {
    path = pattern
      .replace("/lotteries/:id", lottery)
      .replace(":county", county)
      .replace(":code", code)
      .replace(":name", "di")
    expect not path.contains(":")  // A new kind of parameter needs a value here.
    _ = paths.push_unique(path)
  }

  paths
}

fn repeated(byte: u8) -> Text { Int(byte).hex(2).repeat(32) }

fn play(secrets: Secrets, situation: Situation, reverses_writes: Bool) -> List<Text> {
  var lines = List<Text>()
  scenarios.run(main, settings: scenes.settings, () => {
    since = scenarios.checkpoint()
    coordinator = log_in_coordinator()
    Steering.choose(secrets.service_secret)
    announced = coordinator.post("/lotteries", announcement())
    Steering.choose(none)
    lottery = "/lotteries/{announced.text_at("id")}"
    var seen = Transcript { lottery }
    seen.record("announcing", announced)
    expect announced.text_at("service_commitment") == hash_of(repeated(secrets.service_secret))

    (siaya, busia) = ("{lottery}/counties/siaya", "{lottery}/counties/busia")
    (ann, bo) = (new_officer(coordinator, siaya, "ann"), new_officer(coordinator, siaya, "bo"))
    outsiders = [anonymous(), sign_up("di"), coordinator, new_officer(coordinator, busia, "cy"), bo]

    Steering.choose(secrets.anns_salt)
    receipt = submit(ann, siaya, Village { code: "v0", profile: secrets.anns_profile })
    Steering.choose(0x77)
    expect submit(bo, siaya, village_at(5, 100, 50, 50)).status() == 201
    expect receipt.text_at("salt") == repeated(secrets.anns_salt)

    match situation {
      :open => {}
      :ann_is_dismissed => seen.call(coordinator, "DELETE", "{siaya}/officers/ann")
      :past_the_deadline => wait(day)
      :past_the_wait => {
        wait(day)
        wait_for_auditors(lottery)
      }
      :another_lottery_has_closed => {
        other = announce(coordinator, "tails", plan_due(sample_plan().deadline - 12h))
        wait(12h)
        wait_for_auditors(other)
        seen.record("the other's closing", close(coordinator, other, "tails"))
        seen.record("the other's draw", await_outcome("{other}/counties/siaya"))
      }
    }

    reads = served_routes().filter(route => route.0 == "GET")
    var writes = served_routes().filter(route => route.0 != "GET" and route.1 != "/logout")
    if reverses_writes { writes.reverse() }  // The first may replace what's hidden.
    seen.call_routes(outsiders, reads + writes + reads + [("POST", "/logout")])
    lines = seen.lines

    expect since.was_logged("/logout")
    for hidden in [
      repeated(secrets.service_secret),
      repeated(secrets.anns_salt),
      secrets.anns_profile.name,
    ] {
      expect not since.was_logged(hidden)
    }
  })

  lines
}

fn expect_no_difference(other: Secrets) {
  (situation, reverses_writes) = (each(Situation.all), each(false, true))
  first = play(Secrets { anns_profile: low() }, situation, reverses_writes)
  second = play(other, situation, reverses_writes)
  expect first.size == second.size
  for i, line in first { expect line == second[i] }
}

test "until closing, no reply or refusal depends on another officer's profile or salt" {
  expect_no_difference(Secrets { anns_profile: high(), anns_salt: 0xff })
}

test "until closing, no reply or refusal depends on the service's secret" {
  expect_no_difference(Secrets { anns_profile: low(), service_secret: 0xee })
}
