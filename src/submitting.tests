// Tests of submitting, rereading and withdrawing a profile.
import json
import tasks
import server/scenarios { anonymous, day, wait }
import ./samples { village_at }
import ./scenes {
  Opened, announce, close, new_officer, open_lottery, submit, wait_for_auditors, with_server,
}

with scenarios

test "a profile can be corrected until the deadline, and is sealed until closing" {
  with_server(() => {
    Opened { coordinator, ann, lottery, siaya } = open_lottery()
    for step in [0, 10] { expect submit(ann, siaya, village_at(step)).status() == 201 }
    expect ann.delete("{siaya}/villages/v10").status() == 204
    receipt = submit(ann, siaya, village_at(0, 250))
    expect receipt.status() == 200 and ann.get("{siaya}/villages/v0").body == receipt.body

    wait(day)
    expect submit(ann, siaya, village_at(0)).text_at("error") == "not_open"
    expect ann.delete("{siaya}/villages/v0").text_at("error") == "not_open"
    only_seal = json.object().put("code", "v0").put("seal", receipt.text_at("seal")).finish()
    expect coordinator.get("{siaya}/villages").json_at("items") == "[{only_seal}]"

    wait_for_auditors(lottery)
    expect close(coordinator, lottery).status() == 200
    expect anonymous().get("{siaya}/villages").json_at("items") == "[{receipt.body}]"
  })
}

test "until closing, no route shows a profile or its salt to anyone but its officer" {
  with_server(() => {
    Opened { coordinator, ann, lottery, siaya } = open_lottery()
    outsiders = [coordinator, new_officer(coordinator, siaya, "bo"), anonymous()]
    first_seal = submit(ann, siaya, village_at(0)).text_at("seal")
    receipt = submit(ann, siaya, village_at(0))
    expect receipt.text_at("seal") != first_seal  // So a seal can't confirm a guess.

    wait(each(0s, day))
    hidden: List<Text> = ["Village 0", "households", "latitude", receipt.text_at("salt")]
    paths = scenarios.served_routes().filter(route => route.0 == "GET").map(route => {
      route.1.replace("/lotteries/:id", lottery).replace(":county", "siaya").replace(":code", "v0")
    })

    for text in hidden {
      expect paths.any(path => ann.get(path).contains(text))
      expect outsiders.all(client => not paths.any(path => client.get(path).contains(text)))
    }
  })
}

test "a village is its officer's until they're dismissed" {
  with_server(() => {
    Opened { coordinator, ann, lottery, siaya } = open_lottery()
    bo = new_officer(coordinator, siaya, "bo")
    expect submit(coordinator, siaya, village_at(0)).status() == 403
    expect submit(ann, "{lottery}/counties/busia", village_at(0)).status() == 403
    expect submit(ann, siaya, village_at(0)).status() == 201
    expect submit(bo, siaya, village_at(0)).text_at("error") == "not_yours"
    expect bo.delete("{siaya}/villages/v0").text_at("error") == "not_yours"

    expect coordinator.delete("{siaya}/officers/ann").status() == 204
    expect ann.get("{siaya}/villages/v0").text_at("error") == "not_an_officer"
    expect submit(ann, siaya, village_at(0)).text_at("error") == "not_an_officer"
    expect bo.get("{siaya}/villages/v0").text_at("error") == "not_yours"
    expect submit(bo, siaya, village_at(0)).status() == 200
  })
}

test "a repeated submission gets its receipt only for its own officer, while they serve" {
  with_server(() => {
    Opened { coordinator, ann, siaya, .. } = open_lottery()
    bo = new_officer(coordinator, siaya, "bo").with_header("idempotency-key", "first-try")
    keyed_ann = ann.with_header("idempotency-key", "first-try")
    receipt = submit(keyed_ann, siaya, village_at(0))
    expect receipt.status() == 201 and submit(keyed_ann, siaya, village_at(0)).body == receipt.body
    expect submit(bo, siaya, village_at(0)).text_at("error") == "not_yours"

    expect coordinator.delete("{siaya}/officers/ann").status() == 204
    expect not submit(keyed_ann, siaya, village_at(0)).contains(receipt.text_at("salt"))
  })
}

test "a code is taken only within its own lottery, and until it's withdrawn" {
  with_server(() => {
    Opened { coordinator, ann, lottery, siaya } = open_lottery()
    busia = "{lottery}/counties/busia"
    other_busia = "{announce(coordinator, "tails")}/counties/busia"
    for county in [busia, other_busia] {
      expect coordinator.put("{county}/officers/ann", "").status() == 204
    }

    expect submit(ann, siaya, village_at(1)).status() == 201
    refusal = submit(ann, busia, village_at(1))
    expect refusal.status() == 409 and refusal.text_at("error") == "code_taken"
    expect submit(ann, other_busia, village_at(1)).status() == 201

    expect ann.delete("{siaya}/villages/v1").status() == 204
    expect ann.delete("{siaya}/villages/v1").status() == 404
    expect submit(ann, busia, village_at(1)).status() == 201
  })
}

test "a village can't be entered in two counties, even at the same moment" {
  with_server(() => {
    Opened { coordinator, ann, lottery, siaya } = open_lottery()
    busia = "{lottery}/counties/busia"
    rivals = [(ann, siaya), (new_officer(coordinator, busia, "bo"), busia)]
    statuses = simulate(only: [], () => {
      tasks.map(rivals, ((officer, county)) => submit(officer, county, village_at(0)).status())
    })

    expect statuses.sorted() == [201, 409]
  })
}

test "a profile that makes no sense is refused" {
  with_server(() => {
    Opened { ann, siaya, .. } = open_lottery()
    body = json.encode(village_at(0, 100, poor: 61, phones: 72).profile)
    mistakes = [
      ("100", "0"),
      ("61", "101"),
      ("72", "101"),
      ("72", "-1"),
      ("34.", "0."),
      (" ", `\n`),
    ]
    for (right, wrong) in mistakes {
      expect ann.put("{siaya}/villages/v0", body.replace(right, wrong)).status() == 400
    }
  })
}

test "a code has at most 64 characters and no capitals, and a name at most 200 bytes" {
  with_server(() => {
    Opened { ann, siaya, .. } = open_lottery()
    body = json.encode(village_at(0).profile)
    expect ann.put("{siaya}/villages/{"x".repeat(64)}", body).status() == 201
    for code in ["x".repeat(65), "V"] {
      refusal = ann.put("{siaya}/villages/{code}", body)
      expect refusal.status() == 404 and refusal.text_at("error") == "not_found"
    }

    longest = "\u{169}".repeat(100)
    expect ann.put("{siaya}/villages/v0", body.replace("Village 0", longest)).status() == 201
    expect ann.put("{siaya}/villages/v1", body.replace("Village 0", "{longest}x")).status() == 400
  })
}

test "coordinates lie in the box around Kenya, and are whole millionths of a degree" {
  with_server(() => {
    Opened { ann, siaya, .. } = open_lottery()
    rest = `"name":"Akala","households":100,"poor_households":30,"phone_households":70`
    for i, (latitude, longitude, status) in [
      ("5.5", "42", 201),
      ("-5", "33.5", 201),
      ("5.500001", "34", 400),
      ("0", "33.499999", 400),
      ("0.0612345", "34", 400),
      ("0.06000000", "34", 201),
    ] {
      body = "\{\"latitude\":{latitude},\"longitude\":{longitude},{rest}\}"
      expect (body, ann.put("{siaya}/villages/v{i}", body).status()) == (body, status)
    }
  })
}
