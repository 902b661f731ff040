// Tests of listing a county's villages, and of looking one up.
import json
import server/scenarios { Reply, anonymous, day, set_disk_fault, wait }
import ./plan { Capacities, County, Plan }
import ./samples { example_plan, village_at }
import ./scenes { Opened, await_outcome, close, open_lottery, wait_for_auditors, with_server }
import ./village { Village }

with scenarios

// Takes codes and names, and returns villages that are alike and stand alone.
fn named(entries: [(Text, Text)]) -> List<Village> {
  List.filled_by(entries.size, i => {
    (code, name) = entries[i]
    Village { code, profile: Profile { ..village_at(i * 10, 100, 30, 70).profile, name } }
  })
}

fn six_villages() -> List<Village> {
  named([
    ("a1", "Ng'iya"),
    ("b1", "Nyang'oma Kogelo"),
    ("c1", "Bar Olengo"),
    ("d1", "Mũthiga"),
    ("e1", "KOGELO EAST"),
    ("kogelo-2", "Bar Olengo"),
  ])
}

// Opens a lottery whose only county is Siaya.
fn open_siaya(villages: [Village], capacities: Capacities = [3, 3]) -> Opened {
  open_lottery(villages, Plan {
    ..example_plan(),
    counties: [County { code: "siaya", capacities }],
  })
}

fn closed(take opened: Opened) -> Opened {
  wait(day)
  wait_for_auditors(opened.lottery)
  expect close(opened.coordinator, opened.lottery).status() == 200
  opened
}

fn look_up(county: Str, text: Str, more: Str = "") -> Reply {
  anonymous().get("{county}/villages?q={text.percent_encode()}{more}")
}

fn codes_in(reply: Reply) -> Text {
  List.filled_by(reply.int_at("items.size"), i => reply.text_at("items.{i}.code")).join(" ")
}

const nothing_found = `{"items":[],"names_searched":true}`
const no_code_found = `{"items":[],"names_searched":false}`

test "a page has 100 villages unless `limit` says 1 to 1,000, and a bad cursor gives the first" {
  codes = List.filled_by(101, i => "v{(i + 1).zero_pad(3)}")
  with_server(() => {
    villages = "{open_lottery(named(codes.map(code => (code, code)))).siaya}/villages"
    first = anonymous().get(villages)
    expect codes_in(first) == codes[..100].join(" ")
    second = anonymous().get("{villages}?from={first.text_at("next")}")
    expect codes_in(second) == "v101" and not second.contains("next")

    whole = anonymous().get("{villages}?limit=1000")
    expect codes_in(whole) == codes.join(" ") and not whole.contains("next")
    for limit in [0, 1_001] {
      expect anonymous().get("{villages}?limit={limit}").status() == 400
    }

    expect anonymous().get("{villages}?from=zzz").body == first.body
  })
}

test "a search finds part of a code or a name, in either case, and has no wildcards" {
  with_server(() => {
    Opened { siaya, .. } = closed(open_siaya(six_villages()))
    expect await_outcome(siaya).text_at("status") == "drawn"
    expect look_up(siaya, "").body == anonymous().get("{siaya}/villages").body
    for (text, codes) in [
      ("", "a1 b1 c1 d1 e1 kogelo-2"),
      ("kogelo", "b1 e1 kogelo-2"),
      ("KoGeLo", "b1 e1 kogelo-2"),
      ("bar olengo", "c1 kogelo-2"),
      ("ng'", "a1 b1"),
      ("C1", "c1"),
      ("mũ", "d1"),
      ("mu", "d1"),
      ("MŨ", "d1"),
      ("ng’", "a1 b1"),
      (" kogelo", "b1"),
      ("kogelo ", "e1"),
      (" ", "b1 c1 e1 kogelo-2"),
    ] {
      expect codes_in(look_up(siaya, text)) == codes
    }

    for text in [".", "*", "a1ng", "%", "_", "bar+olengo", "siaya", "\n"] {
      expect look_up(siaya, text).body == nothing_found
    }
  })
}

fn variously_typed() -> List<Village> {
  named([
    ("a1", "Ng'iya"),
    ("b1", "Nyang’oma Kogelo"),
    ("c1", "Bar Olengo"),
    ("d1", "M\u{169}thiga"),
    ("e1", "Mu\u{303}thiga East"),
    ("f1", "Muthiga"),
  ])
}

test "a name is found however its apostrophes and accents are typed, and is shown as it was sent" {
  with_server(() => {
    Opened { siaya, .. } = closed(open_siaya(variously_typed()))
    for text in ["Ng'iya", "Ng’iya", "ng‘iya"] { expect codes_in(look_up(siaya, text)) == "a1" }
    expect codes_in(look_up(siaya, "nyang'oma")) == "b1"
    expect codes_in(look_up(siaya, "ng’")) == "a1 b1"
    for text in ["ngiya", ".", "*"] { expect look_up(siaya, text).body == nothing_found }

    for text in ["muthiga", "MŨTHIGA", "M\u{169}thiga", "Mu\u{303}thiga"] {
      found = look_up(siaya, text)
      expect codes_in(found) == "d1 e1 f1" and pages_of(siaya, text, 2) == ["d1 e1", "f1"]
      expect found.text_at("items.0.profile.name") == "M\u{169}thiga"
      expect found.text_at("items.1.profile.name") == "Mu\u{303}thiga East"
    }
  })
}

test "`limit` counts a search's results, and `next` is given only if there are more" {
  with_server(() => {
    Opened { siaya, .. } = closed(open_siaya(six_villages()))
    first = look_up(siaya, "kogelo", "&limit=2")
    expect codes_in(first) == "b1 e1"
    second = look_up(siaya, "kogelo", "&limit=2&from={first.text_at("next")}")
    expect codes_in(second) == "kogelo-2" and not second.contains("next")

    only = look_up(siaya, "ng'", "&limit=2")
    expect codes_in(only) == "a1 b1" and not only.contains("next")
  })
}

test "a search has at most 200 bytes and a county of the plan, and other lists ignore it" {
  with_server(() => {
    Opened { coordinator, lottery, siaya, .. } = closed(open_siaya(six_villages()))
    for (letter, most) in [("x", 200), ("ũ", 100)] {
      expect look_up(siaya, letter.repeat(most)).body == nothing_found
      expect look_up(siaya, letter.repeat(most + 1)).status() == 400
    }

    expect look_up("{lottery}/counties/busia", "kogelo").status() == 404
    for path in [copy "/lotteries", "{siaya}/officers"] {
      expect coordinator.get("{path}?q={"x".repeat(201)}").int_at("items.size") == 1
    }
  })
}

test "before the deadline, a village is found by its code until it's withdrawn" {
  with_server(() => {
    Opened { ann, siaya, .. } = open_siaya(six_villages())
    seal = ann.get("{siaya}/villages/b1").text_at("seal")
    only_seal = json.object().put("code", "b1").put("seal", seal).finish()
    expect look_up(siaya, "b1").json_at("items") == "[{only_seal}]"

    expect ann.delete("{siaya}/villages/b1").status() == 204
    expect look_up(siaya, "b1").body == no_code_found
  })
}

test "until closing, a search matches no sealed name" {
  with_server(() => {
    Opened { siaya, .. } = open_siaya(six_villages())
    wait(each(0s, day, day * 2))
    expect codes_in(look_up(siaya, "kogelo")) == "kogelo-2"
    expect look_up(siaya, "olengo").body == no_code_found

    // Later names have an "a", which a `next` would give away.
    page = look_up(siaya, "a", "&limit=1")
    expect codes_in(page) == "a1" and not page.contains("next")
  })
}

test "until closing, a search says that names weren't searched, even to their own officer" {
  with_server(() => {
    Opened { ann, siaya, .. } = open_siaya(variously_typed())
    wait(each(0s, day * 2))
    client = [anonymous(), ann][each(0, 1)]
    for text in ["iya", "Ng’iya", "zzz"] {
      expect client.get("{siaya}/villages?q={text.percent_encode()}").body == no_code_found
    }

    by_code = client.get("{siaya}/villages?q=A1")
    expect codes_in(by_code) == "a1" and by_code.json_at("names_searched") == "false"
  })
}

test "each page of a search has `names_searched`, and no other reply does" {
  is_closed = each(false, true)
  with_server(() => {
    opened = open_siaya(variously_typed())
    Opened { coordinator, siaya, .. } = if is_closed { closed(opened) } else { opened }
    for text in ["1", "\u{303}"] {
      first = look_up(siaya, text, "&limit=4")
      second = look_up(siaya, text, "&from={first.text_at("next")}")
      expect codes_in(second) == "e1 f1"
      for page in [first, second] { expect page.json_at("names_searched") == "{is_closed}" }
    }

    for query in ["", "?q="] {
      whole = anonymous().get("{siaya}/villages{query}")
      expect whole.int_at("items.size") == 6 and not whole.contains("names_searched")
    }

    for path in [copy "/lotteries", "{siaya}/officers"] {
      expect not coordinator.get("{path}?q=a").contains("names_searched")
    }
  })
}

test "a search goes on from its cursor, though villages come and go between pages" {
  with_server(() => {
    Opened { ann, siaya, .. } = open_siaya(six_villages())
    first = look_up(siaya, "1", "&limit=2")
    expect codes_in(first) == "a1 b1"

    expect ann.delete("{siaya}/villages/b1").status() == 204
    expect scenes.submit(ann, siaya, village_at(100)).status() == 201
    expect codes_in(look_up(siaya, "1", "&from={first.text_at("next")}")) == "c1 d1 e1 v100"
  })
}

// Returns the codes on each page.
fn pages_of(county: Str, text: Str, limit: Int) -> List<Text> {
  var pages = List<Text>(), from = ""
  loop {
    page = look_up(county, text, "&limit={limit}&from={from}")
    pages.push(codes_in(page))
    if not page.contains("next") { return pages }
    from = page.text_at("next")
  }
}

test "paging gives each result once, in order, whichever villages match" {
  // Each set of these villages has a number, which is in the names of just its members.
  codes: List<Text> = ["b", "a10", "a", "a2", "a-1"]
  var members = Map<Int, List<Text>>(), entries = List<(Text, Text)>()
  for i, code in codes {
    var name = ""
    for set in 1..32 {
      if (set >> i) & 1 == 0 { continue }
      name.add("({set})")
      members.get_or_insert(set, []).push(code)
    }

    entries.push((code, name))
  }

  with_server(() => {
    Opened { siaya, .. } = closed(open_siaya(named(entries)))
    for set, found in members {
      in_order = found.sorted()
      for limit in 1..=6 {
        expected = in_order.chunks(limit).map(page => page.join(" "))
        expect pages_of(siaya, "({set})", limit) == expected
      }
    }
  })
}

// Returns the code, wave and chance of each village in one of a reply's lists.
fn starts_in(reply: Reply, list: Str) -> List<Text> {
  List.filled_by(reply.int_at("{list}.size"), i => {
    ["code", "wave", "chance_first"].map(field => reply.json_at("{list}.{i}.{field}")).join(" ")
  })
}

fn shows_a_start(reply: Reply) -> Bool { reply.contains("wave") or reply.contains("chance_first") }

test "the list shows each village's wave and chance as the draw does, with or without a search" {
  entries = ["b", "a10", "a", "a2", "a-1", "0"].map(code => (copy code, copy "Akala"))
  with_server(() => {
    Opened { ann, siaya, .. } = closed(open_siaya(named(entries), [2, 2, 2]))
    drawn = starts_in(await_outcome(siaya), "villages")
    expect starts_in(anonymous().get("{siaya}/villages"), "items") == drawn
    expect starts_in(look_up(siaya, "1"), "items") == drawn[2..4]

    own = ann.get("{siaya}/villages/b")
    expect own.status() == 200 and not shows_a_start(own)
  })
}

test "a county with no draw can be searched by name, and shows no wave or chance" {
  with_server(() => {
    Opened { siaya, .. } = closed(open_siaya(six_villages(), [2, 2]))
    expect await_outcome(siaya).text_at("reason") == "too_many_villages"
    found = look_up(siaya, "olengo")
    expect codes_in(found) == "c1 kogelo-2" and not shows_a_start(found)
  })
}

test "while the draw is pending, names match but no wave or chance is shown" {
  with_server(() => {
    opened = open_siaya(six_villages())
    set_disk_fault(:slow(1s))
    Opened { siaya, .. } = closed(opened)
    early = look_up(siaya, "olengo")
    expect anonymous().get("{siaya}/draw").text_at("status") == "pending"
    expect codes_in(early) == "c1 kogelo-2" and not shows_a_start(early)
    expect early.json_at("names_searched") == "true"

    drawn = starts_in(await_outcome(siaya), "villages")
    expect starts_in(look_up(siaya, "olengo"), "items") == [drawn[2], drawn[5]]
  })
}
