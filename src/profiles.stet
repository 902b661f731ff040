// The routes by which officers submit sealed profiles, and the public sees them.
import error
import json { Json }
import text_search
import unicode
import server/http { Anyone, Request, Response, SignedIn }
import server/verbs { Verbs }
import ./access
import ./envelope { Contents, Envelope, VillageKey }
import ./paging { PageWanted }
import ./plan { Code }
import ./results { Chance, OutcomeView }
import ./seed { Hash, new_secret }
import ./state { State, database }
import ./village { Profile }

pub fn add_routes(edit router: http.Router<Text>) {
  router.read("GET /lotteries/:id/counties/:county/villages", list)
  router.read("GET /lotteries/:id/counties/:county/villages/:code", show_own)
  router.write("PUT /lotteries/:id/counties/:county/villages/:code", submit)
  router.write("DELETE /lotteries/:id/counties/:county/villages/:code", withdraw)
}

// Only the list shows `wave` and `chance_first`.
pub data VillageView {
  code: Text,
  seal: Hash,
  profile: Profile?,
  salt: Text?,
  wave: Int? = none,
  chance_first: Chance? = none,
}

VillageView is Json

fn view_of(code: Str, envelope: Envelope, opened: Contents?) -> VillageView {
  VillageView { code, seal: envelope.seal, profile: opened?.profile, salt: opened?.salt }
}

type SearchText = Text where it.size <= 200, "must be at most 200 bytes"
data Search is http.Query { q: SearchText = "" }

// Returns what a search compares, which has no case or accents, and one kind of apostrophe. By
// itself, `text_search.fold` would keep the rarer capitals and combining accents. And `fold_full`
// would turn the accent U+0345 into a letter.
fn folded(text: Str) -> Text {
  var usual = ""
  for char in text.chars {
    if Int(char) is not 0x345 | 0x1ab0..=0x1aff | 0x1dc0..=0x1dff | 0xfe20..=0xfe2f {
      usual.push_char(char)
    }
  }

  text_search.fold(unicode.fold_full(usual))
}

// This looks only at what's shown. If it looked at a sealed name, anyone could spell that name out
// from which searches find the village.
fn VillageView.matches(self, text: Str) -> Bool {
  part = folded(text)
  @code.contains(part) or (@profile is some(opened) and folded(opened.name).contains(part))
}

pub data VillagePage is Json { items: List<VillageView>, next: Text?, names_searched: Bool? }

fn list(
  _: Anyone,
  request: Request,
  id: Str,
  county: Str,
  search: Search,
  wanted: PageWanted,
) -> VillagePage {
  database.read(request, state => page_in(state, id, county, search.q, wanted))
}

// It has the wave and the chance that this outcome gives its code, or neither if there's no draw.
spec fn VillageView.agrees_with(self, outcome: OutcomeView) -> Bool {
  :drawn(draw) = outcome else return @wave is none and @chance_first is none
  any placed in draw.villages {
    placed.code == @code and @wave == placed.wave and @chance_first == placed.chance_first
  }
}

pub fn page_in(state: State, id: Str, county: Str, text: Str, wanted: PageWanted) -> VillagePage {
  // Until the reveal, the list has only codes and seals.
  claim if succeeds
      and state.lotteries.row(id) is some(lottery)
      and not lottery.seed.is_revealed() {
    every shown in result.items { shown.profile is none and shown.salt is none }
  }

  claim if results.outcome_in(state, id, county) returns published {
    if succeeds {
      every shown in result.items { shown.agrees_with(published) }
    }
  }

  // Just a search's pages say whether names were searched, which they are from the reveal on.
  claim if succeeds and state.lotteries.row(id) is some(lottery) {
    if text.is_empty() {
      result.names_searched is none
    } else {
      result.names_searched == lottery.seed.is_revealed()
    }
  }

  is_closed = error.found(state.lottery_with_county(id, county)).seed.is_revealed()
  rows = state.envelopes.all().under((id, county))
  page = rows.page<VillageView>(wanted.from, wanted.limit, ((_, _, code), envelope) => {
    search_result(state, (id, county, code), envelope, text)
  })

  names_searched = if text.is_empty() { none } else { some(is_closed) }
  VillagePage { items: page.items, next: page.next, names_searched }
}

// Returns a village's item in the list, or none if the search leaves it out.
fn search_result(state: State, key: VillageKey, envelope: Envelope, text: Str) -> VillageView? {
  // A village is found just by its code or, once the seed is revealed, by its stored name.
  claim if state.lotteries.row(key.0) is some(lottery)
      and state.envelopes.row(key)?.inside() is some(stored) {
    (result is not none)
      == (key.2.contains(folded(text))
        or (lottery.seed.is_revealed() and folded(stored.profile.name).contains(folded(text))))
  }

  claim if result is some(shown) and (shown.profile is not none or shown.salt is not none) {
    state.lotteries.row(key.0) is some(lottery) and lottery.seed.is_revealed()
  }

  claim if results.outcome_in(state, key.0, key.1) returns published {
    if result is some(shown) { shown.agrees_with(published) }
  }

  view = view_of(key.2, envelope, access.open_in_public(state, key))
  if not view.matches(text) { return none }
  placement = results.placement_in(state, key)
  VillageView { ..view, wave: placement?.wave, chance_first: placement?.chance_first }
}

fn show_own(caller: SignedIn<Text>, id: Str, county: Str, code: Code) -> VillageView {
  own_profile(database.state(), caller, (id, county, code))
}

pub fn own_profile(state: State, caller: SignedIn<Text>, key: VillageKey) -> VillageView {
  access.require_officer(state, key, caller.id)
  envelope = error.found(state.envelopes.get(key))
  contents = access.open_as_author(caller, envelope) else fail access.not_yours()
  view_of(key.2, envelope, contents)
}

fn submit(
  caller: SignedIn<Text>,
  request: Request,
  id: Str,
  county: Str,
  code: Code,
  profile: Profile,
) -> Response {
  database.write(request, caller, (state, tx) => {
    contents = Contents { profile, salt: new_secret() }
    put_profile(edit state, (id, county, code), tx.user_id, tx.now, contents)
  })
}

// An officer of the county is in time, and no colleague who still serves has this village.
spec fn may_change(state: State, key: VillageKey, officer: Text, now: Moment) -> Bool {
  (id, county, _) = key
  lottery = state.lotteries.row(id) else return false
  author = state.envelopes.row(key)?.contents.owner else officer
  now < lottery.plan.deadline
    and not lottery.is_locked
    and not lottery.seed.is_revealed()
    and lottery.plan.counties.any(it => it.code == county)
    and state.officers.row((id, county, officer)) is not none
    and (author == officer or state.officers.row((id, county, author)) is none)
}

pub inline fn put_profile(
  edit state: State,
  key: VillageKey,
  officer: Str,
  now: Moment,
  contents: Contents,
) -> Response {
  // A fair submission is accepted, and what's stored is what was sent.
  claim succeeds
    == (may_change(old state, key, officer, now)
      and not (old state).envelopes.has_conflict(key, Envelope(key, officer, contents)))
  claim if succeeds {
    state.envelopes.row(key) is some(stored) and stored.inside() == contents
  }

  access.require_right_to_change(state, key, officer)
  require_open(state, key.0, now)
  envelope = Envelope(key, officer, contents)
  if state.envelopes.has_conflict(key, envelope) {
    fail error.conflict("Another county has a village with this code.", code: "code_taken")
  }

  is_new = not state.envelopes.has(key)
  state.envelopes.put(key, envelope)
  http.json_of(if is_new { 201 } else { 200 }, view_of(key.2, envelope, contents))
}

fn withdraw(
  caller: SignedIn<Text>,
  request: Request,
  id: Str,
  county: Str,
  code: Code,
) -> Response {
  database.write(request, caller, (state, tx) => {
    remove_profile(edit state, (id, county, code), tx.user_id, tx.now)
    http.empty(204)
  })
}

pub inline fn remove_profile(edit state: State, key: VillageKey, officer: Str, now: Moment) {
  claim succeeds
    == (may_change(old state, key, officer, now) and (old state).envelopes.row(key) is not none)
  claim if succeeds { state.envelopes.row(key) is none }

  access.require_right_to_change(state, key, officer)
  require_open(state, key.0, now)
  if not state.envelopes.has(key) { fail error.not_found() }
  state.envelopes.remove(key)
}

fn require_open(state: State, id: Str, now: Moment) {
  if not state.takes_profiles(id, now) {
    fail error.conflict("Profiles can't change after the deadline.", code: "not_open")
  }
}
