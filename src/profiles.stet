// The routes by which officers submit, reread and withdraw their sealed profiles.
import error
import json { Json }
import server/http { Anyone, Request, Response, SignedIn }
import server/verbs { Verbs }
import ./access
import ./envelope { Contents, Envelope, VillageKey }
import ./plan { Code }
import ./seed { Hash, new_secret }
import ./state { State, database }
import ./village { Profile }

pub fn add_routes(edit router: http.Router<Text>) {
  router.read("GET /lotteries/:id/counties/:county/villages/:code", show_own)
  router.write("PUT /lotteries/:id/counties/:county/villages/:code", submit)
  router.write("DELETE /lotteries/:id/counties/:county/villages/:code", withdraw)
}

// What an officer is shown of their own profile.
pub data Receipt is Json { code: Text, seal: Hash, profile: Profile, salt: Text }

fn receipt_of(code: Str, envelope: Envelope, contents: Contents) -> Receipt {
  Receipt { code, seal: envelope.seal, profile: contents.profile, salt: contents.salt }
}

fn show_own(caller: SignedIn<Text>, id: Str, county: Str, code: Code) -> Receipt {
  own_profile(database.state(), caller, (id, county, code))
}

pub fn own_profile(state: State, caller: SignedIn<Text>, key: VillageKey) -> Receipt {
  access.require_officer(state, key, caller.id)
  envelope = error.found(state.envelopes.get(key))
  contents = access.open_as_author(caller, envelope) else fail access.not_yours()
  receipt_of(key.2, envelope, contents)
}

fn submit(
  caller: SignedIn<Text>,
  request: Request,
  id: Str,
  county: Str,
  code: Code,
  profile: Profile,
) -> Response {
  database.write(request, caller, (state, tx) => {
    contents = Contents { profile, salt: new_secret() }
    put_profile(edit state, (id, county, code), tx.user_id, tx.now, contents)
  })
}

// An officer of the county is in time, and no colleague who still serves has this village.
spec fn may_change(state: State, key: VillageKey, officer: Text, now: Moment) -> Bool {
  (id, county, _) = key
  lottery = state.lotteries.row(id) else return false
  author = state.envelopes.row(key)?.contents.owner else officer
  now < lottery.plan.deadline
    and not lottery.is_locked
    and not lottery.seed.is_revealed()
    and lottery.plan.counties.any(it => it.code == county)
    and state.officers.row((id, county, officer)) is not none
    and (author == officer or state.officers.row((id, county, author)) is none)
}

pub inline fn put_profile(
  edit state: State,
  key: VillageKey,
  officer: Str,
  now: Moment,
  contents: Contents,
) -> Response {
  // A fair submission is accepted, and what's stored is what was sent.
  claim succeeds
    == (may_change(old state, key, officer, now)
      and not (old state).envelopes.has_conflict(key, Envelope(key, officer, contents)))
  claim if succeeds {
    state.envelopes.row(key) is some(stored) and stored.inside() == contents
  }

  access.require_right_to_change(state, key, officer)
  require_open(state, key.0, now)
  envelope = Envelope(key, officer, contents)
  if state.envelopes.has_conflict(key, envelope) {
    fail error.conflict("Another county has a village with this code.", code: "code_taken")
  }

  is_new = not state.envelopes.has(key)
  state.envelopes.put(key, envelope)
  http.json_of(if is_new { 201 } else { 200 }, receipt_of(key.2, envelope, contents))
}

fn withdraw(
  caller: SignedIn<Text>,
  request: Request,
  id: Str,
  county: Str,
  code: Code,
) -> Response {
  database.write(request, caller, (state, tx) => {
    remove_profile(edit state, (id, county, code), tx.user_id, tx.now)
    http.empty(204)
  })
}

pub inline fn remove_profile(edit state: State, key: VillageKey, officer: Str, now: Moment) {
  claim succeeds
    == (may_change(old state, key, officer, now) and (old state).envelopes.row(key) is not none)
  claim if succeeds { state.envelopes.row(key) is none }

  access.require_right_to_change(state, key, officer)
  require_open(state, key.0, now)
  if not state.envelopes.has(key) { fail error.not_found() }
  state.envelopes.remove(key)
}

fn require_open(state: State, id: Str, now: Moment) {
  if not state.takes_profiles(id, now) {
    fail error.conflict("Profiles can't change after the deadline.", code: "not_open")
  }
}
