// The routes by which officers submit sealed profiles, and the public sees them.
import error
import json { Json }
import server/http { Anyone, Request, Response, SignedIn }
import server/verbs { Verbs }
import ./access
import ./envelope { Contents, Envelope, VillageKey }
import ./paging { Listing, PageWanted }
import ./plan { Code }
import ./seed { Hash, new_secret }
import ./state { State, database }
import ./village { Profile }

pub fn add_routes(edit router: http.Router<Text>) {
  router.read("GET /lotteries/:id/counties/:county/villages", list)
  router.read("GET /lotteries/:id/counties/:county/villages/:code", show_own)
  router.write("PUT /lotteries/:id/counties/:county/villages/:code", submit)
  router.write("DELETE /lotteries/:id/counties/:county/villages/:code", withdraw)
}

data VillageView is Json { code: Text, seal: Hash, profile: Profile?, salt: Text? }

fn view_of(code: Str, envelope: Envelope, opened: Contents?) -> VillageView {
  VillageView { code, seal: envelope.seal, profile: opened?.profile, salt: opened?.salt }
}

fn list(
  _: Anyone,
  request: Request,
  id: Str,
  county: Str,
  wanted: PageWanted,
) -> Listing<VillageView> {
  database.read(request, state => {
    _ = error.found(state.lottery_with_county(id, county))
    rows = state.envelopes.all().under((id, county))
    page = rows.page(wanted.from, wanted.limit, (key, envelope) => {
      view_of(key.2, envelope, access.open_in_public(state, key))
    })

    Listing { items: page.items, next: page.next }
  })
}

fn show_own(caller: SignedIn<Text>, id: Str, county: Str, code: Code) -> VillageView {
  state = database.state()
  access.require_officer(state, (id, county, code), caller.id)
  envelope = error.found(state.envelopes.get((id, county, code)))
  contents = access.open_as_author(caller, envelope) else fail access.not_yours()
  view_of(code, envelope, contents)
}

fn submit(
  caller: SignedIn<Text>,
  request: Request,
  id: Str,
  county: Str,
  code: Code,
  profile: Profile,
) -> Response {
  key: VillageKey = (id, county, code)
  database.write(request, caller, (state, tx) => {
    access.require_right_to_change(state, key, tx.user_id)
    require_open(state, id, tx.now)
    contents = Contents { profile, salt: new_secret() }
    envelope = Envelope(key, tx.user_id, contents)
    if state.envelopes.has_conflict(key, envelope) {
      fail error.conflict("Another county has a village with this code.", code: "code_taken")
    }

    is_new = not state.envelopes.has(key)
    state.envelopes.put(key, envelope)
    http.json_of(if is_new { 201 } else { 200 }, view_of(code, envelope, contents))
  })
}

fn withdraw(
  caller: SignedIn<Text>,
  request: Request,
  id: Str,
  county: Str,
  code: Code,
) -> Response {
  key: VillageKey = (id, county, code)
  database.write(request, caller, (state, tx) => {
    access.require_right_to_change(state, key, tx.user_id)
    require_open(state, id, tx.now)
    if not state.envelopes.has(key) { fail error.not_found() }
    state.envelopes.remove(key)
    http.empty(204)
  })
}

fn require_open(state: State, id: Str, now: Moment) {
  if not state.is_open(id, now) {
    fail error.conflict("Profiles can't change after the deadline.", code: "not_open")
  }
}
