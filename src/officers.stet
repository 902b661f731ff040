// The routes by which a coordinator says who may submit a county's profiles. Officers sign up by
// themselves, so that no coordinator knows a password that would open their profiles.
import error
import json { Json }
import server/http { Request, Response, Staff }
import server/verbs { Verbs }
import ./paging { Listing, PageWanted }
import ./state { Officer, database }

pub fn add_routes(edit router: http.Router<Text>) {
  router.read("GET /lotteries/:id/counties/:county/officers", list)
  router.write("PUT /lotteries/:id/counties/:county/officers/:name", appoint)
  router.write("DELETE /lotteries/:id/counties/:county/officers/:name", dismiss)
}

data OfficerView is Json { name: Text }

fn list(
  _: Staff<Text>,
  request: Request,
  id: Str,
  county: Str,
  wanted: PageWanted,
) -> Listing<OfficerView> {
  database.read(request, state => {
    _ = error.found(state.lottery_with_county(id, county))
    rows = state.officers.all().under((id, county))
    page = rows.page(wanted.from, wanted.limit, (_, officer) => OfficerView { name: officer.name })
    Listing { items: page.items, next: page.next }
  })
}

fn appoint(
  coordinator: Staff<Text>,
  request: Request,
  id: Str,
  county: Str,
  name: Str,
) -> Response {
  database.write(request, coordinator, (state, tx) => {
    _ = error.found(state.lottery_with_county(id, county))
    member = error.found(tx.members.by_name(name))
    state.officers.put((id, county, member.id), Officer { name: member.name })
    http.empty(204)
  })
}

fn dismiss(
  coordinator: Staff<Text>,
  request: Request,
  id: Str,
  county: Str,
  name: Str,
) -> Response {
  database.write(request, coordinator, (state, tx) => {
    member = error.found(tx.members.by_name(name))
    if not state.is_officer(id, county, member.id) { fail error.not_found() }
    state.officers.remove((id, county, member.id))
    tx.withhold_stored_responses(member.id)
    http.empty(204)
  })
}
