// The route by which anyone lists a county's villages, or looks one up.
import error
import json { Json }
import server/http { Anyone, Request }
import server/verbs { Verbs }
import ./access
import ./envelope { Envelope, VillageKey }
import ./paging { PageWanted }
import ./results { Chance, OutcomeView }
import ./search { Search, folded, matches }
import ./seed { Hash }
import ./state { State, database }
import ./village { Profile }

pub fn add_routes(edit router: http.Router<Text>) {
  router.read("GET /lotteries/:id/counties/:county/villages", list)
}

data VillageView {
  code: Text,
  seal: Hash,
  profile: Profile?,
  salt: Text?,
  wave: Int?,
  chance_first: Chance?,
}

data VillagePage is Json { items: List<VillageView>, next: Text?, names_searched: Bool? }

fn list(
  _: Anyone,
  request: Request,
  id: Str,
  county: Str,
  search: Search,
  wanted: PageWanted,
) -> VillagePage {
  database.read(request, state => page_in(state, id, county, search.q, wanted))
}

// It has the wave and the chance that this outcome gives its code, or neither if there's no draw.
spec fn VillageView.agrees_with(self, outcome: OutcomeView) -> Bool {
  :drawn(draw) = outcome else return @wave is none and @chance_first is none
  any placed in draw.villages {
    placed.code == @code and @wave == placed.wave and @chance_first == placed.chance_first
  }
}

fn page_in(state: State, id: Str, county: Str, text: Str, wanted: PageWanted) -> VillagePage {
  // Until the reveal, the list has only codes and seals.
  claim if succeeds
      and state.lotteries.row(id) is some(lottery)
      and not lottery.seed.is_revealed() {
    every shown in result.items { shown.profile is none and shown.salt is none }
  }

  claim if results.outcome_in(state, id, county) returns published {
    if succeeds {
      every shown in result.items { shown.agrees_with(published) }
    }
  }

  // Just a search's pages say whether names were searched, which they are from the reveal on.
  claim if succeeds and state.lotteries.row(id) is some(lottery) {
    if text.is_empty() {
      result.names_searched is none
    } else {
      result.names_searched == lottery.seed.is_revealed()
    }
  }

  is_closed = error.found(state.lottery_with_county(id, county)).seed.is_revealed()
  rows = state.envelopes.all().under((id, county))
  page = rows.page<VillageView>(wanted.from, wanted.limit, ((_, _, code), envelope) => {
    list_item(state, (id, county, code), envelope, text)
  })

  names_searched = if text.is_empty() { none } else { some(is_closed) }
  VillagePage { items: page.items, next: page.next, names_searched }
}

// Returns what the list shows of a village, or none if `text` leaves it out. The plain list has an
// empty text, which leaves none out.
fn list_item(state: State, key: VillageKey, envelope: Envelope, text: Str) -> VillageView? {
  // A village is found just by its code or, once the seed is revealed, by its stored name.
  claim if state.lotteries.row(key.0) is some(lottery)
      and state.envelopes.row(key)?.inside() is some(stored) {
    (result is not none)
      == (key.2.contains(folded(text))
        or (lottery.seed.is_revealed() and folded(stored.profile.name).contains(folded(text))))
  }

  claim if result is some(shown) and (shown.profile is not none or shown.salt is not none) {
    state.lotteries.row(key.0) is some(lottery) and lottery.seed.is_revealed()
  }

  claim if results.outcome_in(state, key.0, key.1) returns published {
    if result is some(shown) { shown.agrees_with(published) }
  }

  // This looks only at what's public. If it looked at a sealed name, anyone could spell that name
  // out from which searches find the village.
  opened = access.open_in_public(state, key)
  if not matches(text, key.2, opened?.profile.name) { return none }

  placement = results.placement_in(state, key)
  VillageView {
    code: key.2,
    seal: envelope.seal,
    profile: opened?.profile,
    salt: opened?.salt,
    wave: placement?.wave,
    chance_first: placement?.chance_first,
  }
}
