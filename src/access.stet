// Who may open an envelope, and who may change one. Nothing else can look inside one.
import error
import server/http { SignedIn }
import server/private_rows
import server/saved_state { Tx }
import ./envelope { Contents, Envelope, VillageKey, seal_of }
import ./state { State }

pub fn open_as_author(caller: SignedIn<Text>, envelope: Envelope) -> Contents? {
  claim if result is not none { envelope.contents.owner == caller.id }

  envelope.contents.read(private_rows.read_as(caller.id))
}

pub fn open_in_public(state: State, key: VillageKey) -> Contents? {
  claim if result is not none {
    state.lotteries.row(key.0) is some(its_lottery) and its_lottery.seed.is_revealed()
  }

  claim if result is not none {
    state.envelopes.row(key) is some(stored) and result == stored.inside()
  }

  if state.lotteries.read(key.0, lottery => lottery.seed.is_revealed()) != true { return none }
  envelope = try state.envelopes.get(key)
  envelope.contents.read(private_rows.read_as(envelope.contents.owner))
}

// Opens the envelope as the user who is saving it, and gives out nothing of what's inside.
pub fn has_true_seal(tx: Tx, key: VillageKey, envelope: Envelope) -> Bool {
  claim result
    == (envelope.contents.owner == tx.user_id
      and envelope.inside() is some(inside)
      and envelope.seal == seal_of(key, inside))

  contents = envelope.contents.read(private_rows.read_as(tx.user_id)) else return false
  envelope.seal == seal_of(key, contents)
}

pub fn require_officer(state: State, key: VillageKey, member_id: Str) {
  (id, county, _) = key
  _ = error.found(state.lottery_with_county(id, county))
  if not state.is_officer(id, county, member_id) {
    fail error.forbidden("You aren't an officer of this county.", code: "not_an_officer")
  }
}

// Once an officer is dismissed, the county's others may replace or withdraw what they submitted.
// Otherwise a false profile could never be taken out.
pub fn require_right_to_change(state: State, key: VillageKey, member_id: Str) {
  require_officer(state, key, member_id)
  (id, county, _) = key
  envelope = state.envelopes.get(key) else return
  author = envelope.contents.owner
  if author != member_id and state.is_officer(id, county, author) { fail not_yours() }
}

pub fn not_yours() -> error.Error {
  error.forbidden("Another officer submitted this village.", code: "not_yours")
}
