// Proves that replies don't depend on what's sealed. Each function swaps a secret for another, and
// compares the replies with and without the swap. Nothing calls this code.
//
// A proof can't compare two walks of a table, so the lists are left to the tests.
import error
import server/http { SignedIn }
import ./envelope { Contents, Envelope, VillageKey }
import ./lotteries
import ./profiles
import ./results
import ./seed { Seed, hash_of }
import ./state { Lottery, State }

pub type Swap = profile(VillageKey, Contents) | service_secret(id: Text, other: Text)

// Returns none if `viewer` may know the secret. A swapped profile keeps its public seal.
fn Swap.applied_to(self, state: State, viewer: Str) -> State? {
  var swapped = copy state
  match self {
    :profile(key, other) => {
      (lottery, sealed) = (try state.lotteries.get(key.0), try state.envelopes.get(key))
      author = sealed.contents.owner
      if lottery.seed.is_revealed() or author == viewer { return none }
      swapped.envelopes.put(key, Envelope { ..Envelope(key, author, other), seal: sealed.seal })
    }
    :service_secret(id, other) => {
      lottery = try state.lotteries.get(id)
      if lottery.seed.is_revealed() { return none }
      swapped.lotteries.put(id, with_secret(lottery, other))
    }
  }

  swapped
}

fn with_secret(lottery: Lottery, other: Str) -> Lottery {
  Lottery { ..lottery, seed: Seed(lottery.seed.coordinator_commitment, other) }
}

type Answer<T> = replied(T) | refused(error.Error)

fn answer<T>(take state: State, respond: fn(edit State) -> T fails error.Error) -> Answer<T> {
  // allow(lost-edit): only the reply is compared.
  :replied(respond(edit state) catch refusal { return :refused(refusal) })
}

inline fn Swap.goes_unnoticed<T>(
  self,
  state: State,
  viewer: Str,
  respond: fn(edit State) -> T fails error.Error,
) -> ProofOnly<Bool> fails nothing {
  swapped = @applied_to(state, viewer) else return proof_only(true)
  (before, after) = (answer(copy state, respond), answer(swapped, respond))
  proof_only(identical(before, after))
}

pub fn rereading_tells_nothing(
  state: State,
  swap: Swap,
  caller: SignedIn<Text>,
  key: VillageKey,
) -> ProofOnly<Bool> {
  claim result

  swap.goes_unnoticed(state, caller.id, world => profiles.own_profile(world, caller, key))
}

pub fn draws_tell_nothing(
  state: State,
  swap: Swap,
  viewer: Str,
  id: Str,
  county: Str,
) -> ProofOnly<Bool> {
  claim result

  swap.goes_unnoticed(state, viewer, world => results.outcome_in(world, id, county))
}

pub fn submitting_tells_nothing(
  state: State,
  swap: Swap,
  key: VillageKey,
  officer: Str,
  now: Moment,
  sent: Contents,
) -> ProofOnly<Bool> {
  claim result

  // A proof can't compare two indexes, so the check for a taken code is left to the tests.
  new = Envelope(key, officer, sent)
  swapped = swap.applied_to(state, officer) else return proof_only(true)
  if swapped.envelopes.has_conflict(key, new) != state.envelopes.has_conflict(key, new) {
    return proof_only(true)
  }

  swap.goes_unnoticed(
    state,
    officer,
    world => profiles.put_profile(edit world, key, officer, now, sent),
  )
}

pub fn withdrawing_tells_nothing(
  state: State,
  swap: Swap,
  key: VillageKey,
  officer: Str,
  now: Moment,
) -> ProofOnly<Bool> {
  claim result

  swap.goes_unnoticed(
    state,
    officer,
    world => profiles.remove_profile(edit world, key, officer, now),
  )
}

// This compares whether it's refused, and how. One that succeeds is meant to tell.
pub fn refused_closing_tells_nothing(
  state: State,
  swap: Swap,
  viewer: Str,
  id: Str,
  given: Str,
  now: Moment,
) -> ProofOnly<Bool> {
  claim result

  swap.goes_unnoticed(state, viewer, world => {
    _ = lotteries.reveal_seed(edit world, id, given, now)
  })
}

pub fn lotteries_tell_only_the_hash(id: Str, lottery: Lottery, other: Str) -> Bool {
  claim result

  if lottery.seed.is_revealed() { return true }
  var expected = lotteries.view_of(id, lottery)
  expected.service_commitment = hash_of(other)
  lotteries.view_of(id, with_secret(lottery, other)) == expected
}
