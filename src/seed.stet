// A lottery's seed comes from two secrets, whose hashes are published when it's announced. The
// service keeps one, and the coordinator keeps the other until closing. So neither the coordinator
// nor someone who reads the server's disk can foresee the draw alone.
import codec
import json { Json }
import sha256
import server/store

pub type Hash = Text where is_hash(it), "must be a SHA-256 hash in lower-case hex"

fn is_hash(text: Str) -> Bool {
  text.size == 64 and text.bytes.all(byte => byte is '0'..='9' | 'a'..='f')
}

pub fn hash_of(text: Str) -> Hash { codec.hex(sha256.sha256(text)) }

// An unset shell variable gives this commitment.
pub fn commits_to_empty_secret(commitment: Hash) -> Bool { commitment == hash_of("") }

pub fn new_secret() -> Text { codec.hex(Random.bytes(32)) }

pub type Seed {
  pub readonly coordinator_commitment: Hash,
  service_secret: Text,
  coordinator_secret: Text? = none,
}

pub Seed is store.Row

pub fn Seed.new(coordinator_commitment: Hash, service_secret: Str) -> Seed {
  Seed { coordinator_commitment, service_secret }
}

pub fn Seed.service_commitment(self) -> Hash { hash_of(@service_secret) }

pub fn Seed.is_revealed(self) -> Bool { @coordinator_secret is not none }

// Returns false if `given` isn't the secret that the coordinator committed to.
pub fn Seed.reveal_with(edit self, given: Str) -> Bool {
  require not @is_revealed()
  claim result == (hash_of(given) == @coordinator_commitment)
  claim result == @is_revealed()

  if hash_of(given) != @coordinator_commitment { return false }
  @coordinator_secret = given
  true
}

// The only change that a seed may undergo is being revealed by the secret that was committed to.
pub fn Seed.may_become(self, later: Seed) -> Bool {
  if self == later { return true }
  given = later.coordinator_secret else return false
  self == Seed { ..later, coordinator_secret: none } and hash_of(given) == @coordinator_commitment
}

pub data Revealed { service_secret: Text, coordinator_secret: Text, seed: Hash }
pub Revealed is Json

// This is the only way to get a secret out of a Seed.
pub fn Seed.revealed(self) -> Revealed? {
  claim (result is not none) == @is_revealed()
  claim if result is some(shown) {
    hash_of(shown.service_secret) == @service_commitment()
      and shown.coordinator_secret == @coordinator_secret
      and shown.seed == hash_of("{shown.service_secret}{shown.coordinator_secret}")
  }

  coordinator_secret = try @coordinator_secret
  seed = hash_of("{@service_secret}{coordinator_secret}")
  Revealed { service_secret: @service_secret, coordinator_secret, seed }
}
