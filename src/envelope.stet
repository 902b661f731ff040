// A sealed profile. Its seal is public from the start, and shows later that nothing was swapped.
import server/private_rows { Private }
import ./seed { Hash, hash_of }
import ./village { Profile }

// The lottery, the county and the village's code.
pub type VillageKey = (Text, Text, Text)

// Without the salt, anyone could find a profile's numbers by hashing guesses.
pub data Contents { profile: Profile, salt: Text }

// The contents' owner is the officer who submitted them.
pub data Envelope { seal: Hash, contents: Private<Contents> }

pub fn Envelope.new(key: VillageKey, officer_id: Str, contents: Contents) -> Envelope {
  Envelope { seal: seal_of(key, contents), contents: Private(officer_id, contents) }
}

// Lets claims speak of what's inside. Code has to go through access.stet.
pub spec fn Envelope.inside(self) -> Contents? {
  @contents.read(private_rows.read_as(@contents.owner))
}

// The name comes last, since it's the only part that may have a slash.
pub fn seal_of(key: VillageKey, contents: Contents) -> Hash {
  (id, county, code) = key
  Profile { name, latitude, longitude, households, poor_households, phone_households } =
    contents.profile
  place = "{id}/{county}/{code}/{latitude.units}/{longitude.units}"
  hash_of("{contents.salt}/{place}/{households}/{poor_households}/{phone_households}/{name}")
}
