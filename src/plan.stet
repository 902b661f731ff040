// What a coordinator fixes when they announce a lottery, before any profile comes in.
import json { Json }

// Names a county or a village, in paths and in what's hashed. It has only one spelling, so that
// nothing can be entered twice by a change of case.
pub type Code = Text where is_code(it), "must be 1 to 64 lower-case letters, digits or hyphens"

fn is_code(text: Str) -> Bool {
  1 <= text.size <= 64 and text.bytes.all(byte => byte is 'a'..='z' | '0'..='9' | '-')
}

pub type Name = Text where is_name(it), "must be one line of 1 to 200 bytes"

fn is_name(text: Str) -> Bool {
  text.size <= 200 and not text.is_blank() and text.bytes.all(byte => byte >= ' ')
}

pub type Hundredths = Decimal(2)
pub type Percent = Hundredths where 0 <= it <= 100

// How far any two waves of a county may differ.
pub data Limits {
  size_gap: Percent,     // in households, as a percentage of the larger wave's
  poverty_gap: Percent,  // in the share of households that are poor, in percentage points
  phone_gap: Percent,    // in the share of households that have a phone, in percentage points
}

// A quota, which bounds the time that a county's draw can take.
pub const max_villages_per_county = 5_000

// The most villages that a wave can enroll.
pub type Capacity = Int where 1 <= it <= max_villages_per_county
pub type Capacities = List<Capacity> where 1 <= it.size <= 24, "must list 1 to 24 waves"

pub data County { code: Code, capacities: Capacities }

pub type Counties = List<County>
  where 1 <= it.size <= 47 and are_distinct(it), "must list 1 to 47 different counties"

fn are_distinct(counties: [County]) -> Bool {
  counties.all(county => counties.count(other => other.code == county.code) == 1)
}

pub type Meters = Int where 0 <= it <= 100_000
pub type ScheduleCount = Int where 1 <= it <= 100_000
pub type AuditSeconds = Int where 1 <= it <= 2_592_000
const default_audit_seconds = 86_400

const max_extra_places = 5_000
pub type ExtraPlaces = Int where 0 <= it <= max_extra_places

// What a county is drawn on in one tier.
pub data Terms { nearby_meters: Meters, limits: Limits, extra_places: ExtraPlaces }

// A wave's capacity, with a tier's extra places.
pub type TierCapacity = Int where 1 <= it <= max_villages_per_county + max_extra_places
pub type TierCapacities = List<TierCapacity> where 1 <= it.size <= 24

pub fn Terms.capacities(self, county: County) -> TierCapacities {
  claim result.size == county.capacities.size
    and every wave, capacity in result { capacity == county.capacities[wave] + @extra_places }

  List<TierCapacity>.filled_by(
    county.capacities.size,
    wave => county.capacities[wave] + @extra_places,
  )
}

// A later tier's terms. What it leaves out comes from tier 0, and not from the tier before it.
pub data Fallback {
  nearby_meters: Meters? = none,
  limits: Limits? = none,
  extra_places: ExtraPlaces? = none,
}

pub Fallback is Json { null_is_none = false }

pub type Fallbacks = List<Fallback> where it.size <= 3, "must list at most 3 fallbacks"

fn tiers_of(nearby_meters: Meters, limits: Limits, fallbacks: Fallbacks) -> List<Terms> {
  [Terms { nearby_meters, limits, extra_places: 0 }] + fallbacks.map(fallback => Terms {
    nearby_meters: fallback.nearby_meters else nearby_meters,
    limits: fallback.limits else limits,
    extra_places: fallback.extra_places else 0,
  })
}

fn all_differ(tiers: [Terms]) -> Bool {
  tiers.all(terms => tiers.count(other => other == terms) == 1)
}

pub data Plan {
  title: Name,
  deadline: Moment,          // Profiles are taken until then, and then the lottery is locked.
  nearby_meters: Meters,     // Villages that are at most this far apart start together.
  schedules: ScheduleCount,  // How many to generate in each county.
  limits: Limits,
  counties: Counties,

  // How long closing waits after the lock. A stored plan lacks it only if it was announced before
  // there was a wait.
  audit_seconds: AuditSeconds? = none,

  // A stored plan has these only if its lottery has method 3.
  min_kept: ScheduleCount? = none,
  fallbacks: Fallbacks? = none,
}
  where (min_kept else 1) <= schedules, "can't have a min_kept above its schedules",
    if fallbacks is some(given) { all_differ(tiers_of(nearby_meters, limits, given)) },
    "can't have two tiers with the same terms"

pub Plan is Json { null_is_none = false }

pub fn Plan.county(self, code: Str) -> County? {
  @counties.first_where(county => county.code == code)
}

// The fewest kept schedules that a county may be drawn from.
pub fn Plan.fewest_to_keep(self) -> ScheduleCount { @min_kept else 1 }

// The plan's own terms are tier 0, and its fallbacks follow.
pub fn Plan.tiers(self) -> List<Terms> {
  claim result.first() == Terms { nearby_meters: @nearby_meters, limits: @limits, extra_places: 0 }
  claim result.size == 1 + (@fallbacks?.size else 0)
  claim if @fallbacks is some(given) {
    every i, fallback in given {
      result[i + 1].nearby_meters == (fallback.nearby_meters else @nearby_meters)
        and result[i + 1].limits == (fallback.limits else @limits)
        and result[i + 1].extra_places == (fallback.extra_places else 0)
    }
  }

  tiers_of(@nearby_meters, @limits, @fallbacks else [])
}

pub fn Plan.is_filled_in(self) -> Bool {
  @min_kept is not none and @fallbacks is some(given) and given.all(it => {
    it.nearby_meters is not none and it.limits is not none and it.extra_places is not none
  })
}

// Returns the plan as it's published, with nothing left out.
pub fn Plan.filled_in(self) -> Plan {
  claim result.is_filled_in() and result.audit_seconds is not none
  claim result.tiers() == @tiers() and result.fewest_to_keep() == @fewest_to_keep()

  fallbacks = @tiers()[1..].map(terms => Fallback {
    nearby_meters: terms.nearby_meters,
    limits: terms.limits,
    extra_places: terms.extra_places,
  })

  Plan {
    ..self,
    audit_seconds: @audit_seconds else default_audit_seconds,
    min_kept: @fewest_to_keep(),
    fallbacks,
  }
}
