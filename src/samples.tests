// Values that several files of tests share.
import time
import ./plan { County, Limits, Plan }
import ./village { Degrees, HouseholdCount, Households, Profile, Village }

pub const no_limits = Limits { size_gap: 100, poverty_gap: 100, phone_gap: 100 }

// Its deadline is just under a day after a scene begins.
pub fn sample_plan() -> Plan {
  Plan {
    title: "Lake region",
    deadline: time.parse("2027-03-02T09:00:00Z") else panic("that's a time"),
    nearby_meters: 1_000,
    schedules: 50,
    limits: Limits { size_gap: 20, poverty_gap: 10, phone_gap: 10 },
    counties: [
      County { code: "siaya", capacities: [2, 2] },
      County { code: "busia", capacities: [1, 1] },
    ],
    audit_seconds: 5,
    min_kept: 1,
    fallbacks: [],
  }
}

pub fn plan_due(deadline: Moment) -> Plan { Plan { ..sample_plan(), deadline } }

// The plan of the worked examples.
pub fn example_plan() -> Plan {
  Plan {
    ..sample_plan(),
    schedules: 20,
    limits: Limits { size_gap: 10, poverty_gap: 5, phone_gap: 5 },
  }
}

// A village on the equator. Each step east is 111 meters.
pub fn village_at(
  steps_east: Int,
  households: Households = 100,
  poor: HouseholdCount = 0,
  phones: HouseholdCount = 0,
) -> Village {
  Village {
    code: "v{steps_east}",
    profile: Profile {
      name: "Village {steps_east}",
      latitude: 0,
      longitude: Degrees.units(34_000_000 + steps_east * 1_000),
      households,
      poor_households: poor,
      phone_households: phones,
    },
  }
}
