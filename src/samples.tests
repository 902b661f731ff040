// Values that several files of tests share.
import time
import ./plan { County, Limits, Plan }

pub const no_limits = Limits { size_gap: 100, poverty_gap: 100, phone_gap: 100 }

// Its deadline is just under a day after a scene begins.
pub fn sample_plan() -> Plan {
  Plan {
    title: "Lake region",
    deadline: time.parse("2027-03-02T09:00:00Z") else panic("that's a time"),
    nearby_meters: 1_000,
    schedules: 50,
    limits: Limits { size_gap: 20, poverty_gap: 10, phone_gap: 10 },
    counties: [
      County { code: "siaya", capacities: [2, 2] },
      County { code: "busia", capacities: [1, 1] },
    ],
  }
}
