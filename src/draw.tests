import ./methods { newest_method }
import ./plan { Capacities, Fallback, Fallbacks, Limits, Percent }
import ./samples { example_plan, no_limits, sample_plan, village_at }
import ./seed { hash_of }

// The defaults are those of the worked examples.
fn draw_siaya(
  villages: [Village],
  capacities: Capacities,
  plan: Plan = example_plan(),
  method: Method = newest_method,
  seed: Text = hash_of("ab"),
) -> Report {
  Inputs {
    plan,
    method,
    county: County { code: "siaya", capacities },
    villages,
    seed,
  }.draw_county()
}

fn plan_within(limits: Limits) -> Plan { Plan { ..sample_plan(), limits } }

fn plan_keeping(min_kept: Int, fallbacks: Fallbacks = []) -> Plan {
  Plan { ..example_plan(), min_kept, fallbacks }
}

fn Outcome.issued(self) -> Draw {
  :drawn(draw) = self else panic("no draw was issued")
  draw
}

test "the poor villages are spread over the waves" {
  villages = [village_at(0, poor: 90), village_at(10, poor: 90), village_at(20), village_at(30)]
  plan = plan_within(Limits { ..no_limits, poverty_gap: 5 })
  draw = draw_siaya(villages, [2, 2], plan, each(1, 2, 3), "{each(0..20)}").outcome.issued()
  expect draw.placements[0].wave != draw.placements[1].wave
  expect draw.kept < sample_plan().schedules
  expect draw.placements[0].times_first + draw.placements[1].times_first == draw.kept
}

test "no draw is issued when the plan can't be met" {
  (pair, neighbors) = ([village_at(0, phones: 80), village_at(10)], [village_at(0), village_at(1)])
  cases: List<(List<Village>, Capacities, Limits, NoDraw)> = [
    ([], [1], no_limits, :too_few_villages),
    (pair, [1, 1, 1], no_limits, :too_few_villages),
    (pair, [1], no_limits, :too_many_villages),
    (pair, [2, 2], Limits { ..no_limits, phone_gap: 79.99 }, :no_schedule_kept),
    (neighbors, [1, 1], no_limits, :no_schedule_kept),
    (neighbors, [2, 2], no_limits, :no_schedule_kept),
  ]

  method = each(1, 2, 3)
  for (villages, capacities, limits, reason) in cases {
    expect draw_siaya(villages, capacities, plan_within(limits), method).outcome == :no_draw(reason)
  }

  just_enough = plan_within(Limits { ..no_limits, phone_gap: 80 })
  expect draw_siaya(pair, [2, 2], just_enough, method).outcome is :drawn(_)
}

test "a group that the first wave can't hold is shown to have no chance" {
  villages = [0, 1, 50].map(step => village_at(step))
  draw = draw_siaya(villages, [1, 2], plan_within(no_limits), each(1, 2, 3)).outcome.issued()
  expect draw.placements == [
    Placement { code: "v0", group: "v0", wave: 1, times_first: 0 },
    Placement { code: "v1", group: "v0", wave: 1, times_first: 0 },
    Placement { code: "v50", group: "v50", wave: 0, times_first: draw.kept },
  ]
}

test "over many seeds, villages go first as often as their chances say" {
  villages = [(0, 100), (1, 100), (20, 300), (30, 50), (40, 150), (50, 200)].map(
    ((step, households)) => village_at(step, households)
  )
  (plan, method) = (plan_within(Limits { ..no_limits, size_gap: 70 }), each(1, 2, 3))
  draws = List.filled_by(1_000, seed => {
    draw_siaya(villages, [2, 4], plan, method, "{seed}").outcome.issued()
  })

  for i in 0..villages.size {
    promised = draws.sum(draw => draw.placements[i].times_first * 1_000 / draw.kept) / 1_000
    went_first = draws.count(draw => draw.placements[i].wave == 0)
    expect (went_first - promised).abs() < 50  // About three standard deviations.
  }
}

type Step = Int where 0 <= it <= 200
type WaveCount = Int where 1 <= it <= 5

test "with room, no limits and a group for each wave, there's always a draw" (
  spots: List<(Step, u8)>,
  wave_count: WaveCount,
  method: Method,
) {
  villages = spots.map(((step, size)) => village_at(step, Int(size) + 1, size))
  group_count = Set.of(village.find_leaders(villages, sample_plan().nearby_meters)).size
  outcome =
    draw_siaya(villages, List.filled(wave_count, 5_000), plan_within(no_limits), method).outcome
  expect (outcome is :drawn(_)) == (group_count >= wave_count)
  if outcome is :drawn(draw) {
    expect draw.kept == sample_plan().schedules
    expect draw.placements.all(it => if it.wave == 0 {
      it.times_first > 0
    } else {
      it.times_first < draw.kept
    })
  }
}

// Groups of these sizes, whose villages are all alike. They're named a1, a2, b1 and so on.
fn in_groups(sizes: [Int]) -> List<Village> {
  var villages = List<Village>()
  for group, size in sizes {
    profile = village_at(group * 100, 100, poor: 30, phones: 70).profile
    name = "z".repeat(group / 25) + "{Char(u8(Int('a') + group % 25))}"
    for number in 1..=size { villages.push(Village { code: "{name}{number}", profile }) }
  }

  villages.sort_by(village => village.code)
  villages
}

fn kept_of_twelve_large_groups(seed: Str) -> Int {
  sizes = List.filled(12, 10) + List.filled(24, 1)
  plan = Plan { ..example_plan(), schedules: 1_000 }
  draw_siaya(in_groups(sizes), List.filled(12, 12), plan, method: 2, seed: seed).outcome
    .issued().kept
}

expect kept_of_twelve_large_groups(hash_of("ab")) == 1_000

test "when each wave has room for one large group, every schedule is kept" (secrets: Text) {
  expect kept_of_twelve_large_groups(hash_of(secrets)) == 1_000
}

fn mixed_groups() -> List<Village> { in_groups([3, 2, 1, 1, 1]) }

fn Draw.first_wave(self) -> List<Code> { @placements.filter(it => it.wave == 0).map(it => it.code) }

test "a worked example, with the large groups dealt first" {
  draw = draw_siaya(mixed_groups(), [4, 4], method: 2).outcome.issued()
  expect (draw.kept, draw.chosen) == (20, 15)
  expect draw.first_wave() == ["a1", "a2", "a3", "e1"]
  expect draw.placements.map(it => it.times_first) == [13, 13, 13, 7, 7, 9, 9, 9]
}

test "the same example, with capacities that differ or by method 1" {
  report = each(
    draw_siaya(mixed_groups(), [4, 5], method: 2),
    draw_siaya(mixed_groups(), [4, 4], method: 1),
  )
  draw = report.outcome.issued()
  expect (draw.kept, draw.chosen) == (13, 8)
  expect draw.first_wave() == ["a1", "a2", "a3", "e1"]
  expect draw.placements.map(it => it.times_first) == [6, 6, 6, 7, 7, 8, 5, 7]
}

test "a try counts the schedules that it discards, by why" {
  for (capacity, discarded) in [(3, Discarded { no_room: 20 }), (5, Discarded { empty_wave: 20 })] {
    expect draw_siaya(in_groups([5]), [capacity, capacity], method: 1).tries
      == [Try { tier: 0, order: :shuffled, largest_group: 5, kept: 0, discarded }]
  }

  expect draw_siaya(in_groups([2, 3]), [5, 5], method: 2).tries == [
    Try {
      tier: 0,
      order: :largest_first,
      largest_group: 3,
      kept: 0,
      discarded: Discarded { size_gap: 20 },
    },
  ]
}

fn trios_and_pairs() -> List<Village> { in_groups([3, 3, 2, 2, 2]) }

test "method 3 falls back on the shuffled order, and method 2 doesn't" {
  [first, second, third] = [1, 2, 3].map(
    method => draw_siaya(trios_and_pairs(), [7, 7], method: method)
  ) else panic("there are three")
  expect first.outcome is :drawn(_) and second.outcome == :no_draw(:no_schedule_kept)
  expect third == Report { outcome: first.outcome, tries: second.tries + first.tries }
}

const tries_of_trios_and_pairs: List<Try> = [
  Try {
    tier: 0,
    order: :largest_first,
    largest_group: 3,
    kept: 0,
    discarded: Discarded { size_gap: 20 },
  },
  Try {
    tier: 0,
    order: :shuffled,
    largest_group: 3,
    kept: 4,
    discarded: Discarded { size_gap: 16 },
  },
]

test "a try that keeps just `min_kept` is the last" {
  report = draw_siaya(trios_and_pairs(), [7, 7], plan_keeping(4))
  expect report.tries == tries_of_trios_and_pairs
  expect report == draw_siaya(trios_and_pairs(), [7, 7])

  draw = report.outcome.issued()
  expect (draw.kept, draw.chosen) == (4, 17)
  expect draw.first_wave() == ["c1", "c2", "d1", "d2", "e1", "e2"]
  expect [0, 6].map(i => draw.placements[i].times_first) == [3, 1]
}

test "there's no draw from fewer than `min_kept`" {
  expect draw_siaya(trios_and_pairs(), [7, 7], plan_keeping(5))
    == Report { outcome: :no_draw(:too_few_kept), tries: tries_of_trios_and_pairs }
}

fn size_gap_of(size_gap: Percent) -> Limits { Limits { ..example_plan().limits, size_gap } }

fn keeping_all(tier: Size, largest_group: Size) -> Try {
  Try { tier, order: :largest_first, largest_group, kept: 20, discarded: Discarded {} }
}

// Both of a tier's tries.
fn keeping_none(tier: Size, largest_group: Size, discarded: Discarded) -> List<Try> {
  Order.all.map(order => Try { tier, order, largest_group, kept: 0, discarded })
}

test "a fallback is used only if both tries before it keep too few" {
  looser: Fallbacks = [Fallback { limits: size_gap_of(50) }]
  expect draw_siaya(trios_and_pairs(), [7, 7], plan_keeping(4, looser))
    == draw_siaya(trios_and_pairs(), [7, 7], plan_keeping(4))

  report = draw_siaya(trios_and_pairs(), [7, 7], plan_keeping(5, looser))
  expect report.tries == tries_of_trios_and_pairs + [keeping_all(1, 3)]

  draw = report.outcome.issued()
  expect (draw.tier, draw.kept, draw.chosen) == (1, 20, 15)
  expect draw.first_wave() == ["b1", "b2", "b3", "c1", "c2", "d1", "d2"]
  expect [0, 3, 6].map(i => draw.placements[i].times_first) == [8, 12, 11]
}

test "each tier groups by its own distance, and each county goes through the tiers by itself" {
  villages = [(1, 0), (2, 4_000), (3, 12_000), (4, 16_000)].map(((number, north)) => {
    var profile = village_at(0, 100, poor: 30, phones: 70).profile
    profile.latitude = village.Degrees.units(north)
    Village { code: "v{number}", profile }
  })

  closer: Fallbacks = [Fallback { nearby_meters: 500 }, Fallback { nearby_meters: 0 }]
  report = draw_siaya(villages, [2, 2], plan_keeping(1, closer))
  expect report.tries == keeping_none(0, 4, Discarded { no_room: 20 }) + [keeping_all(1, 2)]

  draw = report.outcome.issued()
  expect (draw.tier, draw.chosen) == (1, 15)
  expect draw.placements == [
    Placement { code: "v1", group: "v1", wave: 0, times_first: 11 },
    Placement { code: "v2", group: "v1", wave: 0, times_first: 11 },
    Placement { code: "v3", group: "v3", wave: 1, times_first: 9 },
    Placement { code: "v4", group: "v3", wave: 1, times_first: 9 },
  ]

  other = draw_siaya(in_groups([1, 1, 1, 1]), [2, 2], plan_keeping(1, closer))
  expect other.tries == [keeping_all(0, 1)] and other.outcome.issued().tier == 0
}

test "a tier with too few places is skipped" {
  fallbacks: Fallbacks = [
    Fallback { extra_places: 1 },
    Fallback { limits: size_gap_of(40) },
    Fallback { extra_places: 1, limits: size_gap_of(40) },
  ]

  (five, uneven) = (in_groups([1; 5]), keeping_none(1, 1, Discarded { size_gap: 20 }))
  report = draw_siaya(five, [2, 2], plan_keeping(1, fallbacks))
  expect report.tries == uneven + [keeping_all(3, 1)]

  draw = report.outcome.issued()
  expect (draw.tier, draw.chosen) == (3, 15) and draw.first_wave() == ["a1", "b1", "d1"]

  expect draw_siaya(five, [2, 2], plan_keeping(1, copy fallbacks[..2]))
    == Report { outcome: :no_draw(:no_schedule_kept), tries: uneven }
  expect draw_siaya(in_groups([1; 7]), [2, 2], plan_keeping(1, fallbacks))
    == Report { outcome: :no_draw(:too_many_villages), tries: [] }
  expect draw_siaya(in_groups([1]), [2, 2], plan_keeping(1, fallbacks))
    == Report { outcome: :no_draw(:too_few_villages), tries: [] }
}

test "where capacities differ a tier gets one try, and any kept schedule makes it `too_few_kept`" {
  var villages = in_groups([1; 4])
  for i, (poor, phones) in [(20, 60), (20, 80), (40, 60), (40, 80)] {
    villages[i].profile = village_at(i * 100, 100, poor, phones).profile
  }

  one_group = Fallback { nearby_meters: 100_000, extra_places: 1 }
  report = draw_siaya(villages, [2, 3], plan_keeping(20, [one_group]))
  expect report.outcome == :no_draw(:too_few_kept)
  expect report.tries == [
    Try {
      tier: 0,
      order: :shuffled,
      largest_group: 1,
      kept: 5,
      discarded: Discarded { poverty_gap: 8, phone_gap: 7 },
    },
    Try {
      tier: 1,
      order: :shuffled,
      largest_group: 4,
      kept: 0,
      discarded: Discarded { empty_wave: 20 },
    },
  ]
}

test "a schedule counts under its first fault, whichever waves have it" {
  var villages = in_groups([1; 3])
  villages[1].profile.poor_households = 90
  villages[2].profile = village_at(200, 200, poor: 60, phones: 140).profile
  expect draw_siaya(villages, [1, 1, 1]).tries == keeping_none(0, 1, Discarded { size_gap: 20 })
}

test "the most extra places can be added to the largest capacity" {
  roomy = Fallback { extra_places: 5_000, limits: no_limits }
  report = draw_siaya(in_groups([2, 1]), [5_000, 5_000], plan_keeping(1, [roomy]))
  expect report.outcome.issued().tier == 1
}
