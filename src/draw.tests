import ./plan { Capacities, Fallback, Fallbacks, Limits, Percent }
import ./samples { example_plan, no_limits, sample_plan, village_at }
import ./seed { hash_of }

fn outcome_of(
  villages: [Village],
  capacities: Capacities,
  limits: Limits,
  seed: Str = "seed",
  method: Method = 2,
) -> Outcome {
  (plan, county) = (Plan { ..sample_plan(), limits }, County { code: "siaya", capacities })
  Inputs { plan, method, county, villages, seed }.draw_county().outcome
}

fn Outcome.issued(self) -> Draw {
  :drawn(draw) = self else panic("no draw was issued")
  draw
}

test "the poor villages are spread over the waves" {
  villages = [village_at(0, poor: 90), village_at(10, poor: 90), village_at(20), village_at(30)]
  limits = Limits { ..no_limits, poverty_gap: 5 }
  draw = outcome_of(villages, [2, 2], limits, "{each(0..20)}", each(1, 2, 3)).issued()
  expect draw.placements[0].wave != draw.placements[1].wave
  expect draw.kept < sample_plan().schedules
  expect draw.placements[0].times_first + draw.placements[1].times_first == draw.kept
}

test "no draw is issued when the plan can't be met" {
  pair = [village_at(0, phones: 80), village_at(10)]
  expect outcome_of([], [1], no_limits) == :no_draw(:too_few_villages)
  expect outcome_of(pair, [1, 1, 1], no_limits) == :no_draw(:too_few_villages)
  expect outcome_of(pair, [1], no_limits) == :no_draw(:too_many_villages)
  expect outcome_of(pair, [2, 2], Limits { ..no_limits, phone_gap: 79.99 })
    == :no_draw(:no_schedule_kept)
  expect outcome_of(pair, [2, 2], Limits { ..no_limits, phone_gap: 80 }) is :drawn(_)

  neighbors = [village_at(0), village_at(1)]
  expect outcome_of(neighbors, [1, 1], no_limits) == :no_draw(:no_schedule_kept)
  expect outcome_of(neighbors, [2, 2], no_limits) == :no_draw(:no_schedule_kept)
}

test "a group that the first wave can't hold is shown to have no chance" {
  draw = outcome_of([0, 1, 50].map(step => village_at(step)), [1, 2], no_limits).issued()
  expect draw.placements == [
    Placement { code: "v0", group: "v0", wave: 1, times_first: 0 },
    Placement { code: "v1", group: "v0", wave: 1, times_first: 0 },
    Placement { code: "v50", group: "v50", wave: 0, times_first: draw.kept },
  ]
}

test "over many seeds, villages go first as often as their chances say" {
  villages = [(0, 100), (1, 100), (20, 300), (30, 50), (40, 150), (50, 200)].map(
    ((step, households)) => village_at(step, households)
  )
  limits = Limits { ..no_limits, size_gap: 70 }
  draws = List.filled_by(1_000, seed => outcome_of(villages, [2, 4], limits, "{seed}").issued())
  for i in 0..villages.size {
    promised = draws.sum(draw => draw.placements[i].times_first * 1_000 / draw.kept) / 1_000
    went_first = draws.count(draw => draw.placements[i].wave == 0)
    expect (went_first - promised).abs() < 50  // About three standard deviations.
  }
}

type Step = Int where 0 <= it <= 200
type WaveCount = Int where 1 <= it <= 5

test "with room, no limits and a group for each wave, there's always a draw" (
  spots: List<(Step, u8)>,
  wave_count: WaveCount,
  method: Method,
) {
  villages = spots.map(((step, size)) => village_at(step, Int(size) + 1, size))
  group_count = Set.of(village.find_leaders(villages, sample_plan().nearby_meters)).size
  outcome = outcome_of(villages, List.filled(wave_count, 5_000), no_limits, method: method)
  expect (outcome is :drawn(_)) == (group_count >= wave_count)
  if outcome is :drawn(draw) {
    expect draw.kept == sample_plan().schedules
    expect draw.placements.all(it => if it.wave == 0 {
      it.times_first > 0
    } else {
      it.times_first < draw.kept
    })
  }
}

// Groups of these sizes, whose villages are all alike. They're named a1, a2, b1 and so on.
fn in_groups(sizes: [Int]) -> List<Village> {
  var villages = List<Village>()
  for group, size in sizes {
    profile = village_at(group * 100, 100, poor: 30, phones: 70).profile
    name = "z".repeat(group / 25) + "{Char(u8(Int('a') + group % 25))}"
    for number in 1..=size { villages.push(Village { code: "{name}{number}", profile }) }
  }

  villages.sort_by(village => village.code)
  villages
}

fn draw_groups(
  sizes: [Int],
  capacities: Capacities,
  schedules: Int,
  method: Method,
  seed: Str,
) -> Report {
  (plan, county) = (Plan { ..example_plan(), schedules }, County { code: "siaya", capacities })
  Inputs { plan, method, county, villages: in_groups(sizes), seed }.draw_county()
}

fn kept_of_twelve_large_groups(seed: Str) -> Int {
  sizes = List.filled(12, 10) + List.filled(24, 1)
  draw_groups(sizes, List.filled(12, 12), 1_000, 2, seed).outcome.issued().kept
}

expect kept_of_twelve_large_groups(hash_of("ab")) == 1_000

test "when each wave has room for one large group, every schedule is kept" (secrets: Text) {
  expect kept_of_twelve_large_groups(hash_of(secrets)) == 1_000
}

fn draw_siaya(method: Method, capacities: Capacities) -> Draw {
  draw_groups([3, 2, 1, 1, 1], capacities, 20, method, hash_of("ab")).outcome.issued()
}

fn Draw.first_wave(self) -> List<Code> { @placements.filter(it => it.wave == 0).map(it => it.code) }

test "a worked example, with the large groups dealt first" {
  draw = draw_siaya(2, [4, 4])
  expect (draw.kept, draw.chosen) == (20, 15)
  expect draw.first_wave() == ["a1", "a2", "a3", "e1"]
  expect draw.placements.map(it => it.times_first) == [13, 13, 13, 7, 7, 9, 9, 9]
}

test "the same example, with capacities that differ or by method 1" {
  draw = each(draw_siaya(2, [4, 5]), draw_siaya(1, [4, 4]))
  expect (draw.kept, draw.chosen) == (13, 8)
  expect draw.first_wave() == ["a1", "a2", "a3", "e1"]
  expect draw.placements.map(it => it.times_first) == [6, 6, 6, 7, 7, 8, 5, 7]
}

test "a try counts the schedules that it discards, by why" {
  for (capacity, discarded) in [(3, Discarded { no_room: 20 }), (5, Discarded { empty_wave: 20 })] {
    expect draw_groups([5], [capacity, capacity], 20, 1, "seed").tries
      == [Try { tier: 0, order: :shuffled, largest_group: 5, kept: 0, discarded }]
  }

  expect draw_groups([2, 3], [5, 5], 20, 2, "seed").tries == [
    Try {
      tier: 0,
      order: :largest_first,
      largest_group: 3,
      kept: 0,
      discarded: Discarded { size_gap: 20 },
    },
  ]
}

test "method 3 falls back on the shuffled order, and method 2 doesn't" {
  (sizes, seed) = ([3, 3, 2, 2, 2], hash_of("ab"))
  [first, second, third] = [1, 2, 3].map(method => draw_groups(sizes, [7, 7], 20, method, seed))
    else panic("there are three")
  expect first.outcome is :drawn(_) and second.outcome == :no_draw(:no_schedule_kept)
  expect third == Report { outcome: first.outcome, tries: second.tries + first.tries }
}

fn draw_example(
  villages: [Village],
  capacities: Capacities,
  min_kept: Int = 1,
  fallbacks: Fallbacks = [],
) -> Report {
  (plan, county) =
    (Plan { ..example_plan(), min_kept, fallbacks }, County { code: "siaya", capacities })
  Inputs { plan, method: 3, county, villages, seed: hash_of("ab") }.draw_county()
}

fn trios_and_pairs() -> List<Village> { in_groups([3, 3, 2, 2, 2]) }

const tries_of_trios_and_pairs: List<Try> = [
  Try {
    tier: 0,
    order: :largest_first,
    largest_group: 3,
    kept: 0,
    discarded: Discarded { size_gap: 20 },
  },
  Try {
    tier: 0,
    order: :shuffled,
    largest_group: 3,
    kept: 4,
    discarded: Discarded { size_gap: 16 },
  },
]

test "a try that keeps just `min_kept` is the last" {
  report = draw_example(trios_and_pairs(), [7, 7], 4)
  expect report.tries == tries_of_trios_and_pairs
  expect report == draw_example(trios_and_pairs(), [7, 7])

  draw = report.outcome.issued()
  expect (draw.kept, draw.chosen) == (4, 17)
  expect draw.first_wave() == ["c1", "c2", "d1", "d2", "e1", "e2"]
  expect [0, 6].map(i => draw.placements[i].times_first) == [3, 1]
}

test "there's no draw from fewer than `min_kept`" {
  expect draw_example(trios_and_pairs(), [7, 7], 5)
    == Report { outcome: :no_draw(:too_few_kept), tries: tries_of_trios_and_pairs }
}

fn size_gap_of(size_gap: Percent) -> Limits { Limits { ..example_plan().limits, size_gap } }

fn keeping_all(tier: Size, largest_group: Size) -> Try {
  Try { tier, order: :largest_first, largest_group, kept: 20, discarded: Discarded {} }
}

// Both of a tier's tries.
fn keeping_none(tier: Size, largest_group: Size, discarded: Discarded) -> List<Try> {
  Order.all.map(order => Try { tier, order, largest_group, kept: 0, discarded })
}

test "a fallback is used only if both tries before it keep too few" {
  looser: Fallbacks = [Fallback { limits: size_gap_of(50) }]
  expect draw_example(trios_and_pairs(), [7, 7], 4, looser)
    == draw_example(trios_and_pairs(), [7, 7], 4)

  report = draw_example(trios_and_pairs(), [7, 7], 5, looser)
  expect report.tries == tries_of_trios_and_pairs + [keeping_all(1, 3)]

  draw = report.outcome.issued()
  expect (draw.tier, draw.kept, draw.chosen) == (1, 20, 15)
  expect draw.first_wave() == ["b1", "b2", "b3", "c1", "c2", "d1", "d2"]
  expect [0, 3, 6].map(i => draw.placements[i].times_first) == [8, 12, 11]
}

test "each tier groups by its own distance, and each county goes through the tiers by itself" {
  villages = [(1, 0), (2, 4_000), (3, 12_000), (4, 16_000)].map(((number, north)) => {
    var profile = village_at(0, 100, poor: 30, phones: 70).profile
    profile.latitude = village.Degrees.units(north)
    Village { code: "v{number}", profile }
  })

  closer: Fallbacks = [Fallback { nearby_meters: 500 }, Fallback { nearby_meters: 0 }]
  report = draw_example(villages, [2, 2], 1, closer)
  expect report.tries == keeping_none(0, 4, Discarded { no_room: 20 }) + [keeping_all(1, 2)]

  draw = report.outcome.issued()
  expect (draw.tier, draw.chosen) == (1, 15)
  expect draw.placements == [
    Placement { code: "v1", group: "v1", wave: 0, times_first: 11 },
    Placement { code: "v2", group: "v1", wave: 0, times_first: 11 },
    Placement { code: "v3", group: "v3", wave: 1, times_first: 9 },
    Placement { code: "v4", group: "v3", wave: 1, times_first: 9 },
  ]

  other = draw_example(in_groups([1, 1, 1, 1]), [2, 2], 1, closer)
  expect other.tries == [keeping_all(0, 1)] and other.outcome.issued().tier == 0
}

test "a tier with too few places is skipped" {
  fallbacks: Fallbacks = [
    Fallback { extra_places: 1 },
    Fallback { limits: size_gap_of(40) },
    Fallback { extra_places: 1, limits: size_gap_of(40) },
  ]

  (five, uneven) = (in_groups([1; 5]), keeping_none(1, 1, Discarded { size_gap: 20 }))
  report = draw_example(five, [2, 2], 1, fallbacks)
  expect report.tries == uneven + [keeping_all(3, 1)]

  draw = report.outcome.issued()
  expect (draw.tier, draw.chosen) == (3, 15) and draw.first_wave() == ["a1", "b1", "d1"]

  expect draw_example(five, [2, 2], 1, copy fallbacks[..2])
    == Report { outcome: :no_draw(:no_schedule_kept), tries: uneven }
  expect draw_example(in_groups([1; 7]), [2, 2], 1, fallbacks)
    == Report { outcome: :no_draw(:too_many_villages), tries: [] }
  expect draw_example(in_groups([1]), [2, 2], 1, fallbacks)
    == Report { outcome: :no_draw(:too_few_villages), tries: [] }
}

test "where capacities differ a tier gets one try, and any kept schedule makes it `too_few_kept`" {
  var villages = in_groups([1; 4])
  for i, (poor, phones) in [(20, 60), (20, 80), (40, 60), (40, 80)] {
    villages[i].profile = village_at(i * 100, 100, poor, phones).profile
  }

  report =
    draw_example(villages, [2, 3], 20, [Fallback { nearby_meters: 100_000, extra_places: 1 }])
  expect report.outcome == :no_draw(:too_few_kept)
  expect report.tries == [
    Try {
      tier: 0,
      order: :shuffled,
      largest_group: 1,
      kept: 5,
      discarded: Discarded { poverty_gap: 8, phone_gap: 7 },
    },
    Try {
      tier: 1,
      order: :shuffled,
      largest_group: 4,
      kept: 0,
      discarded: Discarded { empty_wave: 20 },
    },
  ]
}

test "a schedule counts under its first fault, whichever waves have it" {
  var villages = in_groups([1; 3])
  villages[1].profile.poor_households = 90
  villages[2].profile = village_at(200, 200, poor: 60, phones: 140).profile
  expect draw_example(villages, [1, 1, 1]).tries == keeping_none(0, 1, Discarded { size_gap: 20 })
}

test "the most extra places can be added to the largest capacity" {
  roomy = Fallback { extra_places: 5_000, limits: no_limits }
  expect draw_example(in_groups([2, 1]), [5_000, 5_000], 1, [roomy]).outcome.issued().tier == 1
}
