import ./samples { no_limits, village_at }

fn wave_of(households: Size, poor: Size = 0, phones: Size = 0) -> Totals {
  Totals { villages: 1, households, poor_households: poor, phone_households: phones }
}

test "each village counts toward its own wave" {
  villages = [village_at(0, 100, 10, 1), village_at(1, 200, 20, 2), village_at(2, 400, 40, 4)]
  expect add_up(villages, [1, 0, 1], 3) == [
    wave_of(200, 20, 2),
    Totals { ..wave_of(500, 50, 5), villages: 2 },
    Totals { ..wave_of(0), villages: 0 },
  ]
}

test "a gap may equal its limit, and may not be one household more" {
  limits = Limits { size_gap: 50, poverty_gap: 5, phone_gap: 2.5 }
  cases = [
    (wave_of(1_000, 500, 500), true),
    (wave_of(999, 500, 500), false),
    (wave_of(1_000, 550, 475), true),
    (wave_of(1_000, 551, 500), false),
    (wave_of(1_000, 449, 500), false),
    (wave_of(1_000, 500, 474), false),
    (wave_of(1_000, 500, 526), false),
  ]

  for (other, is_kept) in cases {
    expect is_acceptable([wave_of(2_000, 1_000, 1_000), other], [1, 1], limits) == is_kept
  }
}

test "waves are compared even if they aren't next to each other" {
  waves = [wave_of(100, 10), wave_of(100, 15), wave_of(100, 20)]
  expect not is_acceptable(waves, [1, 1, 1], Limits { ..no_limits, poverty_gap: 9.99 })
  expect is_acceptable(waves, [1, 1, 1], Limits { ..no_limits, poverty_gap: 10 })
}

test "a wave can be neither empty nor over its own capacity" {
  waves = [Totals { ..wave_of(100), villages: 3 }, wave_of(100)]
  expect is_acceptable(waves, [3, 1], no_limits)
  expect not is_acceptable(waves, [2, 3], no_limits)
  expect not is_acceptable([wave_of(100), Totals { ..wave_of(0), villages: 0 }], [1, 1], no_limits)
}

test "the largest waves are compared exactly" {
  limits = Limits { size_gap: 0, poverty_gap: 0, phone_gap: 100 }
  (half, capacity) = (250_000_000, 2_500)
  full = wave_of(half, half, half)
  expect is_acceptable([full, wave_of(half, half)], [capacity, capacity], limits)
  expect not is_acceptable([full, wave_of(half, half - 1)], [capacity, capacity], limits)
}

test "the fault is the first that the waves have anywhere, whatever their order" {
  limits = Limits { size_gap: 10, poverty_gap: 5, phone_gap: 5 }
  worse_and_worse: List<(Totals, Fault?)> = [
    (wave_of(100), none),
    (wave_of(100, phones: 6), :phone_gap),
    (wave_of(100, poor: 6), :poverty_gap),
    (wave_of(89), :size_gap),
    (Totals { ..wave_of(0), villages: 0 }, :empty_wave),
    (Totals { ..wave_of(100), villages: 2 }, :no_room),
  ]

  var waves = List<Totals>()
  for (wave, fault) in worse_and_worse {
    waves.insert(each(0..waves.size + 1), wave)
    expect first_fault(waves, List.filled(waves.size, 1), limits) == fault
  }
}
