import ./samples { village_at }

test "a group goes whole into the only wave that can hold it" {
  groups = Groups([0, 1, 100, 2].map(step => village_at(step)), 1_000)
  order = each(Order.all)
  schedules = List.filled_by(20, number => groups.deal(order, [1, 3], "{number}"))
  expect schedules.any(schedule => schedule is not none)
  expect schedules.all(schedule => schedule is none or schedule is some([1, 1, 0, 1]))
}

test "a group is never split to make it fit" {
  groups = Groups([0, 1, 2].map(step => village_at(step)), 1_000)
  expect groups.deal(each(Order.all), [2, 2], "{each(0..10)}") is none
}

test "in shuffled order, with two waves, a pair needs one spare place to be sure of room" {
  groups = Groups([0, 1, 100, 200].map(step => village_at(step)), 1_000)
  labels = List.filled_by(20, number => "{number}")
  expect labels.any(label => groups.deal(:shuffled, [2, 2], label) is none)
  expect labels.all(label => groups.deal(:shuffled, [2, 3], label) is not none)
}

test "spare capacity doesn't make the waves uneven" {
  groups = Groups(List.filled_by(12, i => village_at(i)), 0)
  schedule = groups.deal(each(Order.all), [100, 5, 50], "{each(0..10)}") else panic("there's room")
  expect [0, 1, 2].all(wave => schedule.count(it => it == wave) == 4)
}

test "with equal capacities, a village's size, group and position don't help it go first" {
  villages = [(0, 900), (1, 10), (2, 10), (100, 5), (200, 50), (300, 400), (400, 2_000)].map(
    ((step, households)) => village_at(step, households)
  )
  (groups, order) = (Groups(villages, 1_000), each(Order.all))
  schedules = List.filled_by(6_000, number => {
    groups.deal(order, [4, 4, 4], "{number}") else panic("there's room")
  })

  for i in 0..villages.size { expect 1_880 < schedules.count(it => it[i] == 0) < 2_120 }
}

test "`largest_first` deals the most villages first, and not the most households" {
  villages = [village_at(0, 10), village_at(1, 10), village_at(100, 900), village_at(200, 800)]
  schedule = Groups(villages, 1_000).deal(:largest_first, [2, 2], "{each(0..20)}")
  expect schedule is some([0, 0, 1, 1]) | some([1, 1, 0, 0])
}

test "groups with equally many villages keep their shuffled order" (label: Text) {
  groups = Groups(List.filled_by(60, i => village_at(i, 10 + i * 7)), 0)
  expect groups.deal(:largest_first, [20, 20, 20], label)
    == groups.deal(:shuffled, [20, 20, 20], label)
}
