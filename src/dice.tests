// These were worked out with Python's hashlib. If they change, old draws can't be checked.
test "a label always gives the same numbers" {
  var dice = Dice("example")
  for expected in [207, 665, 83, 392, 261, 97] { expect dice.below(1_000) == expected }
  expect first_roll("example", 1_000) == 207
}

test "every order is about equally likely" {
  var dice = Dice("orders"), seen = Map<List<Size>, Int>()
  for _ in 0..6_000 {
    var items: List<Size> = [0, 1, 2]
    dice.shuffle(edit items)
    seen.increment(items)
  }

  expect seen.size == 6 and seen.all((_, count) => 900 < count < 1_100)
}
