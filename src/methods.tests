test "if any capacity differs, every method deals only in shuffled order" (method: Method) {
  var capacities = List<plan.Capacity>.filled(3, 4)
  capacities[each(0..3)] = each(3, 5)
  expect orders_to_try(method, capacities) == [:shuffled]
}
