test "only the secret that was committed to may reveal a seed" {
  hidden = Seed(hash_of("heads"), "tails")
  expect hidden.may_become(Seed { ..hidden, coordinator_secret: "heads" })
  expect not hidden.may_become(Seed { ..hidden, coordinator_secret: each("", "tails", "Heads") })
}
