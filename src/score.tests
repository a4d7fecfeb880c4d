test "stars count first, then shunts, and then distance" {
  best_first = [
    Score { stars: 3, shunts: 0, steps: 310 },
    Score { stars: 3, shunts: 0, steps: 311 },
    Score { stars: 3, shunts: 1, steps: 300 },
    Score { stars: 2, shunts: 0, steps: 290 },
  ]

  (one, other) = (each(0..4), each(0..4))
  expect best_first[one].beats(best_first[other]) == (one < other)
}

expect Score { stars: 3, shunts: 1, steps: 310 }.shunts_and_distance() == "1 shunt, 31.0 m"
