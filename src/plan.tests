import ./samples { in_halves, plan_of }

test "only coming back counts as a reentry" {
  plan = plan_of([[0, 1], [1, 2], [0, 1], [1, 3], [2, 0]])
  expect [0, 1, 2, 3, 4].map(child => plan.reentries(child, plan.whole())) == [2, 0, 1, 0, 0]
  expect [0, 2].map(child => plan.reentry_periods(child, plan.whole())) == [[2, 4], [4]]
}

test "a child's minutes are those of the periods that they play" {
  plan = Plan {
    ..plan_of([[0]]),
    periods: [
      Period { minutes: 12.5, lineup: [0] },
      Period { minutes: 7, lineup: [1] },
      Period { minutes: 0.25, lineup: [0] },
    ],
  }

  expect [0, 1, 2].map(child => plan.minutes(child, plan.whole())) == [12.75, 7, 0]
}

test "a child's first spell in a half is free, whenever it begins" {
  plan = in_halves(plan_of([[0], [1], [0], [1], [0], [1]]), second: 3)
  expect plan.spans().map(span => plan.reentry_periods(0, span)) == [[2, 4], [2], []]
  expect plan.spans().map(span => plan.reentry_periods(1, span)) == [[3, 5], [], [5]]
  expect plan.spans().map(span => plan.minutes(0, span)) == [30, 20, 10]
}
