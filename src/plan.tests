import ./samples { plan_of }

test "only coming back counts as a reentry" {
  plan = plan_of([[0, 1], [1, 2], [0, 1], [1, 3], [2, 0]])
  expect [0, 1, 2, 3, 4].map(child => plan.reentries(child)) == [2, 0, 1, 0, 0]
  expect plan.reentry_periods(0) == [2, 4] and plan.reentry_periods(2) == [4]
}

test "a child's minutes are those of the periods that they play" {
  plan = Plan {
    ..plan_of([[0]]),
    periods: [
      Period { minutes: 12.5, lineup: [0] },
      Period { minutes: 7, lineup: [1] },
      Period { minutes: 0.25, lineup: [0] },
    ],
  }

  expect plan.minutes(0) == 12.75 and plan.minutes(1) == 7 and plan.minutes(2) == 0
}
