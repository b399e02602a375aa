import ./samples { plan_of }

test "a chain calls one child at a time, and a cycle's last swap calls two" {
  card = Card.write(plan_of([[0, 1, 2, 3], [4, 0, 3, 2]]))
  expect at_break(card, 0) == [
    Cue { step: :swap(1, 0), placed: [1] },
    Cue { step: :replace(1, 4), placed: [0] },
    Cue { step: :swap(2, 3), placed: [2, 3] },
  ]
}

test "a child who is passed along isn't called until they arrive" {
  card = Card.write(plan_of([[0, 1, 2], [0, 1, 2], [1, 2, 0]]))
  expect at_break(card, 0) == []
  expect at_break(card, 1).map(cue => cue.placed) == [[0], [1, 2]]
}
