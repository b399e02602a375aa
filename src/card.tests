import ./samples { plan_of }

// Ana comes back twice, and Cy once. Ben is always on, in one position or the other.
const rotation: List<List<Child>> = [[0, 1], [1, 2], [0, 1], [1, 2], [1, 0]]

test "a plan that's within the limit, or has none, gets its card" {
  card = Card.write(plan_of(rotation, reentry_limit: each(none, some(2), some(3))))
  expect card.breaks == [
    [:swap(0, 1), :replace(0, 2)],
    [:swap(1, 0), :replace(2, 0)],
    [:swap(0, 1), :replace(0, 2)],
    [:replace(2, 0)],
  ]
}

test "a plan that's over the limit is refused, with every such child" {
  expect Card.write(plan_of(rotation, reentry_limit: 1)) fails OverLimit { limit: 1, children: [0] }
  expect Card.write(plan_of(rotation, reentry_limit: 0)) fails OverLimit {
    limit: 0,
    children: [0, 2],
  }
}

test "with no reentries, substitutes may still come on and children may still move" {
  card = Card.write(plan_of([[0, 1], [1, 0], [2, 3]], reentry_limit: 0))
  expect card.breaks == [[:swap(0, 1)], [:replace(1, 2), :replace(0, 3)]]
}

test "a game of one period has no breaks" { expect Card.write(plan_of([[0]])).breaks == [] }
