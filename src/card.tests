import ./samples { in_halves, plan_of }

// Ana comes back twice, and Cy once. Ben is always on, in one position or the other.
const rotation: List<List<Child>> = [[0, 1], [1, 2], [0, 1], [1, 2], [1, 0]]

test "a plan that's within the limit, or has none, gets its card" {
  card = Card.write(plan_of(rotation, reentry_limit: each(none, some(2), some(3))))
  expect card.breaks == [
    [:swap(0, 1), :replace(0, 2)],
    [:swap(1, 0), :replace(2, 0)],
    [:swap(0, 1), :replace(0, 2)],
    [:replace(2, 0)],
  ]
}

// Each breach's child, half and limit.
fn breaches_of(plan: Plan) -> List<(Child, Size?, Size)> {
  _ = Card.write(plan) catch over {
    return over.breaches.map(breach => (breach.child, breach.span.half, breach.limit))
  }

  []
}

test "a plan that's over the limit is refused, with every such child" {
  expect breaches_of(plan_of(rotation, reentry_limit: 1)) == [(0, none, 1)]
  expect breaches_of(plan_of(rotation, reentry_limit: 0)) == [(0, none, 0), (2, none, 0)]
}

// Ana comes back within the first half, and Ben within the second.
const turns: List<List<Child>> = [[0], [1], [0], [1], [0], [1]]

test "each half has its own limit" {
  plan = plan_of(turns)
  expect breaches_of(in_halves(plan, second: 3, limits: (0, 1))) == [(0, 1, 0)]
  expect breaches_of(in_halves(plan, second: 3, limits: (none, 0))) == [(1, 2, 0)]
  expect breaches_of(in_halves(plan, second: 3, limits: (1, 1))) == []
}

test "the game's limit applies too, and comes first for each child" {
  expect breaches_of(in_halves(plan_of(turns, reentry_limit: 1), second: 3, limits: (0, 0)))
    == [(0, none, 1), (0, 1, 0), (1, none, 1), (1, 2, 0)]
}

test "with no reentries, substitutes may still come on and children may still move" {
  card = Card.write(plan_of([[0, 1], [1, 0], [2, 3]], reentry_limit: 0))
  expect card.breaks == [[:swap(0, 1)], [:replace(1, 2), :replace(0, 3)]]
}

test "a game of one period has no breaks" { expect Card.write(plan_of([[0]])).breaks == [] }
