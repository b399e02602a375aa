test "an unchanged lineup needs nothing" { expect between([0, 1, 2], [0, 1, 2]) == [] }

test "a straight substitution is one replacement" {
  expect between([0, 1, 2], [0, 7, 2]) == [:replace(1, 7)]
}

test "a chain ends with its replacement" {
  expect between([0, 1, 2], [7, 0, 1]) == [:swap(2, 1), :swap(1, 0), :replace(2, 7)]
}

test "a cycle of three is two swaps" {
  expect between([0, 1, 2], [1, 2, 0]) == [:swap(0, 1), :swap(1, 2)]
}

test "eleven positions with two chains and two cycles take two fewer than the ten that change" {
  before: Lineup = [0, 1, 2, 3, 4, 5, 6, 7, 8, 9, 10]
  expect between(before, [0, 9, 11, 6, 2, 12, 10, 4, 5, 1, 3]).size == 8
}

// Tries every legal instruction, breadth first, to find how many it takes to reach each lineup.
fn fewest_steps_from(start: List<Child>, squad_size: Size) -> Map<List<Child>, Int> {
  var fewest = Map.of_pairs([(start, 0)]), queue = Deque<List<Child>>()
  queue.push_back(start)
  while queue.pop_front() is some(field) {
    steps = fewest.get(field) else panic("it was counted when it was queued")
    for position in 0..field.size {
      for child in 0..squad_size {
        var next = field
        if field.find(child) is some(other) {
          next.swap(position, other)
        } else {
          next[position] = child
        }

        if fewest.has(next) { continue }
        fewest[next] = steps + 1
        queue.push_back(next)
      }
    }
  }

  fewest
}

test "no shorter list of instructions reaches any lineup of five from eight" {
  before: Lineup = [3, 0, 6, 1, 4]
  fewest = fewest_steps_from(before, 8)
  expect fewest.size == 8 * 7 * 6 * 5 * 4
  for after, steps in fewest { expect between(before, after).size == steps }
}
