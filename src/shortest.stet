// Why no list of instructions is shorter than one in which each puts a child in place.
//
// Sort the positions into *groups*, so that no child has to cross from one group to another. The
// bench leads one group, and each of the others is led by one of its positions. Now count the
// *followers*, which are the positions that don't lead a group.
// - Any list of instructions gives such groups. Start with each position alone, and join the two
//   places that each instruction touches. That makes at most one follower for each instruction.
// - A direct instruction finishes with one position, which can then be a group by itself. So each
//   uses up a follower, and there can't be more of them than the other list has instructions.
import ./lineup { Child, Instruction, followed, has_no_repeats, replayed }

// No shorter list of instructions leads from one lineup to the other.
pub spec fn is_shortest(before: [Child], after: [Child], steps: [Instruction]) -> Bool {
  every other: List<Instruction> {
    if replayed(before, other) == after { steps.size <= other.size }
  }
}

// The instruction puts a child in their planned position, and sends off nobody who is wanted.
pub spec fn is_direct(field: [Child], after: [Child], step: Instruction) -> Bool {
  match step {
    :replace(leaving, entering) => {
      not after.has(leaving) and field.find(leaving) is some(at) and after.get(at) == entering
    }
    :swap(a, b) => a < after.size and field.get(b) == after[a]
  }
}

pub spec fn are_direct(before: [Child], after: [Child], steps: [Instruction]) -> Bool {
  last = steps.last() else return true
  earlier = steps[..steps.size - 1]
  are_direct(before, after, earlier)
    and replayed(before, earlier) is some(field)
    and is_direct(field, after, last)
}

pub proof fn direct_is_shortest(before: [Child], after: [Child], steps: [Instruction]) {
  require has_no_repeats(before), has_no_repeats(after), before.size == after.size
  require replayed(before, steps) == after, are_direct(before, after, steps)
  claim is_shortest(before, after, steps)

  prove every other: List<Instruction> {
    if replayed(before, other) == after { steps.size <= other.size }
  } by {
    joining_adds_followers(before, other, after)
    splitting_uses_followers(before, after, steps, after, joined_by(before, other))
  }
}

// Groups are given as a list of each position's leader, which is a position or the bench.
const bench = -1

spec fn are_groups(leaders: [Int]) -> Bool {
  every leader in leaders {
    leader == bench or 0 <= leader < leaders.size and leaders[leader] == leader
  }
}

spec fn followers(leaders: [Int]) -> Int {
  range_list(0, leaders.size).count(at => leaders.get(at) != at)
}

// To get from one lineup to the other, no child who is on has to leave their group.
spec fn stay_within(leaders: [Int], from: [Child], to: [Child]) -> Bool {
  leaders.size == from.size
    and to.size == from.size
    and every i in 0..from.size { to.has(from[i]) or leaders[i] == bench }
    and every i in 0..from.size {
      every j in 0..to.size { from[i] != to[j] or leaders[i] == leaders[j] }
    }
}

spec fn handed_over(leaders: [Int], from: Int, to: Int) -> [Int] {
  claim result.size == leaders.size
  claim every at, leader in leaders {
    result[at] == if leader == from { to } else { leader }
  }

  leaders.map(leader => if leader == from { to } else { leader })
}

// Makes two groups into one. The lower leader stays, so the bench always does.
spec fn joined(leaders: [Int], first: Int, second: Int) -> [Int] {
  handed_over(leaders, max(first, second), min(first, second))
}

spec fn joined_at(leaders: [Int], field: [Child], step: Instruction) -> [Int] {
  match step {
    :replace(leaving, _) =>
      joined(leaders, leaders.get(field.find(leaving) else 0) else bench, bench)
    :swap(a, b) => joined(leaders, leaders.get(a) else bench, leaders.get(b) else bench)
  }
}

spec fn joined_by(before: [Child], steps: [Instruction]) -> [Int] {
  last = steps.last() else return range_list(0, before.size)
  earlier = steps[..steps.size - 1]
  joined_at(joined_by(before, earlier), replayed(before, earlier) else before, last)
}

proof fn one_join(leaders: [Int], first: Int, second: Int) {
  require are_groups(leaders)
  require first == bench or leaders.get(first) == first
  require second == bench or leaders.get(second) == second
  claim are_groups(joined(leaders, first, second))
  claim followers(joined(leaders, first, second)) <= followers(leaders) + 1

  if first != second {
    one_change(leaders, joined(leaders, first, second), max(first, second))
  }
}

// Two sets of groups have the same leaders, except that one position leads only in the first.
proof fn one_change(more: [Int], fewer: [Int], changed: Int) {
  require more.size == fewer.size, 0 <= changed < more.size
  require more[changed] == changed, fewer[changed] != changed
  require every at in 0..more.size { at == changed or (more[at] == at) == (fewer[at] == at) }
  claim followers(fewer) == followers(more) + 1

  count_differs_at(
    range_list(0, more.size),
    changed,
    at => more.get(at) != at,
    at => fewer.get(at) != at,
  )
}

proof fn any_step(
  before: [Child],
  field: [Child],
  step: Instruction,
  next: [Child],
  leaders: [Int],
) {
  require followed(field, step) == next, are_groups(leaders), stay_within(leaders, before, field)
  claim are_groups(joined_at(leaders, field, step))
  claim followers(joined_at(leaders, field, step)) <= followers(leaders) + 1
  claim stay_within(joined_at(leaders, field, step), before, next)

  match step {
    :replace(leaving, _) => one_join(leaders, leaders[field.find(leaving) else 0], bench)
    :swap(a, b) => one_join(leaders, leaders[a], leaders[b])
  }
}

proof fn joining_adds_followers(before: [Child], steps: [Instruction], field: [Child]) {
  require has_no_repeats(before), replayed(before, steps) == field
  claim are_groups(joined_by(before, steps))
  claim stay_within(joined_by(before, steps), before, field)
  claim followers(joined_by(before, steps)) <= steps.size

  if steps.last() is some(last) {
    earlier = steps[..steps.size - 1]
    was = replayed(before, earlier) else before
    joining_adds_followers(before, earlier, was)
    any_step(before, was, last, field, joined_by(before, earlier))
  }
}

// Makes the position that a direct step finishes with into a group by itself.
spec fn split_at(leaders: [Int], field: [Child], step: Instruction) -> [Int] {
  (done, heir) = match step {
    :replace(leaving, _) => (Int(field.find(leaving) else 0), bench)
    :swap(a, b) => (Int(a), Int(b))
  }

  if done >= leaders.size { return leaders }
  handed_over(leaders, done, heir).with_item_at(done, done)
}

spec fn split_by(leaders: [Int], before: [Child], steps: [Instruction]) -> [Int] {
  last = steps.last() else return leaders
  earlier = steps[..steps.size - 1]
  split_at(split_by(leaders, before, earlier), replayed(before, earlier) else before, last)
}

proof fn direct_step(
  field: [Child],
  after: [Child],
  step: Instruction,
  next: [Child],
  leaders: [Int],
) {
  require has_no_repeats(field), has_no_repeats(after)
  require followed(field, step) == next, is_direct(field, after, step)
  require are_groups(leaders), stay_within(leaders, field, after)
  claim has_no_repeats(next)
  claim are_groups(split_at(leaders, field, step))
  claim stay_within(split_at(leaders, field, step), next, after)
  claim followers(split_at(leaders, field, step)) == followers(leaders) - 1

  split = split_at(leaders, field, step)
  match step {
    :replace(leaving, _) => one_change(split, leaders, field.find(leaving) else 0)
    :swap(a, b) => one_change(split, leaders, if leaders[a] == a { b } else { a })
  }
}

proof fn splitting_uses_followers(
  before: [Child],
  after: [Child],
  steps: [Instruction],
  field: [Child],
  leaders: [Int],
) {
  require has_no_repeats(before), has_no_repeats(after)
  require replayed(before, steps) == field, are_direct(before, after, steps)
  require are_groups(leaders), stay_within(leaders, before, after)
  claim has_no_repeats(field)
  claim are_groups(split_by(leaders, before, steps))
  claim stay_within(split_by(leaders, before, steps), field, after)
  claim followers(split_by(leaders, before, steps)) == followers(leaders) - steps.size

  if steps.last() is some(last) {
    earlier = steps[..steps.size - 1]
    was = replayed(before, earlier) else before
    splitting_uses_followers(before, after, earlier, was, leaders)
    direct_step(was, after, last, field, split_by(leaders, before, earlier))
  }
}
