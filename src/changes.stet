// Turns one lineup into the next, in as few instructions as there can be.
//
// Go from a position to where its next child is now, and on from there in the same way. If you
// start from a child who is leaving, you end at the bench. That's a *chain*, and it takes a swap
// for each child who moves, and one replacement. What's left after the chains are *cycles* of
// children who trade positions, and a cycle of n takes n - 1 swaps.
import ./lineup { Child, Instruction, Lineup, Position, has_no_repeats, replayed }
import ./shortest { are_direct, direct_is_shortest, is_shortest }

pub fn between(before: Lineup, after: Lineup) -> List<Instruction> {
  require before.size == after.size

  claim terminates
  claim never panics
  claim replayed(before, result) == after
  claim are_direct(before, after, result) and is_shortest(before, after, result)

  // Only those who are to sit out go off, and only those who sat out come on, once each.
  claim every child: Child {
    result.count(step => step.sends_off(child)) == Int(before.has(child) and not after.has(child))
  }

  claim every child: Child {
    result.count(step => step.brings_on(child)) == Int(after.has(child) and not before.has(child))
  }

  var draft = Draft { before, after, field: before, steps: [] }
  for position in 0..after.size {
    invariant draft.before == before and draft.after == after
    invariant every earlier in 0..position { after.has(draft.field[earlier]) }

    if not after.has(draft.field[position]) { draft.settle(position) }
  }

  // Everyone who is leaving has left, so everyone who is wanted is on, and only cycles remain.
  proof pigeonhole(draft.field, child => child, after)
  for position in 0..after.size {
    invariant draft.before == before and draft.after == after and draft.has_everyone()
    invariant every earlier in 0..position { draft.field[earlier] == after[earlier] }

    draft.settle(position)
  }

  prove draft.field == after
  proof direct_is_shortest(before, after, draft.steps)
  draft.steps
}

// The instructions so far, and the field that they lead to.
type Draft { before: Lineup, after: Lineup, field: List<Child>, steps: List<Instruction> }
  claim @field.size == @after.size and has_no_repeats(@field)
  claim replayed(@before, @steps) == @field
  claim are_direct(@before, @after, @steps)
  claim every child: Child {
    if @before.has(child) == @after.has(child) { @field.has(child) == @after.has(child) }
  }
  claim every child: Child {
    @steps.count(step => step.sends_off(child)) == Int(@before.has(child) and not @field.has(child))
  }
  claim every child: Child {
    @steps.count(step => step.brings_on(child)) == Int(@field.has(child) and not @before.has(child))
  }

spec fn Draft.has_everyone(self) -> Bool {
  every child in @after { @field.has(child) }
}

// Settles one chain or cycle. Each swap brings a child to their planned position, and passes the
// child from `start` along, until that one is in place too, or is replaced.
fn Draft.settle(edit self, start: Position) {
  require start < @field.size
  proved require not @after.has(@field[start]) or @has_everyone()

  claim @before == old @before and @after == old @after
  claim @field[start] == @after[start]
  claim every at, child in @field { child == @after[at] or child == (old @field)[at] }
  claim if (old self).has_everyone() { @has_everyone() }

  var position = start
  while @field[position] != @after[position] {
    invariant @before == old @before and @after == old @after and position < @field.size
    invariant position == start or @field[start] == @after[start]
    invariant @field[position] == @after[position] or @field[position] == (old @field)[start]
    invariant every at, child in @field {
      at == position or child == @after[at] or child == (old @field)[at]
    }

    invariant if (old self).has_everyone() { @has_everyone() }
    decreases misplaced(@field, @after, @after.size)

    spec was = @field
    spec mended = position
    if @field.find(@after[position]) is some(source) {
      @swap(position, source)
      position = source
    } else {
      @replace(position)
    }

    proof fewer_misplaced(was, @field, @after, mended, @after.size)
  }
}

fn Draft.swap(edit self, a: Position, b: Position) {
  require a < @field.size and b < @field.size and a != b
  proved require @field[b] == @after[a]
  claim @before == old @before and @after == old @after
  claim @field == old @field.with_item_at(a, @field[b]).with_item_at(b, @field[a])
  claim every child: Child { @field.has(child) == (old @field).has(child) }

  @steps.push(:swap(a, b))
  @field.swap(a, b)
}

fn Draft.replace(edit self, position: Position) {
  require position < @field.size
  proved require not @after.has(@field[position]) and not @field.has(@after[position])
  claim @before == old @before and @after == old @after
  claim @field == (old @field).with_item_at(position, @after[position])

  @steps.push(:replace(@field[position], @after[position]))
  @field[position] = @after[position]
}

// How many of the first `count` positions don't have their planned child.
spec fn misplaced(field: [Child], after: [Child], count: Int) -> Int {
  claim result >= 0

  if count <= 0 { return 0 }
  misplaced(field, after, count - 1) + Int(field.get(count - 1) != after.get(count - 1))
}

// Putting one position right, and spoiling none, is progress.
proof fn fewer_misplaced(was: [Child], now: [Child], after: [Child], mended: Int, count: Int) {
  require was.size == after.size, now.size == after.size, 0 <= mended < after.size
  require count <= after.size, was[mended] != after[mended], now[mended] == after[mended]
  require every at, child in after { was[at] != child or now[at] == child }
  claim misplaced(now, after, count) + Int(mended < count) <= misplaced(was, after, count)

  if count > 0 { fewer_misplaced(was, now, after, mended, count - 1) }
}
