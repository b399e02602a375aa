// What a coach calls out with each of a break's instructions.
import ./card { Card }
import ./lineup { Child, Instruction, Lineup, Position, followed, has_no_repeats, replayed }
import ./plan { Plan }
import ./shortest { are_direct, is_direct }

// An instruction, and the positions to which it brings their planned child.
pub data Cue { step: Instruction, placed: List<Position> }

// The cues for `card.breaks[n]`.
pub fn at_break(card: Card, n: Size) -> List<Cue> {
  require n < card.breaks.size

  spec before = card.plan.periods[n].lineup
  spec after = card.plan.periods[n + 1].lineup
  claim never panics
  claim result.map(cue => cue.step) == card.breaks[n]

  claim every cue in result { fits(cue, card.plan) }

  // A cue calls just those whom its own instruction puts in place, and there's always someone.
  claim every done, cue in result {
    replayed(before, card.breaks[n][..done]) is some(field) and is_right(cue, field, after)
  }

  // Over the break, each child who moves or comes on is called once, and nobody else is.
  claim every at in 0..after.size { times_called(result, at) == Int(before[at] != after[at]) }

  steps = card.breaks[n]
  planned = card.plan.periods[n + 1].lineup
  var field: List<Child> = copy card.plan.periods[n].lineup, cues = List<Cue>()
  for done, step in steps {
    invariant replayed(before, steps[..done]) == field
      and field.size == after.size
      and has_no_repeats(field)
    invariant cues.size == done and every i, cue in cues { cue.step == steps[i] }

    // Each cue so far is right for the field as it was just before its step.
    invariant every i, cue in cues {
      replayed(before, steps[..i]) is some(was) and is_right(cue, was, after)
    }

    invariant every at in 0..after.size {
      times_called(cues, at) + Int(field[at] != after[at]) == Int(before[at] != after[at])
    }

    invariant every child in field { child < card.plan.squad.size }

    proof each_is_direct(before, after, steps, done)
    cues.push(carry_out(edit field, planned, step))
  }

  cues
}

// The plan has a name for each child and position that the cue mentions.
spec fn fits(cue: Cue, plan: Plan) -> Bool {
  cue.placed.all(at => at < plan.positions.size) and match cue.step {
    :replace(leaving, entering) => leaving < plan.squad.size and entering < plan.squad.size
    :swap(a, b) => a < plan.positions.size and b < plan.positions.size
  }
}

spec fn is_right(cue: Cue, field: [Child], after: [Child]) -> Bool {
  followed(field, cue.step) is some(next)
    and not cue.placed.is_empty()
    and every at in cue.placed { at < after.size }
    and every at, child in after {
      cue.placed.count_of(at) == Int(field.get(at) != child and next.get(at) == child)
    }
}

spec fn times_called(cues: [Cue], at: Position) -> Int { cues.sum(cue => cue.placed.count_of(at)) }

fn carry_out(edit field: List<Child>, planned: Lineup, step: Instruction) -> Cue {
  proved require field.size == planned.size and has_no_repeats(field)
  proved require followed(field, step) is not none and is_direct(field, planned, step)
  claim never panics
  claim followed(old field, step) == field and has_no_repeats(field) and result.step == step
  claim is_right(result, old field, planned)
  claim every at, child in planned { (old field)[at] != child or field[at] == child }

  match step {
    :replace(leaving, entering) => {
      position = field.find(leaving) else panic("a Card only replaces children who are on")
      field[position] = entering
      Cue { step, placed: [position] }
    }
    :swap(a, b) => {
      field.swap(a, b)
      Cue { step, placed: if field[b] == planned[b] { [a, b] } else { [a] } }
    }
  }
}

proof fn each_is_direct(before: [Child], after: [Child], steps: [Instruction], n: Int) {
  require 0 <= n < steps.size, replayed(before, steps) is not none, are_direct(before, after, steps)
  claim replayed(before, steps[..n]) is some(field)
    and is_direct(field, after, steps[n])
    and followed(field, steps[n]) is some(next)
    and replayed(before, steps[..n + 1]) == next

  if n < steps.size - 1 { each_is_direct(before, after, steps[..steps.size - 1], n) }
}
