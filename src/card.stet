// The instructions for a whole game. A Card can only be made here, so every one keeps these rules.
import ./changes
import ./lineup { Child, Instruction, replayed }
import ./plan { Plan, Span }
import ./shortest { are_direct, is_shortest }

// `breaks[n]` leads from `plan.periods[n]` to the period after it.
pub type Card { pub readonly plan: Plan, pub readonly breaks: List<List<Instruction>> }
  claim @breaks.size == @plan.periods.size - 1

  // Replaying the card gives exactly the planned lineup in every period.
  claim every n, steps in @breaks {
    replayed(@plan.periods[n].lineup, steps) == @plan.periods[n + 1].lineup
  }

  // Each instruction puts a child in their planned position.
  claim every n, steps in @breaks {
    are_direct(@plan.periods[n].lineup, @plan.periods[n + 1].lineup, steps)
  }

  // No break has an instruction to spare.
  claim every n, steps in @breaks {
    is_shortest(@plan.periods[n].lineup, @plan.periods[n + 1].lineup, steps)
  }

  // A child who stays on the field is never sent off.
  claim every n, steps in @breaks {
    every child: Child {
      if @plan.plays(child, n + 1) { steps.count(step => step.sends_off(child)) == 0 }
    }
  }

  // Those who come on at a break are just those who sat out before it and play after it, once each.
  claim every n, steps in @breaks {
    every child: Child {
      steps.count(step => step.brings_on(child))
        == Int(@plan.plays(child, n + 1) and not @plan.plays(child, n))
    }
  }

  // Nobody walks onto the field more often than their first entry and the limit allow, over the
  // game or in any half.
  claim every span in @plan.spans() {
    if span.reentry_limit is some(limit) {
      every child in 0..@plan.squad.size {
        entries(@plan, @breaks, child, span.from, span.until - 1) <= 1 + limit
      }
    }
  }

// How often a child goes on in the periods `first..=last`. Being on as they begin counts once.
spec fn entries(
  plan: Plan,
  breaks: [List<Instruction>],
  child: Child,
  first: Int,
  last: Int,
) -> Int {
  if last <= first { return Int(plan.plays(child, first)) }
  steps = breaks.get(last - 1) else return 0
  entries(plan, breaks, child, first, last - 1) + steps.count(step => step.brings_on(child))
}

// The field once the first `count` breaks have been followed from the kickoff.
spec fn Card.field_after(self, count: Int) -> [Child]? {
  steps = @breaks.get(count - 1) else return @plan.periods[0].lineup
  replayed(try @field_after(count - 1), steps)
}

// How long the card has a child on the field in the periods `from..until`, in hundredths of a
// minute.
spec fn Card.time_on_field(self, child: Child, from: Int, until: Int) -> Int {
  if until <= from { return 0 }
  period = @plan.periods.get(until - 1) else return 0
  is_on = @field_after(until - 1) is some(field) and field.has(child)
  @time_on_field(child, from, until - 1) + if is_on { period.minutes.units } else { 0 }
}

// A child's minutes and reentries, in the game or in a half, are worked out from the plan, and are
// those that the card gives.
pub proof fn totals_are_the_cards(card: Card, child: Child, span: Span) {
  require card.plan.spans().has(span)
  claim card.plan.minutes(child, span).units == card.time_on_field(child, span.from, span.until)
  claim card.plan.reentries(child, span)
    == max(entries(card.plan, card.breaks, child, span.from, span.until - 1) - 1, 0)

  time_is_as_planned(card, child, span.from, span.until)
  entries_are_as_planned(card.plan, card.breaks, child, span, span.until - 1)
}

// The plan has a child reenter more often in this span than its limit allows.
pub data Breach { child: Child, span: Span, limit: Size }

pub data OverLimit { breaches: List<Breach> }

pub spec fn is_over_limit(plan: Plan, child: Child, span: Span) -> Bool {
  span.reentry_limit is some(limit) and plan.reentries_until(child, span, span.until) > limit
}

pub spec fn breaks_limit(plan: Plan) -> Bool {
  any child in 0..plan.squad.size {
    any span in plan.spans() { is_over_limit(plan, child, span) }
  }
}

// There's a breach for each child and each limit that they break, and no other.
pub spec fn are_breaches(breaches: [Breach], plan: Plan) -> Bool {
  misses_none = every child in 0..plan.squad.size {
    every span in plan.spans() { is_listed_if_over(breaches, plan, child, span) }
  }

  misses_none and every breach in breaches { is_real(breach, plan) }
}

spec fn is_listed_if_over(breaches: [Breach], plan: Plan, child: Child, span: Span) -> Bool {
  not is_over_limit(plan, child, span)
    or breaches.any(breach => breach.child == child and breach.span == span)
}

spec fn is_real(breach: Breach, plan: Plan) -> Bool {
  breach.child < plan.squad.size
    and plan.spans().has(breach.span)
    and breach.span.reentry_limit == breach.limit
    and is_over_limit(plan, breach.child, breach.span)
}

// In the squad's order, and for each child the game first and then the halves, with no repeats.
spec fn are_in_order(breaches: [Breach]) -> Bool {
  every n, later in breaches {
    every earlier in 0..n {
      comes_before(breaches[earlier], later.child, later.span.half else 0)
    }
  }
}

spec fn comes_before(breach: Breach, child: Child, half: Int) -> Bool {
  breach.child < child or (breach.child == child and (breach.span.half else 0) < half)
}

pub fn Card.write(plan: Plan) -> Card {
  claim never panics
  claim if succeeds { result.plan == plan }
  claim succeeds == not breaks_limit(plan)
  claim if fails OverLimit { breaches } { are_breaches(breaches, plan) and are_in_order(breaches) }

  breaches = find_breaches(plan)
  if not breaches.is_empty() { fail OverLimit { breaches } }

  var breaks = List<List<Instruction>>()
  for n in 1..plan.periods.size {
    breaks.push(changes.between(plan.periods[n - 1].lineup, plan.periods[n].lineup))
  }

  prove every span in plan.spans() {
    every child in 0..plan.squad.size {
      entries(plan, breaks, child, span.from, span.until - 1)
        <= 1 + plan.reentries_until(child, span, span.until)
    }
  } by {
    entries_are_as_planned(plan, breaks, child, span, span.until - 1)
  }

  Card { plan, breaks }
}

fn find_breaches(plan: Plan) -> List<Breach> {
  claim never panics
  claim are_breaches(result, plan) and are_in_order(result)

  spans = plan.spans()
  var breaches = List<Breach>()
  for child in 0..plan.squad.size {
    for n, span in spans {
      invariant every breach in breaches {
        is_real(breach, plan) and comes_before(breach, child, n)
      }

      invariant are_in_order(breaches)
      invariant every earlier in 0..child {
        every other in spans { is_listed_if_over(breaches, plan, earlier, other) }
      }

      // This child's breaches in the spans so far are listed too.
      invariant every done in 0..n { is_listed_if_over(breaches, plan, child, spans[done]) }

      if span.reentry_limit is some(limit) and plan.reentries(child, span) > limit {
        breaches.push(Breach { child, span, limit })
      }
    }
  }

  breaches
}

// If each break brings on just those who sat out, every entry but the first is a planned reentry.
proof fn entries_are_as_planned(
  plan: Plan,
  breaks: [List<Instruction>],
  child: Child,
  span: Span,
  last: Int,
) {
  require span.from <= last < span.until <= plan.periods.size, last <= breaks.size
  require every n, steps in breaks {
    steps.count(step => step.brings_on(child))
      == Int(plan.plays(child, n + 1) and not plan.plays(child, n))
  }

  claim entries(plan, breaks, child, span.from, last)
    == Int(plan.has_played(child, span, last + 1)) + plan.reentries_until(child, span, last + 1)

  if last > span.from { entries_are_as_planned(plan, breaks, child, span, last - 1) }
}

proof fn field_is_as_planned(card: Card, period: Int) {
  require 0 <= period < card.plan.periods.size
  claim card.field_after(period) == card.plan.periods[period].lineup

  if period > 0 { field_is_as_planned(card, period - 1) }
}

proof fn time_is_as_planned(card: Card, child: Child, from: Int, until: Int) {
  require 0 <= from <= until <= card.plan.periods.size
  claim card.time_on_field(child, from, until)
    == card.plan.periods[from..until].sum(period => period.time_for(child))

  if until > from {
    field_is_as_planned(card, until - 1)
    time_is_as_planned(card, child, from, until - 1)
  }
}
