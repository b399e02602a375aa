// A coach's plan for one game, and what it comes to for each child.
import ./lineup { Child, Lineup }

pub type Minutes = Decimal(2)

pub data Period { minutes: Minutes, lineup: Lineup } where minutes > 0

// The periods in `from..until`, which are one half or the whole game.
pub data Span {
  half: Size?,  // Its number, counting from 1. It's none for the whole game.
  from: Size,
  until: Size,
  reentry_limit: Size? = none,  // For each child, in these periods alone.
} where from < until

// The halves follow one another from the kickoff to the end, so each period is in just one.
pub fn are_halves(spans: [Span], period_count: Size) -> Bool {
  every n, span in spans {
    span.half == n + 1
      and span.from == (if n == 0 { 0 } else { spans[n - 1].until })
      and span.until <= period_count
      and (n + 1 < spans.size or span.until == period_count)
  }
}

pub data Plan {
  title: Text?,
  reentry_limit: Size?,    // For each child, over the game. It's none if reentries are unlimited.
  squad: List<Text>,       // Whole names, which are those that a message gives.
  card_names: List<Text>,  // Each child's name on the card and in its tables.
  positions: List<Text>,
  periods: List<Period>,
  halves: List<Span> = [],  // It's empty if the plan doesn't give them.
}
  where positions.size > 0
    and periods.size > 0
    and card_names.size == squad.size
    and every period in periods {
      period.lineup.size == positions.size and every child in period.lineup { child < squad.size }
    }
    and are_halves(halves, periods.size)
    // The whole game's length fits in Minutes, so every part of it does.
    and periods.sum(period => i128(period.minutes.units)) <= Int.max_value()

pub fn Plan.whole(self) -> Span {
  Span { half: none, from: 0, until: @periods.size, reentry_limit: @reentry_limit }
}

// In the order of their tables, and of a child's lines in a refusal.
pub fn Plan.spans(self) -> List<Span> {
  claim result.size == 1 + @halves.size and every half in @halves { result.has(half) }
  claim result[0].from == 0
    and result[0].until == @periods.size
    and result[0].reentry_limit == @reentry_limit
  claim every n, span in result { (span.half else 0) == n and span.until <= @periods.size }

  [@whole()] + @halves
}

pub fn Plan.plays(self, child: Child, period: Int) -> Bool {
  claim result == (0 <= period < @periods.size and @periods[period].lineup.has(child))

  @periods.get(period) is some(found) and found.lineup.has(child)
}

// In hundredths of a minute.
pub spec fn Period.time_for(self, child: Child) -> Int {
  if @lineup.has(child) { @minutes.units } else { 0 }
}

pub fn Plan.minutes(self, child: Child, span: Span) -> Minutes {
  require span.until <= @periods.size
  claim never panics
  claim result.units == @periods[span.from..span.until].sum(period => period.time_for(child))

  var total: Minutes = 0
  for n in span.from..span.until {
    invariant 0 <= total.units <= @periods[..n].sum(period => i128(period.minutes.units))

    if @periods[n].lineup.has(child) { total += @periods[n].minutes }
  }

  total
}

// A reentry is coming on after sitting out, having played earlier in the same span.
pub spec fn Plan.reenters(self, child: Child, span: Span, period: Int) -> Bool {
  span.from < period < span.until
    and @plays(child, period)
    and not @plays(child, period - 1)
    and @has_played(child, span, period)
}

pub spec fn Plan.has_played(self, child: Child, span: Span, until: Int) -> Bool {
  any earlier, period in @periods { span.from <= earlier < until and period.lineup.has(child) }
}

pub spec fn Plan.reentries_until(self, child: Child, span: Span, until: Int) -> Int {
  if until <= span.from { return 0 }
  @reentries_until(child, span, until - 1) + Int(@reenters(child, span, until - 1))
}

pub fn Plan.reentries(self, child: Child, span: Span) -> Int {
  claim result == @reentries_until(child, span, span.until)

  @reentry_periods(child, span).size
}

pub fn Plan.reentry_periods(self, child: Child, span: Span) -> List<Size> {
  claim result.size == @reentries_until(child, span, span.until)
  claim every period: Size { result.has(period) == @reenters(child, span, period) }

  var found = List<Size>(), has_played = false
  for period in span.from..span.until {
    invariant has_played == @has_played(child, span, period)

    if not @plays(child, period) { continue }
    if has_played and not @plays(child, period - 1) { found.push(period) }
    has_played = true
  }

  found
}

// Playing, sitting out and playing again within a span always counts, however far apart they are.
pub proof fn coming_back_is_counted(
  plan: Plan,
  child: Child,
  span: Span,
  on: Int,
  off: Int,
  back: Int,
) {
  require span.from <= on < off < back < span.until
  require plan.plays(child, on), not plan.plays(child, off), plan.plays(child, back)
  claim plan.reentries(child, span) > 0
  decreases back

  if plan.plays(child, back - 1) { coming_back_is_counted(plan, child, span, on, off, back - 1) }
}

// One unbroken spell in a span is never held against a child, whatever they played outside it.
pub proof fn one_spell_is_free(plan: Plan, child: Child, span: Span, on: Int, off: Int) {
  require every period in span.from..span.until {
    plan.plays(child, period) == (on <= period < off)
  }

  claim plan.reentries(child, span) == 0
}
