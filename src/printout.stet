// A card as text in the league's format (see legacy/league_cards.py), with the minutes below it.
import unicode
import ./card { Card }
import ./cues
import ./lineup { Instruction }
import ./plan { Minutes, Plan, Span }

pub fn of(card: Card) -> Text {
  claim never panics

  plan = card.plan
  var text = "", clock: Minutes = 0
  var next_half = 1  // An index into plan.halves. The first half's lineup is the kickoff's.
  if plan.title is some(title) { text.add("GAME {word(title)}\n\n") }
  for n, period in plan.periods {
    invariant clock.units == plan.periods[..n].sum(done => done.minutes.units)

    text.add("PERIOD {n + 1} FROM {number(clock)} TO {number(clock + period.minutes)}\n")
    text.add(if n == 0 { kickoff(plan) } else { break_before(card, n) })
    if plan.halves.get(next_half) is some(span) and span.from == n and span.half is some(half) {
      text.add(half_time(plan, half, n))
      next_half += 1
    }

    text.add("\n")
    clock += period.minutes
  }

  text.add("END\n")
  for span in plan.spans() { text.add("\n" + minutes_table(plan, span)) }
  text
}

fn kickoff(plan: Plan) -> Text {
  var text = ""
  for position, child in plan.periods[0].lineup {
    text.add("  START {word(plan.card_names[child])} AT {word(plan.positions[position])}\n")
  }

  bench = bench_in(plan, 0).map(name => word(name))
  if not bench.is_empty() { text.add("  BENCH {bench.join(" ")}\n") }
  text
}

// The coach sends out the whole team, so these remarks list everyone.
fn half_time(plan: Plan, half: Int, period: Size) -> Text {
  var places = List<Text>()
  for position, child in plan.periods[period].lineup {
    places.push("{plan.card_names[child]} at {plan.positions[position]}")
  }

  var text = "  # Half {half} lineup: {places.join(", ")}\n"
  bench = bench_in(plan, period)
  if not bench.is_empty() { text.add("  # Half {half} bench: {bench.join(", ")}\n") }
  text
}

fn bench_in(plan: Plan, period: Size) -> List<Text> {
  var bench = List<Text>()
  for child, name in plan.card_names {
    if not plan.plays(child, period) { bench.push(name) }
  }

  bench
}

// Each instruction has a remark for the coach to call out, which says who it puts in place.
fn break_before(card: Card, period: Size) -> Text {
  require 0 < period < card.plan.periods.size
  claim never panics

  if card.breaks[period - 1].is_empty() { return "  # No changes\n" }

  plan = card.plan
  planned = plan.periods[period].lineup
  var rows = List<List<Text>>()
  for cue in cues.at_break(card, period - 1) {
    calls = cue.placed.map(at => "{plan.card_names[planned[at]]} to {plan.positions[at]}")
    rows.push(["  {instruction(plan, cue.step)}", "# {calls.join(", ")}"])
  }

  unicode.format_table(rows, [])
}

fn instruction(plan: Plan, step: Instruction) -> Text {
  match step {
    :replace(off, on) => "REPLACE {word(plan.card_names[off])} WITH {word(plan.card_names[on])}"
    :swap(a, b) => "SWAP {word(plan.positions[a])} AND {word(plan.positions[b])}"
  }
}

fn minutes_table(plan: Plan, span: Span) -> Text {
  heading = if span.half is some(half) { "Half {half}" } else { "Child" }
  var rows: List<List<Text>> = [[heading, "Minutes", "Reentries"]]
  for child, name in plan.card_names {
    rows.push([name, number(plan.minutes(child, span)), "{plan.reentries(child, span)}"])
  }

  unicode.format_table(rows, [:left, :right, :right])
}

fn word(name: Str) -> Text {
  if not name.chars.any(char => char.is_space() or char is '"' | '#') { return name }
  `"` + name.replace(`"`, `""`) + `"`
}

fn number(minutes: Minutes) -> Text { minutes.text().without_trailing_zeros() }
