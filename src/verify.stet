// Has the league's old reader replay a printout, and compares what it saw with the plan.
// That reader skips remarks and stops at END, so the lineups at half time and the tables of minutes
// are read back here.
import ./league { Game, League, NamedPeriod, Tally }
import ./plan { Minutes, Plan, Span }

pub type Disagreement = unreadable(Text) | periods | tallies | totals | half_time

pub fn Disagreement.message(self) -> Text {
  match self {
    :unreadable(reason) => "the league's reader refused the card: {reason}"
    :periods => "the league's reader didn't find the planned periods and lineups"
    :tallies => "the league's reader counted other minutes or reentries"
    :totals => "a table of minutes doesn't show what the league's reader counted"
    :half_time => "a half's lineup or bench isn't the one that the league's reader found"
  }
}

pub fn check(plan: Plan, printout: Str) {
  claim if succeeds {
    any League.replay(card) returned game { card == printout and agrees(plan, printout, game) }
  }

  // It fails only if the reader has refused this card, or disagrees.
  claim before League.replay(card) { card == printout }
  claim if fails {
    League.replay failed _
      or any League.replay(_) returned game { not agrees(plan, printout, game) }
  }

  replayed = League.replay(printout) catch e { fail Disagreement.unreadable(e.message) }
  planned = planned_game(plan)
  if replayed.periods != planned.periods { fail Disagreement.periods }
  if replayed.tallies != planned.tallies { fail Disagreement.tallies }
  if not shows_totals(printout, replayed, plan.halves) { fail Disagreement.totals }
  if printed_half_times(printout) != half_times(plan, replayed) { fail Disagreement.half_time }
}

spec fn agrees(plan: Plan, printout: Str, game: Game) -> Bool {
  game == planned_game(plan)
    and shows_totals(printout, game, plan.halves)
    and printed_half_times(printout) == half_times(plan, game)
}

// A line about a half, and the number of the period that it's under.
data Remark { period: Int, line: Text }

fn printed_half_times(printout: Str) -> List<Remark> {
  claim never panics

  var remarks = List<Remark>(), period = 0
  for line in printout.split('\n') {
    if line.starts_with("PERIOD ") { period += 1 }
    if line.starts_with("  # Half ") { remarks.push(Remark { period, line }) }
  }

  remarks
}

// A name may hold ", " or " at ", so these lines can't be taken apart. They're written again from
// what the reader found, with the bench in the squad's order.
fn half_times(plan: Plan, game: Game) -> List<Remark>? {
  claim never panics

  var remarks = List<Remark>()
  for n, half in plan.halves {
    if n == 0 { continue }

    lineup = (try game.periods.get(half.from)).lineup
    places = lineup.map((position, name) => "{name} at {position}")
    bench = plan.card_names.filter(name => not is_on(lineup, name))
    period = half.from + 1
    remarks.push(Remark { period, line: "  # Half {n + 1} lineup: {places.join(", ")}" })
    if not bench.is_empty() {
      remarks.push(Remark { period, line: "  # Half {n + 1} bench: {bench.join(", ")}" })
    }
  }

  remarks
}

fn is_on(lineup: Map<Text, Text>, name: Str) -> Bool { lineup.any((_, holder) => holder == name) }

// All that follows the card is a table for the game, and then one for each half.
fn shows_totals(printout: Str, game: Game, halves: [Span]) -> Bool {
  claim never panics

  (_, some(below)) = printout.cut_text("\nEND\n\n") else return false
  tables = below.split_text("\n\n")
  if tables.size != 1 + halves.size or printed_totals(tables[0], "Child") != game.tallies {
    return false
  }

  for n, half in halves {
    counted = tallies_in(game, half) else return false
    if printed_totals(tables[n + 1], "Half {n + 1}") != counted { return false }
  }

  true
}

// The reader only counts over a whole game, so a half is counted from the lineups that it found.
// Returns none if the reader's game has no such periods, or they're too long to add up.
fn tallies_in(game: Game, half: Span) -> Map<Text, Tally>? {
  claim never panics

  if half.until > game.periods.size { return none }
  var tallies = Map<Text, Tally>()
  for name, _ in game.tallies {
    var minutes: Minutes = 0, spells = 0, was_on = false
    for period in game.periods[half.from..half.until] {
      plays = is_on(period.lineup, name)
      if plays { minutes = try minutes.checked_add(period.minutes) }
      if plays and not was_on { spells += 1 }
      was_on = plays
    }

    tallies[name] = Tally { minutes, reentries: max(spells - 1, 0) }
  }

  tallies
}

// Returns none unless the text is a table with this heading, and one row for each name.
fn printed_totals(text: Str, heading: Str) -> Map<Text, Tally>? {
  claim never panics

  lines = text.lines()
  columns = try (try lines.first()).strip_prefix("{heading} ")
  if columns.words().list() != ["Minutes", "Reentries"] { return none }

  var totals = Map<Text, Tally>()
  for line in lines[1..] {
    // A name may have spaces in it, so a row is read from its end.
    (rest, reentries) = line.cut_last(' ')
    (padded, minutes) = rest.trim_end().cut_last(' ')
    name = padded.trim_end()
    if totals.has(name) { return none }
    totals[name] = Tally {
      minutes: try Minutes.read(try minutes),
      reentries: try (try reentries).to_int(),
    }
  }

  totals
}

fn planned_game(plan: Plan) -> Game {
  claim never panics

  var game = Game { periods: [], tallies: Map() }
  for period in plan.periods {
    var lineup = Map<Text, Text>()
    for position, child in period.lineup {
      lineup[plan.positions[position]] = plan.card_names[child]
    }

    game.periods.push(NamedPeriod { minutes: period.minutes, lineup })
  }

  for child, name in plan.card_names {
    game.tallies[name] = Tally {
      minutes: plan.minutes(child, plan.whole()),
      reentries: plan.reentries(child, plan.whole()),
    }
  }

  game
}
