// Has the league's old reader replay a printout, and compares what it saw with the plan.
// That reader stops at END, so the table of minutes below it is read back here.
import ./league { Game, League, NamedPeriod, Tally }
import ./plan { Minutes, Plan }

pub type Disagreement = unreadable(Text) | periods | tallies | totals

pub fn Disagreement.message(self) -> Text {
  match self {
    :unreadable(reason) => "the league's reader refused the card: {reason}"
    :periods => "the league's reader didn't find the planned periods and lineups"
    :tallies => "the league's reader counted other minutes or reentries"
    :totals => "the table of minutes doesn't show what the league's reader counted"
  }
}

pub fn check(plan: Plan, printout: Str) {
  claim if succeeds {
    any League.replay(card) returned game {
      card == printout and game == planned_game(plan) and printed_totals(printout) == game.tallies
    }
  }

  // It fails only if the reader has refused this card, or disagrees.
  claim before League.replay(card) { card == printout }
  claim if fails {
    League.replay failed _
      or any League.replay(_) returned game {
        game != planned_game(plan) or printed_totals(printout) != game.tallies
      }
  }

  replayed = League.replay(printout) catch e { fail Disagreement.unreadable(e.message) }
  planned = planned_game(plan)
  if replayed.periods != planned.periods { fail Disagreement.periods }
  if replayed.tallies != planned.tallies { fail Disagreement.tallies }
  if printed_totals(printout) != replayed.tallies { fail Disagreement.totals }
}

// Returns none unless all that follows the card is a table with one row for each name.
fn printed_totals(printout: Str) -> Map<Text, Tally>? {
  claim never panics

  (_, below) = printout.cut_text("\nEND\n\n")
  lines = (try below).lines()
  if (try lines.first()).words().list() != ["Child", "Minutes", "Reentries"] { return none }

  var totals = Map<Text, Tally>()
  for line in lines[1..] {
    // A name may have spaces in it, so a row is read from its end.
    (rest, reentries) = line.cut_last(' ')
    (padded, minutes) = rest.trim_end().cut_last(' ')
    name = padded.trim_end()
    if totals.has(name) { return none }
    totals[name] = Tally {
      minutes: try Minutes.read(try minutes),
      reentries: try (try reentries).to_int(),
    }
  }

  totals
}

fn planned_game(plan: Plan) -> Game {
  claim never panics

  var game = Game { periods: [], tallies: Map() }
  for period in plan.periods {
    var lineup = Map<Text, Text>()
    for position, child in period.lineup { lineup[plan.positions[position]] = plan.squad[child] }
    game.periods.push(NamedPeriod { minutes: period.minutes, lineup })
  }

  for child, name in plan.squad {
    game.tallies[name] = Tally { minutes: plan.minutes(child), reentries: plan.reentries(child) }
  }

  game
}
