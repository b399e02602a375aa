// Has the league's old reader replay a printout, and compares what it saw with the plan.
import ./league { Game, League, NamedPeriod, Tally }
import ./plan { Plan }

pub type Disagreement = unreadable(Text) | periods | tallies

pub fn Disagreement.message(self) -> Text {
  match self {
    :unreadable(reason) => "the league's reader refused the card: {reason}"
    :periods => "the league's reader didn't find the planned periods and lineups"
    :tallies => "the league's reader counted other minutes or reentries"
  }
}

pub fn check(plan: Plan, printout: Str) {
  claim if succeeds {
    any League.replay(card) returned game { card == printout and game == planned_game(plan) }
  }

  replayed = League.replay(printout) catch e { fail Disagreement.unreadable(e.message) }
  planned = planned_game(plan)
  if replayed.periods != planned.periods { fail Disagreement.periods }
  if replayed.tallies != planned.tallies { fail Disagreement.tallies }
}

fn planned_game(plan: Plan) -> Game {
  var game = Game { periods: [], tallies: Map() }
  for period in plan.periods {
    var lineup = Map<Text, Text>()
    for position, child in period.lineup { lineup[plan.positions[position]] = plan.squad[child] }
    game.periods.push(NamedPeriod { minutes: period.minutes, lineup })
  }

  for child, name in plan.squad {
    game.tallies[name] = Tally { minutes: plan.minutes(child), reentries: plan.reentries(child) }
  }

  game
}
