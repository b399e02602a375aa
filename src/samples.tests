// Plans for the other tests.
import ./lineup { Child }
import ./plan { Period, Plan, Span }

// A game of ten-minute periods for Ana (0), Ben, Cy, Dee, Eli and Flo (5), with up to four
// positions.
pub fn plan_of(lineups: [List<Child>], reentry_limit: Size? = none) -> Plan {
  Plan {
    title: none,
    reentry_limit,
    squad,
    card_names: squad,
    positions: positions[..lineups[0].size],
    periods: lineups.map(lineup => Period { minutes: 10, lineup }),
  }
}

// The same game in two halves, of which the second begins with this period.
pub fn in_halves(plan: Plan, second: Size, limits: (Size?, Size?) = (none, none)) -> Plan {
  Plan {
    ..plan,
    halves: [
      Span { half: 1, from: 0, until: second, reentry_limit: limits.0 },
      Span { half: 2, from: second, until: plan.periods.size, reentry_limit: limits.1 },
    ],
  }
}

const squad: List<Text> = ["Ana", "Ben", "Cy", "Dee", "Eli", "Flo"]
const positions: List<Text> = ["GK", "LB", "RB", "ST"]
