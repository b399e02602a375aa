// Plans for the other tests.
import ./lineup { Child }
import ./plan { Period, Plan }

// A game of ten-minute periods for Ana (0), Ben, Cy, Dee, Eli and Flo (5), with up to four
// positions.
pub fn plan_of(lineups: [List<Child>], reentry_limit: Size? = none) -> Plan {
  Plan {
    title: none,
    reentry_limit,
    squad: ["Ana", "Ben", "Cy", "Dee", "Eli", "Flo"],
    positions: positions[..lineups[0].size],
    periods: lineups.map(lineup => Period { minutes: 10, lineup }),
  }
}

const positions: List<Text> = ["GK", "LB", "RB", "ST"]
