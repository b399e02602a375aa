// Reads a plan from CSV. A row's first cell is a heading, a word for the bench or else a position.
// Each subject has a module in plan_file/, and `parse` sets the order in which mistakes are found.
import unicode
import ./lineup { has_no_repeats }
import ./plan { Plan, are_halves }
import ./plan_file/bench { all_sit_out, check_bench, is_bench }
import ./plan_file/card_names { are_shortened, read_card_names }
import ./plan_file/halves { has_halves, read_halves }
import ./plan_file/lengths { read_lengths, read_minutes }
import ./plan_file/positions { check_players, has_position_rows, is_position, read_periods }
import ./plan_file/reentry_limits { has_half_limits, limit_halves, read_game_limit }
import ./plan_file/row { Heading, Mistake, Row }
import ./plan_file/sheet { read_sheet }
import ./plan_file/spelling { key_of }
import ./plan_file/squad { index_squad }

pub fn parse(text: Str) -> Plan {
  claim never panics

  // The plan has all that the rows say, and nothing else.
  claim if succeeds {
    read_sheet(text) returns sheet
      and has_headed_rows(result, sheet.rows)
      and has_position_rows(
        result,
        sheet.rows.filter(row => not row.is_headed() and not is_bench(row)),
      )
  }

  // Nobody plays while they're listed on the bench.
  claim if succeeds {
    read_sheet(text) returns sheet and every row in sheet.rows {
      if is_bench(row) { all_sit_out(result, row.values) }
    }
  }

  // A plan that says how many play has that many children on the field in every period.
  claim if succeeds {
    read_sheet(text) returns sheet and every row in sheet.rows {
      if row.has_heading(:players) {
        row.values is [word] and every period in result.periods {
          word.to_int() == period.lineup.size and has_no_repeats(period.lineup)
        }
      }
    }
  }

  // A name can mean only one child.
  claim if succeeds { result.squad.all_distinct(name => key_of(name)) }

  // No two children have the same card name.
  claim if succeeds { result.card_names.all_distinct(name => name) }

  sheet = read_sheet(text)
  title = sheet.find(:game).map(row => row.only_value())
  reentry_limit = read_game_limit(sheet)
  squad = sheet.row(:squad)
  children = index_squad(squad)
  card_names = read_card_names(sheet, squad.values)
  lengths = read_lengths(sheet.row(:minutes))
  var halves = if sheet.find(:half) is some(row) { read_halves(row, lengths.size) } else { [] }
  if sheet.find(:half_reentries) is some(row) { limit_halves(edit halves, row) }

  places = sheet.rows.filter(row => is_position(row))
  if places.is_empty() {
    fail Mistake { line: none, message: "the plan has no positions" }
  }

  positions = places.map(row => row.label)
  if sheet.find(:players) is some(row) { check_players(row, positions) }

  periods = read_periods(places, lengths, children)

  // These steps keep the proof that building the Plan never panics short.
  prove are_halves(halves, periods.size)
  prove periods.map(period => period.minutes) == lengths
  prove every period in periods {
    every child in period.lineup { child < squad.values.size }
  }

  plan = Plan { title, reentry_limit, squad: squad.values, card_names, positions, periods, halves }
  for row in sheet.rows {
    if is_bench(row) { check_bench(row, plan, children) }
  }

  plan
}

spec fn has_headed_rows(plan: Plan, rows: [Row]) -> Bool {
  every heading: Heading {
    if rows.any(row => row.has_heading(heading)) {
      every row in rows {
        if row.has_heading(heading) { has_values(plan, heading, row.values) }
      }
    } else {
      may_lack(plan, heading, rows)
    }
  }
}

spec fn may_lack(plan: Plan, heading: Heading, rows: [Row]) -> Bool {
  match heading {
    :game => plan.title is none
    :players | :period => true
    :names => plan.card_names == plan.squad
    :half => plan.halves.is_empty()
    :reentries => plan.reentry_limit is none and rows.any(row => row.has_heading(:half_reentries))
    :half_reentries => plan.halves.all(half => half.reentry_limit is none)
    :squad | :minutes => false
  }
}

spec fn has_values(plan: Plan, heading: Heading, values: [Text]) -> Bool {
  match heading {
    :game => values is [title] and plan.title == title
    :players => values is [word] and word.to_int() == plan.positions.size
    :reentries => values is [word]
      and if plan.reentry_limit is some(limit) {
        word.to_int() == limit
      } else {
        unicode.equals_no_case(word, "unlimited")
      }
    :squad => plan.squad == values
    :names => values is [word]
      and if unicode.equals_no_case(word, "full") {
        plan.card_names == plan.squad
      } else {
        unicode.equals_no_case(word, "first") and are_shortened(plan.card_names, plan.squad)
      }
    :period => true  // It only names the columns.
    :half => values.size <= plan.periods.size and has_halves(plan.halves, values)
    :half_reentries => has_half_limits(plan.halves, values)
    :minutes => plan.periods.size == values.size
      and every n, word in values { read_minutes(word) == plan.periods[n].minutes }
  }
}
