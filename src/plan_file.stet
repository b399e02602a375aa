// Reads a plan from CSV. A row's first cell is a heading, a word for the bench or else a position.
import unicode
import ./lineup { Child, has_no_repeats }
import ./plan { Minutes, Period, Plan, are_halves }
import ./plan_file/bench { all_sit_out, check_bench, is_bench }
import ./plan_file/card_names { are_shortened, read_card_names }
import ./plan_file/halves { has_halves, read_halves }
import ./plan_file/reentry_limits { has_half_limits, limit_halves, read_game_limit }
import ./plan_file/row { Heading, Mistake, Row }
import ./plan_file/sheet { read_sheet }
import ./plan_file/spelling { key_of }
import ./plan_file/squad { index_squad, read_child }
import ./plan_file/whole_number

fn is_position(row: Row) -> Bool { not row.is_headed() and not is_bench(row) }

pub fn parse(text: Str) -> Plan {
  claim never panics

  // The plan has all that the rows say, and nothing else.
  claim if succeeds {
    read_sheet(text) returns sheet
      and has_headed_rows(result, sheet.rows)
      and has_position_rows(
        result,
        sheet.rows.filter(row => not row.is_headed() and not is_bench(row)),
      )
  }

  // Nobody plays while they're listed on the bench.
  claim if succeeds {
    read_sheet(text) returns sheet and every row in sheet.rows {
      if is_bench(row) { all_sit_out(result, row.values) }
    }
  }

  // A plan that says how many play has that many children on the field in every period.
  claim if succeeds {
    read_sheet(text) returns sheet and every row in sheet.rows {
      if row.has_heading(:players) {
        row.values is [word] and every period in result.periods {
          word.to_int() == period.lineup.size and has_no_repeats(period.lineup)
        }
      }
    }
  }

  // A name can mean only one child.
  claim if succeeds { result.squad.all_distinct(name => key_of(name)) }

  // No two children have the same card name.
  claim if succeeds { result.card_names.all_distinct(name => name) }

  sheet = read_sheet(text)
  title = sheet.find(:game).map(row => row.only_value())
  reentry_limit = read_game_limit(sheet)
  squad = sheet.row(:squad)
  children = index_squad(squad)
  card_names = read_card_names(sheet, squad.values)
  lengths = read_lengths(sheet.row(:minutes))
  var halves = if sheet.find(:half) is some(row) { read_halves(row, lengths.size) } else { [] }
  if sheet.find(:half_reentries) is some(row) { limit_halves(edit halves, row) }

  places = sheet.rows.filter(row => is_position(row))
  if places.is_empty() {
    fail Mistake { line: none, message: "the plan has no positions" }
  }

  positions = places.map(row => row.label)
  if sheet.find(:players) is some(row) { check_players(row, positions) }

  periods = read_periods(places, lengths, children)

  // These steps keep the proof that building the Plan never panics short.
  prove are_halves(halves, periods.size)
  prove periods.map(period => period.minutes) == lengths
  prove every period in periods {
    every child in period.lineup { child < squad.values.size }
  }

  plan = Plan { title, reentry_limit, squad: squad.values, card_names, positions, periods, halves }
  for row in sheet.rows {
    if is_bench(row) { check_bench(row, plan, children) }
  }

  plan
}

spec fn has_headed_rows(plan: Plan, rows: [Row]) -> Bool {
  every heading: Heading {
    if rows.any(row => row.has_heading(heading)) {
      every row in rows {
        if row.has_heading(heading) { has_values(plan, heading, row.values) }
      }
    } else {
      may_lack(plan, heading, rows)
    }
  }
}

spec fn may_lack(plan: Plan, heading: Heading, rows: [Row]) -> Bool {
  match heading {
    :game => plan.title is none
    :players | :period => true
    :names => plan.card_names == plan.squad
    :half => plan.halves.is_empty()
    :reentries => plan.reentry_limit is none and rows.any(row => row.has_heading(:half_reentries))
    :half_reentries => plan.halves.all(half => half.reentry_limit is none)
    :squad | :minutes => false
  }
}

spec fn has_values(plan: Plan, heading: Heading, values: [Text]) -> Bool {
  match heading {
    :game => values is [title] and plan.title == title
    :players => values is [word] and word.to_int() == plan.positions.size
    :reentries => values is [word]
      and if plan.reentry_limit is some(limit) {
        word.to_int() == limit
      } else {
        unicode.equals_no_case(word, "unlimited")
      }
    :squad => plan.squad == values
    :names => values is [word]
      and if unicode.equals_no_case(word, "full") {
        plan.card_names == plan.squad
      } else {
        unicode.equals_no_case(word, "first") and are_shortened(plan.card_names, plan.squad)
      }
    :period => true  // It only names the columns.
    :half => values.size <= plan.periods.size and has_halves(plan.halves, values)
    :half_reentries => has_half_limits(plan.halves, values)
    :minutes => plan.periods.size == values.size
      and every n, word in values { read_minutes(word) == plan.periods[n].minutes }
  }
}

// Each cell names the child who has that row's position in that column's period.
spec fn has_position_rows(plan: Plan, rows: [Row]) -> Bool {
  plan.positions.size == rows.size and every at, row in rows {
    plan.positions[at] == row.label
      and row.values.size == plan.periods.size
      and every n, name in row.values {
        key_of(plan.squad[plan.periods[n].lineup[at]]) == key_of(name)
      }
  }
}

// The labels show the coach which row was taken for a position by mistake, or is missing.
fn check_players(row: Row, positions: [Text]) {
  word = row.only_value()
  number = whole_number.read(word)
  if number == :count(positions.size) { return }
  if number is none or number == :count(0) {
    fail row.mistake("expected a number of players, 1 or more, but found {word}")
  }

  found = positions.size.with_noun("position", "positions")
  fail row.mistake("Players is {word}, but the plan has {found}: {positions.join(", ")}")
}

fn read_lengths(row: Row) -> List<Minutes> {
  claim if succeeds { result.size > 0 and result.all(minutes => minutes > 0) }
  claim if succeeds { result.sum(minutes => minutes.units) <= Int.max_value() }
  claim if succeeds {
    result.size == row.values.size
      and every n, word in row.values { read_minutes(word) == result[n] }
  }

  if row.values.is_empty() { fail row.mistake("the game has no periods") }

  var lengths = List<Minutes>(), total: Minutes = 0
  for word in row.values {
    mistake = row.mistake("expected a period's minutes, such as 10 or 12.5, but found {word}")
    minutes = read_minutes(word) else fail mistake
    if minutes <= 0 { fail mistake }

    // Every later sum of minutes is a part of this one, so none of them can overflow.
    total = total.checked_add(minutes) else fail row.mistake("the game is too long to add up")
    lengths.push(minutes)
  }

  lengths
}

fn read_minutes(word: Str) -> Minutes? {
  (whole, some(fraction)) = word.cut(',') else return Minutes.read(word)

  // Minutes.read allows more places if they're zeros, and would take 1,000 for one minute.
  if fraction.size > Minutes.places { return none }
  Minutes.read("{whole}.{fraction}")
}

fn read_periods(rows: [Row], lengths: [Minutes], children: Map<Text, Child>) -> List<Period> {
  proved require lengths.all(minutes => minutes > 0)
  claim never panics
  claim if succeeds {
    result.size == lengths.size and every row in rows { row.values.size == lengths.size }
  }

  claim if succeeds {
    every n, period in result {
      period.minutes == lengths[n] and is_column(period.lineup, rows, n, children)
    }
  }

  for row in rows {
    if row.values.size != lengths.size {
      names = row.values.size.with_noun("name", "names")
      fail row.mistake("{row.label} has {names} for {lengths.size.with_noun("period", "periods")}")
    }
  }

  var periods = List<Period>()
  for period, minutes in lengths {
    // allow(slow-guard): checking a lineup for repeats costs no more than reading it did.
    periods.push(Period { minutes, lineup: read_lineup(rows, period, children) })
  }

  periods
}

spec fn is_column(lineup: [Child], rows: [Row], period: Int, children: Map<Text, Child>) -> Bool {
  lineup.size == rows.size and every at, row in rows {
    row.values.get(period) is some(name) and children.get(key_of(name)) == lineup[at]
  }
}

fn read_lineup(rows: [Row], period: Size, children: Map<Text, Child>) -> List<Child> {
  proved require every row in rows { period < row.values.size }
  claim if succeeds {
    is_column(result, rows, period, children) and has_no_repeats(result)
  }

  var lineup = List<Child>()
  for row in rows {
    name = row.values[period]
    child = read_child(row, name, children)
    if lineup.find(child) is some(other) {
      fail row.mistake(
        "{name} is at both {rows[other].label} and {row.label} in period {period + 1}"
      )
    }

    lineup.push(child)
  }

  lineup
}
