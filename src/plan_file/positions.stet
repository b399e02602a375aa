// The rows that say who plays where, and the Players row, which says how many of them there are.
import ../lineup { Child, has_no_repeats }
import ../plan { Minutes, Period, Plan }
import ./bench { is_bench }
import ./row { Row }
import ./spelling { key_of }
import ./squad { read_child }
import ./whole_number

pub fn is_position(row: Row) -> Bool { not row.is_headed() and not is_bench(row) }

// The labels show the coach which row was taken for a position by mistake, or is missing.
pub fn check_players(row: Row, positions: [Text]) {
  word = row.only_value()
  number = whole_number.read(word)
  if number == :count(positions.size) { return }
  if number is none or number == :count(0) {
    fail row.mistake("expected a number of players, 1 or more, but found {word}")
  }

  found = positions.size.with_noun("position", "positions")
  fail row.mistake("Players is {word}, but the plan has {found}: {positions.join(", ")}")
}

pub fn read_periods(rows: [Row], lengths: [Minutes], children: Map<Text, Child>) -> List<Period> {
  proved require lengths.all(minutes => minutes > 0)
  claim never panics
  claim if succeeds {
    result.size == lengths.size and every row in rows { row.values.size == lengths.size }
  }

  claim if succeeds {
    every n, period in result {
      period.minutes == lengths[n] and is_column(period.lineup, rows, n, children)
    }
  }

  for row in rows {
    if row.values.size != lengths.size {
      names = row.values.size.with_noun("name", "names")
      fail row.mistake("{row.label} has {names} for {lengths.size.with_noun("period", "periods")}")
    }
  }

  var periods = List<Period>()
  for period, minutes in lengths {
    // allow(slow-guard): checking a lineup for repeats costs no more than reading it did.
    periods.push(Period { minutes, lineup: read_lineup(rows, period, children) })
  }

  periods
}

// Each cell names the child who has that row's position in that column's period.
pub spec fn has_position_rows(plan: Plan, rows: [Row]) -> Bool {
  plan.positions.size == rows.size and every at, row in rows {
    plan.positions[at] == row.label
      and row.values.size == plan.periods.size
      and every n, name in row.values {
        key_of(plan.squad[plan.periods[n].lineup[at]]) == key_of(name)
      }
  }
}

fn read_lineup(rows: [Row], period: Size, children: Map<Text, Child>) -> List<Child> {
  proved require every row in rows { period < row.values.size }
  claim if succeeds {
    is_column(result, rows, period, children) and has_no_repeats(result)
  }

  var lineup = List<Child>()
  for row in rows {
    name = row.values[period]
    child = read_child(row, name, children)
    if lineup.find(child) is some(other) {
      fail row.mistake(
        "{name} is at both {rows[other].label} and {row.label} in period {period + 1}"
      )
    }

    lineup.push(child)
  }

  lineup
}

spec fn is_column(lineup: [Child], rows: [Row], period: Int, children: Map<Text, Child>) -> Bool {
  lineup.size == rows.size and every at, row in rows {
    row.values.get(period) is some(name) and children.get(key_of(name)) == lineup[at]
  }
}
