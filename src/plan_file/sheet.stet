// Splits a plan's file into rows.
import csv
import ./bench { is_bench }
import ./row { Heading, Row, missing_row, unprintable }
import ./separator { Attempt, as_strict_csv, check_squad_found, choose_separator, csv_mistake }

// The rows of the file, in order.
pub type Sheet { pub readonly rows: List<Row> }
  claim only_bench_repeats(@rows)

spec fn only_bench_repeats(rows: [Row]) -> Bool {
  every at, row in rows {
    is_bench(row) or every earlier in 0..at { rows[earlier].key != row.key }
  }
}

pub fn read_sheet(text: Str) -> Sheet {
  Attempt { separator, finding } = choose_separator(text)
  check_squad_found(finding)

  strict = as_strict_csv(text, separator)
  var rows = List<Row>(), keys = Set<Text>(), reader = csv.reader(strict, separator)
  while next_row(edit reader) is some(row) {
    invariant every earlier in rows { keys.has(earlier.key) }

    is_new = keys.add(row.key)
    if not is_new and not is_bench(row) {
      fail row.mistake("there's already a row for {row.label}")
    }

    rows.push(row)
  }

  Sheet { rows }
}

// Skips empty rows, and a Game row with no title.
fn next_row(edit reader: csv.Reader) -> Row? {
  loop {
    has_row = reader.next() catch e { fail csv_mistake(e) }
    if not has_row { return none }

    row = Row.read(reader.line, reader.row) else continue
    if row.has_heading(:game) and row.values.is_empty() { continue }

    check_cells(row)
    return row
  }
}

fn check_cells(row: Row) {
  may_have_gaps = is_bench(row) or row.has_heading(:period) or row.has_heading(:half)
  for column, cell in [row.label] + row.values {
    if cell.is_empty() and not may_have_gaps { fail row.mistake("column {column + 1} is empty") }
    if cell.chars.any(char => char.is_unsafe_to_print()) { fail unprintable(row.line, column) }
  }
}

pub fn Sheet.find(self, heading: Heading) -> Row? {
  claim if result is some(found) { @rows.has(found) and found.has_heading(heading) }
  claim every row in @rows {
    if row.has_heading(heading) { result == row }
  }

  @rows.first_where(row => row.has_heading(heading))
}

pub fn Sheet.row(self, heading: Heading) -> Row { @find(heading) else fail missing_row(heading) }
