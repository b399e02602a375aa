// Reads a plan from CSV. A row's first cell is a heading, or else the name of a position.
import csv
import unicode
import ./lineup { Child }
import ./plan { Minutes, Period, Plan }

pub data Mistake { line: Size?, message: Text }

table Heading | label: Str {
  game        | "Game"
  reentries   | "Reentries"
  squad       | "Squad"
  minutes     | "Minutes"
}

type Row { line: Size, label: Text, values: List<Text> }

fn Row.mistake(self, message: Str) -> Mistake { Mistake { line: @line, message } }

type Sheet { headed: Map<Heading, Row> = Map(), positions: List<Row> = [] }

pub fn parse(text: Str) -> Plan {
  sheet = read_sheet(text)
  title = sheet.headed.get(:game).map(row => row.only_value())
  reentry_limit = read_limit(sheet.row(:reentries))
  squad = sheet.row(:squad)
  children = index_squad(squad)
  lengths = read_lengths(sheet.row(:minutes))

  if sheet.positions.is_empty() {
    fail Mistake { line: none, message: "the plan has no positions" }
  }

  for row in sheet.positions {
    if row.values.size != lengths.size {
      names = row.values.size.with_noun("name", "names")
      fail row.mistake("{row.label} has {names} for {lengths.size.with_noun("period", "periods")}")
    }
  }

  var periods = List<Period>()
  for period, minutes in lengths {
    // allow(slow-guard): checking a lineup for repeats costs no more than reading it did.
    periods.push(Period { minutes, lineup: read_lineup(sheet.positions, period, children) })
  }

  positions = sheet.positions.map(row => row.label)
  Plan { title, reentry_limit, squad: squad.values, positions, periods }
}

fn read_sheet(text: Str) -> Sheet {
  var sheet = Sheet {}, labels = Set<Text>(), reader = csv.reader(text, ',')
  while next_row(edit reader) is some(row) {
    if not labels.add(unicode.name_key(row.label)) {
      fail row.mistake("there's already a row for {row.label}")
    }

    if Heading.all.first_where(known => unicode.equals_no_case(known.label, row.label))
        is some(heading) {
      sheet.headed[heading] = row
    } else {
      sheet.positions.push(row)
    }
  }

  sheet
}

// Skips empty rows, and the empty cells with which a spreadsheet pads its shorter ones.
fn next_row(edit reader: csv.Reader) -> Row? {
  loop {
    has_row = reader.next() catch e { fail Mistake { line: e.line, message: "{e.kind.message()}" } }
    if not has_row { return none }

    cells: List<Text> = reader.row.map(cell => unicode.trim(cell))
    last = cells.find_last_where(cell => not cell.is_empty()) else continue
    row = Row { line: reader.line, label: cells[0], values: cells[1..last + 1] }
    for column, cell in cells[..last + 1] {
      if cell.is_empty() { fail row.mistake("column {column + 1} is empty") }
      if cell.chars.any(char => char.is_unsafe_to_print()) {
        fail row.mistake("column {column + 1} has a line break or a control character")
      }
    }

    return row
  }
}

fn Sheet.row(self, heading: Heading) -> Row {
  @headed.get(heading)
    else fail Mistake { line: none, message: "the plan has no {heading.label} row" }
}

fn Row.only_value(self) -> Text {
  [value] = @values else fail @mistake("{@label} takes one value")
  value
}

fn read_limit(row: Row) -> Size? {
  word = row.only_value()
  if unicode.equals_no_case(word, "unlimited") { return none }
  if word.to_int() is some(number) and Size.of(number) is some(limit) { return limit }
  fail row.mistake("expected a number of reentries or \"unlimited\", but found {word}")
}

// Returns each child by their name's key.
fn index_squad(row: Row) -> Map<Text, Child> {
  var children = Map<Text, Child>()
  for child, name in row.values {
    key = unicode.name_key(name)
    if children.has(key) { fail row.mistake("{name} is in the squad twice") }
    children[key] = child
  }

  children
}

fn read_lengths(row: Row) -> List<Minutes> {
  if row.values.is_empty() { fail row.mistake("the game has no periods") }

  var lengths = List<Minutes>(), total: Minutes = 0
  for word in row.values {
    mistake = row.mistake("expected a period's minutes, such as 10 or 12.5, but found {word}")
    minutes = Minutes.read(word) else fail mistake
    if minutes <= 0 { fail mistake }

    // Every later sum of minutes is a part of this one, so none of them can overflow.
    total = total.checked_add(minutes) else fail row.mistake("the game is too long to add up")
    lengths.push(minutes)
  }

  lengths
}

fn read_lineup(rows: [Row], period: Size, children: Map<Text, Child>) -> List<Child> {
  var lineup = List<Child>()
  for row in rows {
    name = row.values[period]
    child = children.get(unicode.name_key(name)) else fail row.mistake("{name} isn't in the squad")
    if lineup.find(child) is some(other) {
      fail row.mistake(
        "{name} is at both {rows[other].label} and {row.label} in period {period + 1}"
      )
    }

    lineup.push(child)
  }

  lineup
}
