// One row of a plan's file, and the mistakes that any row can have.
import ./spelling { is_blank, key_of, trimmed }

pub data Mistake { line: Size?, message: Text }

pub table Heading | label: Str       | key: Str {
  game            | "Game"           | "game"
  players         | "Players"        | "players"
  reentries       | "Reentries"      | "reentries"
  squad           | "Squad"          | "squad"
  names           | "Names"          | "names"
  period          | "Period"         | "period"
  half            | "Half"           | "half"
  half_reentries  | "Half reentries" | "half reentries"
  minutes         | "Minutes"        | "minutes"
}

// Its cells are trimmed, and the empty ones with which a spreadsheet pads a short row are left off.
pub type Row {
  pub readonly line: Size,
  pub readonly label: Text,
  pub readonly key: Text,
  pub readonly values: List<Text>,
}
  claim @key == key_of(@label)

// Returns none if the row is empty.
pub fn Row.read(line: Size, cells: [Text]) -> Row? {
  // A quote that's left open takes in the next row. Trimming the cells first would hide that.
  for column, cell in cells {
    if cell.chars.any(is_line_break) { fail unprintable(line, column) }
  }

  last = try cells.find_last_where(cell => not is_blank(cell))
  label = trimmed(cells[0])
  Row { line, label, key: key_of(label), values: cells[1..last + 1].map(cell => trimmed(cell)) }
}

fn is_line_break(char: Char) -> Bool { char is '\n'..='\r' | '\u{85}' | '\u{2028}' | '\u{2029}' }

pub fn Row.has_heading(self, heading: Heading) -> Bool { @key == heading.key }

pub fn Row.is_headed(self) -> Bool { Heading.all.any(heading => @has_heading(heading)) }

pub fn Row.only_value(self) -> Text {
  [value] = @values else fail @mistake("{@label} takes one value")
  value
}

pub fn Row.mistake(self, message: Str) -> Mistake { Mistake { line: @line, message } }

pub fn unprintable(line: Size, column: Size) -> Mistake {
  Mistake { line, message: "column {column + 1} has a line break or a control character" }
}

pub fn missing_row(heading: Heading) -> Mistake {
  Mistake { line: none, message: "the plan has no {heading.label} row" }
}
