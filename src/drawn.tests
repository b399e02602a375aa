// Random games for the other tests, and the many ways in which a coach could type each of them.
// Nothing here uses the program's own code.
import random
import unicode

pub type TeamSize = Int where 1 <= it <= 11
pub type PeriodCount = Int where 1 <= it <= 8

pub data Game {
  title: Text?,
  limit: Int?,
  squad: List<Text>,
  uses_first_names: Bool,
  positions: List<Text>,
  lengths: List<Int>,  // In hundredths of a minute.
  lineups: List<List<Text>>,
  halves: List<Int>,        // Each period's half. It's empty if the game has no Half row.
  half_limits: List<Int?>,  // One for each half.
}

// Some are nearly alike, some need quotes, and some look like a heading, a keyword or a number.
// One is spelled with a character that can't be seen, which a card has to keep. Several share a
// first name, or have one that's a word of another name.
const names: List<Text> = [
  "An",
  "Ana",
  "Anna",
  "Ben",
  "Cy",
  "Zoe",
  "Zoë",
  "Mary",
  "Mary Jo",
  "O'Neil",
  `Jo "J"`,
  "Lee, Jr",
  "Cy;D",
  "#9",
  "7",
  "Sam 2",
  "李 明",
  "علی\u{200c}رضا",
  "END",
  "Minutes",
  "GK",
  "Sub",
  "Half 1",
  "Ana de la Cruz",
  "ZOË Klein",
  "Sam Park",
  "Lee Hart",
  "Jo Walsh, Jr",
  "END Ito",
  "#10 Smith",
  "O'Neil Ames",
  "D'Arcy Bell",
  "Park,ANA",
  "de la Cruz, Mary\u{a0}Sam",
  "Jo Ito",
  "Hart Kim",
  "D’Arcy\u{a0}Ames",
]

const places: List<Text> = [
  "GK", "LB", "CB", "CB2", "RB", "Left wing", "Mid, left", "MID", "#10", "9", "ST", "AND", "Ana",
  "Outside back", "Sub 1a", "Off-ball 2", "Mid; right", "Left half", "Half 1", "Keeper's right",
]

const bench_labels: List<Text> = [
  "Bench", "Sub", "Subs", "Substitute", "Substitutes", "Reserve", "Reserves", "Rest", "Resting",
  "Out", "Off",
]

const numberings: List<Text> = ["", "", "2", " 1", " #10", "#", " # 3 4", "56789"]

// A soft hyphen, the spaces and joiners that have no width, an emoji's selector and a byte-order
// mark.
const invisibles: List<Text> = [
  "\u{ad}",
  "\u{200b}",
  "\u{200c}",
  "\u{200d}",
  "\u{2060}",
  "\u{fe0f}",
  "\u{feff}",
]

// All of Unicode's spaces that can be printed.
const spaces: List<Text> = [
  " ",
  "\u{a0}",
  "\u{1680}",
  "\u{2000}",
  "\u{2001}",
  "\u{2002}",
  "\u{2003}",
  "\u{2004}",
  "\u{2005}",
  "\u{2006}",
  "\u{2007}",
  "\u{2008}",
  "\u{2009}",
  "\u{200a}",
  "\u{202f}",
  "\u{205f}",
  "\u{3000}",
]

const apostrophes: List<Text> = ["'", "’", "‘"]

pub fn game(edit rng: random.Rng, team_size: TeamSize, period_count: PeriodCount) -> Game {
  squad = some_of(edit rng, names, team_size + rng.below(6))
  var order = some_of(edit rng, squad, squad.size)
  var lengths = List<Int>(), lineups = List<List<Text>>()
  for _ in 0..period_count {
    // A break may change nothing, a little or everything.
    for _ in 0..[0, 1, 3, 30][rng.below(4)] {
      order.swap(rng.below(team_size), rng.below(order.size))
    }

    lineups.push(order[..team_size])
    lengths.push((1 + rng.below(120)) * [1, 25, 100][rng.below(3)])
  }

  var halves = List<Int>()
  if rng.below(3) > 0 {
    halves.push(1)
    for n in 1..period_count { halves.push(halves[n - 1] + Int(rng.below(3) == 0)) }
  }

  var half_limits = List<Int?>()
  for _ in 0..(halves.last() else 0) {
    is_new = half_limits.is_empty() or rng.below(2) == 0
    half_limits.push(if is_new { any_limit(edit rng, 2) } else { half_limits[0] })
  }

  Game {
    title: if rng.below(2) == 0 { none } else { "Otters, away" },
    limit: any_limit(edit rng, 4),
    squad,
    uses_first_names: rng.below(2) == 0,
    positions: some_of(edit rng, places, team_size),
    lengths,
    lineups,
    halves,
    half_limits,
  }
}

fn any_limit(edit rng: random.Rng, below: Int) -> Int? {
  if rng.below(3) == 0 { none } else { rng.below(below) }
}

fn some_of(edit rng: random.Rng, pool: [Text], count: Int) -> List<Text> {
  var shuffled = copy pool
  rng.shuffle(edit shuffled)
  shuffled[..count]
}

pub fn one_of(edit rng: random.Rng, pool: [Text]) -> Text { pool[rng.below(pool.size)] }

pub fn Game.typed(self, edit rng: random.Rng) -> Text {
  rows = @rows(edit rng)
  as_csv(edit rng, rows)
}

pub fn Game.rows(self, edit rng: random.Rng) -> List<List<Text>> {
  var rows = @rows_without_players(edit rng)
  if rng.below(2) == 0 {
    rows.insert(rng.below(rows.size + 1), [retyped(edit rng, "Players"), "{@positions.size}"])
  }

  rows
}

// The headed rows, any bench rows and some empty ones go anywhere among the positions.
pub fn Game.rows_without_players(self, edit rng: random.Rng) -> List<List<Text>> {
  var rows = List<List<Text>>()
  for at, position in @positions {
    var row: List<Text> = [position]
    for lineup in @lineups { row.push(retyped(edit rng, lineup[at])) }
    rows.push(row)
  }

  var lengths: List<Text> = [retyped(edit rng, "Minutes")]
  for length in @lengths {
    number = if rng.below(2) == 0 { minutes(length) } else { two_places(length) }
    lengths.push(number.replace(".", one_of(edit rng, [".", ","])))
  }

  var others: List<List<Text>> = [lengths, [retyped(edit rng, "Squad")] + @squad]
  others.append(@limit_rows(edit rng))
  if @title is some(title) { others.push([retyped(edit rng, "Game"), title]) }
  if rng.below(4) == 0 { others.push([retyped(edit rng, "Game")]) }
  if @uses_first_names or rng.below(2) == 0 { others.push(@names_row(edit rng)) }
  if rng.below(2) == 0 { others.push(@period_row(edit rng)) }
  if not @halves.is_empty() { others.push(@half_row(edit rng)) }
  for _ in 0..rng.below(3) { others.push([retyped(edit rng, "")]) }
  for _ in 0..[0, 0, 1, 2, 8][rng.below(5)] { others.push(@bench_row(edit rng)) }
  for row in others { rows.insert(rng.below(rows.size + 1), row) }
  rows
}

// A row that says "unlimited" may be left out, but not both of them.
fn Game.limit_rows(self, edit rng: random.Rng) -> List<List<Text>> {
  whole: List<Text> = [retyped(edit rng, "Reentries"), limit_cell(edit rng, @limit)]
  if @halves.is_empty() { return [whole] }

  var by_half: List<Text> = [retyped(edit rng, "Half reentries")]
  for limit in @half_limits { by_half.push(limit_cell(edit rng, limit)) }
  if @half_limits.all(limit => limit == @half_limits[0]) and rng.below(2) == 0 {
    by_half.truncate(2)
  }

  if @limit is none and rng.below(2) == 0 { return [by_half] }
  if @half_limits.all(limit => limit is none) and rng.below(2) == 0 { return [whole] }
  [whole, by_half]
}

fn limit_cell(edit rng: random.Rng, limit: Int?) -> Text {
  if limit is some(count) { "{count}" } else { recased(edit rng, "unlimited") }
}

fn Game.names_row(self, edit rng: random.Rng) -> List<Text> {
  [retyped(edit rng, "Names"), recased(edit rng, if @uses_first_names { "first" } else { "full" })]
}

// It may have any number of cells, and some are spelled like a child's name.
fn Game.period_row(self, edit rng: random.Rng) -> List<Text> {
  var row: List<Text> = [retyped(edit rng, "Period")]
  for n in 0..rng.below(@lineups.size + 3) {
    child = one_of(edit rng, @squad)
    row.push(one_of(edit rng, ["Q{n + 1}", "", child]))
  }

  row
}

// A period that continues a half may have an empty cell.
fn Game.half_row(self, edit rng: random.Rng) -> List<Text> {
  var row: List<Text> = [retyped(edit rng, "Half")]
  for n, half in @halves {
    is_merged = @halves.get(n - 1) == half and rng.below(2) == 0
    row.push(if is_merged { retyped(edit rng, "") } else { "{half}" })
  }

  row
}

// It names only children who sit out, and may have gaps or stop short.
pub fn Game.bench_row(self, edit rng: random.Rng) -> List<Text> {
  label = one_of(edit rng, bench_labels) + one_of(edit rng, numberings)
  var row: List<Text> = [retyped(edit rng, label)]
  for lineup in @lineups {
    if rng.below(8) == 0 { break }
    name = one_of(edit rng, @squad.filter(child => not lineup.has(child)) + [""])
    row.push(retyped(edit rng, name))
  }

  row
}

pub fn as_csv(edit rng: random.Rng, rows: [List<Text>]) -> Text {
  separator = one_of(edit rng, [",", ";", "\t"])
  separated_by(edit rng, rows, separator)
}

pub fn separated_by(edit rng: random.Rng, rows: [List<Text>], separator: Str) -> Text {
  ending = ["\n", "\r\n"][rng.below(2)]
  var text = if rng.below(4) == 0 { "\u{feff}" } else { "" }
  for row in rows {
    var cells = List<Text>()
    for value in row { cells.push(cell(edit rng, value, separator)) }
    text.add(cells.join(separator) + separator.repeat(rng.below(3)) + ending)
  }

  if rng.below(2) == 0 { text.trim_suffix(ending) } else { text }
}

// Another spelling that a coach would read as the same name.
pub fn retyped(edit rng: random.Rng, name: Str) -> Text {
  spelling = respaced(edit rng, recased(edit rng, name))
  var pieces: List<Text> = spelling.char_list().map(char => "{char}")
  for _ in 0..[0, 0, 0, 1, 3][rng.below(5)] {
    pieces.insert(rng.below(pieces.size + 1), one_of(edit rng, invisibles))
  }

  pieces.join("")
}

// Each space may become a run of any spaces, and each apostrophe may be curled.
pub fn respaced(edit rng: random.Rng, name: Str) -> Text {
  var text = ""
  for char in name.chars {
    match char {
      ' ' => for _ in 0..[1, 1, 2, 3][rng.below(4)] {
        text.add(if rng.below(2) == 0 { " " } else { one_of(edit rng, spaces) })
      }
      '\'' => text.add(one_of(edit rng, apostrophes))
      else => text.push_char(char)
    }
  }

  text
}

// The text with a single ordinary space for each run of them, and with straight apostrophes.
pub fn plain(text: Str) -> Text {
  var result: Text = text
  for space in spaces { result = result.replace(space, " ") }
  for apostrophe in apostrophes { result = result.replace(apostrophe, "'") }
  while result.contains("  ") { result = result.replace("  ", " ") }
  result
}

fn recased(edit rng: random.Rng, name: Str) -> Text {
  match rng.below(4) {
    0 => unicode.upper(name)
    1 => unicode.lower(name).replace("ë", "e\u{308}")
    else => name
  }
}

fn cell(edit rng: random.Rng, value: Str, separator: Str) -> Text {
  inside = padded(edit rng, value)
  needs_quotes = value.contains(separator) or value.bytes.any(byte => byte is '"' | '\n' | '\r')
  is_quoted = rng.below(4) == 0 or needs_quotes
  in_quotes = padded(edit rng, quoted(inside))
  if is_quoted { in_quotes } else { inside }
}

fn padded(edit rng: random.Rng, text: Str) -> Text {
  " ".repeat(rng.below(2)) + text + " ".repeat(rng.below(2))
}

pub fn quoted(text: Str) -> Text { `"` + text.replace(`"`, `""`) + `"` }

fn two_places(hundredths: Int) -> Text { "{hundredths / 100}.{(hundredths % 100).zero_pad(2)}" }

pub fn minutes(hundredths: Int) -> Text {
  if hundredths % 100 == 0 { "{hundredths / 100}" } else { two_places(hundredths).trim_suffix("0") }
}
