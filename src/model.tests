// A plain model of the command, which knows a game only as it was drawn, and never reads its CSV.
import csv
import unicode
import ./drawn { Game }

// 0 stands for the whole game, and any other number for that half.
fn parts(game: Game) -> List<Int> { [0] + Set.of(game.halves).keys() }

fn is_in(game: Game, part: Int, n: Int) -> Bool { part == 0 or game.halves[n] == part }

// The number of the period in which each spell on the field begins, but for the first spell.
fn reentries(game: Game, part: Int, name: Str) -> List<Int> {
  var spells = List<Int>(), was_on = false
  for n, lineup in game.lineups {
    if not is_in(game, part, n) { continue }
    if lineup.has(name) and not was_on { spells.push(n + 1) }
    was_on = lineup.has(name)
  }

  if spells.is_empty() { [] } else { spells[1..] }
}

pub fn refusals(game: Game) -> List<Text> {
  game.squad.flat_map(name => parts(game).filter_map(part => refusal(game, part, name)))
}

fn refusal(game: Game, part: Int, name: Str) -> Text? {
  limit = try if part == 0 { game.limit } else { game.half_limits[part - 1] }
  periods = reentries(game, part, name).map(number => "{number}")
  if periods.size <= limit { return none }

  plural = if periods.size == 1 { "" } else { "s" }
  half = if part == 0 { "" } else { " in half {part}" }
  "{name} would reenter {periods.size} time{plural}{half}, and the limit is {limit}"
    + " (period{plural} {periods.join(", ")})"
}

fn first_name(name: Str) -> Str {
  if name.contains(",") { name } else { unicode.words(name)[0] }
}

fn is_same(a: Str, b: Str) -> Bool { unicode.equals_no_case(drawn.plain(a), drawn.plain(b)) }

fn answers_to(name: Str, word: Str) -> Bool {
  if not name.contains(",") { return is_same(first_name(name), word) }
  unicode.words(name.replace(",", " ")).any(own => is_same(own, word))
}

fn card_name(game: Game, name: Str) -> Text {
  first = first_name(name)
  is_shared = game.squad.any(other => other != name and answers_to(other, first))
  if game.uses_first_names and not is_shared { first } else { name }
}

// The game as it would be if the coach had typed each name as the card is to print it.
pub fn with_card_names(game: Game) -> Game {
  Game {
    ..game,
    uses_first_names: false,
    squad: game.squad.map(name => card_name(game, name)),
    lineups: game.lineups.map(lineup => lineup.map(name => card_name(game, name))),
  }
}

fn totals(game: Game, part: Int) -> List<Text> {
  corner = if part == 0 { "Child" } else { "Half {part}" }
  var rows: List<Text> = ["{corner} Minutes Reentries"]
  for name in game.squad {
    var played = 0
    for n, lineup in game.lineups {
      if is_in(game, part, n) and lineup.has(name) { played += game.lengths[n] }
    }

    rows.push("{name} {drawn.minutes(played)} {reentries(game, part, name).size}")
  }

  rows
}

fn heading(game: Game, n: Int) -> Text {
  from = game.lengths[..n].sum()
  "PERIOD {n + 1} FROM {drawn.minutes(from)} TO {drawn.minutes(from + game.lengths[n])}"
}

fn kickoff(game: Game) -> List<List<Text>> {
  var lines = List<List<Text>>()
  for at, position in game.positions { lines.push(["START", game.lineups[0][at], "AT", position]) }
  bench = game.squad.filter(name => not game.lineups[0].has(name))
  if not bench.is_empty() { lines.push(["BENCH"] + bench) }
  lines
}

// A card quotes its words as CSV does its cells.
fn words_of(line: Str) -> List<Text> { csv.rows(line.trim(), ' ')[0] }

// One for each position that changes, less one for each ring of children who only trade places.
fn fewest_instructions(before: [Text], after: [Text]) -> Int {
  var count = 0
  for start in 0..before.size {
    // Only a ring leads back to `start`, and only from its first position does this go all the way.
    var at = start
    while before.find(after[at]) is some(source) and source > start { at = source }
    if after[at] != before[start] { count += 1 }
  }

  count
}

// Follows a break's lines one at a time, and expects each remark to say what its own line did.
fn follow_break(game: Game, n: Int, lines: [Str]) {
  planned = game.lineups[n]
  var field = game.lineups[n - 1]
  if field == planned {
    expect lines == ["  # No changes"]
    return
  }

  expect lines.size == fewest_instructions(field, planned)
  for line in lines {
    (instruction, remark) = line.cut_text("  # ")
    touched: List<Size> = match words_of(instruction) {
      ["SWAP", first, "AND", second] => {
        (a, b) = (index_of(game.positions, first), index_of(game.positions, second))
        field.swap(a, b)
        [a, b]
      }
      ["REPLACE", leaving, "WITH", entering] => {
        expect not planned.has(leaving) and not field.has(entering)
        at = index_of(field, leaving)
        field[at] = entering
        [at]
      }
      else => panic("a break has only the league's two instructions")
    }

    placed = touched.filter(at => field[at] == planned[at])
    expect remark == placed.map(at => "{field[at]} to {game.positions[at]}").join(", ")
  }

  expect field == planned
}

fn half_time(game: Game, n: Int) -> List<Text> {
  if game.halves.is_empty() or game.halves[n] == game.halves[n - 1] { return [] }

  lineup = game.lineups[n]
  places = lineup.map(name => "{name} at {game.positions[index_of(lineup, name)]}")
  bench = game.squad.filter(name => not lineup.has(name))
  var lines: List<Text> = ["  # Half {game.halves[n]} lineup: {places.join(", ")}"]
  if not bench.is_empty() {
    lines.push("  # Half {game.halves[n]} bench: {bench.join(", ")}")
  }

  lines
}

fn index_of(names: [Text], name: Str) -> Size { names.find(name) else panic("{name} isn't there") }

pub fn expect_card(game: Game, card: Str) {
  var blocks = card.split_text("\n\n").map(block => block.lines())
  if game.title is some(title) { expect blocks.remove(0) == ["GAME {drawn.quoted(title)}"] }

  count = game.lineups.size
  expect blocks.size == count + 1 + parts(game).size and blocks[count] == ["END"]
  for n in 0..count { expect blocks[n][0] == heading(game, n) }
  expect blocks[0][1..].map(words_of) == kickoff(game)
  for n in 1..count {
    remarks = half_time(game, n)
    end = blocks[n].size - remarks.size
    follow_break(game, n, blocks[n][1..end])
    expect blocks[n][end..].join("\n") == remarks.join("\n")
  }

  for part in parts(game) {
    expect blocks[count + 1 + part].map(line => line.words().list().join(" ")) == totals(game, part)
  }
}
