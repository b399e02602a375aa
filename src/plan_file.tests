import random
import ./drawn { PeriodCount, TeamSize }
import ./model
import ./plan_file/sample_plans { mistake_after, mistake_in, sample }

test "a plan is read" {
  expect parse(sample) == Plan {
    title: "Otters v Herons",
    reentry_limit: 1,
    squad: ["Ana", "Ben", "Zoë"],
    card_names: ["Ana", "Ben", "Zoë"],
    positions: ["GK", "ST"],
    periods: [Period { minutes: 10, lineup: [0, 1] }, Period { minutes: 12.5, lineup: [1, 2] }],
  }
}

test "the title may be left out, and reentries may be unlimited" {
  plan = parse(sample.replace("Game,Otters v Herons\nReentries,1", "Reentries,Unlimited"))
  expect plan == Plan { ..parse(sample), title: none, reentry_limit: none }
}

test "a drawn game is read exactly, however it's typed" (
  seed: u64,
  size: TeamSize,
  count: PeriodCount,
) {
  var rng = random.new(seed)
  game = drawn.game(edit rng, size, count)
  plan = parse(game.typed(edit rng))
  expect plan.card_names == model.with_card_names(game).squad
  expect game == drawn.Game {
    ..game,
    title: plan.title,
    limit: plan.reentry_limit.map(limit => Int(limit)),
    squad: plan.squad,
    positions: plan.positions,
    lengths: plan.periods.map(period => period.minutes.units),
    lineups: plan.periods.map(period => period.lineup.map(child => plan.squad[child])),
    halves: plan.halves.flat_map(
      span => List.filled(span.until - span.from, Int(span.half else 0))
    ),
    half_limits: plan.halves.map(span => span.reentry_limit.map(limit => Int(limit))),
  }
}

test "a Players row that agrees changes nothing" {
  expect parse("{sample}\nPlayers,{each("2", "02", "+2", " 2 ,,")}") == parse(sample)
}

test "a Players row has one whole number of 1 or more" {
  word = each("0", "00", "-2", "+", "2.0", "2.5", "two", "2v2")
  expect mistake_after("GK", "Players,{word}\nGK")
    == "5: expected a number of players, 1 or more, but found {word}"
  expect mistake_after("GK", "Players{each("", ",", ",2,2")}\nGK") == "5: Players takes one value"
  expect mistake_after("GK", "Players,2\nplayers,2\nGK") == "6: there's already a row for players"
}

test "a Players row that disagrees is refused, however large its number" {
  word = each("1", "3", "99999999999999999999")
  expect mistake_after("GK", "PLAYERS,{word}\nGK")
    == "5: Players is {word}, but the plan has 2 positions: GK, ST"
}

test "a Players row notices that the last row is lost" {
  expect mistake_after("ST,Ben,Zoë", "Players,2")
    == "6: Players is 2, but the plan has 1 position: GK"
}

test "a period has to have a length" {
  word = each("0", "-5", "12:30", "0.001", "1e30")
  expect mistake_after("12.5", word)
    == "4: expected a period's minutes, such as 10 or 12.5, but found {word}"
}

test "minutes may have a decimal comma" {
  word = each(`"12,5"`, `"12,50"`, "12.500")
  expect parse(sample.replace("12.5", word)) == parse(sample)
}

test "a decimal comma has at most two places, and is the only mark in its number" {
  word = each("1,000", "12,500", "0,001", "1.000,5", "1,000.5", "1,.5", "1,,5", ",", "0,0", "-1,5")
  expect mistake_after("12.5", drawn.quoted(word))
    == "4: expected a period's minutes, such as 10 or 12.5, but found {word}"
}

test "a game has to have a length" {
  expect mistake_after("10,12.5", "") == "4: the game has no periods"
  expect mistake_after("10,12.5", "9e16,9e16") == "4: the game is too long to add up"
}

test "a damaged plan is read or refused, and never panics" (edits: List<(u8, u8?)>) {
  var bytes = copy sample.bytes
  for (at, replacement) in edits {
    if at >= bytes.size { continue }
    if replacement is some(byte) { bytes[at] = byte } else { _ = bytes.remove(at) }
  }

  expect not mistake_in(bytes.utf8_lossy()).is_empty()
}
