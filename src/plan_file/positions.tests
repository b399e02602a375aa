import random
import server/scenarios
import ../drawn { PeriodCount, TeamSize }
import ../main { run_plan, unread }
import ../plan_file { parse }
import ./sample_plans { mistake_after, sample }

test "a child can't have two positions at once" with scenarios {
  expect run_plan("Reentries,0\nSquad,Ana,Ben,Cy\nMinutes,10,10\nGK,Ana,Ben\nST,Ben,Ben\n")
    == unread("line 5: Ben is at both GK and ST in period 2")
}

test "a Players row that agrees changes nothing" {
  expect parse("{sample}\nPlayers,{each("2", "02", "+2", " 2 ,,")}") == parse(sample)
}

test "a Players row has one whole number of 1 or more" {
  word = each("0", "00", "-2", "+", "2.0", "2.5", "two", "2v2")
  expect mistake_after("GK", "Players,{word}\nGK")
    == "5: expected a number of players, 1 or more, but found {word}"
  expect mistake_after("GK", "Players{each("", ",", ",2,2")}\nGK") == "5: Players takes one value"
  expect mistake_after("GK", "Players,2\nplayers,2\nGK") == "6: there's already a row for players"
}

test "a Players row that disagrees is refused, however large its number" {
  word = each("1", "3", "99999999999999999999")
  expect mistake_after("GK", "PLAYERS,{word}\nGK")
    == "5: Players is {word}, but the plan has 2 positions: GK, ST"
}

test "a Players row notices that the last row is lost" {
  expect mistake_after("ST,Ben,Zoë", "Players,2")
    == "6: Players is 2, but the plan has 1 position: GK"
}

test "a Players row catches attackers who were taken for the bench" with scenarios {
  input = """
    Players,3
    Reentries,0
    Squad,Ana,Ben,Cy,Dee
    Minutes,10,10,10
    GK,Ana,Ana,Ana
    Def 1,Ben,Ben,Ben
    Off 1,Cy,Dee,Cy
    """
  expect run_plan(input) == unread("line 1: Players is 3, but the plan has 2 positions: GK, Def 1")
}

test "a Players row catches a row of absent children, before the reentry limit" with scenarios {
  input = """
    Reentries,0
    Squad,Ana,Ben,Cy
    Minutes,10,10,10
    GK,Ana,Ben,Ana
    Absent,Cy,Cy,Cy
    PLAYERS,1
    """
  expect run_plan(input) == unread("line 6: Players is 1, but the plan has 2 positions: GK, Absent")
}

test "a team can't have 0 players" with scenarios {
  input = "Players,0\nReentries,0\nSquad,Ana,Ben\nMinutes,10,10\nGK,Ana,Ben\n"
  expect run_plan(input) == unread("line 1: expected a number of players, 1 or more, but found 0")
}

test "any game with the wrong number of players is refused, with its positions" (
  seed: u64,
  size: TeamSize,
  count: PeriodCount,
) with scenarios {
  var rng = random.new(seed)
  game = drawn.game(edit rng, size, count)
  stated = each(size + 1, if size == 1 { 11 } else { size - 1 })
  var rows = game.rows_without_players(edit rng)
  line = 1 + rng.below(rows.size + 1)
  rows.insert(line - 1, [drawn.retyped(edit rng, "Players"), "{stated}"])
  input = drawn.as_csv(edit rng, rows)
  found = "{size.with_noun("position", "positions")}: {game.positions.join(", ")}"
  expect run_plan(input) == unread("line {line}: Players is {stated}, but the plan has {found}")
}
