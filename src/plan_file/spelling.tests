import random
import server/scenarios
import ../drawn { PeriodCount, TeamSize }
import ../main { over_limit, printed, run_plan, unread }
import ./sample_plans { card_names_of, mistake_in }

test "other names that look alike are still two children" {
  squad: List<Text> = ["Mary-Jo", "Mary–Jo", "Mary Jo", "MaryJo", "D'Arcy", "Dʼarcy", "D`Arcy"]
  expect card_names_of(squad, "Names,full") == squad
}

test "a child or a position can't be listed twice under two spellings" (
  seed: u64,
  size: TeamSize,
  count: PeriodCount,
) {
  var rng = random.new(seed)
  game = drawn.game(edit rng, size, count)
  child = drawn.retyped(edit rng, drawn.one_of(edit rng, game.squad))
  position = drawn.retyped(edit rng, drawn.one_of(edit rng, game.positions))

  (rows, complaint): (List<List<Text>>, Text) = each(
    (game.rows(edit rng) + [[position]], "there's already a row for {position}"),
    (
      drawn.Game { ..game, squad: game.squad + [child] }.rows(edit rng),
      "{child} is in the squad twice",
    ),
  )

  (_line, message) = mistake_in(drawn.as_csv(edit rng, rows)).cut_text(": ")
  expect message == complaint
}

test "a pasted name is found however it's typed, and is quoted for any space" with scenarios {
  input = """
    Reentries,1
    Squad,Ben,D’Arcy,Mary\u{a0}Jo
    Minutes,10,10,10
    Left\u{a0}back,Ben,Mary Jo,mary  jo
    GK,D'Arcy,D‘Arcy,Ben
    Bench,Mary Jo,Ben,d'arcy
    """
  card = """
    PERIOD 1 FROM 0 TO 10
      START Ben AT "Left\u{a0}back"
      START D’Arcy AT GK
      BENCH "Mary\u{a0}Jo"

    PERIOD 2 FROM 10 TO 20
      REPLACE Ben WITH "Mary\u{a0}Jo"  # Mary\u{a0}Jo to Left\u{a0}back

    PERIOD 3 FROM 20 TO 30
      REPLACE D’Arcy WITH Ben  # Ben to GK

    END

    Child    Minutes  Reentries
    Ben           20          1
    D’Arcy        20          0
    Mary\u{a0}Jo       20          0

    """
  expect run_plan(input) == printed(card)
}

test "another space or apostrophe doesn't hide a reentry" with scenarios {
  twice = """
    Players,1
    Reentries,0
    Squad,Mary Jo,Ben,Mary\u{a0}Jo
    Minutes,10,10,10
    GK,Mary Jo,Ben,Mary\u{a0}Jo
    """
  input = "Half  reentries,0\nHalf,1\nSquad,D’Arcy,Ben\nMinutes,10,10,10\nGK,D’Arcy,Ben,D'Arcy\n"
  expect run_plan(twice) == unread("line 3: Mary\u{a0}Jo is in the squad twice")
  expect run_plan(input)
    == over_limit(["D’Arcy would reenter 1 time in half 1, and the limit is 0 (period 3)"])
}

test "the spaces and apostrophes that a sheet is pasted with change nothing but themselves" (
  seed: u64,
  size: TeamSize,
  count: PeriodCount,
) with scenarios {
  var rng = random.new(seed)
  game = drawn.game(edit rng, size, count)
  var pasted = copy game
  for edit name in pasted.squad { name = drawn.respaced(edit rng, name) }
  for edit position in pasted.positions { position = drawn.respaced(edit rng, position) }
  if edit pasted.title is some(title) { title = drawn.respaced(edit rng, title) }
  pasted.lineups = game.lineups.map(lineup => {
    lineup.map(name => pasted.squad[game.squad.find(name) else panic("it's in the squad")])
  })

  (input, pasted_input) = (game.typed(edit rng), pasted.typed(edit rng))
  (expected, outcome) = (run_plan(input), run_plan(pasted_input))
  expect outcome.exit_code == expected.exit_code and outcome.exit_code != 2
  expect drawn.plain(outcome.stdout) == drawn.plain(expected.stdout)
  expect drawn.plain(outcome.stderr) == drawn.plain(expected.stderr)
}
