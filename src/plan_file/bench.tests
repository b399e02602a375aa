import random
import server/scenarios
import ../drawn { PeriodCount, TeamSize }
import ../main { over_limit, printed, run_plan, run_turns, unread }
import ../plan_file { parse }
import ./sample_plans { mistake_after, sample }

test "each word for the bench is known, in any case and with any number" {
  word = each(
    "Bench",
    "Sub",
    "Subs",
    "Substitute",
    "Substitutes",
    "Reserve",
    "Reserves",
    "Rest",
    "Resting",
    "Out",
    "Off",
  )
  label = each(word, word.lower_ascii(), word.upper_ascii())
    + each("", "1", " #2", "#", " 0 # 3456789", "\u{a0}1")
  expect parse("{sample}\n{label},Zoë,Ana") == parse(sample)
}

test "any other label makes a position" {
  label = each(
    "Outside back",
    "Offense",
    "Benches",
    "Subs bench",
    "On the bench",
    "Sideline",
    "Sub A",
    "Sub 1a",
    "Sub-1",
    "Sub 1.",
    "Sub:",
    "1 Sub",
    "#Sub",
    "S ub",
    "Sub ²",
    "Sub ٣",
    "#9",
    "Player",
    "Period 1",
    "Left half",
    "Half 1",
    "half_reentries",
    "Name",
    "Names 1",
  )
  expect parse("{sample}\n{label},Zoë,Ana").positions == ["GK", "ST", label]
}

test "a bench row may repeat a label and a child" {
  expect parse("Bench,Zoë\n{sample}\nBench,Zoë,Ana\nBench") == parse(sample)
}

test "a bench row needs a label, and can't hold a control character" {
  expect mistake_after("GK", "Bench,Zoë\n,,Ana\nGK") == "6: column 1 is empty"
  expect mistake_after("GK", "\u{200b},Zoë,Ana\nGK") == "5: column 1 is empty"
  expect mistake_after("GK", "Bench,,A\u{1b}na\nGK")
    == "5: column 3 has a line break or a control character"
}

test "time on the bench isn't time played" with scenarios {
  card = """
    PERIOD 1 FROM 0 TO 10
      START Ana AT GK
      BENCH Ben

    PERIOD 2 FROM 10 TO 20
      REPLACE Ana WITH Ben  # Ben to GK

    PERIOD 3 FROM 20 TO 30
      REPLACE Ben WITH Ana  # Ana to GK

    END

    Child  Minutes  Reentries
    Ana         20          1
    Ben         10          0

    """
  expect run_turns(1, "Bench,Ben,Ana,Ben") == printed(card)
}

test "listing the bench doesn't hide a reentry" with scenarios {
  input = """
    Game,U10 Saturday
    Reentries,1
    Squad,Ana,Ben,Cy,Dee,Eli,Fay,Gus,Hal,Ivy
    Minutes,10,10,10,10,10
    GK,Ana,Ana,Ben,Ben,Ben
    LB,Ben,Hal,Hal,Ana,Ana
    RB,Cy,Ivy,Cy,Ivy,Cy
    LM,Dee,Dee,Ivy,Dee,Dee
    CM,Eli,Eli,Eli,Hal,Eli
    RM,Fay,Fay,Fay,Fay,Hal
    ST,Gus,Gus,Gus,Gus,Ivy
    Sub 1,Hal,Ben,Ana,Cy,Fay
    Sub 2,Ivy,Cy,Dee,Eli,Gus
    """
  expect run_turns(0, "Bench,Ben,Ana,Ben")
    == over_limit(["Ana would reenter 1 time, and the limit is 0 (period 3)"])

  expect run_plan(input)
    == over_limit(["Cy would reenter 2 times, and the limit is 1 (periods 3, 5)"])
}

// A spreadsheet starts each file with a byte-order mark, so two that are joined have one inside.
// The other marks come with text that's pasted from a web page or a message.
test "a character that can't be seen doesn't turn the bench into a position" with scenarios {
  label = each("\u{feff}Bench", "Bench\u{200b}", "Sub\u{ad}stitute", "Sub \u{2060}1")
  expect run_turns(0, "{label},Ben,Ana,Ben")
    == over_limit(["Ana would reenter 1 time, and the limit is 0 (period 3)"])

  expect run_turns(1, "{label},Ben,Ana,Ben") == run_turns(1, "")
}

test "bench rows may come anywhere, repeat, have gaps and stop short" with scenarios {
  input = """
    SUB #1,,ben
    Reentries,0
    Squad,Ana,Ben,Cy,Dee
    out,Cy
    Minutes,10,12.5
    GK,Ana,Ana
    Out,Cy,Dee
    Outside back,Ben,Cy
    Bench2,,
    """
  card = """
    PERIOD 1 FROM 0 TO 10
      START Ana AT GK
      START Ben AT "Outside back"
      BENCH Cy Dee

    PERIOD 2 FROM 10 TO 22.5
      REPLACE Ben WITH Cy  # Cy to Outside back

    END

    Child  Minutes  Reentries
    Ana       22.5          0
    Ben         10          0
    Cy        12.5          0
    Dee          0          0

    """
  expect run_plan(input) == printed(card)
}

test "a wrong bench row is refused, whether or not the plan is over the limit" with scenarios {
  limit = each(0, 1)
  expect run_turns(limit, "Resting,,Ben")
    == unread("line 5: Ben is both at GK and on the bench in period 2")
  expect run_turns(limit, "Subs,Ben,Anna") == unread("line 5: Anna isn't in the squad")
  expect run_turns(limit, "Reserve,,,,Ben")
    == unread("line 5: Ben is on the bench after the last period")
}

test "a plan with only a bench has no positions" with scenarios {
  expect run_plan("Reentries,1\nSquad,Ana,Ben\nMinutes,10\nBench,Ana\n")
    == unread("the plan has no positions")
}

test "one wrong name on any game's bench is refused, with its line" (
  seed: u64,
  size: TeamSize,
  count: PeriodCount,
) with scenarios {
  var rng = random.new(seed)
  game = drawn.game(edit rng, size, count)
  (n, at) = (rng.below(count), rng.below(size))
  (period, name, complaint): (Int, Text, Text) = each(
    (n, game.lineups[n][at], "is both at {game.positions[at]} and on the bench in period {n + 1}"),
    (n, "Stranger", "isn't in the squad"),
    (count + n, drawn.one_of(edit rng, game.squad), "is on the bench after the last period"),
  )

  var rows = game.rows(edit rng), wrong = game.bench_row(edit rng)
  wrong.grow_to(period + 2, "")
  wrong[period + 1] = name
  line = 1 + rng.below(rows.size + 1)
  rows.insert(line - 1, wrong)
  input = drawn.as_csv(edit rng, rows)
  expect run_plan(input) == unread("line {line}: {name} {complaint}")
}
