import random
import server/scenarios { CommandResult }
import ../drawn { PeriodCount, TeamSize }
import ../main { over_limit, printed, run_plan, run_turns, unread }
import ../model
import ./sample_plans { card_names_of, mistake_after }

test "a Names row and its value may be in any case" {
  label = each("Names", "NAMES", "na\u{200b}mes")
  expect card_names_of(["Dee Walsh"], "{label},{each("first", "FIRST", " First ,,")}") == ["Dee"]
  expect card_names_of(["Dee Walsh"], "{label},{each("full", "Full")}") == ["Dee Walsh"]
}

test "any other Names row is refused" {
  word = each("short", "last", "first name", "1", "Ana")
  expect mistake_after("GK", "Names,{word}\nGK")
    == "5: expected \"first\" or \"full\", but found {word}"
  expect mistake_after("GK", "Names{each("", ",,", ",first,first", ",Zoë,Ana")}\nGK")
    == "5: Names takes one value"
  expect mistake_after("GK", "Names,,first\nGK") == "5: column 2 is empty"
  expect mistake_after("GK", "Names,full\nnames,full\nGK") == "6: there's already a row for names"
}

test "a first name ends at the first space of any kind" {
  (name, first): (Text, Text) = each(
    ("Mary Jo Park", "Mary"),
    ("  Ana  Reyes", "Ana"),
    ("Mary\u{a0}Jo Park", "Mary"),
    ("李\u{3000}明", "李"),
    ("A\u{200b}na Reyes", "A\u{200b}na"),
    (`"JJ" Hart`, `"JJ"`),
  )

  expect card_names_of([name]) == [first]
}

test "a name stays whole if it has a comma, no space, or nothing to see before one" {
  name: Text = each("Reyes, Eli", "Eli Reyes, Jr", "de la Cruz,Ana", "Zoë", "\u{200b} Ana Reyes")
  expect card_names_of([name]) == [name]
}

test "children keep their whole names if their first names match, as names do" {
  other: Text =
    each("Zoë Park", "Zoë", "ZOË Park", "Zoe\u{308} Park", "Zoë\u{200b} Park", "Zoë\u{a0}Park")
  expect card_names_of(["Zoë Lee", "Oz Hart", other]) == ["Zoë Lee", "Oz", other]
  expect card_names_of([other, "Zoë Lee", "Zoë Ito"]) == [other, "Zoë Lee", "Zoë Ito"]
}

test "a child isn't shortened to a word that one with a whole name would answer to" {
  other: Text = each("Sam Lee, Jr.", "Lee, Sam", "Lee,\u{a0}SAM", "\u{200b} Sam Lee")
  expect card_names_of([other, "Sam Park", "Oz Hart"]) == [other, "Sam Park", "Oz"]
  expect card_names_of(["Sam Park", other]) == ["Sam Park", other]
}

test "first names that are only alike are still used" {
  expect card_names_of([
    "Zoë Lee", "Zoe Lee", "Zo Lee", "Zoë-Ann Lee", "Zoëy Lee-Ito, Jr", "Lee Zoë",
  ]) == ["Zoë", "Zoe", "Zo", "Zoë-Ann", "Zoëy Lee-Ito, Jr", "Lee"]
}

test "the card calls children by their first names, but keeps the title and positions whole"
    with scenarios {
  input = """
    Game,Otters v Herons
    Names,first
    Reentries,1
    Squad,Ana Reyes,Ben Okafor,Dee Walsh,Oz Hart,Maximilian Ito
    Minutes,12.5,12.5,10
    GK,Ana Reyes,Ana Reyes,Ben Okafor
    Left back,Ben Okafor,Ben Okafor,Maximilian Ito
    LM,Dee Walsh,Oz Hart,Oz Hart
    """
  card = """
    GAME "Otters v Herons"

    PERIOD 1 FROM 0 TO 12.5
      START Ana AT GK
      START Ben AT "Left back"
      START Dee AT LM
      BENCH Oz Maximilian

    PERIOD 2 FROM 12.5 TO 25
      REPLACE Dee WITH Oz  # Oz to LM

    PERIOD 3 FROM 25 TO 35
      SWAP GK AND "Left back"      # Ben to GK
      REPLACE Ana WITH Maximilian  # Maximilian to Left back

    END

    Child       Minutes  Reentries
    Ana              25          0
    Ben              35          0
    Dee            12.5          0
    Oz             22.5          0
    Maximilian       10          0

    """
  expect run_plan(input) == printed(card)
}

test "first names are used at half time and in each half's table" with scenarios {
  input = """
    Squad;Ana Reyes;Ben Okafor;Zoë Klein;Cy Tran
    Half;1;;2;
    Half reentries;0
    Minutes;10;10;10;10
    GK;Ana Reyes;ana reyes;Cy Tran;Cy Tran
    ST;Ben Okafor;ZOË KLEIN;Ben Okafor;Ana Reyes
    Sub 1;Cy Tran;Ben Okafor
    NAMES;First
    """
  card = """
    PERIOD 1 FROM 0 TO 10
      START Ana AT GK
      START Ben AT ST
      BENCH Zoë Cy

    PERIOD 2 FROM 10 TO 20
      REPLACE Ben WITH Zoë  # Zoë to ST

    PERIOD 3 FROM 20 TO 30
      REPLACE Ana WITH Cy   # Cy to GK
      REPLACE Zoë WITH Ben  # Ben to ST
      # Half 2 lineup: Cy at GK, Ben at ST
      # Half 2 bench: Ana, Zoë

    PERIOD 4 FROM 30 TO 40
      REPLACE Ben WITH Ana  # Ana to ST

    END

    Child  Minutes  Reentries
    Ana         30          1
    Ben         20          1
    Zoë         10          0
    Cy          20          0

    Half 1  Minutes  Reentries
    Ana          20          0
    Ben          10          0
    Zoë          10          0
    Cy            0          0

    Half 2  Minutes  Reentries
    Ana          10          0
    Ben          10          0
    Zoë           0          0
    Cy           20          0

    """
  expect run_plan(input) == printed(card)
}

test "a first name ends at the first space, unless the name has a comma" with scenarios {
  input = """
    Names,first
    Reentries,unlimited
    Squad,Ana de la Cruz,Mary-Jo Park,"Reyes, Eli",Zoë,#9 Smith
    Minutes,20,20
    GK,Ana de la Cruz,"Reyes, Eli"
    ST,Mary-Jo Park,#9 Smith
    """
  card = """
    PERIOD 1 FROM 0 TO 20
      START Ana AT GK
      START Mary-Jo AT ST
      BENCH "Reyes, Eli" Zoë "#9"

    PERIOD 2 FROM 20 TO 40
      REPLACE Ana WITH "Reyes, Eli"  # Reyes, Eli to GK
      REPLACE Mary-Jo WITH "#9"      # #9 to ST

    END

    Child       Minutes  Reentries
    Ana              20          0
    Mary-Jo          20          0
    Reyes, Eli       20          0
    Zoë               0          0
    #9               20          0

    """
  expect run_plan(input) == printed(card)
}

test "a first name ends at any space, and matches with any apostrophe" with scenarios {
  input = """
    Names,first
    Reentries,0
    Squad,Dee\u{a0}Walsh,D’Arcy Ames,D'Arcy Bell
    Minutes,10,10
    GK,Dee Walsh,Dee Walsh
    ST,D'Arcy Ames,D’Arcy Bell
    """
  card = """
    PERIOD 1 FROM 0 TO 10
      START Dee AT GK
      START "D’Arcy Ames" AT ST
      BENCH "D'Arcy Bell"

    PERIOD 2 FROM 10 TO 20
      REPLACE "D’Arcy Ames" WITH "D'Arcy Bell"  # D'Arcy Bell to ST

    END

    Child        Minutes  Reentries
    Dee               20          0
    D’Arcy Ames       10          0
    D'Arcy Bell       10          0

    """
  expect run_plan(input) == printed(card)
}

test "children who share a first name keep their whole names, and the rest don't" with scenarios {
  input = """
    Names,first
    Reentries,0
    Squad,Sam Lee,Dee Walsh,Sam Park,Oz Hart,Oz
    Minutes,10,15
    GK,Sam Lee,Sam Park
    LM,Dee Walsh,Oz Hart
    """
  card = """
    PERIOD 1 FROM 0 TO 10
      START "Sam Lee" AT GK
      START Dee AT LM
      BENCH "Sam Park" "Oz Hart" Oz

    PERIOD 2 FROM 10 TO 25
      REPLACE "Sam Lee" WITH "Sam Park"  # Sam Park to GK
      REPLACE Dee WITH "Oz Hart"         # Oz Hart to LM

    END

    Child     Minutes  Reentries
    Sam Lee        10          0
    Dee            10          0
    Sam Park       15          0
    Oz Hart        15          0
    Oz              0          0

    """
  expect run_plan(input) == printed(card)
}

test "whole names and first names mix at the kickoff and at a break" with scenarios {
  input = """
    Names,first
    Reentries,0
    Squad,Sam Lee,Dee Walsh,Sam Park,Oz Hart,Oz
    Minutes,10,15
    GK,Sam Lee,Sam Park
    LM,Oz Hart,Dee Walsh
    """
  card = """
    PERIOD 1 FROM 0 TO 10
      START "Sam Lee" AT GK
      START "Oz Hart" AT LM
      BENCH Dee "Sam Park" Oz

    PERIOD 2 FROM 10 TO 25
      REPLACE "Sam Lee" WITH "Sam Park"  # Sam Park to GK
      REPLACE "Oz Hart" WITH Dee         # Dee to LM

    END

    Child     Minutes  Reentries
    Sam Lee        10          0
    Dee            15          0
    Sam Park       15          0
    Oz Hart        10          0
    Oz              0          0

    """
  expect run_plan(input) == printed(card)
}

test "a child isn't shortened to a word of a name that has a comma" with scenarios {
  input = """
    Names,first
    Reentries,0
    Squad,Sam Park,"Sam Lee, Jr.","Diaz,ANA",Ana Reyes,Oz Hart,Hart Kim,Samuel Ito
    Minutes,10,10
    GK,Oz Hart,Sam Park
    ST,Hart Kim,Ana Reyes
    """
  card = """
    PERIOD 1 FROM 0 TO 10
      START Oz AT GK
      START Hart AT ST
      BENCH "Sam Park" "Sam Lee, Jr." Diaz,ANA "Ana Reyes" Samuel

    PERIOD 2 FROM 10 TO 20
      REPLACE Oz WITH "Sam Park"     # Sam Park to GK
      REPLACE Hart WITH "Ana Reyes"  # Ana Reyes to ST

    END

    Child         Minutes  Reentries
    Sam Park           10          0
    Sam Lee, Jr.        0          0
    Diaz,ANA            0          0
    Ana Reyes          10          0
    Oz                 10          0
    Hart               10          0
    Samuel              0          0

    """
  expect run_plan(input) == printed(card)
}

test "full names are the same as no Names row" with scenarios {
  input = each("Names,full\n", "")
    + "Reentries,0\nSquad,Dee Walsh,Oz Hart\nMinutes,10,10\n"
    + "LM,Dee Walsh,Oz Hart\n"
  card = """
    PERIOD 1 FROM 0 TO 10
      START "Dee Walsh" AT LM
      BENCH "Oz Hart"

    PERIOD 2 FROM 10 TO 20
      REPLACE "Dee Walsh" WITH "Oz Hart"  # Oz Hart to LM

    END

    Child      Minutes  Reentries
    Dee Walsh       10          0
    Oz Hart         10          0

    """
  expect run_plan(input) == printed(card)
}

// A game of two periods for Dee and Oz, in which `rows` begin on line 5.
fn run_first_names(rows: Str) -> CommandResult {
  run_plan("Names,first\nReentries,0\nSquad,Dee Walsh,Oz Hart\nMinutes,10,10\n{rows}\n")
}

test "with first names, rows still need whole names, and messages give them" with scenarios {
  input = """
    Names,first
    Reentries,0
    Squad,Dee Walsh,Oz Hart
    Minutes,10,10,10
    LM,Dee Walsh,Oz Hart,Dee Walsh
    """
  expect run_plan(input)
    == over_limit(["Dee Walsh would reenter 1 time, and the limit is 0 (period 3)"])

  expect run_first_names("LM,Dee Walsh,Oz") == unread("line 5: Oz isn't in the squad")
  expect run_first_names("LM,Dee Walsh,Oz Hart\nBench,Oz")
    == unread("line 6: Oz isn't in the squad")
  expect run_first_names("LM,Dee Walsh,Oz Hart\nBench,Dee Walsh")
    == unread("line 6: Dee Walsh is both at LM and on the bench in period 1")
}

test "a wrong or second Names row is refused, even if the plan is over the limit" with scenarios {
  input = "Reentries,0\nSquad,Dee Walsh,Oz Hart\nNames,short\nMinutes,10,10\nLM,Dee Walsh,Oz Hart\n"
  expect run_plan(input) == unread(`line 3: expected "first" or "full", but found short`)
  expect run_first_names("LM,Dee Walsh,Oz Hart\nNames,first")
    == unread("line 6: there's already a row for Names")
  expect run_turns(0, "Names") == unread("line 5: Names takes one value")
}

test "a Names row gives just the card that retyping the sheet would" (
  seed: u64,
  size: TeamSize,
  count: PeriodCount,
) with scenarios {
  var rng = random.new(seed)
  limited = drawn.game(edit rng, size, count)
  game = drawn.Game {
    ..limited,
    uses_first_names: true,
    limit: none,
    half_limits: List.filled(limited.half_limits.size, none),
  }

  input = game.typed(edit rng)
  retyped = model.with_card_names(game).typed(edit rng)
  outcome = run_plan(input)
  expect outcome.exit_code == 0 and outcome == run_plan(retyped)
}
