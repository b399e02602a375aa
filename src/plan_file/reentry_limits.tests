import server/scenarios
import ../main { over_limit, printed, run_plan, unread }
import ../plan_file { parse }
import ./sample_plans { five_periods, mistake_after, mistake_in, sample }

test "a limit has to be a count" {
  word = each("-1", "1.5", "none", "9223372036854775807", "99999999999999999999")
  expect mistake_after("Reentries,1", "Reentries,{word}")
    == "2: expected a number of reentries or \"unlimited\", but found {word}"
}

fn with_half_limits(cells: Str) -> Text { five_periods("Half reentries{cells}\nHalf,1,2,,3") }

fn half_limits(cells: Str) -> List<Size?> {
  parse(with_half_limits(cells)).halves.map(half => half.reentry_limit)
}

test "Half reentries has one value for all halves, or one for each" {
  expect half_limits(",1,,,") == [1, 1, 1]
  expect half_limits(",Unlimited") == [none, none, none]
  expect half_limits(",0,unlimited,+02") == [0, none, 2]
}

test "a half's limit may be any whole number, however large" {
  expect half_limits(",0,9223372036854775807,99999999999999999999") == [0, none, none]
}

test "any other Half reentries row is refused" {
  word = each("-1", "1.5", "none", "+", "-99999999999999999999")
  expect mistake_in(with_half_limits(each("", ",0,0") + ",{word}"))
    == "1: expected a number of reentries or \"unlimited\", but found {word}"
  expect mistake_in(with_half_limits("")) == "1: Half reentries has 0 values for 3 halves"
  expect mistake_in(with_half_limits(",0,1")) == "1: Half reentries has 2 values for 3 halves"
  expect mistake_in(with_half_limits(",0,1,1,1")) == "1: Half reentries has 4 values for 3 halves"
  expect mistake_in(with_half_limits(",0,,1")) == "1: column 3 is empty"
  expect mistake_in(with_half_limits(",0\nHALF REENTRIES,0"))
    == "2: there's already a row for HALF REENTRIES"
}

test "Half reentries needs a Half row" {
  expect mistake_after("Reentries,1", "Half reentries,0" + each("", "\nReentries,1"))
    == "2: Half reentries needs a Half row"
}

test "Reentries may be left out only beside Half reentries" {
  expect parse(sample.replace("Reentries,1", "Half,1\nHalf reentries,0")).reentry_limit is none
  expect mistake_after("Reentries,1", "Half,1") == "the plan has no Reentries row"
  expect mistake_after("Reentries,1", "Reentries\nHalf,1\nHalf reentries,0")
    == "2: Reentries takes one value"
}

test "too few limits for the halves are refused" with scenarios {
  input = """
    Reentries,1
    Half reentries,0,1
    Squad,Ana,Ben
    Half,1,2,3
    Minutes,20,20,5
    GK,Ana,Ben,Ben
    """
  expect run_plan(input) == unread("line 2: Half reentries has 2 values for 3 halves")
}

test "a huge number is unlimited for a half, but is refused for the game" with scenarios {
  huge = "99999999999999999999"
  turns = "Minutes,10,10,5\nGK,Ana,Ben,Ana\n"
  card = """
    PERIOD 1 FROM 0 TO 10
      START Ana AT GK
      BENCH Ben

    PERIOD 2 FROM 10 TO 20
      REPLACE Ana WITH Ben  # Ben to GK

    PERIOD 3 FROM 20 TO 25
      REPLACE Ben WITH Ana  # Ana to GK

    END

    Child  Minutes  Reentries
    Ana         15          1
    Ben         10          0

    Half 1  Minutes  Reentries
    Ana          15          1
    Ben          10          0

    """
  expect run_plan("Players,+01\nHalf reentries,{huge}\nSquad,Ana,Ben\nHalf,1\n{turns}")
    == printed(card)
  expect run_plan("Reentries,{huge}\nSquad,Ana,Ben\n{turns}")
    == unread("line 1: expected a number of reentries or \"unlimited\", but found {huge}")
}

test "with no reentry in the same half, a child may play a spell in each" with scenarios {
  input = """
    Game,Otters v Herons
    Players,3
    Half reentries,0
    Squad,Ana,Ben,Cy,Dee,Mary Jo
    Half,1,1,1,2,2,2
    Minutes,10,10,10,10,10,10
    GK,Ana,Ana,Ana,Ben,Ben,Ben
    Left half,Ben,Ben,Dee,Mary Jo,Ana,Ana
    ST,Cy,Mary Jo,Mary Jo,Cy,Cy,Dee
    """
  card = """
    GAME "Otters v Herons"

    PERIOD 1 FROM 0 TO 10
      START Ana AT GK
      START Ben AT "Left half"
      START Cy AT ST
      BENCH Dee "Mary Jo"

    PERIOD 2 FROM 10 TO 20
      REPLACE Cy WITH "Mary Jo"  # Mary Jo to ST

    PERIOD 3 FROM 20 TO 30
      REPLACE Ben WITH Dee  # Dee to Left half

    PERIOD 4 FROM 30 TO 40
      REPLACE Ana WITH Ben     # Ben to GK
      SWAP "Left half" AND ST  # Mary Jo to Left half
      REPLACE Dee WITH Cy      # Cy to ST
      # Half 2 lineup: Ben at GK, Mary Jo at Left half, Cy at ST
      # Half 2 bench: Ana, Dee

    PERIOD 5 FROM 40 TO 50
      REPLACE "Mary Jo" WITH Ana  # Ana to Left half

    PERIOD 6 FROM 50 TO 60
      REPLACE Cy WITH Dee  # Dee to ST

    END

    Child    Minutes  Reentries
    Ana           50          1
    Ben           50          1
    Cy            30          1
    Dee           20          1
    Mary Jo       30          0

    Half 1   Minutes  Reentries
    Ana           30          0
    Ben           20          0
    Cy            10          0
    Dee           10          0
    Mary Jo       20          0

    Half 2   Minutes  Reentries
    Ana           20          0
    Ben           30          0
    Cy            20          0
    Dee           10          0
    Mary Jo       10          0

    """
  expect run_plan(input) == printed(card)
}

test "coming back within a half is refused, though the game's limit allows it" with scenarios {
  input = """
    Reentries,1
    Half reentries,0,1
    Squad,Ana,Ben
    Half,1,1,1,2
    Minutes,10,10,10,30
    GK,Ana,Ben,Ana,Ana
    """
  expect run_plan(input)
    == over_limit(["Ana would reenter 1 time in half 1, and the limit is 0 (period 3)"])
}

test "coming back at half time still counts for the game" with scenarios {
  input = """
    Reentries,0
    Half reentries,unlimited,0
    Squad,Ana,Ben
    Half,1,1,2
    Minutes,10,10,20
    GK,Ana,Ben,Ana
    """
  expect run_plan(input) == over_limit(["Ana would reenter 1 time, and the limit is 0 (period 3)"])
}
