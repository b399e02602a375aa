import server/scenarios
import ../main { printed, run_plan, run_turns, unread }
import ../plan_file { parse }
import ./sample_plans { five_periods, mistake_in }

test "a Half row may have empty cells and stop short" {
  row = each("Half,1,1,2,2,2", "HALF,1,,2,,,,,", "half,1,1,2", "Half,01,,+2,,2")
  expect parse(five_periods(row)).halves
    == [Span { half: 1, from: 0, until: 2 }, Span { half: 2, from: 2, until: 5 }]
}

test "a game may have one half, or extra time" {
  expect parse(five_periods("Half,1")).halves == [Span { half: 1, from: 0, until: 5 }]
  expect parse(five_periods("Half,1,2,2,3,4")).halves.map(half => half.from) == [0, 1, 3, 4]
}

test "a Half row begins with 1" {
  cells = each("", ",,,", ",,1,2", ",0,1", ",2,2", ",1st", ",1.0", ",Ana,Ana,Ana,Ana,Ana")
  expect mistake_in(five_periods("Half{cells}")) == "1: Half has to begin with 1"
}

test "a half's number is that of the one before, or one more" {
  word = each("1", "4", "0", "-2", "2.0", "2nd", "99999999999999999999")
  expect mistake_in(five_periods("Half,1,2,,{word}"))
    == "1: expected half 2 or 3 for period 4, but found {word}"
}

test "a Half row can't go beyond the last period, or come twice" {
  expect mistake_in(five_periods("Half,1,,2,,,{each("2", "3", ",2")}"))
    == "1: Half goes beyond the last period"
  expect mistake_in(five_periods("Half,1\nhalf,1")) == "2: there's already a row for half"
}

test "a wrong Half row is refused, though the plan is also over the limit" with scenarios {
  expect run_turns(0, "Half,1,2,1")
    == unread("line 5: expected half 2 or 3 for period 3, but found 1")
}

test "each later half ends its first period with the lineup, even if nobody sits out"
    with scenarios {
  input = """
    Reentries,0
    Squad,Ana,Ben
    Minutes,20,20,5
    GK,Ana,Ana,Ben
    Half 1,Ben,Ben,Ana
    Half,1,2,3
    """
  card = """
    PERIOD 1 FROM 0 TO 20
      START Ana AT GK
      START Ben AT "Half 1"

    PERIOD 2 FROM 20 TO 40
      # No changes
      # Half 2 lineup: Ana at GK, Ben at Half 1

    PERIOD 3 FROM 40 TO 45
      SWAP GK AND "Half 1"  # Ben to GK, Ana to Half 1
      # Half 3 lineup: Ben at GK, Ana at Half 1

    END

    Child  Minutes  Reentries
    Ana         45          0
    Ben         45          0

    Half 1  Minutes  Reentries
    Ana          20          0
    Ben          20          0

    Half 2  Minutes  Reentries
    Ana          20          0
    Ben          20          0

    Half 3  Minutes  Reentries
    Ana           5          0
    Ben           5          0

    """
  expect run_plan(input) == printed(card)
}

test "a sheet with merged cells, and a limit for each half" with scenarios {
  input = "HALF;1;;2;;\r\nSquad;Ana;Ben;Cy;;\r\nMinutes;12,5;12,5;10;7,5;7,5\r\n"
    + "GK;Ana;Ben;Ana;Ben;Ana\r\nBench;Ben;Ana;;;\r\nhalf Reentries;0;1;;;\r\nReentries;2;;;;\r\n"
  card = """
    PERIOD 1 FROM 0 TO 12.5
      START Ana AT GK
      BENCH Ben Cy

    PERIOD 2 FROM 12.5 TO 25
      REPLACE Ana WITH Ben  # Ben to GK

    PERIOD 3 FROM 25 TO 35
      REPLACE Ben WITH Ana  # Ana to GK
      # Half 2 lineup: Ana at GK
      # Half 2 bench: Ben, Cy

    PERIOD 4 FROM 35 TO 42.5
      REPLACE Ana WITH Ben  # Ben to GK

    PERIOD 5 FROM 42.5 TO 50
      REPLACE Ben WITH Ana  # Ana to GK

    END

    Child  Minutes  Reentries
    Ana         30          2
    Ben         20          1
    Cy           0          0

    Half 1  Minutes  Reentries
    Ana        12.5          0
    Ben        12.5          0
    Cy            0          0

    Half 2  Minutes  Reentries
    Ana        17.5          1
    Ben         7.5          0
    Cy            0          0

    """
  expect run_plan(input) == printed(card)
}
