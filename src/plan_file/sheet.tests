import server/scenarios
import ../main { printed, run_plan }
import ../plan { Plan }
import ../plan_file { parse }
import ./sample_plans { mistake_after, sample }

test "padding, case, the form of an accent and the order of rows don't matter" {
  untidy = "\u{feff}GK, ANA ,ben,\r\n,,,\r\nST,Ben,Zoe\u{308},\r\nminutes,10.00,12.5,\r\n\r\n"
    + "SQUAD,Ana,Ben,Zoë\r\nreentries,1,,\r\ngame,\"Otters v Herons\",,\r\n"
  expect parse(untidy) == parse(sample)
}

test "a Game row with no title is the same as none, even beside another Game row" {
  untitled = each("Game", "game,,,", `Game,""`, "Game, \u{200b}")
  expect parse(sample.replace("Game,Otters v Herons", untitled))
    == Plan { ..parse(sample), title: none }
  expect parse("{untitled}\n{sample}\n{untitled}") == parse(sample)
}

test "mistakes in rows are reported" {
  expect mistake_after(sample, "") == "the plan has no Squad row"
  expect mistake_after("Reentries,1", "") == "the plan has no Reentries row"
  expect mistake_after("Squad", "Team") == "the plan has no Squad row"
  expect mistake_after("Minutes,10,12.5", "") == "the plan has no Minutes row"
  expect mistake_after("GK,Ana,Ben\nST,Ben,Zoë", "") == "the plan has no positions"
  expect mistake_after("ST", "gk") == "6: there's already a row for gk"
  expect mistake_after("Game", "Reentries") == "2: there's already a row for Reentries"
  expect mistake_after(" v ", ",") == "1: Game takes one value"
  expect mistake_after("Game", "Game,") == "1: column 2 is empty"
  expect mistake_after("GK,Ana", "GK,") == "5: column 2 is empty"
  expect mistake_after("GK", "\"GK\nEND\"") == "5: column 1 has a line break or a control character"
  expect mistake_after("ST", "\"ST") == "6: a quote isn't closed"
  expect mistake_after("Otters", "\"Otters") == "1: a quote isn't closed"
}

test "spaces outside a cell's quotes are ignored" {
  (before, after) = (each("", "  ", "\t"), each("", "  ", "\t"))
  spaced = sample.replace("Otters v Herons", "{before}\"Otters, away\"{after}")
  expect parse(spaced) == Plan { ..parse(sample), title: "Otters, away" }
}

test "any other stray quote is refused" {
  expect mistake_after("GK,Ana", "GK,{each(`A"na`, `Ana"`, ` x "Ana"`)}")
    == "5: an unquoted cell contains a quote"
  expect mistake_after("GK,Ana", "GK,{each(`"An"a`, ` "An" a`, ` "An" "a"`)}")
    == "5: there's text after a cell's closing quote"
  expect mistake_after("GK,Ana", `GK, "Ana`) == "5: a quote isn't closed"
}

test "lines can't end in a lone CR" {
  expect mistake_after("\n", "\r") == "1: a CR isn't followed by an LF"
}

test "a mark that changes the text's direction is refused, though it can't be seen" {
  mark = each("\u{61c}", "\u{200e}", "\u{200f}", "\u{202e}", "\u{2066}")
  expect mistake_after("GK", "Bench,{each("", "Zoë")}{mark}\nGK")
    == "5: column 2 has a line break or a control character"
}

test "a Period row changes nothing, whatever its cells" {
  cells = each("", ",Q1,Q2", ",Q1", ",,Q2", ",Q1,Q2,,Extra time", ",Zoë,Ana", ",Ana,Ana")
  expect parse("{sample}\nPeriod{cells}") == parse(sample)
}

test "a heading over the columns needs its label, and can't come twice" {
  expect mistake_after("GK", ",Q1,Q2\nGK") == "5: column 1 is empty"
  expect mistake_after("GK", "Period\nperiod,Q1\nGK") == "6: there's already a row for period"
}

test "the numbers of the periods aren't taken for shirt numbers" with scenarios {
  input = """
    Reentries,1
    Squad,1,2,3,4,5
    Period,1,2,3
    Minutes,10,10,10
    GK,4,4,4
    ST,2,5,2
    Bench,5,2,5
    Players,2
    """
  card = """
    PERIOD 1 FROM 0 TO 10
      START 4 AT GK
      START 2 AT ST
      BENCH 1 3 5

    PERIOD 2 FROM 10 TO 20
      REPLACE 2 WITH 5  # 5 to ST

    PERIOD 3 FROM 20 TO 30
      REPLACE 5 WITH 2  # 2 to ST

    END

    Child  Minutes  Reentries
    1            0          0
    2           20          1
    3            0          0
    4           30          0
    5           10          0

    """
  expect run_plan(input) == printed(card)
}

test "columns may be lined up with spaces, even around quotes" with scenarios {
  input = """
    Game,      "Otters; away, at noon"
    Reentries, 0
    Squad,     Ana,    "Lee, A" , Cy;D
    Minutes,   "7,5",  10
    GK,        Ana,    "Lee, A"
    """
  card = """
    GAME "Otters; away, at noon"

    PERIOD 1 FROM 0 TO 7.5
      START Ana AT GK
      BENCH "Lee, A" Cy;D

    PERIOD 2 FROM 7.5 TO 17.5
      REPLACE Ana WITH "Lee, A"  # Lee, A to GK

    END

    Child   Minutes  Reentries
    Ana         7.5          0
    Lee, A       10          0
    Cy;D          0          0

    """
  expect run_plan(input) == printed(card)
}
