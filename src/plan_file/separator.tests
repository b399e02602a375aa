import random
import server/scenarios
import ../drawn { PeriodCount, TeamSize }
import ../main { over_limit, printed, run_plan, unread }
import ../plan_file { parse }
import ./sample_plans { mistake_after, mistake_in, sample }

test "the separator is the first of comma, semicolon and tab that gives a Squad row" {
  expect parse("Squad;Ana,Zoë,Ana\n{sample}").positions == ["Squad;Ana", "GK", "ST"]
  expect mistake_in(sample.replace(",", ";") + "\nSquad, left;Zoë;Ana")
    == "the plan has no Reentries row"
  expect mistake_in(sample.replace(",", "\t") + "\nSquad;Ana")
    == "1: column 1 has a line break or a control character"
  expect mistake_after(",", "|") == "the plan has no Squad row"
}

test "a cell that's in quotes doesn't decide the separator" {
  separator = each(";", "\t")
  text = sample.replace(",", separator)
  expect parse(text.replace("ST", `"Squad, left"`)).positions == ["GK", "Squad, left"]

  name = each(",Ana", ";Ana")
  expect parse(text.replace("Ana", drawn.quoted(name))).squad == [name, "Ben", "Zoë"]
}

test "a file has one kind of separator" {
  expect mistake_after("ST,Ben,Zoë", "ST;Ben;Zoë") == "6: ST;Ben;Zoë has 0 names for 2 periods"
}

test "a Squad row with no names gets the same refusal with any separator" {
  text = sample.replace("Squad,Ana,Ben,Zoë", each("Squad", "Squad,,,"))
  expect mistake_in(text.replace(",", each(",", ";", "\t"))) == "3: the squad has no names"
}

test "a line break is reported even in a Squad row with no names" {
  (row, column): (Text, Int) = each(("Squad,\"\n\"", 2), ("\"Squad\n\"", 1))
  expect mistake_in(sample.replace("Squad,Ana,Ben,Zoë", row).replace(",", each(",", ";", "\t")))
    == "3: column {column} has a line break or a control character"
}

test "good quotes aren't blamed for a missing Squad row, or for a stray quote above it" {
  text = sample.replace("Otters v Herons", `"Otters"`).replace(",", each(",", ";", "\t"))
  expect mistake_in(text.replace("Squad", "Team")) == "the plan has no Squad row"
  expect mistake_in(text.replace("Reentries", `"Re"entries`))
    == "2: there's text after a cell's closing quote"
}

// Both give the same plan, or the same mistake on the same line.
fn expect_alike(text: Str, other: Str) {
  mistake = mistake_in(text)
  expect mistake_in(other) == mistake
  if mistake == "accepted" { expect parse(other) == parse(text) }
}

test "the same cells, right or wrong, are read alike with any separator" (
  seed: u64,
  size: TeamSize,
  count: PeriodCount,
) {
  var rng = random.new(seed)
  game = drawn.game(edit rng, size, count)
  var rows = game.rows(edit rng)
  words: List<Text> = ["", "Ana", "3", "1,5", "1,000", "a;b", "a\tb", `"`, "Game", "Period", "Sub"]
  for _ in 0..each(0..3) {
    edit row = rows[rng.below(rows.size)]
    row[rng.below(row.size)] = drawn.one_of(edit rng, words)
  }

  // Any row's label may turn up again, with nothing beside it.
  for _ in 0..rng.below(3) {
    label = rows[rng.below(rows.size)][0]
    rows.insert(rng.below(rows.size + 1), [label])
  }

  // Both are typed alike, since a U+FEFF that begins a file isn't part of its first cell.
  var same_rng = copy rng
  with_commas = drawn.separated_by(edit rng, rows, ",")
  expect_alike(with_commas, drawn.separated_by(edit same_rng, rows, each(";", "\t")))
}

// These rows are the ones that could be taken for the Squad row under the wrong separator.
test "any few rows around a plan are read alike with any separator, padded or not" {
  pool: List<Text> = ["", "Squad", "Squad,,", "squad,Cy", "Squad,,Cy", ",Squad", ",Squad,", "Sub"]
  squad = each("Squad,Ana,Ben,Zoë", "Squad", "Squad,,", "")
  text = "{each(pool)}\n{sample.replace("Squad,Ana,Ben,Zoë", squad)}\n{each(pool)}\n{each(pool)}"
  expect_alike(text, text.replace(",", each(";", "\t")))
}

test "a sheet that's saved with semicolons and decimal commas" with scenarios {
  input = "Game;;;\r\nReentries;0;;\r\nSquad;Ana;Lee, A;Cy\r\nperiod;1st half;;2nd half\r\n"
    + "Minutes;12,5;12.5;6,25\r\nGK;Ana;Lee, A;Lee, A\r\nST;Cy;Cy;Cy\r\n"
  card = """
    PERIOD 1 FROM 0 TO 12.5
      START Ana AT GK
      START Cy AT ST
      BENCH "Lee, A"

    PERIOD 2 FROM 12.5 TO 25
      REPLACE Ana WITH "Lee, A"  # Lee, A to GK

    PERIOD 3 FROM 25 TO 31.25
      # No changes

    END

    Child   Minutes  Reentries
    Ana        12.5          0
    Lee, A    18.75          0
    Cy        31.25          0

    """
  expect run_plan(input) == printed(card)
  expect run_plan("Reentries;0\nSquad;Ana;Ben\nMinutes;10;1,000\nGK;Ana;Ben\n")
    == unread("line 3: expected a period's minutes, such as 10 or 12.5, but found 1,000")
}

test "a sheet that's saved with tabs is held to the reentry limit" with scenarios {
  input = "Game\tOtters, away\nReentries\t0\nSquad\tAna\tBen\nMinutes\t10\t10\t10\n"
    + "GK\tAna\tBen\tAna\nSub 1\t\tAna\tBen\n"
  expect run_plan(input) == over_limit(["Ana would reenter 1 time, and the limit is 0 (period 3)"])
}

test "a second Squad row with no names gets the same refusal with any separator" with scenarios {
  input = "Squad;Ana\nSquad\nReentries;0\nMinutes;10\nGK;Ana\n".replace(";", each(",", ";", "\t"))
  expect run_plan(input) == unread("line 2: there's already a row for Squad")
}

test "with semicolons, an empty squad or a stray quote above it is named" with scenarios {
  expect run_plan("Reentries;0\nSquad;;\nMinutes;10\nGK;Ana\n")
    == unread("line 2: the squad has no names")
  expect run_plan("Game;\"Otters\"\n\"Re\"entries;0\nSquad;Ana\nMinutes;10\nGK;Ana\n")
    == unread("line 2: there's text after a cell's closing quote")
}
