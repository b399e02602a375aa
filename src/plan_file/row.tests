import random
import server/scenarios
import ../drawn { PeriodCount, TeamSize }
import ../main { run_plan, unread }
import ./sample_plans { mistake_after, mistake_in }

test "a quote that's left open in a Period row doesn't swallow a position" {
  expect mistake_after("GK,Ana,Ben", "Period,\"Q1\nGK,Ana,Ben\"")
    == "5: column 2 has a line break or a control character"
}

test "a file is never accepted if a cell's quotes span its lines" (
  seed: u64,
  size: TeamSize,
  count: PeriodCount,
) {
  var rng = random.new(seed)
  game = drawn.game(edit rng, size, count)
  rows = game.rows(edit rng)
  separator = each(",", ";", "\t")
  typed = drawn.separated_by(edit rng, rows, separator)
  lines: List<Text> = typed.lines().map(line => line)

  // Each row in turn opens a quote in a cell of its own, which the end of the next row closes.
  for n in 1..lines.size {
    var damaged = copy lines
    damaged[n - 1] += separator + `"`
    damaged[n] = damaged[n].replace(`"`, "") + `"`
    expect mistake_in(damaged.join("\n")) != "accepted"
  }
}

test "a line break is refused at either end of any cell, or as a cell of its own" (
  seed: u64,
  size: TeamSize,
  count: PeriodCount,
) {
  var rng = random.new(seed)
  game = drawn.game(edit rng, size, count)
  var rows = game.rows(edit rng)
  mark = each("\n", "\r\n", "\r", "\u{b}", "\u{c}", "\u{85}", "\u{2028}", "\u{2029}")
  n = rng.below(rows.size)
  column = rng.below(rows[n].size + 2)
  rows[n].grow_to(column + 1, "")
  cell = rows[n][column]
  rows[n][column] = if rng.below(2) == 0 { mark + cell } else { cell + mark }
  expect mistake_in(drawn.as_csv(edit rng, rows))
    == "{n + 1}: column {column + 1} has a line break or a control character"
}

test "ditto marks don't swallow a position or a limit" with scenarios {
  (input, place): (Text, Text) = each(
    (
      "Reentries,0\nSquad,Ana,Ben,Cy\nMinutes,10,10\nPeriod,First half,\"\nGK,Ana,\"\nST,Ben,Cy\n",
      "line 4: column 3",
    ),
    (
      "Players;1\nReentries;1\nSquad;Ana;Ben\nMinutes;10;10;10\nHalf;1\nPeriod;Q1;Q2;\"\n"
        + "Half reentries;0\"\nGK;Ana;Ben;Ana\n",
      "line 6: column 4",
    ),
    (
      "Game,\"\nGK,Ana,Ben,Ana\"\nReentries,0\nSquad,Ana,Ben,Cy\nMinutes,10,10,10\nST,Cy,Cy,Cy\n",
      "line 1: column 2",
    ),
  )

  expect run_plan(input) == unread("{place} has a line break or a control character")
}
