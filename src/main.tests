// These tests run the real main, with the real Python reader, on a simulated machine.
import random
import system { FakeDisk, FakeEnv, FakeLog, FakeStdout }
import server/scenarios { CommandResult, run_command, write_file }
import ./league { Game, League }

const otters: [u8] = embed "../examples/otters.csv"
const otters_card: [u8] = embed "../examples/otters.card"

fn with_tool(scene: fn()) { scenarios.run(main, autostart: false, scene) }

test "the example, from a file and from standard input" with scenarios {
  with_tool(() => {
    write_file("plan.csv", otters)
    expected = CommandResult { stdout: otters_card.utf8_lossy() }
    expect run_command("plan.csv") == expected
    expect run_command("", input: otters.utf8_lossy()) == expected
  })
}

test "a plan over the limit names each child, and prints no card" with scenarios {
  with_tool(() => {
    expect run_command("", input: otters.utf8_lossy().replace("Reentries, 1", "Reentries, 0"))
      == CommandResult {
        exit_code: 1,
        stderr: """
          subcard: Cy would reenter 1 time, and the limit is 0
          subcard: Dee would reenter 1 time, and the limit is 0
          subcard: Eli would reenter 1 time, and the limit is 0

          """,
      }
  })
}

fn unread(message: Str) -> CommandResult {
  CommandResult { exit_code: 2, stderr: "subcard: {message}\n" }
}

test "a plan that can't be read" with scenarios {
  with_tool(() => {
    write_file("latin", [0x5a, 0x6f, 0xeb])
    write_file("typo", otters.replace("MID,       Dee", "MID, Dea"))
    expect run_command("missing") == unread(`"missing": no such file or folder`)
    expect run_command("latin") == unread("the plan has to be saved as CSV in UTF-8")
    expect run_command("typo") == unread("line 9: Dea isn't in the squad")
    expect run_command("", input: "") == unread("the plan has no Reentries row")
  })
}

test "nothing is printed if the reader disagrees"
    with Env = FakeEnv.new(),
      Fs, Disk = FakeDisk.new(),
      Log = FakeLog.new(),
      Stdout, Console = FakeStdout.new() {
  Fs.files["plan.csv"] = otters
  Env.arguments = ["plan.csv"]
  League.replay.answer_next(Game { periods: [], tallies: Map() })
  expect main() == 3 and Stdout.out == ""
  expect Log.lines == ["subcard: the league's reader didn't find the planned periods and lineups"]
}

const squad: List<Text> = ["Ana", "Ben", "Cy", "Dee", "Eli", "Flo", "Gus"]
const positions: List<Text> = ["GK", "LB", "RB", "MID", "ST"]

type PeriodCount = Int where 1 <= it <= 8
type Limit = Int where 0 <= it <= 3

fn random_lineups(seed: u64, count: PeriodCount) -> List<List<Text>> {
  var rng = random.new(seed), names = copy squad, lineups = List<List<Text>>()
  for _ in 0..count {
    rng.shuffle(edit names)
    lineups.push(names[..positions.size])
  }

  lineups
}

// Period n lasts 2^n minutes, so that a total shows which periods were counted.
fn plan_text(lineups: [List<Text>], limit: Limit) -> Text {
  var text = "Reentries,{limit}\nSquad,{squad.join(",")}\nMinutes"
  for n in 0..lineups.size { text.add(",{1 << n}") }
  for at, position in positions {
    text.add("\n{position},{lineups.map(lineup => lineup[at]).join(",")}")
  }

  text
}

// What the coach has to call out at a break, in alphabetical order.
fn calls_between(before: [Text], after: [Text]) -> List<Text> {
  var calls = List<Text>()
  for at, position in positions {
    if before[at] != after[at] { calls.push("{after[at]} to {position}") }
  }

  calls.sorted()
}

fn calls_in(block: Str) -> List<Text> {
  var calls = List<Text>()
  for line in block.lines() {
    (_, some(remark)) = line.cut('#') else continue
    for call in remark.split(',') { calls.push(call.trim()) }
  }

  calls.filter(call => call != "No changes").sorted()
}

test "refusals, minutes and remarks match a plain model" (
  seed: u64,
  count: PeriodCount,
  limit: Limit,
) with scenarios {
  lineups = random_lineups(seed, count)
  var refusals = "", totals: List<Text> = ["Child Minutes Reentries"]
  for name in squad {
    // Each word of a timeline such as "xx  x" is one spell on the field.
    var timeline = "", minutes = 0
    for n, lineup in lineups {
      timeline.add(if lineup.has(name) { "x" } else { " " })
      if lineup.has(name) { minutes += 1 << n }
    }

    reentries = max(timeline.words().count() - 1, 0)
    totals.push("{name} {minutes} {reentries}")
    if reentries > limit {
      times = reentries.with_noun("time", "times")
      refusals.add("subcard: {name} would reenter {times}, and the limit is {limit}\n")
    }
  }

  with_tool(() => {
    outcome = run_command("", input: plan_text(lineups, limit))
    if not refusals.is_empty() {
      expect outcome == CommandResult { exit_code: 1, stderr: refusals }
      return
    }

    blocks = outcome.stdout.split_text("\n\n").list()
    expect outcome.exit_code == 0 and blocks.size == count + 2
    expect blocks[count + 1].lines().map(line => line.words().list().join(" ")) == totals
    for n in 1..count {
      expect calls_in(blocks[n]) == calls_between(lineups[n - 1], lineups[n])
    }
  })
}
