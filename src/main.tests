// These tests run the real main, with the real Python reader, on a simulated machine.
import random
import system { FakeDisk, FakeEnv, FakeLog, FakeStdout }
import server/scenarios { CommandResult, run_command, write_file }
import ./drawn { PeriodCount, TeamSize }
import ./league { Game, League }
import ./model

const otters: [u8] = embed "../examples/otters.csv"
const otters_card: [u8] = embed "../examples/otters.card"

fn with_tool(scene: fn()) { scenarios.run(main, autostart: false, scene) }

test "the example, from a file and from standard input" with scenarios {
  with_tool(() => {
    write_file("plan.csv", otters)
    expected = CommandResult { stdout: otters_card.utf8_lossy() }
    expect run_command("plan.csv") == expected
    expect run_command("", input: otters.utf8_lossy()) == expected
  })
}

test "a plan over the limit names each child, and prints no card" with scenarios {
  with_tool(() => {
    expect run_command("", input: otters.utf8_lossy().replace("Reentries, 1", "Reentries, 0"))
      == CommandResult {
        exit_code: 1,
        stderr: """
          subcard: Cy would reenter 1 time, and the limit is 0
          subcard: Dee would reenter 1 time, and the limit is 0
          subcard: Eli would reenter 1 time, and the limit is 0

          """,
      }
  })
}

fn unread(message: Str) -> CommandResult {
  CommandResult { exit_code: 2, stderr: "subcard: {message}\n" }
}

test "a plan that can't be read" with scenarios {
  with_tool(() => {
    write_file("latin", [0x5a, 0x6f, 0xeb])
    write_file("typo", otters.replace("MID,       Dee", "MID, Dea"))
    expect run_command("missing") == unread(`"missing": no such file or folder`)
    expect run_command("latin") == unread("the plan has to be saved as CSV in UTF-8")
    expect run_command("typo") == unread("line 9: Dea isn't in the squad")
    expect run_command("", input: "") == unread("the plan has no Reentries row")
  })
}

test "a command line that can't be read" with scenarios {
  with_tool(() => {
    expect run_command("a b")
      == unread("too many arguments for [PLAN]: expected at most 1 (see --help)")
  })
}

test "nothing is printed if the reader disagrees"
    with Env = FakeEnv.new(),
      Fs, Disk = FakeDisk.new(),
      Log = FakeLog.new(),
      Stdout, Console = FakeStdout.new() {
  Fs.files["plan.csv"] = otters
  Env.arguments = ["plan.csv"]
  true_game = League.replay(otters_card.utf8_lossy())
  (game, complaint) = each(
    (Game { periods: [], tallies: Map() }, "didn't find the planned periods and lineups"),
    (Game { ..true_game, tallies: Map() }, "counted other minutes or reentries"),
  )

  League.replay.answer_next(game)
  expect main() == 3 and Stdout.out == ""
  expect Log.lines == ["subcard: the league's reader {complaint}"]
}

test "a card that can't be written out is reported"
    with Env = FakeEnv.new(),
      Fs, Disk = FakeDisk.new(),
      Log = FakeLog.new(),
      Stdout, Console = FakeStdout.new() {
  Fs.files["plan.csv"] = otters
  Env.arguments = ["plan.csv"]
  Stdout.write_unbuffered.answer_next(:failed(:full))
  expect main() == 3
  expect Log.lines == [`subcard: the output is incomplete: "standard output": the disk is full`]
}

test "every line of a card or a refusal matches a plain model" (
  seed: u64,
  count: PeriodCount,
  any_size: TeamSize,
) with scenarios {
  var rng = random.new(seed)
  game = drawn.game(edit rng, each(any_size, 7, 9, 11), count)
  input = game.typed(edit rng)
  with_tool(() => {
    outcome = run_command("", input)
    if model.refusals(game).is_empty() {
      expect outcome.exit_code == 0 and outcome.stderr == ""
      model.expect_card(game, outcome.stdout)
    } else {
      expect outcome == CommandResult { exit_code: 1, stderr: model.refusals(game) }
    }
  })
}
