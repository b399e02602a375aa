// These tests run the real main, with the real Python reader, on a simulated machine. Those on one
// subject, such as the bench, are beside its code in plan_file/, and share this file's helpers.
import random
import system { FakeDisk, FakeEnv, FakeLog, FakeStdout }
import server/scenarios { CommandResult, run_command, write_file }
import ./drawn { PeriodCount, TeamSize }
import ./league { Game, League }
import ./model

const otters: [u8] = embed "../examples/otters.csv"
const otters_card: [u8] = embed "../examples/otters.card"

fn with_tool(scene: fn()) { scenarios.run(main, autostart: false, scene) }

// Runs the command with this plan on its standard input.
pub fn run_plan(input: Str) -> CommandResult {
  var outcome = CommandResult {}
  with_tool(() => { outcome = run_command("", input) })
  outcome
}

// Ana and Ben take turns in goal, and `rows` begin on line 5.
pub fn run_turns(limit: Int, rows: Str) -> CommandResult {
  run_plan("Reentries,{limit}\nSquad,Ana,Ben\nMinutes,10,10,10\nGK,Ana,Ben,Ana\n{rows}\n")
}

pub fn printed(card: Str) -> CommandResult { CommandResult { stdout: card } }

pub fn over_limit(lines: [Text]) -> CommandResult { refused(1, lines) }

pub fn unread(message: Str) -> CommandResult { refused(2, [message]) }

fn refused(exit_code: u8, lines: [Text]) -> CommandResult {
  CommandResult { exit_code, stderr: lines.map(line => "subcard: {line}\n").join("") }
}

test "the example, from a file and from standard input" with scenarios {
  with_tool(() => {
    write_file("plan.csv", otters)
    expected = printed(otters_card.utf8_lossy())
    expect run_command("plan.csv") == expected
    expect run_command("", input: otters.utf8_lossy()) == expected
  })
}

test "a plan over the limit names each child, and prints no card" with scenarios {
  expect run_plan(otters.utf8_lossy().replace("Reentries, 1", "Reentries, 0")) == over_limit([
    "Cy would reenter 1 time, and the limit is 0 (period 3)",
    "Dee would reenter 1 time, and the limit is 0 (period 3)",
    "Eli would reenter 1 time, and the limit is 0 (period 4)",
  ])
}

test "a plan that can't be read" with scenarios {
  with_tool(() => {
    write_file("latin", [0x5a, 0x6f, 0xeb])
    write_file("typo", otters.replace("MID,       Dee", "MID, Dea"))
    expect run_command("missing") == unread(`"missing": no such file or folder`)
    expect run_command("latin") == unread("the plan has to be saved as CSV in UTF-8")
    expect run_command("typo") == unread("line 11: Dea isn't in the squad")
    expect run_command("", input: "") == unread("the plan has no Squad row")
  })
}

test "a command line that can't be read" with scenarios {
  with_tool(() => {
    expect run_command("a b")
      == unread("too many arguments for [PLAN]: expected at most 1 (see --help)")
  })
}

test "a refusal has a line for each child and each limit broken" with scenarios {
  input = """
    Reentries,2
    Half reentries,0
    Squad,Ben,Ana,Cy
    Half,1,1,1,1,2
    Minutes,5,5,5,5,5,5,5
    GK,Ana,Ben,Ana,Ben,Ana,Cy,Ana
    """
  expect run_plan(input) == over_limit([
    "Ben would reenter 1 time in half 1, and the limit is 0 (period 4)",
    "Ana would reenter 3 times, and the limit is 2 (periods 3, 5, 7)",
    "Ana would reenter 1 time in half 1, and the limit is 0 (period 3)",
    "Ana would reenter 1 time in half 2, and the limit is 0 (period 7)",
  ])
}

test "three children who trade positions take two swaps, in a padded sheet" with scenarios {
  input = "\u{feff}Players,3,,,\r\nReentries,0,,,\r\nSquad,Ana,Ben,Cy,Dee\r\nMinutes,10,15,,\r\n"
    + "GK,Ana,Ben,,\r\nLB,Ben,Cy,,\r\nST,Cy,Ana,,\r\n"
  card = """
    PERIOD 1 FROM 0 TO 10
      START Ana AT GK
      START Ben AT LB
      START Cy AT ST
      BENCH Dee

    PERIOD 2 FROM 10 TO 25
      SWAP GK AND LB  # Ben to GK
      SWAP LB AND ST  # Cy to LB, Ana to ST

    END

    Child  Minutes  Reentries
    Ana         25          0
    Ben         25          0
    Cy          25          0
    Dee          0          0

    """
  with_tool(() => {
    write_file("plan.csv", input)
    expect run_command("plan.csv") == printed(card)
  })
}

test "nothing is printed if the reader disagrees"
    with Env = FakeEnv.new(),
      Fs, Disk = FakeDisk.new(),
      Log = FakeLog.new(),
      Stdout, Console = FakeStdout.new() {
  Fs.files["plan.csv"] = otters
  Env.arguments = ["plan.csv"]
  true_game = League.replay(otters_card.utf8_lossy())
  (game, complaint) = each(
    (Game { periods: [], tallies: Map() }, "didn't find the planned periods and lineups"),
    (Game { ..true_game, tallies: Map() }, "counted other minutes or reentries"),
  )

  League.replay.answer_next(game)
  expect main() == 3 and Stdout.out == ""
  expect Log.lines == ["subcard: the league's reader {complaint}"]
}

test "a card that can't be written out is reported"
    with Env = FakeEnv.new(),
      Fs, Disk = FakeDisk.new(),
      Log = FakeLog.new(),
      Stdout, Console = FakeStdout.new() {
  Fs.files["plan.csv"] = otters
  Env.arguments = ["plan.csv"]
  Stdout.write_unbuffered.answer_next(:failed(:full))
  expect main() == 3
  expect Log.lines == [`subcard: the output is incomplete: "standard output": the disk is full`]
}

test "every line of a card or a refusal matches a plain model" (
  seed: u64,
  count: PeriodCount,
  any_size: TeamSize,
) with scenarios {
  var rng = random.new(seed)
  game = drawn.game(edit rng, each(any_size, 7, 9, 11), count)
  input = game.typed(edit rng)
  outcome = run_plan(input)
  if model.refusals(game).is_empty() {
    expect outcome.exit_code == 0 and outcome.stderr == ""
    model.expect_card(model.with_card_names(game), outcome.stdout)
  } else {
    expect outcome == over_limit(model.refusals(game))
  }
}
