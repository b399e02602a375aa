import random
import ./drawn { PeriodCount, TeamSize }
import ./model
import ./plan { Period }
import ./plan_file/sample_plans { mistake_in, sample }

test "a plan is read" {
  expect parse(sample) == Plan {
    title: "Otters v Herons",
    reentry_limit: 1,
    squad: ["Ana", "Ben", "Zoë"],
    card_names: ["Ana", "Ben", "Zoë"],
    positions: ["GK", "ST"],
    periods: [Period { minutes: 10, lineup: [0, 1] }, Period { minutes: 12.5, lineup: [1, 2] }],
  }
}

test "the title may be left out, and reentries may be unlimited" {
  plan = parse(sample.replace("Game,Otters v Herons\nReentries,1", "Reentries,Unlimited"))
  expect plan == Plan { ..parse(sample), title: none, reentry_limit: none }
}

test "a drawn game is read exactly, however it's typed" (
  seed: u64,
  size: TeamSize,
  count: PeriodCount,
) {
  var rng = random.new(seed)
  game = drawn.game(edit rng, size, count)
  plan = parse(game.typed(edit rng))
  expect plan.card_names == model.with_card_names(game).squad
  expect game == drawn.Game {
    ..game,
    title: plan.title,
    limit: plan.reentry_limit.map(limit => Int(limit)),
    squad: plan.squad,
    positions: plan.positions,
    lengths: plan.periods.map(period => period.minutes.units),
    lineups: plan.periods.map(period => period.lineup.map(child => plan.squad[child])),
    halves: plan.halves.flat_map(
      span => List.filled(span.until - span.from, Int(span.half else 0))
    ),
    half_limits: plan.halves.map(span => span.reentry_limit.map(limit => Int(limit))),
  }
}

test "a damaged plan is read or refused, and never panics" (edits: List<(u8, u8?)>) {
  var bytes = copy sample.bytes
  for (at, replacement) in edits {
    if at >= bytes.size { continue }
    if replacement is some(byte) { bytes[at] = byte } else { _ = bytes.remove(at) }
  }

  expect not mistake_in(bytes.utf8_lossy()).is_empty()
}
