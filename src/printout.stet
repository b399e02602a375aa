// A card as text in the league's format (see legacy/league_cards.py), with the minutes below it.
import unicode
import ./card { Card }
import ./lineup { Child, Instruction, Position }
import ./plan { Minutes, Plan }

pub fn of(card: Card) -> Text {
  plan = card.plan
  var text = "", clock: Minutes = 0
  if plan.title is some(title) { text.add("GAME {word(title)}\n\n") }
  for n, period in plan.periods {
    text.add("PERIOD {n + 1} FROM {number(clock)} TO {number(clock + period.minutes)}\n")
    text.add(if n == 0 { kickoff(plan) } else { break_before(plan, n, card.breaks[n - 1]) })
    text.add("\n")
    clock += period.minutes
  }

  text + "END\n\n" + minutes_table(plan)
}

fn kickoff(plan: Plan) -> Text {
  var text = ""
  for position, child in plan.periods[0].lineup {
    text.add("  START {word(plan.squad[child])} AT {word(plan.positions[position])}\n")
  }

  var bench = List<Text>()
  for child, name in plan.squad {
    if not plan.plays(child, 0) { bench.push(word(name)) }
  }

  if not bench.is_empty() { text.add("  BENCH {bench.join(" ")}\n") }
  text
}

// Each instruction has a remark for the coach to call out, which says who it puts in place.
fn break_before(plan: Plan, period: Size, steps: [Instruction]) -> Text {
  if steps.is_empty() { return "  # No changes\n" }

  planned = plan.periods[period].lineup
  var field: List<Child> = copy plan.periods[period - 1].lineup, rows = List<List<Text>>()
  for step in steps {
    settled = carry_out(edit field, step).filter(position => field[position] == planned[position])
    calls = settled.map(position => "{plan.squad[field[position]]} to {plan.positions[position]}")
    rows.push(["  {instruction(plan, step)}", "# {calls.join(", ")}"])
  }

  unicode.format_table(rows, [])
}

// Returns the positions that have changed hands.
fn carry_out(edit field: List<Child>, step: Instruction) -> List<Position> {
  match step {
    :replace(leaving, entering) => {
      position = field.find(leaving) else panic("a Card only replaces children who are on")
      field[position] = entering
      [position]
    }
    :swap(a, b) => {
      field.swap(a, b)
      [a, b]
    }
  }
}

fn instruction(plan: Plan, step: Instruction) -> Text {
  match step {
    :replace(off, on) => "REPLACE {word(plan.squad[off])} WITH {word(plan.squad[on])}"
    :swap(a, b) => "SWAP {word(plan.positions[a])} AND {word(plan.positions[b])}"
  }
}

fn minutes_table(plan: Plan) -> Text {
  var rows: List<List<Text>> = [["Child", "Minutes", "Reentries"]]
  for child, name in plan.squad {
    rows.push([name, number(plan.minutes(child)), "{plan.reentries(child)}"])
  }

  unicode.format_table(rows, [:left, :right, :right])
}

fn word(name: Str) -> Text {
  if not name.bytes.any(byte => byte is ' ' | '"' | '#') { return name }
  `"` + name.replace(`"`, `""`) + `"`
}

fn number(minutes: Minutes) -> Text { minutes.text().without_trailing_zeros() }
