// The rows that list who sits out.
import ../lineup { Child }
import ../plan { Plan }
import ./row { Row }
import ./spelling { key_of }
import ./squad { is_index, read_child }

const bench_words: List<Text> = [
  "bench", "sub", "subs", "substitute", "substitutes", "reserve", "reserves", "rest", "resting",
  "out", "off",
]

// "Sub #2" lists children who sit out, but "Outside back" doesn't.
pub fn is_bench(row: Row) -> Bool {
  bench_words.any(word => {
    row.key.strip_prefix(word) is some(rest)
      and rest.chars.all(char => char.is_space() or char == '#' or char.is_digit())
  })
}

// A bench row adds nothing to the plan, but has to agree with it.
pub fn check_bench(row: Row, plan: Plan, children: Map<Text, Child>) {
  proved require is_index(children, plan.squad)
  claim if succeeds { all_sit_out(plan, row.values) }

  for n, name in row.values {
    if name.is_empty() { continue }

    child = read_child(row, name, children)
    period =
      plan.periods.get(n) else fail row.mistake("{name} is on the bench after the last period")
    if period.lineup.find(child) is some(at) {
      fail row.mistake("{name} is both at {plan.positions[at]} and on the bench in period {n + 1}")
    }
  }
}

// Each name is that of a child in the squad who has no position in that column's period.
pub spec fn all_sit_out(plan: Plan, names: [Text]) -> Bool {
  every n, name in names {
    name.is_empty()
      or n < plan.periods.size and any child, known in plan.squad {
        key_of(known) == key_of(name) and not plan.plays(child, n)
      }
  }
}
