// The Half row, which gives each period's half.
import ../plan { Span, are_halves }
import ./row { Row }

pub fn read_halves(row: Row, period_count: Size) -> List<Span> {
  claim never panics
  claim if succeeds { row.values.size <= period_count }
  claim if succeeds {
    are_halves(result, period_count) and has_halves(result, row.values)
  }

  claim if succeeds { result.all(half => half.reentry_limit is none) }

  starts = read_half_starts(row, period_count)
  var halves = List<Span>()
  for n, from in starts {
    invariant halves.size == n and every done, half in halves {
      half.half == done + 1
        and half.from == starts[done]
        and half.until == (starts.get(done + 1) else period_count)
        and half.reentry_limit is none
    }

    halves.push(Span { half: n + 1, from, until: starts.get(n + 1) else period_count })
  }

  halves
}

// Each half begins at a cell with its number, and has no other number over any of its periods.
pub spec fn has_halves(halves: [Span], words: [Text]) -> Bool {
  not halves.is_empty() and every n, half in halves {
    words.get(half.from) is some(first)
      and first.to_int() == n + 1
      and every period, word in words {
        if half.from <= period < half.until { word.is_empty() or word.to_int() == n + 1 }
      }
  }
}

// Returns the first period of each half.
fn read_half_starts(row: Row, period_count: Size) -> List<Size> {
  claim if succeeds { row.values.size <= period_count and result.first() == 0 }
  claim if succeeds { are_starts(result, row.values, row.values.size) }

  if row.values.first()?.to_int() != 1 { fail row.mistake("{row.label} has to begin with 1") }
  if row.values.size > period_count { fail row.mistake("{row.label} goes beyond the last period") }

  var starts = List<Size>()
  for period, word in row.values {
    invariant are_starts(starts, row.values, period)

    half = starts.size
    if word.to_int() == half + 1 {
      starts.push(period)
    } else if not word.is_empty() and word.to_int() != half {
      fail row.mistake(
        "expected half {half} or {half + 1} for period {period + 1}, but found {word}"
      )
    }
  }

  starts
}

// Among the first `count` cells, each start has its half's number, and no other comes before the
// next.
spec fn are_starts(starts: [Size], words: [Text], count: Int) -> Bool {
  count <= words.size and every n, from in starts {
    from < count
      and words[from].to_int() == n + 1
      and (n + 1 == starts.size or from < starts[n + 1])
      and every period in from..count {
        (n + 1 < starts.size and period >= starts[n + 1])
          or words[period].is_empty()
          or words[period].to_int() == n + 1
      }
  }
}
