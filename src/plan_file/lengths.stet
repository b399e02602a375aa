// The Minutes row, which gives each period's length.
import ../plan { Minutes }
import ./row { Row }

pub fn read_lengths(row: Row) -> List<Minutes> {
  claim if succeeds { result.size > 0 and result.all(minutes => minutes > 0) }
  claim if succeeds { result.sum(minutes => minutes.units) <= Int.max_value() }
  claim if succeeds {
    result.size == row.values.size
      and every n, word in row.values { read_minutes(word) == result[n] }
  }

  if row.values.is_empty() { fail row.mistake("the game has no periods") }

  var lengths = List<Minutes>(), total: Minutes = 0
  for word in row.values {
    mistake = row.mistake("expected a period's minutes, such as 10 or 12.5, but found {word}")
    minutes = read_minutes(word) else fail mistake
    if minutes <= 0 { fail mistake }

    // Every later sum of minutes is a part of this one, so none of them can overflow.
    total = total.checked_add(minutes) else fail row.mistake("the game is too long to add up")
    lengths.push(minutes)
  }

  lengths
}

pub fn read_minutes(word: Str) -> Minutes? {
  (whole, some(fraction)) = word.cut(',') else return Minutes.read(word)

  // Minutes.read allows more places if they're zeros, and would take 1,000 for one minute.
  if fraction.size > Minutes.places { return none }
  Minutes.read("{whole}.{fraction}")
}
