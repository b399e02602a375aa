// The Reentries row, which limits the whole game, and the Half reentries row.
import unicode
import ../plan { Span, are_halves }
import ./row { Row }
import ./sheet { Sheet }
import ./whole_number

pub fn read_game_limit(sheet: Sheet) -> Size? {
  if sheet.find(:reentries) is none and sheet.find(:half_reentries) is not none { return none }

  row = sheet.row(:reentries)
  read_limit(row, row.only_value())
}

pub fn limit_halves(edit halves: List<Span>, row: Row) {
  claim never panics
  claim halves.size == (old halves).size and every n, half in halves {
    half == Span { ..(old halves)[n], reentry_limit: half.reentry_limit }
  }

  claim every count: Size {
    if are_halves(old halves, count) { are_halves(halves, count) }
  }

  claim if succeeds { has_half_limits(halves, row.values) }

  if halves.is_empty() { fail row.mistake("{row.label} needs a Half row") }

  count = row.values.size
  if count != 1 and count != halves.size {
    values = count.with_noun("value", "values")
    fail row.mistake("{row.label} has {values} for {halves.size.with_noun("half", "halves")}")
  }

  for n, edit half in halves {
    half.reentry_limit = read_half_limit(row, row.values[if count == 1 { 0 } else { n }])
  }
}

pub spec fn has_half_limits(halves: [Span], words: [Text]) -> Bool {
  not halves.is_empty()
    and (words.size == 1 or words.size == halves.size)
    and every n, half in halves {
      is_half_limit(words[if words.size == 1 { 0 } else { n }], half.reentry_limit)
    }
}

spec fn is_half_limit(word: Str, limit: Size?) -> Bool {
  if limit is some(count) { return word.to_int() == count }
  unicode.equals_no_case(word, "unlimited") or whole_number.is_huge(word)
}

// A huge number is no limit in the Half reentries row, though the Reentries row refuses one.
fn read_half_limit(row: Row, word: Str) -> Size? {
  if whole_number.read(word) == :huge { none } else { read_limit(row, word) }
}

// Returns none for `unlimited`.
fn read_limit(row: Row, word: Str) -> Size? {
  if unicode.equals_no_case(word, "unlimited") { return none }
  match whole_number.read(word) {
    some(:count(limit)) => limit
    some(:huge) | none =>
      fail row.mistake("expected a number of reentries or \"unlimited\", but found {word}")
  }
}
