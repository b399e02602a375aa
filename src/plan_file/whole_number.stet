// A whole number of 0 or more in a cell. It may be written as `01` or `+1`, but not as `1.0`.

pub type WholeNumber =
  | count(Size)
  | huge  // More than any game has of anything. Each row decides what to make of that.

pub fn read(word: Str) -> WholeNumber? {
  claim every count: Size { (result == :count(count)) == (word.to_int() == count) }
  claim (result == :huge) == is_huge(word)

  number = word.parse_int() catch e {
    return if e is :malformed or word.starts_with("-") { none } else { :huge }
  }

  if number < 0 { return none }
  if Size.of(number) is some(count) { :count(count) } else { :huge }
}

pub spec fn is_huge(word: Str) -> Bool {
  parsed_int(word.bytes) is some(number) and number > Size.largest()
}
