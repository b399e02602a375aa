test "a count may have a plus sign or leading zeros" {
  expect read(each("7", "07", "+7", "+000000000000000000000007")) == :count(7)
  expect read(each("0", "+0", "-0")) == :count(0)
}

test "a number above 2^56 is huge, however long it is" {
  expect read("72057594037927936") == :count(1 << 56)
  expect read(each("72057594037927937", "9223372036854775808", "+99999999999999999999")) == :huge
}

test "nothing else is a whole number" {
  expect read(each("", "+", "++1", "-1", "1.0", "1e3", "two", "٣")) is none
  expect read(each("-99999999999999999999", "99999999999999999999x")) is none
}
