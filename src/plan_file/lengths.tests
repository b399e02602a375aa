import ../drawn
import ../plan_file { parse }
import ./sample_plans { mistake_after, sample }

test "a period has to have a length" {
  word = each("0", "-5", "12:30", "0.001", "1e30")
  expect mistake_after("12.5", word)
    == "4: expected a period's minutes, such as 10 or 12.5, but found {word}"
}

test "minutes may have a decimal comma" {
  word = each(`"12,5"`, `"12,50"`, "12.500")
  expect parse(sample.replace("12.5", word)) == parse(sample)
}

test "a decimal comma has at most two places, and is the only mark in its number" {
  word = each("1,000", "12,500", "0,001", "1.000,5", "1,000.5", "1,.5", "1,,5", ",", "0,0", "-1,5")
  expect mistake_after("12.5", drawn.quoted(word))
    == "4: expected a period's minutes, such as 10 or 12.5, but found {word}"
}

test "a game has to have a length" {
  expect mistake_after("10,12.5", "") == "4: the game has no periods"
  expect mistake_after("10,12.5", "9e16,9e16") == "4: the game is too long to add up"
}
