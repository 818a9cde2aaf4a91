const inserted = Style.listed(["4", "4A", "5", "β"])

test "each style writes its usual numerals" {
  expect Style.decimal.write(0) == "0" and Style.two_digits.write(2) == "02"
  expect Style.lower_letter.write(26) == "z" and Style.upper_letter.write(1) == "A"
  expect Style.lower_roman.write(49) == "xlix" and Style.upper_roman.write(1994) == "MCMXCIV"
  expect inserted.write(2) == "4A"
}

test "every numeral reads back as its number" {
  style = each(
    Style.decimal, :two_digits, :lower_letter, :upper_letter, :lower_roman, :upper_roman, inserted,
  )

  for number in -1..=4000 {
    if style.can_write(number) { expect style.scan("{style.write(number)})") == (number, ")") }
  }
}

test "what a style wouldn't write isn't a numeral" {
  expect Style.lower_roman.scan(each("", "iiii", "ic", "vx", "mid", "mmmm", "IV")) is none
  expect Style.upper_roman.scan(each("iv", "Iv")) is none
  expect Style.lower_letter.scan(each("", "A", "and", "é", "1")) is none
  expect Style.decimal.scan(each("", "-1", "+1", "a", "9223372036854775808")) is none
  expect inserted.scan(each("", "4B", "45")) is none
}

test "leading zeros don't change a number" {
  expect each(Style.decimal, :two_digits).scan(each("2", "02", "002")) == (2, "")
}
