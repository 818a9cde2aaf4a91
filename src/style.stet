// Numbering styles, which turn a part's number into a numeral and back.

import ./words

// How a level counts. Digits start at 0, and the other styles at 1.
pub type Style =
  | decimal             // 1, 2, 3
  | two_digits          // 01, 02, 03
  | lower_letter        // a to z
  | upper_letter        // A to Z
  | lower_roman         // i to mmmcmxcix
  | upper_roman         // I to MMMCMXCIX
  | listed(List<Text>)  // The caller's own numerals in order, such as 4, 4A, 5.

const largest_roman = 3999

const roman_values: List<(Text, Int)> = [
  ("m", 1000),
  ("cm", 900),
  ("d", 500),
  ("cd", 400),
  ("c", 100),
  ("xc", 90),
  ("l", 50),
  ("xl", 40),
  ("x", 10),
  ("ix", 9),
  ("v", 5),
  ("iv", 4),
  ("i", 1),
]

pub fn Style.uses_digits(self) -> Bool { self is :decimal | :two_digits }

pub fn Style.uses_letters(self) -> Bool {
  self is :lower_letter | :upper_letter | :lower_roman | :upper_roman
}

pub fn Style.can_write(self, number: Int) -> Bool {
  match self {
    :decimal | :two_digits => number >= 0
    :lower_letter | :upper_letter => 1 <= number <= 26
    :lower_roman | :upper_roman => 1 <= number <= largest_roman
    :listed(numerals) => 1 <= number <= numerals.size
  }
}

pub fn Style.write(self, number: Int) -> Text {
  require @can_write(number)

  match self {
    :decimal => "{number}"
    :two_digits => number.zero_pad(2)
    :lower_letter => "{Char('a' + u8(number - 1))}"
    :upper_letter => "{Char('A' + u8(number - 1))}"
    :lower_roman => write_roman(number)
    :upper_roman => write_roman(number).upper_ascii()
    :listed(numerals) => numerals[number - 1]
  }
}

// Reads the numeral that the text begins with, and returns its number and the text after it.
pub fn Style.scan(self, text: Str) -> (Int, Str)? {
  from text
  claim if result is some((number, rest)) { @can_write(number) and words.is_tail(rest, text) }
  claim if @uses_digits() and result is some((number, _)) { words.is_leading_number(number, text) }

  (numeral, rest) = if @uses_digits() {
    words.split_digits(text)
  } else if @uses_letters() {
    words.split_letters(text)
  } else {
    words.split_word(text)
  }

  prove if @uses_digits() { value_of_digits(numeral, 10) < 10.power(numeral.size) } by {
    words.digits_bound_value(numeral)
  }

  if numeral.is_empty() { return none }
  (try @number_of(numeral), rest)
}

fn Style.number_of(self, numeral: Str) -> Int? {
  claim if result is some(number) { @can_write(number) }

  match self {
    :decimal | :two_digits => numeral.parse_digits(10)
    :lower_letter => read_letter(numeral, 'a')
    :upper_letter => read_letter(numeral, 'A')
    :lower_roman => read_roman(numeral)
    :upper_roman if numeral == numeral.upper_ascii() => read_roman(numeral.lower_ascii())
    :upper_roman => none
    :listed(numerals) => (try numerals.find_where(listed => listed == numeral)) + 1
  }
}

fn read_letter(numeral: Str, first_letter: u8) -> Int? {
  [letter] = numeral.bytes else return none
  number = Int(letter) - Int(first_letter) + 1
  if 1 <= number <= 26 { number } else { none }
}

fn write_roman(number: Int) -> Text {
  var numeral = "", left = number
  for (letters, value) in roman_values {
    for _ in 0..left / value { numeral.add(letters) }
    left %= value
  }

  numeral
}

// Only the standard spelling counts, or words such as "mid" and "civil" would be numerals.
fn read_roman(numeral: Str) -> Int? {
  claim if result is some(number) { 1 <= number <= largest_roman }

  var number = 0, rest = numeral
  for (letters, value) in roman_values {
    for _ in 0..3 {
      rest = rest.strip_prefix(letters) else break
      number += value
    }
  }

  if 1 <= number <= largest_roman and write_roman(number) == numeral { number } else { none }
}
