// Splits words, numbers and labels off the front of a text. Each function returns the piece, which
// may be empty, and the text after it.

import unicode

// Whether `rest` is what's left of the text once at least one character has been read.
pub spec fn is_tail(rest: Str, text: Str) -> Bool { rest.size < text.size and text.ends_with(rest) }

// This is wider than `unicode.is_letter`, since many scripts need combining marks to spell a word.
fn is_word_char(c: Char) -> Bool {
  if Int(c) < 128 { return c is 'a'..='z' | 'A'..='Z' | '0'..='9' }
  unicode.is_printable(c) and not c.is_space() and not unicode.is_punctuation_or_symbol(c)
}

pub fn skip_spaces(text: Str) -> Str {
  claim result.size <= text.size
  claim text.ends_with(result)

  unicode.split_prefix_where(text, c => c.is_space()).1
}

// A word is a run of letters and digits.
pub fn split_word(text: Str) -> (Str, Str) {
  claim text == result.0 + result.1

  unicode.split_prefix_where(text, is_word_char)
}

pub fn starts_with_word(text: Str) -> Bool { not split_word(text.first_chars(1)).0.is_empty() }

pub fn split_letters(text: Str) -> (Str, Str) {
  claim text == result.0 + result.1

  unicode.split_prefix_where(text, c => is_word_char(c) and not c.is_digit())
}

pub fn split_digits(text: Str) -> (Str, Str) {
  claim text == result.0 + result.1
  claim every byte in result.0.bytes { byte.is_digit() }

  size = text.bytes.find_where(byte => not byte.is_digit()) else text.size
  (text[..size], text[size..])
}

// If the text begins with digits, they spell this number, which has no more digits than that.
pub spec fn is_leading_number(number: Int, text: Str) -> Bool {
  digits = split_digits(text).0
  digits.size == 0 or (number == value_of_digits(digits, 10) and number < 10.power(digits.size))
}

pub proof fn digits_bound_value(digits: [u8]) {
  require every byte in digits { byte.is_digit() }
  claim value_of_digits(digits, 10) < 10.power(digits.size)
}

// The largest run of digits in the text that fits in an Int, or 0 if there's none.
pub fn largest_number(text: Str) -> Int {
  runs = text.bytes.split_where(byte => not byte.is_digit())
  runs.filter_map(run => run.parse_digits(10)).max() else 0
}

// Typeset text has U+2010, and word processors use U+2011 to keep a number on one line.
fn is_hyphen(c: Char) -> Bool { c is '-' | '\u{2010}' | '\u{2011}' }

pub fn strip_hyphen(text: Str) -> Str? {
  claim if result is some(rest) { is_tail(rest, text) }

  (c, size) = try text.decode_char(0)
  if is_hyphen(c) { text[size..] } else { none }
}

// A label is a run of signs, as in "§§", or of letters and hyphens, as in "sub-clause". A full stop
// after it is dropped.
pub fn split_label(text: Str) -> (Str, Str) {
  claim text.ends_with(result.1)
  claim result.0.is_empty() or not text[0].is_digit()

  (signs, after_signs) = unicode.split_prefix_where(text, c => c is '§' | '¶' | '#' | '№')
  if not signs.is_empty() { return (signs, after_signs) }
  (letters, rest) =
    unicode.split_prefix_where(text, c => is_hyphen(c) or (is_word_char(c) and not c.is_digit()))
  (letters, rest.trim_prefix("."))
}

// Two spellings of one label have the same key.
pub fn label_key(label: Str) -> Text {
  var key = ""
  for c in unicode.fold_simple(label).chars {
    key.push_char(if is_hyphen(c) { '-' } else { c })
  }

  key
}

// What joins one item to the next.
pub type Link = comma | conjunction | semicolon | range

// Reads the link that the text begins with, and returns it with the text after it.
pub fn scan_link(text: Str) -> (Link, Str)? {
  claim if result is some((_, rest)) { is_tail(rest, text) }

  (word, _) = split_word(text)
  token = if word.is_empty() { text.first_chars(1) } else { word }
  (try link_of(token.lower_ascii()), text[token.size..])
}

table link_of(token: Str) -> Link? {
  ","                  => :comma
  "&" or "and" or "or" => :conjunction
  ";"                  => :semicolon
  "to" or "through"    => :range
  "-" or "\u{2010}" or "\u{2011}" or "\u{2012}" or "–" or "—" or "\u{2212}" => :range
  else                 => none
}

expect split_word("4A(b)") == ("4A", "(b)")
expect split_letters("धारा4") == ("धारा", "4")
expect split_digits("16b") == ("16", "b")
expect largest_number("§ 4.012(a)7") == 12 and largest_number("(a)") == 0
expect split_label("sub-para. 4") == ("sub-para", " 4")
expect scan_link("AND 7") == (:conjunction, " 7")
expect scan_link("top") is none
