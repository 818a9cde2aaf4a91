// Splits words and numbers off the front of a text. Each function returns the piece, which may be
// empty, and the text after it.

import unicode

// This is wider than `unicode.is_letter`, since many scripts need combining marks to spell a word.
fn is_word_char(c: Char) -> Bool {
  if Int(c) < 128 { return c is 'a'..='z' | 'A'..='Z' | '0'..='9' }
  unicode.is_printable(c) and not c.is_space() and not unicode.is_punctuation_or_symbol(c)
}

// A word is a run of letters and digits.
pub fn split_word(text: Str) -> (Str, Str) { unicode.split_prefix_where(text, is_word_char) }

pub fn split_letters(text: Str) -> (Str, Str) {
  unicode.split_prefix_where(text, c => is_word_char(c) and not c.is_digit())
}

pub fn split_digits(text: Str) -> (Str, Str) { unicode.split_prefix_where(text, c => c.is_digit()) }

expect split_word("4A(b)") == ("4A", "(b)")
expect split_letters("धारा4") == ("धारा", "4")
expect split_digits("16b") == ("16", "b")
