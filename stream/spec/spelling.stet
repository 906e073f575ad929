// Says for the claims how a number is written, and proves that no two are written alike.

import ../numbering { Numbering }
import ./sequence { Number }

pub spec fn text_of(number: Number) -> [u8] {
  opaque

  rest = signed_decimal(number.ordinal) + letters_of(number.letter, 'a')
  if number.has_section { section_of(number) + ['.'] + rest } else { rest }
}

spec fn section_of(number: Number) -> [u8] {
  if number.is_appendix { letters_of(number.section, 'A') } else { signed_decimal(number.section) }
}

pub spec fn letters_of(ordinal: Int, first: u8) -> [u8] {
  require first is 'a' | 'A'
  claim result.is_empty() == (ordinal <= 0)
  claim every letter in result { first <= letter < first + 26 }

  if ordinal <= 0 { return [] }
  letters_of((ordinal - 1) / 26, first) + [u8(first + (ordinal - 1) % 26)]
}

pub proof fn numbers_are_written_apart(a: Number, b: Number, scheme: Numbering) {
  require a.suits(scheme) and b.suits(scheme)
  claim if text_of(a) == text_of(b) { a == b }

  if text_of(a) != text_of(b) { return }
  a_rest = signed_decimal(a.ordinal) + letters_of(a.letter, 'a')
  b_rest = signed_decimal(b.ordinal) + letters_of(b.letter, 'a')
  if a.has_section {
    there_is_one_split(section_of(a), ['.'] + a_rest, section_of(b), ['.'] + b_rest)
    letters_are_written_apart(a.section, b.section, 'A')
  }

  letters_are_written_apart(a.letter, b.letter, 'a')
}

proof fn letters_are_written_apart(a: Int, b: Int, first: u8) {
  require a >= 0 and b >= 0 and first is 'a' | 'A'
  claim if letters_of(a, first) == letters_of(b, first) { a == b }

  if a > 0 and b > 0 { letters_are_written_apart((a - 1) / 26, (b - 1) / 26, first) }
}

// A text splits in just one way into a run of digits or capitals, and what follows that.
proof fn there_is_one_split(a: [u8], a_rest: [u8], b: [u8], b_rest: [u8]) {
  require a + a_rest == b + b_rest and is_split(a, a_rest) and is_split(b, b_rest)
  claim a == b and a_rest == b_rest
}

spec fn is_split(run: [u8], rest: [u8]) -> Bool {
  rest.first() is not some('0'..='Z') and every byte in run { byte is '0'..='Z' }
}
