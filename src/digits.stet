// Spells a list of numbers in letters and digits, with no separators.
//
// A number is written in base 31, with its highest digit first. Half of the 62 characters end a
// number, and the other half say that more follows. Those count from 1, so there are no leading
// zeros, and each number has just one spelling. Base 64 would save 1%, but chats take its `-` and
// `_` for punctuation or italics.

import ./errors { DecodeError }

part proofs/digits

const base = 31

type Digit = Int where 0 <= it < 2 * base

// Digits below `base` are a to z and 0 to 4. The rest are A to Z and 5 to 9.
fn character(digit: Digit) -> Ascii {
  match digit {
    0..=25 => u8(Int('a') + digit)
    26..=30 => u8(Int('0') + digit - 26)
    31..=56 => u8(Int('A') + digit - 31)
    else => u8(Int('5') + digit - 57)
  }
}

fn digit_of(byte: u8) -> Digit? {
  match byte {
    'a'..='z' => Int(byte - 'a')
    '0'..='4' => Int(byte - '0') + 26
    'A'..='Z' => Int(byte - 'A') + 31
    '5'..='9' => Int(byte - '5') + 57
    else => none
  }
}

// How many characters these numbers take. Each takes as many wherever it stands.
pub spec fn total_width(numbers: [Int]) -> Int {
  numbers.sum(number => leading_spelling(number / base).size + 1)
}

pub fn write(numbers: [Size]) -> Text {
  claim never panics
  claim terminates
  claim read(result) == numbers by { spelling_scans(numbers) }
  claim every byte in result.bytes { byte.is_letter() or byte.is_digit() }
  claim result.size == total_width(numbers) by { spelling_size(numbers) }

  // A text that has lost its end is refused, or else has lost at least one whole number.
  claim every size in 0..result.size {
    if read(result.bytes[..size]) returns start {
      start.size < numbers.size and start == numbers[..start.size]
    } else {
      read(result.bytes[..size]) fails :cut_short
    }
  } by {
    start_scans(result.bytes, size)
  }

  var bytes = List<u8>()
  for at, number in numbers {
    invariant bytes == spelling(numbers[..at])

    write_leading(edit bytes, number / base)
    bytes.push(character(number % base))
  }

  bytes.into_text() else panic("letters and digits are text")
}

// Writes all of a number's digits but the last. They're found lowest first, so each goes in front.
fn write_leading(edit bytes: List<u8>, leading: Size) {
  claim bytes == old bytes + leading_spelling(leading)

  start = bytes.size
  var left = leading
  while left > 0 {
    invariant start <= bytes.size and bytes[..start] == old bytes
    invariant leading_spelling(left) + bytes[start..] == leading_spelling(leading)

    bytes.insert(start, character(base + (left - 1) % base))
    left = (left - 1) / base
  }
}

// A text's first number, if that takes just one character.
spec fn short_first_number(text: [u8]) -> Int? {
  digit = try digit_of(try text.first())
  if digit < base { digit } else { none }
}

pub fn read(text: [u8]) -> List<Size> {
  claim never panics
  claim terminates
  claim if succeeds { result.size <= text.size }
  claim if scan(text) is some(done) and done.leading == 0 { succeeds and result == done.numbers }
  claim if scan(text) is some(done) and done.leading > 0 { fails :cut_short }

  // This lets a caller tell a small first number from the text's first character alone.
  claim if succeeds and short_first_number(text) is some(number) { result.first() == number }

  var numbers = List<Size>(), leading: Size = 0
  for at, byte in text {
    invariant scan(text[..at]) is some(done) and done.numbers == numbers and done.leading == leading

    // This bounds the list on the way to a refusal too.
    invariant numbers.size <= at
    invariant if at > 0 and short_first_number(text) is some(number) { numbers.first() == number }

    digit = digit_of(byte) else fail DecodeError.bad_character(at)
    if digit < base {
      numbers.push(Size.of(leading * base + digit) else fail DecodeError.malformed)
      leading = 0
    } else {
      leading = Size.of(leading * base + digit - base + 1) else fail DecodeError.malformed
    }
  }

  if leading > 0 { fail DecodeError.cut_short }
  numbers
}
