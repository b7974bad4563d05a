// Why reading a text gives back the numbers that were written.
part of digits

// What `write` returns.
spec fn spelling(numbers: [Size]) -> [u8] {
  claim every byte in result { byte.is_letter() or byte.is_digit() }

  last = numbers.last() else return []
  spelling(numbers[..numbers.size - 1]) + leading_spelling(last / base) + [character(last % base)]
}

spec fn leading_spelling(leading: Int) -> [u8] {
  claim every byte in result { byte.is_letter() or byte.is_digit() }

  if leading <= 0 { return [] }
  leading_spelling((leading - 1) / base) + [character(base + (leading - 1) % base)]
}

proof fn spelling_size(numbers: [Size]) {
  claim spelling(numbers).size == total_width(numbers)

  if numbers.size > 0 { spelling_size(numbers[..numbers.size - 1]) }
}

// What `read` holds partway through a text.
spec data Scan { numbers: List<Size>, leading: Int }

// This is none if the text has a bad character, or a number that's too large for a Size, since
// `read` refuses both.
spec fn scan(text: [u8]) -> Scan? {
  claim if result is some(done) { done.leading >= 0 }

  byte = text.last() else return Scan { numbers: [], leading: 0 }
  before = try scan(text[..text.size - 1])
  digit = try digit_of(byte)
  if digit < base {
    number = before.leading * base + digit
    if number > Size.largest() { return none }
    Scan { numbers: before.numbers + [number], leading: 0 }
  } else {
    leading = before.leading * base + digit - base + 1
    if leading > Size.largest() { return none }
    Scan { numbers: before.numbers, leading }
  }
}

proof fn leading_scans(text: [u8], numbers: [Size], leading: Int) {
  require scan(text) == Scan { numbers, leading: 0 }, 0 <= leading <= Size.largest()
  claim scan(text + leading_spelling(leading)) == Scan { numbers, leading }

  if leading > 0 { leading_scans(text, numbers, (leading - 1) / base) }
}

proof fn spelling_scans(numbers: [Size]) {
  claim scan(spelling(numbers)) == Scan { numbers, leading: 0 }

  if numbers.last() is some(last) {
    earlier = numbers[..numbers.size - 1]
    spelling_scans(earlier)
    leading_scans(spelling(earlier), earlier, last / base)
  }
}

// The start of a text scans too, and its numbers are the first of the text's.
proof fn start_scans(text: [u8], size: Int) {
  require 0 <= size < text.size, scan(text) is not none
  claim scan(text) is some(whole)
    and scan(text[..size]) is some(start)
    and start.numbers.is_prefix_of(whole.numbers)
    and (whole.leading > 0 or start.numbers.size < whole.numbers.size)

  if size < text.size - 1 { start_scans(text[..text.size - 1], size) }
}
