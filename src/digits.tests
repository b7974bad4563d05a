test "numbers, worked by hand" {
  expect write([]) == ""
  expect write([0, 25, 26, 30]) == "az04"
  expect write([31, 32, 62]) == "AaAbBa"
  expect write([991, 992]) == "94AAa"
}

// Links that were already sent have to keep their meaning, which no round trip would show.
test "every character keeps its value" {
  expect read("abcdefghijklmnopqrstuvwxyz01234") == List.filled_by(31, digit => digit)
  for digit, byte in "ABCDEFGHIJKLMNOPQRSTUVWXYZ56789".bytes {
    expect read([byte, 'a']) == [31 * (digit + 1)]
  }
}

test "reading undoes writing" (numbers: List<Size>) { expect read(write(numbers)) == numbers }

test "each character is a number or the start of one, and any other byte is refused" {
  byte = u8(each(0..256))
  if byte.is_letter() or byte.is_digit() {
    expect write(read([byte, 'a'])).bytes == [byte, 'a']
  } else {
    expect read(['a', byte]) fails :bad_character(1)
  }
}

test "a number that's unfinished or too large is refused" {
  expect read("aA") fails :cut_short
  expect read("99999999999a") fails :malformed
  expect read("9".repeat(100)) fails :malformed
}
