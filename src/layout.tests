import ./route { Coordinate }

const sample = Outline { moves: [:step(3, -4), :step(0, 1)], stops: [Stop { at: 1, name: "a B" }] }

test "a layout, worked by hand" {
  expect write(sample) == [1, 2, 8, 7, 2, 2, 1, 1, 3, 0, 26, 66]
}

test "a length comes after a version of its own" {
  expect write(Outline { ..sample, length: 904 }) == [2, 904, 2, 8, 7, 2, 2, 1, 1, 3, 0, 26, 66]
}

test "a retrace's numbers, worked by hand" {
  expect move_numbers(:retrace(Retrace { direction: :forward, back: 5, count: 9 })) == [0, 5, 9]
  expect move_numbers(:retrace(Retrace { direction: :backward, back: 2, count: 3 })) == [1, 2, 3]
}

// Links that were already sent have to keep their meaning, which no round trip would show.
test "every letter keeps its number" {
  for number, letter in "abcdefghijklmnopqrstuvwxyz ".char_list() {
    expect letter_of(number) == letter and Int(letter_of(Int(letter))) == number
  }

  for number in 27..0x11_0000 {
    if number is not 32 | 97..=122 | 0xd800..=0xdfff { expect Int(letter_of(number)) == number }
  }
}

test "every offset keeps its number" (size: Coordinate) {
  expect offset_of(2 * size.abs()) == size.abs()
  expect offset_of(2 * size.abs() + 1) == -size.abs() - 1
}

test "reading undoes writing" (outline: Outline) { expect read(write(outline)) == outline }

test "a layout without its end is refused" (outline: Outline, cut: Size) {
  numbers = write(outline)
  expect read(numbers[..cut % numbers.size]) fails :cut_short
}

test "numbers after the end are refused" { expect read(write(sample) + [0]) fails :malformed }

test "another version is refused" { expect read([each(0, 3), 0, 0]) fails :unknown_version }

test "a huge count is refused when the numbers run out" {
  huge = 1 << 56
  expect read([1, huge, 2, 2]) fails :cut_short
  expect read([1, 0, huge, 0, 0]) fails :cut_short
  expect read([1, 0, 1, 0, huge, 0]) fails :cut_short
}

test "a step that's longer than the grid is refused" {
  expect read([1, 1, 2, 4_000_000_001, 0]) fails :malformed
}

test "a letter that isn't in Unicode is refused" {
  expect read([1, 0, 1, 0, 1, each(0xd800, 0x11_0000, 1 << 32)]) fails :malformed
}
