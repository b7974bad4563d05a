// Lays out a route's length, moves and stops as a list of numbers.
//
//     code    = head, count, move…, count, stop…
//     head    = version 1, or version 2 and the length
//     move    = retrace or step
//     retrace = 0 for forward or 1 for backward, back, count
//     step    = offset + 2, offset
//     stop    = index of its point, count, letter…
//
// Each list begins with its count, so a code that has lost its end never reads as a shorter route.
// Links outlive servers, so any change to what a code means needs a new version.

import ./errors { DecodeError }
import ./moves { Direction, Move, Offset, Retrace }
import ./route { Stop, stops_size }

part proofs/layout

const version_without_length = 1
const version_with_length = 2

// A move's first number is at least this if it's a step. Those below it are a retrace's direction.
const first_step = 2

pub data Outline { moves: List<Move>, stops: List<Stop>, length: Size? = none }

pub fn write(outline: Outline) -> List<Size> {
  claim result == layout(outline)
  claim read(result) == outline
  claim every size in 0..result.size { read(result[..size]) fails :cut_short }

  var numbers = head_numbers(outline.length)
  numbers.push(outline.moves.size)
  spec before_moves = numbers
  for i, move in outline.moves {
    invariant numbers == before_moves + moves_layout(outline.moves[..i])

    numbers.extend(move_numbers(move))
  }

  numbers.push(outline.stops.size)
  spec before_stops = numbers
  for i, stop in outline.stops {
    invariant numbers == before_stops + stops_layout(outline.stops[..i])

    numbers.extend(stop_numbers(stop))
  }

  numbers
}

fn head_numbers(length: Size?) -> List<Size> {
  claim result == head_layout(length)

  if length is some(units) { [version_with_length, units] } else { [version_without_length] }
}

pub fn move_numbers(move: Move) -> List<Size> {
  claim result == move_layout(move)

  match move {
    :step(dx, dy) => [offset_number(dx) + first_step, offset_number(dy)]
    :retrace(retrace) => [Int(retrace.direction), retrace.back, retrace.count]
  }
}

fn stop_numbers(stop: Stop) -> List<Size> {
  claim result == stop_layout(stop)

  letters = stop.name.char_list()
  var numbers: List<Size> = [stop.at, letters.size]
  numbers.extend(letters.map(letter_number))
  numbers
}

pub fn read(numbers: [Size]) -> Outline {
  claim never panics
  claim terminates
  claim if succeeds { 2 * result.moves.size <= numbers.size }
  claim if succeeds { stops_size(result.stops) <= 4 * numbers.size }
  claim if succeeds and numbers.first() == version_without_length { result.length is none }
  claim every written: Outline {
    if numbers == layout(written) { succeeds and result == written }
  }

  claim every written: Outline {
    if numbers.size < layout(written).size and agrees_at(numbers, 0, layout(written)) {
      fails :cut_short
    }
  }

  (length, head_end) = read_head(numbers)
  (moves, moves_end) = read_moves(numbers, head_end + 1, number_at(numbers, head_end))
  (stops, end) = read_stops(numbers, moves_end + 1, number_at(numbers, moves_end))
  if end != numbers.size { fail DecodeError.malformed }
  Outline { moves, stops, length }
}

// This and the readers below it also return where the next thing starts.
fn read_head(numbers: [Size]) -> (Size?, Size) {
  version = number_at(numbers, 0)
  if version == version_without_length { return (none, 1) }
  if version != version_with_length { fail DecodeError.unknown_version }
  (number_at(numbers, 1), 2)
}

// A count may be a lie, so no room is reserved for it.
fn read_moves(numbers: [Size], start: Size, count: Size) -> (List<Move>, Size) {
  claim if succeeds {
    start + 2 * result.0.size <= result.1 <= max(start, numbers.size)
  }

  claim every written: List<Move> {
    if written.size == count and agrees_at(numbers, start, moves_layout(written)) {
      next = start + moves_layout(written).size
      if next > numbers.size { fails :cut_short } else { succeeds and result == (written, next) }
    }
  }

  var moves = List<Move>(), at = start
  for i in 0..count {
    // This bounds the list on the way to a refusal too.
    invariant start + 2 * moves.size <= at <= max(start, numbers.size)
    invariant every written: List<Move> {
      if written.size == count and agrees_at(numbers, start, moves_layout(written)) {
        moves == written[..i] and at == start + moves_layout(written[..i]).size
      }
    }

    prove every written: List<Move> {
      if written.size == count and agrees_at(numbers, start, moves_layout(written)) {
        agrees_at(numbers, at, move_layout(written[i]))
          and at + move_layout(written[i]).size <= start + moves_layout(written).size
      }
    } by {
      // The next move stands where those before it end.
      agrees_on_move(numbers, start, written, i)
    }

    (move, next) = read_move(numbers, at)
    moves.push(move)
    at = next
  }

  (moves, at)
}

fn read_move(numbers: [Size], at: Size) -> (Move, Size) {
  claim if succeeds { at + 2 <= result.1 <= numbers.size }
  claim every written: Move {
    if agrees_at(numbers, at, move_layout(written)) {
      next = at + move_layout(written).size
      if next > numbers.size { fails :cut_short } else { succeeds and result == (written, next) }
    }
  }

  first = number_at(numbers, at)
  second = number_at(numbers, at + 1)
  if first < first_step {
    count = number_at(numbers, at + 2)
    return (:retrace(Retrace { direction: Direction.all[first], back: second, count }), at + 3)
  }

  (:step(offset_of(first - first_step), offset_of(second)), at + 2)
}

fn read_stops(numbers: [Size], start: Size, count: Size) -> (List<Stop>, Size) {
  claim if succeeds { stops_size(result.0) <= 4 * numbers.size }
  claim every written: List<Stop> {
    if written.size == count and agrees_at(numbers, start, stops_layout(written)) {
      next = start + stops_layout(written).size
      if next > numbers.size { fails :cut_short } else { succeeds and result == (written, next) }
    }
  }

  var stops = List<Stop>(), at = start
  for i in 0..count {
    // This bounds the list on the way to a refusal too.
    invariant stops_size(stops) <= 4 * (at - start) and at <= max(start, numbers.size)
    invariant every written: List<Stop> {
      if written.size == count and agrees_at(numbers, start, stops_layout(written)) {
        stops == written[..i] and at == start + stops_layout(written[..i]).size
      }
    }

    prove every written: List<Stop> {
      if written.size == count and agrees_at(numbers, start, stops_layout(written)) {
        agrees_at(numbers, at, stop_layout(written[i]))
          and at + stop_layout(written[i]).size <= start + stops_layout(written).size
      }
    } by {
      agrees_on_stop(numbers, start, written, i)
    }

    (stop, next) = read_stop(numbers, at)
    stops.push(stop)
    at = next
  }

  (stops, at)
}

fn read_stop(numbers: [Size], at: Size) -> (Stop, Size) {
  claim if succeeds { at + 2 <= result.1 <= numbers.size }
  claim if succeeds { 8 + result.0.name.size <= 4 * (result.1 - at) }
  claim every written: Stop {
    if agrees_at(numbers, at, stop_layout(written)) {
      next = at + stop_layout(written).size
      if next > numbers.size { fails :cut_short } else { succeeds and result == (written, next) }
    }
  }

  point = number_at(numbers, at)
  end = at + 2 + number_at(numbers, at + 1)
  if end > numbers.size { fail DecodeError.cut_short }
  letters = numbers[at + 2..end].map(letter_of)
  name = Text.from_chars(letters)
  prove every written: Stop {
    if agrees_at(numbers, at, stop_layout(written)) { name == written.name }
  } by {
    name_comes_back(written.name)
  }

  (Stop { at: point, name }, end)
}

fn number_at(numbers: [Size], at: Size) -> Size { numbers.get(at) else fail DecodeError.cut_short }

// Numbers offsets in the order 0, -1, 1, -2, 2, so that small ones are short.
fn offset_number(offset: Offset) -> Size {
  if offset >= 0 { 2 * offset } else { -2 * offset - 1 }
}

fn offset_of(number: Size) -> Offset {
  offset = if number % 2 == 0 { number / 2 } else { -(number + 1) / 2 }
  Offset.of(offset) else fail DecodeError.malformed
}

// A letter's number is its code point, except that a to z and the space trade places with the
// first 27, so that they take one character each.
fn traded(code: Size) -> Size {
  match code {
    0..=25 => code + Int('a')
    97..=122 => code - Int('a')
    26 => Int(' ')
    32 => 26
    else => code
  }
}

fn letter_number(letter: Char) -> Size { traded(Int(letter)) }

fn letter_of(number: Size) -> Char {
  code = u32.of(traded(number)) else fail DecodeError.malformed
  Char.of(code) else fail DecodeError.malformed
}
