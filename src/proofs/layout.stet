// Why reading a layout gives back the outline that was written, and refuses one without its end.
part of layout

import unicode

// What `write` returns.
spec fn layout(outline: Outline) -> [Int] {
  head_layout(outline.length)
    + [outline.moves.size]
    + moves_layout(outline.moves)
    + [outline.stops.size]
    + stops_layout(outline.stops)
}

pub spec fn head_layout(length: Size?) -> [Int] {
  if length is some(units) { [version_with_length, units] } else { [version_without_length] }
}

spec fn moves_layout(moves: [Move]) -> [Int] {
  last = moves.last() else return []
  moves_layout(moves[..moves.size - 1]) + move_layout(last)
}

spec fn move_layout(move: Move) -> [Int] {
  match move {
    :step(dx, dy) => [offset_number(dx) + first_step, offset_number(dy)]
    :retrace(retrace) => [Int(retrace.direction), retrace.back, retrace.count]
  }
}

spec fn stops_layout(stops: [Stop]) -> [Int] {
  last = stops.last() else return []
  stops_layout(stops[..stops.size - 1]) + stop_layout(last)
}

spec fn stop_layout(stop: Stop) -> [Int] {
  letters = stop.name.chars.remaining()
  [stop.at, letters.size] + letters.map(letter => letter_number(letter))
}

// Whether `part` stands at `at`, as far as the numbers go. They may end partway through it.
spec fn agrees_at(numbers: [Size], at: Int, part: [Int]) -> Bool {
  0 <= at <= numbers.size
    and every i in at..min(at + part.size, numbers.size) { numbers[i] == part[i - at] }
}

proof fn agrees_on_move(numbers: [Size], start: Int, moves: [Move], i: Int) {
  require 0 <= i < moves.size, agrees_at(numbers, start, moves_layout(moves))

  spec before = moves_layout(moves[..i]).size
  claim before + move_layout(moves[i]).size <= moves_layout(moves).size
  claim if start + before <= numbers.size {
    agrees_at(numbers, start + before, move_layout(moves[i]))
  }

  if i < moves.size - 1 { agrees_on_move(numbers, start, moves[..moves.size - 1], i) }
}

proof fn agrees_on_stop(numbers: [Size], start: Int, stops: [Stop], i: Int) {
  require 0 <= i < stops.size, agrees_at(numbers, start, stops_layout(stops))

  spec before = stops_layout(stops[..i]).size
  claim before + stop_layout(stops[i]).size <= stops_layout(stops).size
  claim if start + before <= numbers.size {
    agrees_at(numbers, start + before, stop_layout(stops[i]))
  }

  if i < stops.size - 1 { agrees_on_stop(numbers, start, stops[..stops.size - 1], i) }
}

proof fn name_comes_back(name: Str) {
  claim Text.from_chars(name.chars.remaining()) == name

  letters = name.char_list()
  prove letters == name.chars.remaining()
  rebuilt = Text.from_chars(letters)
  prove utf8_chars(rebuilt) == utf8_chars(name)
  unicode.utf8_round_trips_text(name)
  unicode.utf8_round_trips_text(rebuilt)
}
