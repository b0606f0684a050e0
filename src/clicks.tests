fn find_in(sound: [Sample]) -> Int { find(:s16, sound + List.filled(4, i32(0)), 4) }

test "a click is found where it was put" (format: Format, at: u8) {
  expect find(format, make(format.click(), at, 8), 8) == at
}

test "a click is found when it's inverted, faint or among noise" {
  expect find_in([0, 0, -16384]) == 2
  expect find_in([0, 1]) == 1
  expect find(:s16, [3, -2, 900, 400, -3, 2, 3], 3) == 2
}

test "a linear-phase filter's click is at its center" (half: List<i16>, center: i16, is_odd: Bool) {
  side = half.map(tap => i32(tap))
  mirrored = side.reversed().map(tap => if is_odd { -tap } else { tap })
  response = side + [if is_odd { 0 } else { i32(center) }] + mirrored
  if response.any(tap => tap != 0) { expect find_in(response) == half.size }
}

test "rounding doesn't choose between two equal peaks" {
  expect find_in([0, 8000, 0, -8001]) == 2 and find_in([0, 8001, 0, -8000]) == 2
}

test "a second peak that's over a thousandth lower doesn't move the click" {
  expect find_in([0, 8000, 0, 7992]) == 2 and find_in([0, 8000, 0, 7991]) == 1
}

test "the end may be a quarter of the peak, and no more" {
  expect find(:s16, [400, 0, 100], 1) == 0
  expect find(:s16, [400, 0, 101], 1) fails Unclear.unsettled
}

test "a center between two samples is rounded down" { expect find_in([0, 0, 500, 500]) == 2 }

test "no delay is made up for silence, hum or a response that's still rising" {
  expect find(:s16, [], 2) fails Unclear.silent
  expect find(:s16, [0, 0, 0], 2) fails Unclear.silent
  expect find(:s16, [90, 91, 90, 90], 2) fails Unclear.unsettled
  expect find(:s16, [0, 0, 1, -2, 5], 2) fails Unclear.unsettled
  expect find(:f32, [samples.of_float(F32.nan()), 0, 0], 2) fails Unclear.blown_up
}

test "the probes' clicks fall on different places in the usual blocks" {
  block = each(8, 16, 48, 64, 160, 256, 441, 1024)
  expect Set.of([0, 1, 2, 3, 4].map(probe => position(probe) % block)).size == 5
}

expect position(0) == 4096 and position(7) == 59529
expect steady_shift([-3, -3, -3]) == -3
expect steady_shift([7, 7, 8, 7]) is none
expect steady_shift([7, none, 7]) is none and steady_shift([none, none]) is none

fn sound_of(format: Format, values: [Int]) -> List<Sample> {
  values.map(value => if format is :s16 { i32(value) } else { samples.of_float(F32(value) / 64.0) })
}

test "answers differ by over an eighth of the first's peak, even where one has no output" {
  format = each(Format.all)
  (size, differs) = each((10, false), (-10, false), (11, true), (-11, true))
  lead = List.filled(2 * 7919, 0)
  pairs: List<(List<Int>, List<Int>)> = [
    ([0, -80], lead + [0, size - 80]),
    ([0, -80], [size] + lead[1..] + [0, -80]),
    ([0, -80], lead + [0, -80, size]),
    ([0, -80, size], lead + [0, -80]),
  ]
  for (first, later) in pairs {
    expect answers_differently(format, sound_of(format, first), sound_of(format, later), 2)
      == differs
  }
}
