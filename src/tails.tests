fn ending_of(overrun: [Sample], format: Format = :s16, noise: Level = 0) -> Ending {
  Tail { overrun }.ending(format, noise, window: 16)
}

fn ending_of_floats(overrun: [F32]) -> Ending {
  ending_of(overrun.map(value => samples.of_float(value)), :f32)
}

test "output is divided at the limit, wherever its chunks end" {
  var tail = Tail()
  expect tail.receive(:s16, [1, 2]) == [1, 2]
  tail.end_mix_at(4)
  expect tail.receive(:s16, [3]) == [3]
  expect tail.receive(:s16, [4, 5]) == [4]
  expect tail.receive(:s16, [6]) == []
  expect tail.overrun == [5, 6]
}

test "the faintest sample in the overrun is heard, wherever it is" {
  var overrun = List.filled(5, i32(0))
  expect ending_of(overrun) == :quiet
  at = each(0..5)
  overrun[at] = each(1, -1)
  expect ending_of(overrun) == :flickering
  overrun[at] *= 2
  expect ending_of(overrun) == :sounding
}

test "one step only flickers if it isn't quiet, stuck or too short to tell" {
  expect ending_of([0, 1, 0, 0], noise: 1) == :quiet
  expect ending_of([1, -1, 1, 1]) == :stuck and ending_of([0, 1, 0]) == :unheard
}

test "a branch's own noise is quiet, up to twice its level" {
  expect ending_of([3, -6, 0, 2], noise: 3) == :quiet
  expect ending_of([3, -7, 0, 2], noise: 3) == :sounding
}

test "a level that stays the same is only let off if it's faint" {
  expect ending_of([327, -327, 327, -327]) == :stuck
  expect ending_of([328, 328, 328, 328]) == :sounding
  expect ending_of([5, 5, 4, 4]) == :sounding and ending_of([4, 4, 5, 5]) == :sounding
}

test "a faint hum is stuck only if it never stops for a quarter of the overrun" (extra: u8) {
  size = 32 + Int(extra)
  hum = List.filled_by(size, at => i32([0, 9, 0, -9][at % 4]))
  expect ending_of(hum) == :stuck

  gap = size.ceil_div(4)
  for start in 0..=size - gap {
    expect ending_of(hum[..start] + List.filled(gap, i32(0)) + hum[start + gap..]) == :sounding
  }
}

test "floats are quiet below 2^-24, but not once they've blown up" {
  expect ending_of_floats([5.9e-8, -1e-20, 1e-40, 0.0]) == :quiet
  expect ending_of_floats([6.0e-8, 0.0, 0.0, 0.0]) == :sounding
  expect ending_of_floats([each(F32.nan(), F32.infinity()); 4]) == :sounding
}

test "less than a quarter window of overrun shows nothing" {
  expect ending_of([]) == :unheard and ending_of([0, 0, 0]) == :unheard
  expect ending_of([0, 0, 0, 0]) == :quiet
}
