expect Format.s16.encode([1, -2, 32767]) == [1, 0, 0xfe, 0xff, 0xff, 0x7f]
expect Format.f32.encode([of_float(-0.5), 0]) == [0, 0, 0, 0xbf, 0, 0, 0, 0]

test "samples survive being cut into chunks anywhere" (format: Format, values: List<i16>, cut: u8) {
  sound = values.map(value => if format is :s16 { i32(value) } else { of_float(F32(value) / 7.0) })
  var decoder = Decoder(format), decoded = List<Sample>()
  for chunk in format.encode(sound).chunks(Int(cut) % 9 + 1) { decoded += decoder.decode(chunk) }
  expect decoded == sound and not decoder.is_mid_sample()
}

test "half a sample is noticed" {
  var decoder = Decoder(:s16)
  expect decoder.decode([1, 0, 2]) == [1] and decoder.is_mid_sample()
}

test "negative zero is silence" {
  var decoder = Decoder(:f32)
  expect decoder.decode([0, 0, 0, 0x80]) == [0]
}

test "a level ignores the sign, and a float that has blown up has none" {
  expect Format.s16.level(-32768) == 32768
  expect Format.f32.level(of_float(-0.5)) == Format.f32.level(Format.f32.click())
  expect Format.f32.level(0) == 0
  expect Format.f32.level(of_float(each(F32.nan(), F32.infinity(), F32.max_value()))) is none
}

test "only the whole sum of s16 samples is clipped" {
  sum = Format.s16.add(
    [[30000, 30000, -30000, 1], [30000, 30000, -30000, 2], [-30000, 0, 0, 3]],
    [false; 3],
  )
  expect sum == Sum { sound: [30000, 32767, -32768, 6], clipped: 2 }
}

test "f32 sums may go beyond full scale" {
  expect Format.f32.add([[of_float(0.75)], [of_float(0.5)]], [false; 2])
    == Sum { sound: [of_float(1.25)] }
}

test "an inverted s16 sample is exact even at full scale, if the result fits" {
  expect Format.s16.add([[-32768, -32768, 32767, 5], [-1, 0, -1, 7]], [true, false])
    == Sum { sound: [32767, 32767, -32768, 2], clipped: 1 }
}

test "an inverted f32 part is subtracted, and gives no negative zero" {
  expect Format.f32.add([[of_float(0.75), 0], [of_float(0.5), 0]], [true, false])
    == Sum { sound: [of_float(-0.25), 0] }
  expect Format.f32.add([[0]], [true]) == Sum { sound: [0] }
}

test "a click is the nearest sample to its level" {
  expect Format.s16.click() == 16384 and Format.f32.click() == of_float(0.5)
  expect Format.s16.click(-1) == 29205 and Format.s16.click(-24) == 2068
  expect Format.s16.click(-60) == 33 and Format.f32.click(-60) == of_float(0.001)
}

test "only the two ends of s16 count as reaching a limit" {
  expect Format.s16.reaches_limit([0, 32767]) and Format.s16.reaches_limit([-32768, 0])
  expect not Format.s16.reaches_limit([32766, -32767])
  expect not Format.f32.reaches_limit([32767, -32768, of_float(1.0), of_float(32767.0)])
}
