// Raw mono samples, as they travel through pipes.

// Both formats are little-endian.
pub table Format | width: Width | full_scale: Level {
  s16            | 2            | 32768
  f32            | 4            | 1 << 32
}

type Width = Int where 2 <= it <= 4

// The value of an s16 sample, or the bits of an f32 one. Silence is 0 in both, so samples can be
// padded and trimmed without knowing their format.
pub type Sample = i32

// How far a sample is from silence, in a unit that depends on its format.
pub type Level = Int where 0 <= it <= max_level

// An f32 sample's level counts 2^-32 of full scale, up to about a million times full scale.
const max_level = 1 << 52

fn float_of(sample: Sample) -> F32 { F32.from_bits(u32.wrap(sample)) }

// Negative zero is silence too, and a filter that inverts the sound gives plenty of it.
pub fn of_float(value: F32) -> Sample {
  if value == 0.0 { 0 } else { i32.wrap(value.bits()) }
}

// Only values in the same format can be compared.
pub fn Format.value(self, sample: Sample) -> F64 {
  match self {
    :s16 => F64(sample)
    :f32 => F64(float_of(sample))
  }
}

pub fn Format.is_finite(self, sample: Sample) -> Bool {
  self is :s16 or float_of(sample).is_finite()
}

// In dB of full scale.
pub type ClickLevel = Int where -60 <= it <= -1

// With no level, it's half of full scale, which leaves a filter room for some gain.
pub fn Format.click(self, level: ClickLevel? = none) -> Sample {
  size = level.map(decibels => F64(10).pow(F64(decibels) / 20.0)) else 0.5
  match self {
    :s16 => i32((size * F64(@full_scale)).round().to_int() else panic("it's under full scale"))
    :f32 => of_float(F32(size))
  }
}

// Whether the sound may have been clipped. Floats have room above full scale.
pub fn Format.reaches_limit(self, sound: [Sample]) -> Bool {
  self is :s16 and sound.any(sample => sample == -32768 or sample == 32767)
}

// Returns none for a float that isn't a number, or is far too large to be sound.
pub fn Format.level(self, sample: Sample) -> Level? {
  match self {
    :s16 => Int(sample).abs()
    :f32 => (F64(float_of(sample)).abs() * F64(@full_scale)).ceil().to_int(0, max_level)
  }
}

// A float that has no level counts as the loudest of all.
pub fn Format.loudest(self, sound: [Sample]) -> Level {
  sound.map(sample => @level(sample) else max_level).max() else 0
}

pub fn Format.encode(self, sound: [Sample]) -> List<u8> {
  claim result.size == sound.size * @width
  claim if self is :s16 {
    every k, sample in sound { sample == s16_at(result, k) }
  }

  var bytes = List<u8>()
  bytes.reserve(sound.size * @width)
  match self {
    :s16 => for sample in sound { bytes.put_le16(u16.wrap(i16(sample))) }
    :f32 => for sample in sound { bytes.put_le32(u32.wrap(sample)) }
  }

  bytes
}

// The value of the sample with this index, in a stream of s16 samples.
spec fn s16_at(bytes: [u8], index: Int) -> Int {
  unsigned = Int(bytes.get(2 * index) else 0) + 256 * Int(bytes.get(2 * index + 1) else 0)
  if unsigned < 32768 { unsigned } else { unsigned - 65536 }
}

fn Format.sample_at(self, bytes: [u8], at: Int) -> Sample? {
  match self {
    :s16 => i32(i16.wrap(try bytes.le16(at)))
    :f32 => of_float(F32.from_bits(try bytes.le32(at)))
  }
}

// Turns a pipe's chunks into samples. A chunk may end in the middle of one.
pub type Decoder { format: Format, leftover: List<u8> }

pub fn Decoder.new(format: Format) -> Decoder { Decoder { format, leftover: [] } }

pub fn Decoder.decode(edit self, chunk: [u8]) -> List<Sample> {
  // Every whole sample is given out, and the bytes after the last are kept for the next chunk.
  spec bytes = old @leftover + chunk
  claim @format == old @format and result.size == bytes.size / @format.width
  claim @leftover == bytes[result.size * @format.width..]
  claim if @format is :s16 {
    every k, sample in result { sample == s16_at(bytes, k) }
  }

  @leftover.extend(chunk)
  var sound = List<Sample>(), at = 0
  sound.reserve(@leftover.size / @format.width)
  while @format.sample_at(@leftover, at) is some(sample) {
    sound.push(sample)
    at += @format.width
  }

  @leftover.remove_range(0, at)
  sound
}

pub fn Decoder.is_mid_sample(self) -> Bool { not @leftover.is_empty() }

pub data Sum {
  sound: List<Sample>,
  clipped: Int = 0,  // how many samples went beyond full scale, and were held at it
}

// Adds up one part from each branch, sample by sample, and subtracts those that are inverted.
pub fn Format.add(self, parts: [List<Sample>], is_inverted: [Bool]) -> Sum {
  require parts.size > 0 and parts.all(part => part.size == parts[0].size)
  require is_inverted.size == parts.size
  claim result.sound.size == parts[0].size

  // An s16 sum is exact whenever it fits, and never wraps around.
  claim if self is :s16 {
    every at, sample in result.sound {
      sample == total_at(parts, is_inverted, at).clamp(-32768, 32767)
    }
  }

  match self {
    :s16 => add_integers(parts, is_inverted, parts[0].size)
    :f32 => add_floats(parts, is_inverted, parts[0].size)
  }
}

spec fn total_at(parts: [List<Sample>], is_inverted: [Bool], at: Int) -> Int {
  range_list(0, parts.size).sum(i => Int(parts[i][at]) * if is_inverted[i] { -1 } else { 1 })
}

fn add_integers(parts: [List<Sample>], is_inverted: [Bool], size: Size) -> Sum {
  var sound = List<Sample>(), clipped = 0
  for at in 0..size {
    var total = 0
    for i, part in parts {
      total += if is_inverted[i] { -Int(part[at]) } else { Int(part[at]) }
    }

    held = total.clamp(-32768, 32767)
    if held != total { clipped += 1 }
    sound.push(i32(held))
  }

  Sum { sound, clipped }
}

// Floats have room above full scale, so nothing is clipped. Each sum is rounded to f32 only once.
fn add_floats(parts: [List<Sample>], is_inverted: [Bool], size: Size) -> Sum {
  sound = List.filled_by(size, at => {
    var total = 0.0
    for i, part in parts {
      value = F64(float_of(part[at]))
      total += if is_inverted[i] { -value } else { value }
    }

    of_float(F32(total))
  })

  Sum { sound }
}
