import math { tau }

// Each branch answers the click, of 16,384, with these samples.
fn pitches_of(answers: [List<Sample>], rate: Int = 1000) -> List<Pitch> {
  outputs = answers.map(answer => List.filled(clicks.position(0), i32(0)) + answer)
  analyze(outputs.map(output => output[..]), :s16, 16384, rate)
}

const plain = Setting { delay: 0 }

test "the scale is below half the rate, and at most 20,000 Hz" {
  expect scale(250, 24) == [] and scale(each(251, 258), 24) == [125]
  expect scale(259, 24) == [125, 129]
  expect scale(16000, 24).last() == 7772 and scale(16001, 24).last() == 8000
  all = scale(each(44100, Int.max_value()), 24)
  expect all.size == 176 and all.last() == 19585
}

test "a gain matches the plain formula, even for sound that comes before the click" (
  sound: List<i16>,
  start: u16,
  extra_rate: u16,
) {
  rate = 251 + Int(extra_rate)
  output = List.filled(start, i32(0)) + sound.map(sample => i32(sample))
  for pitch in analyze([output], :s16, 2068, rate) {
    var real = 0.0, imaginary = 0.0
    for i, sample in sound {
      angle = tau * F64(pitch.hz) * F64(Int(start) + i - 4096) / F64(rate)
      real += F64(sample) / 2068.0 * angle.cos()
      imaginary -= F64(sample) / 2068.0 * angle.sin()
    }

    expect (pitch.gains[0].real - real).hypot(pitch.gains[0].imaginary - imaginary) < 1e-6
  }
}

test "a response that's transformed in several pieces has each sample counted once" {
  gap = fourier.piece_size + each(-1, 0, 1)
  echo = List.filled(gap - 1, i32(0)) + [16384]
  for pitch in pitches_of([[16384] + echo + echo]) {
    expected = 1.0 + 2.0 * (tau * F64(pitch.hz * gap) / 1000.0).cos()
    expect (pitch.gains[0].magnitude() - expected.abs()).abs() < 1e-6
  }
}

test "an f32 gain is taken from the samples' values" {
  pitches = analyze([[samples.of_float(-2.5)]], :f32, samples.of_float(0.25), 1000)
  expect pitches.all(pitch => pitch.branch_gains() == [20.0])
}

test "a figure is held within 99.9 either way, and is never -0.0" {
  expect "{decibels(0.9999)}" == "0.0" and "{decibels(0.99)}" == "-0.1"
  expect decibels(each(0.0, 1e-5)) == -99.9 and decibels(each(1e5, F64.infinity())) == 99.9
}

test "a loss is taken before the sum is rounded or held" {
  pitch = pitches_of([[1000], [-1000]])[0]
  expect pitch.sum([plain, plain]) == -99.9 and pitch.loss([plain, plain]) == 99.9
  expect pitch.loss([plain, Setting { delay: 0, is_inverted: true }]) == 0.0
}

test "a pitch counts from -30 dB in phase, before that's rounded" {
  expect worst(pitches_of([[259], [-259]]), [plain, plain]) is none
  expect worst(pitches_of([[260], [-259]]), [plain, plain]) == Worst { loss: 54.3, hz: 125 }
}

test "the lowest pitch wins a tie, going by the losses as they're printed" {
  // The loss rises all the way to 499 Hz, where it's 0.106 dB.
  expect worst(pitches_of([[16384], [0, 100]]), [plain, plain]) == Worst { loss: 0.1, hz: 242 }
}
