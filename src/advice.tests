import math { tau }
import random
import ./clicks
import ./fake_bank { Order }
import ./samples

// Each branch answers a click of 100 with these samples.
fn pitches_of(answers: [List<i8>], rate: Int) -> List<Pitch> {
  lead = List.filled(clicks.position(0), i32(0))
  outputs = answers.map(answer => lead + answer.map(sample => i32(sample)))
  responses.analyze(outputs.map(output => output[..]), :s16, 100, rate)
}

fn at(delay: Int, is_inverted: Bool = false) -> Setting { Setting { delay, is_inverted } }

test "a branch may move by 10 ms either way, and no more" {
  current = [at(0), at(each(10, -10))]
  expect find(pitches_of([[100], [100]], 1000), current, 1000, 100)
    == Advice { settings: [at(0), at(0)], loss: 0.0 }
  expect find(pitches_of([[100], [100]], 999), current, 999, 100)?.loss != 0.0
}

test "no delay is advised that's longer than the window" {
  pitches = pitches_of([[100], List.filled(17, i8(0)) + [100]], 1000)
  expect find(pitches, [at(0), at(15)], 1000, 17) == Advice { settings: [at(0), at(17)], loss: 0.0 }
  expect find(pitches, [at(0), at(15)], 1000, 16) is some(found) and found.settings[1].delay <= 16
}

test "the first branch keeps its sign, even if it's the odd one out" {
  expect find(pitches_of([[100], [100]], 1000), [at(3, true), at(3)], 1000, 100)
    == Advice { settings: [at(3, true), at(3, true)], loss: 0.0 }
}

test "advice has to gain 1.0 dB as printed" {
  // These lose 0.956 dB and 0.948 dB.
  expect find(pitches_of([[91], [-5]], 1000), [at(0), at(0)], 1000, 100)?.loss == 0.0
  expect find(pitches_of([[110], [-6]], 1000), [at(0), at(0)], 1000, 100) is none
}

test "there's no advice for one branch, or if no pitch counts" {
  expect find(pitches_of([[100, 50]], 1000), [at(0)], 1000, 100) is none
  expect find(pitches_of([[1], [-1]], 1000), [at(0), at(0)], 1000, 100) is none
}

type Delay = Int where -16 <= it <= 16
type Rate = Int where 251 <= it <= 2500

data Filter { taps: [i8; 5], delay: Delay, is_inverted: Bool }

test "with two branches, the advice is the best of all, and of equals the smallest move" (
  first: Filter,
  second: Filter,
  rate: Rate,
) {
  pitches = pitches_of([first.taps.list(), second.taps.list()], rate)
  current = [first, second].map(filter => at(filter.delay, filter.is_inverted))
  now = responses.worst(pitches, current) else return
  var all = List<Advice>()
  for delay in -16..=16 {
    if (delay - second.delay).abs() * 1000 > 10 * rate { continue }
    for is_inverted in [false, true] {
      settings: List<Setting> = [current[0], at(delay, is_inverted)]
      worst = responses.worst(pitches, settings) else panic("the same pitches count")
      if worst.loss <= now.loss - 1.0 { all.push(Advice { settings, loss: worst.loss }) }
    }
  }

  best = all.sorted_by(option => {
    chosen = option.settings[1]
    (
      option.loss.units,
      (chosen.delay - second.delay).abs(),
      chosen.is_inverted != second.is_inverted,
    )
  })

  expect find(pitches, current, rate, 16) == best.first()
}

// A branch's part of the mix at one pitch, by the plain formula.
fn part_by_hand(answer: [i8], setting: Setting, hz: Int, rate: Int) -> (F64, F64) {
  var real = 0.0, imaginary = 0.0
  for n, sample in answer {
    value = F64(sample) / if setting.is_inverted { -100.0 } else { 100.0 }
    angle = tau * F64(hz * (n - setting.delay)) / F64(rate)
    real += value * angle.cos()
    imaginary += value * angle.sin()
  }

  (real, imaginary)
}

// Returns none if no pitch counts.
fn worst_loss_by_hand(answers: [List<i8>], settings: [Setting], rate: Int) -> F64? {
  var losses = List<F64>()
  for hz in 125..=min(20_000, (rate - 1) / 2) {
    parts = List.filled_by(answers.size, i => part_by_hand(answers[i], settings[i], hz, rate))
    in_phase = parts.sum(part => part.0.hypot(part.1))
    mixed = parts.sum(part => part.0).hypot(parts.sum(part => part.1))
    if 20.0 * in_phase.log10() >= -30.0 {
      losses.push(min(20.0 * (in_phase / mixed).log10(), 99.9))
    }
  }

  losses.max_by(loss => loss)
}

test "with the advice, the worst loss at any whole Hz is what was promised" (
  first: Filter,
  second: Filter,
  others: (Filter?, Filter?),
  rate: Rate,
) {
  filters = [some(first), some(second), others.0, others.1].filter_map(filter => filter)
  answers = filters.map(filter => filter.taps.list())
  current = filters.map(filter => at(filter.delay, filter.is_inverted))
  advised = find(pitches_of(answers, rate), current, rate, 16) else return
  expect worst_loss_by_hand(answers, advised.settings, rate) is some(loss)
    and (loss - F64(advised.loss.units) / 10.0).abs() < 0.0501
}

// The worst loss of a bank once any advice is followed. Its buffers and signs are random.
fn cured_loss(order: Order, crossovers: [F64], bands: [Int], rate: Int, seed: u64) -> Decibels {
  var rng = random.new(seed)
  cutoffs = crossovers.map(hz => hz / F64(rate))
  outputs = bands.map(band => order.band(band, cutoffs, rng.below(500), rng.below(2) == 0))
  current = outputs.map(output => at(clicks.find(:s16, output, 100) - clicks.position(0)))
  pitches = responses.analyze(outputs.map(output => output[..]), :s16, 16384, rate)
  settings = find(pitches, current, rate, 32768)?.settings else current
  (responses.worst(pitches, settings) else panic("a bank passes every pitch")).loss
}

type BandCount = Int where 2 <= it <= 8

// The steeper the slopes, the higher the crossovers have to start for the peaks to be within 10 ms.
test "a Linkwitz-Riley bank is cured, in whatever order its bands are given" (
  order: Order,
  count: BandCount,
  seed: u64,
) {
  set_time_limit(120s)

  var rng = random.new(seed)
  rate = [8000, 16000, 44100][rng.below(3)]
  lowest = [100.0, 200.0, 400.0][Int(order)]
  range = 0.45 * F64(rate) / lowest
  crossovers =
    List.filled_by(count - 1, i => lowest * range.pow((F64(i) + rng.float()) / F64(count - 1)))
  var bands = List.filled_by(count, band => band)
  rng.shuffle(edit bands)
  expect cured_loss(order, crossovers, bands, rate, seed) <= 0.5
}

test "a steep octave bank is cured, though its peaks are over 10 ms apart" {
  (lowest, rate) = each((125.0, 48000), (100.0, 16000))
  crossovers = List.filled_by(7, i => lowest * F64(1 << i))
  bands = List.filled_by(8, band => band)
  expect cured_loss(:eighth, crossovers, each(bands, bands.reversed()), rate, 1) <= 0.5
}

// A windowed sinc of 4,001 taps, whose cutoff is a fraction of the rate.
fn steep_low_pass(cutoff: F64, tap: Int) -> F64 {
  if tap == 2000 { return 2.0 * cutoff }
  angle = tau * F64(tap - 2000)
  (cutoff * angle).sin() / angle * (1.0 + (angle / 4000.0).cos())
}

test "a bank is cured though its crossovers are too narrow for the scale to show" {
  edges = [0.0, 5000.0, 6080.0, 7030.0, 8000.0].map(hz => hz / 16000.0)
  outputs = List.filled_by(4, band => List.filled_by(4001, tap => {
    samples.of_float(F32(steep_low_pass(edges[band + 1], tap) - steep_low_pass(edges[band], tap)))
  }))

  pitches = responses.analyze(outputs.map(output => output[..]), :f32, samples.of_float(1.0), 16000)

  // The filters' ripple costs this much even when they're in step.
  expect responses.worst(pitches, List.filled(4, at(0)))?.loss == 0.1
  expect find(pitches, [at(0), at(0, true), at(0), at(0, true)], 16000, 32768)?.loss == 0.1
}

// Whatever the delays, these cancel at some pitch or other.
test "the search for eight bands at 48,000 ends in seconds, even if there's no cure" {
  set_time_limit(60s)

  var rng = random.new(1)
  answers = List.filled_by(8, _ => List.filled_by(1000, _ => i8(rng.below(41) - 20)))
  advised = find(pitches_of(answers, 48000), List.filled(8, at(0)), 48000, 32768)
  expect if advised is some(found) { found.loss > 20.0 }
}
