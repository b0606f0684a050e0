// Works out each branch's gain at every whole Hz, and how much of it is lost in their sum.
import ./clicks
import ./fourier
import ./phasors { Phasor }
import ./samples { Format, Sample }

pub const lowest_hz = 125
const highest_hz = 20_000

// A pitch doesn't count if the branches come to less than this many dB, even in phase.
const quietest_counted = -30.0

// A figure as it's printed, which is also how losses are compared.
pub type Decibels = Decimal(1)

// How one branch goes into the mix: the delay that it's lined up by, and its sign.
pub data Setting { delay: Int, is_inverted: Bool = false }

pub fn Setting.moved(self, samples: Int, flips: Bool) -> Setting {
  Setting { delay: @delay + samples, is_inverted: @is_inverted != flips }
}

// `gains` has an item for each branch, as it comes out of its pipe.
pub type Pitch { pub readonly hz: Int, rate: Int, gains: List<Phasor>, in_phase: F64 }

pub fn Pitch.new(hz: Int, rate: Int, take gains: List<Phasor>) -> Pitch {
  Pitch { hz, rate, in_phase: gains.sum(gain => gain.magnitude()), gains }
}

fn top_hz(rate: Int) -> Int { min(highest_hz, (rate - 1) / 2) }

// Some of the pitches, evenly spaced to the ear, with this many in each octave.
pub fn scale(rate: Int, per_octave: Int) -> List<Int> {
  var all = List<Int>()
  loop {
    exact = F64(lowest_hz) * (F64(all.size) / F64(per_octave)).exp2()
    hz = exact.round().to_int() else panic("the pitches stop at {highest_hz} Hz")
    if hz > top_hz(rate) { return all }
    all.push(hz)
  }
}

// Whether these are the whole Hz from 125 that are below half the rate and at most 20,000, in
// order.
pub spec fn has_every_hz(pitches: [Pitch], rate: Int) -> Bool {
  (every k, pitch in pitches { pitch.hz == 125 + k }) and every k: Size {
    (k < pitches.size) == (125 + k <= 20_000 and 2 * (125 + k) < rate)
  }
}

// `outputs` has all that each branch wrote in the first probe, which sent it this click.
pub fn analyze(outputs: [[Sample]], format: Format, click: Sample, rate: Int) -> List<Pitch> {
  claim has_every_hz(result, rate)

  spectra = outputs.map(output => spectrum(output, format, rate))
  per_click = 1.0 / format.value(click)
  List.filled_by(max(top_hz(rate) + 1 - lowest_hz, 0), k => {
    hz = lowest_hz + k
    Pitch(hz, rate, spectra.map(sums => sums[hz].scaled(per_click)))
  })
}

// The Fourier transform at each whole Hz from 0, with time counted from the click.
fn spectrum(output: [Sample], format: Format, rate: Int) -> List<Phasor> {
  var totals = List.filled(top_hz(rate) + 1, Phasor {})
  first = output.find_where(sample => sample != 0) else return totals
  last = output.find_last_where(sample => sample != 0) else panic("there's a first")
  for start in first..=last by fourier.piece_size {
    // A piece is taken backward, which gives its sums as seen from its last sample.
    end = min(start + fourier.piece_size - 1, last)
    terms = List.filled_by(end - start + 1, age => Phasor { real: format.value(output[end - age]) })
    for hz, sum in fourier.transform(terms, totals.size, rate) {
      totals[hz] = totals[hz].plus(sum.times(phasors.advance(clicks.position(0) - end, hz, rate)))
    }
  }

  totals
}

fn exact_decibels(ratio: F64) -> F64 { 20.0 * ratio.log10() }

fn decibels(ratio: F64) -> Decibels {
  Decibels.units((10.0 * exact_decibels(ratio)).round().to_int_clamped(-999, 999))
}

// What a branch adds to the mix. Its padding is the overall delay less its own, and the overall
// delay is left out, since it turns every branch alike.
fn Pitch.part(self, branch: Int, setting: Setting) -> Phasor {
  moved = @gains[branch].times(phasors.advance(setting.delay, @hz, @rate))
  if setting.is_inverted { moved.scaled(-1.0) } else { moved }
}

// The same, as a fraction of what all the branches would come to in phase.
pub fn Pitch.share(self, branch: Int, setting: Setting) -> Phasor {
  @part(branch, setting).scaled(1.0 / @in_phase)
}

fn Pitch.mixed(self, settings: [Setting]) -> F64 {
  require settings.size == @gains.size

  var total = Phasor {}
  for branch, setting in settings { total = total.plus(@part(branch, setting)) }
  total.magnitude()
}

pub fn Pitch.branch_gains(self) -> List<Decibels> { @gains.map(gain => decibels(gain.magnitude())) }

pub fn Pitch.sum(self, settings: [Setting]) -> Decibels { decibels(@mixed(settings)) }

pub fn Pitch.counts(self) -> Bool { exact_decibels(@in_phase) >= quietest_counted }

// How far the sum falls short of the branches added in phase.
pub fn Pitch.loss(self, settings: [Setting]) -> Decibels { decibels(@in_phase / @mixed(settings)) }

pub data Worst { loss: Decibels, hz: Int }

// Of pitches that tie, this gives the first.
pub fn worst(pitches: [Pitch], settings: [Setting]) -> Worst? {
  claim (result is not none) == any pitch in pitches { pitch.counts() }
  claim if result is some(found) {
    every pitch in pitches {
      if pitch.counts() { pitch.loss(settings) <= found.loss }
    }
  }

  claim if result is some(found) {
    any pitch in pitches {
      pitch.counts() and pitch.hz == found.hz and pitch.loss(settings) == found.loss
    }
  }

  var found: Worst? = none
  for pitch in pitches {
    if not pitch.counts() { continue }
    loss = pitch.loss(settings)
    if found is some(earlier) and earlier.loss >= loss { continue }
    found = Worst { loss, hz: pitch.hz }
  }

  found
}
