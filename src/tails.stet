// Checks that a branch's sound has ended where the mix does. After the silence that pushes out the
// window, the rig sends as much again. What comes of that is the overrun, which is left out of the
// mix, and so has to be quiet.
import ./samples { Format, Level, Sample }

pub table Ending | is_cut_off: Bool {
  quiet          | false
  stuck          | false  // faint and steady, as when a fixed-point filter can't round down to 0
  flickering     | false  // within one step of s16, as with dither that seldom reaches it
  sounding       | true
  unheard        | true  // The output stopped too soon to tell.
}

// Divides one branch's output between the mix and the overrun.
pub type Tail {
  mixed: Size = 0,
  limit: Int? = none,
  overrun: List<Sample> = [],
  pub readonly is_silent: Bool = true,  // whether all that has gone into the mix is zeros
}

pub fn Tail.new() -> Tail { Tail {} }

// Output after the first `limit` samples is overrun. Until this is called, none is.
pub fn Tail.end_mix_at(edit self, limit: Int) {
  claim @limit == limit and @mixed == old @mixed and @overrun == old @overrun
  claim @is_silent == old @is_silent

  @limit = limit
}

// Returns the part of the branch's next output that belongs in the mix, with zero for each sample
// that isn't finite. The overrun is kept as it came.
pub fn Tail.receive(edit self, format: Format, take sound: List<Sample>) -> List<Sample> {
  // No sample goes unchecked: it's either mixed or kept as overrun, and only past the limit.
  claim result.size <= (old sound).size and @overrun == old @overrun + (old sound)[result.size..]
  claim every k, sample in result {
    sample == if format.is_finite((old sound)[k]) { (old sound)[k] } else { 0 }
  }

  claim every sample in result { format.is_finite(sample) }
  claim @mixed == old @mixed + result.size and @limit == old @limit
  claim result.size == (old sound).size or (@limit is some(limit) and @mixed >= limit)
  claim @is_silent == (old @is_silent and every sample in result { sample == 0 })

  if @limit is some(limit) {
    @overrun.append(sound.split_off((limit - @mixed).clamp(0, sound.size)))
  }

  for edit sample in sound {
    if not format.is_finite(sample) { sample = 0 }
  }

  @mixed += sound.size
  @is_silent = @is_silent and sound.all(sample => sample == 0)
  sound
}

// `noise` is the loudest that the branch gets when it's given only silence.
pub fn Tail.ending(self, format: Format, noise: Level, window: Size) -> Ending {
  // Nothing louder than twice the branch's noise is left out of an s16 mix without a word, and
  // nothing above 1% of full scale is let off with a warning.
  claim if format is :s16 {
    (result is :quiet) == (@overrun.size >= window / 4 and is_within(@overrun, 2 * noise))
  }

  claim if format is :s16 and result is :stuck { is_within(@overrun, 327) }
  claim if result is :flickering { format is :s16 and is_within(@overrun, 1) }

  // One step either way may be dither that's too rare to have been heard, and never fails a mix.
  claim if format is :s16 and @overrun.size >= window / 4 and is_within(@overrun, 1) {
    not result.is_cut_off
  }

  if @overrun.size < window / 4 { return :unheard }
  peak = format.loudest(@overrun)
  if is_quiet(format, peak, noise) { return :quiet }
  is_faint = peak <= format.full_scale / 100
  if is_faint and is_steady(format, @overrun, peak) { return :stuck }
  if format is :s16 and peak <= 1 { :flickering } else { :sounding }
}

// Whether some of the branch's output is no more than it would go on giving for ever, as noise or
// as the level that it's stuck at.
pub fn Tail.is_background(
  self,
  format: Format,
  sound: [Sample],
  noise: Level,
  ending: Ending,
) -> Bool {
  claim if format is :s16 and ending is not :stuck { result == is_within(sound, 2 * noise) }
  claim if format is :s16 and result {
    every level: Size {
      if is_within(@overrun, level) { is_within(sound, max(2 * noise, level)) }
    }
  }

  peak = format.loudest(sound)
  is_quiet(format, peak, noise) or (ending is :stuck and peak <= format.loudest(@overrun))
}

// A stuck filter may hum, so this asks only that each eighth of the sound reaches the peak.
fn is_steady(format: Format, sound: [Sample], peak: Level) -> Bool {
  parts = min(8, sound.size)
  every part in 0..parts {
    format.loudest(sound[sound.size * part / parts..sound.size * (part + 1) / parts]) == peak
  }
}

pub spec fn is_within(sound: [Sample], level: Int) -> Bool {
  every sample in sound { -level <= sample <= level }
}

// Random noise may peak higher in one run than in another, so it gets a margin. A float takes far
// too long to decay to 0, so it's quiet once it would be lost in rounding beside a loud sample.
pub fn is_quiet(format: Format, level: Level, noise: Level) -> Bool {
  level <= 2 * noise or level <= format.full_scale >> 24
}
