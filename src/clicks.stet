// Makes test clicks, and works out from what comes back how far a branch shifts the sound.
import ./samples { Format, Level, Sample }

// The silence before the first probe's click lets a filter settle, and leaves room for one that
// moves the sound earlier.
const first_position = 4096

// Each later probe's click is this much further in. It's prime, so the clicks fall on different
// places in a block, and it's large enough to show up a delay that drifts.
const position_step = 7919

// Where the click is in a probe, counting both from 0.
pub fn position(probe: Int) -> Int { first_position + probe * position_step }

// The first of those positions that's at least `distance` after the first probe's.
pub fn position_after(distance: Int) -> Int { position(distance.ceil_div(position_step)) }

pub fn make(click: Sample, at: Size, silence_after: Size) -> List<Sample> {
  require click != 0
  claim result.size == at + 1 + silence_after and is_only_sound(result, at)

  var sound = List.filled(at + 1 + silence_after, i32(0))
  sound[at] = click
  sound
}

pub table Unclear | message: Str {
  silent          | "the click didn't come out, or comes later than --window allows"
  unsettled       | "its output hadn't died away by the end of --window"
  blown_up        | "its output isn't a number, or is far beyond full scale"
}

// Returns where the click is in a branch's output. The last `quiet_size` samples have to be quiet,
// or the peak might be noise, or the first ripple of a response that was still building up.
pub fn find(format: Format, output: [Sample], quiet_size: Size) -> Int {
  claim if format is :s16 {
    every at in 0..output.size - quiet_size {
      if is_only_sound(output, at) { succeeds and result == at }
    }
  }

  levels = output.map(sample => format.level(sample) else fail Unclear.blown_up)
  find_peak(levels, quiet_size)
}

pub spec fn is_only_sound(sound: [Sample], at: Int) -> Bool {
  every i, sample in sound { (sample != 0) == (i == at) }
}

// A linear-phase filter may have a flat top, or a peak on each side of its center, and rounding
// decides which of those samples is the highest. So this takes the middle of all that come close.
fn find_peak(levels: [Level], quiet_size: Size) -> Int {
  // A click that's only delayed, and perhaps scaled, is found at its exact sample.
  claim every at in 0..levels.size - quiet_size {
    if is_lone_click(levels, at) { succeeds and result == at }
  }

  peak = levels.max() else 0
  if peak == 0 { fail Unclear.silent }
  if levels.last_items(quiet_size).any(level => level > peak / 4) { fail Unclear.unsettled }

  top = peak - peak / 1000
  first = levels.find_where(level => level >= top) else panic("the peak is in the top")
  last = levels.find_last_where(level => level >= top) else panic("the peak is in the top")
  (first + last) / 2
}

spec fn is_lone_click(levels: [Level], at: Int) -> Bool {
  every i, level in levels { (level > 0) == (i == at) }
}

// Returns the shift that every probe measured. There's none if a probe didn't find its click, or if
// they disagree by as much as one sample.
pub fn steady_shift(shifts: [Int?]) -> Int? {
  claim if result is some(steady) {
    every shift in shifts { shift == steady }
  }

  claim (result is not none) == is_steady(shifts)

  first = try shifts.first()
  if shifts.all(shift => shift == first) { first } else { none }
}

pub spec fn is_steady(shifts: [Int?]) -> Bool {
  shifts.size > 0 and every shift in shifts { shift is not none and shift == shifts[0] }
}

// Whether a later probe's output differs from the first's anywhere by over an eighth of the first's
// peak, once they're lined up by their clicks. Where either has no output, it counts as silent.
pub fn answers_differently(format: Format, first: [Sample], later: [Sample], probe: Int) -> Bool {
  peak = first.map(sample => format.value(sample).abs()).max_by(size => size) else 0.0
  lead = position(probe) - position(0)
  any at in 0..max(lead + first.size, later.size) {
    difference = format.value(later.get(at) else 0) - format.value(first.get(at - lead) else 0)
    8.0 * difference.abs() > peak
  }
}
