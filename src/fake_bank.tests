// Makes the s16 responses of a Linkwitz-Riley bank to the first probe's click.
import math { tau }
import ./clicks
import ./samples { Sample }

pub type Order = second | fourth | eighth

// The Q of each second-order section.
fn Order.sections(self) -> List<F64> {
  match self {
    :second => [0.5]
    :fourth => [0.70711, 0.70711]
    :eighth => [0.54120, 1.30656, 0.54120, 1.30656]
  }
}

// `cutoff` is a fraction of the rate. The two sides of a crossover come out in phase.
fn Order.pass(self, take sound: List<F64>, cutoff: F64, is_high: Bool) -> List<F64> {
  cosine = (tau * cutoff).cos()
  middle = if is_high { -1.0 - cosine } else { 1.0 - cosine }
  outer = middle.abs() / 2.0
  for q in @sections() {
    alpha = (tau * cutoff).sin() / (2.0 * q)
    var next = 0.0, later = 0.0
    for edit value in sound {
      output = (outer * value + next) / (1.0 + alpha)
      next = middle * value + 2.0 * cosine * output + later
      later = outer * value - (1.0 - alpha) * output
      value = if is_high { -output } else { output }
    }
  }

  sound
}

// Each band goes through both sides of the crossovers above its own, which keeps it in phase.
pub fn Order.band(self, band: Int, cutoffs: [F64], buffer: Int, is_inverted: Bool) -> List<Sample> {
  var sound = List.filled(4000, 0.0)
  sound[0] = if is_inverted { -16384.0 } else { 16384.0 }
  for crossover, cutoff in cutoffs {
    low = @pass(sound, cutoff, false)
    high = @pass(sound, cutoff, true)
    sound = List.filled_by(sound.size, at => {
      (if crossover < band { 0.0 } else { low[at] })
        + if crossover == band { 0.0 } else { high[at] }
    })
  }

  List.filled(clicks.position(0) + buffer, i32(0))
    + sound.map(value => i32(value.round().to_int() else panic("the filters are stable")))
}
