// Complex numbers, which say what a filter does to the size and the phase of one pitch.
import math { tau }

pub data Phasor { real: F64 = 0.0, imaginary: F64 = 0.0 }

// What moving the sound earlier by some samples does to a pitch. Whole turns are taken off exactly,
// so a long move is as accurate as a short one.
pub fn advance(samples: Int, hz: Int, rate: Int) -> Phasor {
  angle = tau * F64(samples * hz % rate) / F64(rate)
  Phasor { real: angle.cos(), imaginary: angle.sin() }
}

pub fn Phasor.plus(self, other: Phasor) -> Phasor {
  Phasor { real: @real + other.real, imaginary: @imaginary + other.imaginary }
}

pub fn Phasor.minus(self, other: Phasor) -> Phasor {
  Phasor { real: @real - other.real, imaginary: @imaginary - other.imaginary }
}

// The same size, with the opposite phase.
pub fn Phasor.conjugate(self) -> Phasor { Phasor { real: @real, imaginary: -@imaginary } }

pub fn Phasor.times(self, other: Phasor) -> Phasor {
  Phasor {
    real: @real * other.real - @imaginary * other.imaginary,
    imaginary: @real * other.imaginary + @imaginary * other.real,
  }
}

pub fn Phasor.scaled(self, factor: F64) -> Phasor {
  Phasor { real: @real * factor, imaginary: @imaginary * factor }
}

pub fn Phasor.magnitude(self) -> F64 { (@real * @real + @imaginary * @imaginary).sqrt() }
