// A fast Fourier transform that gives whole Hz at any rate.
import ./phasors { Phasor }

// A longer job is done in pieces of this size, so that it takes no more memory.
pub const piece_size = 100_000

// Item k of the result is the sum of every `terms[n]`, turned by `phasors.advance(n, k, rate)`.
//
// This is Bluestein's method. Since n * k is triangle(n + k) - triangle(n) - triangle(k), the sums
// are a convolution, which transforms of a power of two can work out.
pub fn transform(terms: [Phasor], count: Size, rate: Int) -> List<Phasor> {
  require terms.size > 0

  var size = 1
  while size < terms.size + count { size *= 2 }
  turns = List.filled_by(size / 2, k => phasors.advance(k, 1, size))
  chirp = List.filled_by(size, n => phasors.advance(n * (n - 1) / 2, 1, rate))

  var sums = List.filled(size, Phasor {}), kernel = copy chirp
  last = terms.size - 1
  for n, term in terms { sums[last - n] = term.times(chirp[n].conjugate()) }
  scatter(edit sums, turns)
  scatter(edit kernel, turns)
  for k, factor in kernel { sums[k] = sums[k].times(factor) }
  gather(edit sums, turns)

  List.filled_by(count, k => sums[last + k].times(chirp[k].conjugate()).scaled(1.0 / F64(size)))
}

// The transform of a power of two, in place. It leaves the items in bit-reversed order. `turns`
// goes halfway round the circle, in steps of one item.
fn scatter(edit items: [Phasor], turns: [Phasor]) {
  half = items.size / 2
  if half == 0 { return }
  stride = turns.size / half
  for k in 0..half {
    (low, high) = (items[k], items[half + k])
    items[k] = low.plus(high)
    items[half + k] = low.minus(high).times(turns[k * stride])
  }

  scatter(edit items[..half], turns)
  scatter(edit items[half..], turns)
}

// Undoes `scatter`, but leaves each item multiplied by their number.
fn gather(edit items: [Phasor], turns: [Phasor]) {
  half = items.size / 2
  if half == 0 { return }
  gather(edit items[..half], turns)
  gather(edit items[half..], turns)

  stride = turns.size / half
  for k in 0..half {
    (low, high) = (items[k], items[half + k].times(turns[k * stride].conjugate()))
    items[k] = low.plus(high)
    items[half + k] = low.minus(high)
  }
}
