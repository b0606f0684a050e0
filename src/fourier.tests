fn is_plain_sum(found: Phasor, terms: [Phasor], k: Int, rate: Int) -> Bool {
  var total = Phasor {}
  for n, term in terms { total = total.plus(term.times(phasors.advance(n, k, rate))) }
  found.minus(total).magnitude() < 1e-7
}

test "each sum matches the plain formula" (
  first: (i8, i8),
  others: List<(i8, i8)>,
  count: u8,
  extra_rate: u16,
) {
  terms = ([first] + others).map(((a, b)) => Phasor { real: F64(a), imaginary: F64(b) })
  rate = each(1 + Int(extra_rate), Int.max_value())
  sums = transform(terms, count, rate)
  expect sums.size == Int(count)
  for k, sum in sums { expect is_plain_sum(sum, terms, k, rate) }
}

test "a long transform is as accurate as a short one" {
  terms = List.filled_by(100_000, n => Phasor { real: F64(n * n % 201 - 100) })
  sums = transform(terms, 20_001, 44100)
  for k in 0..=20_000 by 2500 { expect is_plain_sum(sums[k], terms, k, 44100) }
}
