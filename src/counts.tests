import ./needs { Answer }

fn blocks_of(block: Int) -> Need {
  :found(Answer { needed: block, block, unprompted: 0, is_exact: true })
}

test "a run is shortened by whole blocks, unless too little would be left" {
  expect shorten(12000, 12015, blocks_of(256)) == 12000
  expect shorten(40000, 12015, blocks_of(1)) == 12015
  expect shorten(40000, 12015, blocks_of(1000)) == 12000
  expect shorten(44096, 12015, blocks_of(8000)) == 12015
  expect shorten(45000, 12015, blocks_of(9000)) == 12015
  expect shorten(45001, 12015, blocks_of(9000)) == 9001
  expect shorten(40000, 12015, :never_at_rest) == 12015
}
