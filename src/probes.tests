import ./needs { Answer }

test "a slip is more than the last blocks could explain" {
  answer = Answer { needed: 3, block: 11, unprompted: 0, is_exact: true }
  count = Count { surpluses: [-2, -7] }
  branch = Measurement { name: "b", shifts: [0, 0], need: :found(answer), count }
  expect branch.slip(each(-27..=18)) is none
  expect branch.slip(-28) == -21 and branch.slip(19) == 21
}

test "a branch that keeps count is allowed one sample, for rounding" {
  need = each(Need.over_window(16, true), :never_at_rest)
  branch = Measurement { name: "b", shifts: [0, 0], need, count: Count([4, 4], 4) }
  expect branch.slip(each(3..=5)) is none
  expect branch.slip(2) == -2 and branch.slip(6) == 2
}

test "blocks that the answers didn't show are allowed for, as far as the probes leave room" {
  answer = Answer { needed: 1, block: 1, unprompted: 0, is_exact: true }
  count = Count { surpluses: [2, 7], play: 20 }
  branch = Measurement { name: "b", shifts: [0, 0], need: :found(answer), count }
  expect branch.slip(each(-13..=22)) is none
  expect branch.slip(-14) == -16 and branch.slip(23) == 16
  expect Measurement { ..branch, count: Count { ..count, play: none } }.slip(1000) is none
}
