import ./needs { Answer }

test "a slip is more than the last blocks could explain" {
  answer = Answer { needed: 3, block: 11, unprompted: 0, is_exact: true }
  branch = Measurement { name: "b", shifts: [0, 0], need: :found(answer), surpluses: [-2, -7] }
  expect branch.slip(each(-27..=18)) is none
  expect branch.slip(-28) == -21 and branch.slip(19) == 21
}
