import ./needs { Answer }

fn branch(shifts: [Int?], needed: Int = 1, unprompted: Int = 0) -> Measurement {
  answer = Answer { needed, block: needed, unprompted, is_exact: true }
  Measurement { name: "b", shifts, need: :found(answer) }
}

fn plan_for(all: [Measurement]) -> Plan { make(all) else panic("the delays are steady") }

test "the quicker branches are padded, and the first of the slowest is responsible" {
  plan = plan_for([branch([3, 3]), branch([10, 10]), branch([-2, -2]), branch([10, 10])])
  expect plan.padding == [7, 0, 12, 0] and plan.overall == 10 and plan.slowest == 1
}

test "one probe that's a sample out leaves no plan" {
  expect make([branch([3, 3, 3]), branch([9, 9, 10])]) is none
}

test "one probe that missed its click leaves no plan" {
  expect make([branch([3, 3, 3]), branch([9, none, 9])]) is none
}

test "a long block can make a quick branch responsible for the live delay" {
  all = [branch([100], needed: 16), branch([10], needed: 256)]
  expect plan_for(all).live_delay(all) == LiveDelay { samples: 265, branch: 1 }
}

// Plays the branches a sample at a time, and looks for the longest wait for a sample of the mix.
test "the live delay matches a simulation of steady blocks" (drawn: List<(u8, u8, Bool)>) {
  if drawn.is_empty() { return }
  all = drawn.map(((shift, block, prepends)) => {
    branch([Int(shift)], Int(block) + 1, if prepends { Int(shift) } else { 0 })
  })

  plan = plan_for(all)
  var longest_wait = 0
  for given in 1..=1000 {
    for index, (shift, block, prepends) in drawn {
      size = Int(block) + 1
      written = given / size * size + if prepends { Int(shift) } else { 0 }
      longest_wait = max(longest_wait, given - written - plan.padding[index])
    }
  }

  expect plan.live_delay(all).samples == plan.overall + longest_wait
}
