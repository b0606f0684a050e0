import ./plans
import ./probes { Measurement }

fn aligner_for(shifts: [Int], is_trimmed: Bool = false) -> Aligner {
  all = shifts.map(shift => Measurement { name: "b", shifts: [shift], need: :never_at_rest })
  Aligner(plans.make(all) else panic("the delays are steady"), is_trimmed)
}

test "a part is given out as soon as every branch has it, but not past the limit" {
  var aligner = aligner_for([2, 0])
  aligner.add(1, [7, 8, 9])
  expect aligner.take_ready(9) == [[], []]
  expect aligner.is_waiting_for(0) and not aligner.is_waiting_for(1)
  aligner.add(0, [0, 0, 7, 8])
  expect aligner.take_ready(3) == [[0, 0, 7], [0, 0, 7]]
  expect aligner.take_ready(9) == [[8], [8]]
}

test "the end keeps any branch's ringing, and drops only the silence after it" {
  var aligner = aligner_for([1, 0])
  aligner.add(0, [0, 5, 0])
  aligner.add(1, [5, 0, 0, 1, 0, 0, 0])
  expect aligner.finish(2) == [[0, 5, 0, 0, 0], [0, 5, 0, 0, 1]]
}

test "silence at the end of the input is kept" {
  var aligner = aligner_for([0])
  aligner.add(0, [5, 0, 0, 0, 0])
  expect aligner.finish(3) == [[5, 0, 0]]
}

test "a branch that stops a sample short is refused" {
  var aligner = aligner_for([0, 2])
  aligner.add(0, [5, 6])
  aligner.add(1, [0, 0, 5])
  expect aligner.finish(4) fails StoppedShort { branch: 1, missing: 1 }
}

test "delays line up however their output arrives" (
  delays: (u8, u8, u8),
  input: List<i32>,
  turns: List<(u8, u8)>,
) {
  shifts = [delays.0, delays.1, delays.2].map(delay => Int(delay))
  overall = max(shifts[0], max(shifts[1], shifts[2]))
  var unsent = shifts.map(shift => List.filled(shift, i32(0)) + input + [0, 0])
  var aligner = aligner_for(shifts), given = List.filled(3, List<Sample>())
  for (who, size) in turns {
    branch = Int(who) % 3
    count = min(Int(size), unsent[branch].size)
    aligner.add(branch, unsent[branch][..count])
    unsent[branch].remove_range(0, count)
    for index, part in aligner.take_ready(input.size + overall) { given[index] += part }
  }

  for branch, rest in unsent { aligner.add(branch, rest) }
  for index, part in aligner.finish(input.size + overall) { given[index] += part }
  for lane in given { expect lane == List.filled(overall, i32(0)) + input }
}

test "trimming leaves out the overall delay, whatever it holds" {
  var aligner = aligner_for([3, 1], is_trimmed: true)
  aligner.add(0, [1, 2])
  aligner.add(1, [6, 7, 8])
  expect aligner.take_ready(9) == [[], []]
  aligner.add(0, [3, 4, 5])
  expect aligner.take_ready(4) == [[4], [7]]
  expect aligner.finish(5) == [[5], [8]]
}

test "trimming a negative delay gives silence first, but not past the limit" {
  var aligner = aligner_for([-3, -4], is_trimmed: true)
  expect aligner.take_ready(2) == [[0, 0], [0, 0]]
  expect aligner.finish(2) == [[], []]
  aligner.add(0, [4, 5])
  aligner.add(1, [5])
  expect aligner.take_ready(5) == [[0, 4, 5], [0, 0, 5]]
}

test "a branch that stops short is refused, even within what's left out" {
  var aligner = aligner_for([2], is_trimmed: true)
  aligner.add(0, [0])
  expect aligner.finish(2) fails StoppedShort { branch: 0, missing: 1 }
}

test "trimmed delays are in step with the input however their output arrives" (
  delays: (i8, i8),
  input: List<i32>,
  turns: List<(Bool, u8)>,
) {
  shifts = [Int(delays.0), Int(delays.1)]
  lost = shifts.map(shift => (-shift).clamp(0, input.size))
  var unsent = List.filled_by(2, i => List.filled(max(shifts[i], 0), i32(0)) + input[lost[i]..])
  var aligner = aligner_for(shifts, is_trimmed: true), given = List.filled(2, List<Sample>())
  due = input.size + aligner.delay
  for (is_first, size) in turns {
    branch = if is_first { 0 } else { 1 }
    count = min(Int(size), unsent[branch].size)
    aligner.add(branch, unsent[branch][..count])
    unsent[branch].remove_range(0, count)
    for index, part in aligner.take_ready(due) { given[index] += part }
  }

  for branch, rest in unsent { aligner.add(branch, rest) }
  for index, part in aligner.finish(due) { given[index] += part }
  for i, lane in given {
    expect lane == List.filled(lost[i], i32(0)) + input[lost[i]..]
  }
}
