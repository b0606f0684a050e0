// Lining the mix up with the recording, by --trim.
import server/scenarios { becomes_true, run_command }
import /src/fake_filter { from_bytes, to_bytes }
import ./drawn { Delay, Linear, delay_branches, linear_branches, linear_options, linear_window }
import ./runs { Mixed, b_is_cut_off, run_measure, run_mix, start_live_mix, start_mix, with_bands }

fn overhang(extra: Str, name: Str = "b") -> Text {
  "The mix is {extra} longer than the recording: {name} was still sounding."
}

// What --trim should make of a mix whose branches have no noise, going by its report.
fn trim_by_hand(mix: [Int], report: Str, recording_size: Int) -> List<Int> {
  line = report.cut_text("Overall delay: ").1 else panic("there's a report")
  delay = line.cut(' ').0.to_int() else panic("the delay is a number")
  var moved = if delay >= 0 { copy mix[delay..] } else { List.filled(-delay, 0) + mix }
  while moved.size > recording_size and moved.last() == 0 { _ = moved.pop() }
  moved
}

test "with --trim, branches that only delay give each sample where the recording has it" (
  first: Delay,
  others: (Delay?, Delay?),
  input: List<i8>,
) with scenarios {
  delays = [some(first), others.0, others.1].filter_map(delay => delay)
  sound = input.map(sample => Int(sample))
  with_bands(() => {
    expect run_mix("--trim {delay_branches(delays)}", to_bytes(sound))
      == Mixed { sound: sound.map(sample => sample * delays.size) }
  })
}

test "a trimmed mix is the plain one, moved by the overall delay, and loses none of its end" (
  first: Linear,
  second: Linear?,
  input: List<i8>,
) with scenarios {
  set_time_limit(120s)

  all = [some(first), second].filter_map(branch => branch)
  arguments = linear_options(all) + linear_branches(all)
  recording = to_bytes(input.map(sample => Int(sample)))
  with_bands(() => {
    report = run_measure(arguments, linear_window).stdout
    plain = run_mix(arguments, recording, linear_window)
    trimmed = run_mix("--trim {arguments}", recording, linear_window)
    expected = trim_by_hand(plain.sound, report, input.size)
    expect trimmed.exit_code == 0 and trimmed.sound.starts_with(expected)
    if expected.size == input.size {
      expect trimmed == Mixed { sound: expected }
    } else {
      // Where the last of the ringing cancels, a mix ends in silence.
      expect trimmed.sound[expected.size..].all(sample => sample == 0)
      expect trimmed.complaint.starts_with("The mix is {trimmed.sound.size - input.size} sample")
    }
  })
}

test "--trim makes up for a negative delay with silence, up to the recording's length"
    with scenarios {
  with_bands(() => {
    size = each(0..=5)
    expect run_mix("--trim a=skip=2 b=skip=3", to_bytes([1, 2, 3, 4, 5][..size]))
      == Mixed { sound: [0, 0, 3, 8, 10][..size] }
  })
}

test "--trim follows --delay, and doesn't count the wait for input" with scenarios {
  with_bands(() => {
    expect run_mix("--trim --delay a=3 a='delay=2 block=64'", to_bytes([1, 2, 3]))
      == Mixed { sound: [2, 3, 0] }
  })
}

test "samples that --trim leaves out don't count as clipped" with scenarios {
  with_bands(() => {
    arguments = "--trim --delay a=2 --delay b=2 a=gain=1 b=gain=1"
    expect run_mix(arguments, to_bytes([20000, 20000, 5])) == Mixed { sound: [10, 0, 0] }
    expect run_mix(arguments, to_bytes([20000, 20000, 20000]))
      == Mixed { sound: [32767, 0, 0], complaint: "The mix is clipped at 1 sample." }
  })
}

test "--trim keeps any branch's ringing past the recording, and says so" with scenarios {
  with_bands(() => {
    branches = each("a=gain=1 b='delay=2 echo=3'", "a=delay=2 b=echo=3")
    expect run_mix("--trim {branches}", to_bytes([10, 20]))
      == Mixed { sound: [20, 40, 0, 5, 10], complaint: overhang("3 samples") }
    expect run_mix("--trim {branches}", to_bytes([10, 20, 0, 0]))
      == Mixed { sound: [20, 40, 0, 5, 10], complaint: overhang("1 sample") }
    expect run_mix("--trim {branches}", to_bytes([10, 20, 0, 0, 0]))
      == Mixed { sound: [20, 40, 0, 5, 10] }
  })
}

test "--trim keeps an end that a short --delay makes late, and keeps it in step" with scenarios {
  with_bands(() => {
    expect run_mix("--trim --delay b=1 b=delay=2", to_bytes([1, 2]))
      == Mixed { sound: [0, 1, 2], complaint: overhang("1 sample") }
    expect run_mix("--trim --delay b=-3 b=gain=1", to_bytes([1, 2]))
      == Mixed { sound: [0, 0, 0, 1, 2], complaint: overhang("3 samples") }
  })
}

test "ringing past the window fails a trimmed mix too" with scenarios {
  with_bands(() => {
    expect run_mix("--trim a=delay=5 b=ring=60", to_bytes([1000]), window: 100)
      == Mixed { exit_code: 1, sound: [2000] + List.filled(59, 0) + [200], complaint: b_is_cut_off }
  })
}

test "noise doesn't make a trimmed mix longer, or hide a louder end" with scenarios {
  with_bands(() => {
    expect run_mix("--trim b=hiss=3", to_bytes([1000]), window: 16) == Mixed { sound: [1003] }
    expect run_mix("--trim b='hiss=3 echo=1'", to_bytes([12]), window: 16) == Mixed { sound: [15] }

    hiss = [0, 0, 0, 0, 0, 3, 0, 0, 0, 0, 0, 0, 3]
    expect run_mix("--trim b='hiss=3 echo=1'", to_bytes([14]), window: 16)
      == Mixed { sound: [17, 7] + hiss, complaint: overhang("14 samples") }

    // One branch's noise hides nothing of another's.
    expect run_mix("--trim a=hiss=3 b=echo=1", to_bytes([2]), window: 16)
      == Mixed { sound: [7, 1] + hiss, complaint: overhang("14 samples") }
  })
}

test "a stuck level doesn't make a trimmed mix longer, or hide a louder end" with scenarios {
  with_bands(() => {
    complaint = "The mix ends while b is stuck at a faint, steady level."
    expect run_mix("--trim b=stick=4", to_bytes([1000]), window: 16)
      == Mixed { sound: [1004], complaint }
    expect run_mix("--trim b='stick=4 echo=1'", to_bytes([2]), window: 16)
      == Mixed { sound: [6, 5] + List.filled(16, 4), complaint }
  })
}

test "ringing that cancels doesn't make a trimmed mix longer" with scenarios {
  with_bands(() => {
    expect run_mix("--trim --invert b a='delay=1 echo=2' b=echo=2 c=gain=1", to_bytes([10, 20]))
      == Mixed { sound: [10, 20] }
  })
}

test "an empty recording gives an empty trimmed mix, whatever the branch gives" with scenarios {
  with_bands(() => {
    branch = each("delay=5", "skip=5", "hiss=3", "thump=500", "delay=2 thump=500 at=3")
    expect run_mix("--trim b='{branch}'", []) == Mixed { sound: [] }
  })
}

test "a trimmed mix is written before half a sample is reported" with scenarios {
  with_bands(() => {
    expect run_mix("--trim a='delay=1 echo=1'", [8, 0, 9]) == Mixed {
      exit_code: 2,
      sound: [8, 4],
      complaint: "bands: the input ends in the middle of a sample",
    }
  })
}

test "--trim holds live input back no longer" with scenarios {
  with_bands(() => {
    process = start_live_mix("--trim a='delay=1 block=4' b=gain=10")
    process.type_bytes(to_bytes([1, 2, 3, 4, 5]))
    expect becomes_true(1m, () => from_bytes(process.stdout_bytes()) == [11, 22, 33])
    process.close_input()
    expect process.wait_for_exit(1m) == 0
    expect from_bytes(process.stdout_bytes()) == [11, 22, 33, 44, 55]
  })
}

test "the silence for a negative delay keeps pace with live input" with scenarios {
  with_bands(() => {
    process = start_live_mix("--trim a=skip=3")
    expect process.wait_for_exit(1h) is none and process.stdout_bytes().is_empty()
    process.type_bytes(to_bytes([1, 2]))
    expect becomes_true(1m, () => from_bytes(process.stdout_bytes()) == [0, 0])
    process.type_bytes(to_bytes([3, 4]))
    expect becomes_true(1m, () => from_bytes(process.stdout_bytes()) == [0, 0, 0, 4])
    process.close_input()
    expect process.wait_for_exit(1m) == 0
    expect from_bytes(process.stdout_bytes()) == [0, 0, 0, 4]
  })
}

test "--trim changes no report, and hides no failure" with scenarios {
  with_bands(() => {
    (branch, exit_code) = each(
      ("b=gain=1", 0),
      ("b=stop=20000", 1),
      ("b=gain=0 --delay b=0", 1),
      ("b=lose=5000", 3),
      ("b=lose=20000", 3),
    )
    input = to_bytes(List.filled(20001, 1))
    plain = start_mix("a=delay=5 {branch}", input)
    trimmed = start_mix("--trim a=delay=5 {branch}", input)
    expect plain.wait_for_exit(1h) == exit_code and trimmed.wait_for_exit(1h) == exit_code
    expect trimmed.stderr() == plain.stderr()
  })
}

test "--trim changes nothing for measure and response, and takes no value" with scenarios {
  with_bands(() => {
    command = "{each("measure", "response")} --rate 1000 --window 16 a=delay=2 b=gain=-1"
    trimmed = run_command("{command} --trim")
    expect trimmed.exit_code == 0 and trimmed == run_command(command)
    expect run_command("{command} --trim=2").exit_code == 2
  })
}
