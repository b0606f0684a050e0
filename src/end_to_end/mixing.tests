// Lining the branches up and adding them, from a recording or from live input.
import server/scenarios { becomes_true }
import /src/fake_filter { from_bytes, to_bytes }
import ./drawn { Delay, delay_branches }
import ./runs { Mixed, run_mix, start_live_mix, with_bands }

test "branches that only delay add up to the delayed input, to its last sample" (
  first: Delay,
  others: (Delay?, Delay?),
  input: List<i8>,
) with scenarios {
  delays = [some(first), others.0, others.1].filter_map(delay => delay)
  slowest = delays.map(delay => Int(delay.samples)).max() else panic("there's a first")
  sound = input.map(sample => Int(sample))
  expected = List.filled(slowest, 0) + sound.map(sample => sample * delays.size)
  with_bands(() => {
    expect run_mix(delay_branches(delays), to_bytes(sound)) == Mixed { sound: expected }
  })
}

test "a branch that moves the sound earlier is lined up too" with scenarios {
  with_bands(() => {
    input = to_bytes([0, 0, 0, 1, 2])
    expect run_mix("a=skip=2 b=delay=1", input) == Mixed { sound: [0, 0, 0, 0, 2, 4] }
    expect run_mix("a=skip=2 b=skip=3", input) == Mixed { sound: [0, 2, 4] }
  })
}

test "just the branches that --invert names are subtracted" with scenarios {
  with_bands(() => {
    (options, gain) = each(("--invert a", 9), ("--invert b", -9), ("--invert b --invert a", -11))
    expect run_mix("{options} a=delay=1 b=gain=10", to_bytes([1, 2]))
      == Mixed { sound: [0, gain, 2 * gain] }
  })
}

test "clipping is reported" with scenarios {
  with_bands(() => {
    expect run_mix("a=gain=1 b=gain=1", to_bytes([20000, 5, -20000]))
      == Mixed { sound: [32767, 10, -32768], complaint: "The mix is clipped at 2 samples." }
  })
}

test "clipping is counted over all the chunks of the input" with scenarios {
  with_bands(() => {
    expect run_mix("a=gain=1 b=gain=1", to_bytes(List.filled(70000, 20000))).complaint
      == "The mix is clipped at 70,000 samples."
  })
}

test "a branch that passes its probes and then stops short fails the mix" with scenarios {
  with_bands(() => {
    branches = each("a=delay=5 b=stop=20000", "b=stop=20000 a=delay=5")
    mixed = run_mix(branches, to_bytes(List.filled(20001, 1)))
    expect mixed.exit_code == 1 and mixed.complaint == "bands: b: its output stopped 1 sample short"
  })
}

test "input that ends in the middle of a sample is mixed, and then reported" with scenarios {
  with_bands(() => {
    expect run_mix("a=delay=1", [7, 0, 9]) == Mixed {
      exit_code: 2,
      sound: [0, 7],
      complaint: "bands: the input ends in the middle of a sample",
    }
  })
}

test "whatever happens to a branch, a mix that succeeds is whole" with scenarios {
  with_bands(() => {
    mixed = simulate(() => run_mix("a='delay=2 block=3' b=gain=10", to_bytes([1, 2])))
    whole = [0, 0, 11, 22]
    expect if mixed.exit_code == 0 { mixed.sound == whole } else { whole.starts_with(mixed.sound) }
  })
}

test "live input comes out as soon as every branch has answered" with scenarios {
  with_bands(() => {
    process = start_live_mix("a='delay=1 block=4' b=gain=10")
    process.type_bytes(to_bytes([1, 2, 3, 4, 5]))
    expect becomes_true(1m, () => from_bytes(process.stdout_bytes()) == [0, 11, 22, 33])
    expect process.wait_for_exit(1h) is none
    process.close_input()
    expect process.wait_for_exit(1m) == 0
    expect from_bytes(process.stdout_bytes()) == [0, 11, 22, 33, 44, 55]
  })
}

test "live input is still read while every branch is ahead of the mix" with scenarios {
  with_bands(() => {
    process = start_live_mix("--delay a=0 a=prepend=2")
    expect process.wait_for_exit(1h) is none
    process.type_bytes(to_bytes([1, 2, 3]))
    expect becomes_true(1m, () => from_bytes(process.stdout_bytes()) == [0, 0, 1])
    process.type_bytes(to_bytes([4]))
    process.close_input()
    expect process.wait_for_exit(1m) == 0
    expect from_bytes(process.stdout_bytes()) == [0, 0, 1, 2, 3, 4]
  })
}
