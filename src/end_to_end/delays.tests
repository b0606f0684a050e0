// Branches whose delay varies or is unknown, and delays that are stated by --delay.
import server/scenarios { CommandResult, run_command }
import /src/fake_filter { to_bytes }
import ./runs { Mixed, run_mix, start_mix, with_bands }

const b_is_silent = "The output of b was silent all through the mix."

test "nothing is mixed if a delay varies" with scenarios {
  with_bands(() => {
    expect run_mix("a=delay=5 b=lose=5000", to_bytes([1, 2])) == Mixed {
      exit_code: 3,
      sound: [],
      complaint: "The branches can't be lined up, unless you state each varying delay with --delay.",
    }
  })
}

test "a delay that only a later probe finds to vary isn't mixed" with scenarios {
  with_bands(() => {
    expect run_mix("a='block=64 lose=50000'", to_bytes([1, 2]), probes: 8) == Mixed {
      exit_code: 3,
      sound: [],
      complaint: "The branches can't be lined up, unless you state each varying delay with --delay.",
    }
  })
}

test "a stated delay is used, and the variation is still reported" with scenarios {
  with_bands(() => {
    arguments = "--delay b=1 a=delay=3 b='delay=1 lose=5000'"
    expect run_mix(arguments, to_bytes([1, 2])) == Mixed { sound: [0, 0, 0, 2, 4] }

    expected = """
      branch   delay  input needed  padding
      a            3       about 1        0
      b       varies       about 1        2

      The delay of b varies between probes: 1, 0, 0, 0, 0 samples.
      The delay of b is taken as 1 sample, as --delay says.
      Overall delay: 3 samples, set by a.
      With the wait for input: at least 3 samples, set by a.

      """
    expect run_command("measure {arguments}") == CommandResult { stdout: expected }
  })
}

test "a stated delay only counts for the branch that it names" with scenarios {
  with_bands(() => {
    mixed = run_mix("--delay a=0 a=gain=1 b=lose=5000", to_bytes([1, 2]))
    expect mixed.exit_code == 3 and mixed.sound == []
    expect run_mix("--delay b=2 a=gain=1 b=gain=10", to_bytes([1, 2]))
      == Mixed { sound: [10, 20, 1, 2] }
  })
}

test "a branch that hides the click is lined up by its stated delay" with scenarios {
  with_bands(() => {
    arguments = "--delay wet=2 dry=gain=1 wet='delay=2 gate=16000'"
    expect run_mix(arguments, to_bytes([1, 2, 3])) == Mixed { sound: [0, 0, 2, 4, 6] }

    expected = """
      branch    delay  input needed  padding
      dry           0       about 1        2
      wet     unknown       about 1        0

      The probes found no delay for wet.
      The delay of wet is taken as 2 samples, as --delay says.
      Overall delay: 2 samples, set by wet.
      With the wait for input: at least 2 samples, set by wet.

      """
    expect run_command("measure {arguments}") == CommandResult { stdout: expected }
  })
}

// The click is swallowed in every probe or in one, or is drowned by a hum.
test "however a click is hidden, its branch is mixed at a stated delay, and only then" (
  delay: u8,
  stated: u8,
) with scenarios {
  hiding = each("gate=16000", "mute=4096", "mute=12015", "hiss=5000")
  branches = "a=gain=1 b='delay={delay} {hiding}'"
  input = to_bytes([1, 2, 3])
  with_bands(() => {
    for others in ["", "--delay a={stated}"] {
      refused = run_mix("{others} {branches}", input)
      expect refused.exit_code == 1 and refused.sound == []
      expect refused.complaint.starts_with("bands: b: ")
    }

    mixed = run_mix("--delay b={stated} {branches}", input)
    var expected = List.filled(1000, 0)
    for at in 0..3 {
      expected[Int(stated) + at] += at + 1
      expected[Int(delay) + at] += at + 1
    }

    hum = if hiding == "hiss=5000" { 5000 } else { 0 }
    for at in Int(delay)..expected.size by 7 { expected[at] += hum }
    expect mixed.exit_code == 0 and mixed.sound.size >= 3 + Int(max(delay, stated))
    expect expected.starts_with(mixed.sound)
  })
}

test "an unknown delay is noted first, and then what the other probes found" with scenarios {
  with_bands(() => {
    expected = """
      branch    delay  input needed  padding
      a       unknown       about 1        0
      b       unknown       about 1        1

      The probes found no delay for a.
      The delay of a varies between probes: 1, 1, 0 samples.
      The probes heard a still sounding after --window.
      The delay of a is taken as 1 sample, as --delay says.
      The probes found no delay for b.
      The delay of b is taken as 0 samples, as --delay says.
      Overall delay: 1 sample, set by a.
      With the wait for input: at least 1 sample, set by a.

      """
    branches = "a='delay=1 mute=12015 lose=25000 thump=9 at=12115' b='delay=5 mute=4096'"
    expect run_command("measure --window 100 --probes 4 --delay a=1 --delay b=0 {branches}")
      == CommandResult { stdout: expected }
  })
}

test "a branch whose delay is unknown fails the mix if it gives only zeros" with scenarios {
  with_bands(() => {
    branches = each("a=gain=1 b=gain=0", "b=gain=0 a=gain=1", "a=gain=1 b=gate=1")
    expect run_mix("--delay b=2 {branches}", to_bytes([1, 2, 3]))
      == Mixed { exit_code: 1, sound: [0, 0, 1, 2, 3], complaint: b_is_silent }
  })
}

test "one sample anywhere in the mix shows that a branch isn't dead" with scenarios {
  with_bands(() => {
    var input = List.filled(70000, 0)
    input[each(0, 40000, 69999)] = -1
    expect run_mix("--delay b=0 b=gate=16000", to_bytes(input)) == Mixed { sound: input }
  })
}

test "silence only counts against a branch that some probe didn't hear" with scenarios {
  with_bands(() => {
    input = to_bytes([0, 0])
    expect run_mix("--delay b=0 b={each("gain=1", "lose=5000")}", input) == Mixed { sound: [0, 0] }
    expect run_mix("--delay b=0 b=mute=4096", input)
      == Mixed { exit_code: 1, sound: [0, 0], complaint: b_is_silent }
  })
}

test "a silent branch and another's slip are both reported, with exit code 1" with scenarios {
  with_bands(() => {
    process = start_mix("--delay b=0 a=lose=20000 b=gain=0", to_bytes(List.filled(20001, 1)))
    expect process.wait_for_exit(1h) == 1
    expect process.stderr().ends_with("it lost 1 sample or more.\n{b_is_silent}\n")
  })
}

test "a stated delay excuses no other failure" with scenarios {
  with_bands(() => {
    (fault, message) = each(
      ("code=3", "it exited with code 3"),
      ("hang=1", "a probe took longer than --timeout"),
      ("prepend=601", "its output got more than --window samples ahead of its input"),
    )
    expect run_mix("--delay b=0 b='gate=16000 {fault}'", to_bytes([1]))
      == Mixed { exit_code: 1, sound: [], complaint: "bands: b: {message}" }
  })
}
