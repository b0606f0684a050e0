// These tests run the real main on a simulated machine. The scripts in test/ use real processes.
import server/scenarios { HostProcess, becomes_true, run_command }
import ./fake_filter { with_filters }
import ./end_to_end/runs { b_is_cut_off, start_live_mix, start_mix }

test "a wrong command line is refused" with scenarios {
  with_filters(main, () => {
    line = each("", "measure", "measure cat", "measure a=cat a=cat", "measure --probes 1 a=cat")
    expect run_command(line).exit_code == 2
  })
}

test "a stated delay that makes no sense is refused" with scenarios {
  with_filters(main, () => {
    delay = each("b=1", "a=x", "a", "a=1 --delay a=1", "a=32769", "a=-9223372036854775808")
    expect run_command("measure --delay {delay} a=gain=1").exit_code == 2
  })
}

test "a stated delay may be a whole window either way, and no more" with scenarios {
  with_filters(main, () => {
    sign = each(1, -1)
    expect run_command("measure --window 100 --delay a={sign * 100} a=gain=1").exit_code == 0
    expect run_command("measure --window 100 --delay a={sign * 101} a=gain=1").exit_code == 2
  })
}

test "samples aren't written to a terminal" with scenarios {
  with_filters(main, () => {
    expect run_command("mix a=gain=1", has_terminal: true).exit_code == 2
  })
}

test "--invert has to name a branch, and only once" with scenarios {
  with_filters(main, () => {
    (options, problem) =
      each(("--invert b", "b, which isn't a branch"), ("--invert a --invert a", "a twice"))
    result =
      run_command("{each("measure", "mix", "response --rate 1000")} {options} a=gain=1", input: "")
    expect result.exit_code == 2 and result.stderr.contains("--invert names {problem}")
  })
}

test "--level is a whole number from -60 to -1" with scenarios {
  with_filters(main, () => {
    (level, exit_code) = each(("-61", 2), ("-60", 0), ("-1", 0), ("0", 2), ("6", 2), ("-6.5", 2))
    expect run_command("measure --window 16 --level {level} a=gain=1").exit_code == exit_code
  })
}

// A fake filter takes each f32 sample as two of its own, so an even delay is still a plain one.
fn start_float_mix(arguments: Str, input: [u8]) -> scenarios.HostProcess {
  start_mix("--format f32 {arguments}", input)
}

table Float      | bits: u32  | is_finite: Bool {
  zero           | 0          | true
  half           | 0x3f000000 | true
  tiny           | 0x80000001 | true
  huge           | 0x7e000000 | true
  infinity       | 0x7f800000 | false
  minus_infinity | 0xff800000 | false
  nan            | 0x7fc00000 | false
  other_nan      | 0xff800001 | false
}

fn float_bytes(sound: [Float]) -> List<u8> { sound.flat_map(value => value.bits.le_bytes().list()) }

fn not_finite(name: Str) -> Text { "The output of {name} wasn't finite during the mix.\n" }

test "a mix with samples that aren't finite is the mix with zeros there, and says so once" (
  input: List<Float>,
  delays: (u8, u8),
  stated: u8?,
  is_trimmed: Bool,
) with scenarios {
  var arguments = "a=delay={2 * Int(delays.0)} b='delay={2 * Int(delays.1)} block=6'"
  if stated is some(delay) { arguments.add(" --delay b={delay}") }
  if is_trimmed { arguments.add(" --trim") }
  cleaned = input.map(value => if value.is_finite { value } else { Float.zero })
  with_filters(main, () => {
    clean = start_float_mix(arguments, float_bytes(cleaned))
    mixed = start_float_mix(arguments, float_bytes(input))
    expect clean.wait_for_exit(1h) == 0 and not clean.stderr().contains("finite")
    expect mixed.wait_for_exit(1h) == if input == cleaned { 0 } else { 1 }
    expect mixed.stdout_bytes() == clean.stdout_bytes()
    for name in ["a", "b"] {
      expect mixed.stderr().count(not_finite(name)) == if input == cleaned { 0 } else { 1 }
    }
  })
}

// No probe gets as far as sample 20,000.
const long_floats = List.filled(20_000, Float.zero) + [Float.half]

// A branch that turns a silent sample into infinity.
fn infinite_at(sample: Int) -> Text { "thump=32640 at={2 * sample + 1}" }

// The mix takes 601 samples past the recording, and as many again are only listened to.
test "infinity after the recording is reported, and after the window it still cuts off the end"
    with scenarios {
  with_filters(main, () => {
    after = each(1, 601, 602, 1202)
    branches = "a=gain=1 b='{infinite_at(20_000 + after)}' c=gain=1 --invert c"
    mixed = start_float_mix("{each("", "--trim")} {branches}", float_bytes(long_floats))
    expect mixed.wait_for_exit(1h) == 1 and mixed.stdout_bytes() == float_bytes(long_floats)
    expect mixed.stderr().count("finite") == 1 and mixed.stderr().contains(not_finite("b"))
    expect mixed.stderr().contains(b_is_cut_off) == (after > 601)
  })
}

test "infinity hides no other fault, and none hides it" with scenarios {
  with_filters(main, () => {
    (fault, extra_bytes, exit_code, complaint) = each(
      ("lose=39000 count=2", 0, 1, "it lost 1 sample or more."),
      ("stop=39000", 0, 1, "bands: b: its output stopped 501 samples short"),
      ("gain=1", 1, 2, "bands: the input ends in the middle of a sample"),
    )
    input = float_bytes(long_floats) + List.filled(extra_bytes, u8(0))
    mixed = start_float_mix("b='{infinite_at(19_000)} {fault}'", input)
    expect mixed.wait_for_exit(1h) == exit_code
    expect mixed.stderr().contains(not_finite("b")) and mixed.stderr().contains(complaint)
  })
}

test "a live mix says that a branch isn't finite without waiting for the end" with scenarios {
  with_filters(main, () => {
    process = start_live_mix("--format f32 a=gain=1")
    process.type_bytes(float_bytes([:nan, :half]))
    expect becomes_true(1m, () => process.stdout_bytes() == float_bytes([:zero, :half]))
    expect process.stderr().ends_with(not_finite("a"))
    process.type_bytes(float_bytes([:nan]))
    process.close_input()
    expect process.wait_for_exit(1m) == 1 and process.stderr().count("finite") == 1
  })
}
