// Mixes in which an f32 branch gives NaN or infinity.
import server/scenarios { HostProcess, becomes_true }
import ./runs { b_is_cut_off, start_live_mix, start_mix, with_bands }

// A fake filter takes each f32 sample as two of its own, so an even delay is still a plain one.
fn start_float_mix(arguments: Str, input: [u8]) -> scenarios.HostProcess {
  start_mix("--format f32 {arguments}", input)
}

table Float      | bits: u32  | is_finite: Bool {
  zero           | 0          | true
  half           | 0x3f000000 | true
  tiny           | 0x80000001 | true
  huge           | 0x7e000000 | true
  infinity       | 0x7f800000 | false
  minus_infinity | 0xff800000 | false
  nan            | 0x7fc00000 | false
  other_nan      | 0xff800001 | false
}

fn float_bytes(sound: [Float]) -> List<u8> { sound.flat_map(value => value.bits.le_bytes().list()) }

fn not_finite(name: Str) -> Text { "The output of {name} wasn't finite during the mix.\n" }

// No probe gets as far as sample 20,000.
const long_floats = List.filled(20_000, Float.zero) + [Float.half]

// A branch that turns a silent sample into infinity.
fn infinite_at(sample: Int) -> Text { "thump=32640 at={2 * sample + 1}" }

test "a mix with samples that aren't finite is the mix with zeros there, and says so once" (
  input: List<Float>,
  delays: (u8, u8),
  stated: u8?,
  is_trimmed: Bool,
) with scenarios {
  var arguments = "a=delay={2 * Int(delays.0)} b='delay={2 * Int(delays.1)} block=6'"
  if stated is some(delay) { arguments.add(" --delay b={delay}") }
  if is_trimmed { arguments.add(" --trim") }
  cleaned = input.map(value => if value.is_finite { value } else { Float.zero })
  with_bands(() => {
    clean = start_float_mix(arguments, float_bytes(cleaned))
    mixed = start_float_mix(arguments, float_bytes(input))
    expect clean.wait_for_exit(1h) == 0 and not clean.stderr().contains("finite")
    expect mixed.wait_for_exit(1h) == if input == cleaned { 0 } else { 1 }
    expect mixed.stdout_bytes() == clean.stdout_bytes()
    for name in ["a", "b"] {
      expect mixed.stderr().count(not_finite(name)) == if input == cleaned { 0 } else { 1 }
    }
  })
}

// The mix takes 601 samples past the recording, and as many again are only listened to.
test "infinity after the recording is reported, and after the window it still cuts off the end"
    with scenarios {
  with_bands(() => {
    after = each(1, 601, 602, 1202)
    branches = "a=gain=1 b='{infinite_at(20_000 + after)}' c=gain=1 --invert c"
    mixed = start_float_mix("{each("", "--trim")} {branches}", float_bytes(long_floats))
    expect mixed.wait_for_exit(1h) == 1 and mixed.stdout_bytes() == float_bytes(long_floats)
    expect mixed.stderr().count("finite") == 1 and mixed.stderr().contains(not_finite("b"))
    expect mixed.stderr().contains(b_is_cut_off) == (after > 601)
  })
}

test "infinity hides no other fault, and none hides it" with scenarios {
  with_bands(() => {
    (fault, extra_bytes, exit_code, complaint) = each(
      ("lose=39000 count=2", 0, 1, "it lost 1 sample or more."),
      ("stop=39000", 0, 1, "bands: b: its output stopped 501 samples short"),
      ("gain=1", 1, 2, "bands: the input ends in the middle of a sample"),
    )
    input = float_bytes(long_floats) + List.filled(extra_bytes, u8(0))
    mixed = start_float_mix("b='{infinite_at(19_000)} {fault}'", input)
    expect mixed.wait_for_exit(1h) == exit_code
    expect mixed.stderr().contains(not_finite("b")) and mixed.stderr().contains(complaint)
  })
}

test "a live mix says that a branch isn't finite without waiting for the end" with scenarios {
  with_bands(() => {
    process = start_live_mix("--format f32 a=gain=1")
    process.type_bytes(float_bytes([:nan, :half]))
    expect becomes_true(1m, () => process.stdout_bytes() == float_bytes([:zero, :half]))
    expect process.stderr().ends_with(not_finite("a"))
    process.type_bytes(float_bytes([:nan]))
    process.close_input()
    expect process.wait_for_exit(1m) == 1 and process.stderr().count("finite") == 1
  })
}
