// Runs the program's commands with few and short probes, which keeps the tests quick.
import server/scenarios { CommandResult, HostProcess, run_command, start_command }
import /src/fake_filter { from_bytes, with_filters }
import /src/main

const few_probes = 2
const short_window = 600

// Runs a test's commands by the real main, on a machine whose branches are all fake filters.
pub fn with_bands(scene: fn()) { with_filters(main.main, scene) }

pub fn run_measure(arguments: Str, window: Int = short_window) -> CommandResult {
  run_command("measure {probing(window, few_probes)} {arguments}")
}

pub fn run_response(
  arguments: Str,
  rate: Int = 1000,
  window: Int = short_window,
  probes: Int = few_probes,
) -> CommandResult {
  run_command("response --rate {rate} {probing(window, probes)} {arguments}")
}

pub fn start_mix(
  arguments: Str,
  input: [u8],
  window: Int = short_window,
  probes: Int = few_probes,
) -> HostProcess {
  start_command("mix {probing(window, probes)} {arguments}", piped_input: input)
}

// The test types the input as it goes. This one has the default number of probes.
pub fn start_live_mix(arguments: Str) -> HostProcess {
  start_command("mix --window {short_window} {arguments}")
}

fn probing(window: Int, probes: Int) -> Text { "--probes {probes} --window {window}" }

// The complaint is the last line after the report, if there is one.
pub data Mixed { exit_code: Int = 0, sound: List<Int>, complaint: Text = "" }

pub const b_is_cut_off = "The end of b is cut off: it was still sounding after --window."

pub fn run_mix(
  arguments: Str,
  input: [u8],
  window: Int = short_window,
  probes: Int = few_probes,
) -> Mixed {
  process = start_mix(arguments, input, window, probes)

  // A simulation may stall a branch for two hours, and the mix waits for it.
  exit_code = process.wait_for_exit(24h) else panic("the mix hung")
  stderr = process.stderr()
  last_line = stderr.lines().last() else ""
  complaint = if last_line.starts_with("With the wait") { "" } else { last_line }
  Mixed { exit_code, sound: from_bytes(process.stdout_bytes()), complaint }
}
