// Measures branches. Each probe starts its branch afresh, as the mix will.
import tasks
import ./branches { Branch, BranchError, Setup, StatedDelay }
import ./clicks
import ./needs { Need }
import ./pipes { Pipes }
import ./samples { Format, Level, Sample }
import ./tails { Tail }

pub data Measurement {
  name: Text,
  shifts: List<Int?>,  // how many samples later the click came out in each probe, if it was found
  need: Need,
  surpluses: List<Int> = [],         // how many more samples came out than went in, in each probe
  silent_surplus: Int = 0,           // the same, in a run of silence
  longest_run: Int = 0,              // the most input that any run was given
  noise: Level = 0,                  // the loudest that it gets when it's given only silence
  outlasts_window: Bool = false,     // whether a probe heard more than that after the window
  reaches_limit: Bool = false,       // whether a probe's output may have been clipped
  response: Response = Response {},  // This is empty unless it was asked for.
  stated_delay: Int? = none,
  is_inverted: Bool = false,  // whether the user wants it subtracted
}

// Whether some probe didn't find its click.
pub fn Measurement.is_delay_unknown(self) -> Bool { @shifts.any(shift => shift is none) }

pub fn Measurement.found_shifts(self) -> List<Int> { @shifts.filter_map(shift => shift) }

// Whether nothing has shown that the branch works, neither its probes nor its part of the mix.
pub fn Measurement.seems_dead(self, tail: Tail) -> Bool { @is_delay_unknown() and tail.is_silent }

// How many samples of its input the branch leaves out, if it moves the sound earlier. The plan
// has `shift` for it, and the probes have to say so too, unless none of them found its click.
pub fn Measurement.advance(self, shift: Int) -> Int {
  claim 0 <= result <= max(-shift, 0)

  -min(max(@found_shifts().min() else shift, shift), 0)
}

// What a branch makes of a click.
pub data Response {
  output: List<Sample> = [],          // all that it wrote in the first probe
  answers_differently: Bool = false,  // whether a later probe's output was unlike that
}

// Keeps the first probe's output, and compares each later one with it.
fn Response.add(edit self, format: Format, probe: Int, take output: List<Sample>) {
  if probe == 0 {
    @output = output
  } else if clicks.answers_differently(format, @output, output, probe) {
    @answers_differently = true
  }
}

// The branches are measured side by side, but no branch runs beside another copy of itself.
pub fn measure_all(
  all: [Branch],
  setup: Setup,
  probe_count: Size,
  delays: [StatedDelay],
  inverted: [Text],
  keeps_response: Bool = false,
) -> List<Measurement> {
  claim if succeeds { result.size == all.size }
  claim before measure(_, _, count, _, keeps) { count == probe_count and keeps == keeps_response }

  tasks.map(all, branch => {
    stated_delay = delays.first_where(stated => stated.name == branch.name)?.samples
    measured = measure(branch, setup, probe_count, stated_delay, keeps_response)
    Measurement { ..measured, is_inverted: inverted.has(branch.name) }
  })
}

fn measure(
  branch: Branch,
  setup: Setup,
  probe_count: Size,
  stated_delay: Int?,
  keeps_response: Bool,
) -> Measurement {
  // Every probe that was asked for is run, and none of their findings is left out.
  claim if succeeds {
    result.shifts.size == probe_count and clicks.find.calls.size == probe_count
  }

  // Each shift is from where that probe's click was put to where it was found.
  claim if succeeds {
    every probe, shift in result.shifts {
      clicks.find.calls[probe].result == shift.map(found => clicks.position(probe) + found)
    }
  }

  claim before clicks.make(_, at, _) { at == clicks.position(clicks.find.calls.size) }
  claim if succeeds {
    result.name == branch.name and result.stated_delay == stated_delay
  }

  // A click that isn't found fails the run, unless the user has stated the delay.
  claim if succeeds and stated_delay is none { not result.is_delay_unknown() }

  // A response is only trusted if every later probe was compared with it, and was like it.
  claim if succeeds and keeps_response and not result.response.answers_differently {
    clicks.answers_differently.calls.size == max(probe_count - 1, 0)
      and every clicks.answers_differently returned differs { not differs }
  }

  need = needs.measure(branch, setup)
  var probed = List<Probe>(), response = Response {}
  for probe in 0..probe_count {
    invariant if keeps_response { clicks.answers_differently.calls.size == max(probe - 1, 0) }
    invariant probed.size == probe and clicks.find.calls.size == probe
    invariant every i, found in probed {
      clicks.find.calls[i].result == found.shift.map(shift => clicks.position(i) + shift)
        and (stated_delay is not none or found.shift is not none)
    }

    (found, output) = send_click(branch, setup, need, clicks.position(probe), stated_delay)
    probed.push(found)
    if keeps_response { response.add(setup.format, probe, output) }
  }

  silence = listen_to_silence(branch, setup, need)
  Measurement {
    name: branch.name,
    shifts: probed.map(found => found.shift),
    need,
    surpluses: probed.map(found => found.surplus),
    silent_surplus: silence.surplus,
    longest_run: max(probed.map(found => found.size).max() else 0, silence.size),
    noise: silence.noise,
    outlasts_window: probed.any(
      found => not tails.is_quiet(setup.format, found.late_level, silence.noise)
    ),
    reaches_limit: probed.any(found => found.reaches_limit),
    response,
    stated_delay,
  }
}

// What one probe found.
data Probe {
  shift: Int?,
  size: Int,  // of its input
  surplus: Int,
  late_level: Level,  // the loudest that it got after the window
  reaches_limit: Bool,
}

// Also returns the branch's output, which is too long to keep for every probe.
fn send_click(
  branch: Branch,
  setup: Setup,
  need: Need,
  sent_at: Size,
  stated_delay: Int?,
) -> (Probe, List<Sample>) {
  input = clicks.make(setup.click, sent_at, need.silence_to_flush(setup.window))
  output = run_to_end(branch, setup, input)
  shift = some(clicks.find(setup.format, output, setup.window / 4) - sent_at) catch reason {
    if stated_delay is none or reason is :blown_up {
      fail BranchError { name: branch.name, problem: :unclear(reason) }
    }

    none
  }

  after_window = output[min(sent_at + 1 + setup.window, output.size)..]
  found = Probe {
    shift,
    size: input.size,
    surplus: output.size - input.size,
    late_level: setup.format.loudest(after_window),
    reaches_limit: setup.format.reaches_limit(output),
  }

  (found, output)
}

// What a run with no click found.
data Silence { size: Int, surplus: Int, noise: Level }

// The run is one sample shorter than some probe would be, so a branch that drops or fills any block
// can't have one surplus in all runs.
fn listen_to_silence(branch: Branch, setup: Setup, need: Need) -> Silence {
  flush_size = need.silence_to_flush(setup.window)
  input = List.filled(clicks.position_after(flush_size) + flush_size, i32(0))
  output = run_to_end(branch, setup, input)

  // A filter may thump as it starts, and that has a window in which to come out and die away.
  noise = noise_in(setup.format, output[output.size / 2..])
  Silence { size: input.size, surplus: output.size - input.size, noise }
}

fn noise_in(format: Format, sound: [Sample]) -> Level {
  // Noise excuses a sound at the end of the mix, so it's only ever a level that was really heard.
  claim result == 0 or any sample in sound { format.level(sample) == result }

  sound.map(sample => format.level(sample) else 0).max() else 0
}

pub fn run_to_end(branch: Branch, setup: Setup, input: [Sample]) -> List<Sample> {
  var running = Pipes.start([branch], setup, :kept_for_failure, setup.timeout)
  var output = List<Sample>()
  running.send(input)
  running.close()
  while not running.is_finished() {
    running.wait_for(forever)
    while running.next() is some((_, sound)) { output.append(sound) }
  }

  output
}
