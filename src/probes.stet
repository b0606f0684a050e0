// Measures branches. Each probe starts its branch afresh, as the mix will.
import tasks
import ./branches { Branch, BranchError, Setup }
import ./clicks
import ./needs { Need }
import ./pipes { Pipes }
import ./samples { Sample }

pub data Measurement {
  name: Text,
  shifts: List<Int>,  // how many samples later the click came out, in each probe
  need: Need,
}

// The branches are measured side by side, but no branch runs beside another copy of itself.
pub fn measure_all(all: [Branch], setup: Setup, probe_count: Size) -> List<Measurement> {
  tasks.map(all, branch => measure(branch, setup, probe_count))
}

fn measure(branch: Branch, setup: Setup, probe_count: Size) -> Measurement {
  need = needs.measure(branch, setup)
  shifts = List.filled_by(probe_count, probe => measure_shift(branch, setup, need, probe))
  Measurement { name: branch.name, shifts, need }
}

fn measure_shift(branch: Branch, setup: Setup, need: Need, probe: Int) -> Int {
  sent_at = clicks.position(probe)
  input = clicks.make(setup.format, sent_at, need.silence_to_flush(setup.window))
  output = run_to_end(branch, setup, input)
  found_at = clicks.find(setup.format, output, setup.window / 4) catch reason {
    fail BranchError { name: branch.name, problem: :unclear(reason) }
  }

  found_at - sent_at
}

fn run_to_end(branch: Branch, setup: Setup, input: [Sample]) -> List<Sample> {
  var running = Pipes.start([branch], setup, :kept_for_failure, setup.timeout)
  var output = List<Sample>()
  running.send(input)
  running.close()
  while not running.is_finished() {
    running.wait_for(forever)
    while running.next() is some((_, sound)) { output.append(sound) }
  }

  output
}
