// bands measure NAME=COMMAND...
import cli
import io
import system
import ./branches { Branch, BranchError, Setup }
import ./pipes
import ./plans
import ./probes
import ./report
import ./samples { Format }

// Exit codes. A wrong command line gives 2.
const branch_failed: u8 = 1
const delay_varies: u8 = 3

// Measures the delays of parallel sound filters. Each branch is given as NAME=COMMAND, and is a
// shell command that reads and writes raw mono samples.
type Action =
  | measure(branches: Branches, Options)  // report each branch's delay

Action is cli.Cli

data Options {
  format: Format = :s16,   // little-endian 16-bit integers or 32-bit floats
  rate: Rate?,             // samples per second, to show delays in milliseconds too
  probes: ProbeCount = 5,  // how many clicks to send through each branch
  window: Window = 32768,  // how many samples of silence follow each click
  timeout: Timeout = 30s,  // how long each probe may take
  // how long a quiet branch gets to answer, if Linux can't tell that it waits for input
  settle: Timeout = 100ms,
}

Options is cli.Cli { format as "--format" }

type Branches = List<Branch>
  where it.size > 0 and Set.of(it.map(branch => branch.name)).size == it.size,
    "give one or more, each with a name of its own"

// One probe couldn't show that a delay varies. The upper limits keep a probe within memory.
type ProbeCount = Int where 2 <= it <= 1000
type Window = Int where 16 <= it <= 16_777_216
type Rate = Int where it >= 1
type Timeout = Duration where it > 0s, "must be more than 0s"

fn Options.setup(self) -> Setup {
  Setup { format: @format, window: @window, timeout: @timeout, settle: @settle }
}

fn measure(all: [Branch], options: Options) -> u8 {
  measured = probes.measure_all(all, options.setup(), options.probes)
  plan = plans.make(measured)
  Console.print(report.text(measured, plan, options.rate))
  if plan is none { delay_varies } else { 0 }
}

fn complain(exit_code: u8, message: Str) -> u8 {
  io.report(exit_code, "bands: {system.unquoted_line(message)}")
}

fn report_branch_error(e: BranchError) -> u8 {
  if not e.last_words.is_blank() { io.print_error(e.last_words.trim_end()) }
  complain(branch_failed, "{e.name}: {e.problem.message()}")
}

fn main() -> u8 {
  action = cli.read<Action>("bands") catch e { return cli.report(e) }
  :measure(all, options) = action
  measure(all, options) catch failure {
    match failure {
      BranchError(e) => report_branch_error(e)
      pipes.Canceled(_) => panic("only a branch's failure cancels the others")
    }
  }
}
