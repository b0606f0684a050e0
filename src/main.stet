// bands measure NAME=COMMAND...
// bands mix NAME=COMMAND... < IN > OUT
// bands response --rate N NAME=COMMAND...
import cli
import io
import system
import unix
import ./advice
import ./branches { Branch, BranchError, Setup, StatedDelay }
import ./clicks
import ./counts
import ./mixer
import ./outcomes { Outcome }
import ./pipes
import ./plans
import ./probes { Measurement }
import ./report
import ./responses { Setting }
import ./samples { ClickLevel, Format }

// Exit codes.
const branch_failed: u8 = 1
const bad_input: u8 = 2        // as for a wrong command line
const branch_unsteady: u8 = 3  // in its delay, its count of samples or its answer to a click
const output_lost: u8 = 4
const output_closed: u8 = 141  // as if by SIGPIPE

// Measures the delays of parallel sound filters, and adds up their outputs in step. Each branch is
// given as NAME=COMMAND, and is a shell command that reads and writes raw mono samples.
type Action =
  | measure(branches: Branches, Options)  // report each branch's delay
  | mix(branches: Branches, Options)  // measure them, then mix standard input to standard output
  | response(branches: Branches, Options)  // measure them, then show at which pitches they cancel

Action is cli.Cli

data Options {
  format: Format = :s16,  // little-endian 16-bit integers or 32-bit floats
  rate: Rate?,  // samples per second, for a response or to show milliseconds too
  delay: List<StatedDelay>,  // line this branch up by this delay, whatever the probes find
  invert: List<Text>,  // subtract this branch instead of adding it
  trim: Bool,  // take the overall delay off the mix, so that it's in step with the input
  level: ClickLevel?,  // each click's size in dB of full scale, in place of half of full scale
  probes: ProbeCount = 5,  // how many clicks to send through each branch
  window: Window = 32768,  // how many samples of silence follow each click
  timeout: Timeout = 30s,  // how long each probe may take
  // how long a quiet branch gets to answer, if Linux can't tell that it waits for input
  settle: Timeout = 100ms,
}

Options is cli.Cli {
  format as "--format",
  delay as "--delay NAME=SAMPLES",
  invert as "--invert NAME",
  level as "--level DB"
}

type Branches = List<Branch>
  where it.size > 0 and Set.of(it.map(branch => branch.name)).size == it.size,
    "give one or more, each with a name of its own"

// One probe couldn't show that a delay varies. The upper limits keep a probe within memory.
type ProbeCount = Int where 2 <= it <= 1000
type Window = Int where 16 <= it <= 16_777_216
type Rate = Int where it >= 1
type Timeout = Duration where it > 0s, "must be more than 0s"

fn Options.setup(self) -> Setup {
  Setup {
    format: @format,
    click: @format.click(@level),
    window: @window,
    timeout: @timeout,
    settle: @settle,
  }
}

fn Options.rate_for_response(self) -> Int {
  too_low = 2 * responses.lowest_hz
  if @rate is some(rate) and rate > too_low { return rate }
  fail cli.invalid("bands", "response needs a --rate over {too_low}")
}

fn check_names(option: LogLine, names: [Text], all: [Branch]) {
  for name in names {
    if not all.any(branch => branch.name == name) {
      fail cli.invalid("bands", "{option} names {name}, which isn't a branch")
    }

    if names.count(other => other == name) > 1 {
      fail cli.invalid("bands", "{option} names {name} twice")
    }
  }
}

fn Options.check(self, all: [Branch]) {
  check_names("--delay", @delay.map(stated => stated.name), all)
  check_names("--invert", @invert, all)
  for stated in @delay {
    if not -@window <= stated.samples <= @window {
      fail cli.invalid("bands", "the --delay of {stated.name} is longer than --window")
    }
  }
}

fn take_measurements(
  all: [Branch],
  options: Options,
  keeps_response: Bool = false,
) -> List<Measurement> {
  claim before probes.measure_all(_, _, count, _, _, _) { count == options.probes }

  // The rig never picks a delay. A branch only has a stated one if --delay gave it.
  claim if succeeds {
    every branch in result {
      if branch.stated_delay is some(delay) {
        any stated in options.delay { stated.name == branch.name and stated.samples == delay }
      }
    }
  }

  // Nor does it pick a sign.
  claim if succeeds {
    every branch in result { branch.is_inverted == options.invert.has(branch.name) }
  }

  options.check(all)
  setup = options.setup()
  probes.measure_all(all, setup, options.probes, options.delay, options.invert, keeps_response)
}

fn measure(all: [Branch], options: Options) -> u8 {
  measured = take_measurements(all, options)
  plan = plans.make(measured)
  io.write_stdout(report.text(measured, plan, options.rate) + "\n")
  if plan is none { branch_unsteady } else { 0 }
}

fn response(all: [Branch], options: Options) -> u8 {
  // No whole Hz is left out of the worst loss, or of the loss that advice promises.
  claim before report.response(_, shown, _, _) {
    options.rate is some(given) and responses.has_every_hz(shown, given)
  }

  claim before advice.find(judged, _, _, _) {
    options.rate is some(given) and responses.has_every_hz(judged, given)
  }

  // There's no advice and no exit code of 0 if a branch was found to answer each click differently.
  claim before probes.measure_all(_, _, _, _, _, keeps_response) { keeps_response }
  claim before advice.find(_, _, _, _) {
    every take_measurements returned found { are_trusted(found) }
  }

  claim if succeeds and result == 0 {
    every take_measurements returned found { are_trusted(found) }
  }

  rate = options.rate_for_response()
  measured = take_measurements(all, options, keeps_response: true)
  planned = plans.make(measured)
  io.write_stdout(report.text(measured, planned, rate) + "\n")
  if measured.first_where(branch => clicks.steady_shift(branch.shifts) is none) is some(unsteady) {
    io.write_stdout(report.no_response_line(unsteady.name) + "\n")
    return branch_unsteady
  }

  plan = planned else panic("every delay is steady")
  settings = List.filled_by(all.size, i => Setting {
    delay: plan.shifts[i],
    is_inverted: measured[i].is_inverted,
  })

  pitches = responses.analyze(
    measured.map(branch => branch.response.output[..]),
    options.format,
    options.setup().click,
    rate,
  )
  names = all.map(branch => branch.name)
  io.write_stdout("\n" + report.response(names, pitches, settings, rate))
  if measured.first_where(branch => branch.response.answers_differently) is some(fickle) {
    io.write_stdout(report.distrust_line(fickle.name) + "\n")
    return branch_unsteady
  }

  // Advice lists every delay. One that's longer than the window can't be stated, and a shorter one
  // in its place could cut off that branch's end.
  fits = measured.all(branch => branch.found_shifts()[0].abs() <= options.window)
  if fits and advice.find(pitches, settings, rate, options.window) is some(advised) {
    io.write_stdout(report.advice_line(names, advised) + "\n")
  }

  0
}

spec fn are_trusted(measured: [Measurement]) -> Bool {
  every branch in measured { not branch.response.answers_differently }
}

fn mix(all: [Branch], options: Options) -> u8 {
  // Exit code 0 means that the mix ran to its end, and no branch slipped, was cut off, seems dead
  // or gave a sample that wasn't finite.
  claim if succeeds and result == 0 {
    any mixer.run returned outcome { is_whole(outcome) }
  }

  // Advice is never applied unasked.
  claim advice.find never called

  // If the input is also the output, no branch is started and nothing is written.
  claim before pipes.Pipes.start(_, _, _, _) { is_output_the_input returned false }
  claim before io.write_stdout(_) { is_output_the_input returned false }

  if Terminal.is_terminal(:output) {
    return complain(bad_input, "the mix is raw samples, so send it to a file or a pipe")
  }

  if is_output_the_input() {
    return complain(bad_input, "the input and the output are the same file")
  }

  measured = take_measurements(all, options)
  counted = counts.measure_all(all, measured, options.setup())
  planned = plans.make(measured)
  io.print_error(report.text(measured, planned, options.rate))
  plan = planned else return branch_unsteady
  outcome = mixer.run(all, measured, counted, plan, options.setup(), options.trim)
  for line in report.warnings(outcome) { io.print_error(line) }
  if outcome.verdicts.any(verdict => verdict.is_failure()) { return branch_failed }
  if outcome.verdicts.any(verdict => verdict.slip is not none) { branch_unsteady } else { 0 }
}

// A device or a socket may be on both sides, since what's written to it isn't read back. A stream
// that can't be looked at is left for its first read or write to report.
fn is_output_the_input() -> Bool {
  input = (io.stat("/proc/self/fd/0") catch _ { none }) else return false
  output = (io.stat("/proc/self/fd/1") catch _ { none }) else return false
  input.kind is :file and input.is_same_file(output)
}

spec fn is_whole(outcome: Outcome) -> Bool {
  every verdict in outcome.verdicts {
    verdict.slip is none
      and not verdict.seems_dead
      and verdict.is_finite
      and verdict.ending is :quiet | :stuck | :flickering
  }
}

fn run(action: Action) -> u8 {
  match action {
    :measure(all, options) => measure(all, options)
    :mix(all, options) => mix(all, options)
    :response(all, options) => response(all, options)
  }
}

fn complain(exit_code: u8, message: Str) -> u8 {
  io.report(exit_code, "bands: {system.unquoted_line(message)}")
}

fn report_branch_error(e: BranchError) -> u8 {
  if not e.last_words.is_blank() { io.print_error(e.last_words.trim_end()) }
  complain(branch_failed, "{e.name}: {e.problem.message()}")
}

fn main() -> u8 {
  action = cli.read<Action>("bands") catch e { return cli.report(e) }
  run(action) catch failure {
    match failure {
      cli.Error(e) => cli.report(e)
      BranchError(e) => report_branch_error(e)
      mixer.InputError(:half_sample) =>
        complain(bad_input, "the input ends in the middle of a sample")
      mixer.InputError(:unreadable(reason)) => complain(bad_input, "can't read the input: {reason}")
      io.Error(e) if e.reason is :closed => output_closed
      io.Error(e) => complain(output_lost, "the output is incomplete: {e.unquoted()}")
      pipes.Canceled(_) => panic("only a branch's failure cancels the others")
    }
  }
}
