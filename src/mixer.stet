// Streams standard input through all the branches, and writes their sum to standard output.
import io
import system
import tasks
import ./aligner { Aligner, StoppedShort }
import ./branches { Branch, BranchError, Setup }
import ./counts { Count }
import ./needs { Need }
import ./outcomes { Outcome, Overhang, Verdict }
import ./pipes { Pipes }
import ./plans { Plan }
import ./probes { Measurement }
import ./report
import ./samples { Decoder, Format, Sample }
import ./tails { Tail }

const chunk_bytes = 65536

pub type InputError = unreadable(Text) | half_sample

type Mixer {
  format: Format,
  names: List<Text>,
  flush_size: Int,
  reaches: List<Int>,  // how far past the input's end each branch's output goes into the mix
  is_inverted: List<Bool>,
  pipes: Pipes,
  tails: List<Tail>,
  aligner: Aligner,
  input: Decoder,
  input_size: Int = 0,
  has_input_ended: Bool = false,
  clipped: Int = 0,
  not_finite: List<Int> = [],  // the branches that have given NaN or infinity
}

// There's no timeout, since live input may pause, and a branch may think for as long as its input
// calls for.
pub fn run(
  all: [Branch],
  measured: [Measurement],
  counts: [Count],
  plan: Plan,
  setup: Setup,
  is_trimmed: Bool,
) -> Outcome {
  require plan.shifts.size == measured.size
  claim before Mixer.end_input(ending) {
    every branch in measured {
      pushes_out_window(ending.flush_size, branch.need, setup.window)
    }
  }

  // The rig never ends a branch's part before the input's last sample is due out of it, or before
  // the window is over. The window ends earlier for a branch that moves the sound earlier.
  claim before Mixer.end_input(ending) {
    ending.reaches.size == plan.shifts.size and every i, shift in plan.shifts {
      ending.reaches[i] >= shift and ending.reaches[i] >= setup.window + min(shift, 0)
    }
  }

  // A branch's NaN or infinity never goes into the mix.
  claim before Aligner.add(_, _, sound) {
    every sample in sound { setup.format.is_finite(sample) }
  }

  // Nor does it pass unnoticed, wherever it comes.
  claim if succeeds and result.verdicts.all(verdict => verdict.is_finite) {
    every Pipes.next returned output { is_all_finite(setup.format, output) }
  }

  // Just the inverted branches are subtracted.
  claim before Mixer.write(writing, _) {
    writing.is_inverted == measured.map(branch => branch.is_inverted)
  }

  // The mix is trimmed only if that was asked for, and only then are its last parts ever left out.
  claim before Aligner.new(_, trims) { trims == is_trimmed }
  claim if succeeds {
    after Aligner.finish(_, _) returned parts {
      Mixer.write(_, parts) called or (is_trimmed and Mixer.overhang(_, parts, _, _) returned none)
    }
  }

  // A branch that fails or stops short fails the mix, and so does a write.
  claim if succeeds { Pipes.next never failed and io.write_stdout never failed }
  claim if succeeds {
    last Pipes.is_finished returned true and Aligner.finish returned _
  }

  // No branch's end goes unchecked.
  claim if succeeds {
    result.verdicts.size == measured.size and Tail.ending.calls.size == measured.size
  }

  // Nor does its count, and what each check finds is passed on.
  claim if succeeds {
    every i, verdict in result.verdicts { Tail.ending.calls[i].result == verdict.ending }
  }

  claim if succeeds { Count.slip.calls.size == measured.size }
  claim if succeeds and result.verdicts.all(verdict => verdict.slip is none) {
    every Count.slip returned gained { gained is none }
  }

  // Nor is a branch that seems dead passed over.
  claim if succeeds { Measurement.seems_dead.calls.size == measured.size }
  claim if succeeds and result.verdicts.all(verdict => not verdict.seems_dead) {
    every Measurement.seems_dead returned is_dead { not is_dead }
  }

  span = max(setup.window, plan.overall)
  flush_sizes = measured.map(branch => branch.need.silence_to_flush(span))
  flush_size = flush_sizes.max() else panic("there's a branch")
  var mixer = Mixer {
    format: setup.format,
    names: all.map(branch => branch.name),
    flush_size,
    reaches: List.filled_by(measured.size, i => flush_size - measured[i].advance(plan.shifts[i])),
    is_inverted: measured.map(branch => branch.is_inverted),
    pipes: Pipes.start(all, setup, :shown, forever),
    tails: all.map(_ => Tail()),
    aligner: Aligner(plan, is_trimmed),
    input: Decoder(setup.format),
  }

  while not mixer.pipes.is_finished() {
    invariant mixer.format == setup.format
    invariant if mixer.not_finite.is_empty() {
      every Pipes.next returned output { is_all_finite(setup.format, output) }
    }

    mixer.step()
  }

  last_parts = mixer.aligner.finish(mixer.due()) catch StoppedShort(e) {
    fail BranchError { name: all[e.branch].name, problem: :stopped_short(e.missing) }
  }

  var verdicts = List<Verdict>()
  for index, branch in measured {
    verdicts.push(Verdict {
      name: branch.name,
      slip: counts[index].slip(mixer.pipes.surplus(index)),
      ending: mixer.tails[index].ending(setup.format, branch.noise, setup.window),
      seems_dead: branch.seems_dead(mixer.tails[index]),
      is_finite: not mixer.not_finite.has(index),
    })
  }

  // The steps have written all that was due, so the last parts come after the recording's end.
  overhang = if is_trimmed { mixer.overhang(last_parts, measured, verdicts) } else { none }
  if not is_trimmed or overhang is not none { mixer.write(last_parts) }
  if mixer.input.is_mid_sample() { fail InputError.half_sample }

  Outcome { verdicts, clipped: mixer.clipped, overhang }
}

// Returns none if the mix can do without these last parts, since that cuts off no branch's end. An
// empty recording has no end to keep, and bands that add up to a plain delay ring only to cancel.
fn Mixer.overhang(
  self,
  parts: [List<Sample>],
  measured: [Measurement],
  verdicts: [Verdict],
) -> Overhang? {
  require parts.size == measured.size

  // No s16 branch's end is left out if it's over twice the branch's noise, unless the branch is
  // stuck, the recording is empty, or there's nothing to hear in the sum.
  claim if @format is :s16 and result is none and @input_size != 0 {
    tails.is_within(@format.add(parts, @is_inverted).sound, 0) or every i, branch in measured {
      verdicts[i].ending is :stuck or tails.is_within(parts[i], 2 * branch.noise)
    }
  }

  // Nor is the mix made longer for an empty recording, or for noise alone.
  claim if result is some(overhang) { @input_size != 0 and overhang.samples == parts[0].size }
  claim if @format is :s16 and result is not none {
    any i, branch in measured { not tails.is_within(parts[i], 2 * branch.noise) }
  }

  if @input_size == 0 { return none }
  sum = @format.add(parts, @is_inverted).sound
  if tails.is_quiet(@format, @format.loudest(sum), noise: 0) { return none }
  for index, branch in measured {
    if not @tails[index].is_background(
      @format,
      parts[index],
      branch.noise,
      verdicts[index].ending,
    ) {
      return Overhang { samples: sum.size, name: branch.name }
    }
  }

  none
}

// Whether this much silence gets a whole window out of a branch, wherever the input ends, and even
// if the branch drops a last block that isn't full. A block of unknown size is given a window.
spec fn pushes_out_window(silence: Int, need: Need, window: Int) -> Bool {
  :found(answer) = need else return silence >= 2 * window
  every size in 1..=max(answer.needed, answer.block) {
    every input_size: Size { (input_size + silence) / size * size >= input_size + window }
  }
}

// The position that the mix has to reach, to carry all of the input so far.
fn Mixer.due(self) -> Int { @input_size + @aligner.delay }

spec fn is_all_finite(format: Format, output: (Int, List<Sample>)?) -> Bool {
  (_, sound) = output else return true
  every sample in sound { format.is_finite(sample) }
}

fn Mixer.step(edit self) {
  claim if succeeds and @not_finite.is_empty() {
    (old @not_finite).is_empty()
      and every Pipes.next returned output { is_all_finite(@format, output) }
  }

  if @wants_input() {
    (_, input) = tasks.race(() => @pipes.wait(), () => Stdin.read(chunk_bytes))
    @handle_input(input)
  } else {
    @pipes.wait()
  }

  while @pipes.next() is some((branch, sound)) { @receive(branch, sound) }

  @write(@aligner.take_ready(@due()))
}

// A branch that isn't finite is named at once, since a live mix may never end, and a failure may
// end any mix early.
fn Mixer.receive(edit self, branch: Int, take sound: List<Sample>) {
  claim @not_finite.is_empty()
    == ((old @not_finite).is_empty() and every sample in old sound { @format.is_finite(sample) })

  if not sound.all(sample => @format.is_finite(sample)) and not @not_finite.has(branch) {
    @not_finite.push(branch)
    io.print_error(report.not_finite_warning(@names[branch]))
  }

  @aligner.add(branch, @tails[branch].receive(@format, sound))
}

// Input is read only when the mix can't go on without it. So a slow branch or a slow reader holds
// the input back, while a branch that needs a great deal before it answers still gets it.
fn Mixer.wants_input(self) -> Bool {
  if @has_input_ended { return false }
  @aligner.position >= @due() or any branch in 0..@pipes.size() {
    @aligner.is_waiting_for(branch) and not @pipes.has_backlog(branch)
  }
}

fn Mixer.handle_input(edit self, input: Stdin.read) {
  // Input that can't be read is never taken for input that has ended.
  claim before Mixer.end_input(_) { input is :closed }

  match input {
    :ok(bytes) => {
      sound = @input.decode(bytes)
      @input_size += sound.size
      @pipes.send(sound)
    }
    :closed => @end_input()
    :canceled | :timed_out => {}  // A branch had news first.
    :failed(reason) => fail InputError.unreadable("{reason}")
    :malformed => fail InputError.unreadable("the read broke")
  }
}

// Most filters write one sample for each that they read, and would end with the last of the sound
// still inside them. Silence pushes it out, and as much again shows whether that was all.
fn Mixer.end_input(edit self) {
  claim before Pipes.send(_, sound) {
    sound.size == 2 * old @flush_size and every sample in sound { sample == 0 }
  }

  claim before Pipes.close(_) { Pipes.send called }
  claim before Tail.end_mix_at(_, limit) {
    limit == old @input_size + (old @reaches)[Tail.end_mix_at.calls.size]
  }

  for index, reach in @reaches { @tails[index].end_mix_at(@input_size + reach) }

  @pipes.send(List.filled(2 * @flush_size, i32(0)))
  @pipes.close()
  @has_input_ended = true
}

fn Mixer.write(edit self, parts: [List<Sample>]) {
  sum = @format.add(parts, @is_inverted)
  @clipped += sum.clipped
  if not sum.sound.is_empty() { io.write_stdout(@format.encode(sum.sound)) }
}
