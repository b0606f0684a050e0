// Streams standard input through all the branches, and writes their sum to standard output.
import io
import system
import tasks
import ./aligner { Aligner, StoppedShort }
import ./branches { Branch, BranchError, Setup }
import ./counts { Count }
import ./needs { Need }
import ./outcomes { Outcome, Overhang, Verdict }
import ./pipes { Pipes }
import ./plans { Plan }
import ./probes { Measurement }
import ./report
import ./samples { Decoder, Format, Sample, Sum }
import ./tails { Tail }

const chunk_bytes = 65536

pub type InputError = unreadable(Text) | half_sample

type Mixer {
  setup: Setup,
  flush_size: Int,
  channels: List<Channel>,
  pipes: Pipes,
  aligner: Aligner,
  input: Decoder,
  input_size: Int = 0,
  has_input_ended: Bool = false,
  clipped: Int = 0,
}

// One branch's part in the mix.
type Channel {
  measured: Measurement,
  count: Count,
  reach: Int,  // how far past the input's end its output goes into the mix
  tail: Tail,
  is_finite: Bool = true,  // whether all that it has given is
}

pub fn run(
  all: [Branch],
  measured: [Measurement],
  counts: [Count],
  plan: Plan,
  setup: Setup,
  is_trimmed: Bool,
) -> Outcome {
  require plan.shifts.size == measured.size
  claim before Mixer.end_input(ending) {
    every branch in measured {
      pushes_out_window(ending.flush_size, branch.need, setup.window)
    }
  }

  // The rig never ends a branch's part before the input's last sample is due out of it, or before
  // the window is over. The window ends earlier for a branch that moves the sound earlier.
  claim before Mixer.end_input(ending) {
    ending.channels.size == plan.shifts.size and every i, shift in plan.shifts {
      ending.channels[i].reach >= max(shift, setup.window + min(shift, 0))
    }
  }

  // A branch's NaN or infinity never goes into the mix.
  claim before Aligner.add(_, _, sound) {
    every sample in sound { setup.format.is_finite(sample) }
  }

  // Nor does it pass unnoticed, wherever it comes.
  claim if succeeds and result.verdicts.all(verdict => verdict.is_finite) {
    every Pipes.next returned output { is_all_finite(setup.format, output) }
  }

  // Just the inverted branches are subtracted.
  claim before Format.add(_, _, is_inverted) {
    is_inverted == measured.map(branch => branch.is_inverted)
  }

  // The mix is trimmed only if that was asked for, and only then are its last parts ever left out.
  claim before Aligner.new(_, trims) { trims == is_trimmed }
  claim if succeeds {
    after Aligner.finish(_, _) returned parts {
      Mixer.write(_, parts) called or (is_trimmed and Mixer.overhang(_, parts, _) returned none)
    }
  }

  // A branch that fails or stops short fails the mix, and so does a write.
  claim if succeeds { Pipes.next never failed and io.write_stdout never failed }
  claim if succeeds {
    last Pipes.is_finished returned true and Aligner.finish returned _
  }

  // No branch's end goes unchecked.
  claim if succeeds {
    result.verdicts.size == measured.size and Tail.ending.calls.size == measured.size
  }

  // Nor does its count, and what each check finds is passed on.
  claim if succeeds {
    every i, verdict in result.verdicts { Tail.ending.calls[i].result == verdict.ending }
  }

  claim if succeeds { Count.slip.calls.size == measured.size }
  claim if succeeds and result.verdicts.all(verdict => verdict.slip is none) {
    every Count.slip returned gained { gained is none }
  }

  // Nor is a branch that seems dead passed over.
  claim if succeeds { Measurement.seems_dead.calls.size == measured.size }
  claim if succeeds and result.verdicts.all(verdict => not verdict.seems_dead) {
    every Measurement.seems_dead returned is_dead { not is_dead }
  }

  var mixer = Mixer.start(all, measured, counts, plan, setup, is_trimmed)
  mixer.stream()

  // Streaming has written all that was due, so the last parts come after the recording's end.
  last_parts = mixer.last_parts()
  verdicts = mixer.judge()
  overhang = if is_trimmed { mixer.overhang(last_parts, verdicts) } else { none }
  if not is_trimmed or overhang is not none { mixer.write(last_parts) }
  if mixer.input.is_mid_sample() { fail InputError.half_sample }

  Outcome { verdicts, clipped: mixer.clipped, overhang }
}

// There's no timeout, since live input may pause, and a branch may think for as long as its input
// calls for.
fn Mixer.start(
  all: [Branch],
  measured: [Measurement],
  counts: [Count],
  plan: Plan,
  setup: Setup,
  is_trimmed: Bool,
) -> Mixer {
  span = max(setup.window, plan.overall)
  flush_sizes = measured.map(branch => branch.need.silence_to_flush(span))
  flush_size = flush_sizes.max() else panic("there's a branch")
  channels = List.filled_by(measured.size, i => Channel {
    measured: measured[i],
    count: counts[i],
    reach: flush_size - measured[i].advance(plan.shifts[i]),
    tail: Tail(),
  })

  Mixer {
    setup,
    flush_size,
    channels,
    pipes: Pipes.start(all, setup, :shown, forever),
    aligner: Aligner(plan, is_trimmed),
    input: Decoder(setup.format),
  }
}

// Goes on until every branch has ended.
fn Mixer.stream(edit self) {
  claim if succeeds and @is_finite() {
    every Pipes.next returned output { is_all_finite(@setup.format, output) }
  }

  claim if succeeds { Pipes.next never failed and io.write_stdout never failed }

  while not @pipes.is_finished() {
    invariant if @is_finite() {
      every Pipes.next returned output { is_all_finite(@setup.format, output) }
    }

    @step()
  }
}

// What's left of each branch's output, once they've all ended.
fn Mixer.last_parts(self) -> List<List<Sample>> {
  @aligner.finish(@due()) catch StoppedShort(e) {
    name = @channels[e.branch].measured.name
    fail BranchError { name, problem: :stopped_short(e.missing) }
  }
}

fn Mixer.judge(self) -> List<Verdict> {
  claim result.all(verdict => verdict.is_finite) == @is_finite()

  var verdicts = List<Verdict>()
  for index, channel in @channels {
    invariant verdicts.size == index and Tail.ending.calls.size == index
    invariant every i, verdict in verdicts {
      Tail.ending.calls[i].result == verdict.ending and verdict.is_finite == @channels[i].is_finite
    }

    verdicts.push(channel.verdict(@pipes.surplus(index), @setup))
  }

  verdicts
}

fn Channel.verdict(self, surplus: Int, setup: Setup) -> Verdict {
  Verdict {
    name: @measured.name,
    slip: @count.slip(surplus),
    ending: @tail.ending(setup.format, @measured.noise, setup.window),
    seems_dead: @measured.seems_dead(@tail),
    is_finite: @is_finite,
  }
}

// Returns none if the mix can do without these last parts, since that cuts off no branch's end. An
// empty recording has no end to keep, and bands that add up to a plain delay ring only to cancel.
fn Mixer.overhang(self, parts: [List<Sample>], verdicts: [Verdict]) -> Overhang? {
  require parts.size == @channels.size

  // No s16 branch's end is left out if it's over twice the branch's noise, unless the branch is
  // stuck, the recording is empty, or there's nothing to hear in the sum.
  claim if @setup.format is :s16 and result is none and @input_size != 0 {
    tails.is_within(@sum(parts).sound, 0) or every i, channel in @channels {
      verdicts[i].ending is :stuck or tails.is_within(parts[i], 2 * channel.measured.noise)
    }
  }

  // Nor is the mix made longer for an empty recording, or for noise alone.
  claim if result is some(overhang) { @input_size != 0 and overhang.samples == parts[0].size }
  claim if @setup.format is :s16 and result is not none {
    any i, channel in @channels { not tails.is_within(parts[i], 2 * channel.measured.noise) }
  }

  if @input_size == 0 { return none }
  format = @setup.format
  sum = @sum(parts).sound
  if tails.is_quiet(format, format.loudest(sum), noise: 0) { return none }
  for index, channel in @channels {
    noise = channel.measured.noise
    if not channel.tail.is_background(format, parts[index], noise, verdicts[index].ending) {
      return Overhang { samples: sum.size, name: channel.measured.name }
    }
  }

  none
}

// Whether this much silence gets a whole window out of a branch, wherever the input ends, and even
// if the branch drops a last block that isn't full. A block of unknown size is given a window.
spec fn pushes_out_window(silence: Int, need: Need, window: Int) -> Bool {
  :found(answer) = need else return silence >= 2 * window
  every size in 1..=max(answer.needed, answer.block) {
    every input_size: Size { (input_size + silence) / size * size >= input_size + window }
  }
}

// The position that the mix has to reach, to carry all of the input so far.
fn Mixer.due(self) -> Int { @input_size + @aligner.delay }

spec fn is_all_finite(format: Format, output: (Int, List<Sample>)?) -> Bool {
  (_, sound) = output else return true
  every sample in sound { format.is_finite(sample) }
}

fn Mixer.step(edit self) {
  claim if succeeds and @is_finite() {
    (old self).is_finite()
      and every Pipes.next returned output { is_all_finite(@setup.format, output) }
  }

  if @wants_input() {
    (_, input) = tasks.race(() => @pipes.wait(), () => Stdin.read(chunk_bytes))
    @handle_input(input)
  } else {
    @pipes.wait()
  }

  while @pipes.next() is some((branch, sound)) { @receive(branch, sound) }

  @write(@aligner.take_ready(@due()))
}

// A branch that isn't finite is named at once, since a live mix may never end, and a failure may
// end any mix early.
fn Mixer.receive(edit self, branch: Int, take sound: List<Sample>) {
  claim @is_finite()
    == ((old self).is_finite() and every sample in old sound { @setup.format.is_finite(sample) })

  format = @setup.format
  edit channel = @channels[branch]
  if channel.is_finite and not sound.all(sample => format.is_finite(sample)) {
    channel.is_finite = false
    io.print_error(report.not_finite_warning(channel.measured.name))
  }

  @aligner.add(branch, channel.tail.receive(format, sound))
}

spec fn Mixer.is_finite(self) -> Bool {
  every channel in @channels { channel.is_finite }
}

// Input is read only when the mix can't go on without it. So a slow branch or a slow reader holds
// the input back, while a branch that needs a great deal before it answers still gets it.
fn Mixer.wants_input(self) -> Bool {
  if @has_input_ended { return false }
  @aligner.position >= @due() or any branch in 0..@pipes.size() {
    @aligner.is_waiting_for(branch) and not @pipes.has_backlog(branch)
  }
}

fn Mixer.handle_input(edit self, input: Stdin.read) {
  // Input that can't be read is never taken for input that has ended.
  claim before Mixer.end_input(_) { input is :closed }

  match input {
    :ok(bytes) => {
      sound = @input.decode(bytes)
      @input_size += sound.size
      @pipes.send(sound)
    }
    :closed => @end_input()
    :canceled | :timed_out => {}  // A branch had news first.
    :failed(reason) => fail InputError.unreadable("{reason}")
    :malformed => fail InputError.unreadable("the read broke")
  }
}

// Most filters write one sample for each that they read, and would end with the last of the sound
// still inside them. Silence pushes it out, and as much again shows whether that was all.
fn Mixer.end_input(edit self) {
  claim before Pipes.send(_, sound) {
    sound.size == 2 * old @flush_size and every sample in sound { sample == 0 }
  }

  claim before Pipes.close(_) { Pipes.send called }
  claim before Tail.end_mix_at(_, limit) {
    limit == old @input_size + (old @channels)[Tail.end_mix_at.calls.size].reach
  }

  for index, edit channel in @channels {
    invariant Tail.end_mix_at.calls.size == index

    channel.tail.end_mix_at(@input_size + channel.reach)
  }

  @pipes.send(List.filled(2 * @flush_size, i32(0)))
  @pipes.close()
  @has_input_ended = true
}

fn Mixer.sum(self, parts: [List<Sample>]) -> Sum {
  @setup.format.add(parts, @channels.map(channel => channel.measured.is_inverted))
}

fn Mixer.write(edit self, parts: [List<Sample>]) {
  sum = @sum(parts)
  @clipped += sum.clipped
  if not sum.sound.is_empty() { io.write_stdout(@setup.format.encode(sum.sound)) }
}
