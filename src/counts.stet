// Decides whether a branch slipped, which is to gain or lose samples during the mix. That goes by
// its surplus: how many more samples came out of it than went in. Before the mix, the rig measures
// what surplus to expect, and how far a last block that's dropped or filled can move it.
import tasks
import ./branches { Branch, Setup }
import ./clicks
import ./needs { Answer, Need }
import ./probes { Measurement }
import ./samples { Sample }

// The surplus to expect of a branch, for each kind of branch.
pub type Count =
  // It works a sample at a time, and has this surplus however long its input is.
  | exact(surplus: Int)
  // It holds its output back, but ends with this surplus however long its input is.
  | held_back(surplus: Int)
  // It drops or fills a last block. `play` is the most that this can make two surpluses differ.
  | uneven(surpluses: List<Int>, block: Int, play: Int)
  // Its delay varies or is unknown, which has been reported already. Or else it drops or fills a
  // block whose size couldn't be measured.
  | unchecked

// Takes a whole mix's surplus. Returns about how many samples the branch gained or lost on the way,
// if that's more than its kind is allowed.
pub fn Count.slip(self, surplus: Int) -> Int? {
  // A branch that works a sample at a time, and fills no last block, is held to its count.
  claim if self is :exact(known) { is_exact(result, surplus - known) }
  claim if self is :uneven(surpluses, 1, 0) {
    every known in surpluses {
      if surpluses.all(other => other == known) { is_exact(result, surplus - known) }
    }
  }

  // No branch is accused for a count that it was measured to have, or for two blocks that it drops.
  claim if self is :held_back(known) and surplus == known { result is none }
  claim if self is :uneven(surpluses, block, _) {
    every known in surpluses {
      if surplus == known or (surplus - known).abs() <= 2 * block - 2 { result is none }
    }
  }

  // Nor is it accused for a count that its last blocks could explain.
  claim if self is :uneven(surpluses, _, play) and result is not none {
    any known in surpluses { (surplus - known).abs() > play }
  }

  claim if self is :unchecked { result is none }

  match self {
    :exact(known) => beyond(surplus, known, known, allowance: 0)
    // A resampler that seems to keep count may still round it the other way.
    :held_back(known) => beyond(surplus, known, known, allowance: 1)
    // Two stages of a pipeline may each drop or fill a block. The runs show only some of that play.
    :uneven(surpluses, block, play) => {
      (least, most) = (try surpluses.min(), try surpluses.max())
      beyond(surplus, least, most, allowance: max(2 * (block - 1), play - (most - least)))
    }
    :unchecked => none
  }
}

spec fn is_exact(slip: Int?, gained: Int) -> Bool {
  if slip is some(samples) { samples == gained and gained != 0 } else { gained == 0 }
}

// How far a surplus is outside those from `least` to `most`, if that's over the allowance.
fn beyond(surplus: Int, least: Int, most: Int, allowance: Size) -> Int? {
  excess = surplus - surplus.clamp(least, most)
  if excess.abs() > allowance { excess } else { none }
}

// Returns a count for each branch.
pub fn measure_all(all: [Branch], measured: [Measurement], setup: Setup) -> List<Count> {
  claim if succeeds { result.size == all.size }

  tasks.map(List.filled_by(all.size, i => i), i => measure(all[i], measured[i], setup))
}

fn measure(branch: Branch, measured: Measurement, setup: Setup) -> Count {
  // A steady branch whose need is known is checked, whatever was stated for it, unless its play
  // can't be measured. If it works a sample at a time and its runs agree, its count is exact.
  claim if succeeds and clicks.is_steady(measured.shifts) and measured.need is :found(_) {
    Counter.runs_without_slips returned _
      and (result is not :unchecked or Counter.play returned none)
  }

  claim if succeeds and measured.need is :found(answer) and answer.block == 1 {
    every Counter.runs_without_slips returned runs {
      if runs.surpluses.all(known => known == runs.other) { result == :exact(runs.other) }
    }
  }

  // Every count is made of what was measured.
  claim if succeeds {
    every Counter.runs_without_slips returned runs { is_true_to(result, runs, measured.need) }
  }

  claim if succeeds and result is :uneven(_, _, play) { Counter.play returned some(play) }

  shift = clicks.steady_shift(measured.shifts) else return :unchecked
  counter = Counter { branch, setup, need: measured.need, longest: measured.longest_run }
  runs = counter.runs_without_slips(measured, shift)
  if runs.agree() {
    is_prompt = measured.need is :found(answer) and answer.block == 1
    return if is_prompt { :exact(runs.other) } else { :held_back(runs.other) }
  }

  :found(answer) = measured.need else return :unchecked
  play = counter.play(answer) else return :unchecked
  :uneven(runs.surpluses, answer.block, play)
}

// Whether a count has all of these runs' surpluses and the measured block, if it's checked at all.
spec fn is_true_to(count: Count, runs: Runs, need: Need) -> Bool {
  match count {
    :exact(known) | :held_back(known) => runs.other == known
      and every surplus in runs.surpluses { surplus == known }
    :uneven(surpluses, block, _) =>
      surpluses == runs.surpluses and need is :found(answer) and block == answer.block
    :unchecked => true
  }
}

// The surpluses of some runs, and of one `other` that ends at another place in any block.
data Runs { surpluses: List<Int>, other: Int }

// Whether the surplus is the same however long the input is, so that no block is dropped or filled.
fn Runs.agree(self) -> Bool { @surpluses.all(surplus => surplus == @other) }

// `longest` is the most input that the branch was given while it was measured.
type Counter { branch: Branch, setup: Setup, need: Need, longest: Int }

fn Counter.flush_size(self) -> Int { @need.silence_to_flush(@setup.window) }

// The probes run on past the last click, so a slip there is in their surpluses, and would pass as
// normal. If there's such a slip, this takes shorter runs in their place.
fn Counter.runs_without_slips(self, measured: Measurement, shift: Int) -> Runs {
  probed = Runs { surpluses: measured.surpluses, other: measured.silent_surplus }
  last_click = clicks.position(measured.shifts.size - 1)
  surplus = @surplus_of(last_click)
  if probed.agree() and probed.other == surplus { return probed }

  // Blocks make counts differ too, so only a click can tell whether the sound has moved.
  if @shift_after_probes() == shift { return probed }

  // A branch that has yet to answer shows nothing of its count, so it's given what it needs.
  var end = last_click
  if @need is :found(answer) and last_click + surplus <= answer.unprompted {
    end = max(end, answer.needed + 1)
  }

  @runs_up_to(end, probed.surpluses)
}

// The delay of a click that comes after all that was counted, or none if it can't be found.
fn Counter.shift_after_probes(self) -> Int? {
  output = @run(clicks.make(@setup.click, @longest, @flush_size()))
  found_at = clicks.find(@setup.format, output, @setup.window / 4) catch _ { return none }
  found_at - @longest
}

// Replaces the surplus of each probe that ran past `end`, as the last did, with a shorter run's.
// Two of those runs differ by one sample, so a branch that drops or fills a block of any size can't
// have the same surplus in all.
fn Counter.runs_up_to(self, end: Int, probed: [Int]) -> Runs {
  claim before Counter.surplus_of(_, size) { size <= end }

  var surpluses = List<Int>(), sizes = List<Int>()
  for probe, surplus in probed {
    size = clicks.position(probe) + 1 + @flush_size()
    shorter = shorten(size, end, @need)
    if shorter == size { surpluses.push(surplus) } else { sizes.push_unique(shorter) }
  }

  surpluses += sizes.map(size => @surplus_of(size))
  Runs { surpluses, other: @surplus_of(sizes[0] - 1) }
}

// Takes whole blocks off a probe's size, which leaves as much in its last block. If that would end
// it before the first click or the branch's first answer, it gets all of `end`.
fn shorten(size: Int, end: Int, need: Need) -> Int {
  claim result <= end

  if size <= end { return size }
  :found(answer) = need else return end
  shorter = size - (size - end).round_up(answer.block)
  if shorter > max(clicks.position(0), answer.needed) { shorter } else { end }
}

// How many samples went into a whole run, and how many came out.
data Sizes { input: Int, output: Int }

// A branch's answers needn't show its blocks, but whole runs do, since their output grows in steps.
// From one step to the next, the input grows by at least a block of the first stage that drops or
// fills, and the output by at least a block of the last. Each moves a surplus by less than its
// block.
fn Counter.play(self, answer: Answer) -> Int? {
  // With just one stage, these starts are next to the steps, which saves runs.
  start = answer.needed + answer.block - 1
  first = try @next_step(start, @output_size(start))
  second = try @next_step(first.input + answer.block - 1, first.output)
  (second.input - first.input - 1) + (second.output - first.output - 1)
}

// The shortest run of over `input` samples that gives more than `output`.
fn Counter.next_step(self, input: Int, output: Int) -> Sizes? {
  var found: Sizes? = none
  _ = needs.smallest(@setup.window + @longest, extra => {
    sizes = Sizes { input: input + extra, output: @output_size(input + extra) }
    if sizes.output > output { found = sizes }
    sizes.output > output
  })

  found
}

fn Counter.surplus_of(self, size: Int) -> Int { @output_size(size) - size }

fn Counter.output_size(self, size: Int) -> Int { @run(List.filled(size, i32(0))).size }

// A branch that fills a long last block may get further ahead of these runs than of any probe.
fn Counter.run(self, input: [Sample]) -> List<Sample> {
  probes.run_to_end(@branch, Setup { ..@setup, window: @setup.window + @longest }, input)
}
