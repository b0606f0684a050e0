// Makes sure that a mix's count of samples is compared with runs in which the branch didn't slip.
// The probes run on past the last click, so a slip there is in their counts, and would pass as
// normal. It also measures how far a last block that's dropped or filled can move that count.
import tasks
import ./branches { Branch, Setup }
import ./clicks
import ./needs { Answer, Need }
import ./probes { Count, Measurement }
import ./samples { Sample }

// Returns the measurements, with a count for each branch that a mix can be checked against.
pub fn confirm_all(
  all: [Branch],
  take measured: List<Measurement>,
  setup: Setup,
) -> List<Measurement> {
  claim if succeeds {
    result.size == (old measured).size and every i, branch in result {
      identical(branch, Measurement { ..(old measured)[i], count: branch.count })
    }
  }

  indexes = List.filled_by(all.size, i => i)
  counts = tasks.map(indexes, i => confirm(all[i], measured[i], setup))
  for i, count in counts { measured[i].count = count }
  measured
}

fn confirm(branch: Branch, measured: Measurement, setup: Setup) -> Count {
  shift = clicks.steady_shift(measured.shifts) else return measured.count
  counter = Counter { branch, setup, need: measured.need, longest: measured.longest_run }
  count = counter.count_without_slips(measured, shift)
  if count.is_kept { return count }
  :found(answer) = measured.need else return count
  Count { ..count, play: counter.play(answer) }
}

// `longest` is the most input that the branch was given while it was measured.
type Counter { branch: Branch, setup: Setup, need: Need, longest: Int }

fn Counter.flush_size(self) -> Int { @need.silence_to_flush(@setup.window) }

fn Counter.count_without_slips(self, measured: Measurement, shift: Int) -> Count {
  last_click = clicks.position(measured.shifts.size - 1)
  surplus = @surplus_of(last_click)
  if measured.count.is_kept and measured.count.surpluses[0] == surplus { return measured.count }

  // Blocks make counts differ too, so only a click can tell whether the sound has moved.
  if @shift_after_probes() == shift { return measured.count }

  // A branch that has yet to answer shows nothing of its count, so it's given what it needs.
  var end = last_click
  if @need is :found(answer) and last_click + surplus <= answer.unprompted {
    end = max(end, answer.needed + 1)
  }

  @count_up_to(end, measured.count.surpluses)
}

// The delay of a click that comes after all that was counted, or none if it can't be found.
fn Counter.shift_after_probes(self) -> Int? {
  output = @run(clicks.make(@setup.click, @longest, @flush_size()))
  found_at = clicks.find(@setup.format, output, @setup.window / 4) catch _ { return none }
  found_at - @longest
}

// Replaces the surplus of each probe that ran past `end`, as the last did, with a shorter run's.
// Two of those runs differ by one sample, so a branch that drops or fills a block of any size can't
// have the same surplus in all.
fn Counter.count_up_to(self, end: Int, probed: [Int]) -> Count {
  claim before Counter.surplus_of(_, size) { size <= end }

  var surpluses = List<Int>(), sizes = List<Int>()
  for probe, surplus in probed {
    size = clicks.position(probe) + 1 + @flush_size()
    shorter = shorten(size, end, @need)
    if shorter == size { surpluses.push(surplus) } else { sizes.push_unique(shorter) }
  }

  surpluses += sizes.map(size => @surplus_of(size))
  Count(surpluses, @surplus_of(sizes[0] - 1))
}

// Takes whole blocks off a probe's size, which leaves as much in its last block. If that would end
// it before the first click or the branch's first answer, it gets all of `end`.
fn shorten(size: Int, end: Int, need: Need) -> Int {
  claim result <= end

  if size <= end { return size }
  :found(answer) = need else return end
  shorter = size - (size - end).round_up(answer.block)
  if shorter > max(clicks.position(0), answer.needed) { shorter } else { end }
}

// How many samples went into a whole run, and how many came out.
data Sizes { input: Int, output: Int }

// A branch's answers needn't show its blocks, but whole runs do, since their output grows in steps.
// From one step to the next, the input grows by at least a block of the first stage that drops or
// fills, and the output by at least a block of the last. Each moves a surplus by less than its
// block.
fn Counter.play(self, answer: Answer) -> Int? {
  // With just one stage, these starts are next to the steps, which saves runs.
  start = answer.needed + answer.block - 1
  first = try @next_step(start, @output_size(start))
  second = try @next_step(first.input + answer.block - 1, first.output)
  (second.input - first.input - 1) + (second.output - first.output - 1)
}

// The shortest run of over `input` samples that gives more than `output`.
fn Counter.next_step(self, input: Int, output: Int) -> Sizes? {
  var found: Sizes? = none
  _ = needs.smallest(@setup.window + @longest, extra => {
    sizes = Sizes { input: input + extra, output: @output_size(input + extra) }
    if sizes.output > output { found = sizes }
    sizes.output > output
  })

  found
}

fn Counter.surplus_of(self, size: Int) -> Int { @output_size(size) - size }

fn Counter.output_size(self, size: Int) -> Int { @run(List.filled(size, i32(0))).size }

// A branch that fills a long last block may get further ahead of these runs than of any probe.
fn Counter.run(self, input: [Sample]) -> List<Sample> {
  probes.run_to_end(@branch, Setup { ..@setup, window: @setup.window + @longest }, input)
}
