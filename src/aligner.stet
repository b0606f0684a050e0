// Holds each branch's output, behind its padding, until the other branches have caught up. A
// position counts samples from the start of the mix, including any that trimming leaves out.
import ./plans { Plan }
import ./samples { Sample }

// One branch's padded output. Only the samples from position `first` on are still kept.
type Lane { padding: Size, heard: ProofOnly<List<Sample>>, first: Size, kept: List<Sample> }
  claim @first + @kept.size == @padding + @heard.size
  claim every k in 0..@kept.size { @kept[k] == padded(@padding, @heard, @first + k) }

// What a branch should add to the mix at a position, given all that it has written.
spec fn padded(padding: Int, heard: [Sample], position: Int) -> Sample {
  heard.get(position - padding) else 0
}

// Whether `part` is exactly what the branch should add to the mix, from a position on.
spec fn Lane.is_part(self, part: [Sample], from: Int) -> Bool {
  every k in 0..part.size { part[k] == padded(@padding, @heard, from + k) }
}

spec fn Lane.is_silent_from(self, from: Int) -> Bool {
  every position: Int {
    if position >= from { padded(@padding, @heard, position) == 0 }
  }
}

// A branch that only delays the input by its shift is, once padded, the input at the overall delay.
pub proof fn delays_line_up(plan: Plan, branch: Int, input: [Sample], output: [Sample], at: Int) {
  require 0 <= branch < plan.shifts.size and 0 <= at < input.size
  require output.get(at + plan.shifts[branch]) == input[at]
  claim padded(plan.padding[branch], output, at + plan.overall) == input[at]
}

fn Lane.new(padding: Size) -> Lane {
  Lane { padding, heard: proof_only([]), first: 0, kept: List.filled(padding, i32(0)) }
}

fn Lane.end(self) -> Int { @first + @kept.size }

// The position after its last sample that isn't silent, or `first` if they all are.
fn Lane.end_of_sound(self) -> Int {
  claim result >= @first and @is_silent_from(result)

  @first + if @kept.find_last_where(sample => sample != 0) is some(k) { k + 1 } else { 0 }
}

// Past the lane's end, it's silent.
fn Lane.between(self, from: Int, to: Int) -> List<Sample> {
  require @first <= from <= to and from <= @end()
  claim result.size == to - from and @is_part(result, from)

  var part = copy @kept[from - @first..min(to, @end()) - @first]
  part.grow_to(to - from, 0)
  part
}

// This waits until half of what's kept can go, so that a long backlog isn't moved again and again.
fn Lane.forget_before(edit self, position: Size) {
  require @first <= position <= @end()

  if position - @first < @kept.size / 2 { return }
  @kept.remove_range(0, position - @first)
  @first = position
}

pub type Aligner {
  lanes: List<Lane>,
  pub readonly delay: Int,      // where the input's first sample belongs
  start: Size,                  // What comes before this is left out.
  pub readonly position: Size,  // The rest of what comes before this has been given out.
}
  claim every lane in @lanes { lane.first <= @position <= lane.first + lane.kept.size }

// Whether there's a part of this size from each lane, and each is right from that position on.
spec fn are_parts(parts: [List<Sample>], lanes: [Lane], from: Int, size: Int) -> Bool {
  parts.size == lanes.size
    and every i in 0..lanes.size { parts[i].size == size and lanes[i].is_part(parts[i], from) }
}

// A trimmed mix starts where the input does. If the overall delay is negative, that takes more
// padding.
pub fn Aligner.new(plan: Plan, is_trimmed: Bool = false) -> Aligner {
  claim result.position == 0 and result.lanes.size == plan.padding.size
  claim every i, lane in result.lanes {
    lane.padding + plan.shifts[i] == result.delay and lane.heard.size == 0
  }

  claim if is_trimmed {
    result.start == result.delay
  } else {
    result.start == 0 and result.delay == plan.overall
  }

  // In a trimmed mix, what a branch has made of the input's sample `at` is sample `at` again.
  claim if is_trimmed {
    every i, lane in result.lanes {
      every output: List<Sample> {
        every at: Size {
          padded(lane.padding, output, result.start + at)
            == (output.get(at + plan.shifts[i]) else 0)
        }
      }
    }
  }

  delay = if is_trimmed { max(plan.overall, 0) } else { plan.overall }
  lanes = plan.padding.map(padding => Lane(padding + delay - plan.overall))
  Aligner { lanes, delay, start: if is_trimmed { delay } else { 0 }, position: 0 }
}

pub fn Aligner.add(edit self, branch: Int, sound: [Sample]) {
  require 0 <= branch < @lanes.size
  claim @position == old @position and @lanes.size == old @lanes.size
  claim @start == old @start and @delay == old @delay
  claim every i, lane in @lanes {
    before = (old @lanes)[i]
    lane.padding == before.padding
      and lane.heard == if i == branch { before.heard + sound } else { before.heard }
  }

  edit lane = @lanes[branch]
  lane.kept.extend(sound)
  lane.heard = proof_only(lane.heard + sound)
}

// Whether the mix can't go on until this branch writes more.
pub fn Aligner.is_waiting_for(self, branch: Int) -> Bool { @lanes[branch].end() == @position }

// Returns each branch's next part, up to `limit` or as far as all of them have got.
pub fn Aligner.take_ready(edit self, limit: Int) -> List<List<Sample>> {
  // From the start on, no sample is moved, skipped or given twice.
  spec next = max(old @position, old @start)
  claim are_parts(result, old @lanes, next, max(@position, @start) - next)
  claim @start == old @start and @delay == old @delay
  claim @lanes.size == old @lanes.size and every i, lane in @lanes {
    lane.padding == (old @lanes)[i].padding and lane.heard == (old @lanes)[i].heard
  }

  // It never goes back, or on past the limit.
  claim old @position <= @position <= max(limit, old @position)

  // Nothing that's ready is held back.
  claim @position >= limit or any lane in @lanes { lane.padding + lane.heard.size == @position }

  var end = max(limit, @position)
  for lane in @lanes { end = min(end, lane.end()) }
  from = @start.clamp(@position, end)
  parts = @lanes.map(lane => lane.between(from, end))
  for edit lane in @lanes { lane.forget_before(end) }
  @position = end
  parts
}

pub data StoppedShort { branch: Int, missing: Int }

// Returns each branch's last part, once they've all ended. Every branch has to have reached `due`,
// where the input's last sample belongs. The parts go on from there for as long as any has sound.
pub fn Aligner.finish(self, due: Int) -> List<List<Sample>> {
  require @lanes.size > 0 and @start <= max(due, 0)
  spec next = max(@position, @start)
  claim fails == any lane in @lanes { lane.padding + lane.heard.size < due }
  claim if succeeds {
    result.size > 0
      and are_parts(result, @lanes, next, result[0].size)
      and next + result[0].size >= due
  }

  // Nothing that any branch has written is cut off, unless it's silence.
  claim if succeeds {
    every lane in @lanes { lane.is_silent_from(next + result[0].size) }
  }

  var end = max(due, @position)
  for branch, lane in @lanes {
    invariant every done in @lanes[..branch] { done.is_silent_from(end) }

    if lane.end() < due { fail StoppedShort { branch, missing: due - lane.end() } }
    end = max(end, lane.end_of_sound())
  }

  @lanes.map(lane => lane.between(max(@position, @start), end))
}
