// Holds each branch's output, behind its padding, until the other branches have caught up. A
// position counts samples from the start of the mix.
import ./plans { Plan }
import ./samples { Sample }

// One branch's padded output. Only the samples from position `first` on are still kept.
type Lane { padding: Size, heard: ProofOnly<List<Sample>>, first: Size, kept: List<Sample> }
  claim @first + @kept.size == @padding + @heard.size
  claim every k in 0..@kept.size { @kept[k] == padded(@padding, @heard, @first + k) }

// What a branch should add to the mix at a position, given all that it has written.
spec fn padded(padding: Int, heard: [Sample], position: Int) -> Sample {
  heard.get(position - padding) else 0
}

fn Lane.new(padding: Size) -> Lane {
  Lane { padding, heard: proof_only([]), first: 0, kept: List.filled(padding, i32(0)) }
}

fn Lane.end(self) -> Int { @first + @kept.size }

// The position after its last sample that isn't silent, or `first` if they all are.
fn Lane.end_of_sound(self) -> Int {
  @first + if @kept.find_last_where(sample => sample != 0) is some(k) { k + 1 } else { 0 }
}

// Past the lane's end, it's silent.
fn Lane.between(self, from: Int, to: Int) -> List<Sample> {
  require @first <= from <= to and from <= @end()

  var part = copy @kept[from - @first..min(to, @end()) - @first]
  part.grow_to(to - from, 0)
  part
}

// This waits until half of what's kept can go, so that a long backlog isn't moved again and again.
fn Lane.forget_before(edit self, position: Size) {
  require @first <= position <= @end()

  if position - @first < @kept.size / 2 { return }
  @kept.remove_range(0, position - @first)
  @first = position
}

// Everything before `position` has been given out.
pub type Aligner { lanes: List<Lane>, pub readonly position: Size }
  claim every lane in @lanes { lane.first <= @position <= lane.first + lane.kept.size }

pub fn Aligner.new(plan: Plan) -> Aligner {
  Aligner { lanes: plan.padding.map(padding => Lane(padding)), position: 0 }
}

pub fn Aligner.add(edit self, branch: Int, sound: [Sample]) {
  edit lane = @lanes[branch]
  lane.kept.extend(sound)
  lane.heard = proof_only(lane.heard + sound)
}

// Whether the mix can't go on until this branch writes more.
pub fn Aligner.is_waiting_for(self, branch: Int) -> Bool { @lanes[branch].end() == @position }

// Returns each branch's next part, up to `limit` or as far as all of them have got.
pub fn Aligner.take_ready(edit self, limit: Int) -> List<List<Sample>> {
  var end = max(limit, @position)
  for lane in @lanes { end = min(end, lane.end()) }
  from = @position
  parts = @lanes.map(lane => lane.between(from, end))
  for edit lane in @lanes { lane.forget_before(end) }
  @position = end
  parts
}

pub data StoppedShort { branch: Int, missing: Int }

// Returns each branch's last part, once they've all ended. Every branch has to have reached `due`,
// where the input's last sample belongs. The parts go on from there for as long as any has sound.
pub fn Aligner.finish(self, due: Int) -> List<List<Sample>> {
  var end = max(due, @position)
  for branch, lane in @lanes {
    if lane.end() < due { fail StoppedShort { branch, missing: due - lane.end() } }
    end = max(end, lane.end_of_sound())
  }

  @lanes.map(lane => lane.between(@position, end))
}
