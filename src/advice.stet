// Looks for delays and inversions that lower the worst loss.
import ./responses { Decibels, Pitch, Setting }

const least_improvement: Decibels = 1.0
const longest_moves_per_second = 100  // A branch may move by 10 ms.

// A setting for each branch, and the worst loss that they give.
pub data Advice { settings: List<Setting>, loss: Decibels }

// Delays or moves, in samples, from `low` to `high` inclusive.
data Span { low: Int, high: Int }

fn Span.has(self, samples: Int) -> Bool { @low <= samples <= @high }

fn Span.less(self, samples: Int) -> Span { Span { low: @low - samples, high: @high - samples } }

fn Span.overlap(self, other: Span) -> Span {
  Span { low: max(@low, other.low), high: min(@high, other.high) }
}

// `pitches` are those that count, and `spans` are the delays that each branch may be given.
type Search { pitches: List<Pitch>, spans: List<Span> }

pub fn find(pitches: [Pitch], current: [Setting], rate: Int, window: Size) -> Advice? {
  require current.size > 0 and current.all(setting => -window <= setting.delay <= window)

  reach = rate / longest_moves_per_second
  spans = List.filled_by(current.size, branch => {
    delay = current[branch].delay
    move = if branch == 0 { 0 } else { reach }
    Span { low: delay - move, high: delay + move }.overlap(Span { low: -window, high: window })
  })

  now = Advice { settings: current, loss: (try responses.worst(pitches, current)).loss }
  search = Search { pitches: pitches.filter(pitch => pitch.counts()), spans }
  best = search.refine(now)
  if now.loss - best.loss >= least_improvement { best } else { none }
}

fn Search.rated(self, take settings: List<Setting>) -> Advice {
  worst = responses.worst(@pitches, settings) else panic("some pitch counts")
  Advice { settings, loss: worst.loss }
}

// Moves each branch but the first in turn, until that no longer helps.
fn Search.refine(self, take start: Advice) -> Advice {
  var best = start
  loop {
    loss_before = best.loss
    for branch in 1..@spans.size { best = @best_move(best, branch) }
    if best.loss == loss_before { return best }
  }
}

// Tries every delay and sign for one branch, smallest moves first.
fn Search.best_move(self, start: Advice, branch: Int) -> Advice {
  moves = @spans[branch].less(start.settings[branch].delay)
  var best = copy start, trial = copy start.settings, culprit = 0
  for distance in 0..=max(-moves.low, moves.high) {
    for (move, flips) in [
      (-distance, false),
      (distance, false),
      (-distance, true),
      (distance, true),
    ] {
      if not moves.has(move) { continue }
      trial[branch] = start.settings[branch].moved(move, flips)

      // The pitch that ruled out one trial usually rules out the next.
      if @pitches[culprit].loss(trial) >= best.loss { continue }
      if @pitches.find_where(pitch => pitch.loss(trial) >= best.loss) is some(index) {
        culprit = index
      } else {
        best = @rated(trial)
      }
    }
  }

  best
}
