// Looks for delays and inversions that lower the worst loss.
import random
import ./fourier
import ./phasors { Phasor }
import ./responses { Decibels, Pitch, Setting }

const least_improvement: Decibels = 1.0
const longest_moves_per_second = 100  // A branch may move by 10 ms.
const good_enough: Decibels = 0.5

// These keep the search to a few seconds.
const max_rounds = 8
const max_shakes = 500
const max_work = 60_000_000
const watched_per_octave = 24  // at first, and only with over two branches

// A setting for each branch, and the worst loss that they give.
pub data Advice { settings: List<Setting>, loss: Decibels }

// Delays or moves, in samples, from `low` to `high` inclusive.
data Span { low: Int, high: Int }

fn Span.has(self, samples: Int) -> Bool { @low <= samples <= @high }

fn Span.size(self) -> Int { @high - @low + 1 }

fn Span.less(self, samples: Int) -> Span { Span { low: @low - samples, high: @high - samples } }

fn Span.overlap(self, other: Span) -> Span {
  Span { low: max(@low, other.low), high: min(@high, other.high) }
}

// Trying each move at every pitch would take minutes. So trials are rated at the watched pitches,
// which may make one look better than it is, and what comes of them is then checked at all.
type Search {
  rate: Int,
  pitches: List<Pitch>,  // those that count, from the lowest up
  watched: List<Pitch>,  // some of those, in any order
  spans: List<Span>,     // the delays that each branch may be given
  work: Int = 0,         // how many times a branch has been tried at a pitch
}

pub fn find(pitches: [Pitch], current: [Setting], rate: Int, window: Size) -> Advice? {
  require current.size > 0 and current.all(setting => -window <= setting.delay <= window)

  // Advice gives the loss that it promises, which is at least 1.0 dB less than the present one.
  claim if result is some(advised) {
    responses.worst(pitches, advised.settings) is some(after)
      and responses.worst(pitches, current) is some(before)
      and after.loss == advised.loss
      and before.loss - after.loss >= 1.0
  }

  // So no pitch that counts loses more than that.
  claim if result is some(advised) {
    every pitch in pitches {
      if pitch.counts() { pitch.loss(advised.settings) <= advised.loss }
    }
  }

  claim if result is some(advised) { is_allowed(advised.settings, current, rate, window) }

  reach = rate / longest_moves_per_second
  spans = List.filled_by(current.size, branch => {
    delay = current[branch].delay
    move = if branch == 0 { 0 } else { reach }
    Span { low: delay - move, high: delay + move }.overlap(Span { low: -window, high: window })
  })

  now = Advice { settings: current, loss: (try responses.worst(pitches, current)).loss }
  var search = Search(pitches.filter(pitch => pitch.counts()), spans, rate)

  // The search only proposes, so nothing that's promised here depends on how it works.
  settings = search.run(now).settings
  if not is_allowed(settings, current, rate, window) { panic("the search keeps to the spans") }
  loss = (try responses.worst(pitches, settings)).loss
  if now.loss - loss >= least_improvement { Advice { settings, loss } } else { none }
}

// The first branch stays as it is, no other moves by over 10 ms, and --delay accepts every delay.
fn is_allowed(settings: [Setting], current: [Setting], rate: Int, window: Size) -> Bool {
  settings.size == current.size
    and settings.first() == current.first()
    and every branch, setting in settings {
      setting.delay.abs() <= window and 100 * (setting.delay - current[branch].delay).abs() <= rate
    }
}

// With two branches there are few enough moves to watch every pitch, and so to find the best.
fn Search.new(take pitches: List<Pitch>, take spans: List<Span>, rate: Int) -> Search {
  scale = Set.of(responses.scale(rate, watched_per_octave))
  watched = pitches.filter(pitch => spans.size == 2 or scale.has(pitch.hz))
  Search { rate, pitches, watched, spans }
}

fn Search.rated(self, take settings: List<Setting>) -> Advice {
  worst = responses.worst(@watched, settings) else panic("some pitch is watched")
  Advice { settings, loss: worst.loss }
}

// Rates the settings at every pitch, and watches the worst from now on.
fn Search.checked(edit self, take settings: List<Setting>) -> Advice {
  worst = responses.worst(@pitches, settings) else panic("some pitch counts")
  @work += @pitches.size * settings.size
  if not @watched.any(pitch => pitch.hz == worst.hz) {
    @watched.push(@pitches[@pitches.partition_point(pitch => pitch.hz < worst.hz)])
  }

  Advice { settings, loss: worst.loss }
}

fn Search.run(edit self, now: Advice) -> Advice {
  if @spans.size == 2 { return @best_move(now, [1]) }

  // With several holes, no one move may lower the worst. So this also starts afresh from each end.
  rising = @by_pitch()
  groups = groups_of(rising)
  var best = @refine(now.settings, groups)
  for order in [rising.reversed(), rising] {
    found = @refine(@chain(order, now.settings[0]), groups)
    if found.loss < best.loss { best = found }
  }

  @shake(best, groups)
}

// If a bank's exact cure is out of reach, several crossovers have to give a little at once. So this
// knocks some groups out of place and refines again. The seed is fixed, so that advice is
// repeatable.
fn Search.shake(edit self, take start: Advice, groups: [List<Int>]) -> Advice {
  var best = start, rng = random.new(1), shuffled = copy groups
  for _ in 0..max_shakes {
    if best.loss <= good_enough or @work > max_work { break }
    var settings = copy best.settings
    for group in shuffled.first_items(2) {
      moves = @moves_for(settings, group)
      move = moves.low + rng.below(moves.size())
      flips = rng.below(2) == 0
      for branch in group { settings[branch] = settings[branch].moved(move, flips) }
    }

    rng.shuffle(edit shuffled)
    found = @refine(settings, shuffled)
    if found.loss <= best.loss { best = found }
  }

  best
}

// The branches, in order of the pitch at which each has its largest share.
fn Search.by_pitch(self) -> List<Int> {
  List.filled_by(@spans.size, branch => branch).sorted_by(branch => {
    strongest = @pitches.max_by(pitch => pitch.share(branch, Setting { delay: 0 }).magnitude())
    strongest?.hz else panic("some pitch counts")
  })
}

// What's worth moving as one: any branch, or all those on one side of a crossover, which leaves the
// other crossovers as they are. The first branch is in no group.
fn groups_of(rising: [Int]) -> List<List<Int>> {
  var groups = List<List<Int>>()
  for index in 1..rising.size {
    groups.push_unique([index])
    groups.push_unique(if rising[..index].has(0) { rising[index..] } else { rising[..index] })
  }

  groups
}

// Adds one branch at a time, in phase with those before it. That only fixes their delays relative
// to each other, so `slack` has the moves that would bring them all within their spans.
fn Search.chain(self, order: [Int], first: Setting) -> List<Setting> {
  var settings = List.filled(order.size, Setting { delay: 0 })
  var slack = @spans[order[0]]
  var sums = @pitches.map(pitch => pitch.share(order[0], settings[order[0]]))
  for branch in order[1..] {
    span = @spans[branch]
    setting =
      @best_fit(branch, sums, Span { low: span.low - slack.high, high: span.high - slack.low })
    slack = slack.overlap(span.less(setting.delay))
    for k, pitch in @pitches { sums[k] = sums[k].plus(pitch.share(branch, setting)) }
    settings[branch] = setting
  }

  flips = settings[0].is_inverted != first.is_inverted
  settings.map(setting => setting.moved(slack.low, flips))
}

// The delay and sign at which a branch agrees most with `sums`, which has an item for each pitch.
// Each octave has an equal say, or the noise at the many high pitches would outweigh a low
// crossover.
fn Search.best_fit(self, branch: Int, sums: [Phasor], delays: Span) -> Setting {
  var best = Setting { delay: delays.low }, most = 0.0
  var terms = List.filled(@pitches[@pitches.size - 1].hz + 1, Phasor {})
  for first in delays.low..=delays.high by fourier.piece_size {
    for k, pitch in @pitches {
      share = pitch.share(branch, Setting { delay: first })
      terms[pitch.hz] = share.times(sums[k].conjugate()).scaled(1.0 / F64(pitch.hz))
    }

    count = min(delays.high + 1 - first, fourier.piece_size)
    for move, total in fourier.transform(terms, count, @rate) {
      if total.real.abs() > most {
        best = Setting { delay: first + move, is_inverted: total.real < 0.0 }
        most = total.real.abs()
      }
    }
  }

  best
}

// Descends again whenever a check finds a hole that wasn't watched.
fn Search.refine(edit self, start: [Setting], groups: [List<Int>]) -> Advice {
  var best = @checked(start), latest = copy best
  for _ in 0..max_rounds {
    hoped = @descend(latest, groups)
    latest = @checked(hoped.settings)
    if latest.loss < best.loss { best = latest }
    if latest.loss == hoped.loss or @work > max_work { break }
  }

  best
}

// Moves each group in turn, until that no longer helps.
fn Search.descend(edit self, take start: Advice, groups: [List<Int>]) -> Advice {
  var best = start
  loop {
    loss_before = best.loss
    for group in groups { best = @best_move(best, group) }
    if best.loss == loss_before { return best }
  }
}

// The moves that keep all of a group within their spans.
fn Search.moves_for(self, settings: [Setting], group: [Int]) -> Span {
  var moves = @spans[group[0]].less(settings[group[0]].delay)
  for branch in group {
    moves = moves.overlap(@spans[branch].less(settings[branch].delay))
  }

  moves
}

// Tries every move and sign for a group of branches, smallest moves first.
fn Search.best_move(edit self, start: Advice, group: [Int]) -> Advice {
  moves = @moves_for(start.settings, group)
  var best = copy start, trial = copy start.settings
  for distance in 0..=max(-moves.low, moves.high) {
    for flips in [false, true] {
      for move in [-distance, distance] {
        if not moves.has(move) { continue }
        for branch in group { trial[branch] = start.settings[branch].moved(move, flips) }
        if @beats(trial, best.loss) { best = @rated(trial) }
      }
    }
  }

  best
}

// A pitch that rules out one trial is likely to rule out the next, so it goes to the front.
fn Search.beats(edit self, trial: [Setting], loss: Decibels) -> Bool {
  culprit = @watched.find_where(pitch => pitch.loss(trial) >= loss) else return true
  for index in reverse 0..culprit { @watched.swap(index, index + 1) }
  @work += (culprit + 1) * trial.size
  false
}
