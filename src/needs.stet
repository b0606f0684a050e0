// Measures how much input a branch needs before it answers, by giving it a little at a time and
// watching it until it either answers or goes back to waiting.
import tasks
import ./activity
import ./branches { Branch, Setup }
import ./pipes { Pipes }

const poll_interval = 2ms

pub type Need =
  | found(Answer)
  // It didn't answer to a whole window, and may be waiting for the end of input.
  | over_window(window: Int, is_exact: Bool)
  | never_at_rest  // It stayed busy for the whole timeout, so there's no telling.

pub data Answer {
  needed: Int,      // the fewest samples that got any output
  block: Int,       // how many it works on at a time, as far as the rig can tell
  unprompted: Int,  // the samples that it wrote before it had any input, which aren't an answer
  is_exact: Bool,   // false if the rig had to take a quiet spell as a sign of waiting
} where 1 <= needed <= block

// Whether the rig had to take a quiet spell as a sign of waiting. The need may then be too high.
pub fn Need.is_guess(self) -> Bool {
  match self {
    :found(answer) => not answer.is_exact
    :over_window(_, is_exact) => not is_exact
    :never_at_rest => false
  }
}

// How much silence to send after a sound, to be sure that a branch's whole response comes out. The
// last block may be dropped if it isn't full, so that comes on top of the window.
pub fn Need.silence_to_flush(self, window: Int) -> Int {
  window + if self is :found(answer) { answer.block } else { window }
}

pub fn measure(branch: Branch, setup: Setup) -> Need {
  var prober = Prober { branch, setup }
  need = prober.search() catch NeverAtRest(_) { :never_at_rest }
  if edit prober.run is some(run) { run.pipes.stop() }
  need
}

// Returns the smallest count, from 1 to `limit`, that's enough. After a count that isn't enough, it
// only asks about larger ones.
pub fn smallest<E>(limit: Int, is_enough: fn(Int) -> Bool fails E) -> Int? {
  var too_few = 0, enough = 1
  while not is_enough(enough) {
    if enough >= limit { return none }
    too_few = enough
    enough = min(enough * 2, limit)
  }

  while enough - too_few > 1 {
    middle = (too_few + enough) / 2
    if is_enough(middle) { enough = middle } else { too_few = middle }
  }

  enough
}

data NeverAtRest {}

type Prober {
  branch: Branch,
  setup: Setup,
  run: Run? = none,  // A run that hasn't answered yet can be given more, which saves a start.
  unprompted: Int = 0,
  is_exact: Bool = true,
}

type Run { pipes: Pipes, sent: Int = 0, received: Int = 0 }

fn Prober.search(edit self) -> Need {
  limit = @setup.window
  needed = smallest(limit, count => @answers_to(count)) else return :over_window(limit, @is_exact)
  block = @find_block(needed)
  :found(Answer { needed, block, unprompted: @unprompted, is_exact: @is_exact })
}

// A branch that starts with silence in its block answers early, so its need may be far less than a
// block. The size of its second answer shows that. If there's none, it's given a window.
fn Prober.find_block(edit self, needed: Int) -> Int {
  first = @output_for(needed)
  var more = needed
  loop {
    second = @output_for(needed + more) - first
    if second > 0 { return max(second, needed) }
    if more >= @setup.window { return more }
    more = min(2 * more, @setup.window)
  }
}

// How many samples the branch writes in all, before it waits for more input than `count`.
fn Prober.output_for(edit self, count: Int) -> Int {
  @give(count)
  edit run = @run else panic("it has just been given input")
  run.watch_until_waiting(@setup, edit @is_exact)
  run.received
}

// Brings the branch's input up to `count` samples in all.
fn Prober.give(edit self, count: Int) {
  if @run is none { @start() }
  edit run = @run else panic("it has just been started")
  run.pipes.send(List.filled(count - run.sent, i32(0)))
  run.sent = count
}

fn Prober.answers_to(edit self, count: Int) -> Bool {
  @give(count)
  edit run = @run else panic("it has just been given input")
  if not run.watch(@setup, edit @is_exact) { return false }

  run.pipes.stop()
  @run = none
  true
}

fn Prober.start(edit self) {
  @run = Run { pipes: Pipes.start([@branch], @setup, :kept_for_failure, forever) }
  edit run = @run else panic("it has just been started")
  run.watch_until_waiting(@setup, edit @is_exact)
  @unprompted = run.received
}

// Takes all that the branch will write without more input.
fn Run.watch_until_waiting(edit self, setup: Setup, edit is_exact: Bool) {
  began = Clock.monotonic()
  while @watch(setup, edit is_exact) {
    if Clock.monotonic() - began >= setup.timeout { fail NeverAtRest {} }
  }
}

// Returns true as soon as the branch writes a sample, or false once it's waiting for more input.
fn Run.watch(edit self, setup: Setup, edit is_exact: Bool) -> Bool {
  began = Clock.monotonic()
  var quiet_since = began
  received_before = @received
  pid = @pipes.pid(0)
  loop {
    before = activity.look(pid)
    @pipes.wait_for(poll_interval)
    while @pipes.next() is some((_, sound)) { @received += sound.size }
    if @received > received_before { return true }

    // If the pipes are clear between two looks, and no thread has run, nothing is on its way.
    is_in_transit = @pipes.is_in_transit(0)
    after = activity.look(pid)
    is_still = after == before and not is_in_transit
    now = Clock.monotonic()
    match after.activity() {
      :waiting_for_input => if is_still { return false }
      :unsure => if is_still and now - quiet_since >= setup.settle {
        is_exact = false
        return false
      }
      // One busy look may be a housekeeping thread's tick, which would never leave a quiet spell.
      :busy => if before.activity() is :busy { quiet_since = now }
    }

    if now - began >= setup.timeout { fail NeverAtRest {} }
  }
}
