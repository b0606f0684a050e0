// Runs branches as child processes, and moves samples to and from them. No call waits for any one
// branch, so a full pipe can't hold up the others.
import children { Children }
import exec
import net
import tasks
import ./branches { Branch, BranchError, Problem, Setup }
import ./samples { Decoder, Sample }

const max_last_words = 2000

// Where the branches' standard error goes. Probes start a branch many times over, so they only
// show what it said if it fails.
pub type Messages = shown | kept_for_failure

// Dropping this kills the branches, and everything that they've started.
pub type Pipes {
  setup: Setup,
  children: Children<Int>,
  pipes: List<Pipe>,
  bytes_sent: Int = 0,
  is_closing: Bool = false,
}

type Pipe {
  name: Text,
  decoder: Decoder,
  backlog: List<u8> = [],  // input that has to wait until the branch has taken what came before
  surplus: Int = 0,        // its output so far, less its input
  last_words: List<u8> = [],
}

// Each branch is stopped, and fails, if it's still running after `timeout`.
pub fn Pipes.start(all: [Branch], setup: Setup, messages: Messages, timeout: Duration) -> Pipes {
  options = exec.Start {
    input: :pipe,
    output: :pipe,
    error: if messages is :shown { :inherit } else { :pipe },
    group: :tree(0s),
  }

  // With no room to queue, `send` takes new input only when all the earlier input is written.
  var running = Children<Int>.new(0)
  for index, branch in all {
    started = exec.start(exec.any_program("/bin/sh", ["-c", "--", branch.command]), options)
    if not running.add(index, started, timeout) { panic("each branch has its own index") }
  }

  pipes = all.map(branch => Pipe { name: branch.name, decoder: Decoder(setup.format) })
  Pipes { setup, children: running, pipes }
}

// Queues the sound for every branch.
pub fn Pipes.send(edit self, sound: [Sample]) {
  bytes = @setup.format.encode(sound)
  @bytes_sent += bytes.size
  for index in 0..@pipes.size {
    @pipes[index].backlog.extend(bytes)
    @pipes[index].surplus -= sound.size
    @hand_over(index)
  }
}

// Ends each branch's input, once it has taken all that's queued.
pub fn Pipes.close(edit self) {
  @is_closing = true
  for index in 0..@pipes.size { @hand_over(index) }
}

fn Pipes.hand_over(edit self, index: Int) {
  // A branch's input isn't ended while some of it, such as the flush, has yet to be queued.
  claim before Children<Int>.close(_, _) {
    (old @pipes)[index].backlog.is_empty() or Children<Int>.send returned :queued
  }

  edit backlog = @pipes[index].backlog
  if not backlog.is_empty() {
    match @children.send(index, backlog) {
      :queued => backlog.clear()
      // A branch that has closed its input keeps its backlog too, which holds the mix's input back.
      :full | :closed => return
    }
  }

  if @is_closing { @children.close(index) }
}

pub fn Pipes.size(self) -> Size { @pipes.size }

// Whether the branch is so far behind with its input that more would only pile up.
pub fn Pipes.has_backlog(self, index: Int) -> Bool { not @pipes[index].backlog.is_empty() }

// Whether some of the branch's input has yet to be written, or some of its output to be read. On a
// busy machine, a short wait can run out before it has done either.
pub fn Pipes.is_in_transit(self, index: Int) -> Bool {
  child = @children.child(index) else return false
  (Exec.stream(child, :input) is some(input) and Net.bytes_written(input) < @bytes_sent)
    or (Exec.stream(child, :output) is some(output) and Net.peek(output) is :has_input)
}

// How many more samples the branch has written than it has been sent.
pub fn Pipes.surplus(self, index: Int) -> Int { @pipes[index].surplus }

// Whether every branch has ended well, and all of its output has been taken.
pub fn Pipes.is_finished(self) -> Bool { @children.is_empty() }

// Writes and reads until something has happened. Canceling it loses nothing.
pub fn Pipes.wait(edit self) { @children.wait() }

// The task was canceled, as it is when another branch's probe has failed.
pub data Canceled {}

pub fn Pipes.wait_for(edit self, limit: Duration) {
  tasks.limit_waits(limit, () => @wait())
  if tasks.is_canceled() { fail Canceled {} }
}

// Kills the branches, and waits until they're gone.
pub fn Pipes.stop(edit self) { @children.stop_all() }

// The process ID of a branch's shell, or 0 if it's gone.
pub fn Pipes.pid(self, index: Int) -> Int {
  @children.child(index).map(child => Exec.pid(child)) else 0
}

// Returns the next output that `wait` has read, with the index of its branch.
pub fn Pipes.next(edit self) -> (Int, List<Sample>)? {
  claim if succeeds {
    every Pipes.problem_at_end returned problem { problem is none }
  }

  while @children.next() is some(event) {
    match event {
      :output(index, bytes) => return (index, @pipes[index].receive(bytes, @setup.window))
      :error(index, bytes) => @pipes[index].keep_last_words(bytes)
      :writable(index) => @hand_over(index)
      :exited(index, ending) => if @problem_at_end(index, ending) is some(problem) {
        fail @pipes[index].error(problem)
      }
    }
  }

  none
}

fn Pipes.problem_at_end(self, index: Int, ending: exec.RunResult) -> Problem? {
  // This is the only way for a branch to end well.
  claim (result is none)
    == (ending.status is :exited(0)
      and ending.complete
      and @is_closing
      and not @pipes[index].decoder.is_mid_sample())

  match ending.status {
    :exited(0) if not ending.complete => :left_work_behind
    :exited(0) if not @is_closing => :ended_early
    :exited(0) if @pipes[index].decoder.is_mid_sample() => :half_sample
    :exited(0) => none
    :exited(code) => :exited(code)
    :killed(signal) => :killed(signal)
    :timed_out => :timed_out
    :needs_terminal => :not_started("it needs the terminal")
    :not_runnable => :not_started("/bin/sh isn't a program")
    :failed(reason) => :not_started("{reason}")
    :too_large | :canceled => panic("output has no limit, and no branch is asked to stop")
  }
}

// Without the limit, a branch that writes without reading would fill the memory.
fn Pipe.receive(edit self, bytes: [u8], max_surplus: Int) -> List<Sample> {
  sound = @decoder.decode(bytes)
  @surplus += sound.size
  if @surplus > max_surplus { fail @error(:flooded) }
  sound
}

fn Pipe.keep_last_words(edit self, bytes: [u8]) {
  @last_words.extend(bytes)
  @last_words = copy @last_words.last_items(max_last_words)
}

fn Pipe.error(self, problem: Problem) -> BranchError {
  BranchError { name: @name, problem, last_words: @last_words.utf8_lossy() }
}
