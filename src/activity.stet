// Asks Linux what a branch's processes are doing. From outside, a branch that needs more input
// looks the same as one that's still thinking, but /proc can tell them apart.
import io

type State =
  | working  // It will go on by itself.
  | blocked  // Only a pipe or one of the branch's own processes can wake it, or it has ended.
  | asleep   // A timer might wake it too.

// A thread that has run at all has a new count of context switches, voluntary or forced.
type Thread { id: Int, state: State, switches: (Int, Int) }

// The threads can't all be read at the same instant, and one may wake another in between. So trust
// a snapshot only if the next one is equal to it.
pub type Snapshot { threads: List<Thread>? }

pub type Activity = busy | waiting_for_input | unsure

pub fn Snapshot.activity(self) -> Activity {
  threads = @threads else return :unsure
  if threads.any(thread => thread.state is :working) { return :busy }
  if threads.all(thread => thread.state is :blocked) { :waiting_for_input } else { :unsure }
}

// Looks at every thread of the process and its descendants. If /proc won't say, or one of them ends
// meanwhile, the snapshot is unsure.
pub fn look(pid: Int) -> Snapshot {
  Snapshot { threads: read_tree(pid) catch _ { none } }
}

fn read_tree(root: Int) -> List<Thread>? {
  var threads = List<Thread>(), pids: List<Int> = [root]
  while pids.pop() is some(pid) {
    names = io.list_names("/proc/{pid}/task")
    for name in names {
      id = try name.to_int()
      folder: Path = "/proc/{pid}/task/{id}"

      // The order matters. If the switches were counted first, the thread could then run and block
      // again, and would seem never to have moved.
      waits_in = io.read_text("{folder}/wchan")
      status = io.read("{folder}/status").utf8_lossy()
      threads.push(try parse_thread(id, status, waits_in, is_alone: names.size == 1))
      for child in io.read_text("{folder}/children").words() { pids.push(try child.to_int()) }
    }
  }

  threads
}

fn parse_thread(id: Int, status: Str, waits_in: Str, is_alone: Bool) -> Thread? {
  voluntary = try field(status, "voluntary_ctxt_switches:")?.to_int()
  forced = try field(status, "nonvoluntary_ctxt_switches:")?.to_int()
  state = state_of(try field(status, "State:"), waits_in, is_alone)
  Thread { id, state, switches: (voluntary, forced) }
}

fn field(status: Str, label: Str) -> Str? {
  line = try status.lines().first_where(line => line.starts_with(label))
  line[label.size..].words().first()
}

// `waits_in` is the kernel function in which the thread sleeps. Its name varies between versions of
// Linux, and one that isn't known here only makes the answer unsure.
fn state_of(letter: Str, waits_in: Str, is_alone: Bool) -> State {
  if letter is "Z" | "X" { return :blocked }
  if letter != "S" { return :working }
  if waits_in.contains("pipe_") or waits_in == "do_wait" { return :blocked }

  // A process's only thread goes on with the work after a nap. One of several may just be a
  // language's housekeeping, which naps for ever.
  if is_alone and waits_in.contains("nanosleep") { :working } else { :asleep }
}
