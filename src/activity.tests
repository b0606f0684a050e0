import system { FakeDisk }

data FakeThread { pid: Int, id: Int, state: Str, waits_in: Str, children: Str = "" }

fn proc_with(threads: [FakeThread]) -> FakeDisk {
  var disk = FakeDisk.new()
  for thread in threads {
    folder = "/proc/{thread.pid}/task/{thread.id}"
    disk.files["{folder}/status"] = status_of(thread.state, 3).bytes
    disk.files["{folder}/wchan"] = thread.waits_in.bytes
    disk.files["{folder}/children"] = thread.children.bytes
  }

  disk
}

fn status_of(state: Str, switches: Int) -> Text {
  "Name:\tState: R\nState:\t{state}\nvoluntary_ctxt_switches:\t{switches}\n"
    + "nonvoluntary_ctxt_switches:\t1\n"
}

// The activity of `cat | filter`, where the filter has these threads.
fn activity_with(filter: [(Str, Str)]) -> Activity {
  var threads: List<FakeThread> = [
    FakeThread { pid: 10, id: 10, state: "S (sleeping)", waits_in: "do_wait", children: "11 12 " },
    FakeThread { pid: 11, id: 11, state: "S (sleeping)", waits_in: "anon_pipe_read" },
  ]
  for index, (state, waits_in) in filter {
    threads.push(FakeThread { pid: 12, id: 12 + index, state, waits_in })
  }

  with Fs, Disk, FileInfo, FileControl = proc_with(threads) { look(10).activity() }
}

test "a pipeline waits for input when each of its processes is blocked" {
  expect activity_with([("S", each("pipe_read", "pipe_wait"))]) == :waiting_for_input
  expect activity_with([("Z (zombie)", "0")]) == :waiting_for_input
}

test "one thread at work makes the branch busy" {
  expect activity_with([("S", "pipe_read"), (each("R (running)", "D", "T"), "0")]) == :busy
  expect activity_with([("S", "hrtimer_nanosleep")]) == :busy
}

test "a sleep that a timer might end is unsure" {
  sleep = each("futex_wait", "do_epoll_wait", "hrtimer_nanosleep", "0")
  expect activity_with([("S", "pipe_read"), ("S", sleep)]) == :unsure
}

test "a process that /proc doesn't show is unsure" { expect activity_with([]) == :unsure }

test "a thread that has run and gone back to sleep looks different" {
  expect parse_thread(1, status_of("S", 3), "pipe_read", true)
    != parse_thread(1, status_of("S", 4), "pipe_read", true)
}
