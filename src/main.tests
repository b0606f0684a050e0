// These tests run the real main on a simulated machine. The scripts in test/ use real processes.
import server/scenarios { CommandResult, run_command }
import ./fake_filter { with_filters }

fn failure(message: Str) -> CommandResult {
  CommandResult { exit_code: 1, stderr: "bands: {message}\n" }
}

// The simulated machine has no /proc, so each need is found by waiting for a quiet spell.
test "each branch's delay and need are measured" with scenarios {
  with_filters(main, () => {
    result = run_command(
      "measure --rate 16000 " + "a='delay=96 block=64' b='prepend=7 block=441' c=skip=3 d=gain=-1"
    )
    expected = """
      branch  delay  input needed  padding
      a          96      about 64        0
      b           7     about 441       89
      c          -3       about 4       99
      d           0       about 1       96

      Overall delay: 96 samples (6.00 ms), set by a.
      With the wait for input: at least 440 samples (27.50 ms), set by b.

      """
    expect result == CommandResult { stdout: expected }
  })
}

test "a delay that slips by one sample is reported, and gets no padding" with scenarios {
  with_filters(main, () => {
    expected = """
      branch   delay  input needed  padding
      a            5       about 1        -
      b       varies       about 1        -

      The delay of b varies between probes: 20, 20, 20, 19, 19 samples.
      The branches can't be lined up.

      """
    expect run_command("measure a=delay=5 b='delay=20 lose=25000'")
      == CommandResult { exit_code: 3, stdout: expected }
  })
}

test "a block that's longer than the window is reported as such" with scenarios {
  with_filters(main, () => {
    expect run_command("measure --window 100 a=block=101").stdout.contains("  0      over 100")
  })
}

test "a branch that can't be measured is named, with the reason" with scenarios {
  with_filters(main, () => {
    expect run_command("measure a=delay=1 b=gain=0")
      == failure("b: the click didn't come out, or comes later than --window allows")
    expect run_command("measure --window 100 a=delay=99")
      == failure("a: its output hadn't died away by the end of --window")
    expect run_command("measure --window 100 a=prepend=101")
      == failure("a: its output got more than --window samples ahead of its input")
    expect run_command("measure a=hang=1") == failure("a: a probe took longer than --timeout")
  })
}

test "a branch that fails has its last words shown, and the others are stopped" with scenarios {
  with_filters(main, () => {
    expect run_command("measure --timeout 100h a=hang=1 b=code=3") == CommandResult {
      exit_code: 1,
      stderr: "filter: out of tune\nbands: b: it exited with code 3\n",
    }
  })
}

test "a wrong command line is refused" with scenarios {
  with_filters(main, () => {
    line = each("", "measure", "measure cat", "measure a=cat a=cat", "measure --probes 1 a=cat")
    expect run_command(line).exit_code == 2
  })
}
