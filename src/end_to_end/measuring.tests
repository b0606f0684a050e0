// The probes and the report, and branches that fail while they are measured.
import server/scenarios { CommandResult, run_command, start_command }
import ./runs { with_bands }

fn failure(message: Str) -> CommandResult {
  CommandResult { exit_code: 1, stderr: "bands: {message}\n" }
}

// The simulated machine has no /proc, so each need is found by waiting for a quiet spell.
test "each branch's delay and need are measured" with scenarios {
  with_bands(() => {
    result = run_command(
      "measure --rate 16000 " + "a='delay=96 block=64' b='prepend=7 block=441' c=skip=3 d=gain=-1"
    )
    expected = """
      branch  delay  input needed  padding
      a          96      about 64        0
      b           7     about 441       89
      c          -3       about 4       99
      d           0       about 1       96

      Overall delay: 96 samples (6.00 ms), set by a.
      With the wait for input: about 440 samples (27.50 ms), set by b.

      """
    expect result == CommandResult { stdout: expected }
  })
}

test "the report names the first of the slowest branches, wherever it's listed" with scenarios {
  with_bands(() => {
    (a, b, c, slowest) = each((9, 2, 8, "a"), (2, 9, 8, "b"), (8, 2, 9, "c"), (2, 9, 9, "b"))
    branches = "a=delay={a} b=delay={b} c=delay={c}"
    line = "\nOverall delay: 9 samples, set by {slowest}.\n"
    expect run_command("measure --window 100 {branches}").stdout.contains(line)
    expect run_command("mix --window 100 {branches}", input: "").stderr.contains(line)
  })
}

test "a delay that slips by one sample is reported, and gets no padding" with scenarios {
  with_bands(() => {
    expected = """
      branch   delay  input needed  padding
      a            5       about 1        -
      b       varies       about 1        -

      The delay of b varies between probes: 20, 20, 20, 19, 19 samples.
      The branches can't be lined up, unless you state each varying delay with --delay.

      """
    expect run_command("measure a=delay=5 b='delay=20 lose=25000'")
      == CommandResult { exit_code: 3, stdout: expected }
  })
}

test "there are as many probes as were asked for, and each is reported" with scenarios {
  with_bands(() => {
    count = each(2, 5, 6, 12)
    result = run_command("measure --window 100 --probes {count} a='delay=1 lose=5000'")
    expect result.exit_code == 3
    expect result.stdout.contains("between probes: 1{", 0".repeat(count - 1)} samples.")
  })
}

test "without /proc, a need is never given as a fact, within the window or over it" with scenarios {
  with_bands(() => {
    block = each(1, 2, 99, 100, 101, 150)
    need = if block <= 100 { "about {block}" } else { "maybe over 100" }
    report = run_command("measure --window 100 a=block={block}").stdout
    expect report.contains("  {need}  ")

    // The wait can't be less than the overall delay, so only a longer one is a guess.
    wait = if block == 1 { "at least 0" } else { "about {min(block - 1, 100)}" }
    expect report.contains("With the wait for input: {wait} sample")
  })
}

test "a delay may reach the last quarter of the window, but not enter it" with scenarios {
  with_bands(() => {
    expect run_command("measure --window 100 a=delay=76").stdout.contains("Overall delay: 76 ")
    expect run_command("measure --window 100 a=delay=77")
      == failure("a: its output hadn't died away by the end of --window")
  })
}

test "the report says if the probes heard a branch after the window" with scenarios {
  with_bands(() => {
    expected = """
      branch  delay  input needed  padding
      fits        0       about 1        0
      late        0       about 1        0
      noisy       0       about 1        0

      The probes heard late still sounding after --window.
      Overall delay: 0 samples, set by fits.
      With the wait for input: at least 0 samples, set by fits.

      """
    expect run_command("measure --window 100 --probes 7 fits=faint=100 late=faint=101 noisy=hiss=3")
      == CommandResult { stdout: expected }
  })
}

test "any one probe is enough to hear a branch after the window" with scenarios {
  with_bands(() => {
    at = 4096 + each(0..3) * 7919 + 101
    report = run_command("measure --window 100 --probes 3 a='thump=500 at={at}'").stdout
    expect report.contains("The probes heard a still sounding after --window.")
  })
}

test "a branch may get a whole window ahead of its input" with scenarios {
  with_bands(() => {
    expect run_command("measure --window 100 a=prepend=100").stdout.contains("Overall delay: 100 ")
  })
}

test "an inversion is noted after the branch's stated delay" with scenarios {
  with_bands(() => {
    notes = """
      The delay of a is taken as 0 samples, as --delay says.
      The output of a is inverted, as --invert says.
      The delay of b is taken as 0 samples, as --delay says.
      Overall
      """
    result = run_command("measure --window 16 --invert a --delay b=0 --delay a=0 a=gain=1 b=gain=1")
    expect result.exit_code == 0 and result.stdout.contains(notes)
  })
}

test "--level sets the size of the click" with scenarios {
  with_bands(() => {
    expect run_command("measure --window 16 --level -24 a=gate=2069").exit_code == 0
    expect run_command("measure --window 16 --level -24 a=gate=2068").exit_code == 1
  })
}

test "any one probe that reaches full scale gets the branch's last note" with scenarios {
  with_bands(() => {
    loud = each("gain=-2", "gain=-1 boost=4096", "gain=-1 boost=35772")
    arguments = "--window 16 --invert b a=gain=1 b='{loud}'"
    notes = """


      The output of b is inverted, as --invert says.
      The click reached full scale in b: try a lower --level.
      Overall
      """
    result = run_command("measure {arguments}")
    expect result.exit_code == 0 and result.stdout.contains(notes)
    expect not run_command("measure --level -7 {arguments}").stdout.contains("full scale")
  })
}

test "a branch that can't be measured is named, with the reason" with scenarios {
  with_bands(() => {
    expect run_command("measure a=delay=1 b=gain=0")
      == failure("b: the click didn't come out, or comes later than --window allows")
    expect run_command("measure --window 100 a=delay=99")
      == failure("a: its output hadn't died away by the end of --window")
    expect run_command("measure --window 100 a=prepend=101")
      == failure("a: its output got more than --window samples ahead of its input")
    expect run_command("measure a=hang=1") == failure("a: a probe took longer than --timeout")
  })
}

test "a branch that keeps writing without reading runs into the timeout" with scenarios {
  with_bands(() => {
    process = start_command("measure --timeout 1s a='stop=0 tick=50'")
    expect process.wait_for_exit(10s) == 1
    expect process.stderr() == "bands: a: a probe took longer than --timeout\n"
  })
}

// The branch gets stuck before its first answer or after it, and is silent or writes at some pace.
test "wherever a branch gets stuck, measuring ends within a few timeouts" (
  answered: u8,
  tick_ms: u8,
) with scenarios {
  with_bands(() => {
    process = start_command("measure --timeout 1s a='stop={answered % 4} tick={tick_ms} hang=1'")
    expect process.wait_for_exit(5s) == 1
    expect process.stderr() == "bands: a: a probe took longer than --timeout\n"
  })
}

test "a branch that fails has its last words shown, and the others are stopped" with scenarios {
  with_bands(() => {
    expect run_command("measure --timeout 100h a=hang=1 b=code=3") == CommandResult {
      exit_code: 1,
      stderr: "filter: out of tune\nbands: b: it exited with code 3\n",
    }
  })
}
