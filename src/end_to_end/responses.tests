// The `response` command: its figures, when they can be trusted, and its advice.
import math { tau }
import server/scenarios { CommandResult, run_command }
import /src/fake_filter { to_bytes }
import ./drawn { FewProbes, Linear, linear_branches, linear_options, linear_window }
import ./runs { Mixed, run_measure, run_mix, run_response, with_bands }

fn distrust(name: Str) -> Text {
  "The figures can't be trusted, since {name} answers each click differently.\n"
}

// Half of the draws are at the limit, or one step past it.
fn size_near(limit: Int, drawn: u16) -> Int {
  if drawn % 2 == 0 { limit + Int(drawn) / 2 % 2 } else { Int(drawn) % (2 * limit) }
}

// The gain in dB at a rate of 1,000, if `sound` is what became of a click of 1,000.
fn gain_of(sound: [Int], hz: F64) -> F64 {
  var real = 0.0, imaginary = 0.0
  for at, sample in sound {
    real += F64(sample) * (tau * hz * F64(at) / 1000.0).cos()
    imaginary += F64(sample) * (tau * hz * F64(at) / 1000.0).sin()
  }

  max(20.0 * (real.hypot(imaginary) / 1000.0).log10(), -99.9)
}

// The loss that a response's last line promises, and the options that it advises.
fn advice_in(printed: Str) -> (Text, Text)? {
  line = try printed.lines().last()
  (loss, options) = (try line.strip_prefix("For a worst loss of ")).cut_text(" dB, use: ")
  (loss, try options)
}

test "a response follows the report, and its worst loss may be at a pitch with no row"
    with scenarios {
  with_bands(() => {
    expected = """
      branch  delay  input needed  padding
      dry         0       about 1        3
      late        2       about 1        0

      The delay of late is taken as 3 samples, as --delay says.
      Overall delay: 3 samples (3.00 ms), set by late.
      With the wait for input: at least 3 samples (3.00 ms), set by late.

       Hz  dry  late   sum  loss
      125  0.0   0.0   5.3   0.7
      157  0.0   0.0   4.9   1.1
      198  0.0   0.0   4.2   1.8
      250  0.0   0.0   3.0   3.0
      315  0.0   0.0   0.8   5.2
      397  0.0   0.0  -3.9  10.0

      Worst loss: 50.1 dB at 499 Hz.
      For a worst loss of 0.0 dB, use: --delay dry=0 --delay late=2

      """
    expect run_response("--delay late=3 dry=gain=1 late=prepend=2")
      == CommandResult { stdout: expected }
  })
}

test "a response needs a rate over 250, which is checked before any branch runs" with scenarios {
  with_bands(() => {
    expect run_command("response {each("", "--rate 250")} a=code=3") == CommandResult {
      exit_code: 2,
      stderr: "bands: response needs a --rate over 250 (see --help)\n",
    }

    expect run_response("a=gain=1", rate: 251).stdout
      .ends_with(" Hz    a  sum  loss\n125  0.0  0.0   0.0\n\nWorst loss: 0.0 dB at 125 Hz.\n")
  })
}

test "a gain comes from the first probe, whatever the click's level" with scenarios {
  with_bands(() => {
    result = run_response("--level {each(-7, -60)} a=boost=4096 b=boost=12015")
    expect result.stdout.contains("\n125  6.0  0.0  9.5   0.0\n")
  })
}

test "there's no response without steady delays, even with --delay" with scenarios {
  with_bands(() => {
    arguments = each(
      "a=gain=1 b=lose=5000 c=lose=5000",
      "--delay b=0 a=gain=1 b=lose=5000",
      "--delay b=0 a=gain=1 b=mute=12015",
      "--delay b=0 b=gain=0 c=lose=5000",
      "--delay b=0 a=gain=1 b='delay=211 echo=241'",
    )
    measured = run_measure("--rate 1000 {arguments}").stdout
    expect run_response(arguments) == CommandResult {
      exit_code: 3,
      stdout: measured + "There's no response, since b has no steady delay.\n",
    }
  })
}

test "a branch that fails a measurement fails a response in the same way" with scenarios {
  with_bands(() => {
    arguments = "--rate 1000 --window 16 a=gain=1 b={each("gain=0", "code=3")}"
    result = run_command("response {arguments}")
    expect result.exit_code == 1 and result == run_command("measure {arguments}")
  })
}

test "the sum is what a mix really gives with the same options" (
  first: Linear,
  second: Linear,
  third: Linear?,
) with scenarios {
  set_time_limit(120s)

  all = [some(first), some(second), third].filter_map(branch => branch)
  arguments = linear_options(all) + linear_branches(all)
  with_bands(() => {
    mixed = run_mix(arguments, to_bytes(List.filled(300, 0) + [1000]), linear_window)
    expect mixed.exit_code == 0

    printed = run_response(arguments, window: linear_window).stdout
    rows = printed.split_text("\n\n").list()[2].lines()
    expect rows.size == 7
    for row in rows[1..] {
      cells = row.words().map(cell => cell.to_float() else panic("each cell is a number"))
      expect (cells[all.size + 1] - gain_of(mixed.sound, cells[0])).abs() < 0.0501
    }
  })
}

// Every probe's output is its click and perhaps one thump. The thump is at the same sample of each,
// so it's in a different place beside each click.
test "figures are trusted just if no probe differs from the first by over an eighth of its peak" (
  place: u16,
  drawn: u16,
  is_negative: Bool,
  probes: FewProbes,
) with scenarios {
  (level, click) = each(("", 16384), ("--level -24", 2068))
  thump = size_near(click / 8, drawn) * if is_negative { -1 } else { 1 }
  at = each(Int(place) % 21000, 4096, 12015, 19934, 12616)
  var answers = List<Map<Int, Int>>()
  for probe in 0..probes {
    sent_at = 4096 + 7919 * probe
    var answer = Map.of_pairs([(0, click)])
    if at <= sent_at + 601 { answer.get_or_insert(at - sent_at, 0) += thump }
    answers.push(answer)
  }

  peak = answers[0].get(0) else panic("each answer has its click")
  differs = answers.any(answer => (answer.keys() + answers[0].keys()).any(offset => {
    8 * ((answer.get(offset) else 0) - (answers[0].get(offset) else 0)).abs() > peak
  }))

  with_bands(() => {
    result = run_response("{level} a=gain=-1 b='thump={thump} at={at}'", probes: probes)
    expect result.exit_code == if differs { 3 } else { 0 }
    expect result.stdout.ends_with(distrust("b")) == differs
    expect result.stdout.contains("\nWorst loss: ")
    expect result.stdout.contains("For a worst loss of") == not differs
  })
}

test "the first branch that answers differently is named, and only by response" with scenarios {
  with_bands(() => {
    arguments = "--level -12 a=gain=1 b=boost=12015 c=boost=4096"
    expect run_response(arguments).stdout.ends_with("Hz.\n" + distrust("b"))
    expect run_measure(arguments).exit_code == 0
    expect run_mix(arguments, to_bytes([1])) == Mixed { sound: [3] }

    unsteady = run_response("{arguments} d=lose=5000")
    expect unsteady.exit_code == 3 and not unsteady.stdout.contains("trusted")
    expect unsteady.stdout.ends_with("There's no response, since d has no steady delay.\n")
  })
}

test "advice is accepted, and gives the loss that it promised" (
  first: Linear,
  second: Linear,
  third: Linear?,
) with scenarios {
  set_time_limit(120s)

  all = [some(first), some(second), third].filter_map(branch => branch)
  branches = linear_branches(all)
  with_bands(() => {
    result = run_response(linear_options(all) + branches, rate: 2000, window: linear_window)
    expect result.exit_code == 0
    (loss, options) = advice_in(result.stdout) else return
    expect run_response(options + branches, rate: 2000, window: linear_window).stdout
      .contains("Worst loss: {loss} dB")
    expect run_mix(options + branches, to_bytes([1]), linear_window).exit_code == 0
  })
}

test "advice lists the delays and then the inversions, in a form that a shell accepts"
    with scenarios {
  with_bands(() => {
    branches = `-- höhe=gain=1 -x=gain=-1 "a;b=delay=2 gain=-1"`
    advised = `--delay höhe=0 --delay=-x=0 --delay 'a;b'=2 --invert=-x --invert 'a;b'`
    expect advice_in(run_response("--invert=-x {branches}").stdout) == ("0.0", advised)
    expect run_response("{advised} {branches}").stdout.ends_with("Worst loss: 0.0 dB at 125 Hz.\n")
  })
}

test "there's no advice if a delay is too long to be stated" with scenarios {
  with_bands(() => {
    long = "long='{each("prepend=400 delay=203", "skip=603")}'"
    branches = each("{long} b=gain=-1", "b=gain=-1 {long}")
    expect run_response(branches).stdout.ends_with("Worst loss: 99.9 dB at 125 Hz.\n")
    expect advice_in(run_response(branches, window: 603).stdout) is some(("0.0", _))
  })
}
