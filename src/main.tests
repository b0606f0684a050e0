// These tests run the real main on a simulated machine. This file has the command line, and
// end_to_end/ has a file for each other subject. The scripts in test/ use real processes.
import server/scenarios { run_command }
import ./fake_filter { with_filters }

test "a wrong command line is refused" with scenarios {
  with_filters(main, () => {
    line = each("", "measure", "measure cat", "measure a=cat a=cat", "measure --probes 1 a=cat")
    expect run_command(line).exit_code == 2
  })
}

test "a stated delay that makes no sense is refused" with scenarios {
  with_filters(main, () => {
    delay = each("b=1", "a=x", "a", "a=1 --delay a=1", "a=32769", "a=-9223372036854775808")
    expect run_command("measure --delay {delay} a=gain=1").exit_code == 2
  })
}

test "a stated delay may be a whole window either way, and no more" with scenarios {
  with_filters(main, () => {
    sign = each(1, -1)
    expect run_command("measure --window 100 --delay a={sign * 100} a=gain=1").exit_code == 0
    expect run_command("measure --window 100 --delay a={sign * 101} a=gain=1").exit_code == 2
  })
}

test "samples aren't written to a terminal" with scenarios {
  with_filters(main, () => {
    expect run_command("mix a=gain=1", has_terminal: true).exit_code == 2
  })
}

test "--invert has to name a branch, and only once" with scenarios {
  with_filters(main, () => {
    (options, problem) =
      each(("--invert b", "b, which isn't a branch"), ("--invert a --invert a", "a twice"))
    result =
      run_command("{each("measure", "mix", "response --rate 1000")} {options} a=gain=1", input: "")
    expect result.exit_code == 2 and result.stderr.contains("--invert names {problem}")
  })
}

test "--level is a whole number from -60 to -1" with scenarios {
  with_filters(main, () => {
    (level, exit_code) = each(("-61", 2), ("-60", 0), ("-1", 0), ("0", 2), ("6", 2), ("-6.5", 2))
    expect run_command("measure --window 16 --level {level} a=gain=1").exit_code == exit_code
  })
}
