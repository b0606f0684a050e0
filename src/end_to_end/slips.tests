// Branches that gain or lose samples during the mix, and those that only seem to.
import server/scenarios
import /src/fake_filter { to_bytes }
import ./drawn { FewProbes }
import ./runs { Mixed, run_mix, with_bands }

type SlipKind = lose | stutter
type HoldKind = delay | prepend | skip | block | buffer
type SlipCount = Int where 1 <= it <= 1000

data Slip { kind: SlipKind, count: SlipCount, after_click: u16, hold: HoldKind, held: u8 }

test "a branch that passes its probes and then loses a sample is reported" with scenarios {
  with_bands(() => {
    mixed = run_mix("a=delay=5 b=lose=20000", to_bytes(List.filled(20001, 1)))
    expect mixed.exit_code == 3
    expect mixed.complaint == "The delay of b didn't hold during the mix: it lost 1 sample or more."
  })
}

test "a branch that passes its probes and then gains a sample is reported" with scenarios {
  with_bands(() => {
    mixed = run_mix("b=stutter=20000 a=delay=5", to_bytes(List.filled(20001, 1)))
    expect mixed.exit_code == 3
    expect mixed.complaint
      == "The delay of b didn't hold during the mix: it gained 1 sample or more."
  })
}

test "a loss after the last click is reported, though the probes ran on past it" with scenarios {
  with_bands(() => {
    branches = "dry=gain=1 wet='lose=50000 count=2000'"
    expect run_mix(branches, to_bytes([1, 2, 3]), window: 32768, probes: 5) == Mixed {
      exit_code: 3,
      sound: [2, 4, 6],
      complaint: "The delay of wet didn't hold during the mix: it lost 2,000 samples or more.",
    }
  })
}

test "a slip anywhere after the last click is reported just as a much later one is" (
  slip: Slip,
  probes: FewProbes,
  is_window_long: Bool,
) with scenarios {
  set_time_limit(120s)

  // Even the first probe runs on past the last click, if the window is long.
  window = if is_window_long { 17000 } else { 2000 }
  after_last_click = 4097 + (probes - 1) * 7919
  much_later = after_last_click + 4 * window + 7919
  input = to_bytes(List.filled(much_later, 0))
  branch = "{slip.hold.name}={Int(slip.held) + 1} count={slip.count} {slip.kind.name}"
  at = after_last_click + Int(slip.after_click) % (2 * window)
  with_bands(() => {
    early = run_mix("a='{branch}={at}'", input, window, probes)
    late = run_mix("a='{branch}={much_later}'", input, window, probes)
    expect (early.exit_code, early.complaint) == (late.exit_code, late.complaint)

    // Blocks can hide a small slip, but none of three blocks or more.
    if slip.count >= 3 * (Int(slip.held) + 2) { expect early.exit_code == 3 }
  })
}

test "a branch that buffers its output and then loses samples is reported" with scenarios {
  with_bands(() => {
    mixed = run_mix("a=gain=1 b='buffer=512 lose=20000 count=500'", to_bytes(List.filled(21000, 1)))
    expect mixed.exit_code == 3
    expect mixed.complaint
      == "The delay of b didn't hold during the mix: it lost 500 samples or more."
  })
}

// The last two buffers are longer than the window, so those branches' need isn't known.
test "however much a branch holds back, it's told from one that loses samples" with scenarios {
  with_bands(() => {
    branch = "b='buffer={each(1, 2, 600, 601, 1_000_000)} lose=20000"
    input = List.filled(21000, 1)
    expect run_mix("{branch} count=0'", to_bytes(input)) == Mixed { sound: input }
    for count in [2, 300] {
      mixed = run_mix("{branch} count={count}'", to_bytes(input))
      expect mixed.exit_code == 3 and mixed.complaint.contains("it lost {count} samples")
    }
  })
}

// The last click is at 12,015, and these branches write nothing until they have 13,000 samples.
test "an early slip is found in a branch that answers only after the last click" with scenarios {
  with_bands(() => {
    (branch, at) = each(("buffer=13000", 12016), ("ahead=13000", 14000))
    mixed = run_mix("a='{branch} lose={at} count=2'", to_bytes([1, 2]), window: 32768)
    expect mixed.exit_code == 3 and mixed.complaint.contains("it lost 2 samples")
  })
}

test "a steady branch is checked for slips, whatever delay is stated for it" with scenarios {
  with_bands(() => {
    stated = "--delay b={each(0, 3)} b='delay=3"
    input = to_bytes(List.filled(20001, 1))
    expect run_mix("{stated}'", input).exit_code == 0
    mixed = run_mix("{stated} lose={each(12016, 20000)}'", input)
    expect mixed.exit_code == 3
    expect mixed.complaint == "The delay of b didn't hold during the mix: it lost 1 sample or more."
  })
}

test "a branch whose delay varies isn't checked for slips as well" with scenarios {
  with_bands(() => {
    input = List.filled(20001, 0)
    expect run_mix("--delay b=0 b='stutter=5000 lose=20000 count=9'", to_bytes(input))
      == Mixed { sound: input }
  })
}

test "a branch whose delay is unknown isn't checked for slips" with scenarios {
  with_bands(() => {
    input = to_bytes(List.filled(20001, 1))
    branch = "b='{each("gate=16000", "mute=4096")} lose=20000'"
    expect run_mix("--delay b=0 {branch}", input).exit_code == 0
  })
}

test "a slip that the mix is too short to reach isn't reported" with scenarios {
  with_bands(() => {
    expect run_mix("a='{each("lose", "stutter")}=12100 count=9'", to_bytes([1, 2]))
      == Mixed { sound: [1, 2] }
  })
}

test "a last block that's longer than the input needed isn't taken for a slip" with scenarios {
  with_bands(() => {
    expect run_mix("a=gain=1 b='prefill=255 block=256'", to_bytes([1, 2]))
      == Mixed { sound: List.filled(255, 0) + [2, 4] }
  })
}

test "a plain delay is mixed without complaint, wherever its blocks begin and the input ends"
    with scenarios {
  with_bands(() => {
    (block, prefill) = each((8, 0), (8, 3), (8, 7), (8, 15), (5, 8), (11, 10))
    for size in 1..=block {
      input = List.filled(size, 5)
      expect run_mix("a='block={block} prefill={prefill}'", to_bytes(input), window: 32)
        == Mixed { sound: List.filled(prefill, 0) + input }
    }
  })
}

// Every probe of this branch drops just as much of its last block, since they're 7,919 apart.
test "a block as long as the step between probes isn't taken for a slip" with scenarios {
  with_bands(() => {
    expect run_mix("b=block=7919", to_bytes([1, 2]), window: each(11743, 12000))
      == Mixed { sound: [1, 2] }
  })
}
