// Keeping each branch's end, and checking that it has fallen quiet after the window.
import server/scenarios
import /src/fake_filter { to_bytes }
import ./runs { Mixed, b_is_cut_off, run_mix, with_bands }

// The mix of one sample of 1000 through a plain branch and one with `faint={age}`.
fn with_faint_echo(age: Int) -> Mixed { Mixed { sound: [2000] + List.filled(age - 1, 0) + [200] } }

const b_flickers = "The mix ends while b still flickers by one step."

test "a measured delay that's longer than the window is mixed to its end" with scenarios {
  with_bands(() => {
    expect run_mix("a=gain=1 b='prepend=400 delay=400'", to_bytes([1, 2]))
      == Mixed { sound: List.filled(800, 0) + [2, 4] }
  })
}

test "a stated delay is mixed to its end, though the probes took a thump for the click"
    with scenarios {
  with_bands(() => {
    expect run_mix("--delay b=0 b=thump=30000", to_bytes([1, 2])) == Mixed { sound: [30001, 2] }
  })
}

test "a branch's ringing goes on past the end of the input" with scenarios {
  with_bands(() => {
    expect run_mix("a='delay=2 block=50' b=echo=4", to_bytes([10, 20]))
      == Mixed { sound: [0, 0, 20, 40, 0, 0, 5, 10] }
  })
}

test "an echo from more than half a window later is kept" with scenarios {
  with_bands(() => {
    expect run_mix("a=gain=1 b=faint=19001", to_bytes([1000]), window: 32768)
      == with_faint_echo(19001)
  })
}

test "an echo is pushed out of a branch that drops its last block" with scenarios {
  with_bands(() => {
    branches = each("a=gain=1 b='block=600 faint=700'", "b='block=600 faint=700' a=gain=1")
    expect run_mix(branches, to_bytes([1000]), window: 1000) == with_faint_echo(700)
  })
}

// A block of 17 is longer than the window, so that branch's need isn't known.
test "an echo in the window's last sample is kept, wherever in a block it falls" with scenarios {
  with_bands(() => {
    block = each(1, 5, 16, 17)
    for lead in 0..block {
      silence = List.filled(lead, 0)
      expect run_mix("a=gain=1 b='block={block} faint=16'", to_bytes(silence + [1000]), window: 16)
        == Mixed { sound: silence + with_faint_echo(16).sound }
    }
  })
}

test "a branch that rings for longer than the window fails the mix" with scenarios {
  with_bands(() => {
    gap = List.filled(59, 0)
    first_two = [2000] + gap + [200]
    expect run_mix("a=gain=1 b=ring=60", to_bytes([1000]), window: 100)
      == Mixed { exit_code: 1, sound: first_two, complaint: b_is_cut_off }
    expect run_mix("a=gain=1 b=ring=60", to_bytes([1000]), window: 240)
      == Mixed { sound: first_two + gap + [40] + gap + [8] + gap + [1] }
  })
}

// A need of 1 or 5 is flushed by 17 or 21 samples, and one that isn't known by 32.
test "an echo in the next window is kept or else reported, though no probe hears it"
    with scenarios {
  with_bands(() => {
    (block, flush_size) = each((1, 17), (5, 21), (17, 32))
    for age in 17..=flush_size + 16 {
      expect run_mix("a=gain=1 b='block={block} faint={age}'", to_bytes([1000]), window: 16)
        == if age <= flush_size {
          with_faint_echo(age)
        } else {
          Mixed { exit_code: 1, sound: [2000], complaint: b_is_cut_off }
        }
    }
  })
}

test "the end of a branch that moves the sound earlier is checked too" with scenarios {
  with_bands(() => {
    input = to_bytes(List.filled(100, 0) + [1000])
    expect run_mix("b='skip=100 faint=16'", input, window: 16)
      == Mixed { sound: [1000] + List.filled(15, 0) + [200] }
    expect run_mix("b='skip=100 faint=64'", input, window: 16)
      == Mixed { exit_code: 1, sound: [1000], complaint: b_is_cut_off }
  })
}

test "a branch that stops before its echo is due fails the mix" with scenarios {
  with_bands(() => {
    input = List.filled(19999, 0) + [1000]
    expect run_mix("--delay b=0 b='faint=50 stop=20010'", to_bytes(input)) == Mixed {
      exit_code: 1,
      sound: input,
      complaint: "The end of b may be cut off: its output stopped too soon to tell.",
    }
  })
}

// The input and the flush come to 20,601 samples.
test "a quarter window of output is enough to check a branch's end by" with scenarios {
  with_bands(() => {
    input = to_bytes(List.filled(20000, 1))
    enough = run_mix("--delay b=0 b=stop=20751", input)
    expect enough.exit_code == 3 and enough.complaint.ends_with("it lost 451 samples or more.")
    expect run_mix("--delay b=0 b=stop=20750", input).exit_code == 1
  })
}

test "a branch whose delay is unknown has its end checked as any other has" with scenarios {
  with_bands(() => {
    expect run_mix("--delay b=0 a=gain=1 b='gate=16000 faint=25'", to_bytes([1000]), window: 16)
      == Mixed { exit_code: 1, sound: [2000], complaint: b_is_cut_off }

    input = to_bytes(List.filled(100, 0) + [1000])
    expect run_mix("--delay b=-100 b='gate=16000 skip=100'", input, window: 100)
      == Mixed { sound: [1000] }
  })
}

test "noise makes the mix a window longer, and doesn't hide a louder echo" with scenarios {
  with_bands(() => {
    sound = [1003, 0, 0, 0, 0, 0, 0, 3, 0, 0, 0, 0, 0, 0, 3]
    expect run_mix("b=hiss=3", to_bytes([1000]), window: 16) == Mixed { sound }
    expect run_mix("b='hiss=3 faint=25'", to_bytes([1000]), window: 16)
      == Mixed { exit_code: 1, sound, complaint: b_is_cut_off }
  })
}

test "an echo isn't hidden by another branch's noise, or by a thump at the start" with scenarios {
  with_bands(() => {
    branches = each("a=hiss=500 b=faint=25", "b=faint=25 a=hiss=500", "b='thump=500 faint=25'")
    mixed = run_mix(branches, to_bytes([1000]), window: 16)
    expect mixed.exit_code == 1 and mixed.complaint == b_is_cut_off
  })
}

test "an echo isn't hidden by a thump that comes out late" with scenarios {
  with_bands(() => {
    mixed = run_mix("b='delay=20000 thump=500 faint=15000'", to_bytes([1000]), window: 32768)
    expect mixed.exit_code == 1 and mixed.complaint == b_is_cut_off
  })
}

test "nothing that a branch does in its first window counts as its noise" with scenarios {
  with_bands(() => {
    window = each(100, 5000, 20000)
    at = window * each(0..=4) / 4
    branch = "b='thump=500 at={at} faint={window + 50}'"
    mixed = run_mix(branch, to_bytes([1000]), window)
    expect mixed.exit_code == 1 and mixed.complaint == b_is_cut_off
  })
}

test "a branch that sticks at a faint level is mixed, with a warning" with scenarios {
  with_bands(() => {
    expect run_mix("b=stick=-4", to_bytes([1000]), window: 16) == Mixed {
      sound: [996] + List.filled(17, -4),
      complaint: "The mix ends while b is stuck at a faint, steady level.",
    }
  })
}

test "the faint echo of a steady sound isn't taken for a stuck level" with scenarios {
  with_bands(() => {
    mixed = run_mix("b=faint=28", to_bytes(List.filled(30, 1000)), window: 16)
    expect mixed.exit_code == 1 and mixed.complaint == b_is_cut_off
  })
}

// The mix takes 17 samples past the recording, and as many again are only listened to.
test "one step after the window only gets a warning, wherever it comes, and two steps don't"
    with scenarios {
  with_bands(() => {
    (size, exit_code, complaint) =
      each((1, 0, b_flickers), (-1, 0, b_flickers), (2, 1, b_is_cut_off))
    options = each("", "--trim")
    for at in 18..=34 {
      expect run_mix("{options} b='thump={size} at={at}'", to_bytes([1000]), window: 16)
        == Mixed { exit_code, sound: [1000], complaint }
    }
  })
}

test "a flicker doesn't excuse an end of one step before it, even with --trim" with scenarios {
  with_bands(() => {
    expect run_mix("{each("", "--trim")} b='echo=2 thump=1 at=30'", to_bytes([2]), window: 16)
      == Mixed { sound: [2, 0, 1], complaint: b_flickers }
  })
}
