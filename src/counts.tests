import server/scenarios { CommandResult, run_command }
import ./fake_filter { with_filters }
import ./fake_stages
import ./needs { Answer }

test "a slip is more than the last blocks could explain" {
  count = Count.uneven([-2, -7], block: 11, play: 0)
  expect count.slip(each(-27..=18)) is none
  expect count.slip(-28) == -21 and count.slip(19) == 21
}

test "a branch that keeps count is allowed one sample, for rounding" {
  count = Count.held_back(4)
  expect count.slip(each(3..=5)) is none
  expect count.slip(2) == -2 and count.slip(6) == 2
}

test "blocks that the answers didn't show are allowed for, as far as the probes leave room" {
  count = Count.uneven([2, 7], block: 1, play: 20)
  expect count.slip(each(-13..=22)) is none
  expect count.slip(-14) == -16 and count.slip(23) == 16
  expect Count.unchecked.slip(1000) is none
}

// Takes the place of main. It measures a branch as `mix` would, and prints its count. A fake filter
// always comes to rest, so it's also told whether to go by that.
fn print_count() -> u8 {
  [manner, command] = Env.args() else panic("it's given a manner and a command")
  branch = Branch { name: "a", command: "{command}" }
  setup = Setup { format: :s16, click: 16384, window: 100, timeout: 30s, settle: 100ms }
  var measured = probes.measure_all([branch], setup, 2, [], []) catch _ { return 1 }
  if manner == "restless" { measured[0].need = :never_at_rest }
  count = measure(branch, measured[0], setup) catch _ { return 1 }
  Console.print("{count}")
  0
}

test "each kind of branch gets its kind of count" with scenarios {
  (arguments, count) = each(
    ("calm prepend=4", Count.exact(4)),
    ("calm 'prepend=4 buffer=8'", Count.held_back(4)),
    ("calm 'prepend=4 buffer=101'", Count.held_back(4)),
    ("restless prepend=4", Count.held_back(4)),
    ("calm block=2", Count.uneven([-1, 0], block: 2, play: 2)),
    ("calm block=101", Count.unchecked),
    ("restless block=2", Count.unchecked),
    ("calm lose=5000", Count.unchecked),
  )
  with_filters(print_count, () => {
    expect run_command(arguments) == CommandResult { stdout: "{count}\n" }
  })
}

fn blocks_of(block: Int) -> Need {
  :found(Answer { needed: block, block, unprompted: 0, is_exact: true })
}

test "a run is shortened by whole blocks, unless too little would be left" {
  expect shorten(12000, 12015, blocks_of(256)) == 12000
  expect shorten(40000, 12015, blocks_of(1)) == 12015
  expect shorten(40000, 12015, blocks_of(1000)) == 12000
  expect shorten(44096, 12015, blocks_of(8000)) == 12015
  expect shorten(45000, 12015, blocks_of(9000)) == 12015
  expect shorten(45001, 12015, blocks_of(9000)) == 9001
  expect shorten(40000, 12015, :never_at_rest) == 12015
}

// Takes the place of main. It measures some stages as `mix` would, and then judges the count of a
// mix of every length, as it is and with a slip of three blocks either way. It's given the stages,
// and their blocks added together.
fn judge_every_length() -> u8 {
  [text, number] = Env.args() else panic("it's given stages and a block")
  block = number.to_int() else panic("a block is a number")
  all: List<Branch> = [Branch { name: "a", command: "stages={text}" }]
  setup = Setup { format: :s16, click: 16384, window: 2400, timeout: 30s, settle: 100ms }
  measured = probes.measure_all(all, setup, 2, [], []) catch _ { return 1 }
  count = measure(all[0], measured[0], setup) catch _ { return 1 }
  :found(answer) = measured[0].need else return 1
  stages = fake_stages.parse(text)
  slip = 3 * max(block, answer.block)
  for size in 2 * setup.window..2 * setup.window + fake_stages.period(stages) {
    surplus = fake_stages.surplus(stages, size)
    if count.slip(surplus) is not none {
      Console.print("a mix of {size} samples is accused")
      return 3
    }

    if [-slip, slip].any(gained => count.slip(surplus + gained) is none) {
      Console.print("a mix of {size} samples hides a slip")
      return 3
    }
  }

  0
}

type BlockSize = Int where 1 <= it <= 512

test "no mix through two stages that drop or fill is accused, but a slip of three blocks is" (
  delays: (u8, u8),
  blocks: (BlockSize, BlockSize),
) with scenarios {
  set_time_limit(120s)

  first = "prepend:{delays.0},{each("block", "fill", "pad")}:{blocks.0}"
  second = "prepend:{delays.1},{each("hold", "block", "fill", "pad")}:{blocks.1}"
  with_filters(judge_every_length, () => {
    expect run_command("{first},{second} {blocks.0 + blocks.1}") == CommandResult {}
  })
}

test "nor is one whose blocks are hidden by a delay, by each other or by a buffer" with scenarios {
  (stages, block) = each(
    ("prepend:330,fill:441,prepend:128,fill:256", 697),
    ("pad:1024", 1024),
    ("pad:511,pad:512", 1023),
    ("prepend:510,block:511,prepend:250,block:256", 767),
    ("pad:500,hold:64", 500),
    ("hold:64,pad:500,block:3", 503),
    ("prepend:1,fill:352,prepend:63,block:415", 767),  // Its second answer is 830 samples.
  )
  with_filters(judge_every_length, () => {
    expect run_command("{stages} {block}") == CommandResult {}
  })
}
