import server/scenarios { CommandResult, run_command }
import ./fake_filter { with_filters }
import ./fake_stages
import ./needs { Answer }

fn blocks_of(block: Int) -> Need {
  :found(Answer { needed: block, block, unprompted: 0, is_exact: true })
}

test "a run is shortened by whole blocks, unless too little would be left" {
  expect shorten(12000, 12015, blocks_of(256)) == 12000
  expect shorten(40000, 12015, blocks_of(1)) == 12015
  expect shorten(40000, 12015, blocks_of(1000)) == 12000
  expect shorten(44096, 12015, blocks_of(8000)) == 12015
  expect shorten(45000, 12015, blocks_of(9000)) == 12015
  expect shorten(45001, 12015, blocks_of(9000)) == 9001
  expect shorten(40000, 12015, :never_at_rest) == 12015
}

// Takes the place of main. It measures some stages as `mix` would, and then judges the count of a
// mix of every length, as it is and with a slip of three blocks either way. It's given the stages,
// and their blocks added together.
fn judge_every_length() -> u8 {
  [text, number] = Env.args() else panic("it's given stages and a block")
  block = number.to_int() else panic("a block is a number")
  all: List<Branch> = [Branch { name: "a", command: "stages={text}" }]
  setup = Setup { format: :s16, click: 16384, window: 2400, timeout: 30s, settle: 100ms }
  measured = confirm_all(all, probes.measure_all(all, setup, 2, [], []), setup) catch _ { return 1 }
  :found(answer) = measured[0].need else return 1
  stages = fake_stages.parse(text)
  slip = 3 * max(block, answer.block)
  for size in 2 * setup.window..2 * setup.window + fake_stages.period(stages) {
    surplus = fake_stages.surplus(stages, size)
    if measured[0].slip(surplus) is not none {
      Console.print("a mix of {size} samples is accused")
      return 3
    }

    if [-slip, slip].any(gained => measured[0].slip(surplus + gained) is none) {
      Console.print("a mix of {size} samples hides a slip")
      return 3
    }
  }

  0
}

type BlockSize = Int where 1 <= it <= 512

test "no mix through two stages that drop or fill is accused, but a slip of three blocks is" (
  delays: (u8, u8),
  blocks: (BlockSize, BlockSize),
) with scenarios {
  set_time_limit(120s)

  first = "delay:{delays.0},{each("drop", "fill", "pad")}:{blocks.0}"
  second = "delay:{delays.1},{each("hold", "drop", "fill", "pad")}:{blocks.1}"
  with_filters(judge_every_length, () => {
    expect run_command("{first},{second} {blocks.0 + blocks.1}") == CommandResult {}
  })
}

test "nor is one whose blocks are hidden by a delay, by each other or by a buffer" with scenarios {
  (stages, block) = each(
    ("delay:330,fill:441,delay:128,fill:256", 697),
    ("pad:1024", 1024),
    ("pad:511,pad:512", 1023),
    ("delay:510,drop:511,delay:250,drop:256", 767),
    ("pad:500,hold:64", 500),
    ("hold:64,pad:500,drop:3", 503),
    ("delay:1,fill:352,delay:63,drop:415", 767),  // Its second answer is 830 samples.
  )
  with_filters(judge_every_length, () => {
    expect run_command("{stages} {block}") == CommandResult {}
  })
}
