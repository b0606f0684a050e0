// Branches and options that tests draw at random, and their words on the command line.

pub type FewProbes = Int where 2 <= it <= 3

// The fake filter's ways to delay a sound.
pub type DelayKind = delay | prepend | prefill

pub data Delay { samples: u8, block: u8, kind: DelayKind }

pub fn delay_branches(all: [Delay]) -> Text {
  var words = ""
  for i, delay in all {
    words.add(" b{i}='{delay.kind.name}={delay.samples} block={Int(delay.block) + 1}'")
  }

  words
}

pub type LinearKind = delay | prepend | prefill | skip

pub data Linear {
  kind: LinearKind,
  samples: u8,
  block: u8,
  echo: u8,
  stated: i8?,
  is_inverted: Bool,
}

// The longest delay and echo come to 510 samples, which has to be within three quarters of this.
pub const linear_window = 700

pub fn linear_branches(all: [Linear]) -> Text {
  var words = ""
  for i, branch in all {
    words.add(
      " b{i}='{branch.kind.name}={branch.samples} block={Int(branch.block) + 1} echo={branch.echo}'"
    )
  }

  words
}

pub fn linear_options(all: [Linear]) -> Text {
  var words = ""
  for i, branch in all {
    if branch.stated is some(delay) { words.add(" --delay b{i}={delay}") }
    if branch.is_inverted { words.add(" --invert b{i}") }
  }

  words
}
