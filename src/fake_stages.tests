// Stages of a pipeline that only delay the sound, but may drop or fill a last block. They're
// written as in "prepend:330,fill:441". `prepend` and `block` mean what they do in fake_filter.

pub type Kind =
  | prepend  // writes N samples of silence first
  | block    // works on N samples at a time, and drops a last block that isn't full
  | hold     // the same, but passes that block on as it is
  | fill     // the same, but fills it with silence
  | pad      // passes each sample on at once, and fills its last block when its input ends

pub type Stage { kind: Kind, size: Int, taken: Int = 0, held: List<Int> = [] }

pub fn parse(text: Str) -> List<Stage> {
  text.split(',').map(word => {
    (name, some(digits)) = word.cut(':') else panic("a stage is KIND:N")
    kind = Kind.from_name(name) else panic("no such kind of stage")
    size = digits.to_int() else panic("a stage's size is a number")
    Stage { kind, size, held: List.filled(if kind is :prepend { size } else { 0 }, 0) }
  })
}

// Returns what comes out of the last stage for this much more input.
pub fn pass(edit stages: [Stage], take sound: List<Int>, is_last: Bool = false) -> List<Int> {
  for edit stage in stages {
    stage.taken += sound.size
    sound = replace(edit stage.held, []) + sound
    if stage.kind is :prepend { continue }
    if is_last and stage.kind is :fill | :pad {
      sound.grow_by(stage.taken.round_up(stage.size) - stage.taken, 0)
    } else if stage.kind is :block or (not is_last and stage.kind is not :pad) {
      stage.held = sound.split_off(sound.size - sound.size % stage.size)
    }
  }

  sound
}

// How many more samples come out than go in, in a run of this size.
pub fn surplus(stages: [Stage], input_size: Int) -> Int {
  var size = input_size
  for stage in stages {
    size = match stage.kind {
      :prepend => size + stage.size
      :hold => size
      :block => size - size % stage.size
      :fill | :pad => size.round_up(stage.size)
    }
  }

  size - input_size
}

// How many sizes of run it takes for the surpluses to repeat.
pub fn period(stages: [Stage]) -> Int {
  var multiple = 1
  for stage in stages {
    if stage.kind is :block | :fill | :pad { multiple *= stage.size / stage.size.gcd(multiple) }
  }

  multiple
}
