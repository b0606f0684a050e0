// Stands in for /bin/sh on the tests' simulated machine. Its "command" is a list of words, such as
// "delay=10 block=64", that describe an s16 filter:
//
//   delay=N    has a delay line of N samples, and loses what's in it when its input ends
//   block=N    works on N samples at a time, and drops a last block that isn't full
//   buffer=N   holds its output back until it has N samples, or its input ends
//   prepend=N  writes N samples of silence before it reads anything
//   prefill=N  starts with N samples of silence in its block, so its first answer comes early
//   ahead=N    looks N samples ahead, and never writes its last N
//   skip=N     drops its first N samples
//   lose=N     drops the sample that comes after the first N, or count=N of them
//   stutter=N  repeats the sample that comes after the first N, once or count=N times
//   thump=N    adds N to its first sample, or to the one that comes after the first at=N
//   gain=N     multiplies by N
//   gate=N     silences each sample of N or more
//   mute=N     silences the sample that comes after the first N
//   boost=N    doubles the sample that comes after the first N
//   echo=N     adds half of the sample from N before
//   faint=N    adds a fifth of the sample from N before, which the probes allow late in the window
//   ring=N     feeds back a fifth of its output from N before
//   hiss=N     adds N to one sample in seven, whatever its input
//   stick=N    adds N to every sample from its first sound on
//   stop=N     ends once it has written N samples, with the exit code in code=N
//   hang=1     never ends
//   tick=N     stops reading after stop=N, and writes a sample of silence every N ms for ever
//   stages=…   then passes its output through those stages, as fake_stages describes
import io
import tasks
import server/scenarios
import ./fake_stages

fn text_setting(name: Str) -> Text? {
  line = Env.args().last() else panic("sh is given a command")
  word = try line.words().first_where(word => word.starts_with("{name}="))
  Text(word[name.size + 1..])
}

fn setting(name: Str, default: Int) -> Int {
  text = text_setting(name) else return default
  text.to_int() else panic("a setting is a number")
}

pub fn to_bytes(sound: [Int]) -> List<u8> {
  var bytes = List<u8>()
  for sample in sound { bytes.put_le16(u16.wrap(sample)) }
  bytes
}

pub fn from_bytes(bytes: [u8]) -> List<Int> {
  bytes.chunks(2).map(pair => Int(i16.wrap(pair.le16(0) else panic("half a sample"))))
}

// The sample from `age` before the next one. An age of 0 turns the effect off.
fn earlier(sound: [Int], age: Int) -> Int { sound.get(sound.size - age) else 0 }

fn filter() -> u8 {
  block_bytes = setting("block", 1) * 2
  buffer = setting("buffer", 0)
  ahead = setting("ahead", 0)
  gain = setting("gain", 1)
  gate = setting("gate", Int.max_value())
  mute = setting("mute", -1)
  boost = setting("boost", -1)
  echo = setting("echo", 0)
  faint = setting("faint", 0)
  ring = setting("ring", 0)
  hiss = setting("hiss", 0)
  stick = setting("stick", 0)
  skip = setting("skip", 0)
  lose = setting("lose", Int.max_value())
  slip_count = setting("count", 1)
  stutter = setting("stutter", -1)
  thump = setting("thump", 0)
  thump_at = setting("at", 0)
  stop = setting("stop", Int.max_value())
  delay = setting("delay", 0)
  var line = List.filled(delay, 0), written = 0
  var unread = to_bytes(List.filled(setting("prefill", 0), 0))
  var heard = List<Int>(), made = List<Int>(), held = List<Int>(), offset = 0
  var stages = text_setting("stages").map(text => fake_stages.parse(text)) else []
  io.write_stdout(to_bytes(fake_stages.pass(edit stages, List.filled(setting("prepend", 0), 0))))
  while written < stop and io.read_stdin_chunk() is some(chunk) {
    unread.extend(chunk)
    whole = unread.size / block_bytes * block_bytes
    for sample in from_bytes(unread[..whole]) {
      seen = heard.size
      value =
        sample + earlier(heard, echo) / 2 + earlier(heard, faint) / 5 + earlier(made, ring) / 5
      if sample != 0 { offset = stick }
      noise = offset + if seen % 7 == 0 { hiss } else { 0 }
      scale = if seen == boost { 2 * gain } else { gain }
      passed = if sample >= gate or seen == mute { 0 } else { value * scale }
      output = passed + noise + if seen == thump_at { thump } else { 0 }
      if seen >= skip and not 0 <= seen - lose < slip_count { line.push(output) }
      if seen == stutter { line.grow_by(slip_count, output) }
      heard.push(sample)
      made.push(value)
    }

    count = min(max(line.size - delay - ahead, 0), stop - written)
    held.extend(line[..count])
    if held.size >= buffer {
      io.write_stdout(to_bytes(fake_stages.pass(edit stages, replace(edit held, []))))
    }

    written += count
    line.remove_range(0, count)
    unread.remove_range(0, whole)
  }

  held = fake_stages.pass(edit stages, held, is_last: true)
  if not held.is_empty() { io.write_stdout(to_bytes(held)) }
  while setting("tick", 0) > 0 and tasks.sleep(Duration.from_ms(setting("tick", 0))) is :woke {
    io.write_stdout(to_bytes([0]))
  }

  if setting("hang", 0) == 1 { _ = tasks.sleep(forever) }
  code = u8(setting("code", 0))
  if code != 0 { io.print_error("filter: out of tune") }
  code
}

// Runs a test's commands on a machine whose branches are all fake filters.
pub fn with_filters(main: concurrent fn() -> u8, scene: fn()) {
  scenarios.run(main, autostart: false, other_programs: _ => filter() catch _ { 141 }, scene)
}
