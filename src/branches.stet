// What a branch is, and the ways in which one can go wrong.
import ./clicks
import ./samples { Format, Sample }

// A shell command that reads raw samples and writes raw samples.
pub data Branch { name: Text, command: Text }

pub Branch is Shown {
  fn text(self) -> Text { "{@name}={@command}" }
}

pub Branch is FromText {
  misfit = "must be NAME=COMMAND, with a one-word name"

  fn read(text: Str) -> Branch? {
    (name, some(command)) = text.cut('=') else return none
    is_word =
      not name.is_empty() and not name.chars.any(c => c.is_space() or c.is_unsafe_to_print())
    if is_word and not command.is_blank() { Branch { name, command } } else { none }
  }
}

// A delay that the user wants a branch lined up by, whatever the probes find.
pub data StatedDelay { name: Text, samples: Int }

pub StatedDelay is Shown {
  fn text(self) -> Text { "{@name}={@samples}" }
}

pub StatedDelay is FromText {
  misfit = "must be NAME=SAMPLES"

  fn read(text: Str) -> StatedDelay? {
    (name, some(number)) = text.cut('=') else return none
    StatedDelay { name, samples: try number.to_int() }
  }
}

// What the user has said about all of the branches.
pub data Setup {
  format: Format,
  click: Sample,
  window: Size,       // the most samples that a branch's response to a click may take
  timeout: Duration,  // for each probe
  settle: Duration,   // the quiet spell that counts as waiting, when /proc can't tell
}

pub type Problem =
  | not_started(Text)
  | exited(Int)
  | killed(Int)
  | timed_out
  | ended_early
  | left_work_behind
  | half_sample
  | flooded
  | stopped_short(Int)
  | unclear(clicks.Unclear)

pub fn Problem.message(self) -> Text {
  match self {
    :not_started(reason) => "it couldn't be started: {reason}"
    :exited(code) => "it exited with code {code}"
    :killed(signal) => "it was killed by signal {signal}"
    :timed_out => "a probe took longer than --timeout"
    :ended_early => "it ended before its input did"
    :left_work_behind => "it ended while a process that it had started was still running"
    :half_sample => "its output ends in the middle of a sample"
    :flooded => "its output got more than --window samples ahead of its input"
    :stopped_short(missing) => "its output stopped {missing.with_noun("sample", "samples")} short"
    :unclear(reason) => reason.message
  }
}

pub data BranchError {
  name: Text,
  problem: Problem,
  last_words: Text = "",  // the end of its standard error, if the user hasn't seen that already
}

expect Branch.read("low=GAIN=2 ./low") == Branch { name: "low", command: "GAIN=2 ./low" }
expect Branch.read(each("cat", "=cat", "low= ", "dd bs=512")) is none
