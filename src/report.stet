// Words the measurements for the user.
import shlex
import unicode
import ./advice { Advice }
import ./clicks
import ./needs { Need }
import ./outcomes { Outcome }
import ./plans { Plan }
import ./probes { Measurement }
import ./responses { Pitch, Setting }
import ./tails { Ending }

const rows_per_octave = 3

// A name needs quotes only if it has one of these. `shlex.quote` would add them for an accent too.
const shell_marks = ascii_set("!\"#$&'()*;<>?[\\]^`\{|}~")

// `rate` is in samples per second. The last line has no line break.
pub fn text(all: [Measurement], plan: Plan?, rate: Int?) -> Text {
  var rows: List<List<Text>> = [["branch", "delay", "input needed", "padding"]]
  var notes = List<Text>()
  for index, branch in all {
    padding = plan.map(known => "{known.padding[index]}") else "-"
    rows.push([branch.name, delay_cell(branch), need_cell(branch.need), padding])
    if branch.is_delay_unknown() { notes.push("The probes found no delay for {branch.name}.") }
    found = branch.found_shifts()
    if found.any(shift => shift != found[0]) {
      shifts = found.map(shift => "{shift}").join(", ")
      notes.push("The delay of {branch.name} varies between probes: {shifts} samples.")
    }

    if branch.outlasts_window {
      notes.push("The probes heard {branch.name} still sounding after --window.")
    }

    if branch.stated_delay is some(stated) {
      notes.push("The delay of {branch.name} is taken as {length(stated, none)}, as --delay says.")
    }

    if branch.is_inverted {
      notes.push("The output of {branch.name} is inverted, as --invert says.")
    }

    if branch.reaches_limit {
      notes.push("The click reached full scale in {branch.name}: try a lower --level.")
    }
  }

  if plan is some(known) {
    live = known.live_delay(all)
    is_guess = live.samples > known.overall and all[live.branch].need.is_guess()
    hedge = if is_guess { "about" } else { "at least" }
    notes.push("Overall delay: {length(known.overall, rate)}, set by {all[known.slowest].name}.")
    notes.push(
      "With the wait for input: {hedge} {length(live.samples, rate)}, "
        + "set by {all[live.branch].name}."
    )
  } else {
    notes.push("The branches can't be lined up, unless you state each varying delay with --delay.")
  }

  unicode.format_table(rows, [:left, :right, :right, :right]) + "\n" + notes.join("\n")
}

// Each line ends with a line break.
pub fn response(names: [Text], pitches: [Pitch], settings: [Setting], rate: Int) -> Text {
  var rows: List<List<Text>> = [["Hz"] + names + ["sum", "loss"]]
  for hz in responses.scale(rate, rows_per_octave) {
    pitch = pitches[hz - responses.lowest_hz]
    gains = pitch.branch_gains().map(gain => "{gain}")
    loss = if pitch.counts() { "{pitch.loss(settings)}" } else { "-" }
    rows.push(["{pitch.hz}"] + gains + ["{pitch.sum(settings)}", loss])
  }

  lines = unicode.format_table(rows, List.filled(rows[0].size, unicode.Align.right))
  worst = responses.worst(pitches, settings) else return lines
  "{lines}\nWorst loss: {worst.loss} dB at {worst.hz} Hz.\n"
}

pub fn no_response_line(name: Str) -> Text {
  "There's no response, since {name} has no steady delay."
}

pub fn distrust_line(name: Str) -> Text {
  "The figures can't be trusted, since {name} answers each click differently."
}

pub fn advice_line(names: [Text], advised: Advice) -> Text {
  var delays = List<Text>(), inversions = List<Text>()
  for branch, setting in advised.settings {
    delays.push("{option_for("--delay", names[branch])}={setting.delay}")
    if setting.is_inverted { inversions.push(option_for("--invert", names[branch])) }
  }

  "For a worst loss of {advised.loss} dB, use: {(delays + inversions).join(" ")}"
}

// As it has to be typed in a shell. A name that starts with a dash would be taken for an option.
fn option_for(option: Str, name: Str) -> Text {
  word = if name.find_in(shell_marks) is none { Text(name) } else { shlex.quote(name) }
  "{option}{if name.starts_with("-") { "=" } else { " " }}{word}"
}

// This is printed during the mix, and so isn't one of the `warnings` at its end.
pub fn not_finite_warning(name: Str) -> Text {
  "The output of {name} wasn't finite during the mix."
}

pub fn warnings(outcome: Outcome) -> List<Text> {
  verdicts = outcome.verdicts
  var lines = verdicts.filter_map(verdict => slip_warning(verdict.name, try verdict.slip))
  if outcome.overhang is some(overhang) {
    extra = length(overhang.samples, none)
    lines.push("The mix is {extra} longer than the recording: {overhang.name} was still sounding.")
  }

  lines += verdicts.filter_map(verdict => ending_warning(verdict.name, verdict.ending))
  for verdict in verdicts {
    if verdict.seems_dead {
      lines.push("The output of {verdict.name} was silent all through the mix.")
    }
  }

  if outcome.clipped > 0 {
    lines.push("The mix is clipped at {length(outcome.clipped, none)}.")
  }

  lines
}

fn slip_warning(name: Str, gained: Int) -> Text {
  change = "{if gained > 0 { "gained" } else { "lost" }} {length(gained.abs(), none)}"
  "The delay of {name} didn't hold during the mix: it {change} or more."
}

fn ending_warning(name: Str, ending: Ending) -> Text? {
  match ending {
    :quiet => none
    :stuck => "The mix ends while {name} is stuck at a faint, steady level."
    :flickering => "The mix ends while {name} still flickers by one step."
    :sounding => "The end of {name} is cut off: it was still sounding after --window."
    :unheard => "The end of {name} may be cut off: its output stopped too soon to tell."
  }
}

fn delay_cell(branch: Measurement) -> Text {
  if branch.is_delay_unknown() { return "unknown" }
  clicks.steady_shift(branch.shifts).map(shift => "{shift}") else "varies"
}

fn need_cell(need: Need) -> Text {
  match need {
    :found(answer) if answer.is_exact => "{answer.needed}"
    :found(answer) => "about {answer.needed}"
    :over_window(window, true) => "over {window}"
    :over_window(window, false) => "maybe over {window}"
    :never_at_rest => "unknown"
  }
}

fn length(count: Int, rate: Int?) -> Text {
  in_samples = count.with_noun("sample", "samples")
  per_second = rate else return in_samples
  "{in_samples} ({(F64(count) * 1000.0 / F64(per_second)).to_fixed(2)} ms)"
}
