// Words the measurements for the user.
import unicode
import ./clicks
import ./needs { Need }
import ./probes { Measurement }

pub fn text(all: [Measurement], window: Int) -> Text {
  var rows: List<List<Text>> = [["branch", "delay", "input needed"]]
  for branch in all {
    delay = clicks.steady_shift(branch.shifts).map(shift => "{shift}") else "varies"
    rows.push([branch.name, delay, need_cell(branch.need, window)])
  }

  unicode.format_table(rows, [:left, :right, :right])
}

fn need_cell(need: Need, window: Int) -> Text {
  match need {
    :found(answer) if answer.is_exact => "{answer.needed}"
    :found(answer) => "about {answer.needed}"
    :over_window => "over {window}"
    :never_at_rest => "unknown"
  }
}
