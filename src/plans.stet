// Decides how to line up the branches that have been measured.
import ./clicks
import ./probes { Measurement }

// Each list has an item for each branch, in order.
pub type Plan {
  pub readonly shifts: List<Int>,
  pub readonly padding: List<Int>,  // the silence that goes before the branch's output
  pub readonly overall: Int,        // how far the mix is shifted
  pub readonly slowest: Int,        // the index of the branch that's responsible for that
}
  claim @padding.size == @shifts.size and 0 <= @slowest < @shifts.size
  // Padding brings every branch to the overall delay, and the slowest needs none.
  claim every i in 0..@shifts.size { @padding[i] >= 0 and @shifts[i] + @padding[i] == @overall }
  claim @shifts[@slowest] == @overall
  // Of branches that tie, the first is responsible.
  claim every i in 0..@slowest { @shifts[i] < @overall }

// Returns none if a branch's delay varies or is unknown, and the user hasn't stated one.
pub fn make(all: [Measurement]) -> Plan? {
  require all.size > 0

  // A branch is lined up by the delay that the user stated, or else by one that every probe found.
  claim if result is some(plan) {
    plan.shifts.size == all.size and every i in 0..all.size { is_justified(plan.shifts[i], all[i]) }
  }

  // A branch whose click wasn't found is only ever mixed at a delay that the user stated.
  claim if result is some(plan) {
    every i, branch in all {
      if branch.is_delay_unknown() { branch.stated_delay == plan.shifts[i] }
    }
  }

  claim (result is not none) == every branch in all {
    branch.stated_delay is not none or clicks.is_steady(branch.shifts)
  }

  var shifts = List<Int>()
  for branch in all {
    shifts.push(try (branch.stated_delay else clicks.steady_shift(branch.shifts)))
  }

  slowest = shifts.find_max_by(shift => shift) else panic("there's a branch")
  overall = shifts[slowest]
  Plan { padding: shifts.map(shift => overall - shift), shifts, overall, slowest }
}

spec fn is_justified(delay: Int, branch: Measurement) -> Bool {
  if branch.stated_delay is some(stated) { return delay == stated }
  branch.shifts.size > 0 and every shift in branch.shifts { shift == delay }
}

pub data LiveDelay { samples: Int, branch: Int }

// How late a listener would hear live sound, at the least. A branch that collects a block holds the
// block's first sample until its last arrives. That wait runs alongside its padding, so a quick
// branch with a long block may cost nothing, or may cost more than the slowest branch.
pub fn Plan.live_delay(self, all: [Measurement]) -> LiveDelay {
  var longest = LiveDelay { samples: @overall, branch: @slowest }
  for branch, measured in all {
    wait = match measured.need {
      :found(answer) => answer.needed - 1 - answer.unprompted
      :over_window(window, _) => window
      :never_at_rest => 0
    }

    samples = @shifts[branch] + wait
    if samples > longest.samples { longest = LiveDelay { samples, branch } }
  }

  longest
}
