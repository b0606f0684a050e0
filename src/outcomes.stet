// What a mix found, once it has run to its end.
import ./tails { Ending }

pub data Outcome {
  verdicts: List<Verdict>,  // one for each branch, in order
  clipped: Int,
  overhang: Overhang?,
}

// How one branch behaved during the mix.
pub data Verdict {
  name: Text,
  slip: Int?,  // how many samples it gained, which is negative for a loss
  ending: Ending,
  seems_dead: Bool,  // whether its delay is unknown, and it gave only zeros
  is_finite: Bool,   // whether all that it gave was. If not, the user was told at once.
}

// Whether the mix may lack some of this branch's sound.
pub fn Verdict.is_failure(self) -> Bool { @ending.is_cut_off or @seems_dead or not @is_finite }

// How far a trimmed mix goes on past the recording, and the first branch that was still sounding.
pub data Overhang { samples: Int, name: Text }
