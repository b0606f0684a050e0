# Notes

## Open questions
- **What is a filter's delay, if it spreads a click out?** The spec doesn't say. Here it's the middle
  of the response's peak. That's exact for a plain delay and for a linear-phase filter of odd length.
  For any other filter the delay depends on the pitch, and no one number lines all of them up.
- **Does the "overall delay" include the wait for input?** The report gives it both ways, each with
  its own branch, since the two branches may differ.
- **May a branch whose delay varies be mixed at all?** Only at a delay that the user states.

## What must always hold
1. Branches that only delay my sound line up to the exact sample.
2. The end of the slowest branch is never cut off.
3. If a branch's delay varies between probes, I'm told, and the rig never picks a delay for it.
4. The overall delay is the slowest branch's, and the report names that branch.
5. If a branch fails or stops short, the run fails. I never take part of a mix for the whole.
6. No mix of block sizes makes the rig hang, and no branch outlives it.
