# Notes

## What must always hold
1. Branches that only delay my sound line up to the exact sample.
2. The end of the slowest branch is never cut off.
3. If a branch's delay varies between probes, I'm told, and the rig never picks a delay for it.
4. The overall delay is the slowest branch's, and the report names that branch.
5. If a branch fails or stops short, the run fails. I never take part of a mix for the whole.
6. No mix of block sizes makes the rig hang, and no branch outlives it.
7. A branch that only delays my sound is never accused of slipping, whatever its blocks, so long as no
   more than two of its stages drop or fill a block.
8. A branch whose click wasn't found is only ever mixed at a delay that I stated.
9. For linear branches, the `sum` that `response` shows is what `mix` really gives with the same options,
   unless I'm told that the figures can't be trusted. README.md says which differences go unnoticed.
10. Advice is never applied unasked. If I follow it, it's accepted, and I get the loss that it promised.
    No whole Hz that counts loses more.
11. With `--trim`, branches that only delay my sound put each sample exactly where it is in the recording.
12. A branch's NaN or infinity never reaches the mix, and never passes without a word.

## Other rules
- A branch is started many times while it's measured, but never beside another copy of itself.
  Different branches run side by side.
- A branch's standard error is shown during the mix. In a probe, its end is shown only if the branch's
  process fails.
- The click is half of full scale, unless `--level` gives a whole number of dB from -60 to -1. That's
  rounded to the nearest sample value, with 32,768 as the full scale of s16. The first click comes after
  4,096 samples, and each probe's is 7,919 later than the one before.
- If any probe's s16 output reaches -32,768 or 32,767, the report says so, in the branch's last note.
  The note for `--invert` comes just before it.
- A branch's delay is the middle of its response's peak, rounded down. Two equal peaks give the point
  between them. A delay may be negative.
- The overall delay is given both ways, without the wait for input and with it, each with its own branch.
- A branch whose delay varies is mixed only at a delay that the user states.
- No delay is given for a branch that's silent, whose output isn't finite, or that's above a quarter of
  its peak in the last quarter window. That fails the run, unless the branch has a `--delay`. Output
  that isn't finite fails it even then.
- If any probe of a branch with a `--delay` finds no delay, its delay is "unknown", and its first note
  says so. If the other probes disagree, the report lists what they found. Its input needed is measured
  and its end is checked as for any branch. If all that it adds to the mix is zeros, the mix is written,
  and the run says so and ends with 1. That holds even if the input was silent or empty.
- A branch fails if its output gets more than `--window` samples ahead of its input, or if it leaves a
  process running. It also fails if it ends while its input needed is measured, or during a mix before
  the recording does. One that quits with code 0 partway through a later probe can pass `measure`.
- Of branches that tie for the slowest, the first is named.
- What a branch writes before it has any input doesn't count as an answer.
- "Input needed" is "over N" if a whole window got no answer, and "unknown" if the branch stayed busy
  for all of `--timeout`. Such a branch can still be mixed.
- When the mix ends, each branch is checked for gained or lost samples, with or without a `--delay`,
  unless its delay varied between probes or is unknown. Its count is compared with the probes'. That
  covers all that comes after the last probe's click, including the silence that the rig adds. A block
  is the size of its second answer, or the input needed if that's more.
  - With a block of one sample, any difference counts, unless the branch fills a last block.
  - A branch that only holds its output back is allowed one sample, since resamplers round.
  - One that drops or fills its last block is allowed two blocks, less two samples. It also passes if
    its count is within its play of every probe's. The output of a whole run grows in steps, and the
    play is the input and the output from one step to the next, less two samples. The branch isn't
    checked if its input needed isn't known, or if no step is found.
- Before a mix, the rig makes sure that the probes' count has no slip in it. That takes one more run,
  which ends at the last click. If the counts differ, it takes another, with a click after all that was
  counted. If that click has moved, the count is taken again, in runs that end by the last click. A
  branch that drops or fills a block is then given a few blocks at a time, to find its steps. All these
  runs are held to `--timeout`, and a branch that fails in one fails the run.
- `--delay` also overrides a steady delay, and can't be longer than `--window`.
- `--invert` has to name a branch, and no branch twice. Only the whole s16 result is clipped.
- `--timeout` is only for probes. The mix waits for as long as a branch or the input takes.
- If the overall delay is longer than `--window`, the silence at the end is made longer to match.
- Ringing past `--window` fails the run. The mix is written as far as the window, and the branch is named.
- Listening for one more window is enough to keep rule 2. An echo after that, with silence before it,
  isn't noticed.
- A branch that's never quite silent, as with dither, makes the mix about a window longer, unless
  `--trim` ends it with the recording.
- After the window, a branch counts as quiet up to twice its own noise, which is the loudest that it
  gets in the second half of over two windows of silence. Output that isn't finite is never noise. An
  f32 branch is also quiet up to 2^-24 of full scale.
- A branch that stays above that, at one steady level of at most 1% of full scale, gets a warning, and
  the mix succeeds. Fixed-point filters stick like that, and no window would be long enough. Steady
  means that each eighth of what the rig hears after the window has the same peak.
- An s16 branch that's neither quiet nor stuck after the window, but stays within -1 to 1 there, gets a
  warning that it flickers, and the mix succeeds. That changes no sample, so with `--trim` a flicker
  between the recording's end and the window's still makes the mix longer.
- The report's note that the probes heard a branch still sounding may appear for a one-step flicker. That
  note never changes the exit code.
- The mix fails if a branch gives less than a quarter window of output to check its end by.
- A NaN or infinite sample that a branch gives during the mix counts as zero, whatever the recording
  held. The whole mix is written, and the run ends with 1.
  - Each such branch is named once, as soon as the sample comes, so before the other warnings.
  - It's named for a sample that `--trim` leaves out, too, or one after the window. There the check of
    its end still hears the sample as it came, and so as sound.
  - Unreadable input, half a sample and lost output keep their own exit codes.
- If an end is cut off, or a branch seems dead or isn't finite, and a delay also slips, each is reported,
  and the exit code is 1.
- f32 sums aren't clipped, so one of finite samples can be infinite, past 3.4e38. Negative zero is written
  as zero.
- `--trim` leaves out as many samples from the start of the mix as the report's overall delay, whatever
  they hold. A negative delay puts that much silence first instead, no faster than the recording comes in.
  - The mix ends with the recording, unless a branch is still sounding. Then it ends where it would
    without `--trim`, and a warning gives the extra length and names the first such branch. That goes
    for a quicker branch too, since `--trim` never cuts off an end.
  - A branch isn't still sounding if it's quiet, as after the window, or no louder than the level that
    it's stuck at. None is if the recording is empty, or if their sum is silent, which for f32 is up to
    2^-24 of full scale.
  - An end that's kept is in step too, so it follows all of a negative delay's silence, even if the
    recording is shorter than that.
  - Only samples that are written count as clipped. The other checks still hear all of a branch's output,
    so the report and the exit code are as without `--trim`.
  - `measure` and `response` accept it, and it changes nothing for them.
- The mix isn't written to a terminal.
- If standard input and output are the same ordinary file, `mix` writes nothing, starts no branch and
  ends with 2. A device or a socket may be on both sides. The rig tells by /proc/self/fd/0 and 1, and
  goes ahead if it can't look at those.
- `response` needs a `--rate` over 250, or it starts no branch and ends with 2.
  - Its pitches are every whole Hz from 125, below half the rate and at most 20,000. Those nearest to
    125 × 2^(k/3) Hz get a row.
  - A branch's gain comes from all of its output in the first probe, before the click too.
  - A pitch doesn't count if the branches' gain in phase is under -30 dB, before rounding. If none
    counts, there's no worst loss and no advice.
  - Each figure is finally rounded to one decimal, held within ±99.9, and never -0.0. Losses are compared
    as printed, and the lowest pitch wins a tie. They never change the exit code.
  - If a delay varies or is unknown, even with `--delay`, the report is followed only by a line that
    names the first such branch, and the exit code is 3. A hidden click with no `--delay` fails the run
    with 1, as it does for `measure`.
  - Otherwise, a branch answers differently if a later probe's output, lined up by where its click was
    put, differs from the first's at any sample by over an eighth of the first's peak. Where a probe has
    no output, it counts as silent. The figures are printed without advice, the last line names the
    first such branch, and the exit code is 3. `measure` and `mix` ignore this.
- Advice is given only if it lowers the worst loss by 1.0 dB or more.
  - The first branch keeps its delay and sign. No other moves by over 10 ms from the delay that it's lined
    up by now, which is its `--delay` if it has one, or to a delay that's longer than `--window`.
  - There's none if a measured delay is longer than `--window`.
  - With two branches it's the best possible. Of equals it's the smallest move, then the one that keeps
    the sign, and then the shorter delay.
  - It can be pasted into a shell: a name is quoted if it needs to be, and one that starts with a dash is
    joined to its option, as in `--invert=-x`.
