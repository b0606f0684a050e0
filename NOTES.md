# Notes

## What must always hold
1. Branches that only delay my sound line up to the exact sample. With `--trim`, they put each sample
   exactly where it is in the recording.
2. The end of the slowest branch is never cut off.
3. If a branch's delay varies between probes, or its click wasn't found, I'm told. It's only ever mixed at
   a delay that I stated.
4. The overall delay is the slowest branch's, and the report names that branch.
5. If a branch fails or stops short, the run fails. I never take part of a mix for the whole.
6. No mix of block sizes makes the program hang, and no branch outlives it.
7. A branch that only delays my sound is never accused of slipping, whatever its blocks, so long as no
   more than two of its stages drop or fill a block.
8. For linear branches, the `sum` that `response` shows is what `mix` really gives with the same options,
   unless I'm told that the figures can't be trusted. README.md says which differences go unnoticed.
9. Advice is never applied unasked. If I follow it, it's accepted, and I get the loss that it promised.
   No whole Hz that counts loses more.
10. A branch's NaN or infinity never reaches the mix, and never passes without a word.

## Other rules
These are the ones that neither SPEC.md nor README.md gives.

### Options and streams
- `--delay` also overrides a steady delay, and can't be longer than `--window`.
- `--delay` and `--invert` have to name a branch, and no branch twice.
- `--level` is a whole number. The click is rounded to the nearest sample value, with 32,768 as the full
  scale of s16.
- `--timeout` holds for every run before the mix. The mix waits for as long as a branch or the input takes.
- The mix isn't written to a terminal.
- A device or a socket may be both the input and the output. If an ordinary file is, `mix` starts no branch.
  It tells by /proc/self/fd/0 and 1, and goes ahead if it can't look at those.

### Running branches
- A branch is started many times while it's measured, but never beside another copy of itself. Different
  branches run side by side.
- A branch's standard error is shown during the mix. In a probe, its end is shown only if the branch's
  process fails.
- In any run, a branch fails if its output gets more than `--window` samples ahead of its input, or if it
  leaves a process running. The extra runs that count its samples may get further ahead.
- A branch fails if it ends while its input needed is measured, or during a mix before the recording does.
  One that quits with code 0 partway through a later probe can pass `measure`.

### The report
- Two equal peaks give the delay that's between them.
- A probe finds no delay if the output is silent, or is above a quarter of its peak in the last quarter
  window. Output that isn't finite fails the run, even with `--delay`.
- A delay is "unknown" if any probe finds none. If the other probes disagree, the report lists what they
  found. The branch's input needed is measured and its end is checked as for any other.
- What a branch writes before it has any input doesn't count as an answer.
- "Input needed" is "over N" if a whole window got no answer, and "unknown" if the branch stayed busy for
  all of `--timeout`. Such a branch can still be mixed.
- The note for an unknown delay is a branch's first. The note for reaching -32,768 or 32,767 in any probe
  is its last, just after the one for `--invert`.
- The note that the probes heard a branch still sounding may appear for a one-step flicker. It never changes
  the exit code.
- Of branches that tie for the slowest, the first is named. The wait for input names its own branch.

### Slips
- A mix's count covers the silence that's added at its end, and is compared with the probes' counts.
- A branch that drops or fills its last block is allowed two blocks, less two samples. It also passes if
  its count is within its play of every probe's. The output of a whole run grows in steps, and the play is the
  input and the output from one step to the next, less two samples. It isn't checked if no step is found.
- Before a mix, one more run, which ends at the last click, makes sure that the probes' counts have no slip
  in them. If the counts differ, there's another, with a click after all that was counted. If that click has
  moved, the count is taken again, in runs that end by the last click. A branch that drops or fills a block
  is then given a few blocks at a time, to find its steps. A branch that fails in any of these fails the run.

### The end of the mix
- If the overall delay is longer than `--window`, the silence at the end is made longer to match.
- Listening for one more window is enough to keep rule 2. If a branch is still sounding there, the mix is
  written as far as the window. The mix also fails if there's less than a quarter window of output to hear.
- After the window, a branch counts as quiet up to twice its own noise, which is the loudest that it gets in
  the second half of over two windows of silence. Output that isn't finite is never noise. An f32 branch is
  also quiet up to 2^-24 of full scale.
- A branch that stays above that, at one steady level of at most 1% of full scale, is stuck. It gets a
  warning, and the mix succeeds, since no window would be long enough. Steady means that each eighth of what's
  heard after the window has the same peak. The warning of a flicker is only for one that's neither quiet
  nor stuck.
- A branch that's never quite silent, as with dither, makes an untrimmed mix about a window longer.
- With `--trim`, any branch that's still sounding keeps its end, even a quicker one, and the warning names
  the first. It isn't sounding if it's quiet, or no louder than the level that it's stuck at. A flicker
  between the recording's end and the window's does make the mix longer. An f32 sum is silent up to 2^-24.
- With `--trim`, a negative delay's silence comes no faster than the recording does. An end that's kept
  follows all of that silence, even if the recording is shorter.

### Samples and faults in the mix
- Only the whole s16 sum is clipped. An f32 sum isn't, so one of finite samples can be infinite, past 3.4e38.
  Negative zero is written as zero.
- A branch that isn't finite is named once, before the other warnings. That goes for a sample that `--trim`
  leaves out too, or one after the window, where the check of its end still hears it as sound.
- A branch of unknown delay that adds only zeros fails the run even if the input was silent or empty.
- Each fault is reported, and exit code 1 outranks a slip's 3. Unreadable input, half a sample and lost
  output keep their own exit codes.

### Responses and advice
- Without a `--rate` over 250, `response` starts no branch.
- The whole Hz nearest to 125 × 2^(k/3) get a row.
- A branch's gain comes from all of its output in the first probe, before the click too.
- Whether a pitch counts is decided before rounding. If none does, there's no worst loss and no advice.
- Each figure is finally rounded to one decimal, held within ±99.9, and never -0.0. Losses are compared as
  printed, and the lowest pitch wins a tie.
- If a delay varies or is unknown, the report is followed only by a line that names the first such branch.
  A hidden click with no `--delay` fails the run with 1, as it does for `measure`.
- When probes are compared, one counts as silent where it has no output. The first branch that answers
  differently is named. `measure` and `mix` ignore this.
- A move of 10 ms is counted from the delay that a branch is lined up by now, which is its `--delay` if it
  has one.
- Of equally good advice for two branches, the smallest move wins, then the one that keeps the sign, and
  then the shorter delay.
- Advice can be pasted into a shell. A name is quoted if it needs to be, and one that starts with a dash is
  joined to its option, as in `--invert=-x`.
