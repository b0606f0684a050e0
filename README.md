# bands

`bands` is a Linux program for people who prototype sound processing as separate commands, such as one
each for the low, middle and high pitches of a hearing aid. Each command delays the sound by a different,
hidden amount, so simply adding their outputs smears it. `bands` sends test clicks through the commands to
measure those delays. It then streams your recording through all of them, pads the quicker ones with
silence and adds up the results in step. It can also show at which pitches the bands cancel each other.

This page starts with an example and the instructions. After those come [the limits](#limits), and
[what's proved and what's only tested](#whats-proved-and-whats-only-tested).

## Measuring three bands and mixing a recording
Run these commands in the project's folder. You need `stet` to build the program, and Python 3 for the
example's filters. First build it, and make a recording of a one-second tone:

    $ stet build -o tmp/bands
    $ export PATH="$PWD/tmp:$PATH"
    $ python3 examples/tone.py > tmp/tone.f32

examples/band.py is a three-way crossover, whose bands each have their own block size and delay. This
command measures the three bands, prints what it found, and mixes the recording through them:

    $ bands mix --trim --format f32 --rate 16000 \
        low='python3 examples/band.py low' \
        mid='python3 examples/band.py mid' \
        high='python3 examples/band.py high' < tmp/tone.f32 > tmp/mix.f32
    branch  delay  input needed  padding
    low        48            32        0
    mid        48           128        0
    high       12            16       36

    Overall delay: 48 samples (3.00 ms), set by low.
    With the wait for input: at least 175 samples (10.94 ms), set by mid.

The high band is 36 samples quicker than the others, so it was held back by that much. `--trim` then took
the overall delay off. These three bands add up to their input, so the mix is the recording again, apart
from rounding:

    $ od -An -f -j4 -N16 tmp/tone.f32; od -An -f -j4 -N16 tmp/mix.f32
         0.099334665      0.19470917      0.28232124      0.35867804
          0.09933466      0.19470917      0.28232124      0.35867804

To use your own filters, give each one as `NAME=COMMAND`. That is called a *branch*. The command is a
shell line that reads raw mono samples on standard input, and writes them on standard output at the same
rate. Samples are little-endian 16-bit integers (s16), or 32-bit floats (f32) with `--format f32`.

There are three commands, and they all take the same options. `bands mix --help` lists those.
- `bands measure` only prints the report.
- `bands mix` prints the report on standard error, and then mixes standard input to standard output. It
  writes as it goes, so the input may be live.
- `bands response` prints the report, and then shows where the bands cancel.

## Reading the report
Each branch is measured by five *probes*, or as many as `--probes` says. A probe is a fresh run of the
branch on silence with one click in it, and the click is in a different place each time.

- **Delay** is how many samples later the click comes out, going by the middle of its peak.
- **Input needed** is the fewest samples that get any answer. That's usually the block size, but a filter
  that doesn't flush its output shows the size of its buffer. `bands` gives a little input at a time, and
  asks Linux whether the branch is waiting again. Where Linux can't tell, as with idle worker threads,
  `bands` waits for a quiet spell (`--settle`) and says "about" or "maybe".
- **Padding** is the silence that's put before the branch's output, to bring it into step.
- **Overall delay** is how far the mix is shifted. The last line is what a live listener would have to put
  up with, since a branch also holds the start of each block until the block is full.

**If a branch's delay varies between probes,** the report lists what each one found, and nothing is mixed.
To go ahead anyway, state the delay yourself, as in `--delay high=12`.

**If a click can't be found,** as when a noise gate swallows it or a hum drowns it, the run fails unless you
state that branch's delay. The report then gives its delay as `unknown`, and it's lined up as you said.

**If an s16 branch reaches full scale,** the report says so. The click is half of full scale, which a branch
with gain may clip. `--level -24` sets its size in dB of full scale, from -60 to -1.

## Mixing
In this example one branch delays by two samples, and the other works on blocks of 256. The mix starts two
samples late, unless you add `--trim`:

    $ printf '\1\0\2\0\3\0' | bands mix late='head -c 4 /dev/zero; cat' \
        blocks='dd bs=512 iflag=fullblock status=none' 2> /dev/null | od -An -td2
          0      0      2      4      6

When the input ends, `bands` sends silence to push out what's still inside the filters. So the mix is
longer than the input by the overall delay, and by any ringing after that. **A branch's whole response,
with its delay, has to fit in the window,** which is 32,768 samples unless you change it with `--window`.
Its peak should come in the first three quarters.

`--invert high` subtracts that branch instead of adding it. An s16 sum that's too loud is clipped, and
`bands` says at how many samples.

`bands` watches each branch during the mix. If one of these things happens, it names the branch and still
writes the mix:
- **The end is cut off** (exit code 1). `bands` sends as much silence again after the window, and the branch
  was still sounding in it. Run it again with a larger `--window`. A branch's own noise doesn't count. An
  s16 branch that stays within -1 to 1 there, as rare dither does, only gets a warning that it "still
  flickers by one step". If the probes already hear a branch after the window, the report says so.
- **The branch slips** (exit code 3), which means that it gains or loses samples on the way. `bands` counts
  the samples that go in and come out, and compares that with the runs that measured the branch.
- **An f32 branch gives NaN or infinity** (exit code 1), even one that came from the recording. That sample
  counts as zero, so the other bands' sound is kept. The branch is named at once.
- **A branch whose delay is unknown gives only zeros** (exit code 1), and so may be dead.

`mix` refuses to write to the file that it's reading, as in `< f >> f`. With `< f > f` it refuses too, but
your shell has emptied the file by then.

### Lining the mix up with the recording
`--trim` takes the overall delay off, so that sample n of the mix belongs with sample n of the recording,
and the two are of the same length. It leaves out that many samples whatever they hold, and they don't
count as clipped. If the delay is negative, the mix starts with silence instead. Live input comes out as
soon as it does without `--trim`, and the report and the exit code are the same. `measure` and `response`
ignore the option.

**A branch's end is still kept.** If one is sounding when the recording ends, as most filters are unless it
ends in silence, the mix goes on as far as it would without `--trim`, and `bands` says so:

    The mix is 300 samples longer than the recording: reverb was still sounding.

All of the extra samples come last. To get equal lengths, end the recording with enough silence, or drop
them afterward with `truncate -r recording mix`. A branch's own noise, a faint level that it's stuck at,
and ringing whose sum is silent don't make the mix longer. An empty recording always gives an empty mix.

## Finding where the bands cancel
Bands whose peaks are lined up can still cancel each other. `response` shows the gains in dB, and may
advise a cure. It needs a `--rate` over 250.

    $ bands response --rate 1000 low='python3 test/filters/fir.py 0.25 0.5 0.25' \
        high='python3 test/filters/fir.py 0 0 0 0.25 -0.5 0.25'
    branch  delay  input needed  padding
    low         1             1        3
    high        4             1        0

    Overall delay: 4 samples (4.00 ms), set by high.
    With the wait for input: at least 4 samples (4.00 ms), set by high.

     Hz    low   high    sum  loss
    125   -1.4  -16.7   -3.0   3.0
    157   -2.2  -13.0   -5.2   5.2
    198   -3.6   -9.4   -9.9   9.9
    250   -6.0   -6.0  -99.9  99.9
    315  -10.4   -3.1   -8.0   8.0
    397  -19.9   -0.9   -2.0   2.0

    Worst loss: 99.9 dB at 250 Hz.
    For a worst loss of 0.0 dB, use: --delay low=1 --delay high=4 --invert high

- **A branch's column** is its gain, from its whole response to the first probe's click.
- **Sum** is the gain of what `mix` gives with the same options, before clipping.
- **Loss** is how far the sum falls short of the branches added in phase. It's `-` where even that is
  under -30 dB, and such a pitch doesn't count.
- **Worst loss** and the advice cover every whole Hz from 125, below half the rate and at most 20,000.
  Only three pitches in each octave have a row.

The line of advice comes only if `bands` finds options that lower the worst loss by 1.0 dB or more. It never
applies them itself, so give them in place of your own `--delay` and `--invert`. The first branch keeps its
delay and sign, and no other moves by over 10 ms, or beyond `--window`.

A filter that works on each block alone has no one response, since it matters where in a block the click
falls. So `bands` lines up the probes' outputs by their clicks, and compares each with the first. If any
sample differs by over an eighth of the first probe's peak, it prints the figures but no advice, exits
with 3, and ends with this line:

    The figures can't be trusted, since low answers each click differently.

## Exit codes
| Exit code | Meaning |
|-|-|
| 0 | All went well, whatever the loss |
| 1 | A branch failed, stopped short, couldn't be measured, was still sounding after `--window`, gave NaN or infinity, or hid the click and was silent all through the mix |
| 2 | The command line is wrong, or the input is unreadable, ends in the middle of a sample or is the same file as the output |
| 3 | A delay varies between probes, or a branch was seen to gain or lose samples during the mix. For `response`, a delay varies or is unknown, even with `--delay`, or a branch answers each click differently |
| 4 | The output couldn't be written. A closed pipe gives 141 |

## Limits
### Measuring
- Half a sample can't be lined up. A peak whose middle falls between two samples is rounded down.
- A delay below -4,096 can't be measured, so it needs `--delay`.
- A peak beyond `--window` can be missed if a little sound comes early. That sound is taken for the click.
- `measure` can pass a branch that quits partway through a later probe.
- Measuring kills a branch with no chance to clean up, so its locks and temporary files stay.
- `mix` runs each branch once or twice more than `measure` does, and a few more times if it slips. One that
  drops or fills a last block gets three or four short runs too, or a few dozen if its answers hide that
  block.

### Failures and memory
- Only a pipeline's last stage is seen to fail. If that stage quits while the others go on, the mix waits
  for the input's end, and memory grows meanwhile.
- A mix of three branches takes about 10 MB of memory however long it is. More branches or a larger window
  take more. If a branch reads all its input before it answers, the others' output waits in memory.

### The end of the mix
- An echo that comes after both stretches of silence, with nothing in the second, can't be noticed. Nor can
  a sound that's lost in the branch's own noise.
- A steady offset counts as noise, so `--trim` can drop an end that's within twice that offset.

### Slips
A slip is looked for anywhere after the last probe's click, which is sample 35,772 by default. One between
two clicks shows as a delay that varies. **One before the first click, at sample 4,096, passes for delay.**

These go unnoticed:
- A delay that changes during the mix, while the count of samples holds, isn't seen. Nor are a gain and a
  loss that cancel out, or samples that a branch makes up for, or writes anyway, when its input ends.
- A branch whose delay varies or is unknown isn't checked. A steady one is checked even with `--delay`.
- A branch that holds its output back may slip by one sample.
- A branch that drops or fills its last block may slip by about three blocks, even if it passes each sample
  on at once and only fills at the end. If two stages drop or fill, add their blocks together. The input
  needed or the size of the branch's second answer counts as the block if it's more.
- In a buffered branch that fills blocks, a slip of over three blocks can pass. One of 7,500 samples did,
  where the input needed was 2,147.
- A branch that drops or fills a block isn't checked if its input needed is unknown or over a window.
- A slip within a branch's first three blocks can be measured as part of a block.

These are reported, but not quite rightly:
- "Lost N samples or more" can overstate the loss of a branch that drops or fills a block. It has said
  4,151 for a loss of 4,000.
- A loss of most of a window fails the run with 1. So does one that comes soon after the last click, if it
  and the branch's delay add up to three quarters of a window, and then nothing is mixed. A larger
  `--window` shows either as a slip.
- A pipeline of three or more stages that each drop or fill a last block can, rarely, be taken for a slip.
  More `--probes` make that rarer.

### Responses and advice
- A response is only approximate for a noisy, clipping or compressing branch. Rounding to s16 is noise too,
  so don't set `--level` much lower than it needs to be.
- What comes after `--window` is left out of the figures, even where a mix would keep it.
- A loud hum or a thump at the start counts as answering each click differently. So does sound that comes
  over 4,096 samples ahead of the click, where the first probe has no room for it.
- A difference between probes goes unnoticed if it's at most an eighth of the peak in each sample. So a gain
  may drift by about 1 dB, and many small differences can add up to far more at one pitch.
- So does one at a place in a block where no click falls. The clicks are 7,919 samples apart, so they hardly
  move within a block of 48, 80 or 240, and not at all within one of 7,919. More `--probes` try more places.
- So does one that begins after the last probe, or that only a louder, quieter or longer sound brings out.
- There's no advice if a measured delay is longer than `--window`.
- With two branches, the advice is the best possible. With more it may not be, and the search can take a
  few seconds. It brings a Linkwitz-Riley bank of up to eight bands, in phase but for buffers and signs, to
  0.5 dB or less. The exception is a steep bank with low crossovers, whose peaks are more than 10 ms from
  the first branch's. That can be left with a loss of 1 to 3 dB, and it may help to put another band first.

## What's proved, and what's only tested
The program is written in Stet, whose compiler proves claims about the code for every input. A test only
tries some inputs.

In short, it's proved that the padding brings every branch to the same delay, that lining up moves and
loses no sample, and that an s16 sum is exact if it fits. Measuring a real filter, and working with
processes and pipes, are only tested. The proofs cover the program's steps one at a time, and most of what
joins them is only tested, so there's no proof that the whole mix is right.

### Proved
- **Finding a click.** An s16 click that comes back as a single sample, before the last quarter
  window, is found at exactly that sample.
- **Probing.** A branch gets as many probes as you asked for, and each one counts. Its delay is the
  distance from where its click was put to where it was found. A click that isn't found fails the run,
  unless the branch has a `--delay`.
- **Choosing a delay.** A branch is only ever lined up by a delay that every probe found, or that you
  stated for it. If every branch has such a delay, they can all be lined up. That a `--delay` is never
  overlooked is only tested.
- **Padding** brings every branch to the overall delay, which is that of the first of the slowest
  branches. So branches that only delay the sound by those amounts line up to the exact sample.
- **Lining up** moves, skips and repeats no sample, however a branch's output arrives, apart from the
  start that `--trim` leaves out. At the end it drops only silence, and it refuses a branch that hasn't
  got as far as the mix has to go. Working out how far that is, and so the mix's length, is only tested.
- **Trimming.** With `--trim`, a branch that only delays the sound, by the delay that it's lined up by,
  has each sample put exactly where the recording has it.
- **A trimmed end.** Only `--trim` leaves out the sound that's left once the mix has gone as far as it
  has to. For s16, it does so only if the recording is empty, that sound adds up to silence, or every
  branch is stuck at a faint level or within twice its noise. It keeps that sound only if some branch is
  over twice its noise. That a stuck branch's louder end is kept is only tested.
- **Samples.** s16 samples are turned into numbers and back exactly, wherever a pipe's chunks end. An s16
  sum is exact if it fits, and is otherwise held at full scale. Just the branches that `--invert` names
  are subtracted.
- **Advice.** The worst loss is the largest at any whole Hz that counts, and none in the range is left
  out. Worked out again with the advised delays and signs, it's what was promised, and at least 1.0 dB
  lower. `mix` never looks for advice. Working out each pitch's loss, and whether it counts, is only tested.
- **Trusting a response.** `response` gives advice, or exits with 0, only if no branch was marked as
  answering differently. A branch escapes that mark only if it passed a comparison for every probe after
  the first. The comparison itself is only tested.
- **Pushing out the end.** The silence after the recording is long enough to push a whole window out of
  a branch, even one that drops its last block, if its blocks are no longer than was measured. If its
  input needed is unknown or over a window, the silence is at least two windows. As much again is queued,
  to check the end by. `bands` never sets a branch's end before its delay and the window have both
  passed. A negative delay shortens that window by as much.
- **Checking the end.** All that a branch writes after that is checked. For s16, it passes without a
  word only if no sample is over twice the branch's noise, and with just a warning only if none is over
  1% of full scale. If there's enough to check, and it stays within -1 to 1, it's never called cut off.
- **Counting samples.** A branch isn't accused of slipping if it ends with as many extra or missing
  samples as in a probe, or in a shorter run that replaced one. One that drops or fills blocks may be off
  by two measured blocks, less two samples, or by as much as its last blocks were measured to move its
  count. A steady branch whose block is one sample, and whose runs all agreed, is accused of any
  difference, with or without `--delay`. Choosing runs that have no slip in them is only tested.
- **NaN and infinity.** Only finite samples are lined up for the mix. One that isn't becomes zero, and no
  other is changed. A mix succeeds only if every sample that the branches gave was finite. Telling which
  are finite, and naming the branch, are only tested.
- **The recording.** `mix` starts no branch and writes no sample unless its check for one file on both
  sides has passed. The check itself is only tested.
- **Success.** A mix succeeds only if no write failed, no branch was seen to end badly or stop short,
  and no check found a slip, a cut-off end or a silent branch of unknown delay. Input that can't be
  read isn't taken for its end.

### Only tested
The tests use simulated filters and real processes. They are the only check on these things:
- What joins those steps to each other and to the pipes: that each branch gets its own input,
  measurements and output, that all of the sum is written, that `bands` never deadlocks, that it sees a
  branch end, that a failure becomes the right exit code, and that no process is left behind.
- For f32: reading, adding and writing samples, finding the click, and both checks of the end.
- Measuring the delay of a filter that spreads a click out, the input needed, the block size, the wait
  for input and a branch's noise, and telling a stuck level from a passing sound.
- The count of clipped samples, and the report's words, including the branch that it names.
- That a slip during the mix is noticed, and that a plain delay isn't accused of one, if at most two of
  its stages drop or fill a block. That includes measuring how far those can move its count.
- The click's level, the gains, and that `sum` is what `mix` gives, for a linear branch that answers
  every click alike.
- That advice is found when there is some, the best for two branches and a cure for a bank, and that
  it's accepted as printed.

### Checked on every run
No proof can know what a branch will do. So every mix checks that each branch ends well, doesn't stop
short, and has fallen quiet after `--window`.

Before any advice is given, `bands` checks that the first branch stays as it is, that no other moves by
over 10 ms, and that no delay is longer than `--window`.

## Working on the program
`stet prove` proves the claims, and `stet test --scripts` runs the tests. NOTES.md has the rules that must
always hold, and the finer ones that this page leaves out. SPEC.md and the code's comments call the program
"the rig".

The commands start in src/main.stet. The tests in src/end_to_end/ run them on a simulated machine, with a
file for each subject. The scripts in test/ run the built program on the real filters in test/filters/.
