# bands

Measures the hidden delay of each of several parallel sound filters, and then adds up their outputs
in step, so that the sum isn't smeared. It also shows at which pitches they cancel, and advises a
cure. It runs on Linux.

Each filter, or *branch*, is given as `NAME=COMMAND`. The command is a shell line that reads raw mono
samples on standard input and writes them on standard output, at the same rate. Samples are
little-endian 16-bit integers, or 32-bit floats with `--format f32`.

Build it with `stet build`, which writes tmp/main, and copy that onto your PATH as `bands`.

## Measuring
examples/band.py is a three-way crossover to try it on.

    $ bands measure --format f32 --rate 16000 low='python3 examples/band.py low' \
        mid='python3 examples/band.py mid' high='python3 examples/band.py high'
    branch  delay  input needed  padding
    low        48            32        0
    mid        48           128        0
    high       12            16       36

    Overall delay: 48 samples (3.00 ms), set by low.
    With the wait for input: at least 175 samples (10.94 ms), set by mid.

- **Delay** is how many samples later a click comes out, going by the middle of its peak. It's
  measured in five fresh runs of the branch (`--probes`), with the click in a different place in each.
  Half a sample can't be lined up: a middle that falls between two samples is rounded down.
- **Input needed** is the fewest samples that get any answer. That's usually the block size, but a
  filter that doesn't flush its output shows the size of its buffer. The rig gives a little at a
  time, and asks /proc whether all of the branch's processes are blocked again. Where that can't be
  told, as with idle worker threads, it waits for a quiet spell (`--settle`) and says "about" or
  "maybe".
- **Overall delay** is how far the mix is shifted. The last line is what a live listener would have
  to put up with, since a branch also holds the start of each block until the block is full.

The click is half of full scale, which a branch with gain may clip. The report says so if an s16 branch
reaches full scale. `--level -24` sets the click's size in dB of full scale, from -60 to -1.

## Mixing
`mix` measures in the same way, and prints the report on standard error. Then it streams standard
input through all the branches, pads the quicker ones and writes the sum as it goes. Here one branch
delays by two samples, and the other works on blocks of 256:

    $ printf '\1\0\2\0\3\0' | bands mix late='head -c 4 /dev/zero; cat' \
        blocks='dd bs=512 iflag=fullblock status=none' 2> /dev/null | od -An -td2
          0      0      2      4      6

When the input ends, the rig sends silence to push out what's still inside the filters. So without
`--trim`, the mix is longer than the input by the overall delay, and by any ringing after that. **A
branch's whole response, with its delay, has to fit in `--window`,** which is 32,768 samples unless you
raise it. Its peak should come in the first three quarters.

To check that it did, the rig sends as much silence again, and listens. If a branch is still sounding,
the rig says that its end is cut off, and exits with 1. Run it again with a larger `--window`. A
branch's own noise doesn't count, and nor does a sound that's lost in it. An echo that comes after
both stretches of silence, with nothing in the second, can't be noticed. If the probes already hear a
branch just after the window, the report says so before the mix starts.

`mix` refuses to write to the file that it's reading, as in `< f >> f`. With `< f > f` it refuses too,
but your shell has emptied the file by then.

If a branch's delay varies between probes, the report lists what each found, and nothing is mixed. To
go ahead anyway, state the delay yourself, as in `--delay high=12`. An s16 sum that's too loud is
clipped, and the rig says at how many samples. `--invert high` subtracts that branch instead of adding
it. All three commands take the same options.

A noise gate may swallow the click, and a hum may drown it. Such a branch fails the run, unless you
state its delay. Then the report gives its delay as `unknown`, and it's lined up as you said. It might
be dead, so if it adds only zeros to the mix, the rig says so and exits with 1.

When the mix ends, the rig also counts each branch's samples, and says if one gained or lost some on
the way, anywhere after the last probe's click (sample 35,772 by default). The mix is written all the
same. A slip between two clicks shows as a delay that varies. **A slip before the first click (sample
4,096) passes for delay.** These slips go unnoticed:
- Any slip in a branch whose delay varies or is unknown. A steady one is checked even with `--delay`.
- One sample, in a branch that holds its output back.
- Up to about three blocks, in a branch that drops or fills its last block. If such a branch's input
  needed is unknown or over a window, any slip.
- One within a branch's first two blocks, which can be measured as part of a block.
- A gain and a loss that cancel out, and samples that a branch makes up for, or writes anyway, when
  its input ends.

A loss of most of a window fails the run with 1. So does one that comes soon after the last click, if
it and the branch's delay add up to three quarters of a window. The probe then ends too soon for its
click to be trusted, and nothing is mixed. A larger `--window` shows either as a slip.

To learn what count to expect, `mix` runs each branch once or twice more than `measure` does, and a few
more times if it slips. A pipeline of three or more stages that each drop a last block can, rarely, be
taken for a slip. More `--probes` make that rarer.

## Lining the mix up with the recording
`--trim` takes the overall delay off, so that sample n of the mix belongs with sample n of the recording,
and the two are of the same length:

    $ printf '\1\0\2\0\3\0' | bands mix --trim late='head -c 4 /dev/zero; cat' \
        blocks='dd bs=512 iflag=fullblock status=none' 2> /dev/null | od -An -td2
          2      4      6

It leaves out as many samples as the report's overall delay, whatever they hold, and they don't count as
clipped. If that delay is negative, the mix starts with silence instead. Live input comes out as soon as
it does without `--trim`, and the report and the exit code are the same. `measure` and `response` accept
the option, and ignore it.

**A branch's end is still never cut off.** If one is sounding when the recording ends, as most filters
are unless it ends in silence, the mix goes on as far as it would without `--trim`, and the rig says so:

    The mix is 300 samples longer than the recording: reverb was still sounding.

All of the extra samples come last. To get equal lengths, end the recording with enough silence, or drop
them afterward with `truncate -r recording mix`. A branch's own noise, a faint level that it's stuck at,
and ringing whose sum is silent don't make the mix longer. An empty recording always gives an empty mix.

## Finding where the bands cancel
Bands whose peaks are lined up can still cancel each other. `response` measures in the same way, and
then shows the gains in dB. It needs a `--rate` over 250.

    $ bands response --rate 1000 low='python3 test/fir.py 0.25 0.5 0.25' \
        high='python3 test/fir.py 0 0 0 0.25 -0.5 0.25'
    branch  delay  input needed  padding
    low         1             1        3
    high        4             1        0

    Overall delay: 4 samples (4.00 ms), set by high.
    With the wait for input: at least 4 samples (4.00 ms), set by high.

     Hz    low   high    sum  loss
    125   -1.4  -16.7   -3.0   3.0
    157   -2.2  -13.0   -5.2   5.2
    198   -3.6   -9.4   -9.9   9.9
    250   -6.0   -6.0  -99.9  99.9
    315  -10.4   -3.1   -8.0   8.0
    397  -19.9   -0.9   -2.0   2.0

    Worst loss: 99.9 dB at 250 Hz.
    For a worst loss of 0.0 dB, use: --delay low=1 --delay high=4 --invert high

- **A branch's column** is its gain, from its whole response to the first probe's click. That has to
  fit in `--window`, or the end is left out of the figures, even where a mix would keep it.
- **Sum** is the gain of what `mix` gives with the same options, before clipping.
- **Loss** is how far the sum falls short of the branches added in phase. It's `-` where even that is
  under -30 dB, and such a pitch doesn't count.
- **Worst loss** looks at 24 pitches in each octave, from 125 Hz to 20,000 Hz or half the rate. Only
  every eighth has a row.

**A response is only approximate for a noisy, clipping or compressing branch.** Rounding to s16 is noise
too, so don't set `--level` much lower than it needs to be.

The last line comes only if the rig finds options that lower the worst loss by 1.0 dB or more. It never
applies them itself: give them in place of your own `--delay` and `--invert`. The first branch keeps
its delay and sign, and no other moves by over 10 ms, or beyond `--window`. If a measured delay is
longer than `--window`, there's no advice.

With two branches, the advice is the best possible. With more it may not be, and the search can take a
few seconds. It brings a Linkwitz-Riley bank of up to eight bands, in phase but for buffers and signs,
to 0.5 dB or less. The exception is a steep bank with low crossovers, whose peaks are more than 10 ms
from the first branch's. That can be left with a loss of 1 to 3 dB, and it may help to put another
band first.

## Exit codes and memory
| Exit code | Meaning |
|-|-|
| 0 | All went well, whatever the loss |
| 1 | A branch failed, stopped short, couldn't be measured, was still sounding after `--window`, or hid the click and was silent all through the mix |
| 2 | The command line is wrong, or the input is unreadable, ends in the middle of a sample or is the same file as the output |
| 3 | A delay varies between probes, or a branch was seen to gain or lose samples during the mix. For `response`, a delay varies or is unknown, even with `--delay` |
| 4 | The output couldn't be written. A closed pipe gives 141 |

A mix of three branches takes about 10 MB of memory however long it is. More branches or a larger window
take more. If a branch reads all its input before it answers, the others' output waits in memory.

## What's proved, and what's only tested
Proved, for every input:
- **Finding a click.** An s16 click that comes back as a single sample, before the last quarter
  window, is found at exactly that sample. For f32, turning samples into the levels that this search
  reads is only tested.
- **Probing.** A branch gets as many probes as you asked for. Each one's finding is kept, as the
  distance from where its click was put to where it was found. A click that isn't found fails the run,
  unless the branch has a `--delay`.
- **Planning.** A branch is lined up by a delay that every probe found, or that you stated for it.
  There's a plan if and only if each branch has such a delay. So a branch whose click wasn't found is
  only ever lined up by a delay that you stated.
- **Padding** brings every branch to the overall delay, which is that of the first of the slowest
  branches. So branches that only delay the sound by those amounts line up to the exact sample.
- **The aligner,** which holds the branches' output, moves, skips and repeats no sample, however that
  output arrives, apart from the start that `--trim` leaves out. At the end it drops only silence, and it
  refuses a branch that has stopped short.
- **Trimming.** With `--trim`, the aligner puts each sample of a branch that only delays the sound, by
  the delay that it's lined up by, exactly where the recording has it. A mix that succeeds has written
  the aligner's last parts, unless it's trimmed and the check for a sounding branch finds none. For
  s16, that check finds none only if the recording is empty, the sum of those parts is all zeros, or each
  branch is stuck or within twice its noise. It finds one only if some branch is over twice its noise.
  That those parts begin where the recording ends, and so the mix's length, is only tested. So are the
  check for f32 and the count of clipped samples.
- **Samples.** s16 samples are read and written exactly, wherever a pipe's chunks end. An s16 sum, with
  any inverted branches subtracted, is exact if it fits, and is otherwise held at full scale. A branch's
  measurement is marked as inverted if and only if `--invert` names it.
- **Advice.** The worst loss is the largest of those worked out for the pitches that count. Worked out
  again with the advised delays and signs, it's what was promised, and at least 1.0 dB lower. `mix`
  never looks for advice. Working out the loss at a pitch is only tested.
- **The end.** The first stretch of silence is long enough to push a whole window out of any branch
  whose blocks are no longer than was measured, even if it drops its last block. If its input needed is
  unknown or over a window, the stretch is at least two windows. Twice that much is queued for the
  branches. The end that's set for each branch's part is never before its delay has passed, or before
  the window has, less any samples by which it moves the sound earlier.
- **After the end.** Output that's kept from the aligner is kept for the last check. For s16, that
  check passes it without a word only if no sample is over twice the branch's noise, and with just a
  warning only if none is over 1% of full scale. Measuring the noise, telling a steady level from a
  passing sound, and the check for f32 are only tested.
- **Counting.** A branch isn't accused of slipping if its count is one that it was measured to have, or,
  if it drops or fills blocks, is within two blocks, less two samples, of one. A steady branch with a
  block of one sample and one measured count is accused of any difference, with or without `--delay`.
  Measuring those counts without a slip in them is only tested, and so is that a plain delay stays
  within the allowance.
- **The recording.** `mix` starts no branch and writes no sample unless its check for one file on both
  sides has passed. The check itself is only tested.
- **Success.** A mix succeeds only if no write failed, no branch was seen to end badly or stop short,
  and no check found a slip, a cut-off end or a silent branch of unknown delay. Input that can't be
  read isn't taken for its end.

Only tested, with simulated filters and with real processes:
- All that joins those parts to each other and to the pipes: that each branch gets its own input,
  measurements and output, that the rig never deadlocks, that it sees a branch end, that a failure
  becomes the right exit code, and that no process is left behind.
- The delay of a filter that spreads a click out, the input needed, the block size, the wait for input,
  f32 samples and sums, noticing gained or lost samples during the mix, and the report's words,
  including the branch that it names.
- The click's level, the gains, that `sum` is what `mix` gives, and that the printed advice is accepted.
- That advice is found when there is some: the best for two branches, and a cure for a bank.

Checked on every mix, since no proof can know what a branch will do: that it ends well, doesn't stop
short, and has fallen quiet after `--window`.

Checked on all advice before it's given: that the first branch stays as it is, that no other moves by
over 10 ms, and that no delay is longer than `--window`.
