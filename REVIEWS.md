# Reviews
Since these were written, bugs 2 and 5 and the holes between pitches have been fixed. Bugs 1 and 3, and a
branch that fades in, now get a warning. Bugs 4, 6 and 7 and the other gaps still stand.

## 2027-01-07, at e1fae2e
Four bugs, none of them in `--trim` itself.

Tried on the built program, with nothing wrong:
- 500 random mixes of plain delays against the exact answer: both formats, `--trim`, `--invert`, negative
  delays, empty and one-sample recordings, and pipelines that drop, fill or hold blocks.
- 300 random Linkwitz-Riley banks. Each came to 0.5 dB or less, the advice gave the loss that it promised,
  and `sum` matched a real mix. Advice for 128 bands took 14 s. Advice for odd names can be pasted.
- Live input with and without `--trim`, 2 GB (7 s, 13 MB), the largest `--window`, `--probes` and
  `--rate`, the rig as its own branch and piped into itself, and closed or full streams.
- Five signals, SIGKILL among them, and a closed pipe. No branch was left running.

### Bugs, worst first
**1. `response` gives wrong gains, without warning, for a linear filter that works on each block alone.**
This fft.py is a low-pass that keeps the bins up to 1,000 Hz of each block of 64:

    import sys, math
    from array import array
    h = [(1 + 2 * sum(math.cos(math.pi * k * n / 32) for k in range(1, 5))) / 64 for n in range(64)]
    while len(b := sys.stdin.buffer.read(256)) == 256:
        x = array("f", b)
        y = [sum(x[j] * h[i - j] for j in range(64)) for i in range(64)]
        sys.stdout.buffer.write(array("f", y).tobytes()); sys.stdout.buffer.flush()

Run `bands response --format f32 --rate 16000 low='python3 fft.py'`. The right answer is what `mix` gives
for a tone with the same options, or a word that there's no steady response. Rule 9 promises that for
linear branches, and README.md excepts only noisy, clipping and compressing ones. The run exits with 0:

| Hz | `sum` shown | A tone through `mix` |
|-|-|-|
| 125 | -16.1 | 0.0 |
| 397 | -16.8 | -0.4 |
| 630 | -8.9 | -0.6 |
| 1260 | -19.1 | -52.7 |

With `high='python3 examples/band.py high'` beside it, the rig gives advice from those figures.

**2. A plain delay is accused of slipping.** Rule 7 says that never happens, whatever the blocks, if no
more than two stages drop or fill one. Each of these should exit with 0 and no warning. Each writes the
right mix, says that the delay "didn't hold during the mix", and exits with 3.
- Two stages that each fill a last block, of 441 and 256 samples. It says "gained 553 samples or more".
  It's rare: most pairs of blocks, and most lengths with this pair, pass.

      head -c 33064 /dev/zero | bands mix 'a=(head -c 660 /dev/zero; cat) |
        dd bs=882 iflag=fullblock conv=sync status=none | (head -c 256 /dev/zero; cat) |
        dd bs=512 iflag=fullblock conv=sync status=none' > /dev/null

- One stage that passes samples on at once, and fills its last block of 1,024 when its input ends.
  `head -c 32640 /dev/zero | bands mix a='python3 pad.py' > /dev/null` says "lost 4 samples or more", and
  about one length in 16 fails. NOTES.md's "With a block of one sample, any difference counts" is at odds
  with rule 7 here. This is pad.py:

      import os
      n = 0
      while b := os.read(0, 65536): n += os.write(1, b)
      os.write(1, bytes(-n % 2048))

**3. `response` leaves out whatever a branch gives over 4,096 samples ahead of its peak,** if the branch
takes off its own delay. This pre.py adds half of the sample that's 5,000 later:

    import sys
    from array import array
    x = array("h", sys.stdin.buffer.read()) + array("h", [0] * 5000)
    sys.stdout.buffer.write(array("h", (x[n] + x[n + 5000] // 2 for n in range(len(x) - 5000))).tobytes())

`bands response --rate 1000 a='python3 pre.py'` shows a `sum` of 0.0 at 125 Hz, with no warning. By rule 9
it's 3.5, since `mix` turns a 125 Hz tone of 10,000 into one of 15,000. The response is far shorter than
`--window`, which is the only limit that README.md gives.

**4. A branch that ends before its input does can pass.** NOTES.md says that it fails, which is exit
code 1. `bands measure a='stdbuf -o0 head -c 100000'` exits with 0, though that branch quits partway through
its later probes. `mix` of one sample exits with 3, and says that the delay didn't hold. Only a longer
recording gets "it ended before its input did". I saw no sound lost by this.

### For the owner to decide
README.md or NOTES.md names each of these gaps. I tried them, and they could hurt.
- **A trimmed mix is often longer than the recording,** and still exits with 0, so a scoring script gets
  unequal files. That's the open question in NOTES.md. It goes for a quicker branch too, though SPEC.md
  only protects the slowest one's end: three samples through `soft='python3 test/fir.py 1 0.25'` and a
  plain delay of 2 give four.
- **A steady offset counts as noise, so `--trim` can drop a loud end without a word.** Take a branch that
  adds 3,000 and an echo of 0.3 after 100 samples, and a recording of one sample, -30,000. The echo is 9,000
  from the offset. It's kept without `--trim`, and with it there's no echo and no warning.
- **Some slips smear the mix and exit with 0.** Each of these, beside `dry=cat`, made two clicks of one: a
  delay line that goes from 10 to 20 samples at sample 40,000, and writes one sample for each that it
  reads; a loss of 300 samples at sample 50,000, in a branch that drops its last block of 256; and a gain
  of 10 samples at sample 1,000, which puts all before it out of step.
- **A peak beyond `--window` goes unnoticed if a little of the sound comes early.** A branch that gives 0.1
  at once and the whole after 40,000 samples gets a delay of 0. If the recording ends in 48,000 samples of
  silence, the mix is out of step and exits with 0. An echo after 70,000 samples is cut off, also with 0.
- **A branch that reads all its input before it answers** took the rig to 1.1 GB for a 300 MB recording.

## 2027-01-07, at 69f6751
A second look, where the review above didn't go. Three more bugs. The code hasn't changed, so the four
above still stand. The worst that I saw is the first item for the owner: advice can dig a deep hole.

Tried on the built program, with nothing wrong but what's listed below:
- 900 random gains and losses after the last click, at various blocks, `--window` and `--probes`.
- 400 random sets of pipelines, 24 at a time on four cores. Each delay and input needed was exact, and
  the wait for input was never overstated.
- 600 mixes of ringing filters against the filters run alone, with `--delay`, `--invert`, `--trim` and
  small windows. Six said that an end was cut off. The rest had the right samples, ends and clipped counts.
- 200 pairs of Butterworth filters, whose advice matched a search of every move. 400 Linkwitz-Riley
  banks, with s16, unequal gains and shuffled bands. Two steep, low ones stayed at 0.6 and 0.7 dB.
- Sockets, non-blocking pipes, odd chunks, a file opened partway, a reset connection, a file size limit,
  and stopping and continuing the rig.
- 400 branches, too few descriptors, SIGCHLD ignored, a Go filter, and branches under `flock`, `timeout`
  and `setsid`.

### Bugs, worst first
**5. A branch whose f32 output isn't a number during the mix spoils it, with exit code 0 and no warning.**
This compressor takes a square root and forgets the sign. The click is positive, so the probes pass.

    printf '\0\0\200\76\0\0\200\276' | bands mix --format f32 dry=cat \
      wet='perl -e "\$/ = \4; print pack q(f), unpack(q(f)) ** .5 while <>"' | od -An -f

The recording is 0.25 and -0.25, and the mix is `0.75 nan`, so `dry`'s sample is lost too. The run should
name `wet` and exit with 1. NOTES.md says that output that isn't finite fails the run, and by rule 5 so
does a branch that fails. That line of NOTES.md is about measuring, but nothing says that the mix is exempt.

**6. A loss of 7,500 samples goes unreported, in a branch with blocks of 441 and an output buffer.**

    head -c 400000 /dev/zero | bands mix dry=cat 'wet=(head -c 116 /dev/zero;
      stdbuf -o0 head -c 200000; head -c 15000 > /dev/null; cat) |
      dd bs=882 iflag=fullblock conv=sync status=none | dd bs=4096 iflag=fullblock status=none' > /dev/null

It should report the slip and exit with 3. The input needed is 2,147 and the second answer is 2,048
samples, so NOTES.md allows 4,292. It exits with 0 and no warning, and a click at sample 150,000 comes out
twice, at 142,558 and 150,058. Without the first `head`, a delay of 58 samples, the same loss is reported.
A C filter with that delay and block, which doesn't call `fflush`, lost 8,000 unreported.

**7. "It lost N samples or more" can give more than were lost.** This branch loses exactly 4,000:

    head -c 409600 /dev/zero | bands mix 'a=(stdbuf -o0 head -c 200000; head -c 8000 > /dev/null; cat) |
      dd bs=882 iflag=fullblock conv=sync status=none' > /dev/null

The figure should be at most 4,000, and the rig says "it lost 4,151 samples or more". Of the 900 random
slips, 105 were overstated, all in branches that drop or fill a block. The exit code is right.

### For the owner to decide
These follow the tickets or NOTES.md, or neither speaks of them. I tried them, and they could hurt.
- **Advice can dig a deep hole between the pitches that it looks at.** Take a Butterworth low-pass of
  order 8 and a high-pass of order 4, both at 7,000 Hz, from this butter.py:

      import sys, math, struct
      sign, order = map(int, sys.argv[1:])  # 1 for a low-pass, -1 for a high-pass
      k = math.tan(math.pi * 7000 / 16000)
      x = [v for v, in struct.iter_unpack("h", sys.stdin.buffer.read())]
      for i in range(1, order, 2):
          d, u, v = 2 * k * math.sin(math.pi * i / 2 / order), 0, 0
          for n in range(len(x)):
              w = (x[n] - 2 * (k * k - 1) * u - (1 - d + k * k) * v) / (1 + d + k * k)
              x[n], u, v = k ** (1 + sign) * (w + 2 * sign * u + v), w, u
      sys.stdout.buffer.write(struct.pack(f"{len(x)}h", *map(round, x)))

  `bands response --rate 16000 low='python3 butter.py 1 8' high='python3 butter.py -1 4'` finds 2.7 dB,
  and says "For a worst loss of 0.2 dB, use: --delay low=1 --delay high=-89 --invert high". With those
  options, a 7,025 Hz tone through `mix` falls from +1.7 dB to -18.7 dB. Rule 10 holds only at the 24
  pitches in each octave. Three of the 200 random pairs were promised 0.6 dB and left with over 30 dB.
- **A steep crossover can cancel between those pitches, unseen.** Two complementary FIR bands of 513 taps
  that meet at 5,000 Hz, at a rate of 16,000, with one upside down, get "Worst loss: 0.6 dB" and no advice.
  A 5,000 Hz tone mixes at -79 dB, and at 0.0 dB with `--invert`.
- **The clicks hardly move within a block of 48, 80 or 240,** since they're 7,919 apart and those sizes
  divide 7,920. A branch that swaps the halves of each block of 80 gets a steady delay of 40, even with
  `--probes 17`. Beside `dry=cat` it makes two clicks of one at sample 150, and exits with 0. With blocks
  of 64 or 256, its delay is reported as varying.
- **`response` understates a branch that fades in,** since it goes by the first click. A fade over 8,000
  samples shows -5.8 dB, with no warning, where `mix` gives 0.0 once the fade is over.
- **A pipeline can hide a failure.** `a='(cat; exit 7) | cat'` mixes with exit code 0. And when the last
  stage of `wet='tee -p /dev/null | stdbuf -o0 head -c 1000000'` quits, a live mix beside `dry=cat` stops
  without a word until its input ends. The rig took 730 MB for 200 MB of input meanwhile.
- **Measuring kills a branch with no chance to clean up,** and README.md doesn't say so. Temporary files
  are left behind, and a branch with a lock can't be measured at all:
  `a='mkdir lock || exit 9; trap "rmdir lock" EXIT; trap exit TERM; cat'` fails, and leaves the lock.
- **A delay below -4,096 can't be measured,** a limit that's given nowhere. For `a='tail -c +10001'` the
  message points to `--window`, and a larger one doesn't help. `--delay a=-5000` gets it through.
