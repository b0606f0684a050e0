# Reviews

## 2027-01-07, at e1fae2e
Four bugs, none of them in `--trim` itself.

Tried on the built program, with nothing wrong:
- 500 random mixes of plain delays against the exact answer: both formats, `--trim`, `--invert`, negative
  delays, empty and one-sample recordings, and pipelines that drop, fill or hold blocks.
- 300 random Linkwitz-Riley banks. Each came to 0.5 dB or less, the advice gave the loss that it promised,
  and `sum` matched a real mix. Advice for 128 bands took 14 s. Advice for odd names can be pasted.
- Live input with and without `--trim`, 2 GB (7 s, 13 MB), the largest `--window`, `--probes` and
  `--rate`, the rig as its own branch and piped into itself, and closed or full streams.
- Five signals, SIGKILL among them, and a closed pipe. No branch was left running.

### Bugs, worst first
**1. `response` gives wrong gains, without warning, for a linear filter that works on each block alone.**
This fft.py is a low-pass that keeps the bins up to 1,000 Hz of each block of 64:

    import sys, math
    from array import array
    h = [(1 + 2 * sum(math.cos(math.pi * k * n / 32) for k in range(1, 5))) / 64 for n in range(64)]
    while len(b := sys.stdin.buffer.read(256)) == 256:
        x = array("f", b)
        y = [sum(x[j] * h[i - j] for j in range(64)) for i in range(64)]
        sys.stdout.buffer.write(array("f", y).tobytes()); sys.stdout.buffer.flush()

Run `bands response --format f32 --rate 16000 low='python3 fft.py'`. The right answer is what `mix` gives
for a tone with the same options, or a word that there's no steady response. Rule 9 promises that for
linear branches, and README.md excepts only noisy, clipping and compressing ones. The run exits with 0:

| Hz | `sum` shown | A tone through `mix` |
|-|-|-|
| 125 | -16.1 | 0.0 |
| 397 | -16.8 | -0.4 |
| 630 | -8.9 | -0.6 |
| 1260 | -19.1 | -52.7 |

With `high='python3 examples/band.py high'` beside it, the rig gives advice from those figures.

**2. A plain delay is accused of slipping.** Rule 7 says that never happens, whatever the blocks, if no
more than two stages drop or fill one. Each of these should exit with 0 and no warning. Each writes the
right mix, says that the delay "didn't hold during the mix", and exits with 3.
- Two stages that each fill a last block, of 441 and 256 samples. It says "gained 553 samples or more".
  It's rare: most pairs of blocks, and most lengths with this pair, pass.

      head -c 33064 /dev/zero | bands mix 'a=(head -c 660 /dev/zero; cat) |
        dd bs=882 iflag=fullblock conv=sync status=none | (head -c 256 /dev/zero; cat) |
        dd bs=512 iflag=fullblock conv=sync status=none' > /dev/null

- One stage that passes samples on at once, and fills its last block of 1,024 when its input ends.
  `head -c 32640 /dev/zero | bands mix a='python3 pad.py' > /dev/null` says "lost 4 samples or more", and
  about one length in 16 fails. NOTES.md's "With a block of one sample, any difference counts" is at odds
  with rule 7 here. This is pad.py:

      import os
      n = 0
      while b := os.read(0, 65536): n += os.write(1, b)
      os.write(1, bytes(-n % 2048))

**3. `response` leaves out whatever a branch gives over 4,096 samples ahead of its peak,** if the branch
takes off its own delay. This pre.py adds half of the sample that's 5,000 later:

    import sys
    from array import array
    x = array("h", sys.stdin.buffer.read()) + array("h", [0] * 5000)
    sys.stdout.buffer.write(array("h", (x[n] + x[n + 5000] // 2 for n in range(len(x) - 5000))).tobytes())

`bands response --rate 1000 a='python3 pre.py'` shows a `sum` of 0.0 at 125 Hz, with no warning. By rule 9
it's 3.5, since `mix` turns a 125 Hz tone of 10,000 into one of 15,000. The response is far shorter than
`--window`, which is the only limit that README.md gives.

**4. A branch that ends before its input does can pass.** NOTES.md says that it fails, which is exit
code 1. `bands measure a='stdbuf -o0 head -c 100000'` exits with 0, though that branch quits partway through
its later probes. `mix` of one sample exits with 3, and says that the delay didn't hold. Only a longer
recording gets "it ended before its input did". I saw no sound lost by this.

### For the owner to decide
README.md or NOTES.md names each of these gaps. I tried them, and they could hurt.
- **A trimmed mix is often longer than the recording,** and still exits with 0, so a scoring script gets
  unequal files. That's the open question in NOTES.md. It goes for a quicker branch too, though SPEC.md
  only protects the slowest one's end: three samples through `soft='python3 test/fir.py 1 0.25'` and a
  plain delay of 2 give four.
- **A steady offset counts as noise, so `--trim` can drop a loud end without a word.** Take a branch that
  adds 3,000 and an echo of 0.3 after 100 samples, and a recording of one sample, -30,000. The echo is 9,000
  from the offset. It's kept without `--trim`, and with it there's no echo and no warning.
- **Some slips smear the mix and exit with 0.** Each of these, beside `dry=cat`, made two clicks of one: a
  delay line that goes from 10 to 20 samples at sample 40,000, and writes one sample for each that it
  reads; a loss of 300 samples at sample 50,000, in a branch that drops its last block of 256; and a gain
  of 10 samples at sample 1,000, which puts all before it out of step.
- **A peak beyond `--window` goes unnoticed if a little of the sound comes early.** A branch that gives 0.1
  at once and the whole after 40,000 samples gets a delay of 0. If the recording ends in 48,000 samples of
  silence, the mix is out of step and exits with 0. An echo after 70,000 samples is cut off, also with 0.
- **A branch that reads all its input before it answers** took the rig to 1.1 GB for a 300 MB recording.
