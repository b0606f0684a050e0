#!/bin/sh
# Takes the responses of real filters.
set -eu
. "$(dirname "$0")/helpers.sh"

set -- low='python3 fir.py 0.25 0.5 0.25' high='python3 fir.py 0 0 0 0.25 -0.5 0.25'
expect_exit 0 "$PROGRAM" response --rate 1000 "$@"
diff - out <<'END'
branch  delay  input needed  padding
low         1             1        3
high        4             1        0

Overall delay: 4 samples (4.00 ms), set by high.
With the wait for input: at least 4 samples (4.00 ms), set by high.

 Hz    low   high    sum  loss
125   -1.4  -16.7   -3.0   3.0
157   -2.2  -13.0   -5.2   5.2
198   -3.6   -9.4   -9.9   9.9
250   -6.0   -6.0  -99.9  99.9
315  -10.4   -3.1   -8.0   8.0
397  -19.9   -0.9   -2.0   2.0

Worst loss: 99.9 dB at 250 Hz.
For a worst loss of 0.0 dB, use: --delay low=1 --delay high=4 --invert high
END

expect_exit 0 "$PROGRAM" response --rate 1000 --delay low=1 --delay high=4 --invert high "$@"
diff - out <<'END'
branch  delay  input needed  padding
low         1             1        3
high        4             1        0

The delay of low is taken as 1 sample, as --delay says.
The delay of high is taken as 4 samples, as --delay says.
The output of high is inverted, as --invert says.
Overall delay: 4 samples (4.00 ms), set by high.
With the wait for input: at least 4 samples (4.00 ms), set by high.

 Hz    low   high  sum  loss
125   -1.4  -16.7  0.0   0.0
157   -2.2  -13.0  0.0   0.0
198   -3.6   -9.4  0.0   0.0
250   -6.0   -6.0  0.0   0.0
315  -10.4   -3.1  0.0   0.0
397  -19.9   -0.9  0.0   0.0

Worst loss: 0.0 dB at 125 Hz.
END

expect_exit 0 "$PROGRAM" response --rate 1000 --delay late=3 dry=cat late='head -c 4 /dev/zero; cat'
diff - out <<'END'
branch  delay  input needed  padding
dry         0             1        3
late        2             1        0

The delay of late is taken as 3 samples, as --delay says.
Overall delay: 3 samples (3.00 ms), set by late.
With the wait for input: at least 3 samples (3.00 ms), set by late.

 Hz  dry  late   sum  loss
125  0.0   0.0   5.3   0.7
157  0.0   0.0   4.9   1.1
198  0.0   0.0   4.2   1.8
250  0.0   0.0   3.0   3.0
315  0.0   0.0   0.8   5.2
397  0.0   0.0  -3.9  10.0

Worst loss: 50.1 dB at 499 Hz.
For a worst loss of 0.0 dB, use: --delay dry=0 --delay late=2
END

expect_exit 0 "$PROGRAM" response --rate 800 --level -24 loud='python3 fir.py 2 4 2'
diff - out <<'END'
branch  delay  input needed  padding
loud        1             1        0

Overall delay: 1 sample (1.25 ms), set by loud.
With the wait for input: at least 1 sample (1.25 ms), set by loud.

 Hz   loud    sum  loss
125   15.9   15.9   0.0
157   14.5   14.5   0.0
198   12.2   12.2   0.0
250    7.9    7.9   0.0
315   -1.3   -1.3   0.0
397  -59.1  -59.1     -

Worst loss: 0.0 dB at 125 Hz.
END

expect_exit 3 "$PROGRAM" response --rate 1000 --delay wet=0 dry=cat wet="$(losing 20000 1)"
diff - out <<'END'
branch   delay  input needed  padding
dry          0             1        0
wet     varies             1        0

The delay of wet varies between probes: 0, 0, 0, -1, -1 samples.
The delay of wet is taken as 0 samples, as --delay says.
Overall delay: 0 samples (0.00 ms), set by dry.
With the wait for input: at least 0 samples (0.00 ms), set by dry.
There's no response, since wet has no steady delay.
END

# No pitch counts, so the table comes last.
expect_exit 0 "$PROGRAM" response --rate 251 faint='python3 fir.py 0.01'
[ "$(tail -n 1 out)" = '125  -40.0  -40.0     -' ]

expect_exit 2 "$PROGRAM" response dry=cat
expect_line err '--rate'
[ ! -s out ]

# At this rate, only the window limits a move.
expect_exit 0 "$PROGRAM" response --rate 9223372036854775807 --invert b a=cat b=cat c=cat
expect_line out '^For a worst loss of 0.0 dB, use: --delay a=0 --delay b=0 --delay c=0$'

# Some delays put this steep crossover out of phase in just a narrow range of pitches.
set -- --window 512 low='python3 butter.py 1 8' high='python3 butter.py -1 4'
expect_exit 0 "$PROGRAM" response --rate 16000 "$@"
diff - out <<'END'
branch  delay  input needed  padding
low         1      over 512        6
high        7      over 512        0

Overall delay: 7 samples (0.44 ms), set by high.
With the wait for input: at least 519 samples (32.44 ms), set by high.

  Hz  low   high   sum  loss
 125  0.0  -81.3   0.0   0.0
 157  0.0  -80.8   0.0   0.0
 198  0.0  -80.5   0.0   0.0
 250  0.0  -81.0   0.0   0.0
 315  0.0  -82.3   0.0   0.0
 397  0.0  -83.3   0.0   0.0
 500  0.0  -81.8   0.0   0.0
 630  0.0  -79.5   0.0   0.0
 794  0.0  -72.3   0.0   0.0
1000  0.0  -93.6   0.0   0.0
1260  0.0  -81.1   0.0   0.0
1587  0.0  -88.3   0.0   0.0
2000  0.0  -76.8   0.0   0.0
2520  0.0  -79.8   0.0   0.0
3175  0.0  -66.8   0.0   0.0
4000  0.0  -56.5   0.0   0.0
5040  0.0  -41.7   0.1   0.0
6350  0.0  -18.3  -0.7   1.7

Worst loss: 2.7 dB at 7120 Hz.
For a worst loss of 0.3 dB, use: --delay low=1 --delay high=-7
END

# With that advice, a 7,025 Hz tone of 10,000 comes out no quieter than it went in.
advice=$(sed -n 's/.*, use: //p' out)
python3 - > tone <<'END'
import math, sys
from array import array
sys.stdout.buffer.write(array("h", (round(10000 * math.sin(math.tau * 7025 * n / 16000)) for n in range(4000))))
END
expect_exit 0 "$PROGRAM" mix $advice "$@" < tone
[ "$(od -An -v -td2 -w2 -j 4000 -N 2000 out | sort -n | tail -n 1)" -ge 10000 ]

# What this filter makes of a click depends on where in a block the click falls.
expect_exit 3 "$PROGRAM" response --rate 16000 low='python3 bins.py'
diff - out <<'END'
branch  delay  input needed  padding
low         0            64        0

Overall delay: 0 samples (0.00 ms), set by low.
With the wait for input: at least 63 samples (3.94 ms), set by low.

  Hz    low    sum  loss
 125  -16.1  -16.1   0.0
 157   -9.5   -9.5   0.0
 198   -2.7   -2.7   0.0
 250    0.0    0.0   0.0
 315   -1.7   -1.7   0.0
 397  -16.8  -16.8   0.0
 500    0.0    0.0   0.0
 630   -8.9   -8.9   0.0
 794    1.1    1.1   0.0
1000    0.0    0.0   0.0
1260  -19.1  -19.1   0.0
1587   -6.0   -6.0   0.0
2000  -99.9  -99.9     -
2520  -22.1  -22.1   0.0
3175  -13.9  -13.9   0.0
4000  -99.9  -99.9     -
5040  -21.8  -21.8   0.0
6350  -17.0  -17.0   0.0

Worst loss: 0.0 dB at 125 Hz.
The figures can't be trusted, since low answers each click differently.
END

# A difference of just an eighth of the first probe's peak is let pass.
expect_exit 0 "$PROGRAM" response --rate 1000 warm='python3 step.py'
diff - out <<'END'
branch  delay  input needed  padding
warm        0            64        0

Overall delay: 0 samples (0.00 ms), set by warm.
With the wait for input: at least 63 samples (63.00 ms), set by warm.

 Hz  warm   sum  loss
125  -6.2  -6.2   0.0
157  -6.2  -6.2   0.0
198  -6.2  -6.2   0.0
250  -6.2  -6.2   0.0
315  -6.2  -6.2   0.0
397  -6.2  -6.2   0.0

Worst loss: 0.0 dB at 125 Hz.
END

# The first probe has no room for what this filter gives 5,000 samples before the click.
expect_exit 3 "$PROGRAM" response --rate 1000 a='python3 early.py'
expect_line out "^The figures can't be trusted, since a answers each click differently.$"

# The rows stop at 20,000 Hz, and the advice quotes a name for the shell.
expect_exit 0 "$PROGRAM" response --rate 48000 --delay 'a;b=3' dry=cat 'a;b=head -c 4 /dev/zero; cat'
diff - out <<'END'
branch  delay  input needed  padding
dry         0             1        3
a;b         2             1        0

The delay of a;b is taken as 3 samples, as --delay says.
Overall delay: 3 samples (0.06 ms), set by a;b.
With the wait for input: at least 3 samples (0.06 ms), set by a;b.

   Hz  dry  a;b  sum  loss
  125  0.0  0.0  6.0   0.0
  157  0.0  0.0  6.0   0.0
  198  0.0  0.0  6.0   0.0
  250  0.0  0.0  6.0   0.0
  315  0.0  0.0  6.0   0.0
  397  0.0  0.0  6.0   0.0
  500  0.0  0.0  6.0   0.0
  630  0.0  0.0  6.0   0.0
  794  0.0  0.0  6.0   0.0
 1000  0.0  0.0  6.0   0.0
 1260  0.0  0.0  6.0   0.0
 1587  0.0  0.0  6.0   0.0
 2000  0.0  0.0  5.9   0.1
 2520  0.0  0.0  5.9   0.1
 3175  0.0  0.0  5.8   0.2
 4000  0.0  0.0  5.7   0.3
 5040  0.0  0.0  5.5   0.5
 6350  0.0  0.0  5.2   0.8
 8000  0.0  0.0  4.8   1.2
10079  0.0  0.0  4.0   2.0
12699  0.0  0.0  2.6   3.4
16000  0.0  0.0  0.0   6.0

Worst loss: 11.7 dB at 19958 Hz.
For a worst loss of 0.0 dB, use: --delay dry=0 --delay 'a;b'=2
END
