#!/bin/sh
# Checks the clicks that real branches are sent, and the note for one that's clipped.
set -eu
. "$(dirname "$0")/helpers.sh"

# This branch loses a sample after the last probe's click, so the mix sends it a sixth.
expect_exit 3 "$PROGRAM" mix --level -24 a="tee -a heard | { $(losing 36000 1); }" < /dev/null
od -An -v -td2 -w2 heard | grep -v ' 0$' | uniq -c > clicks
expect_line clicks '^ +6 +2068$'
[ "$(wc -l < clicks)" = 1 ]

expect_exit 0 "$PROGRAM" measure --format f32 --level -20 a='tee -a floats'
od -An -v -tf4 -w4 floats | grep -v ' 0$' | uniq -c > clicks
expect_line clicks '^ +5 +0.1$'

expect_exit 0 "$PROGRAM" measure dry=cat loud='python3 fir.py 0 0 8'
diff - out <<'END'
branch  delay  input needed  padding
dry         0             1        2
loud        2             1        0

The click reached full scale in loud: try a lower --level.
Overall delay: 2 samples, set by loud.
With the wait for input: at least 2 samples, set by loud.
END
