#!/bin/sh
# Mixes through real f32 branches that pass their probes, and then give NaN or infinity.
set -eu
. "$(dirname "$0")/helpers.sh"

# The second sample of wet is NaN, and dry's is kept.
printf '\0\0\0?\0\0\0@\0\0\0>' > in  # 0.5, 2, 0.125
expect_exit 1 "$PROGRAM" mix --format f32 dry=cat wet='python3 half.py' < in
expect_line err "^The output of wet wasn't finite during the mix.$"
printf '\0\0@?\0\0\0@\0\0@>' | cmp - out  # 0.75, 2, 0.1875

# The infinity is in what --trim leaves out.
printf '\0\0\0A\0\0\0?' > in  # 8, 0.5
expect_exit 1 "$PROGRAM" mix --trim --format f32 wet='python3 burst.py' < in
expect_line err "^The output of wet wasn't finite during the mix.$"
cmp in out
