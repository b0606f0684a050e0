#!/bin/sh
# Measures and mixes real branches that hide the click.
set -eu
. "$(dirname "$0")/helpers.sh"

printf '\1\0\2\0\3\0' > in

# The click's high byte is an @.
gate="wet=head -c 4 /dev/zero; stdbuf -o0 tr @ '\\000'"
expect_exit 0 "$PROGRAM" measure --delay wet=2 dry=cat "$gate"
diff - out <<'END'
branch    delay  input needed  padding
dry           0             1        2
wet     unknown             1        0

The probes found no delay for wet.
The delay of wet is taken as 2 samples, as --delay says.
Overall delay: 2 samples, set by wet.
With the wait for input: at least 2 samples, set by wet.
END

expect_exit 0 "$PROGRAM" mix --delay wet=2 dry=cat "$gate" < in
expect_line err '^wet +unknown '
printf '\0\0\0\0\2\0\4\0\6\0' | cmp - out

expect_exit 1 "$PROGRAM" mix dry=cat "$gate" < in
expect_line err "^bands: wet: the click didn't come out"
[ ! -s out ]

expect_exit 0 "$PROGRAM" measure --delay hum=5 dry=cat hum="stdbuf -o0 tr '@\\000' '\\001\\001'"
diff - out <<'END'
branch    delay  input needed  padding
dry           0             1        5
hum     unknown             1        0

The probes found no delay for hum.
The delay of hum is taken as 5 samples, as --delay says.
Overall delay: 5 samples, set by hum.
With the wait for input: at least 5 samples, set by hum.
END

expect_exit 1 "$PROGRAM" mix --delay wet=0 dry=cat wet="stdbuf -o0 tr '\\001-\\377' '\\000'" < in
expect_line err '^The output of wet was silent all through the mix.$'
cmp in out

# This turns silence into NaN.
expect_exit 1 "$PROGRAM" measure --format f32 --delay wet=0 wet="stdbuf -o0 tr '\\000' '\\377'"
expect_line err "^bands: wet: its output isn't a number"
