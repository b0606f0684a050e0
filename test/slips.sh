#!/bin/sh
# Mixes through real branches that slip, and through some whose blocks only make it look so.
set -eu
. "$(dirname "$0")/helpers.sh"

printf '\1\0\2\0\3\0' > short
printf '\2\0\4\0\6\0' > doubled
head -c 320000 /dev/zero > long

expect_exit 3 "$PROGRAM" mix dry=cat wet="$(losing 50000 2000)" < long
expect_line err "^The delay of wet didn't hold during the mix: it lost 2,000 samples or more.$"
cmp out long

# The last click is sample 35,772. With this window, every probe runs on past it.
expect_exit 3 "$PROGRAM" mix --window 100000 dry=cat wet="$(losing 35773 1)" < short
expect_line err 'it lost 1 sample or more'
cmp out doubled

# Only the run of silence gets this far, and `tr` holds its output back.
expect_exit 3 "$PROGRAM" mix dry=cat wet="($(losing 72000 2)) | tr a a" < long
expect_line err 'it lost 2 samples or more'

# A stated delay doesn't turn the check off, unless the delay varies between probes.
expect_exit 3 "$PROGRAM" mix --delay wet=0 dry=cat wet="$(losing 36000 1)" < short
expect_line err 'it lost 1 sample or more'
cmp out doubled
expect_exit 0 "$PROGRAM" mix --delay wet=0 dry=cat wet="$(losing 20000 1)" < short
expect_line err '^The delay of wet varies between probes'
cmp out doubled

# These stages drop far less of this mix than of any shortened run, so the probes' count must stand.
stages='python3 blocks.py 441 | python3 blocks.py 320 | python3 blocks.py 256'
head -c 206 long | expect_exit 0 "$PROGRAM" mix a="(head -c 880 /dev/zero; cat) | $stages"

# This fills its last block, which puts it over a window ahead of some runs, though of no probe.
expect_exit 0 "$PROGRAM" mix --probes 2 a='dd bs=100000 iflag=fullblock conv=sync status=none' < short
cmp out short

# Mixes the file `in`, and checks that nothing follows the report.
expect_no_warning() {
  expect_exit 0 "$PROGRAM" mix "$@" < in
  expect_warnings
}

# This branch's answers show no block, but it fills a last one.
cp short in
expect_no_warning --window 33268 a='python3 pad.py'
cmp out short
head -c 32640 long > in
expect_no_warning a='python3 pad.py'

# This pipeline's second answer is one block of 256, which shows nothing of the block of 441.
fill='dd iflag=fullblock conv=sync status=none'
head -c 33064 long > in
expect_no_warning a="(head -c 660 /dev/zero; cat) | $fill bs=882 | (head -c 256 /dev/zero; cat) | $fill bs=512"

# A loss that no last block could explain is still reported.
expect_exit 3 "$PROGRAM" mix a="($(losing 100000 3072)) | python3 pad.py" < long
expect_line err "^The delay of a didn't hold during the mix: it lost "

expect_exit 3 "$PROGRAM" mix \
  wet="(stdbuf -o0 head -c 100000; head -c 8000 > /dev/null; cat) | $fill bs=882" < short
expect_warnings "The delay of wet didn't hold during the mix: it lost 3,978 samples or more."
cmp out short

# One branch repeats a sample, and the other is dead. Both are reported, and the exit code is 1.
dd='dd bs=2 iflag=fullblock status=none'
expect_exit 1 "$PROGRAM" mix --delay dead=0 wet="$dd count=36000; $dd count=1 > one; cat one one -" \
  dead="stdbuf -o0 tr '\\001-\\377' '\\000'" < short
expect_warnings "The delay of wet didn't hold during the mix: it gained 1 sample or more." \
  'The output of dead was silent all through the mix.'
cmp out short
