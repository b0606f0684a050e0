#!/bin/sh
# Measures real processes.
set -eu
. "$(dirname "$0")/helpers.sh"

# A quiet spell would take too long here, so these needs have to come from /proc.
expect_exit 0 "$PROGRAM" measure --settle 20s \
  late='head -c 20 /dev/zero; cat' \
  blocks='dd bs=514 iflag=fullblock status=none' \
  two_stages='dd bs=200 iflag=fullblock status=none | dd bs=512 iflag=fullblock status=none' \
  slow_start='(sleep 0.3; cat) | cat' \
  early='dd bs=6 count=1 iflag=fullblock status=none of=/dev/null; cat' \
  all_at_once='cat > whole; cat whole'
expect_line out '^late +10 +1( |$)'
expect_line out '^blocks +0 +257( |$)'
expect_line out '^two_stages +0 +300( |$)'
expect_line out '^slow_start +0 +1( |$)'
expect_line out '^early +-3 +4( |$)'
expect_line out '^all_at_once +0 +over 32768( |$)'
expect_line out '^Overall delay: 10 samples, set by late.$'
expect_line out '^With the wait for input: at least 32,?768 samples, set by all_at_once.$'

# With this many branches, the rig is often late to write their input and read their answers.
set --
for n in $(seq 100); do
  set -- "$@" "quick$n=cat"
  if [ "$n" -le 20 ]; then set -- "$@" "wide$n=dd bs=200002 iflag=fullblock status=none"; fi
done
expect_exit 0 "$PROGRAM" measure --probes 2 --window 150000 --settle 20s "$@"
[ "$(grep -cE '^(quick[0-9]+ +0 +1|wide[0-9]+ +0 +100001) +0$' out)" = 120 ] || { cat out; exit 1; }

# This branch is a sample later each time that it starts.
expect_exit 3 "$PROGRAM" measure steady=cat creeping='head -c 2 /dev/zero >> lead; cat lead -'
expect_line out '^creeping +varies '
expect_line out '^The delay of creeping varies between probes: [0-9]+, '

# One branch thinks for longer than --settle, one has a second thread, and one never rests.
expect_exit 0 "$PROGRAM" measure --probes 2 --timeout 8s thinks='python3 awkward.py thinks' \
  threads='python3 awkward.py threads' restless='python3 awkward.py restless'
expect_line out '^thinks +0 +6( |$)'
expect_line out '^threads +0 +about 6( |$)'
expect_line out '^restless +0 +unknown( |$)'

# This one needs a single sample, but it starts with a sleep that /proc can't tell from waiting.
expect_exit 0 "$PROGRAM" measure --probes 2 --window 16 --settle 10ms \
  dozes='[ -e awake ] || { touch awake; python3 -c "import select; select.select([], [], [], 60)"; }; cat'
expect_line out '^dozes +0 +maybe over 16( |$)'

expect_exit 1 "$PROGRAM" measure a=true
expect_line err '^bands: a: it ended before its input did$'

expect_exit 1 "$PROGRAM" measure a=cat b=./no-such-filter
expect_line err 'not found'
expect_line err '^bands: b: it exited with code 127$'

expect_exit 1 "$PROGRAM" measure a='kill -SEGV $$'
expect_line err '^bands: a: it was killed by signal 11$'

expect_exit 1 "$PROGRAM" measure a='cat; printf x'
expect_line err '^bands: a: its output ends in the middle of a sample$'

expect_exit 1 "$PROGRAM" measure a='cat; sleep 30 &'
expect_line err '^bands: a: it ended while a process that it had started was still running$'

expect_exit 1 "$PROGRAM" measure a='cat /dev/zero'
expect_line err '^bands: a: its output got more than --window samples ahead of its input$'

# One branch sets the overall delay, and the other the wait for input.
expect_exit 0 "$PROGRAM" measure --rate 16000 late='head -c 32 /dev/zero; cat' \
  blocks='dd bs=512 iflag=fullblock status=none'
diff - out <<'END'
branch  delay  input needed  padding
late       16             1        0
blocks      0           256       16

Overall delay: 16 samples (1.00 ms), set by late.
With the wait for input: at least 255 samples (15.94 ms), set by blocks.
END

# This branch slips between two clicks.
expect_exit 3 "$PROGRAM" measure dry=cat wet="$(losing 15000 2)"
diff - out <<'END'
branch   delay  input needed  padding
dry          0             1        -
wet     varies             1        -

The delay of wet varies between probes: 0, 0, -2, -2, -2 samples.
The branches can't be lined up, unless you state each varying delay with --delay.
END
