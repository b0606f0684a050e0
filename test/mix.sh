#!/bin/sh
# Mixes through real pipes, with far more sound than they hold.
set -eu
. "$(dirname "$0")/helpers.sh"

# The slowest of these three branches delays by 1,000 samples.
write_half_hour 1000 3
late='late=head -c 2000 /dev/zero; cat'
blocks='blocks=(head -c 14 /dev/zero; cat) | dd bs=50001 iflag=fullblock status=none'
expect_exit 0 "$PROGRAM" mix "$late" "$blocks" plain=cat < in
cmp out expected

# One branch doesn't answer until it has all the input, which comes through a pipe this time.
cat in | expect_exit 0 "$PROGRAM" mix "$late" "$blocks" all_at_once='cat > whole; cat whole'
cmp out expected

# This one answers its first sample, though it works on 256 at a time and drops the last of them.
head -c 500 in | expect_exit 0 "$PROGRAM" mix a='(head -c 510 /dev/zero; cat) | python3 blocks.py 256'
(head -c 510 /dev/zero; head -c 500 in) | cmp - out

# A branch passes its probes, and crashes in the mix.
expect_exit 1 "$PROGRAM" mix plain=cat \
  fragile='head -c 1000000; ! read -r _ || exit 7' < in
expect_line err '^bands: fragile: it exited with code 7$'

expect_exit 4 sh -c '"$PROGRAM" mix plain=cat < in > /dev/full'
expect_line err '^bands: the output is incomplete: '
expect_exit 4 sh -c '"$PROGRAM" measure plain=cat > /dev/full'

expect_exit 2 "$PROGRAM" mix plain=cat < .
expect_line err "^bands: can't read the input: "

# Endless input stops when the reader does.
(code=0; "$PROGRAM" mix plain=cat < /dev/zero 2> err || code=$?; echo $code > code) | head -c 1 > out
expect_line code '^141$'

# A branch that stalls holds the input back, so it doesn't pile up in memory. `cat` shares the rig's
# place in the file, and gets what was left unread.
for stall in 'sleep 2' 'exec <&-; sleep 2'; do
  {
    expect_exit 1 "$PROGRAM" mix plain=cat stalls="head -c 1000000; ! read -r _ || { $stall; exit 7; }"
    [ "$(cat | wc -c)" -gt 55000000 ] || { echo "too much was read during '$stall'"; exit 1; }
  } < in
done

# Tries for 10 seconds.
eventually() {
  for _ in $(seq 100); do
    if "$@"; then return; fi
    sleep 0.1
  done
  echo "never true: $*"
  exit 1
}

# However the rig is ended, so is each process of a branch. They all share this one's lock.
is_unlocked() { flock -n lock true; }
mkfifo live
for signal in TERM KILL; do
  rm -f out
  "$PROGRAM" mix stubborn='trap "" TERM; flock lock sh -c "cat; [ ! -s out ] || sleep 60"' \
    < live > out 2> err &
  rig=$!
  exec 3> live
  printf 'ab' >&3
  eventually test -s out
  if is_unlocked; then echo "the branch should hold the lock"; exit 1; fi
  kill -$signal $rig
  wait $rig || true
  exec 3>&-
  eventually is_unlocked
done

# Nor does one outlive a run that fails, even if it has left the branch's session.
holder='setsid flock lock sh -c "touch held; sleep 60"'
expect_none_left() {
  rm held  # This fails if the process never ran.
  eventually is_unlocked
}

expect_exit 1 "$PROGRAM" measure --timeout 3s hangs="cat; $holder"
expect_line err '^bands: hangs: a probe took longer than --timeout$'
expect_none_left

expect_exit 1 "$PROGRAM" measure hangs="cat; $holder" \
  fails='until [ -e held ]; do sleep 0.1; done; exit 7'
expect_line err '^bands: fails: it exited with code 7$'
expect_none_left

# Only the mix leaves anything in the file out, so these two pass their probes.
expect_exit 1 "$PROGRAM" mix hangs="cat; [ ! -s out ] || $holder" \
  fails='cat; [ ! -s out ] || { until [ -e held ]; do sleep 0.1; done; exit 7; }' < in
expect_line err '^bands: fails: it exited with code 7$'
expect_none_left

# The inverted branch gives -32,768 for the second sample.
printf '\1\0\0@\3\0' > in
expect_exit 0 "$PROGRAM" mix --invert twice twice='python3 fir.py -2' once='python3 fir.py 0 -1' < in
expect_line err '^The output of twice is inverted, as --invert says.$'
printf '\0\0\1\0\0@\3\0' | cmp - out

printf '\7\0\11\0\5' > in
expect_exit 2 "$PROGRAM" mix dry=cat late='head -c 2 /dev/zero; cat' < in
expect_warnings 'bands: the input ends in the middle of a sample'
printf '\0\0\16\0\22\0' | cmp - out
