#!/bin/sh
# Follows the advice for real Linkwitz-Riley banks, and checks that the mix is then flat.
set -eu
. "$(dirname "$0")/helpers.sh"
cp "$(dirname "$0")/hole.py" .

printf '\0\0\200?' > click

# Checks that a mix has the hole that the response shows, and none once the advice is followed.
expect_cure() {
  rate=$1
  shift
  set -- --format f32 --rate "$rate" --probes 2 --window 4096 "$@"
  expect_exit 0 "$PROGRAM" mix "$@" < click
  hole=$(python3 hole.py "$rate" < out)
  expect_exit 0 "$PROGRAM" response "$@"
  expect_line out "^Worst loss: $hole dB "
  expect_line out '^For a worst loss of 0.0 dB, use: '
  advice=$(sed -n 's/.*, use: //p' out)
  expect_exit 0 "$PROGRAM" mix $advice "$@" < click
  [ "$(python3 hole.py "$rate" < out)" = 0.0 ]
}

expect_cure 16000 low='python3 riley.py 16000 0 10 1 500 2000' \
  mid='python3 riley.py 16000 1 64 1 500 2000' high='python3 riley.py 16000 2 0 1 500 2000'
[ "$hole" = 7.8 ]

set --
for band in 3 7 0 5 1 6 2 4; do
  sign=$((band % 3 ? 1 : -1))
  set -- "$@" "b$band=python3 riley.py 48000 $band $((band * 377 % 1000)) $sign 125 250 500 1000 2000 4000 8000"
done
expect_cure 48000 "$@"
