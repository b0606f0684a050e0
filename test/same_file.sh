#!/bin/sh
# Gives the mix one file as both its input and its output.
set -eu
. "$(dirname "$0")/helpers.sh"

ulimit -f 20000  # If the rig doesn't refuse, it mustn't fill the disk.
head -c 1000000 /dev/urandom > recording

expect_refusal() {
  expect_exit 2 sh -c "$1"
  [ "$(cat err)" = 'bands: the input and the output are the same file' ] || { cat err; exit 1; }
  [ ! -e started ] || { echo "$1: a branch was started"; exit 1; }
}

mix='"$PROGRAM" mix a="touch started; cat"'
cp recording f
expect_refusal "$mix < f >> f"
cmp f recording
