#!/bin/sh
# Gives the mix one file as both its input and its output.
set -eu
. "$(dirname "$0")/helpers.sh"

ulimit -f 20000  # If the rig doesn't refuse, it mustn't fill the disk.
head -c 1000000 /dev/urandom > recording

expect_refusal() {
  expect_exit 2 sh -c "$1"
  [ "$(cat err)" = 'bands: the input and the output are the same file' ] || { cat err; exit 1; }
  [ ! -e started ] || { echo "$1: a branch was started"; exit 1; }
}

mix='"$PROGRAM" mix a="touch started; cat"'
cp recording f
ln f linked
ln -s f alias

# However the file is named and opened, it's left as it was.
for input in '< f' '<> f' '< alias' '< linked'; do
  for output in '>> f' '1<> f' '>> ./alias' '>> linked'; do
    expect_refusal "$mix $input $output"
    cmp f recording
  done
done

expect_refusal "$mix <> f >&0"
expect_refusal "{ head -c 2 > /dev/null; $mix; } < f >> f"
expect_refusal "{ rm f linked; $mix; } < f >> f"
expect_refusal "$mix > emptied < emptied"

# An equal copy isn't the same file, and measuring reads no input.
cp recording twin
expect_exit 0 sh -c "$mix < recording >> twin"
cat recording recording | cmp - twin
expect_exit 0 sh -c '"$PROGRAM" measure a=cat < twin >> twin'

# What isn't an ordinary file may be on both sides.
expect_exit 0 sh -c "$mix < /dev/null > /dev/null"
python3 - <<'END'
import os, socket, subprocess
ours, theirs = socket.socketpair()
ours.sendall(b"\1\0\2\0")
ours.shutdown(socket.SHUT_WR)
subprocess.run([os.environ["PROGRAM"], "mix", "a=cat"], stdin=theirs, stdout=theirs, check=True)
theirs.close()
assert ours.makefile("rb").read() == b"\1\0\2\0"
END
