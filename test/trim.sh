#!/bin/sh
# Puts the mix of real branches in step with the recording.
set -eu
. "$(dirname "$0")/helpers.sh"

# Takes the recording and the mix as printf formats, and then the rest of the command line.
expect_trimmed() {
  printf "$1" > in
  printf "$2" > expected
  shift 2
  expect_exit 0 "$PROGRAM" mix --trim "$@" < in
  cmp out expected
}

late='late=head -c 4 /dev/zero; cat'
expect_trimmed '\1\0\2\0\3\0\0\0' '\2\0\4\0\6\0\0\0' "$late" 'blocks=dd bs=512 iflag=fullblock status=none'
expect_line err '^Overall delay: 2 samples, set by late.$'

expect_trimmed '\0\0\0?\0\0\0@' '\0\0\0?\0\0\0@' --format f32 'late=head -c 2000 /dev/zero; cat'
expect_line err '^Overall delay: 500 samples, set by late.$'

expect_trimmed '' '' dry=cat "$late"

drop='dd bs=2 iflag=fullblock status=none > /dev/null'
expect_trimmed '\1\0\2\0\3\0\4\0' '\0\0\0\0\3\0\4\0' early="$drop count=2; cat"
expect_trimmed '\5\0\6\0' '\0\0\0\0' early="$drop count=3; cat"

# The mix is 2, 12, 17, 4 before it's trimmed.
expect_trimmed '\10\0\20\0\4\0' '\14\0\21\0\4\0' soft='python3 fir.py 0.25 1'

expect_trimmed '\50\0\24\0\5\0' '\24\0\17\0\5\0' --delay late=3 --invert late dry=cat "$late"

# This filter's last sample comes after the recording's, and isn't cut off.
expect_trimmed '\10\0\20\0\4\0' '\14\0\23\0\10\0\1\0' soft='python3 fir.py 0.25 1 0.25'
expect_line err '^The mix is 1 sample longer than the recording: soft was still sounding.$'

expect_exit 0 "$PROGRAM" measure --trim dry=cat "$late"
diff - out <<'END'
branch  delay  input needed  padding
dry         0             1        2
late        2             1        0

Overall delay: 2 samples, set by late.
With the wait for input: at least 2 samples, set by late.
END

# Half an hour at 16 kHz, with a delay that's longer than a pipe's chunk.
write_half_hour 0 2
cat in | expect_exit 0 "$PROGRAM" mix --trim --window 100000 dry=cat late='head -c 140002 /dev/zero; cat'
cmp out expected

# The quicker branch's end is kept too.
expect_trimmed '\10\0\20\0\4\0' '\20\0\42\0\14\0\1\0' \
  late='head -c 6 /dev/zero; cat' soft='python3 fir.py 1 0.25'
expect_warnings 'The mix is 1 sample longer than the recording: soft was still sounding.'

expect_trimmed '\0\0\12\0\24\0' '\0\0\16\0\30\0' --window 64 wet='python3 stick.py'
expect_warnings 'The mix ends while wet is stuck at a faint, steady level.'
