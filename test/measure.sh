#!/bin/sh
# Measures real processes.
set -eu
. "$(dirname "$0")/helpers.sh"

expect_exit 0 "$PROGRAM" measure late='head -c 20 /dev/zero; cat' early='tail -c +7'
expect_line out '^late .10, 10, 10, 10, 10.'
expect_line out '^early .-3, -3, -3, -3, -3.'

expect_exit 1 "$PROGRAM" measure a=cat b=./no-such-filter
expect_line err 'not found'
expect_line err '^bands: b: it exited with code 127$'

expect_exit 1 "$PROGRAM" measure a='kill -SEGV $$'
expect_line err '^bands: a: it was killed by signal 11$'

expect_exit 1 "$PROGRAM" measure a='cat; printf x'
expect_line err '^bands: a: its output ends in the middle of a sample$'

expect_exit 1 "$PROGRAM" measure a='cat; sleep 30 &'
expect_line err '^bands: a: it ended while a process that it had started was still running$'

expect_exit 1 "$PROGRAM" measure a='cat /dev/zero'
expect_line err '^bands: a: its output got more than --window samples ahead of its input$'
