#!/bin/sh
# Tests the output and exit codes of the built program, $PROGRAM. It runs in an empty folder.
. "$(dirname "$0")/helpers.sh"

printf 'start: A-B-C\ntarget: A-C\n' > relay
run 0 solve relay > out
expect_text out 'takes 1 tap and 1 removal'

printf 'start: A-B-C-D-E-A\ntarget: A-B-C-D-E\n' > ring
run 1 solve - < ring > out
expect_text out 'all 132 networks'

run 2 solve missing 2> err
expect_text err 'no such file or folder'

run 3 solve relay > /dev/full 2> err
expect_text err 'the output is incomplete'

run 0 --help > out
expect_text out usage
