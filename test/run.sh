#!/bin/sh
# Tests the output and exit codes of the built program, $PROGRAM. It runs in an empty folder.
set -eu
. "$(dirname "$0")/expect.sh"

echo 'fn texture(u, v) { return u }' > ramp
expect_exit 0 "$PROGRAM" ramp --size 10x1
expect_text out ' .:-=+*#%@'

# Standard output is closed, so the report can't be written.
expect_exit 3 sh -c '"$0" ramp >&-' "$PROGRAM"
expect_text err 'the output is incomplete'

expect_exit 2 "$PROGRAM" missing
expect_text err 'no such file or folder'

expect_exit 0 "$PROGRAM" --help
expect_text out usage
expect_text out '--crop X,Y,WxH'
