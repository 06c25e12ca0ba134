#!/bin/sh
# Tests the output and exit codes of the built program, $PROGRAM. It runs in an empty folder.
set -eu
. "$(dirname "$0")/helpers.sh"

echo 'id: unsigned 8' > layout
expect_exit 0 "$PROGRAM" check layout

expect_exit 2 "$PROGRAM" check missing
expect_text err 'no such file or folder'

expect_exit 0 "$PROGRAM" --help
expect_text out usage

# Output that can't be written exits with 2.
to_full_disk() { "$@" > /dev/full; }

expect_exit 2 to_full_disk "$PROGRAM" check layout
expect_text err 'the disk is full'

expect_exit 2 to_full_disk "$PROGRAM" --help
expect_text err 'the disk is full'

echo 07 > messages
expect_exit 2 to_full_disk "$PROGRAM" decode layout messages
expect_text err 'the disk is full'

expect_exit 2 to_full_disk "$PROGRAM" table layout messages
expect_text err 'the disk is full'

# A message's row comes out while the input is still open. If it didn't, each end would wait for the
# other until the timeout.
mkfifo rows
{ echo 07; head -n 2 rows > out; true; } | timeout 30 "$PROGRAM" table layout - > rows
expect_text out '1,1,ok,7'
