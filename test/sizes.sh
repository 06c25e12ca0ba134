#!/bin/sh
# Runs the built program, $PROGRAM, on large files and on layouts at the language's limits.
set -eu
. "$(dirname "$0")/helpers.sh"

# Every value of a signed field that straddles three bytes, with a short message after each.
printf 'spare 4\nx: signed 16\n' > layout
awk 'BEGIN { for (i = 0; i < 65536; i++) printf "f%04xf\nf%03x\n", i, i % 4096 }' > messages
awk 'BEGIN {
  for (i = 0; i < 65536; i++) {
    n = 2 * i + 1
    printf "message %d (line %d): ok\n  x = %d\n", n, n, i < 32768 ? i : i - 65536
    printf "message %d (line %d): damaged: it ends early: x needs 16 bits, with 12 left\n", n + 1, n + 1
  }
}' > expected
expect_exit 1 "$PROGRAM" decode layout - < messages
cmp expected out
expect_exactly err 'buoy: damaged messages: 65536 of 131072'

# One message with 400,000 readings.
printf 'n: unsigned 32\nrepeat g[n] { x: signed 2 }\n' > layout
awk 'BEGIN { printf "%08x", 400000; for (i = 0; i < 100000; i++) printf "1e"; print "" }' > messages
"$PROGRAM" decode layout messages > out
expect_last_line '  g[400000].x = -2'

# The longest expression, inside the deepest blocks.
awk 'BEGIN {
  print "a: unsigned 1"
  for (i = 0; i < 998; i++) print "if a {"
  printf "if "
  for (i = 0; i < 997; i++) printf "-"
  print "a {\nx: signed 3"
  for (i = 0; i < 999; i++) print "}"
}' > layout
echo d0 | "$PROGRAM" decode layout - > out
expect_last_line '  x = -3'

# A table of one message with 400,000 rows, each of which needs the message's last reading.
printf 'n: unsigned 32\nrepeat g[n] { x: signed 2 }\nlast: unsigned 8\n' > layout
awk 'BEGIN { printf "%08x", 400000; for (i = 0; i < 100000; i++) printf "1e"; print "07" }' > messages
awk 'BEGIN {
  split("0 1 -1 -2", x)
  print "message number,line number,message status,n,g round,g.x,last"
  for (i = 0; i < 400000; i++) printf "1,1,ok,400000,%d,%d,7\n", i + 1, x[i % 4 + 1]
}' > expected
timeout 60 "$PROGRAM" table layout messages --group g > out
cmp expected out

# A table of the deepest group.
awk 'BEGIN {
  for (i = 0; i < 999; i++) print "repeat g[1] {"
  print "x: signed 8"
  for (i = 0; i < 999; i++) print "}"
}' > layout
deepest=$(awk 'BEGIN { for (i = 0; i < 998; i++) printf "g."; print "g" }')
echo fd | "$PROGRAM" table layout - --group "$deepest" > out
expect_last_line "1,1,ok,$(echo "$deepest" | tr g. 1,),-3"

# However long the list of groups is, it isn't cut short.
expect_exit 2 "$PROGRAM" table layout messages --group other
expect_text err ", $deepest)"

# Every value of a signed field that straddles three bytes. Just one is missing, and the next field
# is read all the same.
printf 'spare 4\nx: signed 16 missing -1\nlast: unsigned 4\n' > layout
awk 'BEGIN { for (i = 0; i < 65536; i++) printf "f%04x7\n", i }' > messages
awk 'BEGIN {
  for (i = 0; i < 65536; i++) {
    printf "message %d (line %d): ok\n", i + 1, i + 1
    if (i < 65535) printf "  x = %d\n", i < 32768 ? i : i - 65536
    print "  last = 7"
  }
}' > expected
"$PROGRAM" decode layout messages > out
cmp expected out

# Checking a missing value doesn't work out the range of the widest field.
echo 'x: signed 72057594037927936 missing -1' > layout
timeout 60 "$PROGRAM" check layout > out
expect_last_line 'the layout is valid'
