#!/bin/sh
# Runs the built program, $PROGRAM, on messages with huge counts.
set -eu
. "$(dirname "$0")/helpers.sh"

# Counts of 4,096 bits, three deep. In the first message the rounds read nothing, and in the second
# they use up 400,000 bits. The third is whole.
cat > layout <<'END'
on: unsigned 8
n: unsigned 4096
repeat a[n] { repeat b[n] { repeat c[n * n] { if on { spare 1 } } } }
last: unsigned 8
END
awk 'function put(text, count) { while (count-- > 0) printf "%s", text }
BEGIN {
  put("00", 1); put("ff", 512); print "07"
  put("01", 1); put("ff", 512); put("00", 50000); print ""
  put("01", 1); put("00", 512); print "09"
}' > messages
expect_exit 1 timeout 60 "$PROGRAM" decode layout messages
cat > expected <<'END'
message 1 (line 1): ok
  last = 7
message 2 (line 2): damaged: it ends early: a[1].b[1].c[400001].spare needs 1 bit, with 0 left
message 3 (line 3): ok
  last = 9
END
grep -e '^message' -e last out | cmp expected -

# A table of groups with huge counts, whose rounds read nothing.
printf 'n: unsigned 64\nrepeat a[n] { repeat b[n * n] { if n == 0 { x: signed 8 } } }\n' > layout
echo ffffffffffffffff | timeout 60 "$PROGRAM" table layout - --group a.b > out
expect_last_line '1,1,ok,18446744073709551615,,,'

# A huge count of rounds that are all missing ends with the message's bits. The second message has
# 400,000 rounds, and only its last has a reading.
printf 'n: unsigned 64\nrepeat g[n] { x: signed 2 missing -1 }\n' > layout
awk 'function put(text, count) { while (count-- > 0) printf "%s", text }
BEGIN {
  put("ff", 100008); print ""
  printf "00000000%08x", 400000; put("ff", 99999); print "fd"
}' > messages
cat > expected <<'END'
message number,line number,message status,n,g round,g.x
1,1,"damaged: it ends early: g[400001].x needs 2 bits, with 0 left",,,
2,2,ok,400000,400000,1
END
expect_exit 1 timeout 60 "$PROGRAM" table layout messages --group g
cmp expected out

# Decodes "messages" by "layout", and expects it to take under $1 seconds and end early at $2.
expect_early_end() {
  echo "trying: $(cat layout)"
  expect_exit 1 timeout "$1" "$PROGRAM" decode layout messages
  expect_exactly out "message 1 (line 1): damaged: it ends early: $2 needs 1 bit, with 0 left"
}

# The rest have counts that are millions of bits wide.
awk 'BEGIN { for (i = 0; i < 1000000; i++) printf "ff"; print "" }' > messages

# Nearly all of this one's 5 seconds go into reading the count.
printf 'n: unsigned 4000000\nrepeat g[n] { spare 1 }\n' > layout
expect_early_end 60 'g[4000001].spare'

# However a count is written, and wherever else its rounds use it, they take no longer for its being
# wide. Each of these takes a few seconds, and would take minutes if every round so much as copied it.
expect_quick() {
  printf 'n: unsigned 2000000 %b\n' "$1" > layout
  expect_early_end 30 "$2"
}

expect_quick 'scale 1.0 \n repeat g[n] { if n > 1 { spare 1 } }' 'g[6000001].spare'
expect_quick 'offset 1 \n repeat g[3 * n div 2 - 1] { spare 1 }' 'g[6000001].spare'
expect_quick '\n repeat g[n] { repeat h[n] { spare 1 } }' 'g[1].h[6000001].spare'
expect_quick '\n repeat g[n] { repeat idle[n] {} \n spare 1 }' 'g[6000001].spare'
expect_quick '\n repeat g[n] { if n { spare 1 } }' 'g[6000001].spare'
expect_quick '\n repeat g[n] { if n and (not n or n) { spare 1 } }' 'g[6000001].spare'
expect_quick '\n repeat g[n] { x: unsigned 1 \n if x < n and n != 7 { spare 3 } }' 'g[1500001].x'
