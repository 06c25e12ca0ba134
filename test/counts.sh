#!/bin/sh
# Runs the built program, $PROGRAM, on counts that are millions of bits wide.
set -eu

# Decodes "messages" by "layout", and expects it to take under $1 seconds and end early at $2.
expect_early_end() {
  code=0
  timeout "$1" "$PROGRAM" decode layout messages > out 2> err || code=$?
  expected="message 1 (line 1): damaged: it ends early: $2 needs 1 bit, with 0 left"
  if [ "$code" != 1 ] || [ "$(cat out)" != "$expected" ]; then
    echo "expected '$expected', but got '$(cat out)' and exit code $code, from: $(cat layout)"
    exit 1
  fi
}

awk 'BEGIN { for (i = 0; i < 1000000; i++) printf "ff"; print "" }' > messages

# Nearly all of this one's 5 seconds go into reading the count.
printf 'n: unsigned 4000000\nrepeat g[n] { spare 1 }\n' > layout
expect_early_end 60 'g[4000001].spare'

# However a count is written, and wherever else its rounds use it, they take no longer for its being
# wide. Each of these takes a few seconds, and would take minutes if every round so much as copied it.
expect_quick() {
  printf 'n: unsigned 2000000 %b\n' "$1" > layout
  expect_early_end 30 "$2"
}

expect_quick 'scale 1.0 \n repeat g[n] { if n > 1 { spare 1 } }' 'g[6000001].spare'
expect_quick 'offset 1 \n repeat g[3 * n div 2 - 1] { spare 1 }' 'g[6000001].spare'
expect_quick '\n repeat g[n] { repeat h[n] { spare 1 } }' 'g[1].h[6000001].spare'
expect_quick '\n repeat g[n] { repeat idle[n] {} \n spare 1 }' 'g[6000001].spare'
expect_quick '\n repeat g[n] { if n { spare 1 } }' 'g[6000001].spare'
expect_quick '\n repeat g[n] { if n and (not n or n) { spare 1 } }' 'g[6000001].spare'
expect_quick '\n repeat g[n] { x: unsigned 1 \n if x < n and n != 7 { spare 3 } }' 'g[1500001].x'
