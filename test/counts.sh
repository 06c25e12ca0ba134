#!/bin/sh
# Runs the built program, $PROGRAM, on counts that are millions of bits wide.
set -eu

# Decodes the file "messages" by the file "layout", and expects it to end early at $2 within $1 seconds.
expect_early_end() {
  code=0
  timeout "$1" "$PROGRAM" decode layout messages > out 2> err || code=$?
  expected="message 1 (line 1): damaged: it ends early: $2 needs 1 bit, with 0 left"
  if [ "$code" != 1 ] || [ "$(cat out)" != "$expected" ]; then
    echo "expected '$expected', but got '$(cat out)' and exit code $code, from: $(cat layout)"
    exit 1
  fi
}

awk 'BEGIN { for (i = 0; i < 1000000; i++) printf "ff"; print "" }' > messages

# Nearly all of this one's 5 seconds go into reading the count.
printf 'n: unsigned 4000000\nrepeat g[n] { spare 1 }\n' > layout
expect_early_end 60 'g[4000001].spare'
