#!/bin/sh
# The server won't start with a key that could be guessed. A scene can't show that, since it's the
# runtime that refuses.
set -e

# $3 is the key that the server should complain of.
expect_refusal() {
  code=0
  DESK_KEY=$1 PUBLISHER_KEY=$2 timeout 20 "$PROGRAM" \
    --listen "127.0.0.1:$PORT" --data data --regions uk 2> log || code=$?
  [ "$code" = 2 ] && grep -q "$3" log || { echo "a short $3 gave exit code $code"; cat log; exit 1; }
}

expect_refusal 0123456789abcde 0123456789abcdef DESK_KEY
expect_refusal 0123456789abcdef 0123456789abcde PUBLISHER_KEY
