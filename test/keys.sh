#!/bin/sh
# The server won't start with a key that could be guessed. A scene can't show that, since it's the
# runtime that refuses.
set -e

expect_refusal() {
  code=0
  DESK_KEY=$1 PUBLISHER_KEY=$2 timeout 20 "$PROGRAM" --listen "127.0.0.1:$PORT" --data data || code=$?
  [ "$code" = 2 ] || { echo "with the keys $1 and $2, the exit code was $code"; exit 1; }
}

expect_refusal 0123456789abcde 0123456789abcdef
expect_refusal 0123456789abcdef 0123456789abcde
