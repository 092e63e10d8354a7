#!/bin/bash
# Runs README.md's example, and compares what's printed and the exit codes with those that it shows.
# The server has been built already, so that one command is left out.
set -e
project=$(dirname "$0")/..

sed -n "/^## An example/,/^## /s/^    //p" "$project/README.md" | sed "s/:7400/:$PORT/" > example
mkdir tmp
ln -s "$PROGRAM" tmp/main
cp "$project/client.py" .
bash > replies << END
trap 'echo "(exit code \$?)"' ERR
trap 'kill \$! 2> /dev/null || true' EXIT
$(grep -vx "stet build" example)
END
[ -s replies ]
sed -n 's/^# //p' example | diff - replies
