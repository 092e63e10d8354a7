#!/bin/bash
# Runs README.md's example through client.py, and compares the replies and exit codes with those
# that it shows.
set -e
project=$(dirname "$0")/..
export DESK_KEY="the desk's secret key" PUBLISHER_KEY="the publishers' secret key"

mkfifo output
"$PROGRAM" --listen "127.0.0.1:$PORT" --data data --regions uk,us,jp > output &
trap "kill $!" EXIT
read -r _ < output

sed -n "/^    desk() /,/^## /s/^    //p" "$project/README.md" | sed "s/:7400/:$PORT/" > example
cp "$project/client.py" .
bash > replies << END
trap 'echo "(exit code \$?)"' ERR
$(cat example)
exit 0
END
[ -s replies ]
sed -n 's/^# //p' example | diff - replies
