#!/bin/bash
# Even the name of an embargoed item may be news, so the machine's other users mustn't be able to
# read the data, whatever the umask is.
set -e
project=$(dirname "$0")/..
export DESK_KEY="the desk's secret key" PUBLISHER_KEY="the publishers' secret key"
umask 000

expect_private() {
  exposed=$(find data -perm /077)
  [ -z "$exposed" ] || { echo "other users can reach: $exposed"; exit 1; }
}

mkfifo output
"$PROGRAM" --listen "127.0.0.1:$PORT" --data data --regions uk > output &
server=$!
trap "kill $server" EXIT
read -r _ < output

KEY=$DESK_KEY "$project/client.py" "127.0.0.1:$PORT" DESK '1 FILE merger lead' | grep -qx SAVED
grep -rq merger data
expect_private

# A shutdown writes more files.
trap - EXIT
kill $server
wait $server
expect_private
