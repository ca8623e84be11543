#!/bin/sh
# README.md's example, on the built server.
set -e
client="$(dirname "$0")/../client/passlist.py"
address=127.0.0.1:$PORT

expect() {
  [ "$1" = "$2" ] || { echo "expected '$2', but got '$1'" >&2; exit 1; }
}

export PASS_SECRET=0123456789abcdef0123456789abcdef
"$PROGRAM" --listen "$address" &
server=$!
trap 'kill $server' EXIT

office() { PASS_KEY=$("$client" key 0) "$client" set "$address"; }
dock() { PASS_KEY=$("$client" key 7) "$client" update "$address" 7 "$1" dock.list $2; }

expect "$(printf '1001 valid\n1002 valid\n1003 blocked\n' | office)" "revision 3"
expect "$(dock 10 2>&1 | cut -d: -f1)" "no room"
expect "$(dock 4096 | cut -d, -f1-2)" "edition 3, revision 3"
expect "$(echo '1002 blocked' | office)" "revision 4"
expect "$(dock 4096)" "edition 3, revision 4, fetched 8 bytes"
expect "$("$client" lookup dock.list 1001 1002 1003 | paste -sd " ")" "1001 valid 1002 blocked 1003 blocked"
expect "$(dock 4096 --sections | cut -d, -f1)" "revision 4"
expect "$("$client" lookup dock.list 1001 1002 1003 | paste -sd " ")" "1001 valid 1002 blocked 1003 blocked"

# A list that has lost its last exception, or everything, gives no answer and is fetched again.
for size in -8 0; do
  truncate -s $size dock.list
  expect "$("$client" lookup dock.list 1002 2>&1)" "dock.list is damaged"
  expect "$(dock 4096 | cut -d, -f1-2)" "edition 3, revision 4"
  expect "$("$client" lookup dock.list 1002)" "1002 blocked"
done

# This suspension is shorter than README.md's.
expect "$(echo "1001 blocked until $(($(date +%s) + 8))" | office)" "revision 5"
expect "$(dock 4096)" "edition 3, revision 5, fetched 8 bytes"
expect "$("$client" lookup dock.list 1001)" "1001 blocked"
sleep 18
expect "$(dock 4096)" "edition 3, revision 6, fetched 8 bytes"
expect "$("$client" lookup dock.list 1001)" "1001 valid"

trap - EXIT
kill $server
wait $server
