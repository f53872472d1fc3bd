#!/bin/sh
# Sends 40 MB through a 4 MiB relay with the sample clients. One recipient comes too late for the
# first pass, and the relay is killed between the passes.
set -e
clients=$(dirname "$0")/../clients
for name in studio paris oslo rome; do echo "$name 1 [REDACTED]$name"; done > tokens.txt
as() { name=$1; shift; TOKEN=[REDACTED]$name timeout 100 "$@"; }
studio() { curl -sSf -H "Authorization: Bearer [REDACTED]" "$@"; }

start() {
  DISK=4MiB "$PROGRAM" >> log 2>&1 &
  server=$!
  curl -sf --retry 30 --retry-delay 1 --retry-connrefused -o /dev/null "$URL/healthz"
}

trap 'kill $server' EXIT
start
head -c 40000000 /dev/urandom > original
url=$URL/transfers/$(studio "$URL/transfers" --json '{
  "name": "voices.wav", "size": 40000000, "piece_size": 1048576,
  "recipients": ["paris", "oslo", "rome"], "allowance_seconds": 4
}' | jq -r .id)

as studio "$clients/send.sh" "$url" original 2> sender.log & sender=$!
as paris "$clients/receive.sh" "$url" paris paris.wav & paris=$!
as oslo "$clients/receive.sh" "$url" oslo oslo.wav
wait $paris
studio "$url" | jq -e '.pass >= 2 and .complete == false' > /dev/null
[ "$(du -sm data | cut -f1)" -lt 20 ]

kill -9 $server
wait $server $sender || true # The sender is cut off with it.
start
as studio "$clients/send.sh" "$url" original & sender=$!
as rome "$clients/receive.sh" "$url" rome rome.wav
wait $sender
for name in paris oslo rome; do cmp original $name.wav; done
