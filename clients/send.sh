#!/bin/sh
# Usage: TOKEN=… send.sh TRANSFER_URL FILE
# Sends whichever piece the relay asks for, until everyone has the file. Run it again to resume.
set -e
url=$1 file=$2
call() { curl -sS --fail-with-body -H "Authorization: Bearer $TOKEN" "$@"; }

transfer=$(call "$url")
expected=$(printf %s "$transfer" | jq .size)
actual=$(wc -c < "$file")
if [ "$actual" -ne "$expected" ]; then
  echo "$file has $actual bytes, but the transfer is for $expected" >&2
  exit 1
fi

sha256=$(printf %s "$transfer" | jq -r '.sha256 // empty')
if [ -n "$sha256" ] && [ "$(sha256sum < "$file" | cut -c -64)" != "$sha256" ]; then
  echo "$file doesn't have the transfer's SHA-256, $sha256" >&2
  exit 1
fi

while :; do
  next=$(call -X POST "$url/next?wait=5")
  set -- $(echo "$next" | jq -r '.step, .piece, .offset, .size')
  step=$1 piece=$2 offset=$3 size=$4
  [ "$step" != done ] || exit 0
  [ "$step" = send ] || continue
  reply=$(tail -c "+$((offset + 1))" "$file" | head -c "$size" | call -T - "$url/pieces/$piece") ||
    case $reply in
      *no_room* | *wrong_piece* | *upload_in_progress*) sleep 1 ;;
      *) echo "$reply" >&2; exit 1 ;;
    esac
done
