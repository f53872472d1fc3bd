#!/bin/sh
# Usage: TOKEN=… receive.sh TRANSFER_URL NAME FILE
# Downloads and acknowledges each piece, through any number of passes. Run it again to resume.
set -e
url=$1 name=$2 file=$3
call() { curl -sS -H "Authorization: Bearer $TOKEN" "$@"; }

transfer=$(call -f "$url")
set -- $(printf %s "$transfer" | jq --arg name "$name" \
  '.pieces, .piece_size, (.recipients[] | select(.name == $name) | .next_piece)')
pieces=$1 piece_size=$2 piece=${3:?that name is not a recipient}
touch "$file"

while [ "$piece" -lt "$pieces" ]; do
  status=$(call -o "$file.piece" -w '%{http_code}' "$url/pieces/$piece?wait=20")
  case $status in
    200) ;;
    409 | 410) continue ;; # It's still to come, in this pass or a later one.
    *) cat "$file.piece" >&2; exit 1 ;;
  esac

  # The relay may discard what's acknowledged, so get it safely to disk first.
  dd if="$file.piece" of="$file" bs="$piece_size" seek="$piece" conv=notrunc,fsync status=none
  from=$((piece * piece_size))
  to=$((from + $(wc -c < "$file.piece")))
  call -f -o /dev/null --json "{\"from\": $from, \"to\": $to}" "$url/acks"
  piece=$((piece + 1))
done

rm -f "$file.piece"
