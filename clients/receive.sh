#!/bin/sh
# Usage: TOKEN=… receive.sh TRANSFER_URL NAME FILE
# Downloads and acknowledges each piece, through any number of passes and embargoes. Run it again
# to resume.
# The pieces are joined in FILE.ID.part, which replaces FILE once it's whole and has the SHA-256
# that the sender declared, if any. It fails if that part is removed, cut short or swapped meanwhile.
set -e
url=$1 name=$2 file=$3
part=$file.${url##*/}.part
call() { curl -sS -H "Authorization: Bearer $TOKEN" "$@"; }

# The part has to be the file that this run opened, with the $had bytes that it should have by now.
check_part() {
  if [ "$part" -ef /dev/fd/9 ] && [ "$(wc -c < /dev/fd/9)" -eq "$had" ]; then return; fi
  echo "$part was removed, cut short or swapped, so it may lack acknowledged pieces" >&2
  if [ -e "$part" ]; then mv -T "$part" "$part.bad"; fi # The next run could only go by its size.
  exit 1
}

# The relay won't send again what has been acknowledged, so all of that has to be here.
find_next_piece() {
  transfer=$(call -f "$url")
  check_part
  set -- $(printf %s "$transfer" | jq --arg name "$name" \
    '.size, .pieces, .piece_size, (.recipients[] | select(.name == $name) | .next_piece, .away)')
  size=$1 pieces=$2 piece_size=$3 piece=${4:?that name is not a recipient} is_away=$5
  if [ "$had" -lt "$size" ] && [ "$had" -lt $((piece * piece_size)) ]; then
    echo "$name has already acknowledged pieces that aren't in $part" >&2
    [ -s "$part" ] || rm "$part"
    exit 1
  fi
}

check_hash() {
  sha256=$(printf %s "$transfer" | jq -r '.sha256 // empty')
  if [ -n "$sha256" ] && [ "$(sha256sum < /dev/fd/9 | cut -c -64)" != "$sha256" ]; then
    echo "the pieces in $part don't have the transfer's SHA-256, $sha256" >&2
    exit 1
  fi
}

# Writes the piece that's bytes $from to $to. The relay may discard what's acknowledged, so this gets
# it safely to disk.
write_piece() {
  # A write at an offset would hide a cut by filling it with zeros, so append, unless more follows.
  append=
  if [ "$had" -le "$to" ]; then
    if [ "$had" -gt "$from" ]; then truncate -s "<$from" /dev/fd/9; fi
    append=oflag=append had=$to
  fi

  dd if="$part.piece" of=/dev/fd/9 bs="$piece_size" seek="$piece" $append conv=notrunc,fsync status=none
}

exec 9>> "$part"
flock -n 9 || { echo "another download is writing $part" >&2; exit 1; }
had=$(wc -c < /dev/fd/9)
find_next_piece
is_checked=false

while [ "$piece" -lt "$pieces" ]; do
  # After a deferral, the relay has to be told that we're still waiting.
  if [ "$is_away" = true ]; then
    call -f -o /dev/null -X POST "$url/ready"
    is_away=false
  fi

  status=$(call -o "$part.piece" -w '%{http_code}' "$url/pieces/$piece?wait=5")
  case $status in
    200) ;;
    409 | 410) find_next_piece; continue ;; # It's embargoed, or to come in this pass or a later one.
    *) cat "$part.piece" >&2; exit 1 ;;
  esac

  from=$((piece * piece_size))
  to=$((from + piece_size < size ? from + piece_size : size))
  check_part
  write_piece
  if [ "$piece" -eq $((pieces - 1)) ]; then check_hash; is_checked=true; fi
  check_part
  transfer=$(call -f --json "{\"from\": $from, \"to\": $to}" "$url/acks")
  piece=$((piece + 1))
done

# The relay forgets what was acknowledged by someone who's dropped, even if they're added again.
status=$(printf %s "$transfer" | jq -r --arg name "$name" '.recipients[] | select(.name == $name) | .status')
if [ "$status" != done ]; then
  echo "the relay doesn't show $name as done, so run this again" >&2
  exit 1
fi

# The file may be empty, or its last piece may have been acknowledged earlier.
if ! $is_checked; then check_hash; fi
rm -f "$part.piece"
check_part
mv -T "$part" "$file"
