#!/bin/sh
# Usage: TOKEN=… receive.sh TRANSFER_URL NAME FILE
# Downloads and acknowledges each piece, through any number of passes and embargoes. Run it again
# to resume.
# The pieces are joined in FILE.ID.part, which replaces FILE once it's whole and has the SHA-256
# that the sender declared, if any. It fails if that part is removed, cut short or swapped meanwhile.
set -e
url=$1 name=$2 file=$3
part=$file.${url##*/}.part
download=$part.piece

# The part stays open as descriptor 9, and is read and written only through that. So this run can
# hold a lock on it, and can tell if its name comes to mean another file, or none.
exec 9>> "$part"
opened=/dev/fd/9
flock -n 9 || { echo "another download is writing $part" >&2; exit 1; }

# No function sets a variable that's used outside it.

call() { curl -sS -H "Authorization: Bearer $TOKEN" "$@"; }

# Usage: query VIEW FILTER
# In the jq filter, $me is this recipient's entry in that view of the transfer.
query() {
  printf %s "$1" | jq -r --arg name "$name" '(.recipients[] | select(.name == $name)) as $me | '"$2"
}

# Usage: is_part_intact LENGTH
# Whether the part is still the file that this run opened, with that many bytes.
is_part_intact() { [ "$part" -ef "$opened" ] && [ "$(wc -c < "$opened")" -eq "$1" ]; }

# The next run could only go by the part's length, so this takes it out of the way.
set_part_aside_and_fail() {
  echo "$part was removed, cut short or swapped, so it may lack acknowledged pieces" >&2
  if [ -e "$part" ]; then mv -T "$part" "$part.bad"; fi
  exit 1
}

# Usage: check_hash VIEW
check_hash() {
  sha256=$(printf %s "$1" | jq -r '.sha256 // empty')
  if [ -n "$sha256" ] && [ "$(sha256sum < "$opened" | cut -c -64)" != "$sha256" ]; then
    echo "the pieces in $part don't have the transfer's SHA-256, $sha256" >&2
    exit 1
  fi
}

# Usage: download_piece PIECE
# Returns 1 if it's embargoed, or is still to come in this pass or a later one.
download_piece() {
  status=$(call -o "$download" -w '%{http_code}' "$url/pieces/$1?wait=5") || exit
  case $status in
    200) return 0 ;;
    409 | 410) return 1 ;;
    *) cat "$download" >&2; exit 1 ;;
  esac
}

# Usage: write_piece PIECE PIECE_SIZE [DD_OPTION]
# The relay may discard what's acknowledged, so this gets the download safely to disk.
write_piece() {
  dd if="$download" of="$opened" bs="$2" seek="$1" $3 conv=notrunc,fsync status=none
}

length=$(wc -c < "$opened") # How many bytes the part should have by now.

# Each round asks the relay where to go on from, and then takes pieces for as long as they come.
while :; do
  view=$(call -f "$url")
  is_part_intact "$length" || set_part_aside_and_fail
  set -- $(query "$view" '.size, .pieces, .piece_size, $me.next_piece, $me.away')
  size=$1 pieces=$2 piece_size=$3 piece=${4:?that name is not a recipient} is_away=$5

  # The relay won't send again what has been acknowledged, so all of that has to be here.
  if [ "$length" -lt "$size" ] && [ "$length" -lt $((piece * piece_size)) ]; then
    echo "$name has already acknowledged pieces that aren't in $part" >&2
    [ -s "$part" ] || rm "$part" # Opening it may have created it.
    exit 1
  fi

  # The file may be empty, or its last piece may have been acknowledged earlier.
  if [ "$piece" -eq "$pieces" ]; then
    check_hash "$view"
    break
  fi

  # After a deferral, the relay has to be told that we're still waiting.
  if [ "$is_away" = true ]; then call -f -o /dev/null -X POST "$url/ready"; fi

  while download_piece "$piece"; do
    from=$((piece * piece_size))
    to=$((from + piece_size < size ? from + piece_size : size))

    is_part_intact "$length" || set_part_aside_and_fail
    if [ "$length" -gt "$to" ]; then
      # Later pieces are here already, as when we've been dropped and added again, and the relay
      # has forgotten that we had them. They stay, and this one is written in its place.
      write_piece "$piece" "$piece_size"
    else
      # Remove what an earlier run left of this piece, and append it. If the part were cut just
      # now, a write at an offset would hide that by filling the gap with zeros.
      if [ "$length" -gt "$from" ]; then truncate -s "<$from" "$opened"; fi
      write_piece "$piece" "$piece_size" oflag=append
      length=$to
    fi

    # The hash comes before the last acknowledgment, which may tell the sender that it's done.
    if [ "$to" -eq "$size" ]; then check_hash "$view"; fi
    is_part_intact "$length" || set_part_aside_and_fail
    view=$(call -f --json "{\"from\": $from, \"to\": $to}" "$url/acks")
    if [ "$to" -eq "$size" ]; then break 2; fi
    piece=$((piece + 1))
  done
done

# The relay forgets what was acknowledged by someone who's dropped, even if they're added again.
if [ "$(query "$view" '$me.status')" != done ]; then
  echo "the relay doesn't show $name as done, so run this again" >&2
  exit 1
fi

rm -f "$download"
is_part_intact "$length" || set_part_aside_and_fail
mv -T "$part" "$file"
