// The terms that the claims in relay.stet use.
part of relay

// What `State.rules` needs to know of a change that adds no transfer or piece.
spec fn keeps_rules(before: State, after: State, user: Str) -> Bool {
  all_follow(before, after, user)
    and after.file_bytes() <= before.file_bytes()
    and (not before.is_valid() or (after.is_valid() and discards_only_acknowledged(before, after)))
}

spec fn is_charged_for_disk_wait(
  before: State,
  after: State,
  id: Str,
  from: Moment,
  to: Moment,
  largest_share: Size,
) -> Bool {
  earlier = before.transfers.row(id) else return true
  after.transfers.row(id) is some(later)
    and later.has_counted_disk_wait(earlier, from, to, largest_share)
}

spec fn spares_the_embargoed(before: State, after: State) -> Bool {
  every id: Text {
    if before.transfers.row(id) is some(earlier) and earlier.is_embargoed {
      after.transfers.row(id) is some(later)
        and has_same_standing(earlier.recipients, later.recipients)
    }
  }
}

spec fn may_append(
  state: State,
  sender: Str,
  id: Str,
  piece: PieceNumber,
  file: attachments.File,
  room: Int,
) -> Bool {
  transfer = state.transfers.row(id) else return false
  transfer.sender == sender
    and piece == transfer.next_piece
    and transfer.next_step(room) is :send
    and file.blob.size == transfer.layout.size_of(piece)
    and (state.pieces.row((id, piece))?.sha256 else file.sha256) == file.sha256
}

spec fn may_add(transfer: Transfer, user: Str, name: Str, has_token: Bool) -> Bool {
  is_recipient = any person in transfer.recipients { person.name == name }
  user == transfer.sender and (is_recipient or (has_token and transfer.recipients.size < 100))
}

spec fn may_drop(state: State, user: Str, id: Str, name: Str) -> Bool {
  transfer = state.transfers.row(id) else return false
  (user == transfer.sender or user == name)
    and (any person in transfer.recipients { person.name == name })
    and (any other in transfer.recipients { other.name != name })
}

// Whether everyone whose wait is still for the disk would find no room in this many bytes.
spec fn has_noted_who_had_room(state: State, free_bytes: Int) -> Bool {
  every id: Text {
    if state.transfers.row(id) is some(transfer) and transfer.wait?.is_for_disk == true {
      transfer.is_all_sent() or free_bytes < transfer.layout.size_of(transfer.next_piece)
    }
  }
}

// Whether the pieces are as before, but for the files of those before `end` that have left this
// transfer's window.
spec fn has_discarded(before: State, after: State, id: Str, transfer: Transfer, end: Int) -> Bool {
  was = before.transfers.row(id) else return false
  every owner: Text {
    every number: Int {
      piece = before.pieces.row((owner, number))
      has_left = owner == id and number < end and was.holds(number) and not transfer.holds(number)
      after.pieces.row((owner, number))?.sha256 == piece?.sha256
        and identical(
          after.pieces.row((owner, number))?.file,
          if has_left { none } else { piece?.file },
        )
    }
  }
}
