// The terms that the claims use for the stored data as a whole.
part of state

pub spec fn State.is_valid(self) -> Bool {
  @files_match_windows() and @is_disk_divided() and every id: Text {
    if @transfers.row(id) is some(transfer) { transfer.is_trimmed() and transfer.is_wait_true() }
  }
}

pub proof fn new_state_is_valid() { claim State {}.is_valid() }

// Each piece in a transfer's window has a file of its size, and no other piece has one.
spec fn State.files_match_windows(self) -> Bool {
  every id: Text {
    every number: Int {
      @pieces.row((id, number))?.file?.blob.size == size_held(@transfers.row(id), number)
    }
  }
}

spec fn size_held(row: Transfer?, number: Int) -> Int? {
  transfer = row else return none
  if number < transfer.first_held or number >= transfer.next_piece { return none }
  min(transfer.layout.piece_size, transfer.layout.size - number * transfer.layout.piece_size)
}

// Whether there are the same transfers, recipients and embargoes, each has only gone forward, and
// only `user` has acknowledged anything or returned.
pub spec fn all_follow(before: State, after: State, user: Str) -> Bool {
  every id: Text {
    if before.transfers.row(id) is some(earlier) {
      after.transfers.row(id) is some(later)
        and later.follows(earlier)
        and later.has_recipients_of(earlier)
        and later.is_embargoed == earlier.is_embargoed
        and later.has_acknowledgments_of(earlier, except: user)
    } else {
      after.transfers.row(id) is none
    }
  }
}

pub spec fn discards_only_acknowledged(before: State, after: State) -> Bool {
  every key: (Text, Int) {
    if before.pieces.row(key)?.file is not none and after.pieces.row(key)?.file is none {
      before.transfers.row(key.0) is some(earlier)
        and after.transfers.row(key.0) is some(later)
        and is_acknowledged(later, earlier.pass, key.1)
    }
  }
}

pub proof fn going_forward_loses_nothing(before: State, after: State) {
  require every id: Text {
    if before.transfers.row(id) is some(earlier) {
      after.transfers.row(id) is some(later) and later.follows(earlier)
    }
  }

  claim if before.is_valid() and after.is_valid() { discards_only_acknowledged(before, after) }
}

// This leaves out a change of recipients, which has a stricter rule of its own.
pub spec fn blames_nobody(before: State, after: State) -> Bool {
  every id: Text {
    if before.transfers.row(id) is some(earlier) and after.transfers.row(id) is some(later) {
      not later.has_recipients_of(earlier)
        or has_same_standing(earlier.recipients, later.recipients)
    }
  }
}

// Whether this sender was told to wait within the last 30 seconds.
pub spec fn State.has_waiting_sender(self, name: Str, now: Moment) -> Bool {
  any id: Text {
    @transfers.row(id) is some(transfer)
      and transfer.sender == name
      and transfer.wait is some(wait)
      and now - wait.asked_at <= 30s
  }
}

pub spec fn State.file_bytes(self) -> Int { @pieces.sum(file_size) }

fn file_size(piece: Piece) -> Int { piece.file?.blob.size else 0 }
