// The stored data, and the rules that every change to it has to pass.
part division

import server/attachments
import server/saved_state { Tx }
import server/store
import ./transfer { Transfer, has_same_standing }
import ./turns { Turn }

// Its key is its transfer's id and its number. The hash outlives the file, so that the piece can be
// checked if it's ever sent again.
pub data Piece { sha256: Text, file: attachments.File? }

pub type State {
  pub transfers: store.Table<Text, Transfer, store.InMemory, TransferIndexes> = store.Table(),
  pub pieces: store.Table<(Text, Int), Piece, store.InMemory, PieceIndexes> = store.Table(),
  pub disk_size: Size = 0,  // The bytes that pieces may take, as set at the last start.

  // How often each person has lost their part in each transfer since the last start, by its id and
  // their name. A download goes by this, since they may be added again, or the transfer canceled,
  // before it next looks.
  pub drops: store.Table<(Text, Text), Int, store.Unsaved> = store.Table(),

  // Row 0 is the queue of senders. It's a table just so that it needn't be saved.
  pub turns: store.Table<Int, List<Turn>, store.Unsaved> = store.Table(),
}

pub State is store.Tables

pub const database = saved_state.Database<State>.new()

pub data TransferIndexes {
  status: store.Index<Text>,
  party: store.Index<Text>,
  chore: store.Index<Text>,
}

TransferIndexes is store.Indexes<Text, Transfer> {
  fn add_keys(edit self, _id: Text, transfer: Transfer) {
    claim every key: Text {
      @status.has(key)
        == ((old @status).has(key) or (key == "active" and not transfer.is_complete()))
    }

    if not transfer.is_complete() { @status.add("active") }
    if transfer.has_leftovers { @chore.add("discard") }
    @party.add(transfer.sender)
    for person in transfer.recipients { @party.add(person.name) }
  }
}

pub data PieceIndexes { bytes: store.Index<Text> }

PieceIndexes is store.Indexes<(Text, Int), Piece> {
  fn add_keys(edit self, _key: (Text, Int), piece: Piece) {
    if piece.file is some(file) { @bytes.add_amount("held", file.blob.size) }
  }
}

pub fn State.active_ids(self) -> List<Text> {
  claim every id: Text {
    result.has(id) == (@transfers.row(id)?.is_complete() == false)
  }

  claim result.all_distinct(id => id)
  claim result.size == @active_count() by { index_counts_the_active(self, result) }

  @transfers.all_with_key(it => it.status, "active").keys()
}

pub fn State.id_with_leftovers(self) -> Text? {
  @transfers.all_with_key(it => it.chore, "discard").limit(1).keys().first()
}

pub fn State.times_dropped(self, name: Str, id: Str) -> Int { @drops.get((id, name)) else 0 }

fn State.held_bytes(self) -> Size { @pieces.sum_by(it => it.bytes, "held") }

// This is negative after a restart with a smaller disk than what's held.
pub fn State.free_bytes(self) -> Int { @disk_size - @held_bytes() }

pub State is saved_state.Stored {
  keeps_files = true

  fn rules(before: State, after: State, edit tx: Tx) {
    State { transfers, pieces, disk_size, .. } = after

    goes_forward = transfers.all_changes(before.transfers, (_, was, now) => {
      earlier = was else return true
      later = now else return true
      later.follows(earlier)
    })

    kept_forward = tx.keeps_rule("a transfer keeps its terms, and only goes forward", goes_forward)
    proved require kept_forward

    is_own = transfers.all_changes(before.transfers, (_, was, now) => {
      later = now else return was?.sender == tx.user_id
      earlier = was else return later.sender == tx.user_id and later.pieces_seen == 0

      // The next rule covers a change of recipients.
      not later.has_recipients_of(earlier)
        or later.has_acknowledgments_of(earlier, except: tx.user_id)
    })

    kept_own = tx.keeps_rule("nobody opens, cancels, acknowledges or returns for another", is_own)
    proved require kept_own

    is_roster_allowed = transfers.all_changes(before.transfers, (_, was, now) => {
      earlier = was else return true
      later = now else return true
      later.has_recipients_of(earlier) or later.has_roster_changed_by(earlier, tx.user_id, tx.now)
    })

    kept_roster = tx.keeps_rule("recipients come and go only as allowed", is_roster_allowed)
    proved require kept_roster

    is_embargo_allowed = transfers.all_changes(before.transfers, (_, was, now) => {
      earlier = was else return true
      later = now else return true
      later.is_embargoed == earlier.is_embargoed or earlier.sender == tx.user_id
    })

    kept_embargo = tx.keeps_rule("only the sender places or lifts an embargo", is_embargo_allowed)
    proved require kept_embargo

    none_lost = pieces.all_changes(before.pieces, ((id, number), was, now) => {
      if was?.file is none or now?.file is not none { return true }
      (sender, pass) = before.transfers.read(id, it => (copy it.sender, it.pass)) else return false
      is_spent = transfers.read(id, transfer => is_acknowledged(transfer, pass, number))
      is_spent else (sender == tx.user_id)  // It was canceled.
    })

    tx.guard_rule("a piece is kept until everyone in the pass has it", none_lost)

    // A change has little time, and a few transfers may hold more pieces than it could discard.
    var discarding_ids = Set<Text>()
    is_from_one = pieces.all_changes(before.pieces, ((id, _), was, now) => {
      if was?.file is not none and now?.file is none { discarding_ids.add(id) }
      discarding_ids.size <= 1
    })

    tx.guard_rule("a change discards pieces of only one transfer", is_from_one)

    is_original = pieces.all_changes(before.pieces, ((id, _), was, now) => {
      piece = now else return not transfers.has(id)  // A later pass would need its hash.
      if was is some(first) and first.sha256 != piece.sha256 { return false }
      piece.file is none or piece.file?.sha256 == piece.sha256
    })

    kept_original = tx.keeps_rule("a piece always has the bytes that it first had", is_original)
    proved require kept_original

    room = max(disk_size - before.held_bytes(), 0)
    fits = after.held_bytes() - before.held_bytes() <= room
    tx.guard_rule("the pieces never outgrow the disk", fits)

    // The rest is proved of every change, and never runs. Only tests skip the proofs.
    if not tx.skips_proof {
      proved require if before.is_valid() { after.is_valid() }
      proved require if before.is_valid() { none_lost }
      proved require if before.is_valid() {
        blames_nobody(before, after) or before.has_waiting_sender(tx.user_id, tx.now)
      }

      proved require after.file_bytes() - before.file_bytes() <= room
    }
  }
}

pub spec fn State.is_valid(self) -> Bool {
  @files_match_windows() and @is_disk_divided() and every id: Text {
    if @transfers.row(id) is some(transfer) { transfer.is_trimmed() and transfer.is_wait_true() }
  }
}

pub proof fn new_state_is_valid() { claim State {}.is_valid() }

// Each piece in a transfer's window has a file of its size, and no other piece has one.
spec fn State.files_match_windows(self) -> Bool {
  every id: Text {
    every number: Int {
      @pieces.row((id, number))?.file?.blob.size == size_held(@transfers.row(id), number)
    }
  }
}

spec fn size_held(row: Transfer?, number: Int) -> Int? {
  transfer = row else return none
  if number < transfer.first_held or number >= transfer.next_piece { return none }
  min(transfer.layout.piece_size, transfer.layout.size - number * transfer.layout.piece_size)
}

// This goes by the ranges themselves, and shares no code with the window that it checks.
fn is_acknowledged(transfer: Transfer, pass: Int, number: Int) -> Bool {
  from = number * transfer.layout.piece_size
  to = min(from + transfer.layout.piece_size, transfer.layout.size)
  transfer.recipients.all(person => {
    person.pass > pass or person.received.ranges.any(range => range.from <= from and to <= range.to)
  })
}

// Whether there are the same transfers, recipients and embargoes, each has only gone forward, and
// only `user` has acknowledged anything or returned.
pub spec fn all_follow(before: State, after: State, user: Str) -> Bool {
  every id: Text {
    if before.transfers.row(id) is some(earlier) {
      after.transfers.row(id) is some(later)
        and later.follows(earlier)
        and later.has_recipients_of(earlier)
        and later.is_embargoed == earlier.is_embargoed
        and later.has_acknowledgments_of(earlier, except: user)
    } else {
      after.transfers.row(id) is none
    }
  }
}

pub spec fn discards_only_acknowledged(before: State, after: State) -> Bool {
  every key: (Text, Int) {
    if before.pieces.row(key)?.file is not none and after.pieces.row(key)?.file is none {
      before.transfers.row(key.0) is some(earlier)
        and after.transfers.row(key.0) is some(later)
        and is_acknowledged(later, earlier.pass, key.1)
    }
  }
}

pub proof fn going_forward_loses_nothing(before: State, after: State) {
  require every id: Text {
    if before.transfers.row(id) is some(earlier) {
      after.transfers.row(id) is some(later) and later.follows(earlier)
    }
  }

  claim if before.is_valid() and after.is_valid() { discards_only_acknowledged(before, after) }
}

// This leaves out a change of recipients, which has a stricter rule of its own.
pub spec fn blames_nobody(before: State, after: State) -> Bool {
  every id: Text {
    if before.transfers.row(id) is some(earlier) and after.transfers.row(id) is some(later) {
      not later.has_recipients_of(earlier)
        or has_same_standing(earlier.recipients, later.recipients)
    }
  }
}

// Whether this sender was told to wait within the last 30 seconds.
pub spec fn State.has_waiting_sender(self, name: Str, now: Moment) -> Bool {
  any id: Text {
    @transfers.row(id) is some(transfer)
      and transfer.sender == name
      and transfer.wait is some(wait)
      and now - wait.asked_at <= 30s
  }
}

pub spec fn State.file_bytes(self) -> Int { @pieces.sum(file_size) }

fn file_size(piece: Piece) -> Int { piece.file?.blob.size else 0 }
