// The rules that every change to the stored data has to pass, whichever route makes it.
part of state

pub State is saved_state.Stored {
  keeps_files = true

  // Each rule is checked on every change. One with a `proved require` is proved as well.
  fn rules(before: State, after: State, edit tx: Tx) {
    goes_forward = only_goes_forward(before, after)
    kept_forward = tx.keeps_rule("a transfer keeps its terms, and only goes forward", goes_forward)
    proved require kept_forward

    is_own = acts_for_nobody_else(before, after, tx.user_id)
    kept_own = tx.keeps_rule("nobody opens, cancels, acknowledges or returns for another", is_own)
    proved require kept_own

    is_roster_allowed = may_change_rosters(before, after, tx.user_id, tx.now)
    kept_roster = tx.keeps_rule("recipients come and go only as allowed", is_roster_allowed)
    proved require kept_roster

    is_embargo_allowed = may_change_embargoes(before, after, tx.user_id)
    kept_embargo = tx.keeps_rule("only the sender places or lifts an embargo", is_embargo_allowed)
    proved require kept_embargo

    none_lost = keeps_needed_pieces(before, after, tx.user_id)
    tx.guard_rule("a piece is kept until everyone in the pass has it", none_lost)

    is_from_one = discards_from_one_transfer(before, after)
    tx.guard_rule("a change discards pieces of only one transfer", is_from_one)

    is_original = keeps_original_bytes(before, after)
    kept_original = tx.keeps_rule("a piece always has the bytes that it first had", is_original)
    proved require kept_original

    bytes_allowed = max(after.disk_size - before.held_bytes(), 0)
    fits = after.held_bytes() - before.held_bytes() <= bytes_allowed
    tx.guard_rule("the pieces never outgrow the disk", fits)

    // The rest is proved of every change, and never runs. Only tests skip the proofs.
    if not tx.skips_proof {
      proved require if before.is_valid() { after.is_valid() }
      proved require if before.is_valid() { none_lost }
      proved require if before.is_valid() {
        blames_nobody(before, after) or before.has_waiting_sender(tx.user_id, tx.now)
      }

      proved require after.file_bytes() - before.file_bytes() <= bytes_allowed
    }
  }
}

// The rules that are proved are `inline`, so that the prover follows them within each change.

inline fn only_goes_forward(before: State, after: State) -> Bool {
  after.transfers.all_changes(before.transfers, (_, was, now) => {
    earlier = was else return true
    later = now else return true
    later.follows(earlier)
  })
}

inline fn acts_for_nobody_else(before: State, after: State, user: Str) -> Bool {
  after.transfers.all_changes(before.transfers, (_, was, now) => {
    later = now else return was?.sender == user
    earlier = was else return later.sender == user and later.pieces_seen == 0

    // The next rule covers a change of recipients.
    not later.has_recipients_of(earlier) or later.has_acknowledgments_of(earlier, except: user)
  })
}

inline fn may_change_rosters(before: State, after: State, user: Str, time: Moment) -> Bool {
  after.transfers.all_changes(before.transfers, (_, was, now) => {
    earlier = was else return true
    later = now else return true
    later.has_recipients_of(earlier) or later.has_roster_changed_by(earlier, user, time)
  })
}

inline fn may_change_embargoes(before: State, after: State, user: Str) -> Bool {
  after.transfers.all_changes(before.transfers, (_, was, now) => {
    earlier = was else return true
    later = now else return true
    later.is_embargoed == earlier.is_embargoed or earlier.sender == user
  })
}

inline fn keeps_needed_pieces(before: State, after: State, user: Str) -> Bool {
  after.pieces.all_changes(before.pieces, ((id, number), was, now) => {
    if was?.file is none or now?.file is not none { return true }
    (sender, pass) = before.transfers.read(id, it => (copy it.sender, it.pass)) else return false
    is_spent = after.transfers.read(id, transfer => is_acknowledged(transfer, pass, number))
    is_spent else (sender == user)  // It was canceled.
  })
}

// This goes by the ranges themselves, and shares no code with the window that it checks.
fn is_acknowledged(transfer: Transfer, pass: Int, number: Int) -> Bool {
  from = number * transfer.layout.piece_size
  to = min(from + transfer.layout.piece_size, transfer.layout.size)
  transfer.recipients.all(person => {
    person.pass > pass or person.received.ranges.any(range => range.from <= from and to <= range.to)
  })
}

// A change has little time, and a few transfers may hold more pieces than it could discard.
fn discards_from_one_transfer(before: State, after: State) -> Bool {
  var discarding_ids = Set<Text>()
  after.pieces.all_changes(before.pieces, ((id, _), was, now) => {
    if was?.file is not none and now?.file is none { discarding_ids.add(id) }
    discarding_ids.size <= 1
  })
}

inline fn keeps_original_bytes(before: State, after: State) -> Bool {
  after.pieces.all_changes(before.pieces, ((id, _), was, now) => {
    piece = now else return not after.transfers.has(id)  // A later pass would need its hash.
    if was is some(first) and first.sha256 != piece.sha256 { return false }
    piece.file is none or piece.file?.sha256 == piece.sha256
  })
}
