// The terms that the claims and the store's rules use for a transfer, and what follows from its
// claims. Nothing here decides what a transfer does. blame_specs.stet has the terms for a wait.
part of transfer

// How a transfer compares with an earlier state of itself. The store's rules run these.

// Whether this could be a later state of the same transfer.
pub fn Transfer.follows(self, earlier: Transfer) -> Bool {
  @has_terms_of(earlier) and (@pass > earlier.pass or @continues_pass(earlier))
}

// Within a pass, the window only moves forward.
fn Transfer.continues_pass(self, before: Transfer) -> Bool {
  @pass == before.pass and @first_held >= before.first_held and @next_piece >= before.next_piece
}

// Whether it's the same file, from the same sender, with the same allowance.
fn Transfer.has_terms_of(self, other: Transfer) -> Bool {
  @sender == other.sender
    and @file_name == other.file_name
    and @sha256 == other.sha256
    and @layout == other.layout
    and @allowance == other.allowance
}

// Whether nobody else has acknowledged anything, or returned.
pub fn Transfer.has_acknowledgments_of(self, earlier: Transfer, except: Str) -> Bool {
  @recipients.size == earlier.recipients.size and every at, person in @recipients {
    was = earlier.recipients[at]
    person.name == except
      or (person.received == was.received and (person.is_away or not was.is_away))
  }
}

pub fn Transfer.has_recipients_of(self, other: Transfer) -> Bool {
  @recipients.size == other.recipients.size
    and every at, person in @recipients { person.name == other.recipients[at].name }
}

// Whether `user` may have made this change of recipients. It has to leave the others exactly as
// they were, and end the sender's wait.
pub fn Transfer.has_roster_changed_by(self, earlier: Transfer, user: Str, now: Moment) -> Bool {
  may_come = @recipients.all(person => {
    earlier.recipients.has(person)
      or (user == @sender and earlier.position_of(person.name) is none and person.is_new_at(now))
  })

  may_go = earlier.recipients.all(was => {
    @recipients.has(was)
      or ((user == @sender or user == was.name) and @position_of(was.name) is none)
  })

  may_come and may_go and @wait is none
}

// More comparisons, which only the claims use.

// The next pass begins with nothing held, at a piece that someone in it needs.
spec fn Transfer.begins_pass_after(self, before: Transfer) -> Bool {
  @pass == before.pass + 1 and @first_held == @next_piece and any person in @recipients {
    person.pass == @pass and person.first_needed(@layout) == @next_piece < @layout.piece_count()
  }
}

pub spec fn Transfer.holds_nothing_new(self, before: Transfer) -> Bool {
  @first_held == @next_piece
    or (before.first_held <= @first_held and @next_piece <= before.next_piece)
}

spec fn Transfer.has_returned_just(self, name: Str, before: Transfer) -> Bool {
  @recipients.size == before.recipients.size and every at, person in @recipients {
    person.is_away == (before.recipients[at].is_away and before.position_of(name) != at)
  }
}

// Whether a row is as it was, apart from its share and how that bears on its wait. Whoever was
// waiting still is.
pub spec fn has_same_progress(before: Transfer?, after: Transfer?) -> Bool {
  was = before else return after is none
  now = after else return false
  now.sender == was.sender
    and now.file_name == was.file_name
    and now.sha256 == was.sha256
    and now.layout == was.layout
    and now.allowance == was.allowance
    and identical(now.recipients, was.recipients)
    and now.pass == was.pass
    and now.first_held == was.first_held
    and now.next_piece == was.next_piece
    and now.pieces_seen == was.pieces_seen
    and now.is_embargoed == was.is_embargoed
    and now.has_leftovers == was.has_leftovers
    and (now.wait is none) == (was.wait is none)
    and now.wait?.asked_at == was.wait?.asked_at
    and now.wait?.starved_at == was.wait?.starved_at
    and now.wait?.pass_awaited_at == was.wait?.pass_awaited_at
    and now.wait?.piece_awaited_at == was.wait?.piece_awaited_at
}

// Whether nobody has been charged, deferred or made away.
pub spec fn has_same_standing(before: [Recipient], after: [Recipient]) -> Bool {
  before.size == after.size and every at, person in after { is_unblamed(before[at], person) }
}

spec fn has_same_acknowledgments(before: [Recipient], after: [Recipient]) -> Bool {
  before.size == after.size and every at, person in after {
    person.received == before[at].received
      and (person.held_up_until is none or person.held_up_until == before[at].held_up_until)
  }
}

// What's true of a transfer at one time.

// Unless the transfer is complete or has leftovers, someone in the pass needs the piece that the
// window starts at. So what everyone has is discarded at once, and a pass ends as soon as they all
// have the file.
pub spec fn Transfer.is_trimmed(self) -> Bool {
  @is_complete() or @has_leftovers or any person in @recipients {
    person.pass == @pass and person.first_needed(@layout) == @first_held
  }
}

pub spec fn Transfer.may_acknowledge(self, name: Str, range: Range) -> Bool {
  at = @position_of(name) else return false
  had = @recipients[at].received.ranges
  extends_one = any other in had { other.from <= range.to and range.from <= other.to }
  range.to <= @layout.start_of(@pieces_seen) and (had.size < 100 or range.from == 0 or extends_one)
}

pub spec fn Transfer.has_party(self, name: Str) -> Bool {
  @sender == name or any person in @recipients { person.name == name }
}

// What follows from the claims.

// No byte that a recipient in the pass still lacks has been left behind by the window.
pub proof fn nothing_needed_is_discarded(transfer: Transfer, person: Recipient, byte: Size) {
  require transfer.recipients.has(person),
    person.pass <= transfer.pass,
    not person.received.has(byte)

  claim byte >= transfer.layout.start_of(transfer.first_held)
}

// The sender is never told that it's done while anyone lacks a byte, even someone deferred.
pub proof fn done_means_delivered(transfer: Transfer, person: Recipient, room: Int) {
  require transfer.recipients.has(person), transfer.next_step(room) is :done

  claim every byte in 0..transfer.layout.size { person.received.has(byte) }
}

// However many gaps they've left, a recipient who downloads the next piece that they need can
// acknowledge it.
pub proof fn next_piece_can_be_acknowledged(transfer: Transfer, name: Str, at: Size, range: Range) {
  require transfer.position_of(name) == at

  spec piece = transfer.recipients[at].first_needed(transfer.layout)
  claim if transfer.holds(piece)
      and range.from == transfer.layout.start_of(piece)
      and range.to == range.from + transfer.layout.size_of(piece) {
    transfer.may_acknowledge(name, range)
  }
}
