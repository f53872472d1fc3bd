// One file on its way from a sender to its recipients. Nothing here does input or output.
//
// The relay holds a window of the file's pieces. The sender adds to its end, and its start follows
// the slowest recipient in the pass. One who stalls the others for too long is deferred, and once
// the others have finished, the window goes back for them in a new pass.
part blame_specs, roster, stalls, transfer_specs

import server/store
import ./layout { Layout, PieceNumber }
import ./ranges { Range }
import ./recipient { Recipient }
import ./refusal { Refusal }
import ./wait { Blame, EarlierShares, Span, Wait }

// What the sender has to do next.
pub type Step = send | wait_for_recipients | wait_for_disk | done

pub type Allowance = Duration where 1s <= it <= 24h

pub type Transfer {
  pub readonly sender: Text,
  pub readonly file_name: Text,
  pub readonly sha256: Text? = none,  // The whole file's, in lower case, if the sender declared it.
  pub readonly layout: Layout,
  pub readonly recipients: List<Recipient>,
  pub readonly allowance: Allowance,
  pub readonly pass: Int = 1,
  pub readonly first_held: PieceNumber = 0,
  pub readonly next_piece: PieceNumber = 0,   // The window ends just before this.
  pub readonly share: Size,                   // The bytes of the disk that the window may grow to.
  pub readonly pieces_seen: PieceNumber = 0,  // The furthest that any pass has got.
  pub readonly wait: Wait? = none,
  pub readonly is_embargoed: Bool = false,  // Whether the sender has stopped its downloads.
  // Whether someone was deferred for another transfer's sake, and the window has yet to follow.
  pub readonly has_leftovers: Bool = false,
}
  // The share holds a piece, and the window lies within what has been sent.
  claim @layout.piece_size <= @share
  claim @first_held <= @next_piece <= @pieces_seen <= @layout.piece_count()
  claim not @recipients.is_empty()
  // Nobody has acknowledged a byte that was never sent.
  claim every person in @recipients {
    every range in person.received.ranges { range.to <= @layout.start_of(@pieces_seen) }
  }
  // The window hasn't moved past anyone in the pass, and reaches the end only once all have the
  // file.
  claim every person in @recipients {
    person.pass > @pass or @first_held <= person.first_needed(@layout)
  }
  claim @first_held < @layout.piece_count()
    or every person in @recipients { person.first_needed(@layout) == @layout.piece_count() }
  // Anyone who lacks a byte is in this pass or the very next.
  claim every person in @recipients {
    person.pass <= @pass + 1
      and (person.pass >= @pass or person.first_needed(@layout) == @layout.piece_count())
  }
  // Nobody stays in a pass once more than the allowance has been counted against them.
  claim every person in @recipients {
    0s <= person.stalled <= @allowance and 0s <= person.idle <= @allowance
  }
  // Under an embargo, it's the sender who keeps everyone waiting, so there's no wait to count.
  claim if @is_embargoed { @wait is none }
  // It stays the same file from the same sender, and only goes forward.
  claim every method { @has_terms_of(old self) }
  claim every method { @continues_pass(old self) or @begins_pass_after(old self) }
  // Only a new piece adds to what's held.
  claim every method except [append] { @holds_nothing_new(old self) }
  // What the pass no longer needs is discarded at once. Only a deferral for another transfer's sake
  // leaves it for later, since one change can't discard the pieces of many transfers.
  claim every method {
    if (old self).is_trimmed() { @is_trimmed() }
  }
  claim every method except [count_disk_wait] { old @has_leftovers or not @has_leftovers }
  // Only a newcomer makes a complete transfer active again.
  claim every method except [add_recipient] { @is_complete() or not (old self).is_complete() }
  // An embargo lasts through new passes, the transfer's end and any change of recipients.
  claim every method except [set_embargo] { @is_embargoed == old @is_embargoed }
  // Only an addition or a drop changes who the recipients are. The next five claims compare them by
  // position, so they leave out a drop, which moves them, and an addition if they need as many as
  // before. Those two have claims of their own, that everyone else stays exactly as they were.
  claim every method except [add_recipient, drop_recipient] { @has_recipients_of(old self) }
  // Only an acknowledgment adds to what a recipient has, and nothing forgets any of it.
  claim every method except [acknowledge, add_recipient, drop_recipient] {
    has_same_acknowledgments(old @recipients, @recipients)
  }
  // Someone who's away returns only by acknowledging or saying that they're ready, and not even by
  // a new pass.
  claim every method except [acknowledge, mark_ready, drop_recipient] {
    every at, was in old @recipients { @recipients[at].is_away or not was.is_away }
  }
  // Only a request from a waiting sender can count against anyone, be it this transfer's sender or
  // another's.
  claim every method except [renew_wait, count_disk_wait, add_recipient, drop_recipient] {
    has_same_standing(old @recipients, @recipients)
  }
  // Under an embargo, not even that does.
  claim every method except [add_recipient, drop_recipient] {
    if old @is_embargoed { has_same_standing(old @recipients, @recipients) }
  }
  // Short of being deferred, nobody is let off any idle time without finishing a piece.
  claim every method except [drop_recipient] {
    every at, was in old @recipients {
      person = @recipients[at]
      person.idle >= was.idle or person.pass > old @pass or @has_finished_a_piece(was, person)
    }
  }
  // Only the sender's own request begins a wait.
  claim every method except [renew_wait] {
    @wait is none or @wait?.asked_at == (old @wait)?.asked_at
  }
  // Any method may end a wait, but only these can change one.
  claim every method except [
    renew_wait,          // It begins the next.
    acknowledge,         // A recipient may begin or cease to wait too, as they catch up or return.
    mark_ready,          // So may one who only returns.
    note_who_waits,      // Those three call this to record it.
    set_share,           // It records each recipient's part under the share that's ending.
    note_disk_had_room,  // It records that the disk has had room.
  ] { @wait is none or @wait == old @wait }
  // A wait says that a recipient is waiting too only for as long as one is.
  claim every method {
    if (old self).is_wait_true() { @is_wait_true() }
  }

pub Transfer is store.Row

pub fn Transfer.new(
  sender: Str,
  file_name: Str,
  layout: Layout,
  names: [Text],
  allowance: Allowance,
  sha256: Text? = none,
) -> Transfer {
  require not names.is_empty()
  claim result.wait is none and result.is_trimmed() and not result.is_embargoed

  recipients = names.map(name => Recipient { name })
  Transfer { sender, file_name, sha256, layout, recipients, allowance, share: layout.piece_size }
}

pub fn Transfer.set_embargo(edit self, is_embargoed: Bool, now: Moment) {
  require is_embargoed != @is_embargoed
  claim @is_embargoed == is_embargoed and @wait is none
  claim (@pass, @first_held, @next_piece) == (old @pass, old @first_held, old @next_piece)

  // Another transfer's wait for the disk may span the embargo. Recipients answer only for what's
  // still to come of it.
  claim every person in @recipients {
    every from: Moment {
      every to: Moment {
        @time_idle_for_disk(person, from, to, @share) <= max(to - now, 0s)
      }
    }
  }

  @wait = none
  @is_embargoed = is_embargoed
  @recipients = @recipients.map(person => Recipient { ..person, idle_counted_to: now })
}

pub fn Transfer.is_complete(self) -> Bool { @first_held == @layout.piece_count() }

pub fn Transfer.is_deferred(self, person: Recipient) -> Bool { person.pass > @pass }

pub fn Transfer.holds(self, piece: Int) -> Bool { @first_held <= piece < @next_piece }

pub fn Transfer.held_bytes(self) -> Int { @bytes_from(@first_held) }

// How much of the window there is from this piece on.
fn Transfer.bytes_from(self, first: PieceNumber) -> Int {
  @layout.start_of(@next_piece) - @layout.start_of(first)
}

pub fn Transfer.is_all_sent(self) -> Bool { @next_piece == @layout.piece_count() }

// Whether the sender has nothing more to send for as long as the pieces from `first` on are kept.
fn Transfer.is_full_from(self, first: PieceNumber) -> Bool {
  @is_all_sent() or @bytes_from(first) + @layout.size_of(@next_piece) > @share
}

// `room` is how much of the disk the next piece may take. A sender is told what to do, and has its
// piece accepted, by `turns.room_for`. That's less than the disk's `free_bytes` if some of those
// are kept for senders ahead of it.
pub fn Transfer.next_step(self, room: Int) -> Step {
  // The sender never waits for recipients who have nothing left to read.
  claim if result is :wait_for_recipients { @first_held < @next_piece }
  claim (result is :done) == (@first_held == @layout.piece_count())
  claim (result is :send) == (@has_room_in_share() and room >= @layout.size_of(@next_piece))

  // A file that fits in its share can all be sent before anyone reads it.
  claim if @layout.size <= @share and result is :wait_for_recipients { @is_all_sent() }

  if @is_complete() { return :done }
  if @is_full_from(@first_held) { return :wait_for_recipients }
  if room < @layout.size_of(@next_piece) { :wait_for_disk } else { :send }
}

pub fn Transfer.check_append(self, piece: PieceNumber, room: Int) {
  if piece != @next_piece or @is_all_sent() { fail Refusal.wrong_piece }
  if @next_step(room) is not :send { fail Refusal.no_room }
}

pub fn Transfer.append(edit self, piece: PieceNumber, room: Int) {
  claim succeeds == (piece == old @next_piece and (old self).next_step(room) is :send)
  claim if succeeds { @next_piece == piece + 1 }
  claim if succeeds { @held_bytes() <= @share }
  claim if succeeds { @held_bytes() - (old self).held_bytes() <= room }

  @check_append(piece, room)
  @next_piece += 1
  @pieces_seen = max(@pieces_seen, @next_piece)
  @wait = none
}

// Someone who was deferred can still acknowledge what they had downloaded by then.
pub fn Transfer.acknowledge(edit self, name: Str, range: Range, now: Moment) {
  claim succeeds == (old self).may_acknowledge(name, range)
  claim if fails { self == old self }

  // Nobody is taken to have a byte that they didn't acknowledge themselves.
  claim @recipients.size == old @recipients.size
  claim every at, person in @recipients {
    every byte: Int {
      person.received.has(byte)
        == ((old @recipients)[at].received.has(byte)
          or (succeeds and (old self).position_of(name) == at and range.has(byte)))
    }
  }

  // Their acknowledgment only marks the end of a stall if they were in the sender's way till then.
  claim every at, person in @recipients {
    person.held_up_until == (old @recipients)[at].held_up_until
      or (person.held_up_until == now and (old self).is_in_the_way((old @recipients)[at]))
  }

  // Any acknowledgment that's accepted returns them, and nobody else.
  claim if succeeds { @has_returned_just(name, old self) }

  // A wait is never dated back, and the sender's reason for it stays the same.
  claim if succeeds { @has_noted_who_waits(old @wait, now) }
  claim @wait is none or @wait?.is_for_disk == (old @wait)?.is_for_disk

  // Idle time starts again just for someone who has finished the piece that they needed next.
  claim every at, was in old @recipients {
    person = @recipients[at]
    if @has_finished_a_piece(was, person) {
      person.idle == 0s and person.idle_counted_to == now
    } else {
      person.idle == was.idle and person.idle_counted_to == was.idle_counted_to
    }
  }

  position = @position_of(name) else fail Refusal.not_a_recipient
  if range.to > @layout.start_of(@pieces_seen) { fail Refusal.not_sent }
  if not @recipients[position].has_room_for(range) { fail Refusal.too_many_ranges }
  if @is_held_up_by(@recipients[position]) { @recipients[position].held_up_until = now }
  spec before = @recipients[position]
  @recipients[position].acknowledge(range, @layout, now)
  prove @has_finished_a_piece(before, @recipients[position])
    == (@recipients[position].first_needed(@layout) > before.first_needed(@layout))
  @move_window()
  @note_who_waits(now)
}

// A recipient returns without acknowledging anything.
pub fn Transfer.mark_ready(edit self, name: Str, now: Moment) {
  claim succeeds == (old @recipients).any(person => person.name == name)
  claim @has_returned_just(name, old self)

  // They wait only from now on, so their time away counts against nobody.
  claim if (old self).position_of(name) is some(at) and (old @recipients)[at].is_away {
    @has_noted_who_waits(old @wait, now) and @wait?.is_for_disk == (old @wait)?.is_for_disk
  } else {
    self == old self
  }

  position = @position_of(name) else fail Refusal.not_a_recipient
  if not @recipients[position].is_away { return }
  @recipients[position].is_away = false
  @note_who_waits(now)
}

pub fn Transfer.position_of(self, name: Str) -> Size? {
  claim if result is some(at) {
    at < @recipients.size and @recipients[at].name == name
  } else {
    every person in @recipients { person.name != name }
  }

  @recipients.find_where(person => person.name == name)
}

// Returns the piece that the next pass will begin at, or none if nobody needs one.
pub fn Transfer.restart_piece(self) -> PieceNumber? {
  claim (result is not none) == any person in @recipients { @needs_next_pass(person) }

  // It's early enough for everyone who was deferred.
  claim every person in @recipients {
    if @is_deferred(person) {
      (result else @layout.piece_count()) <= person.first_needed(@layout)
    }
  }

  earliest = @first_needed_by(is_deferred: true)
  if earliest < @layout.piece_count() { earliest } else { none }
}

fn Transfer.first_needed_by(self, is_deferred: Bool) -> PieceNumber {
  claim result <= @layout.piece_count()
  claim every person in @recipients {
    if @is_deferred(person) == is_deferred { result <= person.first_needed(@layout) }
  }

  claim result == @layout.piece_count() or any person in @recipients {
    @is_deferred(person) == is_deferred and result == person.first_needed(@layout)
  }

  var earliest = @layout.piece_count()
  for person in @recipients {
    if @is_deferred(person) == is_deferred {
      earliest = min(earliest, person.first_needed(@layout))
    }
  }

  earliest
}

pub fn Transfer.move_window(edit self) {
  claim @is_trimmed() and not @has_leftovers

  @has_leftovers = false
  slowest = @first_needed_by(is_deferred: false)
  if slowest == @layout.piece_count() and @restart_piece() is some(restart) {
    @pass += 1
    @first_held = restart
    @next_piece = restart
    @wait = none
  } else {
    @first_held = slowest
    @next_piece = max(@next_piece, slowest)  // A later pass can skip what everyone in it has.
  }
}
