// One file on its way from a sender to its recipients. Nothing here does input or output.
//
// The relay holds a window of the file's pieces. The sender adds to its end, and its start follows
// the slowest recipient in the pass. One who stalls the others for too long is deferred, and once
// the others have finished, the window goes back for them in a new pass.
import server/store
import ./layout { Layout, PieceNumber }
import ./ranges { Range }
import ./recipient { Recipient }
import ./refusal { Refusal }
import ./wait { Span, Wait }

// What the sender has to do next.
pub type Step = send | wait_for_recipients | wait_for_disk | done

pub type Transfer {
  pub readonly sender: Text,
  pub readonly file_name: Text,
  pub readonly layout: Layout,
  pub readonly recipients: List<Recipient>,
  pub readonly allowance: Duration,
  pub readonly pass: Int = 1,
  pub readonly first_held: PieceNumber = 0,
  pub readonly next_piece: PieceNumber = 0,   // The window ends just before this.
  pub readonly share: Size,                   // The bytes of the disk that the window may grow to.
  pub readonly pieces_seen: PieceNumber = 0,  // The furthest that any pass has got.
  pub readonly wait: Wait? = none,
}
  claim @layout.piece_size <= @share
  claim @first_held <= @next_piece <= @layout.piece_count()
  claim every person in @recipients {
    person.pass > @pass or @first_held <= person.first_needed(@layout)
  }
  // Only a request from a waiting sender can count against anyone.
  claim every method except [ask, count_crowding] {
    has_same_standing(old @recipients, @recipients)
  }

pub Transfer is store.Row

spec fn has_same_standing(before: [Recipient], after: [Recipient]) -> Bool {
  before.size == after.size and every at, person in after {
    person.pass == before[at].pass and person.stalled == before[at].stalled
  }
}

// No byte that a recipient in the pass still lacks has been left behind by the window.
pub proof fn nothing_needed_is_discarded(transfer: Transfer, person: Recipient, byte: Size) {
  require transfer.recipients.has(person),
    person.pass <= transfer.pass,
    not person.received.has(byte)

  claim byte >= transfer.layout.start_of(transfer.first_held)
}

pub fn Transfer.new(
  sender: Str,
  file_name: Str,
  layout: Layout,
  names: [Text],
  allowance: Duration,
) -> Transfer {
  recipients = names.map(name => Recipient { name })
  Transfer { sender, file_name, layout, recipients, allowance, share: layout.piece_size }
}

pub fn Transfer.set_share(edit self, share: Size) {
  if share < @layout.piece_size { fail Refusal.share_too_small }
  if share != @share { @wait = none }  // A wait is judged by one size of window.
  @share = share
}

pub fn Transfer.is_complete(self) -> Bool { @first_held == @layout.piece_count() }

pub fn Transfer.is_deferred(self, person: Recipient) -> Bool { person.pass > @pass }

pub fn Transfer.holds(self, piece: Int) -> Bool { @first_held <= piece < @next_piece }

pub fn Transfer.held_bytes(self) -> Int {
  @layout.start_of(@next_piece) - @layout.start_of(@first_held)
}

pub fn Transfer.is_all_sent(self) -> Bool { @next_piece == @layout.piece_count() }

// How many pieces fit in the share.
fn Transfer.capacity(self) -> Size { @share / @layout.piece_size }

// `free_bytes` is how much of the whole disk is unused.
pub fn Transfer.next_step(self, free_bytes: Int) -> Step {
  // The sender never waits for recipients who have nothing left to read.
  claim if result is :wait_for_recipients { @first_held < @next_piece }

  if @is_complete() { return :done }
  if @is_all_sent() or @next_piece - @first_held >= @capacity() { return :wait_for_recipients }
  if free_bytes < @layout.size_of(@next_piece) { :wait_for_disk } else { :send }
}

pub fn Transfer.check_append(self, piece: PieceNumber, free_bytes: Int) {
  if piece != @next_piece or @is_all_sent() { fail Refusal.wrong_piece }
  if @next_step(free_bytes) is not :send { fail Refusal.no_room }
}

pub fn Transfer.append(edit self, piece: PieceNumber, free_bytes: Int) {
  claim if succeeds { piece == old @next_piece and @next_piece == piece + 1 }
  claim if succeeds { @held_bytes() <= @share }
  claim if succeeds { @held_bytes() - (old self).held_bytes() <= free_bytes }

  @check_append(piece, free_bytes)
  @next_piece += 1
  @pieces_seen = max(@pieces_seen, @next_piece)
  @wait = none
}

// Someone who was deferred can still acknowledge what they had downloaded by then.
pub fn Transfer.acknowledge(edit self, name: Str, range: Range, now: Moment) {
  // Nobody is taken to have a byte that they didn't acknowledge themselves.
  claim @recipients.size == old @recipients.size
  claim every at, person in @recipients {
    every byte: Int {
      person.received.has(byte)
        == ((old @recipients)[at].received.has(byte)
          or (succeeds and (old self).position_of(name) == at and range.has(byte)))
    }
  }

  position = @position_of(name) else fail Refusal.not_a_recipient
  if range.to > @layout.start_of(@pieces_seen) { fail Refusal.not_sent }
  if not @recipients[position].has_room_for(range) { fail Refusal.too_many_ranges }
  if @is_held_up_by(@recipients[position]) { @recipients[position].held_up_until = now }
  @recipients[position].acknowledge(range, now)
  @move_window()

  is_starved = @is_anyone_starved()
  if edit @wait is some(current) {
    current.starved_at = if is_starved { current.starved_at else now } else { none }
  }
}

pub fn Transfer.position_of(self, name: Str) -> Size? {
  @recipients.find_where(person => person.name == name)
}

// The sender asks what to send. That confirms its wait since it last asked, and may begin another.
pub fn Transfer.ask(edit self, now: Moment, free_bytes: Int) {
  claim @recipients
    == (old @recipients).map(person => (old self).judged((old self).charged(person, now)))

  @recipients = @recipients.map(person => @judged(@charged(person, now)))
  @move_window()
  step = @next_step(free_bytes)
  @wait = match step {
    :send | :done => none
    :wait_for_recipients | :wait_for_disk => Wait {
      asked_at: now,
      starved_at: if @is_anyone_starved() { now } else { none },
      is_for_disk: step is :wait_for_disk,
      delays_next_pass: @restart_piece() is not none,
    }
  }
}

pub fn Transfer.forget_wait(edit self) { @wait = none }

fn Transfer.judged(self, take person: Recipient) -> Recipient {
  if max(person.stalled, person.idle) > @allowance { person.deferred_to(@pass + 1) } else { person }
}

// Returns this recipient with their part in the sender's wait counted.
fn Transfer.charged(self, person: Recipient, now: Moment) -> Recipient {
  // Nobody is charged for more time than a sender has just spent waiting to send.
  claim result.stalled <= person.stalled + @time_sender_waited(now)
  claim result.idle <= person.idle + @time_sender_waited(now)

  var charged = Recipient { ..person, held_up_until: none }
  if @stall_by(person, now) is some(stall) { charged.stalled += stall.length() }
  if @delay_by(person, now) is some(delay) { charged.count_idle(delay) }
  charged
}

spec fn Transfer.time_sender_waited(self, now: Moment) -> Duration {
  if @wait is some(current) and 0s <= now - current.asked_at <= 30s {
    now - current.asked_at
  } else {
    0s
  }
}

// Returns the part of the sender's wait in which this recipient left another with nothing to read.
fn Transfer.stall_by(self, person: Recipient, now: Moment) -> Span? {
  starved = try (try @wait).starved(now)
  if @is_held_up_by(person) { starved } else { starved.before(try person.held_up_until) }
}

// Returns the part of the sender's wait in which this recipient kept the next pass from beginning.
fn Transfer.delay_by(self, person: Recipient, now: Moment) -> Span? {
  current = try @wait
  is_awaited = current.delays_next_pass and @restart_piece() is not none
  if is_awaited and @is_held_up_by(person) { current.confirmed(now) } else { none }
}

// Returns the span in which both the sender and a recipient have waited for other transfers to give
// back the disk, if the sender asks again now.
pub fn Transfer.crowded_out(self, now: Moment, free_bytes: Int) -> Span? {
  current = try @wait
  if current.is_for_disk and @next_step(free_bytes) is :wait_for_disk {
    current.starved(now)
  } else {
    none
  }
}

// Another transfer was crowded out for this span. It counts against those who keep this one over
// its share.
pub fn Transfer.count_crowding(edit self, span: Span) {
  @recipients = @recipients.map(person => @judged(@charged_for_crowding(person, span)))
  @move_window()
}

fn Transfer.charged_for_crowding(self, take person: Recipient, span: Span) -> Recipient {
  kept_bytes = @layout.start_of(@next_piece) - @layout.start_of(person.first_needed(@layout))
  if not @is_deferred(person) and kept_bytes > @share { person.count_idle(span) }
  person
}

// Whether the sender can't go on until this recipient has acknowledged more.
fn Transfer.is_held_up_by(self, person: Recipient) -> Bool {
  unread = @next_piece - person.first_needed(@layout)
  not @is_deferred(person) and unread > 0 and (unread >= @capacity() or @is_all_sent())
}

// Whether someone in the pass needs a piece that's still to come, and none that's here.
fn Transfer.is_anyone_starved(self) -> Bool {
  @recipients.any(person => {
    not @is_deferred(person) and @next_piece <= person.first_needed(@layout) < @layout.piece_count()
  })
}

// Returns the piece that the next pass will begin at, or none if nobody needs one.
pub fn Transfer.restart_piece(self) -> PieceNumber? {
  earliest = @first_needed_by(is_deferred: true)
  if earliest < @layout.piece_count() { earliest } else { none }
}

fn Transfer.first_needed_by(self, is_deferred: Bool) -> PieceNumber {
  var earliest = @layout.piece_count()
  for person in @recipients {
    if @is_deferred(person) == is_deferred {
      earliest = min(earliest, person.first_needed(@layout))
    }
  }

  earliest
}

fn Transfer.move_window(edit self) {
  slowest = @first_needed_by(is_deferred: false)
  if slowest == @layout.piece_count() and @restart_piece() is some(restart) {
    @pass += 1
    @first_held = restart
    @next_piece = restart
    @wait = none
  } else {
    @first_held = slowest
    @next_piece = max(@next_piece, slowest)  // A later pass can skip what everyone in it has.
  }
}
