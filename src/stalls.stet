// Who's to blame for a sender's wait, and when that gets them deferred.
//
// A wait begins when the sender asks and can't send. While it lasts, it's only noted who waits too,
// and how the share changes. When the sender asks again, each recipient's part in it is added to
// one of their two totals, and they're deferred if either is beyond the allowance.
// - `stalled` is the time that they held up the sender while another in the pass had run out.
// - `idle` is the time that they held up the sender while someone awaited the next pass, and the
//   time that they kept this transfer over its share while another waited for the disk.
part of transfer

// Counting the sender's wait against its own recipients.

// The sender asks what to send. That confirms its wait since it last asked, and may begin another.
//
// Waits go by the whole disk's `free_bytes`, and not by the room that the sender's turn leaves it.
// So a sender that's only waiting for its turn has no wait here, and that counts against nobody.
pub fn Transfer.renew_wait(edit self, now: Moment, free_bytes: Int) {
  claim @has_counted_wait(old self, now)

  // A transfer's only recipient can take as long as they like, as far as its own sender goes.
  claim if @recipients.size == 1 { is_unblamed((old @recipients)[0], @recipients[0]) }

  // So can one whose fellow recipients are all away.
  claim every at, was in old @recipients {
    is_unblamed(was, @recipients[at])
      or any other_at, other in old @recipients { other_at != at and not other.is_away }
  }

  // Short of an embargo, there's a wait just if its share or the disk has no room, and it says
  // which.
  claim (@wait is none) == (@is_embargoed or @next_step(free_bytes) is :send | :done)
  claim if @wait is some(begun) {
    begun.asked_at == now and begun.is_for_disk == (@next_step(free_bytes) is :wait_for_disk)
  }

  claim @has_noted_who_waits(none, now)

  if @is_embargoed { return }
  @recipients = List.filled_by(@recipients.size, at => @judged(@charged(at, now)))
  @move_window()
  step = @next_step(free_bytes)
  @wait = match step {
    :send | :done => none
    :wait_for_recipients | :wait_for_disk => Wait {
      asked_at: now,
      is_for_disk: step is :wait_for_disk,
    }
  }

  @note_who_waits(now)
}

pub fn Transfer.forget_wait(edit self) { @wait = none }

// Returns this recipient with their part in the sender's wait counted.
fn Transfer.charged(self, position: Size, now: Moment) -> Recipient {
  require position < @recipients.size

  blame = @blame(position, now)
  var charged = Recipient { ..@recipients[position], held_up_until: none }
  charged.stalled += blame.stall
  charged.idle += blame.idle
  if blame.idle > 0s { charged.idle_counted_to = now }
  charged
}

// Returns this recipient's part in the sender's wait, if it asks again now.
fn Transfer.blame(self, position: Size, now: Moment) -> Blame {
  require position < @recipients.size
  claim result.stall == @time_stalling(position, now)
  claim result.idle == @time_idle_for_next_pass(position, now)

  if @is_deferred(@recipients[position]) { return Blame {} }
  Blame { stall: @stall_in_wait(position, now), idle: @idle_for_next_pass(position, now) }
}

// Returns how much of the sender's wait this recipient left another with nothing to read.
fn Transfer.stall_in_wait(self, position: Size, now: Moment) -> Duration {
  require position < @recipients.size

  person = @recipients[position]
  current = @wait else return 0s
  since = current.starved_at else return 0s
  var stall = current.blame_under_earlier_shares(position, since, now)?.stall else 0s
  until = if @is_held_up_by(person) { now } else { person.held_up_until else since }
  if current.span_under_present_share(since, now)?.before(until) is some(span) {
    stall += span.length()
  }

  if stall == 0s { return stall }

  // The times alone can't show that it was another who waited, since the clock may be set back.
  is_another_starved = @recipients.any(other => other.name != person.name and @is_starved(other))
  if is_another_starved { stall } else { 0s }
}

// Returns how much of the sender's wait this recipient kept the next pass from beginning, since
// their idle time was last counted.
fn Transfer.idle_for_next_pass(self, position: Size, now: Moment) -> Duration {
  require position < @recipients.size

  person = @recipients[position]
  current = @wait else return 0s
  since = max(current.pass_awaited_at else return 0s, person.idle_counted_to)
  if not @does_anyone_await_next_pass() { return 0s }
  var idle = current.blame_under_earlier_shares(position, since, now)?.idle else 0s
  if @is_held_up_by(person) and current.span_under_present_share(since, now) is some(span) {
    idle += span.length()
  }

  idle
}

// Returns this recipient deferred, if either of their totals is beyond the allowance.
fn Transfer.judged(self, take person: Recipient) -> Recipient {
  if max(person.stalled, person.idle) > @allowance { person.deferred_to(@pass + 1) } else { person }
}

// Counting a wait for the disk against other transfers' recipients.

// Returns the span in which both the sender and a recipient have waited for other transfers to give
// back the disk, if the sender asks again now.
pub fn Transfer.disk_wait(self, now: Moment, free_bytes: Int) -> Span? {
  claim result?.from == @disk_wait_since(now, free_bytes)
  claim result is none or result?.to == now

  // No other transfer is charged for the sake of one whose recipients are all away.
  claim if @is_wait_true() and @recipients.all(person => person.is_away) { result is none }

  // Nor for the sake of one whose recipients couldn't download the piece anyway.
  claim if @is_embargoed { result is none }

  current = try @wait
  if current.is_for_disk and @lacks_disk(free_bytes) {
    current.whole_span(current.piece_awaited_at, now)
  } else {
    none
  }
}

fn Transfer.lacks_disk(self, free_bytes: Int) -> Bool {
  not @is_all_sent() and free_bytes < @layout.size_of(@next_piece)
}

// Another transfer waited for the disk in this span. That's idle time for those who kept this one
// over its share throughout, even if that was once as large as `largest_share`. The window stays
// where it is, since many transfers may have pieces to discard at once.
pub fn Transfer.count_disk_wait(edit self, span: Span, largest_share: Size) {
  claim @has_counted_disk_wait(old self, span.from, span.to, largest_share)
  claim (@pass, @first_held, @next_piece) == (old @pass, old @first_held, old @next_piece)

  if @is_embargoed { return }
  share = max(@share, largest_share)
  judged = @recipients.map(person => @judged(@charged_for_disk_wait(person, span, share)))
  if any at, person in judged { person.pass != @recipients[at].pass } { @has_leftovers = true }
  @recipients = judged
}

fn Transfer.charged_for_disk_wait(
  self,
  take person: Recipient,
  span: Span,
  share: Size,
) -> Recipient {
  kept_bytes = @bytes_from(person.first_needed(@layout))
  if not @is_deferred(person) and kept_bytes > share { person.count_idle(span) }
  person
}

// What's noted while a wait lasts.

// Call this whenever a recipient may have begun or ceased to wait along with the sender.
fn Transfer.note_who_waits(edit self, now: Moment) {
  is_starved = @recipients.any(person => @is_starved(person))
  is_pass_awaited = @does_anyone_await_next_pass()
  is_piece_awaited = @is_piece_awaited()
  if edit @wait is some(current) {
    note_waiting(edit current.starved_at, is_starved, now)
    note_waiting(edit current.pass_awaited_at, is_pass_awaited, now)
    note_waiting(edit current.piece_awaited_at, is_piece_awaited, now)
  }
}

fn note_waiting(edit since: Moment?, is_waiting: Bool, now: Moment) {
  since = if is_waiting { since else now } else { none }
}

// Who's in the sender's way depends on the share. So before that changes, this works out each
// recipient's part in the wait so far, and keeps it in the wait until the sender asks again.
pub fn Transfer.set_share(edit self, share: Size, now: Moment) {
  // It neither lets anyone off the time so far, nor charges them for more of it.
  claim every at in 0..@recipients.size {
    @time_stalling(at, now) == (old self).time_stalling(at, now)
      and @time_idle_for_next_pass(at, now) == (old self).time_idle_for_next_pass(at, now)
  }

  claim if succeeds and @wait is not none {
    @largest_share() == max((old self).largest_share(), share)
  }

  if share < @layout.piece_size { fail Refusal.share_too_small }
  if share != @share and @wait is some(current) {
    blames = List.filled_by(@recipients.size, at => @blame(at, now))
    earlier = EarlierShares { ended_at: now, largest: @largest_share(), blames }
    @wait = Wait { ..current, earlier_shares: earlier }
  }

  @share = share
}

// The largest that it has had during the sender's wait.
pub fn Transfer.largest_share(self) -> Size { max(@share, @wait?.earlier_shares?.largest else 0) }

// Whether the disk has room for the next piece, though the wait says that it has had none.
pub fn Transfer.has_unnoted_room(self, free_bytes: Int) -> Bool {
  @wait?.is_for_disk == true and not @lacks_disk(free_bytes)
}

// The wait no longer counts against other transfers. It goes on, since it may still count against
// this one's recipients, if the share has been cut.
pub fn Transfer.note_disk_had_room(edit self) {
  if edit @wait is some(current) { current.is_for_disk = false }
}

// Who's waiting, and who's in the way.

// Whether the sender can't go on until this recipient has acknowledged more.
fn Transfer.is_held_up_by(self, person: Recipient) -> Bool {
  claim result == @is_in_the_way(person)

  needed = person.first_needed(@layout)
  not @is_deferred(person) and needed < @next_piece and @is_full_from(needed)
}

// Whether they're in the pass, and need a piece that's still to come and none that's here.
fn Transfer.has_run_out(self, person: Recipient) -> Bool {
  claim result == @has_caught_up(person)

  not @is_deferred(person) and @next_piece <= person.first_needed(@layout) < @layout.piece_count()
}

fn Transfer.is_starved(self, person: Recipient) -> Bool {
  claim result == @is_left_waiting(person)

  not person.is_away and @has_run_out(person)
}

fn Transfer.does_anyone_await_next_pass(self) -> Bool {
  claim result == @is_next_pass_awaited()

  @recipients.any(person => {
    @is_deferred(person)
      and not person.is_away
      and person.first_needed(@layout) < @layout.piece_count()
  })
}

// Whether a wait for the disk would be a recipient's too.
pub fn Transfer.is_piece_awaited(self) -> Bool {
  claim result == (not @is_embargoed and @is_next_piece_awaited())

  // The next pass can't begin before this one has gone on, even if those who need that are away.
  is_pass_awaited = @does_anyone_await_next_pass()
  not @is_embargoed
    and @recipients.any(person => @has_run_out(person) and (is_pass_awaited or not person.is_away))
}
