// What the claims mean by being to blame for a wait. It's worded apart from stalls.stet, so that
// one slip can't change both.
part of transfer

spec fn is_unblamed(before: Recipient, after: Recipient) -> Bool {
  after.pass == before.pass
    and after.stalled <= before.stalled
    and after.idle <= before.idle
    and (before.is_away or not after.is_away)
}

// Whether just these times were counted, or else one of them took this recipient beyond the
// allowance, and they were deferred to the next pass with a fresh one, and are away.
spec fn Transfer.is_charged(
  self,
  before: Recipient,
  after: Recipient,
  stall: Duration,
  idle: Duration,
  now: Moment,
) -> Bool {
  if before.stalled + stall > @allowance or before.idle + idle > @allowance {
    after.pass == @pass + 1 and after.stalled == 0s and after.idle == 0s and after.is_away
  } else {
    after.pass == before.pass
      and after.is_away == before.is_away
      and after.stalled == before.stalled + stall
      and after.idle == before.idle + idle
      and after.idle_counted_to == if idle > 0s { now } else { before.idle_counted_to }
  }
}

// Whether they now have all of the first piece that they lacked.
spec fn Transfer.has_finished_a_piece(self, before: Recipient, after: Recipient) -> Bool {
  lacked = before.received.first_missing()
  piece_end = min((lacked / @layout.piece_size + 1) * @layout.piece_size, @layout.size)
  lacked < piece_end <= after.received.first_missing()
}

spec fn Transfer.has_unread(self, person: Recipient) -> Bool {
  person.pass <= @pass and person.received.first_missing() < @layout.start_of(@next_piece)
}

// Whether they have all that has been sent in this pass, and that isn't the whole file.
spec fn Transfer.has_caught_up(self, person: Recipient) -> Bool {
  person.pass <= @pass
    and @layout.start_of(@next_piece) <= person.received.first_missing() < @layout.size
}

spec fn Transfer.is_left_waiting(self, person: Recipient) -> Bool {
  @has_caught_up(person) and not person.is_away
}

spec fn Transfer.needs_next_pass(self, person: Recipient) -> Bool {
  person.pass > @pass and person.received.first_missing() < @layout.size
}

spec fn Transfer.is_next_pass_awaited(self) -> Bool {
  any person in @recipients { @needs_next_pass(person) and not person.is_away }
}

// Whether someone has caught up, and either they're waiting or another awaits the pass after
// theirs.
spec fn Transfer.is_next_piece_awaited(self) -> Bool {
  any person in @recipients {
    @has_caught_up(person) and (not person.is_away or @is_next_pass_awaited())
  }
}

// Whether the people who are recorded as waiting along with the sender really are.
pub spec fn Transfer.is_wait_true(self) -> Bool {
  current = @wait else return true
  (current.starved_at is none or any person in @recipients { @is_left_waiting(person) })
    and (current.pass_awaited_at is none or @is_next_pass_awaited())
    and (current.piece_awaited_at is none or @is_next_piece_awaited())
}

// Whether just those who are waiting along with the sender are recorded. That's from now on, unless
// the `earlier` record had them waiting already.
spec fn Transfer.has_noted_who_waits(self, earlier: Wait?, now: Moment) -> Bool {
  current = @wait else return true
  is_starved = any person in @recipients { @is_left_waiting(person) }
  is_noted(current.starved_at, is_starved, earlier?.starved_at else now)
    and is_noted(
      current.pass_awaited_at,
      @is_next_pass_awaited(),
      earlier?.pass_awaited_at else now,
    )
    and is_noted(
      current.piece_awaited_at,
      @is_next_piece_awaited(),
      earlier?.piece_awaited_at else now,
    )
}

spec fn is_noted(noted: Moment?, is_waiting: Bool, since: Moment) -> Bool {
  if is_waiting { noted == since } else { noted is none }
}

spec fn Transfer.end_of_next_piece(self) -> Int {
  min((@next_piece + 1) * @layout.piece_size, @layout.size)
}

// Whether they have something to read, and the sender has sent all that it can until they do.
spec fn Transfer.is_in_the_way(self, person: Recipient) -> Bool {
  kept_from = person.received.first_missing() / @layout.piece_size * @layout.piece_size
  @has_unread(person) and (@is_all_sent() or @end_of_next_piece() - kept_from > @share)
}

// How much of the time since the sender last asked they spent in its way under the present share,
// leaving out any before `since`. There's none if the sender wasn't told to wait, or was silent for
// too long.
spec fn Transfer.time_in_the_way(self, person: Recipient, since: Moment, now: Moment) -> Duration {
  asked_at = @wait?.asked_at else return 0s
  if now - asked_at > 30s { return 0s }
  from = max(max(asked_at, since), @wait?.earlier_shares?.ended_at else asked_at)
  until = if @is_in_the_way(person) { now } else { min(person.held_up_until else asked_at, now) }
  max(until - from, 0s)
}

// What was put down to them when the share last changed, if that was after `since`.
spec fn Transfer.put_down_to(self, at: Int, since: Moment, now: Moment) -> Blame? {
  current = @wait else return none
  earlier = current.earlier_shares else return none
  if now - current.asked_at <= 30s and since < earlier.ended_at <= now {
    earlier.blames.get(at)
  } else {
    none
  }
}

// The part of both in which someone else in the pass was left waiting.
spec fn Transfer.time_stalling(self, at: Int, now: Moment) -> Duration {
  person = @recipients.get(at) else return 0s
  since = @wait?.starved_at else return 0s
  is_awaited = any other in @recipients { other.name != person.name and @is_left_waiting(other) }
  if not is_awaited or person.pass > @pass { return 0s }
  (@put_down_to(at, since, now)?.stall else 0s) + @time_in_the_way(person, since, now)
}

// The part in which someone awaited the next pass, since they last finished a piece.
spec fn Transfer.time_idle_for_next_pass(self, at: Int, now: Moment) -> Duration {
  person = @recipients.get(at) else return 0s
  awaited_at = @wait?.pass_awaited_at else return 0s
  if not @is_next_pass_awaited() or person.pass > @pass { return 0s }
  since = max(awaited_at, person.idle_counted_to)
  lately = if @is_in_the_way(person) { @time_in_the_way(person, since, now) } else { 0s }
  (@put_down_to(at, since, now)?.idle else 0s) + lately
}

// Whether there's another piece to send, and its share would hold that.
pub spec fn Transfer.has_room_in_share(self) -> Bool {
  not @is_all_sent() and @end_of_next_piece() - @first_held * @layout.piece_size <= @share
}

// When this transfer's wait for the disk began to count, if its sender asks again now. It has to
// have been told to wait for the disk within the last 30 seconds, still have no room there, and
// have a recipient who is waiting too.
pub spec fn Transfer.disk_wait_since(self, now: Moment, free_bytes: Int) -> Moment? {
  current = @wait else return none
  awaited_at = current.piece_awaited_at else return none
  if not current.is_for_disk or now - current.asked_at > 30s { return none }
  since = max(current.asked_at, awaited_at)
  if not @is_all_sent() and free_bytes < @layout.size_of(@next_piece) and since < now {
    since
  } else {
    none
  }
}

// How much of another transfer's wait for the disk they spent with more left to read than any share
// that there was during it, since they last finished a piece. Time that's already counted is left
// out, and there's none under an embargo.
spec fn Transfer.time_idle_for_disk(
  self,
  person: Recipient,
  from: Moment,
  to: Moment,
  largest_share: Size,
) -> Duration {
  if @is_embargoed { return 0s }
  kept_from = person.received.first_missing() / @layout.piece_size * @layout.piece_size
  kept = @layout.start_of(@next_piece) - kept_from
  is_over_share = @has_unread(person) and kept > @share and kept > largest_share
  if is_over_share { max(to - max(from, person.idle_counted_to), 0s) } else { 0s }
}

// Whether each recipient has been charged for just their part in their own sender's wait.
pub spec fn Transfer.has_counted_wait(self, before: Transfer, now: Moment) -> Bool {
  @recipients.size == before.recipients.size and every at, was in before.recipients {
    before.is_charged(
      was,
      @recipients[at],
      before.time_stalling(at, now),
      before.time_idle_for_next_pass(at, now),
      now,
    )
  }
}

// The same for another transfer's wait.
pub spec fn Transfer.has_counted_disk_wait(
  self,
  before: Transfer,
  from: Moment,
  to: Moment,
  largest_share: Size,
) -> Bool {
  @recipients.size == before.recipients.size and every at, was in before.recipients {
    before.is_charged(
      was,
      @recipients[at],
      0s,
      before.time_idle_for_disk(was, from, to, largest_share),
      to,
    )
  }
}
