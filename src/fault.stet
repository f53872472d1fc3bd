// What the claims mean by fault. It's worded apart from stalls.stet, so that one slip can't change
// both.
part of transfer

spec fn is_unblamed(before: Recipient, after: Recipient) -> Bool {
  after.pass == before.pass and after.stalled <= before.stalled and after.idle <= before.idle
}

// Whether no more than `time` was counted, and they were deferred only if that took them beyond
// the allowance.
spec fn is_charged_at_most(
  before: Recipient,
  after: Recipient,
  time: Duration,
  allowance: Duration,
) -> Bool {
  after.stalled <= before.stalled + time
    and after.idle <= before.idle + time
    and (after.pass == before.pass or max(before.stalled, before.idle) + time > allowance)
}

spec fn Transfer.has_unread(self, person: Recipient) -> Bool {
  person.pass <= @pass and person.received.first_missing() < @layout.start_of(@next_piece)
}

// Whether they have something to read, and the sender has already sent all that it can.
spec fn Transfer.is_in_the_way(self, person: Recipient) -> Bool {
  @has_unread(person)
    and (@is_all_sent() or (@next_piece - @first_held + 1) * @layout.piece_size > @share)
}

// The most that can be their fault, of the time since the sender last asked. None of it is if the
// sender wasn't told to wait, or has been away, and nor is any after they got out of its way.
spec fn Transfer.time_at_fault(self, person: Recipient, now: Moment) -> Duration {
  asked_at = @wait?.asked_at else return 0s
  if now - asked_at > 30s { return 0s }
  until = if @is_in_the_way(person) { now } else { min(person.held_up_until else asked_at, now) }
  max(until - asked_at, 0s)
}
