// One recipient's progress through a transfer.
import ./layout { Layout, PieceNumber }
import ./ranges { Range, RangeSet }
import ./wait { Span }

const max_ranges = 100

pub data Recipient {
  name: Text,
  received: RangeSet = RangeSet(),
  // The pass that they're in, are deferred to, or finished in.
  pass: Int = 1,
  // Whether they've been deferred or added, and haven't acknowledged or said they're ready since.
  is_away: Bool = false,
  // How long they've kept others in that pass waiting, in all.
  stalled: Duration = 0s,
  // Their last acknowledgment while they were holding up the sender, since it last asked.
  held_up_until: Moment? = none,
  // How long they've kept people outside the pass waiting, since `first_needed` last moved on.
  idle: Duration = 0s,
  // No time before this can be added to `idle`, though a wait that's counted later may have begun
  // earlier. It's moved to the present when:
  // - idle time is counted, so that several senders' waits don't count the same time twice,
  // - they finish the piece that they needed, since idle time then starts again,
  // - they're added, since they kept nobody waiting before that,
  // - an embargo is placed or lifted, since they can't read under one.
  idle_counted_to: Moment = Moment.epoch(),
}

// The first piece that they haven't acknowledged in full.
pub fn Recipient.first_needed(self, pieces: Layout) -> PieceNumber {
  pieces.pieces_before(@received.first_missing())
}

// Whether they could have been added just then. No earlier time can count against them, and none
// counts for their sake until they return.
pub fn Recipient.is_new_at(self, now: Moment) -> Bool {
  @received.ranges.is_empty()
    and @is_away
    and @stalled == 0s
    and @held_up_until is none
    and @idle == 0s
    and @idle_counted_to == now
}

// Even at the limit, they can fill in a gap, so the limit never stops them from finishing.
pub fn Recipient.has_room_for(self, range: Range) -> Bool {
  @received.ranges.size < max_ranges
    or range.from == 0
    or @received.ranges.any(other => other.touches(range))
}

pub fn Recipient.acknowledge(edit self, range: Range, pieces: Layout, now: Moment) {
  @is_away = false
  is_repeat = @received.ranges.any(had => had.from <= range.from and range.to <= had.to)
  if is_repeat { return }

  needed = @first_needed(pieces)
  @received.add(range)
  if @first_needed(pieces) > needed {
    @idle = 0s
    @idle_counted_to = now
  }
}

// Several senders may report the same span, and it counts once.
pub fn Recipient.count_idle(edit self, span: Span) {
  uncounted = span.after(@idle_counted_to) else return
  @idle += uncounted.length()
  @idle_counted_to = uncounted.to
}

// Each pass has a fresh allowance.
pub fn Recipient.deferred_to(self, pass: Int) -> Recipient {
  Recipient { name: @name, received: @received, pass, is_away: true }
}
