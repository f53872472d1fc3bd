// One recipient's progress through a transfer.
import ./layout { Layout, PieceNumber }
import ./ranges { Range, RangeSet }

const max_ranges = 100

pub data Recipient {
  name: Text,
  received: RangeSet = RangeSet(),
  pass: Int = 1,                  // The pass that they're in, are deferred to, or finished in.
  stalled: Duration = 0s,         // How long they've kept others in that pass waiting, in all.
  held_up_until: Moment? = none,  // Their last acknowledgment that the sender's wait depended on.
}

// The first piece that they haven't acknowledged in full.
pub fn Recipient.first_needed(self, pieces: Layout) -> PieceNumber {
  pieces.pieces_before(@received.first_missing())
}

// Even at the limit, they can fill in a gap, so the limit never stops them from finishing.
pub fn Recipient.has_room_for(self, range: Range) -> Bool {
  @received.ranges.size < max_ranges
    or range.from == 0
    or @received.ranges.any(other => other.touches(range))
}
