// One recipient's progress through a transfer.
import ./layout { Layout, PieceNumber }
import ./ranges { Range, RangeSet }

const max_ranges = 100

pub data Recipient { name: Text, received: RangeSet = RangeSet() }

// The first piece that they haven't acknowledged in full.
pub fn Recipient.first_needed(self, pieces: Layout) -> PieceNumber {
  pieces.pieces_before(@received.first_missing())
}

// Even at the limit, they can fill in a gap, so the limit never stops them from finishing.
pub fn Recipient.has_room_for(self, range: Range) -> Bool {
  @received.ranges.size < max_ranges
    or range.from == 0
    or @received.ranges.any(other => other.touches(range))
}
