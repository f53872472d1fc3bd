// Sets of a file's bytes, such as those that a recipient has acknowledged.
import json { Json }
import server/store
import ./layout { Offset }

// `from` is included, and `to` isn't.
pub data Range is Json { from: Offset, to: Offset } where from < to

pub spec fn Range.has(self, byte: Int) -> Bool { @from <= byte < @to }

pub fn Range.touches(self, other: Range) -> Bool { @from <= other.to and other.from <= @to }

// The ranges are in no order. Those that overlap or meet are joined.
pub type RangeSet { pub readonly ranges: List<Range> = [] }
  // allow(slow-guard): a recipient may only have about 100 separate ranges.
  claim every a in @ranges {
    every b in @ranges { a == b or not a.touches(b) }
  }

pub RangeSet is store.Row

pub spec fn RangeSet.has(self, byte: Int) -> Bool { covers(@ranges, byte) }

spec fn covers(ranges: [Range], byte: Int) -> Bool {
  any range in ranges { range.has(byte) }
}

pub fn RangeSet.new() -> RangeSet { RangeSet {} }

pub fn RangeSet.add(edit self, added: Range) {
  claim every byte: Int { @has(byte) == ((old self).has(byte) or added.has(byte)) }
  claim every range in @ranges {
    range.to == added.to or any earlier in old @ranges { range.to == earlier.to }
  }

  var joined = added, apart = List<Range>()
  for done, range in @ranges {
    // Joining neither loses a byte nor adds one.
    invariant every byte: Int {
      (joined.has(byte) or covers(apart, byte))
        == (added.has(byte) or covers(@ranges[..done], byte))
    }

    invariant every other in apart { @ranges.has(other) and not other.touches(joined) }

    if range.touches(joined) {
      joined = Range { from: min(joined.from, range.from), to: max(joined.to, range.to) }
    } else {
      apart.push(range)
    }
  }

  @ranges = apart + [joined]
}

pub fn RangeSet.first_missing(self) -> Offset {
  claim every byte in 0..result { @has(byte) }
  claim not @has(result)

  @ranges.first_where(range => range.from == 0)?.to else 0
}
