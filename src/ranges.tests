type Small = Int where 0 <= it <= 20

test "a set has just the bytes that were added, in as few ranges as possible" (
  added: List<(Small, Small)>,
) {
  var set = RangeSet(), is_in = List.filled(42, false)
  for (from, extra) in added {
    set.add(Range { from, to: from + extra + 1 })
    for byte in from..=from + extra { is_in[byte] = true }
  }

  for byte, expected in is_in {
    expect set.ranges.any(range => range.from <= byte < range.to) == expected
  }

  var runs = 0
  for byte in 0..41 {
    if is_in[byte] and not is_in[byte + 1] { runs += 1 }
  }

  expect set.ranges.size == runs
  expect is_in.find(false) == set.first_missing()
}
