// How much of the disk's free room a sender may use. It gets only what isn't kept for those ahead
// of it in the queue, so it never passes anyone over twice.
part of turns

// Returns how much of the disk this transfer's next piece may take.
pub fn room_for(state: State, id: Str, now: Moment) -> Int {
  claim result <= state.free_bytes()
  claim if live_turns(state, now).all(turn => turn.id == id) { result == state.free_bytes() }

  // Taking all of it would still leave room for anyone who's ahead and could send now.
  claim every at, turn in live_turns(state, now) {
    if live_turns(state, now)[..at + 1].all(earlier => earlier.id != id) {
      is_room_left(state, turn.id, taken: result)
    }
  }

  free_bytes = state.free_bytes()
  turns = live_turns(state, now)
  var room = free_bytes
  for done, turn in turns {
    invariant room <= free_bytes and (done > 0 or room == free_bytes)
    invariant every at in 0..done {
      turns[at].id != id and is_room_left(state, turns[at].id, room)
    }

    if turn.id == id { break }
    room -= kept_for(state, turn, free_bytes)
  }

  room
}

spec fn is_room_left(state: State, id: Str, taken: Int) -> Bool {
  transfer = state.transfers.row(id) else return true
  size = transfer.layout.size_of(transfer.next_piece)
  not transfer.has_room_in_share()
    or state.free_bytes() < size
    or size <= state.free_bytes() - taken
}

fn kept_for(state: State, turn: Turn, free_bytes: Int) -> Size {
  state.transfers.read(turn.id, transfer => {
    // Smaller pieces could keep a large one from ever fitting, so it also has a claim on what those
    // have taken. They may never give that back, so its wait has to be one that can free the disk.
    var room = free_bytes
    if transfer.next_step(room) is :wait_for_disk and transfer.is_piece_awaited() {
      room += turn.passed_by.sum(other => state.transfers.read(other, it => it.held_bytes()) else 0)
    }

    if transfer.next_step(room) is :send { transfer.layout.size_of(transfer.next_piece) } else { 0 }
  }) else 0
}
