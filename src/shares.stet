// Divides the disk equally among the transfers that aren't complete.
import ./refusal { Refusal }
import ./state { State }
import ./transfer { has_same_progress }

const max_active = 100

fn share_of(disk_size: Size, active_count: Size) -> Size {
  require active_count > 0
  claim result * active_count <= disk_size < (result + 1) * active_count

  disk_size / active_count
}

// Call this whenever a transfer begins or ends. It fails if some transfer would have no room for
// even one piece, since that could never finish. A transfer may be left holding more than its new
// share, and then takes no more until it has drained.
pub fn divide_disk(edit state: State, now: Moment) {
  claim identical(state.pieces, (old state).pieces) and state.disk_size == (old state).disk_size
  claim every id: Text {
    has_same_progress((old state).transfers.row(id), state.transfers.row(id))
  }

  claim state.active_count() == (old state).active_count()
  claim if succeeds { state.is_disk_divided() }
  claim if can_be_divided(old state) { succeeds }

  active = state.active_ids()
  if active.size > max_active { fail Refusal.too_many_transfers.error() }
  for done, id in active {
    invariant state.active_count() == active.size
    invariant every other: Text {
      has_same_progress((old state).transfers.row(other), state.transfers.row(other))
    }

    invariant every at in 0..done {
      state.transfers.row(active[at])?.share == state.disk_size / active.size
    }

    share = share_of(state.disk_size, active.size)
    _ = state.transfers.update(id, transfer => transfer.set_share(share, now)) catch e {
      fail e.error()
    }
  }
}

spec fn can_be_divided(state: State) -> Bool {
  state.active_count() <= 100 and every id: Text {
    if state.transfers.row(id) is some(transfer) and not transfer.is_complete() {
      transfer.layout.piece_size <= state.equal_share()
    }
  }
}
