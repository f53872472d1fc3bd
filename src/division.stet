// What the claims mean by dividing the disk, and why the shares then fit in it. shares.stet does
// the dividing.
part of state

pub spec fn State.active_count(self) -> Int { @transfers.sum(one_if_active) }

fn one_if_active(transfer: Transfer) -> Int {
  if transfer.is_complete() { 0 } else { 1 }
}

fn share_if_active(transfer: Transfer) -> Int {
  if transfer.is_complete() { 0 } else { transfer.share }
}

// Each active transfer has the same share, which is as large as it can be.
pub spec fn State.is_disk_divided(self) -> Bool {
  @active_count() <= 100 and every id: Text {
    if @transfers.row(id) is some(transfer) and not transfer.is_complete() {
      transfer.share == @equal_share()
    }
  }
}

pub spec fn State.equal_share(self) -> Int { @disk_size / max(@active_count(), 1) }

pub proof fn shares_fit_the_disk(state: State) {
  require state.is_disk_divided()
  claim state.transfers.sum(share_if_active) <= state.disk_size

  spec rows = state.transfers.contents().entry_list()
  prove every row in rows {
    identical(state.transfers.contents().get(row.key), some(row.value))
  }

  prove every row in rows { identical(state.transfers.row(row.key), some(row.value)) }
  spec share = state.equal_share()
  sum_scaled(rows, share, row => one_if_active(row.value), row => share_if_active(row.value))
  prove state.active_count() == rows.sum(row => one_if_active(row.value))
  prove state.transfers.sum(share_if_active) == rows.sum(row => share_if_active(row.value))
}

proof fn index_counts_the_active(state: State, ids: [Text]) {
  require ids.all_distinct(id => id),
    every id: Text {
      ids.has(id) == (state.transfers.row(id)?.is_complete() == false)
    }

  claim ids.size == state.active_count()

  spec rows = state.transfers.contents().entry_list()
  spec active = rows.filter(row => not row.value.is_complete())
  prove state.active_count() == rows.sum(row => one_if_active(row.value))
  prove every id in ids { state.transfers.contents().get(id)?.is_complete() == false }

  // Neither list has a repeat, and each has all of the other's ids.
  pigeonhole(active, row => row.key, ids)
  pigeonhole(ids, id => id, active.map(row => row.key))
}
