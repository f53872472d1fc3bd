// The stored data. store_rules.stet has the rules that every change to it has to pass.
part division, state_specs, store_rules

import server/attachments
import server/saved_state { Tx }
import server/store
import ./transfer { Transfer, has_same_standing }
import ./turns { Turn }

// Its key is its transfer's id and its number. The hash outlives the file, so that the piece can be
// checked if it's ever sent again.
pub data Piece { sha256: Text, file: attachments.File? }

pub type State {
  pub transfers: store.Table<Text, Transfer, store.InMemory, TransferIndexes> = store.Table(),
  pub pieces: store.Table<(Text, Int), Piece, store.InMemory, PieceIndexes> = store.Table(),
  pub disk_size: Size = 0,  // The bytes that pieces may take, as set at the last start.

  // How often each person has lost their part in each transfer since the last start, by its id and
  // their name. A download goes by this, since they may be added again, or the transfer canceled,
  // before it next looks.
  pub drops: store.Table<(Text, Text), Int, store.Unsaved> = store.Table(),

  // Its one row is the queue of senders. It's a table just so that it needn't be saved.
  turns: store.Table<Int, List<Turn>, store.Unsaved> = store.Table(),
}

pub State is store.Tables

pub const database = saved_state.Database<State>.new()

pub data TransferIndexes {
  status: store.Index<Text>,
  party: store.Index<Text>,
  chore: store.Index<Text>,
}

TransferIndexes is store.Indexes<Text, Transfer> {
  fn add_keys(edit self, _id: Text, transfer: Transfer) {
    claim every key: Text {
      @status.has(key)
        == ((old @status).has(key) or (key == "active" and not transfer.is_complete()))
    }

    if not transfer.is_complete() { @status.add("active") }
    if transfer.has_leftovers { @chore.add("discard") }
    @party.add(transfer.sender)
    for person in transfer.recipients { @party.add(person.name) }
  }
}

pub data PieceIndexes { bytes: store.Index<Text> }

PieceIndexes is store.Indexes<(Text, Int), Piece> {
  fn add_keys(edit self, _key: (Text, Int), piece: Piece) {
    if piece.file is some(file) { @bytes.add_amount("held", file.blob.size) }
  }
}

pub fn State.active_ids(self) -> List<Text> {
  claim every id: Text {
    result.has(id) == (@transfers.row(id)?.is_complete() == false)
  }

  claim result.all_distinct(id => id)
  claim result.size == @active_count() by { index_counts_the_active(self, result) }

  @transfers.all_with_key(it => it.status, "active").keys()
}

pub fn State.id_with_leftovers(self) -> Text? {
  @transfers.all_with_key(it => it.chore, "discard").limit(1).keys().first()
}

pub fn State.times_dropped(self, name: Str, id: Str) -> Int { @drops.get((id, name)) else 0 }

// The senders' turns at the disk, in order. Some may have lapsed.
pub fn State.queue(self) -> List<Turn> { @turns.get(0) else [] }

pub fn State.set_queue(edit self, take turns: List<Turn>) { @turns.put(0, turns) }

fn State.held_bytes(self) -> Size { @pieces.sum_by(it => it.bytes, "held") }

// How much of the whole disk is unused, whoever it's kept for. It's negative after a restart with a
// smaller disk than what's held.
pub fn State.free_bytes(self) -> Int { @disk_size - @held_bytes() }
