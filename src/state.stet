// The stored data, and the rules that every change to it has to pass.
import server/attachments
import server/saved_state { Tx }
import server/store
import ./transfer { Transfer }

// The hash outlives the file, so that the piece can be checked if it's ever sent again.
pub data Piece { sha256: Text, file: attachments.File? }

pub type State {
  pub transfers: store.Table<Text, Transfer> = store.Table(),
  pub pieces: store.Table<(Text, Int), Piece> = store.Table(),  // by transfer and number
}

pub State is store.Tables

pub const database = saved_state.Database<State>.new()

pub State is saved_state.Stored {
  keeps_files = true

  fn rules(before: State, after: State, edit tx: Tx) {
    State { transfers, pieces } = after

    none_lost = pieces.all_changes(before.pieces, ((id, number), was, now) => {
      if was?.file is none or now?.file is not none { return true }
      transfers.get(id) is some(transfer) and is_acknowledged(transfer, number)
    })

    tx.guard_rule("a piece is kept until everyone in the pass has it", none_lost)

    is_original = pieces.all_changes(before.pieces, (_, was, now) => {
      piece = now else return true
      if was is some(first) and first.sha256 != piece.sha256 { return false }
      piece.file is none or piece.file?.sha256 == piece.sha256
    })

    tx.guard_rule("a piece always has the bytes that it first had", is_original)
  }
}

// This goes by the ranges themselves, and shares no code with the window that it checks.
fn is_acknowledged(transfer: Transfer, number: Int) -> Bool {
  from = number * transfer.layout.piece_size
  to = min(from + transfer.layout.piece_size, transfer.layout.size)
  transfer.recipients.all(person => {
    person.received.ranges.any(range => range.from <= from and to <= range.to)
  })
}
