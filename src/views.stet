// What the routes reply with.
import json { Json }
import ./transfer { Transfer }

pub data TransferView is Json {
  id: Text,
  name: Text,
  sender: Text,
  size: Int,
  piece_size: Int,
  pieces: Int,
}

pub fn of_transfer(id: Str, transfer: Transfer) -> TransferView {
  TransferView {
    id,
    name: transfer.file_name,
    sender: transfer.sender,
    size: transfer.layout.size,
    piece_size: transfer.layout.piece_size,
    pieces: transfer.layout.piece_count(),
  }
}
