// What the routes reply with.
import json { Json }
import ./ranges { Range }
import ./recipient { Recipient }
import ./transfer { Transfer }

pub data TransferView is Json {
  id: Text,
  name: Text,
  sender: Text,
  size: Int,
  piece_size: Int,
  pieces: Int,
  complete: Bool,
  held_from: Int,
  held_to: Int,
  recipients: List<RecipientView>,
}

pub data RecipientView { name: Text, next_piece: Int, acknowledged: List<Range> }

pub fn of_transfer(id: Str, transfer: Transfer) -> TransferView {
  TransferView {
    id,
    name: transfer.file_name,
    sender: transfer.sender,
    size: transfer.layout.size,
    piece_size: transfer.layout.piece_size,
    pieces: transfer.layout.piece_count(),
    complete: transfer.is_complete(),
    held_from: transfer.layout.start_of(transfer.first_held),
    held_to: transfer.layout.start_of(transfer.next_piece),
    recipients: transfer.recipients.map(person => of_recipient(transfer, person)),
  }
}

fn of_recipient(transfer: Transfer, person: Recipient) -> RecipientView {
  RecipientView {
    name: person.name,
    next_piece: person.first_needed(transfer.layout),
    acknowledged: person.received.ranges.sorted_by(range => range.from),
  }
}
