// What the routes reply with.
import json { Json }
import ./ranges { Range }
import ./recipient { Recipient }
import ./transfer { Step, Transfer }

pub data TransferView is Json {
  id: Text,
  name: Text,
  sender: Text,
  size: Int,
  piece_size: Int,
  pieces: Int,
  complete: Bool,
  share: Int,
  held_from: Int,
  held_to: Int,
  recipients: List<RecipientView>,
}

pub data RecipientView { name: Text, next_piece: Int, acknowledged: List<Range> }

pub fn of_transfer(id: Str, transfer: Transfer) -> TransferView {
  TransferView {
    id,
    name: transfer.file_name,
    sender: transfer.sender,
    size: transfer.layout.size,
    piece_size: transfer.layout.piece_size,
    pieces: transfer.layout.piece_count(),
    complete: transfer.is_complete(),
    share: transfer.share,
    held_from: transfer.layout.start_of(transfer.first_held),
    held_to: transfer.layout.start_of(transfer.next_piece),
    recipients: transfer.recipients.map(person => of_recipient(transfer, person)),
  }
}

fn of_recipient(transfer: Transfer, person: Recipient) -> RecipientView {
  RecipientView {
    name: person.name,
    next_piece: person.first_needed(transfer.layout),
    acknowledged: person.received.ranges.sorted_by(range => range.from),
  }
}

// The last three fields describe the next piece, whether or not it can be sent yet.
pub data Instruction is Json { step: Step, piece: Int, offset: Int, size: Int }

pub fn instruction(transfer: Transfer, free_bytes: Int) -> Instruction {
  Instruction {
    step: transfer.next_step(free_bytes),
    piece: transfer.next_piece,
    offset: transfer.layout.start_of(transfer.next_piece),
    size: transfer.layout.size_of(transfer.next_piece),
  }
}
