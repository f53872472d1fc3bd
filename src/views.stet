// What the routes reply with.
import json { Json }
import time
import ./ranges { Range }
import ./recipient { Recipient }
import ./transfer { Step, Transfer }

pub data TransferList is Json { transfers: List<TransferView>, next: Text? }

pub data TransferView is Json {
  id: Text,
  name: Text,
  sender: Text,
  size: Int,
  sha256: Text?,
  piece_size: Int,
  pieces: Int,
  complete: Bool,
  embargoed: Bool,
  pass: Int,
  allowance_seconds: time.Seconds,
  share: Int,
  held_from: Int,
  held_to: Int,
  recipients: List<RecipientView>,
}

pub type Status = receiving | deferred | done

pub data RecipientView {
  name: Text,
  status: Status,
  away: Bool,
  pass: Int,
  stalled_seconds: time.Seconds,
  next_piece: Int,
  acknowledged: List<Range>,
}

pub fn of_transfer(id: Str, transfer: Transfer) -> TransferView {
  TransferView {
    id,
    name: transfer.file_name,
    sender: transfer.sender,
    size: transfer.layout.size,
    sha256: transfer.sha256,
    piece_size: transfer.layout.piece_size,
    pieces: transfer.layout.piece_count(),
    complete: transfer.is_complete(),
    embargoed: transfer.is_embargoed,
    pass: transfer.pass,
    allowance_seconds: transfer.allowance,
    share: transfer.share,
    held_from: transfer.layout.start_of(transfer.first_held),
    held_to: transfer.layout.start_of(transfer.next_piece),
    recipients: transfer.recipients.map(person => of_recipient(transfer, person)),
  }
}

fn of_recipient(transfer: Transfer, person: Recipient) -> RecipientView {
  next_piece = person.first_needed(transfer.layout)
  is_done = next_piece == transfer.layout.piece_count()
  RecipientView {
    name: person.name,
    status: if is_done {
      :done
    } else if transfer.is_deferred(person) {
      :deferred
    } else {
      :receiving
    },
    away: person.is_away,
    pass: person.pass,
    stalled_seconds: person.stalled,
    next_piece,
    acknowledged: person.received.ranges.sorted_by(range => range.from),
  }
}

// `piece`, `offset` and `size` describe the next piece, whether or not it can be sent yet. Once
// someone is deferred, `restart_offset` says where the pass after this one will begin.
pub data Instruction is Json {
  step: Step,
  pass: Int,
  piece: Int,
  offset: Int,
  size: Int,
  restart_offset: Int?,
}

pub fn instruction(transfer: Transfer, room: Int) -> Instruction {
  claim result.step == transfer.next_step(room) and result.piece == transfer.next_piece
  claim if result.step is :send {
    result.offset == result.piece * transfer.layout.piece_size
      and result.offset + result.size
        == min(result.offset + transfer.layout.piece_size, transfer.layout.size)
  }

  // The sender is told to go back for every byte that a deferred recipient lacks.
  claim every person in transfer.recipients {
    every byte in 0..transfer.layout.size {
      if person.pass > transfer.pass and not person.received.has(byte) {
        result.restart_offset is some(restart) and restart <= byte
      }
    }
  }

  Instruction {
    step: transfer.next_step(room),
    pass: transfer.pass,
    piece: transfer.next_piece,
    offset: transfer.layout.start_of(transfer.next_piece),
    size: transfer.layout.size_of(transfer.next_piece),
    restart_offset: transfer.restart_piece().map(piece => transfer.layout.start_of(piece)),
  }
}
