// Transfers that scenes on several subjects begin with.
import server/scenarios { start }
import ./helpers { Transfer, open }

// Rome has the first piece. Paris has that and the next four, which fill the disk.
pub fn open_stalled_by_rome() -> Transfer {
  transfer = open(["paris", "rome"])
  _ = transfer.deliver("paris", 0, 1)
  _ = transfer.ack("rome", 0, 4)
  _ = transfer.deliver("paris", 1, 5)
  transfer
}

// Two pieces fill the disk. Tokyo has both, and Rome has neither.
pub fn open_for_rome_and_tokyo() -> Transfer {
  start(["DISK=20"])
  transfer = open(["rome", "tokyo"], size: 100, piece_size: 10, allowance: 1)
  expect transfer.keep_asking(400ms) == [0, 1]
  expect transfer.ack("tokyo", 0, 20).status() == 200
  transfer
}

// The first holds the whole disk for Paris, in pieces of 100. The second needs 500 for a piece.
pub fn open_two_on_a_full_disk() -> (Transfer, Transfer) {
  start(["DISK=1000"])
  first = open(["paris"], size: 2000, piece_size: 100, allowance: 1)
  expect first.keep_asking(2s).size == 10
  (first, open(["rome"], size: 2000, piece_size: 500, allowance: 1))
}

// The disk has room for two of its four pieces.
pub fn open_four_pieces(recipients: List<Text>, pieces_sent: Int = 2) -> Transfer {
  start(["DISK=20"])
  transfer = open(recipients, size: 40, piece_size: 10, allowance: 600)
  transfer.send(0, pieces_sent)
  transfer
}
