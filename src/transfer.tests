const plenty = 1000

// Ten pieces of 4 bytes, except that the last has 2.
fn with_pieces_sent(count: PieceNumber, share: Size = plenty) -> Transfer {
  var transfer = Transfer("studio", "a.wav", Layout { size: 38, piece_size: 4 }, ["paris", "rome"])
  transfer.set_share(share)
  for piece in 0..count { transfer.append(piece, plenty) }
  transfer
}

fn bytes(from: layout.Offset, to: layout.Offset) -> Range { Range { from, to } }

test "pieces are appended in order, up to the end of the file" {
  var transfer = with_pieces_sent(9)
  expect transfer.append(each(8, 10), plenty) fails Refusal.wrong_piece
  transfer.append(9, plenty)
  expect transfer.append(10, plenty) fails Refusal.wrong_piece
  expect transfer.held_bytes() == 38
}

test "a piece is held until everyone has acknowledged every byte of it" {
  var transfer = with_pieces_sent(3)
  transfer.acknowledge("paris", bytes(0, 12))
  transfer.acknowledge("rome", bytes(2, 11))
  transfer.acknowledge("rome", bytes(0, 1))
  expect transfer.first_held == 0
  transfer.acknowledge("rome", bytes(1, 2))
  expect transfer.first_held == 2
}

test "only a recipient can acknowledge, and only what has been sent" {
  var transfer = with_pieces_sent(3)
  expect transfer.acknowledge("studio", bytes(0, 4)) fails Refusal.not_a_recipient
  expect transfer.acknowledge("rome", bytes(0, 13)) fails Refusal.not_sent
}

test "a recipient with too many gaps can still fill them" {
  var transfer = Transfer("studio", "a.wav", Layout { size: 999, piece_size: 999 }, ["rome"])
  transfer.append(0, plenty)
  for i in 1..=100 { transfer.acknowledge("rome", bytes(i * 5, i * 5 + 1)) }
  expect transfer.acknowledge("rome", bytes(900, 901)) fails Refusal.too_many_ranges
  for byte in 0..999 { transfer.acknowledge("rome", bytes(byte, byte + 1)) }
  expect transfer.is_complete()
}

test "a piece needs room both in the share and on the disk" {
  var transfer = with_pieces_sent(2, share: 11)
  expect transfer.next_step(plenty) == :wait_for_recipients
  for name in ["paris", "rome"] { transfer.acknowledge(name, bytes(0, 4)) }
  expect transfer.next_step(3) == :wait_for_disk
  expect transfer.next_step(4) == :send
}
