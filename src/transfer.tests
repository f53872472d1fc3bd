const plenty = 1000

// Ten pieces of 4 bytes, except that the last has 2.
fn with_pieces_sent(count: PieceNumber, share: Size = plenty) -> Transfer {
  var transfer =
    Transfer("studio", "a.wav", Layout { size: 38, piece_size: 4 }, ["paris", "rome"], 10s)
  transfer.set_share(share, at(0s))
  for piece in 0..count { transfer.append(piece, plenty) }
  transfer
}

fn bytes(from: layout.Offset, to: layout.Offset) -> Range { Range { from, to } }

fn at(elapsed: Duration) -> Moment { Moment.epoch() + elapsed }

test "pieces are appended in order, up to the end of the file" {
  var transfer = with_pieces_sent(9)
  expect transfer.append(each(8, 10), plenty) fails Refusal.wrong_piece
  transfer.append(9, plenty)
  expect transfer.append(10, plenty) fails Refusal.wrong_piece
  expect transfer.held_bytes() == 38
}

test "a piece is held until everyone has acknowledged every byte of it" {
  var transfer = with_pieces_sent(3)
  transfer.acknowledge("paris", bytes(0, 12), at(0s))
  transfer.acknowledge("rome", bytes(2, 11), at(0s))
  transfer.acknowledge("rome", bytes(0, 1), at(0s))
  expect transfer.first_held == 0
  transfer.acknowledge("rome", bytes(1, 2), at(0s))
  expect transfer.first_held == 2
}

test "only a recipient can acknowledge, and only what has been sent" {
  var transfer = with_pieces_sent(3)
  expect transfer.acknowledge("studio", bytes(0, 4), at(0s)) fails Refusal.not_a_recipient
  expect transfer.acknowledge("rome", bytes(0, 13), at(0s)) fails Refusal.not_sent
}

test "a recipient with too many gaps can still fill them" {
  var transfer = Transfer("studio", "a.wav", Layout { size: 999, piece_size: 999 }, ["rome"], 10s)
  transfer.append(0, plenty)
  for i in 1..=100 {
    transfer.acknowledge("rome", bytes(i * 5, i * 5 + 1), at(0s))
  }

  expect transfer.acknowledge("rome", bytes(900, 901), at(0s)) fails Refusal.too_many_ranges
  for byte in 0..999 { transfer.acknowledge("rome", bytes(byte, byte + 1), at(0s)) }
  expect transfer.is_complete()
}

test "a piece needs room both in the share and on the disk" {
  var transfer = with_pieces_sent(2, share: 11)
  expect transfer.next_step(plenty) == :wait_for_recipients
  for name in ["paris", "rome"] { transfer.acknowledge(name, bytes(0, 4), at(0s)) }
  expect transfer.next_step(3) == :wait_for_disk
  expect transfer.next_step(4) == :send
}

// The window is full, with two pieces. Paris has both, Rome has neither, and the sender has asked.
fn stalled_by_rome() -> Transfer {
  var transfer = with_pieces_sent(2, share: 8)
  transfer.acknowledge("paris", bytes(0, 8), at(0s))
  transfer.renew_wait(at(0s), plenty)
  transfer
}

fn Transfer.rome(self) -> Recipient { @recipients[1] }

test "a recipient is deferred only once they're beyond the allowance" {
  var transfer = stalled_by_rome()
  transfer.renew_wait(at(10s), plenty)
  expect transfer.rome().pass == 1 and transfer.first_held == 0
  transfer.renew_wait(at(10s + 1ms), plenty)
  expect transfer.rome().pass == 2 and transfer.first_held == 2
  expect transfer.next_step(plenty) == :send and transfer.restart_piece() == 0
}

test "nothing counts if the sender went away, or the clock was set back" {
  var transfer = stalled_by_rome()
  transfer.renew_wait(at(each(30s + 1ms, 876_000h, -20s)), plenty)
  expect transfer.rome().stalled == 0s and transfer.rome().pass == 1
}

test "nothing counts while the sender has room" {
  var transfer = with_pieces_sent(2, share: 12)
  transfer.acknowledge("paris", bytes(0, 8), at(0s))
  free_bytes = each(0, plenty)
  for second in 0..60 { transfer.renew_wait(at(second * 1s), free_bytes) }
  expect transfer.rome().stalled == 0s and transfer.rome().pass == 1
}

test "recipients who are equally slow stall nobody" {
  var transfer = with_pieces_sent(2, share: 8)
  for second in 0..60 { transfer.renew_wait(at(second * 1s), plenty) }
  expect transfer.recipients.all(person => person.stalled == 0s and person.pass == 1)
}

test "a transfer's only recipient stalls nobody, even if the clock is set back" {
  var transfer = Transfer("studio", "a.wav", Layout { size: 38, piece_size: 4 }, ["rome"], 10s)
  transfer.set_share(8, at(0s))
  for piece in 0..2 { transfer.append(piece, plenty) }
  transfer.renew_wait(at(0s), plenty)
  transfer.acknowledge("rome", bytes(0, 4), at(20s))
  transfer.acknowledge("rome", bytes(4, 8), at(1s))
  transfer.renew_wait(at(21s), plenty)
  expect transfer.recipients[0].stalled == 0s and transfer.recipients[0].pass == 1
}

test "a stall lasts from when another runs out until there's room, however late the sender is" {
  var transfer = with_pieces_sent(2, share: 8)
  transfer.renew_wait(at(0s), plenty)
  transfer.acknowledge("paris", bytes(0, 8), at(3s))
  transfer.acknowledge("rome", bytes(0, 4), at(5s))
  transfer.acknowledge("rome", bytes(4, 6), at(7s))
  transfer.renew_wait(at(29s), plenty)
  expect transfer.rome().stalled == 2s and transfer.recipients[0].stalled == 0s
}

test "short stalls add up, even if each is over before the sender asks again" {
  var transfer = stalled_by_rome()
  for piece in 0..4 {
    expect transfer.rome().stalled == piece * 3s
    now = at((piece + 1) * 3s)
    transfer.acknowledge("rome", bytes(0, piece * 4 + 4), now)
    transfer.renew_wait(now, plenty)
    transfer.append(piece + 2, plenty)
    transfer.renew_wait(now, plenty)
    transfer.acknowledge("paris", bytes(0, piece * 4 + 12), now)
  }

  expect transfer.restart_piece() == 4
}

test "a deferred recipient's late acknowledgment moves the restart" {
  var transfer = stalled_by_rome()
  transfer.renew_wait(at(11s), plenty)
  transfer.acknowledge("rome", bytes(0, 7), at(12s))
  expect transfer.restart_piece() == 1
}

// Rome was deferred at 11 s, and Paris then has a full window to read.
fn with_rome_away() -> Transfer {
  var transfer = stalled_by_rome()
  transfer.renew_wait(at(11s), plenty)
  for piece in 2..4 { transfer.append(piece, plenty) }
  transfer.renew_wait(at(11s), plenty)
  transfer
}

fn with_rome_deferred() -> Transfer {
  var transfer = with_rome_away()
  transfer.mark_ready("rome", at(11s))
  transfer
}

test "idle time counts only from when the one who awaits the next pass returns" {
  var transfer = with_rome_away()
  expect transfer.acknowledge("rome", bytes(0, 17), at(12s)) fails Refusal.not_sent
  transfer.renew_wait(at(30s), plenty)
  if each(true, false) {
    transfer.mark_ready("rome", at(55s))
  } else {
    transfer.acknowledge("rome", bytes(0, 1), at(55s))
  }

  transfer.mark_ready("rome", at(57s))
  transfer.renew_wait(at(58s), plenty)
  expect transfer.pass == 1 and transfer.recipients[0].idle == 3s
}

test "a stall counts only from when the other returns, which a repeated acknowledgment does" {
  var transfer = with_rome_deferred()
  transfer.renew_wait(at(22s), plenty)
  for piece in 0..2 { transfer.append(piece, plenty) }
  for second in [22, 50] { transfer.renew_wait(at(second * 1s), plenty) }
  transfer.acknowledge("paris", bytes(0, 8), at(75s))
  transfer.renew_wait(at(78s), plenty)
  expect transfer.rome().pass == 2 and transfer.rome().stalled == 3s
}

fn Transfer.keep_another_waiting(edit self, span: Span) {
  @count_disk_wait(span, @share)
  @move_window()
}

test "a wait for the disk counts only once someone returns, to this pass or for the next" {
  var transfer = with_pieces_sent(6)
  transfer.acknowledge("paris", bytes(0, 12), at(0s))
  transfer.set_share(8, at(0s))
  transfer.keep_another_waiting(Span { from: at(0s), to: at(11s) })
  transfer.set_share(12, at(0s))
  for piece in 0..3 { transfer.append(piece, plenty) }
  transfer.set_share(8, at(0s))
  transfer.keep_another_waiting(Span { from: at(11s), to: at(22s) })
  expect transfer.recipients.map(person => (person.pass, person.is_away)) == [(2, true), (3, true)]

  transfer.renew_wait(at(22s), 0)
  expect transfer.disk_wait(at(40s), 0) is none
  transfer.mark_ready(each("paris", "rome"), at(40s))
  expect transfer.disk_wait(at(43s), 0) == Span { from: at(40s), to: at(43s) }
}

test "a recipient who has stopped can't put off the next pass for ever" {
  var transfer = with_rome_deferred()

  // That's nothing new, a part of their next piece, or all of a later one.
  transfer.acknowledge("paris", each(bytes(0, 8), bytes(8, 11), bytes(12, 16)), at(20s))
  transfer.renew_wait(at(21s), plenty)
  expect transfer.pass == 1
  transfer.renew_wait(at(22s), plenty)
  expect transfer.pass == 2 and transfer.next_piece == 0
}

test "a recipient who finishes a piece in each allowance isn't deferred for the next pass" {
  var transfer = with_rome_deferred()
  for i in 1..4 {
    transfer.acknowledge("paris", bytes(8, 8 + i * 4), at(11s + i * 9s))
    transfer.append(3 + i, plenty)
    transfer.renew_wait(at(12s + i * 9s), plenty)
  }

  expect transfer.recipients[0].pass == 1
}

test "time in which nobody awaited the next pass isn't idle time" {
  names: List<Text> = ["paris", "rome", "oslo"]
  var transfer = Transfer("studio", "a.wav", Layout { size: 16, piece_size: 4 }, names, 10s)
  transfer.set_share(16, at(0s))
  for piece in 0..4 { transfer.append(piece, plenty) }
  transfer.set_share(4, at(0s))
  transfer.acknowledge("paris", bytes(0, 12), at(0s))
  transfer.acknowledge("oslo", bytes(0, 4), at(11s))
  transfer.keep_another_waiting(Span { from: at(0s), to: at(11s) })
  transfer.mark_ready("rome", at(11s))
  transfer.renew_wait(at(11s), plenty)

  // Rome awaits the next pass until 12 s, and Oslo only from 22 s.
  transfer.acknowledge("rome", bytes(0, 16), at(12s))
  transfer.keep_another_waiting(Span { from: at(11s), to: at(22s) })
  transfer.mark_ready("oslo", at(22s))
  transfer.renew_wait(at(23s), plenty)
  expect transfer.recipients.map(person => person.pass) == [1, 2, 2]
}

test "a wait for the disk counts once, and only against those who keep a transfer over its share" {
  var transfer = with_pieces_sent(4)
  transfer.acknowledge("paris", bytes(0, 8), at(0s))
  transfer.set_share(8, at(0s))
  for _ in 0..2 {
    transfer.keep_another_waiting(Span { from: at(0s), to: at(10s) })
  }

  expect transfer.rome().pass == 1
  transfer.keep_another_waiting(Span { from: at(5s), to: at(11s) })
  expect transfer.recipients.map(person => person.pass) == [1, 2] and transfer.held_bytes() == 8
}

test "an addition ends the sender's wait, and leaves the time that was counted" {
  var transfer = stalled_by_rome()
  transfer.renew_wait(at(4s), plenty)
  transfer.add_recipient("oslo", at(20s))
  for second in [21, 22] { transfer.renew_wait(at(second * 1s), plenty) }
  expect transfer.recipients.map(person => person.stalled) == [0s, 5s, 1s]
}

test "a transfer takes 100 recipients, and no more" {
  var transfer = with_pieces_sent(0)
  for number in 3..=100 { transfer.add_recipient("partner-{number}", at(0s)) }
  expect transfer.add_recipient("oslo", at(0s)) fails Refusal.too_many_recipients
}

test "a drop ends the sender's wait, and leaves the time that was counted" {
  var transfer = stalled_by_rome()
  transfer.add_recipient("oslo", at(0s))
  for second in [0, 4] { transfer.renew_wait(at(second * 1s), plenty) }
  transfer.drop_recipient("oslo")
  for second in [21, 22] { transfer.renew_wait(at(second * 1s), plenty) }
  expect transfer.recipients.map(person => person.stalled) == [0s, 5s]
}

test "the restart follows those who remain" {
  var transfer = with_rome_deferred()
  transfer.acknowledge("rome", bytes(0, 4), at(12s))
  transfer.add_recipient("oslo", at(12s))
  expect transfer.restart_piece() == 0
  transfer.drop_recipient("oslo")
  expect transfer.restart_piece() == 1
  transfer.drop_recipient("rome")
  expect transfer.restart_piece() is none and transfer.pass == 1 and transfer.first_held == 2
}

test "an embargo pauses a stall, and leaves the time that was counted" {
  var transfer = stalled_by_rome()
  transfer.renew_wait(at(4s), plenty)
  transfer.set_embargo(true, at(5s))
  if each(false, true) {
    for second in 6..25 { transfer.renew_wait(at(second * 1s), plenty) }
  }

  transfer.set_embargo(false, at(25s))
  for second in [26, 27] { transfer.renew_wait(at(second * 1s), plenty) }
  expect transfer.recipients.map(person => person.stalled) == [0s, 5s]
}

test "an embargo pauses idle time, whoever returns or acknowledges meanwhile" {
  var transfer = with_rome_deferred()
  transfer.renew_wait(at(15s), plenty)
  transfer.set_embargo(true, at(15s))
  transfer.renew_wait(at(16s), plenty)
  transfer.mark_ready("rome", at(17s))
  transfer.acknowledge("paris", bytes(8, 9), at(18s))
  transfer.renew_wait(at(40s), plenty)
  transfer.set_embargo(false, at(60s))
  for second in [61, 62] { transfer.renew_wait(at(second * 1s), plenty) }
  expect transfer.pass == 1 and transfer.recipients[0].idle == 5s
}

test "a wait for the disk counts only from when an embargo is lifted" {
  var transfer = with_pieces_sent(4)
  transfer.set_share(8, at(0s))
  transfer.keep_another_waiting(Span { from: at(0s), to: at(3s) })
  transfer.set_embargo(true, at(20s))
  transfer.keep_another_waiting(Span { from: at(3s), to: at(33s) })
  transfer.set_embargo(false, at(55s))
  transfer.keep_another_waiting(Span { from: at(33s), to: at(60s) })
  expect transfer.rome().idle == 8s and transfer.rome().pass == 1
}

// Rome is in the way under a share of 8, but not of 12.
test "a stall counts under each share that it was one under, once the sender asks again in time" {
  var transfer = stalled_by_rome()
  for (second, share) in [(2, 12), (3, 8), (6, 12), (7, 8)] {
    transfer.set_share(share, at(second * 1s))
  }

  (asks_at, stalled) = each((8s, 6s), (31s, 0s), (-1s, 0s))
  transfer.renew_wait(at(asks_at), plenty)
  expect transfer.rome().stalled == stalled
}

test "idle time outlasts a change of share, unless they go on to finish a piece" {
  var transfer = with_rome_deferred()
  transfer.set_share(12, at(14s))
  transfer.set_share(4, at(15s))
  (finishes, idle) = each((false, 6s), (true, 2s))
  if finishes { transfer.acknowledge("paris", bytes(8, 12), at(16s)) }
  transfer.renew_wait(at(18s), plenty)
  expect transfer.recipients[0].idle == idle
}
