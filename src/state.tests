// These tests break each rule on purpose. The routes never do, so nothing else would notice if a
// rule were weakened.
import ./layout { Layout }
import ./ranges { Range }

pub fn empty_state(disk_size: Size) -> State { State { disk_size } }

fn piece_with(contents: Str) -> Piece {
  file = attachments.fake_file(contents)
  Piece { sha256: file.sha256, file }
}

// Paris has both pieces, and Rome lacks the last byte of the second.
fn two_pieces_held(
  sender: Str = "studio",
  size: layout.Offset = 38,
  names: List<Text> = ["paris", "rome"],
  sha256: Text? = none,
) -> Transfer {
  var transfer = Transfer(sender, "a.wav", Layout { size, piece_size: 4 }, names, 1m, sha256)
  transfer.set_share(10, Moment.epoch())
  for number in 0..2 { transfer.append(number, 4) }
  transfer.acknowledge("paris", Range { from: 0, to: 8 }, Moment.epoch())
  transfer.acknowledge("rome", Range { from: 0, to: 7 }, Moment.epoch())
  transfer
}

fn broken_rule<E>(
  user: Str = "studio",
  stored: Transfer? = none,
  make_edit: fn(edit State) fails E,
) -> Text? {
  var before = empty_state(disk_size: 10)
  before.transfers.insert("t", stored else two_pieces_held())
  for number in 0..2 { before.pieces.insert(("t", number), piece_with("take")) }

  var after = copy before, tx = saved_state.fake_tx(user, Moment.epoch())
  make_edit(edit after)
  saved_state.run_rules(before, after, edit tx)
  tx.broken_rule.map(name => "{name}")
}

fn is_allowed<E>(user: Str = "studio", make_edit: fn(edit State) fails E) -> Bool {
  broken_rule(user, make_edit) is none
}

fn set_file(edit state: State, number: Int, file: attachments.File?) {
  _ = state.pieces.update(("t", number), piece => piece.file = file)
}

test "a piece is kept until everyone in the pass has it" {
  expect is_allowed(state => set_file(edit state, 0, none))
  expect not is_allowed(state => set_file(edit state, 1, none))
  expect not is_allowed(state => state.pieces.remove(("t", 1)))
}

test "only the sender can cancel a transfer and its pieces" {
  user = each("studio", "paris", "")
  may_cancel = is_allowed(user, state => {
    state.transfers.remove("t")
    _ = state.pieces.remove_range(:under("t"))
  })

  expect may_cancel == (user == "studio")
}

test "nobody opens a transfer or acknowledges for another" {
  user = each("studio", "paris", "rome", "")
  opened = Transfer("studio", "b.wav", Layout { size: 4, piece_size: 4 }, ["rome"], 1m)
  expect is_allowed(user, state => state.transfers.insert("u", opened)) == (user == "studio")
  expect not is_allowed(user, state => state.transfers.insert("u", two_pieces_held()))

  var acknowledged = two_pieces_held()
  acknowledged.acknowledge("rome", Range { from: 7, to: 8 }, Moment.epoch())
  expect is_allowed(user, state => state.transfers.put("t", acknowledged)) == (user == "rome")
}

test "nobody returns for another" {
  user = each("studio", "paris", "rome", "")
  var stored = two_pieces_held()
  stored.set_share(4, Moment.epoch())
  for turn in 0..4 { stored.renew_wait(Moment.epoch() + turn * 30s, 4) }

  var returned = copy stored
  returned.mark_ready("rome", Moment.epoch())
  broken = broken_rule(user, stored, state => state.transfers.put("t", returned))
  expect (broken is none) == (user == "rome")
}

const roster_rule = "recipients come and go only as allowed"

test "only the sender adds a recipient" {
  user = each("studio", "paris", "oslo", "")
  var added = two_pieces_held()
  added.add_recipient("oslo", Moment.epoch())
  broken = broken_rule(user, state => state.transfers.put("t", added))
  expect if user == "studio" { broken is none } else { broken == roster_rule }
}

test "a newcomer is away and dated, and nobody else changes as they come" {
  var backdated = two_pieces_held(), acknowledged = two_pieces_held()
  backdated.add_recipient("oslo", Moment.epoch() - 1s)
  acknowledged.add_recipient("oslo", Moment.epoch())
  acknowledged.acknowledge(each("oslo", "rome"), Range { from: 7, to: 8 }, Moment.epoch())
  for changed in [backdated, acknowledged] {
    expect broken_rule(state => state.transfers.put("t", changed)) == roster_rule
  }
}

test "only the sender or that recipient drops one, and nobody else changes as they go" {
  user = each("studio", "paris", "rome", "")
  var dropped = two_pieces_held()
  dropped.drop_recipient("paris")
  broken = broken_rule(user, state => state.transfers.put("t", dropped))
  expect if user is "studio" | "paris" { broken is none } else { broken == roster_rule }

  dropped.acknowledge("rome", Range { from: 7, to: 8 }, Moment.epoch())
  expect broken_rule(user, state => state.transfers.put("t", dropped)) == roster_rule
}

test "only the sender places or lifts an embargo" {
  user = each("studio", "paris", "oslo", "")
  var stored = two_pieces_held()
  if each(false, true) { stored.set_embargo(true, Moment.epoch()) }
  var changed = copy stored
  changed.set_embargo(not stored.is_embargoed, Moment.epoch())
  broken = broken_rule(user, stored, state => state.transfers.put("t", changed))
  expect if user == "studio" {
    broken is none
  } else {
    broken == "only the sender places or lifts an embargo"
  }
}

test "a piece always has the bytes that it first had" {
  expect is_allowed(state => state.pieces.put(("t", 0), piece_with("take")))
  expect not is_allowed(state => state.pieces.put(("t", 0), piece_with("fake")))
  expect not is_allowed(state => set_file(edit state, 0, attachments.fake_file("fake")))
}

test "a piece's hash is kept for as long as its transfer" {
  expect not is_allowed(state => state.pieces.remove(("t", 0)))
}

test "a transfer keeps its terms, and only goes forward" {
  expect is_allowed(state => state.transfers.put("t", two_pieces_held()))
  changed = each(
    two_pieces_held(sender: "rival"),
    two_pieces_held(size: 39),
    two_pieces_held(sha256: "0".repeat(64)),
    Transfer("studio", "a.wav", Layout { size: 38, piece_size: 4 }, ["paris", "rome"], 1m),
  )

  expect broken_rule(state => state.transfers.put("t", changed))
    == "a transfer keeps its terms, and only goes forward"
}

test "the pieces never outgrow the disk" {
  expect is_allowed(state => state.pieces.insert(("t", 2), piece_with("ab")))
  expect not is_allowed(state => state.pieces.insert(("t", 2), piece_with("abc")))
}

test "a change discards pieces of only one transfer" {
  var before = empty_state(disk_size: 16)
  for id in ["t", "u"] {
    before.transfers.insert(id, two_pieces_held())
    before.pieces.insert((id, 1), piece_with("take"))
  }

  canceled: List<Text> = each(["t"], ["t", "u"])
  var after = copy before, tx = saved_state.fake_tx("studio", Moment.epoch())
  for id in canceled {
    after.transfers.remove(id)
    after.pieces.remove((id, 1))
  }

  saved_state.run_rules(before, after, edit tx)
  expect (tx.broken_rule is none) == (canceled.size == 1)
}
