// The changes that the routes make. Each keeps the stored pieces in step with a transfer's window.
part relay_specs

import error
import server/attachments
import ./access
import ./layout { PieceNumber }
import ./ranges { Range }
import ./refusal { Refusal }
import ./shares
import ./state {
  Piece, State, all_follow, blames_nobody, discards_only_acknowledged, going_forward_loses_nothing,
}
import ./transfer { Transfer, has_same_progress, has_same_standing }
import ./turns
import ./wait { Span }

// Runs at each start. It fails if the disk has been made so small that a transfer couldn't finish.
pub fn resume(edit state: State, disk_size: Size, now: Moment) {
  claim if succeeds {
    every id: Text {
      if state.transfers.row(id) is some(transfer) {
        transfer.is_complete() or transfer.wait is none
      }
    }
  }

  claim if succeeds and (old state).is_valid() { state.is_valid() }

  state.disk_size = disk_size
  shares.divide_disk(edit state, now)

  // Nobody could read while the relay was down, so that time mustn't count against them.
  active = state.active_ids()
  for done, id in active {
    invariant state.is_disk_divided()
    invariant if (old state).is_valid() { state.is_valid() }
    invariant every other: Text {
      if state.transfers.row(other) is some(stored) and not active[done..].has(other) {
        stored.is_complete() or stored.wait is none
      }
    }

    _ = state.transfers.update(id, transfer => transfer.forget_wait())
  }
}

pub fn open(edit state: State, id: Str, transfer: Transfer, now: Moment) {
  state.transfers.insert(id, transfer)
  shares.divide_disk(edit state, now)
}

pub fn remove(edit state: State, sender: Str, id: Str, now: Moment) {
  _ = access.as_sender(state, sender, id)
  state.transfers.remove(id)
  remove_pieces(edit state, id)
  shares.divide_disk(edit state, now)
}

fn remove_pieces(edit state: State, id: Str) {
  claim identical(state.transfers, (old state).transfers)
    and state.disk_size == (old state).disk_size
  claim state.file_bytes() <= (old state).file_bytes()
  claim every key: (Text, Int) {
    identical(state.pieces.row(key), if key.0 == id { none } else { (old state).pieces.row(key) })
  }

  keys = state.pieces.keys_in(:under(id))
  for done, key in keys {
    invariant every at in 0..done { state.pieces.row(keys[at]) is none }
    invariant every other: (Text, Int) {
      identical(state.pieces.row(other), (old state).pieces.row(other))
        or (other.0 == id and state.pieces.row(other) is none)
    }

    state.pieces.remove(key)
  }
}

pub fn add_recipient(
  edit state: State,
  sender: Str,
  id: Str,
  name: Str,
  has_token: Bool,
  now: Moment,
) {
  // Only a complete transfer can be refused for the sake of the shares.
  claim if (old state).transfers.row(id) is some(stored) and not stored.is_complete() {
    succeeds == may_add(stored, sender, name, has_token)
  }

  claim if succeeds { state.transfers.row(id)?.position_of(name) is not none }
  claim if (old state).transfers.row(id)?.position_of(name) is not none {
    identical(state, old state)
  }

  var transfer = access.as_sender(state, sender, id)
  if transfer.position_of(name) is not none { return }
  if not has_token { fail Refusal.unknown_recipient.error() }
  was_complete = transfer.is_complete()
  transfer.add_recipient(name, now) catch e { fail e.error() }
  state.transfers.put(id, transfer)
  if was_complete and not transfer.is_complete() { shares.divide_disk(edit state, now) }
}

pub fn drop_recipient(edit state: State, user: Str, id: Str, name: Str, now: Moment) {
  claim if (old state).is_valid() { succeeds == may_drop(old state, user, id, name) }
  claim if succeeds and (old state).is_valid() {
    state.is_valid() and discards_only_acknowledged(old state, state)
  } by {
    going_forward_loses_nothing(old state, state)
  }

  // They're an outsider from now on, unless they're the sender.
  claim if succeeds {
    state.transfers.row(id) is some(saved)
      and saved.has_party(name) == (saved.sender == name)
      and (saved.sender == name
        or state.times_dropped(name, id) > (old state).times_dropped(name, id))
  }

  var transfer = if user == name {
    access.as_party(state, user, id)
  } else {
    access.as_sender(state, user, id)
  }

  if transfer.position_of(name) is none { fail error.not_found() }
  transfer.drop_recipient(name) catch e { fail e.error() }
  save(edit state, id, transfer, now)
  if name != transfer.sender {
    state.drops.put((id, name), state.times_dropped(name, id) + 1)
  }
}

pub fn set_embargo(edit state: State, sender: Str, id: Str, is_embargoed: Bool, now: Moment) {
  claim succeeds == ((old state).transfers.row(id)?.sender == sender)
  claim if succeeds { state.transfers.row(id)?.is_embargoed == is_embargoed }
  claim if (old state).transfers.row(id)?.is_embargoed == is_embargoed {
    identical(state, old state)
  }

  var transfer = access.as_sender(state, sender, id)
  if transfer.is_embargoed == is_embargoed { return }
  transfer.set_embargo(is_embargoed, now)
  state.transfers.put(id, transfer)
}

// The sender has asked again, so its wait counts against its own recipients, and any others who
// kept the disk from it.
pub fn count_wait(edit state: State, sender: Str, id: Str, now: Moment) {
  claim keeps_rules(old state, state, sender) by { going_forward_loses_nothing(old state, state) }

  // The only time that counts is this sender's wait, against its own recipients or the others'.
  claim if succeeds and (old state).is_valid() {
    (old state).transfers.row(id) is some(asking)
      and asking.sender == sender
      and state.transfers.row(id)?.has_counted_wait(asking, now) == true
      and every other: Text {
        since = asking.disk_wait_since(now, (old state).free_bytes()) else now
        other == id
          or is_charged_for_disk_wait(old state, state, other, since, now, asking.largest_share())
      }
  }

  claim if succeeds and (old state).is_valid() {
    blames_nobody(old state, state) or (old state).has_waiting_sender(sender, now)
  } by {
    // A sender that wasn't waiting has no time to count, for its own transfer or another.
    prove if (old state).transfers.row(id) is some(asking)
        and not (old state).has_waiting_sender(sender, now) {
      (asking.wait is none or (asking.wait is some(wait) and now - wait.asked_at > 30s))
        and asking.disk_wait_since(now, (old state).free_bytes()) is none
    }

    prove if (old state).transfers.row(id) is some(asking)
        and state.transfers.row(id) is some(saved)
        and not (old state).has_waiting_sender(sender, now) {
      has_same_standing(asking.recipients, saved.recipients)
    }
  }

  // Nobody is charged or deferred under an embargo, or for the sake of a transfer that's under one.
  claim if succeeds and (old state).is_valid() { spares_the_embargoed(old state, state) }
  claim if succeeds
      and (old state).is_valid()
      and (old state).transfers.row(id)?.is_embargoed == true {
    blames_nobody(old state, state)
  }

  waiting = access.as_sender(state, sender, id)
  if waiting.disk_wait(now, state.free_bytes()) is some(span) {
    count_disk_wait(edit state, id, span, waiting.largest_share())
  }

  var transfer = access.as_sender(state, sender, id)
  transfer.renew_wait(now, state.free_bytes())
  spec charged = state
  save(edit state, id, transfer, now)

  // Saving this transfer leaves the others' recipients as they were.
  prove every other: Text {
    other == id
      or identical(state.transfers.row(other)?.recipients, charged.transfers.row(other)?.recipients)
  }
}

fn count_disk_wait(edit state: State, waiting_id: Str, span: Span, largest_share: Size) {
  claim if (old state).is_valid() { succeeds and state.is_valid() }
  claim state.file_bytes() <= (old state).file_bytes()
  claim every user: Text { all_follow(old state, state, user) }
  claim if (old state).is_valid() {
    identical(state.transfers.row(waiting_id), (old state).transfers.row(waiting_id))
      and every id: Text {
        id == waiting_id
          or is_charged_for_disk_wait(old state, state, id, span.from, span.to, largest_share)
      }
  }

  active = state.active_ids()
  for done, id in active {
    invariant if (old state).is_valid() {
      every other: Text {
        if other != waiting_id and active[..done].has(other) {
          is_charged_for_disk_wait(old state, state, other, span.from, span.to, largest_share)
        } else {
          identical(state.transfers.row(other), (old state).transfers.row(other))
        }
      }
    }

    invariant every user: Text { all_follow(old state, state, user) }
    invariant state.file_bytes() <= (old state).file_bytes()
    invariant if (old state).is_valid() { state.is_valid() }

    if id == waiting_id { continue }
    var transfer = state.transfers.get(id) else panic("an active transfer is stored")
    transfer.count_disk_wait(span, largest_share)
    save(edit state, id, transfer, span.to)
  }
}

// Discards what deferrals have left in one transfer. Returns how many pieces that was.
pub fn discard_leftovers(edit state: State, now: Moment) -> Int {
  claim blames_nobody(old state, state)
  claim every user: Text { keeps_rules(old state, state, user) } by {
    going_forward_loses_nothing(old state, state)
  }

  id = state.id_with_leftovers() else return 0
  var transfer = state.transfers.get(id) else panic("an indexed transfer is stored")
  held = transfer.next_piece - transfer.first_held
  transfer.move_window()
  save(edit state, id, transfer, now)
  held - (transfer.next_piece - transfer.first_held)
}

pub fn append(
  edit state: State,
  sender: Str,
  id: Str,
  piece: PieceNumber,
  file: attachments.File,
  now: Moment,
) {
  claim if (old state).is_valid() {
    succeeds == may_append(old state, sender, id, piece, file, turns.room_for(old state, id, now))
  }

  claim if succeeds { identical(state.pieces.row((id, piece))?.file, some(file)) }
  claim if succeeds and (old state).is_valid() { state.is_valid() }

  // Only this takes room, so whoever is still waiting for the disk has had none since they asked.
  claim if succeeds { has_noted_who_had_room(state, (old state).free_bytes()) }

  // Its next piece comes after those of all who are waiting now.
  claim if succeeds {
    every turn in state.queue() { turn.id != id }
  }

  var transfer = access.as_sender(state, sender, id)
  transfer.append(piece, turns.room_for(state, id, now)) catch e { fail e.error() }
  if file.blob.size != transfer.layout.size_of(piece) { fail Refusal.wrong_size.error() }
  if state.pieces.get((id, piece)) is some(first) and first.sha256 != file.sha256 {
    fail Refusal.piece_differs.error()
  }

  note_who_had_room(edit state)
  state.pieces.put((id, piece), Piece { sha256: file.sha256, file })
  save(edit state, id, transfer, now)
  turns.finish(edit state, id, now)
}

// Call this before taking any of the disk. A sender that has had room since it last asked would
// otherwise seem to have waited all along, and its own delay would count against a recipient.
fn note_who_had_room(edit state: State) {
  claim identical(state.pieces, (old state).pieces) and state.disk_size == (old state).disk_size
  claim every id: Text {
    has_same_progress((old state).transfers.row(id), state.transfers.row(id))
  }

  claim if (old state).is_disk_divided() { state.is_disk_divided() }
  claim every id: Text {
    state.transfers.row(id)?.share == (old state).transfers.row(id)?.share
  }

  claim has_noted_who_had_room(state, (old state).free_bytes())

  free_bytes = state.free_bytes()
  active = state.active_ids()
  for done, id in active {
    invariant every at in 0..done {
      state.transfers.row(active[at])?.has_unnoted_room(free_bytes) != true
    }

    invariant if (old state).is_disk_divided() { state.is_disk_divided() }

    if state.transfers.read(id, transfer => transfer.has_unnoted_room(free_bytes)) == true {
      _ = state.transfers.update(id, transfer => transfer.note_disk_had_room())
    }
  }
}

pub fn acknowledge(edit state: State, name: Str, id: Str, range: Range, now: Moment) -> Transfer {
  claim if (old state).is_valid() {
    succeeds
      == ((old state).transfers.row(id) is some(stored) and stored.may_acknowledge(name, range))
  }

  claim if succeeds {
    (old state).transfers.row(id) is some(was)
      and was.position_of(name) is some(at)
      and state.transfers.row(id) is some(saved)
      and at < saved.recipients.size
      and every byte: Int {
        saved.recipients[at].received.has(byte)
          == (was.recipients[at].received.has(byte) or range.has(byte))
      }
  }

  claim blames_nobody(old state, state)
  claim keeps_rules(old state, state, name) by { going_forward_loses_nothing(old state, state) }

  var transfer = access.as_party(state, name, id)
  transfer.acknowledge(name, range, now) catch e { fail e.error() }
  save(edit state, id, transfer, now)
  transfer
}

pub fn mark_ready(edit state: State, name: Str, id: Str, now: Moment) -> Transfer {
  claim if (old state).is_valid() {
    succeeds == ((old state).transfers.row(id)?.position_of(name) is not none)
  }

  claim if succeeds {
    (old state).transfers.row(id)?.position_of(name) is some(at)
      and state.transfers.row(id)?.recipients.get(at)?.is_away == false
  }

  claim blames_nobody(old state, state)
  claim keeps_rules(old state, state, name) by { going_forward_loses_nothing(old state, state) }

  var transfer = access.as_party(state, name, id)
  transfer.mark_ready(name, now) catch e { fail e.error() }
  save(edit state, id, transfer, now)
  transfer
}

pub fn file_of(state: State, name: Str, id: Str, piece: PieceNumber) -> attachments.File {
  claim if succeeds { identical(state.pieces.row((id, piece))?.file, some(result)) }
  claim succeeds
    == (state.transfers.row(id) is some(stored)
      and stored.has_party(name)
      and stored.holds(piece)
      and not stored.is_embargoed)

  transfer = access.as_party(state, name, id)
  if piece >= transfer.layout.piece_count() { fail error.not_found() }
  if piece >= transfer.next_piece { fail Refusal.not_sent.error() }
  if piece < transfer.first_held { fail Refusal.discarded.error() }
  if transfer.is_embargoed { fail Refusal.embargoed.error() }
  state.pieces.get((id, piece))?.file else panic("each piece in the window has its file")
}

// Saves a transfer, and discards the pieces that have left its window.
fn save(edit state: State, id: Str, transfer: Transfer, now: Moment) {
  proved require state.transfers.row(id) is some(stored)
    and transfer.share == stored.share
    and (transfer.is_complete() or not stored.is_complete())
  claim if (old state).is_disk_divided() { succeeds and state.is_disk_divided() }
  claim state.disk_size == (old state).disk_size and state.file_bytes() <= (old state).file_bytes()
  claim has_same_progress(transfer, state.transfers.row(id))
  claim every other: Text {
    other == id or has_same_progress((old state).transfers.row(other), state.transfers.row(other))
  }

  claim if not transfer.is_complete() {
    every other: Text {
      other == id or identical(state.transfers.row(other), (old state).transfers.row(other))
    }
  }

  claim has_discarded(old state, state, id, transfer, layout.max_pieces)
  claim if (old state).is_valid()
      and (old state).transfers.row(id) is some(stored)
      and transfer.layout == stored.layout
      and transfer.holds_nothing_new(stored)
      and transfer.is_trimmed()
      and transfer.is_wait_true() {
    state.is_valid()
  }

  was = state.transfers.get(id) else panic("only a stored transfer is changed")
  if transfer == was { return }
  for number in was.first_held..was.next_piece {
    invariant has_discarded(old state, state, id, transfer, number)

    if not transfer.holds(number) {
      _ = state.pieces.update((id, number), piece => piece.file = none)
    }
  }

  state.transfers.put(id, transfer)
  if transfer.is_complete() and not was.is_complete() { shares.divide_disk(edit state, now) }
}
