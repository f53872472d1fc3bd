// Senders take turns at the disk's free room.
//
// A sender joins a queue when it asks, and leaves it when its piece is accepted. It may use only
// the room that isn't kept for those ahead of it, so it never passes anyone over twice.
import ./access
import ./layout { PieceNumber }
import ./state { State }

// An upload's own time limit.
pub const max_upload_time = 2h

// How long a sender has to ask again, or to begin uploading once it's told to.
const max_pause = 30s

pub type Stage = waiting | told_to_send | uploading

pub data Turn {
  id: Text,  // The transfer's.
  stage: Stage = :waiting,
  since: Moment,
  // The transfers that have taken room and left too little for this one's piece.
  passed_by: List<Text> = [],
}

// The clock may have been set back.
fn Turn.has_lapsed(self, now: Moment) -> Bool {
  max(now - @since, @since - now) > if @stage is :uploading { max_upload_time } else { max_pause }
}

fn live_turns(state: State, now: Moment) -> List<Turn> {
  state.queue().filter(turn => not turn.has_lapsed(now))
}

// Returns how much of the disk this transfer's next piece may take.
pub fn room_for(state: State, id: Str, now: Moment) -> Int {
  claim result <= state.free_bytes()
  claim if live_turns(state, now).all(turn => turn.id == id) { result == state.free_bytes() }

  // Taking all of it would still leave room for anyone who's ahead and could send now.
  claim every at, turn in live_turns(state, now) {
    if live_turns(state, now)[..at + 1].all(earlier => earlier.id != id) {
      is_room_left(state, turn.id, taken: result)
    }
  }

  free_bytes = state.free_bytes()
  turns = live_turns(state, now)
  var room = free_bytes
  for done, turn in turns {
    invariant room <= free_bytes and (done > 0 or room == free_bytes)
    invariant every at in 0..done {
      turns[at].id != id and is_room_left(state, turns[at].id, room)
    }

    if turn.id == id { break }
    room -= kept_for(state, turn, free_bytes)
  }

  room
}

spec fn is_room_left(state: State, id: Str, taken: Int) -> Bool {
  transfer = state.transfers.row(id) else return true
  size = transfer.layout.size_of(transfer.next_piece)
  not transfer.has_room_in_share()
    or state.free_bytes() < size
    or size <= state.free_bytes() - taken
}

fn kept_for(state: State, turn: Turn, free_bytes: Int) -> Size {
  state.transfers.read(turn.id, transfer => {
    // Smaller pieces could keep a large one from ever fitting, so it also has a claim on what those
    // have taken. They may never give that back, so its wait has to be one that can free the disk.
    var room = free_bytes
    if transfer.next_step(room) is :wait_for_disk and transfer.is_piece_awaited() {
      room += turn.passed_by.sum(other => state.transfers.read(other, it => it.held_bytes()) else 0)
    }

    if transfer.next_step(room) is :send { transfer.layout.size_of(transfer.next_piece) } else { 0 }
  }) else 0
}

// The sender is about to be told what to do. It keeps its place, or else takes the last.
pub fn join(edit state: State, sender: Str, id: Str, now: Moment) {
  step = access.as_sender(state, sender, id).next_step(room_for(state, id, now))
  if step is :done { return }
  stage: Stage = if step is :send { :told_to_send } else { :waiting }
  update(edit state, id, now, turn => {
    is_told_again = turn.stage is :told_to_send and stage is :told_to_send
    if turn.stage is not :uploading and not is_told_again { turn.begin(stage, now) }
  })
}

// Returns the piece's size, if it can be sent now.
pub fn check_upload(state: State, sender: Str, id: Str, piece: PieceNumber, now: Moment) -> Int {
  transfer = access.as_sender(state, sender, id)
  transfer.check_append(piece, room_for(state, id, now)) catch e { fail e.error() }
  transfer.layout.size_of(piece)
}

// Keeps the sender's place until the upload ends.
pub fn begin_upload(edit state: State, sender: Str, id: Str, piece: PieceNumber, now: Moment) {
  _ = check_upload(state, sender, id, piece, now)
  update(edit state, id, now, turn => turn.begin(:uploading, now))
}

pub fn stage_of(state: State, id: Str, now: Moment) -> Stage? {
  live_turns(state, now).first_where(turn => turn.id == id)?.stage
}

// The upload has ended, and its piece wasn't accepted. The sender keeps its place only if that was
// for lack of room.
pub fn abandon_upload(edit state: State, id: Str, had_no_room: Bool, now: Moment) {
  if had_no_room {
    update(edit state, id, now, turn => turn.begin(:waiting, now))
  } else {
    state.set_queue(live_turns(state, now).filter(turn => turn.id != id))
  }
}

// This transfer's piece has just been stored.
pub fn finish(edit state: State, id: Str, now: Moment) {
  claim every turn in state.queue() { turn.id != id }

  free_bytes = state.free_bytes()
  var turns = live_turns(state, now).filter(turn => turn.id != id)
  for edit turn in turns {
    if state.transfers.read(turn.id, it => it.next_step(free_bytes)) is some(:wait_for_disk) {
      turn.passed_by.retain(other => state.transfers.read(other, it => it.is_complete()) == false)
      turn.passed_by.push_unique(id)
    }
  }

  state.set_queue(turns)
}

fn Turn.begin(edit self, stage: Stage, now: Moment) {
  @stage = stage
  @since = now
}

fn update(edit state: State, id: Str, now: Moment, change: fn(edit Turn)) {
  var turns = live_turns(state, now)
  if not turns.any(turn => turn.id == id) { turns.push(Turn { id, since: now }) }
  for edit turn in turns {
    if turn.id == id { change(edit turn) }
  }

  state.set_queue(turns)
}
