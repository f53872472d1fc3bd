// Senders take turns at the disk's free room. This is the life of a turn, in order, and
// kept_room.stet says how much room each one keeps.
//
// 1. `join` gives a sender its place in the queue, as each of its requests arrives.
// 2. `instruct` tells it what to do. Once that's to send, its time to begin is running.
// 3. `hold_during_upload` keeps its place while its piece arrives.
// 4. `finish` ends the turn, in the change that stores the piece. If the upload fails instead,
//    `abandon_upload` ends it or puts it back to waiting.
//
// A turn also lapses if any stage lasts too long, and a restart forgets them all.
part kept_room

import error
import server/http { Staff }
import server/rules
import ./access
import ./layout { PieceNumber }
import ./refusal { Refusal }
import ./state { State, database }
import ./views { Instruction }

// An upload's own time limit.
pub const max_upload_time = 2h

// How long a sender has to ask again, or to begin uploading once it's told to.
const max_pause = 30s

pub type Stage = waiting | told_to_send | uploading

pub data Turn {
  id: Text,  // The transfer's.
  stage: Stage = :waiting,
  since: Moment,
  // The transfers that have taken room and left too little for this one's piece.
  passed_by: List<Text> = [],
}

// The sender keeps its place, or else takes the last. Being told to wait again gives it more time,
// but being told to send again doesn't.
pub fn join(edit state: State, sender: Str, id: Str, now: Moment) {
  step = access.as_sender(state, sender, id).next_step(room_for(state, id, now))
  if step is :done { return }
  stage: Stage = if step is :send { :told_to_send } else { :waiting }
  update(edit state, id, now, turn => {
    is_told_again = turn.stage is :told_to_send and stage is :told_to_send
    if turn.stage is not :uploading and not is_told_again { turn.begin(stage, now) }
  })
}

// Returns what the sender has to do now. Its room may have come since it joined, as during a long
// poll. Only then does this need a change, to start the sender's time to begin uploading.
pub fn instruct(caller: Staff<Text>, id: Str) -> Instruction {
  told = instruction(database.state(), caller.id, id, Clock.now())
  if told.step is not :send or stage_of(id) is some(:told_to_send) { return told }
  database.change(rules.staff(caller), (state, tx) => {
    join(edit state, tx.user_id, id, tx.now)
    instruction(state, tx.user_id, id, tx.now)
  })
}

// The same, but it only looks.
pub fn instruction(state: State, sender: Str, id: Str, now: Moment) -> Instruction {
  views.instruction(access.as_sender(state, sender, id), room_for(state, id, now))
}

// Returns the piece's size, if it can be sent now.
pub fn check_upload(state: State, sender: Str, id: Str, piece: PieceNumber, now: Moment) -> Int {
  transfer = access.as_sender(state, sender, id)
  transfer.check_append(piece, room_for(state, id, now)) catch e { fail e.error() }
  transfer.layout.size_of(piece)
}

// Keeps the sender's place for just as long as `upload` runs.
pub fn hold_during_upload(
  caller: Staff<Text>,
  id: Str,
  piece: PieceNumber,
  upload: fn() fails error.Error,
) {
  database.change(rules.staff(caller), (state, tx) => {
    begin_upload(edit state, tx.user_id, id, piece, tx.now)
  })

  var failure: error.Error? = none
  upload() catch e { failure = e }

  // Storing the piece finishes the turn. Even an upload that succeeds stores nothing if it's a
  // repeat under an idempotency key.
  if stage_of(id) is some(:uploading) {
    had_no_room = failure?.code == Refusal.no_room.error().code
    as_cleanup(() => database.change(rules.staff(caller), (state, tx) => {
      tx.allow_when_full()
      abandon_upload(edit state, id, had_no_room, tx.now)
    }))
  }

  if failure is some(e) { fail e }
}

pub fn begin_upload(edit state: State, sender: Str, id: Str, piece: PieceNumber, now: Moment) {
  _ = check_upload(state, sender, id, piece, now)
  update(edit state, id, now, turn => turn.begin(:uploading, now))
}

// This transfer's piece has just been stored.
pub fn finish(edit state: State, id: Str, now: Moment) {
  claim every turn in state.queue() { turn.id != id }

  free_bytes = state.free_bytes()
  var turns = live_turns(state, now).filter(turn => turn.id != id)
  for edit turn in turns {
    if state.transfers.read(turn.id, it => it.next_step(free_bytes)) is some(:wait_for_disk) {
      turn.passed_by.retain(other => state.transfers.read(other, it => it.is_complete()) == false)
      turn.passed_by.push_unique(id)
    }
  }

  state.set_queue(turns)
}

// The upload has ended, and its piece wasn't accepted. The sender keeps its place only if that was
// for lack of room.
fn abandon_upload(edit state: State, id: Str, had_no_room: Bool, now: Moment) {
  if had_no_room {
    update(edit state, id, now, turn => turn.begin(:waiting, now))
  } else {
    state.set_queue(live_turns(state, now).filter(turn => turn.id != id))
  }
}

// The clock may have been set back.
fn Turn.has_lapsed(self, now: Moment) -> Bool {
  max(now - @since, @since - now) > if @stage is :uploading { max_upload_time } else { max_pause }
}

fn Turn.begin(edit self, stage: Stage, now: Moment) {
  @stage = stage
  @since = now
}

fn live_turns(state: State, now: Moment) -> List<Turn> {
  state.queue().filter(turn => not turn.has_lapsed(now))
}

fn stage_of(id: Str) -> Stage? {
  live_turns(database.state(), Clock.now()).first_where(turn => turn.id == id)?.stage
}

// Changes this transfer's turn, which goes last in the queue if it's new.
fn update(edit state: State, id: Str, now: Moment, change: fn(edit Turn)) {
  var turns = live_turns(state, now)
  if not turns.any(turn => turn.id == id) { turns.push(Turn { id, since: now }) }
  for edit turn in turns {
    if turn.id == id { change(edit turn) }
  }

  state.set_queue(turns)
}
