// Proves that an outsider can't tell a transfer from one that doesn't exist. Nothing calls this
// code.
import error
import server/attachments
import ./access
import ./layout { PieceNumber }
import ./ranges { Range }
import ./relay
import ./state { State }
import ./turns

// Each way in which a route reaches a transfer by its id. Add a case for each new one.
pub type Call =
  | read_as_party
  | read_as_sender
  | download(PieceNumber)
  | acknowledge(Range, Moment)
  | mark_ready(Moment)
  | count_wait(Moment)
  | join_queue(Moment)
  | begin_upload(PieceNumber, Moment)
  | append(PieceNumber, attachments.File, Moment)
  | add_recipient(Text, Bool, Moment)
  | drop_recipient(Text, Moment)
  | set_embargo(Bool, Moment)
  | remove(Moment)

fn make_call(edit state: State, name: Str, id: Str, call: Call) {
  match call {
    :read_as_party => _ = access.as_party(state, name, id)
    :read_as_sender => _ = access.as_sender(state, name, id)
    :download(piece) => _ = relay.file_of(state, name, id, piece)
    :acknowledge(range, now) => _ = relay.acknowledge(edit state, name, id, range, now)
    :mark_ready(now) => _ = relay.mark_ready(edit state, name, id, now)
    :count_wait(now) => relay.count_wait(edit state, name, id, now)
    :join_queue(now) => turns.join(edit state, name, id, now)
    :begin_upload(piece, now) => turns.begin_upload(edit state, name, id, piece, now)
    :append(piece, file, now) => relay.append(edit state, name, id, piece, file, now)
    :add_recipient(added, has_token, now) =>
      relay.add_recipient(edit state, name, id, added, has_token, now)
    :drop_recipient(dropped, now) => relay.drop_recipient(edit state, name, id, dropped, now)
    :set_embargo(is_embargoed, now) => relay.set_embargo(edit state, name, id, is_embargoed, now)
    :remove(now) => relay.remove(edit state, name, id, now)
  }
}

// Whether or not there's such a transfer, they get the same plain 404, and change nothing.
pub fn outsider_finds_nothing(edit state: State, name: Str, id: Str, call: Call) -> ProofOnly<Bool>
    fails nothing {
  claim result

  if state.transfers.get(id) is some(transfer)
      and (transfer.sender == name or transfer.recipients.any(person => person.name == name)) {
    return proof_only(true)
  }

  make_call(edit state, name, id, call) catch refusal {
    return proof_only(identical(refusal, error.not_found()) and identical(state, old state))
  }

  proof_only(false)
}
