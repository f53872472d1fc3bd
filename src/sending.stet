// The routes that a sender calls. A recipient may use one of them too, to drop themselves.
import codec
import error
import json { Json }
import settings
import server/attachments
import server/config
import server/http { Created, MaybeStaff, Reply, Request, Response, Staff, WithSlashes }
import server/rules
import server/slots
import server/verbs { Verbs }
import ./access
import ./layout { Offset, PieceNumber, PieceSize }
import ./polling { Patience }
import ./receiving { someone_dropped }
import ./refusal { Refusal }
import ./relay
import ./state { database }
import ./transfer { Transfer, max_recipients }
import ./turns
import ./views

pub fn add_routes(edit router: http.Router<Text>) {
  router.write("POST /transfers", open)
  router.write("DELETE /transfers/:id", remove)
  router.write("PUT /transfers/:id/recipients/:name*", add_recipient)
  router.write("DELETE /transfers/:id/recipients/:name*", drop_recipient)
  router.write("PUT /transfers/:id/embargo", place_embargo)
  router.write("DELETE /transfers/:id/embargo", lift_embargo)
  router.with(http.Options { cpu: time_to_discard }, asking => {
    asking.write_stream("POST /transfers/:id/next", next)
    uploads = http.Options {
      max_body: layout.max_piece_size,
      stream_body: true,
      time_limit: turns.max_upload_time,
    }

    asking.with(uploads, group => group.write_stream("PUT /transfers/:id/pieces/:piece", append))
  })
}

// Once a sender's request has discarded this many leftovers, it leaves other transfers' to the
// next.
const enough_discards = 10_000

// Those, and its own transfer's pieces, can take longer than a request usually gets.
const time_to_discard = 10s

type FileName = Text where 1 <= it.size <= 255
type Sha256 = Text where it.size == 64 and codec.from_hex(it) is not none, "must be 64 hex digits"
type AllowanceSeconds = Int where 1 <= it <= 86_400
type Names = List<Text> where 1 <= it.size <= max_recipients

data NewTransfer is Json {
  name: FileName,
  size: Offset,
  sha256: Sha256?,
  piece_size: PieceSize?,
  recipients: Names,
  allowance_seconds: AllowanceSeconds = 600,
}

fn open(caller: Staff<Text>, request: Request, new: NewTransfer) -> Response {
  check_recipients(new.recipients)
  pieces = layout.cut(new.size, new.piece_size)
    else fail error.bad_request("A file may have at most 10,000 pieces.", code: "too_many_pieces")

  database.write(request, caller, (state, tx) => {
    id = tx.new_id()
    allowance = new.allowance_seconds * 1s
    sha256 = new.sha256.map(digits => digits.lower_ascii())
    transfer = Transfer(tx.user_id, new.name, pieces, new.recipients, allowance, sha256)
    relay.open(edit state, id, transfer, tx.now)
    Created(views.of_transfer(id, access.as_sender(state, tx.user_id, id))).respond()
  })
}

// A misspelled name would be a recipient who never comes.
fn has_token(name: Str) -> Bool { settings.Given<config.Tokens>.get().has(name) }

fn check_recipients(names: [Text]) {
  if not names.all(name => has_token(name)) { fail Refusal.unknown_recipient.error() }
  are_distinct = Set.of(names).size == names.size
  error.check(are_distinct, "A recipient is named twice.", code: "repeated_recipient")
}

fn remove(caller: Staff<Text>, request: Request, id: Str) -> Response {
  database.write(request, caller, (state, tx) => {
    tx.allow_when_full()
    relay.remove(edit state, tx.user_id, id, tx.now)
    http.empty(204)
  })
}

fn add_recipient(by: MaybeStaff<Text>, request: Request, id: Str, name: WithSlashes) -> Response {
  check_role(by, id)
  is_known = has_token(name.text)
  database.write(request, by.caller, (state, tx) => {
    relay.add_recipient(edit state, tx.user_id, id, name.text, is_known, tx.now)
    http.json_of(200, views.of_transfer(id, access.as_sender(state, tx.user_id, id)))
  })
}

fn drop_recipient(by: MaybeStaff<Text>, request: Request, id: Str, name: WithSlashes) -> Response {
  if name.text != by.caller.id { check_role(by, id) }
  reply = database.write(request, by.caller, (state, tx) => {
    tx.allow_when_full()
    relay.drop_recipient(edit state, tx.user_id, id, name.text, tx.now)
    http.empty(204)
  })

  someone_dropped.wake_all()
  reply
}

fn place_embargo(by: MaybeStaff<Text>, request: Request, id: Str) -> Response {
  set_embargo(by, request, id, is_embargoed: true)
}

fn lift_embargo(by: MaybeStaff<Text>, request: Request, id: Str) -> Response {
  set_embargo(by, request, id, is_embargoed: false)
}

fn set_embargo(by: MaybeStaff<Text>, request: Request, id: Str, is_embargoed: Bool) -> Response {
  check_role(by, id)
  database.write(request, by.caller, (state, tx) => {
    tx.allow_when_full()  // Placing one can't wait, and lifting one lets a full disk drain.
    relay.set_embargo(edit state, tx.user_id, id, is_embargoed, tx.now)
    http.json_of(200, views.of_transfer(id, access.as_sender(state, tx.user_id, id)))
  })
}

// This asks for the role that `Staff` does, but an outsider gets 404 whatever their role.
fn check_role(by: MaybeStaff<Text>, id: Str) {
  if by.staff is not none { return }
  _ = access.as_party(database.state(), by.caller.id, id)
  fail error.forbidden("Only the sender can do that.")
}

fn next(caller: Staff<Text>, edit out: http.Stream, request: Request, id: Str, patience: Patience) {
  note_request(caller, id)
  clear_leftovers(caller)
  patience.wait_until(request, caller.id, edit out, () => {
    turns.instruction(database.state(), caller.id, id, Clock.now()).step is :send | :done
  })

  out.send(http.json_of(200, turns.instruct(caller, id)))
}

// Call this only as a request arrives. By the end of a long poll, the sender may have gone.
fn note_request(caller: Staff<Text>, id: Str) {
  database.change(rules.staff(caller), (state, tx) => {
    relay.count_wait(edit state, tx.user_id, id, tx.now)
    turns.join(edit state, tx.user_id, id, tx.now)
  })
}

// Discards what deferrals have left in any transfers, since that's the room that senders wait for.
fn clear_leftovers(caller: Staff<Text>) {
  var discarded = 0
  while discarded < enough_discards and database.state().id_with_leftovers() is not none {
    discarded += database.change(rules.staff(caller), (state, tx) => {
      tx.allow_when_full()
      relay.discard_leftovers(edit state, tx.now)
    })
  }
}

// A piece takes space while it arrives, so several tries at once could overrun the share.
const one_upload = slots.Limit { name: "uploads", max_per_key: 1 }

fn append(
  caller: Staff<Text>,
  edit out: http.Stream,
  request: Request,
  id: Str,
  piece: PieceNumber,
) {
  // Offering a piece is a way of asking, and counts even if the piece is refused.
  note_request(caller, id)
  clear_leftovers(caller)

  // Refuse before the body is read. The change that saves the piece checks again.
  now = Clock.now()
  size = database.read(request, state => turns.check_upload(state, caller.id, id, piece, now))

  slots.try_run(one_upload, id, () => {
    turns.hold_during_upload(caller, id, piece, () => {
      store_piece(caller, edit out, request, id, piece, size)
    })
  }) else fail Refusal.upload_in_progress.error()
}

// Reads the body, and replies once it's stored.
fn store_piece(
  caller: Staff<Text>,
  edit out: http.Stream,
  request: Request,
  id: Str,
  piece: PieceNumber,
  size: Int,
) {
  attachments.receive(
    request,
    rules.staff(caller),
    database.upload_folder(),
    size,
    edit out,
    database,
    (_, _) => id,
    (state, tx, file) => {
      relay.append(edit state, tx.user_id, id, piece, file, tx.now)
      http.empty(204)
    },
  )
}
