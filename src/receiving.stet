// The routes that a recipient calls.
import error
import tasks
import server/attachments
import server/http { Request, Response, SignedIn }
import server/slots
import server/verbs { Verbs }
import ./access
import ./layout { PieceNumber }
import ./polling { Patience }
import ./ranges { Range }
import ./relay
import ./state { State, database }
import ./views

pub fn add_routes(edit router: http.Router<Text>) {
  router.read("GET /transfers", list)
  router.read("GET /transfers/:id", show)
  router.stream("GET /transfers/:id/pieces/:piece", download)
  router.write("POST /transfers/:id/acks", acknowledge)
  router.write("POST /transfers/:id/ready", mark_ready)
}

data Cursor is http.Query { from: Text = "" }

fn list(caller: SignedIn<Text>, request: Request, cursor: Cursor) -> views.TransferList {
  database.read(request, state => {
    rows = state.transfers.all_with_key(it => it.party, caller.id)
    page = rows.page(cursor.from, 20, (id, transfer) => some(views.of_transfer(id, transfer)))
    views.TransferList { transfers: page.items, next: page.next }
  })
}

fn show(caller: SignedIn<Text>, request: Request, id: Str) -> views.TransferView {
  database.read(request, state => views.of_transfer(id, access.as_party(state, caller.id, id)))
}

// `earlier_drops` is how often this person had been dropped from the transfer when they asked.
data Download { name: Text, id: Text, piece: PieceNumber, earlier_drops: Int }

fn Download.is_dropped(self, state: State) -> Bool {
  state.times_dropped(@name, @id) > @earlier_drops
}

fn Download.file(self, state: State) -> attachments.File {
  if @is_dropped(state) { fail error.not_found() }
  relay.file_of(state, @name, @id, @piece)
}

fn download(
  caller: SignedIn<Text>,
  edit out: http.Stream,
  request: Request,
  id: Str,
  piece: PieceNumber,
  patience: Patience,
) {
  earlier_drops = database.state().times_dropped(caller.id, id)
  wanted = Download { name: caller.id, id, piece, earlier_drops }
  patience.wait_until(request, caller.id, edit out, () => {
    state = database.state()
    transfer = access.as_party(state, caller.id, id)
    (transfer.holds(piece) and not transfer.is_embargoed)
      or transfer.is_complete()
      or piece >= transfer.layout.piece_count()
      or wanted.is_dropped(state)
  })

  file = database.read(request, state => wanted.file(state))
  folder = database.upload_folder()
  name = "piece-{piece}"
  tasks.cancel_when(
    () => attachments.send(request, folder, file, "application/octet-stream", name, edit out),
    () => wanted.wait_until_cut_off(file),
  ) catch e {
    // The piece may have been discarded since it was looked up, or the caller dropped, and then
    // that's the answer.
    _ = database.read(request, state => wanted.file(state))
    fail e
  }
}

// A discarded piece takes space until its downloads end, so they have to be limited. But someone
// who is deferred partway through every piece would get nowhere if they couldn't finish one.
const one_late_download = slots.Limit { name: "late downloads", max_per_key: 1 }

// Returns once this download's file has been discarded, unless it can be the person's late one.
// Either way, it returns once they've been dropped.
fn Download.wait_until_cut_off(self, file: attachments.File) {
  while database.state().pieces.get((@id, @piece))?.file == file {
    if not @goes_on() { return }
  }

  _ = slots.try_run(one_late_download, "{@id} {@name}", () => {
    while @goes_on() {}
  })
}

// Wake this after a drop. A fast reader could finish a piece before its download next looked.
pub const someone_dropped = tasks.Notify.new()

// Waits a moment. Returns false as soon as the person is dropped, or the download ends.
fn Download.goes_on(self) -> Bool {
  is_dropped = someone_dropped.wait_until(250ms, () => @is_dropped(database.state()))
  not is_dropped and not tasks.is_canceled()
}

fn acknowledge(caller: SignedIn<Text>, request: Request, id: Str, range: Range) -> Response {
  reply = database.write(request, caller, (state, tx) => {
    tx.allow_when_full()  // This is how a full disk gets its room back.
    transfer = relay.acknowledge(edit state, tx.user_id, id, range, tx.now)
    http.json_of(200, views.of_transfer(id, transfer))
  })

  check_repeat(reply, caller.id, id)
  reply
}

fn mark_ready(caller: SignedIn<Text>, request: Request, id: Str) -> Response {
  reply = database.write(request, caller, (state, tx) => {
    tx.allow_when_full()  // A client may have to get past this before it acknowledges anything.
    transfer = relay.mark_ready(edit state, tx.user_id, id, tx.now)
    http.json_of(200, views.of_transfer(id, transfer))
  })

  check_repeat(reply, caller.id, id)
  reply
}

// A repeat under an idempotency key gets the first reply, but that's not for someone who has been
// dropped since.
fn check_repeat(reply: Response, name: Str, id: Str) {
  if reply.is_repeat { _ = access.as_party(database.state(), name, id) }
}
