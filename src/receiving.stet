// The routes that a recipient calls.
import tasks
import server/attachments
import server/http { Request, Response, SignedIn }
import server/slots
import server/verbs { Verbs }
import ./access
import ./layout { PieceNumber }
import ./polling { Patience }
import ./ranges { Range }
import ./relay
import ./state { database }
import ./views

pub fn add_routes(edit router: http.Router<Text>) {
  router.read("GET /transfers", list)
  router.read("GET /transfers/:id", show)
  router.stream("GET /transfers/:id/pieces/:piece", download)
  router.write("POST /transfers/:id/acks", acknowledge)
  router.write("POST /transfers/:id/ready", mark_ready)
}

data Cursor is http.Query { from: Text = "" }

fn list(caller: SignedIn<Text>, request: Request, cursor: Cursor) -> views.TransferList {
  database.read(request, state => {
    rows = state.transfers.all_with_key(it => it.party, caller.id)
    page = rows.page(cursor.from, 20, (id, transfer) => some(views.of_transfer(id, transfer)))
    views.TransferList { transfers: page.items, next: page.next }
  })
}

fn show(caller: SignedIn<Text>, request: Request, id: Str) -> views.TransferView {
  database.read(request, state => views.of_transfer(id, access.as_party(state, caller.id, id)))
}

fn download(
  caller: SignedIn<Text>,
  edit out: http.Stream,
  request: Request,
  id: Str,
  piece: PieceNumber,
  patience: Patience,
) {
  patience.wait_until(request, caller.id, edit out, () => {
    transfer = access.as_party(database.state(), caller.id, id)
    transfer.holds(piece) or transfer.is_complete() or piece >= transfer.layout.piece_count()
  })

  file = database.read(request, state => relay.file_of(state, caller.id, id, piece))
  folder = database.upload_folder()
  name = "piece-{piece}"
  tasks.cancel_when(
    () => attachments.send(request, folder, file, "application/octet-stream", name, edit out),
    () => wait_until_cut_off(caller.id, id, piece, file),
  ) catch e {
    // The piece may have been discarded since it was looked up, and then that's the answer.
    _ = database.read(request, state => relay.file_of(state, caller.id, id, piece))
    fail e
  }
}

// A discarded piece takes space until its downloads end, so they have to be limited. But someone
// who is deferred partway through every piece would get nowhere if they couldn't finish one.
const one_late_download = slots.Limit { name: "late downloads", max_per_key: 1 }

// Returns once this download's file has been discarded, unless it can be the person's late one.
fn wait_until_cut_off(name: Str, id: Str, piece: PieceNumber, file: attachments.File) {
  while database.state().pieces.get((id, piece))?.file == file {
    if tasks.sleep(250ms) is not :woke { return }
  }

  _ = slots.try_run(one_late_download, "{id} {name}", () => tasks.sleep(forever))
}

fn acknowledge(caller: SignedIn<Text>, request: Request, id: Str, range: Range) -> Response {
  database.write(request, caller, (state, tx) => {
    tx.allow_when_full()  // This is how a full disk gets its room back.
    transfer = relay.acknowledge(edit state, tx.user_id, id, range, tx.now)
    http.json_of(200, views.of_transfer(id, transfer))
  })
}

fn mark_ready(caller: SignedIn<Text>, request: Request, id: Str) -> Response {
  database.write(request, caller, (state, tx) => {
    tx.allow_when_full()  // A client may have to get past this before it acknowledges anything.
    transfer = relay.mark_ready(edit state, tx.user_id, id, tx.now)
    http.json_of(200, views.of_transfer(id, transfer))
  })
}
