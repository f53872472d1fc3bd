// What the scenes share: a transfer with a method for each call to it, and a sender that does as
// it's told. ../main.tests has the server and its people.
import json
import server/scenarios { Reply, TestClient, as_user, checkpoint, wait }
import ../main { token_of }

pub fn person(name: Str) -> TestClient {
  as_user(name).with_header("authorization", "Bearer {token_of(name)}")
}

// Returns the reply, and the milliseconds that it took.
pub fn timed(call: fn() -> Reply) -> (Reply, Int) {
  began = checkpoint().at
  reply = call()
  (reply, checkpoint().at - began)
}

pub data Transfer { path: Text, sender: Text, size: Int, piece_size: Int }

// Unless a scene says otherwise, a file has ten pieces, and the last has only 2 bytes.
const usual_size = 38
const usual_piece_size = 4
const usual_allowance = 20

pub fn try_open(
  recipients: List<Text>,
  size: Int = usual_size,
  piece_size: Int = usual_piece_size,
  allowance: Int = usual_allowance,
  by: TestClient = person("studio"),
  name: Str = "voices.wav",
  sha256: Text? = none,
) -> Reply {
  var terms = json.object()
    .put("name", name)
    .put("size", size)
    .put("piece_size", piece_size)
    .put("recipients", recipients)
    .put("allowance_seconds", allowance)
  if sha256 is some(digits) { terms = terms.put("sha256", digits) }
  by.post("/transfers", terms.finish())
}

pub fn open(
  recipients: List<Text>,
  size: Int = usual_size,
  piece_size: Int = usual_piece_size,
  allowance: Int = usual_allowance,
  by: Str = "studio",
) -> Transfer {
  Transfer.shown_in(try_open(recipients, size, piece_size, allowance, person(by)))
}

pub fn Transfer.shown_in(view: Reply) -> Transfer {
  Transfer {
    path: "/transfers/{view.text_at("id")}",
    sender: view.text_at("sender"),
    size: view.int_at("size"),
    piece_size: view.int_at("piece_size"),
  }
}

pub const no_transfer = Transfer {
  path: "/transfers/none",
  sender: "studio",
  size: 0,
  piece_size: 1,
}

// Each piece has a letter of its own, as in "<aa>", "<bb>" and so on, until the file ends.
pub fn Transfer.piece(self, number: Int) -> Text {
  letter = "abcdefghijklmnopqrstuvwxyz"[number % 26..][..1]
  whole = "<{letter.repeat(max(@piece_size - 2, 0))}>"
  whole[..min(@piece_size, @size - number * @piece_size)]
}

pub fn Transfer.original(self) -> Text {
  List.filled_by(@size.ceil_div(@piece_size), number => @piece(number)).join("")
}

expect Transfer { ..no_transfer, size: 10, piece_size: 4 }.original() == "<aa><bb><c"

// The sender's calls.

pub fn Transfer.ask(self, wait_seconds: Int? = none) -> Reply {
  person(@sender).post("{@path}/next{wait_query(wait_seconds)}", "")
}

fn wait_query(seconds: Int?) -> Text { seconds.map(it => "?wait={it}") else "" }

pub fn Transfer.step(self, wait_seconds: Int? = none) -> Text { @ask(wait_seconds).text_at("step") }

pub fn Transfer.put(self, number: Int, body: Str, upload_time: Duration = 0s) -> Reply {
  link = person(@sender).with_slow_body(upload_time)
  link.with_timeout(link.timeout + upload_time).call_with_bytes("PUT", @piece_path(number), body)
}

pub fn Transfer.piece_path(self, number: Int) -> Text { "{@path}/pieces/{number}" }

pub fn Transfer.offer(self, number: Int, upload_time: Duration = 0s) -> Reply {
  @put(number, @piece(number), upload_time)
}

// Each of these pieces has to be accepted.
pub fn Transfer.send(self, from: Int, to: Int) {
  for number in from..to { expect @offer(number).status() == 204 }
}

pub fn Transfer.cancel(self, by: Str = "studio") -> Reply { person(by).delete(@path) }

pub fn Transfer.add(self, name: Str, by: Str = "studio") -> Reply {
  person(by).put("{@path}/recipients/{name}", "")
}

pub fn Transfer.drop(self, name: Str, by: Str = "studio") -> Reply {
  person(by).delete("{@path}/recipients/{name}")
}

pub fn Transfer.place_embargo(self, by: Str = "studio") -> Reply {
  person(by).put("{@path}/embargo", "")
}

pub fn Transfer.lift_embargo(self, by: Str = "studio") -> Reply {
  person(by).delete("{@path}/embargo")
}

// A recipient's calls.

pub fn Transfer.view(self, name: Str) -> Reply { person(name).get(@path) }

pub fn Transfer.download(self, name: Str, number: Int, wait_seconds: Int? = none) -> Reply {
  person(name).get(@piece_path(number) + wait_query(wait_seconds))
}

pub fn Transfer.ack(self, name: Str, from: Int, to: Int) -> Reply {
  person(name).post("{@path}/acks", json.object().put("from", from).put("to", to).finish())
}

pub fn Transfer.ready(self, name: Str) -> Reply { person(name).post("{@path}/ready", "") }

// Sends each of these pieces, which one recipient downloads and acknowledges. Returns what they
// got.
pub fn Transfer.deliver(self, name: Str, from: Int, to: Int) -> Text {
  var joined = ""
  for number in from..to {
    @send(number, number + 1)
    joined.add(@download(name, number).body)
    expect @ack(name, number * @piece_size, from * @piece_size + joined.size).status() == 200
  }

  joined
}

// What the relay shows.

// Returns the pass, and where the held bytes begin and end.
pub fn Transfer.window(self) -> (Int, Int, Int) {
  shown = @view(@sender)
  (shown.int_at("pass"), shown.int_at("held_from"), shown.int_at("held_to"))
}

// Returns one field of each recipient, as JSON.
pub fn Transfer.of_each(self, field: Str) -> List<Text> {
  shown = @view(@sender)
  List.filled_by(shown.int_at("recipients.size"), at => shown.json_at("recipients.{at}.{field}"))
}

// A sender that does as it's told.

pub type Outcome = sent(pass: Int, piece: Int) | had_no_room | told_to_wait | done

pub fn Outcome.is_sent(self) -> Bool { self is :sent(_, _) }

// The sender asks once, and uploads a piece if it's told to.
pub fn Transfer.do_as_told(self, upload_time: Duration = 0s) -> Outcome {
  told = @ask()
  if told.text_at("step") == "done" { return :done }
  if told.text_at("step") != "send" { return :told_to_wait }
  number = told.int_at("piece")
  expect told.int_at("size") == @piece(number).size
  reply = @offer(number, upload_time)
  if reply.status() == 204 { return :sent(told.int_at("pass"), number) }
  expect reply.text_at("error") == "no_room"
  :had_no_room
}

// It does so five times a second, and is never refused. Returns the pieces that it sent.
pub fn Transfer.keep_asking(self, time: Duration) -> List<Int> {
  var sent = List<Int>()
  for _ in 0..time.ms() / 200 {
    outcome = @do_as_told()
    expect outcome is not :had_no_room
    if outcome is :sent(_, number) { sent.push(number) }
    wait(200ms)
  }

  sent
}

// It does so while these recipients read, until they have the rest of the original, and is never
// refused. Returns the pass and the number of each piece that it sent.
pub fn Transfer.finish(self, readers: [Str]) -> List<(Int, Int)> {
  var sent = List<(Int, Int)>()
  for _ in 0..20 {
    outcome = @do_as_told()
    expect outcome is not :had_no_room
    if outcome is :done { break }
    if outcome is :sent(pass, number) { sent.push((pass, number)) }
    for name in readers { @read_next_piece(name) }
  }

  expect readers.all(name => @next_piece_of(name) == @size.ceil_div(@piece_size))
  sent
}

fn Transfer.next_piece_of(self, name: Str) -> Int {
  at = @of_each("name").find(json.quote(name)) else panic("they're a recipient")
  @view(name).int_at("recipients.{at}.next_piece")
}

fn Transfer.read_next_piece(self, name: Str) {
  number = @next_piece_of(name)
  reply = @download(name, number)
  if reply.status() != 200 { return }
  expect reply.body == @piece(number)
  from = number * @piece_size
  expect @ack(name, from, from + reply.body.size).status() == 200
}
