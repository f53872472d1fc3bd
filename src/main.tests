// These tests run the real server on a simulated network, disk and clock.
import json
import sim
import tasks
import server/access_test { Customer }
import server/request_search
import server/scenarios {
  Reply, TestClient, anonymous, as_user, becomes_true, checkpoint, count_files_containing, kill,
  start, wait,
}
import server/two_worlds

with scenarios

const senders: [Str] = ["studio", "rival", "avocet", "bittern"]

const partners: [Str] = [
  "paris", "rome", "oslo", "tokyo", "lima", "a/b", "avocet-partner", "bittern-partner",
]

pub fn token_of(name: Str) -> Text { "a-long-token-for-{name}" }

// The disk has room for four pieces.
pub fn with_server(scene: fn()) {
  lines = senders.map(name => "{name} 1 {token_of(name)}\n")
    + partners.map(name => "{name} 0 {token_of(name)}\n")
  scenarios.run(main, settings: ["DISK=16"], files: [("tokens.txt", lines.join(""))], scene)
}

fn person(name: Str) -> TestClient {
  as_user(name).with_header("authorization", "Bearer {token_of(name)}")
}

fn new_transfer(
  recipients: List<Text>,
  size: Int = 38,
  piece_size: Int = 4,
  allowance: Int = 20,
) -> Text {
  json.object()
    .put("name", "voices.wav")
    .put("size", size)
    .put("piece_size", piece_size)
    .put("recipients", recipients)
    .put("allowance_seconds", allowance)
    .finish()
}

fn try_open(body: Str) -> Reply { person("studio").post("/transfers", body) }

// Ten pieces of 4 bytes, except that the last has 2.
const recording = "<aa><bb><cc><dd><ee><ff><gg><hh><ii><j"

fn piece_of(number: Int) -> Text { recording[number * 4..min(number * 4 + 4, recording.size)] }

// Opens a transfer of the recording, and returns its path.
fn open(recipients: List<Text>) -> Text {
  "/transfers/{try_open(new_transfer(recipients)).text_at("id")}"
}

fn put(path: Str, number: Int, body: Str) -> Reply {
  person("studio").call_with_bytes("PUT", "{path}/pieces/{number}", body)
}

fn send(path: Str, from: Int, to: Int) {
  for number in from..to { expect put(path, number, piece_of(number)).status() == 204 }
}

fn ack(path: Str, name: Str, from: Int, to: Int) -> Reply {
  person(name).post("{path}/acks", json.object().put("from", from).put("to", to).finish())
}

fn ready(path: Str, name: Str) -> Reply { person(name).post("{path}/ready", "") }

fn ask(path: Str) -> Reply { person("studio").post("{path}/next", "") }

test "each person can play only their own part" {
  with_server(() => {
    path = open(["paris", "rival"])
    send(path, 0, 1)
    expect person("rome").get(path).status() == 404
    expect person("rome").get("{path}/pieces/0").status() == 404
    expect ack(path, "rome", 0, 4).status() == 404
    expect ack(path, "studio", 0, 4).status() == 403
    expect person("rival").call_with_bytes("PUT", "{path}/pieces/1", "<xx>").status() == 403
  })
}

// Sends each of these pieces, which one recipient downloads and acknowledges. Returns what they
// got.
fn deliver(path: Str, name: Str, from: Int, to: Int) -> Text {
  var joined = ""
  for number in from..to {
    send(path, number, number + 1)
    joined.add(person(name).get("{path}/pieces/{number}").body)
    expect ack(path, name, number * 4, from * 4 + joined.size).status() == 200
  }

  joined
}

// Rome has the first piece. Paris has that and the next four, which fill the disk.
fn open_stalled_by_rome() -> Text {
  path = open(["paris", "rome"])
  _ = deliver(path, "paris", 0, 1)
  _ = ack(path, "rome", 0, 4)
  _ = deliver(path, "paris", 1, 5)
  path
}

// Its allowance is one second.
fn open_impatient(recipients: List<Text>, size: Int, piece_size: Int) -> Text {
  "/transfers/{try_open(new_transfer(recipients, size, piece_size, allowance: 1)).text_at("id")}"
}

// The sender asks five times a second, and sends what it's told to. Returns those pieces' numbers.
fn keep_asking(path: Str, time: Duration) -> List<Int> {
  var uploaded = List<Int>()
  for _ in 0..time.ms() / 200 {
    told = ask(path)
    if told.text_at("step") == "send" {
      expect put(path, told.int_at("piece"), "a".repeat(told.int_at("size"))).status() == 204
      uploaded.push(told.int_at("piece"))
    }

    wait(200ms)
  }

  uploaded
}

// Returns the pass, and where the held bytes begin and end.
fn window(path: Str) -> (Int, Int, Int) {
  shown = person("studio").get(path)
  (shown.int_at("pass"), shown.int_at("held_from"), shown.int_at("held_to"))
}

// Returns one field of each recipient, as JSON.
fn of_each(path: Str, field: Str) -> List<Text> {
  shown = person("studio").get(path)
  List.filled_by(shown.int_at("recipients.size"), at => shown.json_at("recipients.{at}.{field}"))
}

// Two pieces fill the disk. Tokyo has both, and Rome has neither.
fn open_for_rome_and_tokyo() -> Text {
  start(["DISK=20"])
  path = open_impatient(["rome", "tokyo"], size: 100, piece_size: 10)
  expect keep_asking(path, 400ms) == [0, 1]
  expect ack(path, "tokyo", 0, 20).status() == 200
  path
}

// The first holds the whole disk for Paris, in pieces of 100. The second needs 500 for a piece.
fn open_two_on_a_full_disk() -> (Text, Text) {
  start(["DISK=1000"])
  first = open_impatient(["paris"], size: 2000, piece_size: 100)
  expect keep_asking(first, 2s).size == 10
  (first, open_impatient(["rome"], size: 2000, piece_size: 500))
}

fn add(path: Str, name: Str, by: Str = "studio") -> Reply {
  person(by).put("{path}/recipients/{name}", "")
}

// Four pieces of 10 bytes.
const dubbing = "<aaaaaaaa><bbbbbbbb><cccccccc><dddddddd>"

fn dubbing_piece(number: Int) -> Text { dubbing[number * 10..number * 10 + 10] }

// The disk has room for two of its pieces, and those have been sent.
fn open_dubbing(recipients: List<Text>) -> Text {
  start(["DISK=20"])
  path = "/transfers/{try_open(new_transfer(recipients, 40, 10, 600)).text_at("id")}"
  for number in 0..2 {
    expect put(path, number, dubbing_piece(number)).status() == 204
  }

  path
}

fn drop(path: Str, name: Str, by: Str = "studio") -> Reply {
  person(by).delete("{path}/recipients/{name}")
}

// Restarts with just these people, who have these roles.
pub fn start_with(people: [(Str, Int)]) {
  lines = people.map(((name, role)) => "{name} {role} {token_of(name)}\n")
  scenarios.write_file("tokens.txt", lines.join(""))
  start([])
}

fn place(path: Str, by: Str = "studio") -> Reply { person(by).put("{path}/embargo", "") }

fn lift(path: Str, by: Str = "studio") -> Reply { person(by).delete("{path}/embargo") }

fn is_embargoed(view: Reply) -> Bool {
  expect view.status() == 200 and view.json_at("embargoed") is "true" | "false"
  view.json_at("embargoed") == "true"
}

test "every view shows an embargo, and placing or lifting it again changes nothing" {
  with_server(() => {
    opened = try_open(new_transfer(["paris", "rome"]))
    path = "/transfers/{opened.text_at("id")}"
    expect opened.json_at("embargoed") == "false"
    send(path, 0, 1)
    before = person("paris").get(path).body

    placed = place(path)
    expect is_embargoed(placed) and place(path).body == placed.body
    expect person("paris").get(path).body == placed.body
    expect person("paris").get("/transfers").json_at("transfers.0.embargoed") == "true"
    for _ in 0..2 {
      lifted = lift(path)
      expect not is_embargoed(lifted) and lifted.body == before
    }
  })
}

test "only the sender can place or lift an embargo" {
  with_server(() => {
    path = open_dubbing(["paris", "avocet"])
    for (method, is_placed) in [("PUT", false), ("DELETE", true)] {
      if is_placed { _ = place(path) }
      for recipient in ["paris", "avocet"] {
        expect person(recipient).call(method, "{path}/embargo", "").status() == 403
      }

      for outsider in ["lima", "rival"] {
        refused = person(outsider).call(method, "{path}/embargo", "")
        expect refused.status() == 404
        expect refused.body == person(outsider).call(method, "/transfers/none/embargo", "").body
      }

      expect is_embargoed(person("paris").get(path)) == is_placed
    }

    start_with([("studio", 0), ("paris", 0)])
    expect lift(path).status() == 403
  })
}

test "under an embargo, a transfer keeps its share and takes every other call" {
  with_server(() => {
    (path, other) = (open(["paris", "rome"]), open(["oslo"]))
    expect place(path).int_at("share") == 8 and person("oslo").get(other).int_at("share") == 8
    expect deliver(other, "oslo", 0, 1) == piece_of(0)
    send(path, 0, 2)
    expect put(path, 2, piece_of(2)).text_at("error") == "no_room"
    for view in [add(path, "tokyo"), ready(path, "tokyo"), ack(path, "paris", 0, 4)] {
      expect is_embargoed(view)
    }

    expect drop(path, "rome").status() == 204 and drop(path, "tokyo", by: "tokyo").status() == 204
    send(path, 2, 3)
    expect is_embargoed(person("paris").get(path)) and window(path) == (1, 4, 12)
    expect person("studio").delete(path).status() == 204
  })
}

test "nobody is deferred for an embargo, and a stall counts again once it's lifted" {
  with_server(() => {
    path = open_for_rome_and_tokyo()
    _ = [ask(path), place(path)]
    expect keep_asking(path, 5s).is_empty() and of_each(path, "stalled_seconds") == ["0", "0"]
    wait(10s)
    _ = lift(path)
    expect keep_asking(path, 800ms).is_empty() and window(path) == (1, 0, 20)

    // Lifting it again doesn't end the sender's wait.
    wait(1s)
    _ = lift(path)
    expect ask(path).text_at("step") == "send" and of_each(path, "pass") == ["2", "1"]
  })
}

test "another transfer's wait for the disk defers nobody who is under an embargo" {
  with_server(() => {
    (first, second) = open_two_on_a_full_disk()
    _ = place(first)
    expect keep_asking(second, 5s).is_empty() and window(first) == (1, 0, 1000)
    wait(10s)
    _ = lift(first)
    expect keep_asking(second, 800ms).is_empty() and window(first) == (1, 0, 1000)
    expect keep_asking(second, 1s) == [0] and window(first) == (2, 0, 0)
  })
}

test "nobody is deferred for the sake of a transfer that's under an embargo" {
  with_server(() => {
    (first, second) = open_two_on_a_full_disk()
    _ = [ask(second), place(second)]
    expect keep_asking(second, 5s).is_empty() and ask(second).text_at("step") == "wait_for_disk"
    wait(10s)
    _ = lift(second)
    expect keep_asking(second, 800ms).is_empty() and window(first) == (1, 0, 1000)
    expect keep_asking(second, 1s) == [0] and window(first) == (2, 0, 0)
  })
}

test "an embargo that races with a waiting sender lets nobody be deferred after it" {
  with_server(() => {
    path = open_stalled_by_rome()
    _ = ask(path)
    wait(21s)
    (placed, _) = simulate(only: [], () => tasks.all(() => place(path), () => ask(path)))
    expect is_embargoed(placed) and placed.body == person("rome").get(path).body
  })
}

// The disk has room for two of its four pieces, and this many have been sent.
fn open_take(pieces_sent: Int) -> Text {
  start(["DISK=20"])
  path = "/transfers/{try_open(new_transfer(["paris", "rome"], 40, 10, 600)).text_at("id")}"
  for number in 0..pieces_sent {
    expect put(path, number, dubbing_piece(number)).status() == 204
  }

  path
}

fn is_withheld(reply: Reply) -> Bool {
  reply.status() == 409 and reply.text_at("error") == "embargoed"
}

test "under an embargo, nobody gets a piece or part of one, and other refusals are as before" {
  with_server(() => {
    path = open_take(pieces_sent: 1)
    tag = person("paris").get("{path}/pieces/0").header("etag")
    _ = [place(path), place(path)]
    for reader in [person("paris"), person("studio")] {
      resuming = reader.with_header("if-range", tag).with_header("range", "bytes=1-2")
      for client in [reader, resuming, reader.with_header("if-none-match", tag)] {
        expect is_withheld(client.get("{path}/pieces/0"))
        expect client.call("HEAD", "{path}/pieces/0", "").status() == 409
      }

      expect reader.get("{path}/pieces/1").text_at("error") == "not_sent"
      expect reader.get("{path}/pieces/4").status() == 404
    }

    expect person("lima").get("{path}/pieces/0").status() == 404
    _ = [lift(path), lift(path)]
    expect person("paris").get("{path}/pieces/0").body == dubbing_piece(0)
  })
}

test "an embargo covers later pieces and newcomers, and both it and its end outlast a crash" {
  with_server(() => {
    path = open_take(pieces_sent: 0)
    _ = place(path)
    for number in 0..2 {
      expect put(path, number, dubbing_piece(number)).status() == 204
    }

    expect add(path, "tokyo").status() == 200
    names = ["paris", "rome", "tokyo"]
    kill()
    start(["DISK=20"])
    for name in names { expect is_withheld(person(name).get("{path}/pieces/0")) }

    _ = lift(path)
    kill()
    start(["DISK=20"])
    for name in names {
      expect person(name).get("{path}/pieces/0").body == dubbing_piece(0)
    }
  })
}

// Returns the reply, and the milliseconds that it took.
fn timed_get(name: Str, path: Str) -> (Reply, Int) {
  began = checkpoint().at
  reply = person(name).get(path)
  (reply, checkpoint().at - began)
}

test "a download that waits is answered as soon as the embargo is lifted" {
  with_server(() => {
    path = open_take(pieces_sent: 1)
    _ = place(path)
    (refused, waited) = timed_get("paris", "{path}/pieces/0?wait=1")
    expect is_withheld(refused) and 1000 <= waited < 1500

    ((reply, took), _) = tasks.all(
      () => timed_get("rome", "{path}/pieces/0?wait=20"),
      () => {
        wait(2s)
        lift(path)
      },
    )

    expect reply.body == dubbing_piece(0) and 2000 <= took < 2500
  })
}

test "a wait that began before an embargo doesn't get a piece that arrives under it" {
  with_server(() => {
    path = open_take(pieces_sent: 1)
    ((reply, took), _) = tasks.all(
      () => timed_get("paris", "{path}/pieces/1?wait=3"),
      () => {
        wait(1s)
        _ = place(path)
        expect put(path, 1, dubbing_piece(1)).status() == 204
      },
    )

    expect is_withheld(reply) and 3000 <= took < 3500
  })
}

test "a wait under an embargo ends in 404 as soon as its recipient is dropped, or it's canceled" {
  with_server(() => {
    path = open_take(pieces_sent: 1)
    _ = place(path)
    removed = each("{path}/recipients/rome", path)
    ((reply, took), _) = tasks.all(
      () => timed_get("rome", "{path}/pieces/0?wait=20"),
      () => {
        wait(2s)
        person("studio").delete(removed)
      },
    )

    expect reply.status() == 404 and took < 2500
  })
}

test "an embargo outlasts the end of its transfer, and holds for a newcomer's pass" {
  with_server(() => {
    start(["DISK=20"])
    path = "/transfers/{try_open(new_transfer(["paris"], 10, 10, 600)).text_at("id")}"
    expect put(path, 0, dubbing_piece(0)).status() == 204
    expect person("paris").get("{path}/pieces/0").body == dubbing_piece(0)
    _ = place(path)
    acknowledged = ack(path, "paris", 0, 10)
    expect is_embargoed(acknowledged) and acknowledged.json_at("complete") == "true"
    expect person("paris").get("{path}/pieces/0").status() == 410

    expect add(path, "rome").int_at("pass") == 2 and put(path, 0, dubbing_piece(0)).status() == 204
    expect is_withheld(person("rome").get("{path}/pieces/0"))
  })
}

test "whatever fails, an embargo that was accepted holds, and so does its end" {
  set_time_limit(5m)
  with_server(() => {
    path = open(["paris"])
    send(path, 0, 1)
    is_placing = each(true, false)
    if not is_placing { _ = place(path) }
    switched = simulate(() => if is_placing { place(path) } else { lift(path) })

    is_placed = is_embargoed(person("paris").get(path))
    if switched.end is :status(200) { expect is_placed == is_placing }
    reply = person("paris").get("{path}/pieces/0")
    expect if is_placed { is_withheld(reply) } else { reply.body == piece_of(0) }
  })
}

test "a download that races with an embargo is refused, unless it has begun" {
  with_server(() => {
    path = open(["paris"])
    send(path, 0, 1)
    (reply, later) = simulate(
      only: [],
      () => tasks.all(
        () => person("paris").get("{path}/pieces/0"),
        () => {
          expect is_embargoed(place(path))
          person("paris").get("{path}/pieces/0")
        },
      ),
    )

    expect is_withheld(reply) or reply.body == piece_of(0)
    expect is_withheld(later)
  })
}

// A stalled disk holds up one of the server's cores, so this tries until it reaches another.
fn call_past_the_stall(method: Str, path: Str) {
  studio = person("studio").with_timeout(1s)
  expect becomes_true(20s, () => studio.call(method, path, "").end is :status(200 | 204))
}

test "a download that found no embargo finishes, even if one is placed before its first byte" {
  with_server(() => {
    start(["DISK=1MiB", "STET_CORES=4"])
    (size, is_canceled) = (each(4, 200_000), each(false, true))
    path = open_impatient(["paris"], size, piece_size: size)
    expect put(path, 0, "a".repeat(size)).status() == 204
    scenarios.set_disk_fault(:stalled("data/blobs"))
    (reply, _) = tasks.all(
      () => person("paris").get("{path}/pieces/0"),
      () => {
        wait(1s)
        call_past_the_stall("PUT", "{path}/embargo")
        if is_canceled { call_past_the_stall("DELETE", path) }
        scenarios.set_disk_fault(:ok)
      },
    )

    expect reply.status() == 200 and reply.body == "a".repeat(size)
  })
}

fn open_as(sender: Str, recipient: Str, size: Int) -> Text {
  opened = person(sender).post("/transfers", new_transfer([recipient], size, 10, 600))
  "/transfers/{opened.text_at("id")}"
}

// Lima never reads, and holds all of the disk but 10 bytes.
fn open_hoard(disk: Int = 60, allowance: Int = 600) -> Text {
  start(["DISK={disk}"])
  path = "/transfers/{try_open(new_transfer(["lima"], disk - 10, 10, allowance)).text_at("id")}"
  for number in 0..disk / 10 - 1 { expect put(path, number, dubbing_piece(0)).status() == 204 }
  path
}

fn step_for(sender: Str, path: Str) -> Text {
  person(sender).post("{path}/next", "").text_at("step")
}

// The sender uploads a piece if it's told to. Returns whether one was accepted.
fn do_as_told(sender: Str, path: Str, upload_time: Duration = 0s) -> Bool {
  told = person(sender).post("{path}/next", "")
  if told.text_at("step") != "send" { return false }
  link = person(sender).with_slow_body(upload_time).with_timeout(2h)
  reply = link.put("{path}/pieces/{told.int_at("piece")}", "a".repeat(told.int_at("size")), :text)
  expect reply.status() == 204 or reply.text_at("error") == "no_room"
  reply.status() == 204
}

fn read_all(path: Str, name: Str) {
  arrived = person(name).get(path).int_at("held_to")
  if arrived > 0 { expect ack(path, name, 0, arrived).status() == 200 }
}

test "a busy transfer can't take the room that a slow upload was offered" {
  with_server(() => {
    _ = open_hoard()
    (busy, slow) = (open_as("studio", "paris", 1000), open_as("rival", "rome", 10))
    upload_time = each(2s, 100s)
    (is_accepted, _) = tasks.all(
      () => do_as_told("rival", slow, upload_time),
      () => {
        wait(upload_time * 3 / 4)
        _ = do_as_told("studio", busy)
      },
    )

    expect is_accepted and step_for("studio", busy) == "wait_for_disk"
    read_all(slow, "rome")
    expect step_for("studio", busy) == "send"
  })
}

test "a sender that never uploads loses its turn after 30 seconds, and nobody is deferred for that" {
  with_server(() => {
    hoard = open_hoard(allowance: 1)
    (busy, idle) = (open_as("studio", "paris", 1000), open_as("rival", "rome", 10))
    for _ in 0..28 {
      expect step_for("rival", idle) == "send" and step_for("studio", busy) == "wait_for_disk"
      expect put(busy, 0, dubbing_piece(0)).text_at("error") == "no_room"
      wait(1s)
    }

    wait(2100ms)
    expect step_for("rival", idle) == "wait_for_disk" and do_as_told("studio", busy)
    expect of_each(hoard, "pass") == ["1"]
  })
}

test "a turn lasts 30 seconds from the end of a long poll, and then it's the next sender's" {
  with_server(() => {
    _ = open_hoard()
    (busy, idle) = (open_as("studio", "paris", 1000), open_as("rival", "rome", 10))
    expect do_as_told("studio", busy)
    (told, _) = tasks.all(
      () => person("rival").post("{idle}/next?wait=20", ""),
      () => {
        wait(15s)
        read_all(busy, "paris")
      },
    )

    expect told.text_at("step") == "send"
    wait(28s)
    began = checkpoint().at
    expect person("studio").post("{busy}/next?wait=20", "").text_at("step") == "send"
    expect 1500 < checkpoint().at - began < 3500
  })
}

test "a sender keeps no room once its upload fails, or it has left, or the relay has restarted" {
  with_server(() => {
    _ = open_hoard()
    (busy, other) = (open_as("studio", "paris", 1000), open_as("rival", "rome", 10))
    expect step_for("rival", other) == "send" and step_for("studio", busy) == "wait_for_disk"
    match each(0..5) {
      0 => expect person("rival").put("{other}/pieces/0", "short", :text).status() == 400
      1 => {
        scenarios.set_disk_fault(:full)
        expect person("rival").put("{other}/pieces/0", dubbing_piece(0), :text).status() == 507
        scenarios.set_disk_fault(:ok)
      }
      2 => expect person("rival").delete(other).status() == 204
      3 => wait(31s)
      else => start(["DISK=60"])
    }

    expect do_as_told("studio", busy)
  })
}

fn open_in_small_pieces() -> Text {
  "/transfers/{try_open(new_transfer(["paris"], 1000, 5, 600)).text_at("id")}"
}

test "small pieces can't keep a large one from fitting, once someone is waiting for it" {
  with_server(() => {
    _ = open_hoard()
    (small, large) = (open_in_small_pieces(), open_as("rival", "rome", 10))
    is_awaited = each(true, false)
    if not is_awaited { _ = place(large, by: "rival") }
    expect do_as_told("studio", small) and step_for("rival", large) == "wait_for_disk"
    expect do_as_told("studio", small) and ack(small, "paris", 0, 5).status() == 200
    expect do_as_told("studio", small) == not is_awaited
    read_all(small, "paris")
    expect step_for("studio", small) == "wait_for_disk" and do_as_told("rival", large)
  })
}

test "a piece that wouldn't fit anyway holds up no smaller one" {
  with_server(() => {
    _ = open_hoard()
    start(["DISK=59"])
    (small, large) = (open_in_small_pieces(), open_as("rival", "rome", 10))
    for _ in 0..3 {
      expect step_for("rival", large) == "wait_for_disk" and do_as_told("studio", small)
      read_all(small, "paris")
    }
  })
}

test "an upload that has to give way to an earlier sender keeps its place" {
  with_server(() => {
    _ = open_hoard()
    (small, other) = (open_in_small_pieces(), open_in_small_pieces())
    large = open_as("rival", "rome", 10)
    expect do_as_told("studio", other) and step_for("rival", large) == "wait_for_disk"
    (is_accepted, _) = tasks.all(
      () => do_as_told("studio", small, upload_time: 8s),
      () => {
        wait(6s)
        read_all(other, "paris")
        expect do_as_told("rival", large)
      },
    )

    expect not is_accepted
    last = open_as("rival", "oslo", 10)
    read_all(large, "rome")
    expect step_for("rival", last) == "wait_for_disk" and do_as_told("studio", small)
  })
}

// A sender whose file is too long to finish, and whose recipient reads now and then.
data Rival { path: Text, piece_size: Int, upload_time: Duration, read_time: Duration }

fn pieces_sent(rivals: [Rival]) -> List<Int> {
  rivals.map(rival => window(rival.path).2 / rival.piece_size)
}

fn Rival.keep_reading(self) {
  while tasks.sleep(@read_time) is :woke {
    (_, from, to) = window(@path)
    if from < to { _ = ack(@path, "paris", 0, from + @piece_size) }
  }
}

// Does as it's told until one more of its pieces is accepted.
fn Rival.send_a_piece(self, rivals: [Rival]) {
  began = checkpoint().at
  var refusals = 0
  loop {
    _ = ask(@path)
    before = pieces_sent(rivals)
    while person("studio").post("{@path}/next?wait=20", "").text_at("step") != "send" {
      expect checkpoint().at - began < 300_000
    }

    // Wherever such a piece fits, so does this one, but they can't both have the room.
    for at, sent in pieces_sent(rivals) {
      size = rivals[at].piece_size
      if size >= @piece_size and size + @piece_size > 10 { expect sent - before[at] <= 1 }
    }

    if do_as_told("studio", @path, @upload_time) { return }
    refusals += 1
    expect refusals < rivals.size  // Each of the others may have come first.
  }
}

test "whatever their pieces and links, senders take turns, and each gets its room" (_seed: u64) {
  with_server(() => {
    _ = open_hoard(disk: 100)
    rivals = List.filled_by(sim.one_of([2, 3]), _ => {
      piece_size = sim.one_of([3, 5, 10, 10])
      Rival {
        path: "/transfers/{try_open(new_transfer(["paris"], 9000, piece_size, 600)).text_at("id")}",
        piece_size,
        upload_time: sim.one_of([0s, 0s, 4s, 40s]),
        read_time: sim.one_of([3s, 7s, 11s]),
      }
    })

    _ = tasks.cancel_when(
      () => tasks.map(rivals, rival => {
        while pieces_sent(rivals).any(sent => sent < 2) { rival.send_a_piece(rivals) }
      }),
      () => tasks.map(rivals, rival => rival.keep_reading()),
    )
  })
}

// A sender and its partner, in the middle of a transfer.
fn set_up_customer(name: Str) -> Customer {
  (sender, partner) = (person(name), person("{name}-partner"))
  opened = sender.post("/transfers", new_transfer(["{name}-partner"], size: 3, piece_size: 1))
  path = "/transfers/{opened.text_at("id")}"
  for number in 0..2 { _ = sender.put("{path}/pieces/{number}", "a", :text) }
  _ = partner.get("{path}/pieces/1")
  _ = partner.post("{path}/acks", `{"from":0,"to":1}`)
  _ = sender.put("{path}/recipients/{name}", "")
  _ = sender.delete("{path}/recipients/{name}")
  _ = sender.put("{path}/embargo", "")
  _ = sender.delete("{path}/embargo")
  Customer { people: [sender, partner] }
}

test "each route keeps one sender's transfers from another's people" {
  set_time_limit(5m)

  // A sender may name anyone on the relay, and any transfer changes the others' shares of the disk.
  // The tests of outsiders and of the list cover what those exceptions leave out.
  access_test.run(with_server, set_up_customer, [
    :shared("POST /transfers"),
    :shared_input("PUT /transfers/:id/recipients/:name*", "name"),
    :shared_table("transfers"),
    :shared_reply("GET /transfers"),
    :shared_reply("GET /transfers/:id"),
  ])
}

test "an outsider can't use any of a transfer's routes, or change it" {
  with_server(() => {
    path = open(["paris"])
    send(path, 0, 1)
    before = person("paris").get(path).body
    for (outsider, status) in [
      (person("rival"), 404),
      (anonymous(), 401),
      (person("nobody"), 401),
    ] {
      expect outsider.get(path).status() == status
      expect outsider.get("{path}/pieces/0").status() == status
      expect outsider.put("{path}/pieces/1", "<xx>", :text).status() == status
      expect outsider.post("{path}/next", "").status() == status
      expect outsider.post("{path}/acks", `{"from":0,"to":4}`).status() == status
      expect outsider.post("{path}/ready", "").status() == status
      expect outsider.put("{path}/recipients/rival", "").status() == status
      expect outsider.delete("{path}/recipients/paris").status() == status
      expect outsider.put("{path}/embargo", "").status() == status
      expect outsider.delete("{path}/embargo").status() == status
      expect outsider.delete(path).status() == status
    }

    expect person("paris").get(path).body == before
  })
}

// A new transfer's share shows how many others are active.
const opening: [Str] = ["POST /transfers"]

fn outsiders() -> List<TestClient> { [person("rival"), person("rome"), anonymous()] }

// The library can't make up these requests by itself.
fn pry_into(opened: Reply) {
  path = "/transfers/{opened.text_at("id")}"
  for outsider in outsiders() {
    _ = outsider.put("{path}/pieces/0", "<xx>", :text)
    _ = outsider.post("{path}/acks", `{"from":0,"to":4}`)
    _ = outsider.post("{path}/ready", "")
    _ = outsider.put("{path}/recipients/rome", "")
    _ = outsider.delete("{path}/recipients/paris")
    _ = outsider.put("{path}/embargo", "")
    _ = outsider.delete("{path}/embargo")
  }
}

test "someone with no active transfer can't tell that another exists" {
  two_worlds.run(with_server, worlds => {
    pry_into(worlds.secretly(person("paris"), outsiders(), () => try_open(new_transfer(["paris"]))))
  }, except: opening)
}

test "those who share the disk with a transfer can't tell what it is, or who it's for" {
  two_worlds.run(with_server, worlds => {
    expect person("rival").post("/transfers", new_transfer(["rome"])).status() == 201
    opened = worlds.secretly_either(
      person("paris"),
      outsiders(),
      () => try_open(new_transfer(["paris"])),
      () => try_open(new_transfer(["paris", "oslo"], size: 99).replace("voices", "sequel")),
    )
    pry_into(opened)
  })
}

test "no sequence of requests breaks a rule" (seed: request_search.Seed) {
  request_search.run(with_server, seed, set_up_customer)
}
