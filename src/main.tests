// These tests run the real server on a simulated network, disk and clock.
import json
import sim
import tasks
import server/access_test { Customer }
import server/request_search
import server/scenarios {
  Reply, TestClient, anonymous, as_user, becomes_true, checkpoint, count_files_containing, kill,
  start, wait,
}
import server/two_worlds

with scenarios

const senders: [Str] = ["studio", "rival", "avocet", "bittern"]

const partners: [Str] = [
  "paris", "rome", "oslo", "tokyo", "lima", "a/b", "avocet-partner", "bittern-partner",
]

pub fn token_of(name: Str) -> Text { "a-long-token-for-{name}" }

// The disk has room for four pieces.
pub fn with_server(scene: fn()) {
  lines = senders.map(name => "{name} 1 {token_of(name)}\n")
    + partners.map(name => "{name} 0 {token_of(name)}\n")
  scenarios.run(main, settings: ["DISK=16"], files: [("tokens.txt", lines.join(""))], scene)
}

fn person(name: Str) -> TestClient {
  as_user(name).with_header("authorization", "Bearer {token_of(name)}")
}

fn new_transfer(
  recipients: List<Text>,
  size: Int = 38,
  piece_size: Int = 4,
  allowance: Int = 20,
) -> Text {
  json.object()
    .put("name", "voices.wav")
    .put("size", size)
    .put("piece_size", piece_size)
    .put("recipients", recipients)
    .put("allowance_seconds", allowance)
    .finish()
}

fn try_open(body: Str) -> Reply { person("studio").post("/transfers", body) }

// Ten pieces of 4 bytes, except that the last has 2.
const recording = "<aa><bb><cc><dd><ee><ff><gg><hh><ii><j"

fn piece_of(number: Int) -> Text { recording[number * 4..min(number * 4 + 4, recording.size)] }

// Opens a transfer of the recording, and returns its path.
fn open(recipients: List<Text>) -> Text {
  "/transfers/{try_open(new_transfer(recipients)).text_at("id")}"
}

fn put(path: Str, number: Int, body: Str) -> Reply {
  person("studio").call_with_bytes("PUT", "{path}/pieces/{number}", body)
}

fn send(path: Str, from: Int, to: Int) {
  for number in from..to { expect put(path, number, piece_of(number)).status() == 204 }
}

fn ack(path: Str, name: Str, from: Int, to: Int) -> Reply {
  person(name).post("{path}/acks", json.object().put("from", from).put("to", to).finish())
}

fn ask(path: Str) -> Reply { person("studio").post("{path}/next", "") }

test "each person can play only their own part" {
  with_server(() => {
    path = open(["paris", "rival"])
    send(path, 0, 1)
    expect person("rome").get(path).status() == 404
    expect person("rome").get("{path}/pieces/0").status() == 404
    expect ack(path, "rome", 0, 4).status() == 404
    expect ack(path, "studio", 0, 4).status() == 403
    expect person("rival").call_with_bytes("PUT", "{path}/pieces/1", "<xx>").status() == 403
  })
}

// Returns the pass, and where the held bytes begin and end.
fn window(path: Str) -> (Int, Int, Int) {
  shown = person("studio").get(path)
  (shown.int_at("pass"), shown.int_at("held_from"), shown.int_at("held_to"))
}

// Returns one field of each recipient, as JSON.
fn of_each(path: Str, field: Str) -> List<Text> {
  shown = person("studio").get(path)
  List.filled_by(shown.int_at("recipients.size"), at => shown.json_at("recipients.{at}.{field}"))
}

// Four pieces of 10 bytes.
const dubbing = "<aaaaaaaa><bbbbbbbb><cccccccc><dddddddd>"

fn dubbing_piece(number: Int) -> Text { dubbing[number * 10..number * 10 + 10] }

// Restarts with just these people, who have these roles.
pub fn start_with(people: [(Str, Int)]) {
  lines = people.map(((name, role)) => "{name} {role} {token_of(name)}\n")
  scenarios.write_file("tokens.txt", lines.join(""))
  start([])
}

fn place(path: Str, by: Str = "studio") -> Reply { person(by).put("{path}/embargo", "") }

fn open_as(sender: Str, recipient: Str, size: Int) -> Text {
  opened = person(sender).post("/transfers", new_transfer([recipient], size, 10, 600))
  "/transfers/{opened.text_at("id")}"
}

// Lima never reads, and holds all of the disk but 10 bytes.
fn open_hoard(disk: Int = 60, allowance: Int = 600) -> Text {
  start(["DISK={disk}"])
  path = "/transfers/{try_open(new_transfer(["lima"], disk - 10, 10, allowance)).text_at("id")}"
  for number in 0..disk / 10 - 1 { expect put(path, number, dubbing_piece(0)).status() == 204 }
  path
}

fn step_for(sender: Str, path: Str) -> Text {
  person(sender).post("{path}/next", "").text_at("step")
}

// The sender uploads a piece if it's told to. Returns whether one was accepted.
fn do_as_told(sender: Str, path: Str, upload_time: Duration = 0s) -> Bool {
  told = person(sender).post("{path}/next", "")
  if told.text_at("step") != "send" { return false }
  link = person(sender).with_slow_body(upload_time).with_timeout(2h)
  reply = link.put("{path}/pieces/{told.int_at("piece")}", "a".repeat(told.int_at("size")), :text)
  expect reply.status() == 204 or reply.text_at("error") == "no_room"
  reply.status() == 204
}

fn read_all(path: Str, name: Str) {
  arrived = person(name).get(path).int_at("held_to")
  if arrived > 0 { expect ack(path, name, 0, arrived).status() == 200 }
}

test "a busy transfer can't take the room that a slow upload was offered" {
  with_server(() => {
    _ = open_hoard()
    (busy, slow) = (open_as("studio", "paris", 1000), open_as("rival", "rome", 10))
    upload_time = each(2s, 100s)
    (is_accepted, _) = tasks.all(
      () => do_as_told("rival", slow, upload_time),
      () => {
        wait(upload_time * 3 / 4)
        _ = do_as_told("studio", busy)
      },
    )

    expect is_accepted and step_for("studio", busy) == "wait_for_disk"
    read_all(slow, "rome")
    expect step_for("studio", busy) == "send"
  })
}

test "a sender that never uploads loses its turn after 30 seconds, and nobody is deferred for that" {
  with_server(() => {
    hoard = open_hoard(allowance: 1)
    (busy, idle) = (open_as("studio", "paris", 1000), open_as("rival", "rome", 10))
    for _ in 0..28 {
      expect step_for("rival", idle) == "send" and step_for("studio", busy) == "wait_for_disk"
      expect put(busy, 0, dubbing_piece(0)).text_at("error") == "no_room"
      wait(1s)
    }

    wait(2100ms)
    expect step_for("rival", idle) == "wait_for_disk" and do_as_told("studio", busy)
    expect of_each(hoard, "pass") == ["1"]
  })
}

test "a turn lasts 30 seconds from the end of a long poll, and then it's the next sender's" {
  with_server(() => {
    _ = open_hoard()
    (busy, idle) = (open_as("studio", "paris", 1000), open_as("rival", "rome", 10))
    expect do_as_told("studio", busy)
    (told, _) = tasks.all(
      () => person("rival").post("{idle}/next?wait=20", ""),
      () => {
        wait(15s)
        read_all(busy, "paris")
      },
    )

    expect told.text_at("step") == "send"
    wait(28s)
    began = checkpoint().at
    expect person("studio").post("{busy}/next?wait=20", "").text_at("step") == "send"
    expect 1500 < checkpoint().at - began < 3500
  })
}

test "a sender keeps no room once its upload fails, or it has left, or the relay has restarted" {
  with_server(() => {
    _ = open_hoard()
    (busy, other) = (open_as("studio", "paris", 1000), open_as("rival", "rome", 10))
    expect step_for("rival", other) == "send" and step_for("studio", busy) == "wait_for_disk"
    match each(0..5) {
      0 => expect person("rival").put("{other}/pieces/0", "short", :text).status() == 400
      1 => {
        scenarios.set_disk_fault(:full)
        expect person("rival").put("{other}/pieces/0", dubbing_piece(0), :text).status() == 507
        scenarios.set_disk_fault(:ok)
      }
      2 => expect person("rival").delete(other).status() == 204
      3 => wait(31s)
      else => start(["DISK=60"])
    }

    expect do_as_told("studio", busy)
  })
}

fn open_in_small_pieces() -> Text {
  "/transfers/{try_open(new_transfer(["paris"], 1000, 5, 600)).text_at("id")}"
}

test "small pieces can't keep a large one from fitting, once someone is waiting for it" {
  with_server(() => {
    _ = open_hoard()
    (small, large) = (open_in_small_pieces(), open_as("rival", "rome", 10))
    is_awaited = each(true, false)
    if not is_awaited { _ = place(large, by: "rival") }
    expect do_as_told("studio", small) and step_for("rival", large) == "wait_for_disk"
    expect do_as_told("studio", small) and ack(small, "paris", 0, 5).status() == 200
    expect do_as_told("studio", small) == not is_awaited
    read_all(small, "paris")
    expect step_for("studio", small) == "wait_for_disk" and do_as_told("rival", large)
  })
}

test "a piece that wouldn't fit anyway holds up no smaller one" {
  with_server(() => {
    _ = open_hoard()
    start(["DISK=59"])
    (small, large) = (open_in_small_pieces(), open_as("rival", "rome", 10))
    for _ in 0..3 {
      expect step_for("rival", large) == "wait_for_disk" and do_as_told("studio", small)
      read_all(small, "paris")
    }
  })
}

test "an upload that has to give way to an earlier sender keeps its place" {
  with_server(() => {
    _ = open_hoard()
    (small, other) = (open_in_small_pieces(), open_in_small_pieces())
    large = open_as("rival", "rome", 10)
    expect do_as_told("studio", other) and step_for("rival", large) == "wait_for_disk"
    (is_accepted, _) = tasks.all(
      () => do_as_told("studio", small, upload_time: 8s),
      () => {
        wait(6s)
        read_all(other, "paris")
        expect do_as_told("rival", large)
      },
    )

    expect not is_accepted
    last = open_as("rival", "oslo", 10)
    read_all(large, "rome")
    expect step_for("rival", last) == "wait_for_disk" and do_as_told("studio", small)
  })
}

// A sender whose file is too long to finish, and whose recipient reads now and then.
data Rival { path: Text, piece_size: Int, upload_time: Duration, read_time: Duration }

fn pieces_sent(rivals: [Rival]) -> List<Int> {
  rivals.map(rival => window(rival.path).2 / rival.piece_size)
}

fn Rival.keep_reading(self) {
  while tasks.sleep(@read_time) is :woke {
    (_, from, to) = window(@path)
    if from < to { _ = ack(@path, "paris", 0, from + @piece_size) }
  }
}

// Does as it's told until one more of its pieces is accepted.
fn Rival.send_a_piece(self, rivals: [Rival]) {
  began = checkpoint().at
  var refusals = 0
  loop {
    _ = ask(@path)
    before = pieces_sent(rivals)
    while person("studio").post("{@path}/next?wait=20", "").text_at("step") != "send" {
      expect checkpoint().at - began < 300_000
    }

    // Wherever such a piece fits, so does this one, but they can't both have the room.
    for at, sent in pieces_sent(rivals) {
      size = rivals[at].piece_size
      if size >= @piece_size and size + @piece_size > 10 { expect sent - before[at] <= 1 }
    }

    if do_as_told("studio", @path, @upload_time) { return }
    refusals += 1
    expect refusals < rivals.size  // Each of the others may have come first.
  }
}

test "whatever their pieces and links, senders take turns, and each gets its room" (_seed: u64) {
  with_server(() => {
    _ = open_hoard(disk: 100)
    rivals = List.filled_by(sim.one_of([2, 3]), _ => {
      piece_size = sim.one_of([3, 5, 10, 10])
      Rival {
        path: "/transfers/{try_open(new_transfer(["paris"], 9000, piece_size, 600)).text_at("id")}",
        piece_size,
        upload_time: sim.one_of([0s, 0s, 4s, 40s]),
        read_time: sim.one_of([3s, 7s, 11s]),
      }
    })

    _ = tasks.cancel_when(
      () => tasks.map(rivals, rival => {
        while pieces_sent(rivals).any(sent => sent < 2) { rival.send_a_piece(rivals) }
      }),
      () => tasks.map(rivals, rival => rival.keep_reading()),
    )
  })
}

// A sender and its partner, in the middle of a transfer.
fn set_up_customer(name: Str) -> Customer {
  (sender, partner) = (person(name), person("{name}-partner"))
  opened = sender.post("/transfers", new_transfer(["{name}-partner"], size: 3, piece_size: 1))
  path = "/transfers/{opened.text_at("id")}"
  for number in 0..2 { _ = sender.put("{path}/pieces/{number}", "a", :text) }
  _ = partner.get("{path}/pieces/1")
  _ = partner.post("{path}/acks", `{"from":0,"to":1}`)
  _ = sender.put("{path}/recipients/{name}", "")
  _ = sender.delete("{path}/recipients/{name}")
  _ = sender.put("{path}/embargo", "")
  _ = sender.delete("{path}/embargo")
  Customer { people: [sender, partner] }
}

test "each route keeps one sender's transfers from another's people" {
  set_time_limit(5m)

  // A sender may name anyone on the relay, and any transfer changes the others' shares of the disk.
  // The tests of outsiders and of the list cover what those exceptions leave out.
  access_test.run(with_server, set_up_customer, [
    :shared("POST /transfers"),
    :shared_input("PUT /transfers/:id/recipients/:name*", "name"),
    :shared_table("transfers"),
    :shared_reply("GET /transfers"),
    :shared_reply("GET /transfers/:id"),
  ])
}

test "an outsider can't use any of a transfer's routes, or change it" {
  with_server(() => {
    path = open(["paris"])
    send(path, 0, 1)
    before = person("paris").get(path).body
    for (outsider, status) in [
      (person("rival"), 404),
      (anonymous(), 401),
      (person("nobody"), 401),
    ] {
      expect outsider.get(path).status() == status
      expect outsider.get("{path}/pieces/0").status() == status
      expect outsider.put("{path}/pieces/1", "<xx>", :text).status() == status
      expect outsider.post("{path}/next", "").status() == status
      expect outsider.post("{path}/acks", `{"from":0,"to":4}`).status() == status
      expect outsider.post("{path}/ready", "").status() == status
      expect outsider.put("{path}/recipients/rival", "").status() == status
      expect outsider.delete("{path}/recipients/paris").status() == status
      expect outsider.put("{path}/embargo", "").status() == status
      expect outsider.delete("{path}/embargo").status() == status
      expect outsider.delete(path).status() == status
    }

    expect person("paris").get(path).body == before
  })
}

// A new transfer's share shows how many others are active.
const opening: [Str] = ["POST /transfers"]

fn outsiders() -> List<TestClient> { [person("rival"), person("rome"), anonymous()] }

// The library can't make up these requests by itself.
fn pry_into(opened: Reply) {
  path = "/transfers/{opened.text_at("id")}"
  for outsider in outsiders() {
    _ = outsider.put("{path}/pieces/0", "<xx>", :text)
    _ = outsider.post("{path}/acks", `{"from":0,"to":4}`)
    _ = outsider.post("{path}/ready", "")
    _ = outsider.put("{path}/recipients/rome", "")
    _ = outsider.delete("{path}/recipients/paris")
    _ = outsider.put("{path}/embargo", "")
    _ = outsider.delete("{path}/embargo")
  }
}

test "someone with no active transfer can't tell that another exists" {
  two_worlds.run(with_server, worlds => {
    pry_into(worlds.secretly(person("paris"), outsiders(), () => try_open(new_transfer(["paris"]))))
  }, except: opening)
}

test "those who share the disk with a transfer can't tell what it is, or who it's for" {
  two_worlds.run(with_server, worlds => {
    expect person("rival").post("/transfers", new_transfer(["rome"])).status() == 201
    opened = worlds.secretly_either(
      person("paris"),
      outsiders(),
      () => try_open(new_transfer(["paris"])),
      () => try_open(new_transfer(["paris", "oslo"], size: 99).replace("voices", "sequel")),
    )
    pry_into(opened)
  })
}

test "no sequence of requests breaks a rule" (seed: request_search.Seed) {
  request_search.run(with_server, seed, set_up_customer)
}
