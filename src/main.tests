// These tests run the real server on a simulated network, disk and clock.
import json
import sim
import tasks
import server/access_test { Customer }
import server/request_search
import server/scenarios {
  Reply, TestClient, anonymous, as_user, becomes_true, checkpoint, count_files_containing, kill,
  start, wait,
}
import server/two_worlds

with scenarios

const senders: [Str] = ["studio", "rival", "avocet", "bittern"]

const partners: [Str] = [
  "paris", "rome", "oslo", "tokyo", "lima", "a/b", "avocet-partner", "bittern-partner",
]

pub fn token_of(name: Str) -> Text { "a-long-token-for-{name}" }

// The disk has room for four pieces.
pub fn with_server(scene: fn()) {
  lines = senders.map(name => "{name} 1 {token_of(name)}\n")
    + partners.map(name => "{name} 0 {token_of(name)}\n")
  scenarios.run(main, settings: ["DISK=16"], files: [("tokens.txt", lines.join(""))], scene)
}

fn person(name: Str) -> TestClient {
  as_user(name).with_header("authorization", "Bearer {token_of(name)}")
}

fn new_transfer(
  recipients: List<Text>,
  size: Int = 38,
  piece_size: Int = 4,
  allowance: Int = 20,
) -> Text {
  json.object()
    .put("name", "voices.wav")
    .put("size", size)
    .put("piece_size", piece_size)
    .put("recipients", recipients)
    .put("allowance_seconds", allowance)
    .finish()
}

fn try_open(body: Str) -> Reply { person("studio").post("/transfers", body) }

// Ten pieces of 4 bytes, except that the last has 2.
const recording = "<aa><bb><cc><dd><ee><ff><gg><hh><ii><j"

fn piece_of(number: Int) -> Text { recording[number * 4..min(number * 4 + 4, recording.size)] }

// Opens a transfer of the recording, and returns its path.
fn open(recipients: List<Text>) -> Text {
  "/transfers/{try_open(new_transfer(recipients)).text_at("id")}"
}

fn put(path: Str, number: Int, body: Str) -> Reply {
  person("studio").call_with_bytes("PUT", "{path}/pieces/{number}", body)
}

fn send(path: Str, from: Int, to: Int) {
  for number in from..to { expect put(path, number, piece_of(number)).status() == 204 }
}

fn ack(path: Str, name: Str, from: Int, to: Int) -> Reply {
  person(name).post("{path}/acks", json.object().put("from", from).put("to", to).finish())
}

test "each person can play only their own part" {
  with_server(() => {
    path = open(["paris", "rival"])
    send(path, 0, 1)
    expect person("rome").get(path).status() == 404
    expect person("rome").get("{path}/pieces/0").status() == 404
    expect ack(path, "rome", 0, 4).status() == 404
    expect ack(path, "studio", 0, 4).status() == 403
    expect person("rival").call_with_bytes("PUT", "{path}/pieces/1", "<xx>").status() == 403
  })
}

// Restarts with just these people, who have these roles.
pub fn start_with(people: [(Str, Int)]) {
  lines = people.map(((name, role)) => "{name} {role} {token_of(name)}\n")
  scenarios.write_file("tokens.txt", lines.join(""))
  start([])
}

// A sender and its partner, in the middle of a transfer.
fn set_up_customer(name: Str) -> Customer {
  (sender, partner) = (person(name), person("{name}-partner"))
  opened = sender.post("/transfers", new_transfer(["{name}-partner"], size: 3, piece_size: 1))
  path = "/transfers/{opened.text_at("id")}"
  for number in 0..2 { _ = sender.put("{path}/pieces/{number}", "a", :text) }
  _ = partner.get("{path}/pieces/1")
  _ = partner.post("{path}/acks", `{"from":0,"to":1}`)
  _ = sender.put("{path}/recipients/{name}", "")
  _ = sender.delete("{path}/recipients/{name}")
  _ = sender.put("{path}/embargo", "")
  _ = sender.delete("{path}/embargo")
  Customer { people: [sender, partner] }
}

test "each route keeps one sender's transfers from another's people" {
  set_time_limit(5m)

  // A sender may name anyone on the relay, and any transfer changes the others' shares of the disk.
  // The tests of outsiders and of the list cover what those exceptions leave out.
  access_test.run(with_server, set_up_customer, [
    :shared("POST /transfers"),
    :shared_input("PUT /transfers/:id/recipients/:name*", "name"),
    :shared_table("transfers"),
    :shared_reply("GET /transfers"),
    :shared_reply("GET /transfers/:id"),
  ])
}

test "an outsider can't use any of a transfer's routes, or change it" {
  with_server(() => {
    path = open(["paris"])
    send(path, 0, 1)
    before = person("paris").get(path).body
    for (outsider, status) in [
      (person("rival"), 404),
      (anonymous(), 401),
      (person("nobody"), 401),
    ] {
      expect outsider.get(path).status() == status
      expect outsider.get("{path}/pieces/0").status() == status
      expect outsider.put("{path}/pieces/1", "<xx>", :text).status() == status
      expect outsider.post("{path}/next", "").status() == status
      expect outsider.post("{path}/acks", `{"from":0,"to":4}`).status() == status
      expect outsider.post("{path}/ready", "").status() == status
      expect outsider.put("{path}/recipients/rival", "").status() == status
      expect outsider.delete("{path}/recipients/paris").status() == status
      expect outsider.put("{path}/embargo", "").status() == status
      expect outsider.delete("{path}/embargo").status() == status
      expect outsider.delete(path).status() == status
    }

    expect person("paris").get(path).body == before
  })
}

// A new transfer's share shows how many others are active.
const opening: [Str] = ["POST /transfers"]

fn outsiders() -> List<TestClient> { [person("rival"), person("rome"), anonymous()] }

// The library can't make up these requests by itself.
fn pry_into(opened: Reply) {
  path = "/transfers/{opened.text_at("id")}"
  for outsider in outsiders() {
    _ = outsider.put("{path}/pieces/0", "<xx>", :text)
    _ = outsider.post("{path}/acks", `{"from":0,"to":4}`)
    _ = outsider.post("{path}/ready", "")
    _ = outsider.put("{path}/recipients/rome", "")
    _ = outsider.delete("{path}/recipients/paris")
    _ = outsider.put("{path}/embargo", "")
    _ = outsider.delete("{path}/embargo")
  }
}

test "someone with no active transfer can't tell that another exists" {
  two_worlds.run(with_server, worlds => {
    pry_into(worlds.secretly(person("paris"), outsiders(), () => try_open(new_transfer(["paris"]))))
  }, except: opening)
}

test "those who share the disk with a transfer can't tell what it is, or who it's for" {
  two_worlds.run(with_server, worlds => {
    expect person("rival").post("/transfers", new_transfer(["rome"])).status() == 201
    opened = worlds.secretly_either(
      person("paris"),
      outsiders(),
      () => try_open(new_transfer(["paris"])),
      () => try_open(new_transfer(["paris", "oslo"], size: 99).replace("voices", "sequel")),
    )
    pry_into(opened)
  })
}

test "no sequence of requests breaks a rule" (seed: request_search.Seed) {
  request_search.run(with_server, seed, set_up_customer)
}
