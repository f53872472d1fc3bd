// Who may see or change a transfer, and requests that the library makes up.
import server/access_test { Customer }
import server/request_search
import server/scenarios { Reply, TestClient, anonymous }
import server/two_worlds
import ../main { with_server }
import ./helpers { Transfer, open, person, try_open }

with scenarios

test "each person can play only their own part" {
  with_server(() => {
    transfer = open(["paris", "rival"])
    transfer.send(0, 1)
    expect transfer.view("rome").status() == 404
    expect transfer.download("rome", 0).status() == 404
    expect transfer.ack("rome", 0, 4).status() == 404
    expect transfer.ack("studio", 0, 4).status() == 403
    expect person("rival").call_with_bytes("PUT", transfer.piece_path(1), "<xx>").status() == 403
  })
}

test "an outsider can't use any of a transfer's routes, or change it" {
  with_server(() => {
    transfer = open(["paris"])
    transfer.send(0, 1)
    before = transfer.view("paris").body
    for (outsider, status) in [
      (person("rival"), 404),
      (anonymous(), 401),
      (person("nobody"), 401),
    ] {
      expect outsider.get(transfer.path).status() == status
      expect outsider.get(transfer.piece_path(0)).status() == status
      expect outsider.put(transfer.piece_path(1), "<xx>", :text).status() == status
      expect outsider.post("{transfer.path}/next", "").status() == status
      expect outsider.post("{transfer.path}/acks", `{"from":0,"to":4}`).status() == status
      expect outsider.post("{transfer.path}/ready", "").status() == status
      expect outsider.put("{transfer.path}/recipients/rival", "").status() == status
      expect outsider.delete("{transfer.path}/recipients/paris").status() == status
      expect outsider.put("{transfer.path}/embargo", "").status() == status
      expect outsider.delete("{transfer.path}/embargo").status() == status
      expect outsider.delete(transfer.path).status() == status
    }

    expect transfer.view("paris").body == before
  })
}

// A new transfer's share shows how many others are active.
const opening: [Str] = ["POST /transfers"]

fn outsiders() -> List<TestClient> { [person("rival"), person("rome"), anonymous()] }

// The library can't make up these requests by itself.
fn pry_into(opened: Reply) {
  transfer = Transfer.shown_in(opened)
  for outsider in outsiders() {
    _ = outsider.put(transfer.piece_path(0), "<xx>", :text)
    _ = outsider.post("{transfer.path}/acks", `{"from":0,"to":4}`)
    _ = outsider.post("{transfer.path}/ready", "")
    _ = outsider.put("{transfer.path}/recipients/rome", "")
    _ = outsider.delete("{transfer.path}/recipients/paris")
    _ = outsider.put("{transfer.path}/embargo", "")
    _ = outsider.delete("{transfer.path}/embargo")
  }
}

test "someone with no active transfer can't tell that another exists" {
  two_worlds.run(with_server, worlds => {
    pry_into(worlds.secretly(person("paris"), outsiders(), () => try_open(["paris"])))
  }, except: opening)
}

test "those who share the disk with a transfer can't tell what it is, or who it's for" {
  two_worlds.run(with_server, worlds => {
    expect try_open(["rome"], by: person("rival")).status() == 201
    opened = worlds.secretly_either(
      person("paris"),
      outsiders(),
      () => try_open(["paris"]),
      () => try_open(["paris", "oslo"], size: 99, name: "sequel.wav"),
    )
    pry_into(opened)
  })
}

// A sender and its partner, in the middle of a transfer.
fn set_up_customer(name: Str) -> Customer {
  partner = "{name}-partner"
  transfer = open([partner], size: 3, piece_size: 1, by: name)
  for number in 0..2 {
    _ = person(name).put(transfer.piece_path(number), "a", :text)
  }

  _ = transfer.download(partner, 1)
  _ = transfer.ack(partner, 0, 1)
  _ = transfer.add(name, by: name)
  _ = transfer.drop(name, by: name)
  _ = transfer.place_embargo(by: name)
  _ = transfer.lift_embargo(by: name)
  Customer { people: [person(name), person(partner)] }
}

test "each route keeps one sender's transfers from another's people" {
  set_time_limit(5m)

  // A sender may name anyone on the relay, and any transfer changes the others' shares of the disk.
  // The tests of outsiders and of the list cover what those exceptions leave out.
  access_test.run(with_server, set_up_customer, [
    :shared("POST /transfers"),
    :shared_input("PUT /transfers/:id/recipients/:name*", "name"),
    :shared_table("transfers"),
    :shared_reply("GET /transfers"),
    :shared_reply("GET /transfers/:id"),
  ])
}

test "no sequence of requests breaks a rule" (seed: request_search.Seed) {
  request_search.run(with_server, seed, set_up_customer)
}
