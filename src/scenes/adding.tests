// Adding a recipient to a transfer that's under way or complete.
import tasks
import server/scenarios { kill, start, wait }
import ../main { with_server }
import ./helpers { Transfer, no_transfer, open, person }
import ./setups { open_four_pieces }

with scenarios

test "a newcomer joins a pass that has discarded nothing, and its pieces are kept for them" {
  with_server(() => {
    transfer = open_four_pieces(["paris"])
    added = transfer.add("rome")
    expect added.status() == 200 and added.body == transfer.view("rome").body
    expect added.text_at("recipients.1.status") == "receiving"
    expect added.int_at("recipients.1.pass") == 1 and added.int_at("recipients.1.next_piece") == 0
    expect transfer.of_each("away") == ["false", "true"]
      and not transfer.ask().contains("restart_offset")
    expect person("rome").get("/transfers").int_at("transfers.size") == 1

    acknowledged = transfer.ack("paris", 0, 20)
    expect transfer.window() == (1, 0, 20) and transfer.add("paris").body == acknowledged.body
  })
}

test "only the sender can add, and only someone with a token" {
  with_server(() => {
    transfer = open_four_pieces(["paris", "avocet"])
    before = transfer.view("paris").body
    unknown = transfer.add("nobody")
    expect unknown.status() == 400 and unknown.text_at("error") == "unknown_recipient"
    for name in ["tokyo", "paris", "lima", "nobody", "a%2Fb"] {
      for recipient in ["paris", "avocet"] {
        expect transfer.add(name, by: recipient).status() == 403
      }

      for outsider in ["lima", "rival"] {
        refused = transfer.add(name, by: outsider)
        expect refused.status() == 404
        expect refused.body == no_transfer.add(name, by: outsider).body
      }
    }

    expect transfer.view("paris").body == before
    expect transfer.add("a%2Fb").text_at("recipients.2.name") == "a/b"
  })
}

// Tokyo was added after Paris and Rome had the first piece.
fn open_with_tokyo_added_late() -> Transfer {
  transfer = open_four_pieces(["paris"])
  _ = [transfer.add("rome"), transfer.ack("paris", 0, 20), transfer.ack("rome", 0, 10)]
  expect transfer.add("tokyo").text_at("recipients.2.status") == "deferred"
  transfer
}

test "a late newcomer outlasts a crash, and gets the file in the next pass" {
  with_server(() => {
    transfer = open_with_tokyo_added_late()
    expect transfer.of_each("away") == ["false", "false", "true"]
    expect transfer.ask().int_at("restart_offset") == 0
    before = transfer.view("tokyo").body
    kill()
    start(["DISK=20"])
    expect transfer.view("tokyo").body == before
    expect transfer.of_each("name") == [`"paris"`, `"rome"`, `"tokyo"`]
    expect transfer.finish(["paris", "rome", "tokyo"])
      == [(1, 2), (1, 3), (2, 0), (2, 1), (2, 2), (2, 3)]
    expect transfer.step() == "done"
  })
}

test "a complete transfer starts again for a newcomer, if it can have a share" {
  with_server(() => {
    transfer = open_with_tokyo_added_late()
    _ = transfer.finish(["paris", "rome", "tokyo"])
    before = transfer.view("paris").body
    second = open(["paris"], size: 40, piece_size: 11, allowance: 1)
    refused = transfer.add("lima")
    expect refused.status() == 409 and refused.text_at("error") == "share_too_small"
    expect transfer.view("paris").body == before
    expect second.view("paris").int_at("share") == 20

    expect second.cancel().status() == 204
    added = transfer.add("lima")
    expect added.json_at("complete") == "false" and added.int_at("share") == 20
    expect transfer.window() == (3, 0, 0) and transfer.step() == "send"
    expect transfer.of_each("status") == [`"done"`, `"done"`, `"done"`, `"receiving"`]
    expect transfer.put(0, "<AAAAAAAA>").text_at("error") == "piece_differs"
    expect transfer.finish(["lima"]) == [(3, 0), (3, 1), (3, 2), (3, 3)]
  })
}

test "an empty file stays complete, and needs no share for a newcomer" {
  with_server(() => {
    transfer = open(["paris"], size: 0, piece_size: 1, allowance: 1)
    _ = open(["paris"], size: 16, piece_size: 16, allowance: 1)
    added = transfer.add("rome")
    expect added.json_at("complete") == "true" and added.text_at("recipients.1.status") == "done"
    expect transfer.window() == (1, 0, 0) and transfer.step() == "done"
  })
}

test "no time counts for a newcomer's sake until they return" {
  with_server(() => {
    start(["DISK=20"])
    transfer = open(["paris"], size: 40, piece_size: 10, allowance: 1)
    expect transfer.keep_asking(400ms) == [0, 1]
    _ = [transfer.ack("paris", 0, 10), transfer.add("rome")]
    expect transfer.keep_asking(3s) == [2] and transfer.window() == (1, 10, 30)
    expect transfer.ready("rome").status() == 200
    expect transfer.keep_asking(600ms).is_empty() and transfer.window() == (1, 10, 30)
    expect transfer.keep_asking(2s) == [0, 1] and transfer.window() == (2, 0, 20)
    expect transfer.of_each("away") == ["true", "false"]
    expect transfer.of_each("acknowledged") == [`[{"from":0,"to":10}]`, "[]"]
  })
}

test "a newcomer isn't charged for another transfer's wait from before they were added" {
  with_server(() => {
    first = open(["paris"])
    first.send(0, 4)
    second = open(["rome"])
    expect second.step() == "wait_for_disk"
    wait(15s)
    expect first.add("oslo").status() == 200
    wait(10s)
    expect second.step() == "wait_for_disk" and first.of_each("pass") == ["2", "1"]
    wait(11s)
    expect second.step() == "send" and first.of_each("pass") == ["2", "2"]
  })
}

test "a newcomer gets the first piece, whichever wins a race with its last acknowledgment" {
  with_server(() => {
    transfer = open_four_pieces(["paris"])
    replies = simulate(only: [], () => tasks.map_index(3, i => {
      if i == 0 { transfer.ack("paris", 0, 10) } else { transfer.add("rome") }
    }))

    expect replies.all(reply => reply.status() == 200) and transfer.of_each("name").size == 2
    _ = transfer.finish(["paris", "rome"])
  })
}

test "a newcomer gets the file, whichever wins a race with the end of the transfer" {
  with_server(() => {
    transfer = open(["paris"], size: 4)
    transfer.send(0, 1)
    (acked, added) = simulate(
      only: [],
      () => tasks.all(() => transfer.ack("paris", 0, 4), () => transfer.add("rome")),
    )
    expect acked.status() == 200 and added.json_at("complete") == "false"
    if added.int_at("pass") == 2 { transfer.send(0, 1) }
    expect transfer.download("rome", 0).body == transfer.piece(0)
  })
}
