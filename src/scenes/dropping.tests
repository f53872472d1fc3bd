// Dropping a recipient, and adding them again.
import tasks
import server/scenarios { becomes_true, count_files_containing, kill, start, wait }
import ../main { start_with, with_server }
import ./helpers { no_transfer, open, person, timed }
import ./setups { open_four_pieces }

with scenarios

test "only the sender can drop another, and nobody can drop the last" {
  with_server(() => {
    transfer = open_four_pieces(["paris", "rome", "avocet", "a/b"])
    before = transfer.view("paris").body
    for name in ["rome", "studio", "lima", "nobody", "a%2Fb"] {
      for recipient in ["paris", "avocet"] {
        expect transfer.drop(name, by: recipient).status() == 403
      }

      for outsider in ["lima", "rival"] {
        refused = transfer.drop(name, by: outsider)
        expect refused.status() == 404
        expect refused.body == no_transfer.drop(name, by: outsider).body
      }
    }

    for name in ["studio", "lima", "nobody"] { expect transfer.drop(name).status() == 404 }
    expect transfer.view("paris").body == before

    for name in ["rome", "a%2Fb", "avocet"] { expect transfer.drop(name).status() == 204 }
    for by in ["studio", "paris"] {
      refused = transfer.drop("paris", by)
      expect refused.status() == 409 and refused.text_at("error") == "last_recipient"
    }
  })
}

test "a recipient who leaves is an outsider, and a newcomer if they're added again" {
  with_server(() => {
    transfer = open_four_pieces(["paris", "rome"])
    _ = [transfer.ack("paris", 0, 20), transfer.ack("rome", 0, 5)]
    expect transfer.drop("rome", by: "rome").status() == 204
    expect transfer.window() == (1, 20, 20) and transfer.of_each("name") == [`"paris"`]
    expect transfer.step() == "send" and transfer.ask().int_at("piece") == 2
    expect becomes_true(10s, () => count_files_containing(transfer.piece(0)) == 0)

    refusals = [transfer.view("rome"), transfer.download("rome", 1), transfer.ack("rome", 0, 10)]
    for refused in refusals[..] + [transfer.ready("rome"), transfer.drop("rome")] {
      expect refused.status() == 404
    }

    expect person("rome").get("/transfers").int_at("transfers.size") == 0
    expect transfer.drop("paris").text_at("error") == "last_recipient"

    added = transfer.add("rome")
    expect added.text_at("recipients.1.status") == "deferred"
    expect added.json_at("recipients.1.acknowledged") == "[]"
    expect transfer.drop("paris").status() == 204
    kill()
    start(["DISK=20"])
    expect transfer.window() == (2, 0, 0) and transfer.view("paris").status() == 404
    expect transfer.finish(["rome"]) == [(2, 0), (2, 1), (2, 2), (2, 3)]
  })
}

test "dropping a partner who never came completes the transfer, and gives back its share" {
  with_server(() => {
    start(["DISK=20"])
    first = open(["paris", "rome"], size: 40, piece_size: 10, allowance: 1)
    for _ in 0..20 {
      _ = first.keep_asking(200ms)
      _ = first.ack("paris", 0, first.window().2)
    }

    expect first.keep_asking(3s).is_empty() and first.window() == (2, 0, 20)
    second = open(["paris"], size: 40, piece_size: 10, allowance: 1)
    expect second.view("paris").int_at("share") == 10
    expect second.step() == "wait_for_disk"

    expect first.drop("rome").status() == 204
    expect first.view("paris").json_at("complete") == "true"
    expect first.step() == "done" and second.step() == "send"
    expect second.view("paris").int_at("share") == 20
  })
}

test "dropping the absent partner frees someone who is stuck behind two abandoned passes" {
  with_server(() => {
    first = open(["paris"])
    first.send(0, 3)
    second = open(["rome"])
    second.send(0, 1)
    _ = [second.ack("rome", 0, 4), second.add("oslo"), second.ready("oslo")]
    second.send(1, 2)
    expect second.keep_asking(25s).is_empty() and second.window() == (1, 4, 8)
    expect second.drop("rome").status() == 204
    expect second.deliver("oslo", 0, 10) == second.original()
  })
}

test "a partner who lost their copy is dropped and added, even once the transfer is complete" {
  with_server(() => {
    transfer = open_four_pieces(["paris", "rome"])
    _ = transfer.finish(["paris", "rome"])
    expect transfer.drop("paris").status() == 204 and transfer.step() == "done"
    expect transfer.add("paris").status() == 200
      and transfer.of_each("name") == [`"rome"`, `"paris"`]
    expect transfer.finish(["paris"]) == [(2, 0), (2, 1), (2, 2), (2, 3)]
  })
}

test "a sender who is dropped as a recipient stays the sender" {
  with_server(() => {
    transfer = open_four_pieces(["studio", "paris"])
    expect transfer.drop("studio").status() == 204 and transfer.ack("studio", 0, 10).status() == 403
    expect person("studio").get("/transfers").int_at("transfers.size") == 1
    expect transfer.finish(["paris"]) == [(1, 2), (1, 3)]
  })
}

test "a wait ends in 404 once its recipient is dropped, even if they're added again at once" {
  with_server(() => {
    transfer = open(["paris", "rome", "studio"])
    is_added_again = each(false, true)
    ((dropped, took), sender, _) = tasks.all(
      () => timed(() => transfer.download("rome", 0, wait_seconds: 20)),
      () => transfer.download("studio", 0, wait_seconds: 20).body,
      () => {
        wait(3s)
        _ = [transfer.drop("studio"), transfer.drop("rome")]
        if is_added_again { _ = transfer.add("rome") }
        wait(3s)
        transfer.send(0, 1)
      },
    )

    expect dropped.status() == 404 and took < 3500 and sender == transfer.piece(0)
    expect transfer.download("rome", 0).status() == if is_added_again { 200 } else { 404 }
  })
}

test "a download that races with its recipient's drop gets the piece, or 404" {
  with_server(() => {
    transfer = open(["paris", "rome"])
    transfer.send(0, 1)
    _ = transfer.ack("paris", 0, 4)
    (reply, _) = simulate(
      only: [],
      () => tasks.all(() => transfer.download("rome", 0), () => transfer.drop("rome")),
    )
    expect (reply.status() == 200 and reply.body == "<aa>") or reply.status() == 404
  })
}

test "a dropped recipient can't get a view by repeating a request" {
  with_server(() => {
    transfer = open_four_pieces(["paris", "rome"])
    rome = person("rome").with_header("idempotency-key", "a-key-that-rome-chose")
    (route, body) = each(("acks", `{"from":0,"to":4}`), ("ready", ""))
    for _ in 0..2 {
      expect rome.post("{transfer.path}/{route}", body).status() == 200
    }

    expect transfer.drop("rome").status() == 204
    expect rome.post("{transfer.path}/{route}", body).status() == 404
  })
}

test "a recipient whose token is gone can still be dropped, but not added again" {
  with_server(() => {
    transfer = open(["paris", "rome"])
    start_with([("studio", 1), ("paris", 0)])
    expect transfer.add("rome").status() == 200 and transfer.drop("rome").status() == 204
    expect transfer.add("rome").text_at("error") == "unknown_recipient"
  })
}

test "a sender who may no longer send can drop only themselves" {
  with_server(() => {
    transfer = open(["paris", "studio"])
    start_with([("studio", 0), ("paris", 0), ("rome", 0)])
    expect transfer.add("rome").status() == 403 and transfer.drop("paris").status() == 403
    expect transfer.drop("studio").status() == 204
  })
}

test "when both recipients leave at once, one of them stays" {
  with_server(() => {
    names = ["paris", "rome"]
    transfer = open(["paris", "rome"])
    statuses =
      simulate(only: [], () => tasks.map(names, name => transfer.drop(name, by: name).status()))
    expect statuses.sorted() == [204, 409] and transfer.of_each("name").size == 1
  })
}

test "whatever fails, an accepted addition or drop is kept, and the rest get the file" {
  set_time_limit(5m)
  with_server(() => {
    transfer = open(["paris", "rome"], size: 4)
    transfer.send(0, 1)
    _ = transfer.ack("paris", 0, 4)
    (dropped, added) = simulate(() => (transfer.drop("rome"), transfer.add("oslo")))
    if dropped.end is :status(204) { expect transfer.view("rome").status() == 404 }
    if added.end is :status(200) { expect transfer.view("oslo").status() == 200 }

    _ = [transfer.drop("rome"), transfer.add("oslo")]
    if transfer.step() == "send" { transfer.send(0, 1) }
    expect transfer.download("oslo", 0).body == transfer.piece(0)
    expect transfer.ack("oslo", 0, 4).json_at("complete") == "true"
  })
}
