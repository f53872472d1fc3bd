// Placing and lifting an embargo, and what it does to downloads and to waits.
import tasks
import server/scenarios { Reply, becomes_true, kill, start, wait }
import ../main { start_with, with_server }
import ./helpers { Transfer, no_transfer, open, person, timed, try_open }
import ./setups {
  open_for_rome_and_tokyo, open_four_pieces, open_stalled_by_rome, open_two_on_a_full_disk,
}

with scenarios

fn is_embargoed(view: Reply) -> Bool {
  expect view.status() == 200 and view.json_at("embargoed") is "true" | "false"
  view.json_at("embargoed") == "true"
}

fn is_withheld(reply: Reply) -> Bool {
  reply.status() == 409 and reply.text_at("error") == "embargoed"
}

test "every view shows an embargo, and placing or lifting it again changes nothing" {
  with_server(() => {
    opened = try_open(["paris", "rome"])
    transfer = Transfer.shown_in(opened)
    expect opened.json_at("embargoed") == "false"
    transfer.send(0, 1)
    before = transfer.view("paris").body

    placed = transfer.place_embargo()
    expect is_embargoed(placed) and transfer.place_embargo().body == placed.body
    expect transfer.view("paris").body == placed.body
    expect person("paris").get("/transfers").json_at("transfers.0.embargoed") == "true"
    for _ in 0..2 {
      lifted = transfer.lift_embargo()
      expect not is_embargoed(lifted) and lifted.body == before
    }
  })
}

test "an embargo that's placed again under an old idempotency key only seems to be" {
  with_server(() => {
    transfer = open_four_pieces(["paris", "rome"], pieces_sent: 1)
    studio = person("studio").with_header("idempotency-key", "a-key-that-the-studio-chose")
    expect is_embargoed(studio.put("{transfer.path}/embargo", ""))
    expect not is_embargoed(transfer.lift_embargo())
    expect is_embargoed(studio.put("{transfer.path}/embargo", ""))
    expect not is_embargoed(transfer.view("paris"))
    expect transfer.download("paris", 0).body == transfer.piece(0)
  })
}

test "only the sender can place or lift an embargo" {
  with_server(() => {
    transfer = open_four_pieces(["paris", "avocet"])
    for (method, is_placed) in [("PUT", false), ("DELETE", true)] {
      if is_placed { _ = transfer.place_embargo() }
      for recipient in ["paris", "avocet"] {
        expect person(recipient).call(method, "{transfer.path}/embargo", "").status() == 403
      }

      for outsider in ["lima", "rival"] {
        refused = person(outsider).call(method, "{transfer.path}/embargo", "")
        expect refused.status() == 404
        expect refused.body == person(outsider).call(method, "{no_transfer.path}/embargo", "").body
      }

      expect is_embargoed(transfer.view("paris")) == is_placed
    }

    start_with([("studio", 0), ("paris", 0)])
    expect transfer.lift_embargo().status() == 403
  })
}

test "under an embargo, a transfer keeps its share and takes every other call" {
  with_server(() => {
    (transfer, other) = (open(["paris", "rome"]), open(["oslo"]))
    expect transfer.place_embargo().int_at("share") == 8 and other.view("oslo").int_at("share") == 8
    expect other.deliver("oslo", 0, 1) == other.piece(0)
    transfer.send(0, 2)
    expect transfer.offer(2).text_at("error") == "no_room"
    for view in [transfer.add("tokyo"), transfer.ready("tokyo"), transfer.ack("paris", 0, 4)] {
      expect is_embargoed(view)
    }

    expect transfer.drop("rome").status() == 204
      and transfer.drop("tokyo", by: "tokyo").status() == 204
    transfer.send(2, 3)
    expect is_embargoed(transfer.view("paris")) and transfer.window() == (1, 4, 12)
    expect transfer.cancel().status() == 204
  })
}

test "under an embargo, nobody gets a piece or part of one, and other refusals are as before" {
  with_server(() => {
    transfer = open_four_pieces(["paris", "rome"], pieces_sent: 1)
    tag = transfer.download("paris", 0).header("etag")
    _ = [transfer.place_embargo(), transfer.place_embargo()]
    for reader in [person("paris"), person("studio")] {
      resuming = reader.with_header("if-range", tag).with_header("range", "bytes=1-2")
      for client in [reader, resuming, reader.with_header("if-none-match", tag)] {
        expect is_withheld(client.get(transfer.piece_path(0)))
        expect client.call("HEAD", transfer.piece_path(0), "").status() == 409
      }

      expect reader.get(transfer.piece_path(1)).text_at("error") == "not_sent"
      expect reader.get(transfer.piece_path(4)).status() == 404
    }

    expect transfer.download("lima", 0).status() == 404
    _ = [transfer.lift_embargo(), transfer.lift_embargo()]
    expect transfer.download("paris", 0).body == transfer.piece(0)
  })
}

test "an embargo covers later pieces and newcomers, and both it and its end outlast a crash" {
  with_server(() => {
    transfer = open_four_pieces(["paris", "rome"], pieces_sent: 0)
    _ = transfer.place_embargo()
    transfer.send(0, 2)
    expect transfer.add("tokyo").status() == 200
    names = ["paris", "rome", "tokyo"]
    kill()
    start(["DISK=20"])
    for name in names { expect is_withheld(transfer.download(name, 0)) }

    _ = transfer.lift_embargo()
    kill()
    start(["DISK=20"])
    for name in names { expect transfer.download(name, 0).body == transfer.piece(0) }
  })
}

test "an embargo outlasts the end of its transfer, and holds for a newcomer's pass" {
  with_server(() => {
    start(["DISK=20"])
    transfer = open(["paris"], size: 10, piece_size: 10, allowance: 600)
    expect transfer.offer(0).status() == 204
    expect transfer.download("paris", 0).body == transfer.piece(0)
    _ = transfer.place_embargo()
    acknowledged = transfer.ack("paris", 0, 10)
    expect is_embargoed(acknowledged) and acknowledged.json_at("complete") == "true"
    expect transfer.download("paris", 0).status() == 410

    expect transfer.add("rome").int_at("pass") == 2 and transfer.offer(0).status() == 204
    expect is_withheld(transfer.download("rome", 0))
  })
}

test "a download that waits is answered as soon as the embargo is lifted" {
  with_server(() => {
    transfer = open_four_pieces(["paris", "rome"], pieces_sent: 1)
    _ = transfer.place_embargo()
    (refused, waited) = timed(() => transfer.download("paris", 0, wait_seconds: 1))
    expect is_withheld(refused) and 1000 <= waited < 1500

    ((reply, took), _) = tasks.all(
      () => timed(() => transfer.download("rome", 0, wait_seconds: 20)),
      () => {
        wait(2s)
        transfer.lift_embargo()
      },
    )

    expect reply.body == transfer.piece(0) and 2000 <= took < 2500
  })
}

test "a wait that began before an embargo doesn't get a piece that arrives under it" {
  with_server(() => {
    transfer = open_four_pieces(["paris", "rome"], pieces_sent: 1)
    ((reply, took), _) = tasks.all(
      () => timed(() => transfer.download("paris", 1, wait_seconds: 3)),
      () => {
        wait(1s)
        _ = transfer.place_embargo()
        expect transfer.offer(1).status() == 204
      },
    )

    expect is_withheld(reply) and 3000 <= took < 3500
  })
}

test "a wait under an embargo ends in 404 as soon as its recipient is dropped, or it's canceled" {
  with_server(() => {
    transfer = open_four_pieces(["paris", "rome"], pieces_sent: 1)
    _ = transfer.place_embargo()
    removed = each("{transfer.path}/recipients/rome", transfer.path)
    ((reply, took), _) = tasks.all(
      () => timed(() => transfer.download("rome", 0, wait_seconds: 20)),
      () => {
        wait(2s)
        person("studio").delete(removed)
      },
    )

    expect reply.status() == 404 and took < 2500
  })
}

test "a download that races with an embargo is refused, unless it has begun" {
  with_server(() => {
    transfer = open(["paris"])
    transfer.send(0, 1)
    (reply, later) = simulate(
      only: [],
      () => tasks.all(
        () => transfer.download("paris", 0),
        () => {
          expect is_embargoed(transfer.place_embargo())
          transfer.download("paris", 0)
        },
      ),
    )

    expect is_withheld(reply) or reply.body == transfer.piece(0)
    expect is_withheld(later)
  })
}

// A stalled disk holds up one of the server's cores, so this tries until it reaches another.
fn call_past_the_stall(method: Str, path: Str) {
  studio = person("studio").with_timeout(1s)
  expect becomes_true(20s, () => studio.call(method, path, "").end is :status(200 | 204))
}

test "a download that found no embargo finishes, even if one is placed before its first byte" {
  with_server(() => {
    start(["DISK=1MiB", "STET_CORES=4"])
    (size, is_canceled) = (each(4, 200_000), each(false, true))
    transfer = open(["paris"], size, piece_size: size, allowance: 1)
    expect transfer.offer(0).status() == 204
    scenarios.set_disk_fault(:stalled("data/blobs"))
    (reply, _) = tasks.all(
      () => transfer.download("paris", 0),
      () => {
        wait(1s)
        call_past_the_stall("PUT", "{transfer.path}/embargo")
        if is_canceled { call_past_the_stall("DELETE", transfer.path) }
        scenarios.set_disk_fault(:ok)
      },
    )

    expect reply.status() == 200 and reply.body == transfer.original()
  })
}

test "whatever fails, an embargo that was accepted holds, and so does its end" {
  set_time_limit(5m)
  with_server(() => {
    transfer = open(["paris"])
    transfer.send(0, 1)
    is_placing = each(true, false)
    if not is_placing { _ = transfer.place_embargo() }
    switched =
      simulate(() => if is_placing { transfer.place_embargo() } else { transfer.lift_embargo() })

    is_placed = is_embargoed(transfer.view("paris"))
    if switched.end is :status(200) { expect is_placed == is_placing }
    reply = transfer.download("paris", 0)
    expect if is_placed { is_withheld(reply) } else { reply.body == transfer.piece(0) }
  })
}

test "nobody is deferred for an embargo, and a stall counts again once it's lifted" {
  with_server(() => {
    transfer = open_for_rome_and_tokyo()
    _ = [transfer.ask(), transfer.place_embargo()]
    expect transfer.keep_asking(5s).is_empty() and transfer.of_each("stalled_seconds") == ["0", "0"]
    wait(10s)
    _ = transfer.lift_embargo()
    expect transfer.keep_asking(800ms).is_empty() and transfer.window() == (1, 0, 20)

    // Lifting it again doesn't end the sender's wait.
    wait(1s)
    _ = transfer.lift_embargo()
    expect transfer.step() == "send" and transfer.of_each("pass") == ["2", "1"]
  })
}

test "another transfer's wait for the disk defers nobody who is under an embargo" {
  with_server(() => {
    (first, second) = open_two_on_a_full_disk()
    _ = first.place_embargo()
    expect second.keep_asking(5s).is_empty() and first.window() == (1, 0, 1000)
    wait(10s)
    _ = first.lift_embargo()
    expect second.keep_asking(800ms).is_empty() and first.window() == (1, 0, 1000)
    expect second.keep_asking(1s) == [0] and first.window() == (2, 0, 0)
  })
}

test "nobody is deferred for the sake of a transfer that's under an embargo" {
  with_server(() => {
    (first, second) = open_two_on_a_full_disk()
    _ = [second.ask(), second.place_embargo()]
    expect second.keep_asking(5s).is_empty() and second.step() == "wait_for_disk"
    wait(10s)
    _ = second.lift_embargo()
    expect second.keep_asking(800ms).is_empty() and first.window() == (1, 0, 1000)
    expect second.keep_asking(1s) == [0] and first.window() == (2, 0, 0)
  })
}

test "an embargo that races with a waiting sender lets nobody be deferred after it" {
  with_server(() => {
    transfer = open_stalled_by_rome()
    _ = transfer.ask()
    wait(21s)
    (placed, _) =
      simulate(only: [], () => tasks.all(() => transfer.place_embargo(), () => transfer.ask()))
    expect is_embargoed(placed) and placed.body == transfer.view("rome").body
  })
}
