// Sending, downloading and acknowledging pieces.
import tasks
import server/scenarios { becomes_true, count_files_containing, main_host, wait }
import ../main { with_server }
import ./helpers { open, person, timed }
import ./setups { open_four_pieces, open_stalled_by_rome }

with scenarios

test "a piece can be read, whole or by range, while the rest is still to come" {
  with_server(() => {
    transfer = open(["paris"])
    transfer.send(0, 2)
    paris = person("paris")
    whole = transfer.download("paris", 1)
    expect whole.body == "<bb>"
    tag = paris.call("HEAD", transfer.piece_path(1), "").header("etag")
    expect tag == whole.header("etag")
    resuming = paris.with_header("if-range", tag).with_header("range", "bytes=1-2")
    part = resuming.get(transfer.piece_path(1))
    expect part.status() == 206 and part.body == "bb"
    expect transfer.download("paris", 2).text_at("error") == "not_sent"
    expect transfer.download("paris", 10).status() == 404
  })
}

test "a range with no If-Range gets the whole piece" {
  with_server(() => {
    transfer = open_four_pieces(["paris", "rome"], pieces_sent: 1)
    reply = person("paris").with_header("range", "bytes=2-4").get(transfer.piece_path(0))
    expect reply.status() == 200 and reply.body == transfer.piece(0)
  })
}

test "a piece leaves the disk once everyone has acknowledged it" {
  with_server(() => {
    transfer = open(["paris", "rome"])
    transfer.send(0, 2)
    expect transfer.ack("paris", 0, 8).int_at("held_from") == 0
    expect count_files_containing("<aa>") == 1
    expect transfer.ack("rome", 0, 7).int_at("held_from") == 4
    expect becomes_true(10s, () => count_files_containing("<aa>") == 0)
    expect transfer.download("rome", 0).status() == 410
    expect transfer.download("rome", 1).body == "<bb>"
  })
}

test "a bad piece or range is refused" {
  with_server(() => {
    transfer = open(["paris"])
    transfer.send(0, 1)
    expect transfer.put(0, "<aa>").text_at("error") == "wrong_piece"
    expect transfer.put(2, "<cc>").text_at("error") == "wrong_piece"
    expect transfer.put(1, "<b>").text_at("error") == "wrong_size"
    expect transfer.put(1, "<bbb>").status() == 413
    expect transfer.ack("paris", 3, 1).status() == 400
    expect transfer.ack("paris", -1, 1).status() == 400
    expect transfer.ack("paris", 0, 5).text_at("error") == "not_sent"
  })
}

test "a second upload is refused while the first is still arriving" {
  with_server(() => {
    transfer = open_four_pieces(["paris", "rome"], pieces_sent: 0)
    (first, second) = tasks.all(
      () => transfer.put(0, "aaaaaaaaaa", upload_time: 10s),
      () => {
        wait(7s)
        transfer.put(0, "bbbbbbbbbb")
      },
    )

    expect second.status() == 409 and second.text_at("error") == "upload_in_progress"
    expect first.status() == 204 and transfer.download("paris", 0).body == "aaaaaaaaaa"
  })
}

test "a piece that's damaged on the relay's disk can't be downloaded, or sent again" {
  with_server(() => {
    transfer = open_four_pieces(["paris", "rome"], pieces_sent: 1)
    main_host().edit_disk(disk => {
      for _, edit contents in disk.files {
        if contents.find_bytes(transfer.piece(0)) is some(at) { contents[at] = '!' }
      }
    })

    damaged = transfer.download("paris", 0)
    expect damaged.status() == 503 and not damaged.contains("aaaa")
    again = transfer.offer(0)
    expect again.status() == 409 and again.text_at("error") == "wrong_piece"
  })
}

test "a file larger than the disk gets through" {
  with_server(() => {
    transfer = open(["paris"])
    var joined = ""
    for first in 0..10 by 4 {
      last = min(first + 4, 10)
      transfer.send(first, last)
      expect transfer.step() == "wait_for_recipients"
      for number in first..last { joined.add(transfer.download("paris", number).body) }

      _ = transfer.ack("paris", first * 4, joined.size)
    }

    expect joined == transfer.original() and transfer.step() == "done"
  })
}

test "a recipient who waits gets the piece as soon as it arrives" {
  with_server(() => {
    transfer = open(["paris"])
    expect transfer.download("paris", 0, wait_seconds: 2).text_at("error") == "not_sent"
    ((reply, took), _) = tasks.all(
      () => timed(() => transfer.download("paris", 0, wait_seconds: 20)),
      () => {
        wait(3s)
        transfer.send(0, 1)
      },
    )

    expect reply.body == "<aa>" and took < 4000
  })
}

test "a sender who waits is told as soon as there's room" {
  with_server(() => {
    transfer = open_stalled_by_rome()
    ((reply, took), _) = tasks.all(
      () => timed(() => transfer.ask(wait_seconds: 20)),
      () => {
        wait(3s)
        transfer.ack("rome", 4, 8)
      },
    )

    expect reply.text_at("step") == "send" and took < 4000
  })
}

test "a request may ask to wait for 20 seconds, and no more" {
  with_server(() => {
    transfer = open_four_pieces(["paris", "rome"], pieces_sent: 1)
    (reply, took) = timed(() => transfer.download("paris", 0, wait_seconds: 20))
    expect reply.body == transfer.piece(0) and took < 500
    expect transfer.download("paris", 0, wait_seconds: 21).status() == 400
    expect transfer.ask(wait_seconds: 21).status() == 400
  })
}

test "acknowledgments and an upload at the same time all count" {
  with_server(() => {
    transfer = open(["paris", "rome"])
    transfer.send(0, 2)
    replies = simulate(only: [], () => tasks.map_index(3, i => match i {
      0 => transfer.ack("paris", 0, 8)
      1 => transfer.ack("rome", 0, 4)
      else => transfer.offer(2)
    }))

    expect replies.map(reply => reply.status()) == [200, 200, 204]
    shown = transfer.view("rome")
    expect shown.int_at("held_from") == 4 and shown.int_at("held_to") == 12
  })
}

test "whatever fails, what was accepted is kept, and the file still arrives whole" {
  set_time_limit(5m)
  with_server(() => {
    transfer = open(["paris"])
    transfer.send(0, 2)
    (sent, acked) = simulate(() => (transfer.offer(2), transfer.ack("paris", 0, 4)))

    shown = transfer.view("paris")
    if sent.end is :status(204) { expect shown.int_at("held_to") == 12 }
    if acked.end is :status(200) { expect shown.int_at("held_from") == 4 }

    transfer.send(transfer.ask().int_at("piece"), 3)
    for number in 1..3 {
      expect transfer.download("paris", number).body == transfer.piece(number)
    }

    _ = transfer.ack("paris", 0, 12)
    expect transfer.deliver("paris", 3, 10) == transfer.original()[12..]
  })
}
