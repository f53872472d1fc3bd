// Deferring a recipient who stalls their own transfer, and their return.
import tasks
import server/scenarios { kill, start, wait }
import ../main { with_server }
import ./helpers { open }
import ./setups { open_for_rome_and_tokyo, open_stalled_by_rome }

with scenarios

test "a slow recipient gets the rest of the same file in a second pass" {
  with_server(() => {
    transfer = open_stalled_by_rome()
    expect transfer.step() == "wait_for_recipients"
    wait(21s)
    told = transfer.ask()
    expect told.text_at("step") == "send" and told.int_at("restart_offset") == 4
    expect transfer.view("rome").text_at("recipients.1.status") == "deferred"
    expect transfer.download("rome", 1).status() == 410
    expect transfer.deliver("paris", 5, 10) == transfer.original()[20..]

    again = transfer.ask()
    expect again.int_at("pass") == 2 and again.int_at("offset") == 4
    expect transfer.put(1, "<BB>").text_at("error") == "piece_differs"
    expect transfer.deliver("rome", 1, 10) == transfer.original()[4..]
    expect transfer.step() == "done"
  })
}

test "nobody is deferred over a short last piece that fits" {
  with_server(() => {
    start(["DISK=10"])
    transfer = open(["paris", "rome"], size: 10)
    _ = transfer.deliver("paris", 0, 2)
    expect transfer.step() == "send"
    wait(21s)
    expect transfer.offer(2).status() == 204
    expect transfer.view("rome").text_at("recipients.1.status") == "receiving"
  })
}

test "a sender that only retries its piece is waiting too" {
  with_server(() => {
    transfer = open_stalled_by_rome()
    expect transfer.offer(5).text_at("error") == "no_room"
    wait(21s)
    expect transfer.offer(5).status() == 204
  })
}

test "nobody is deferred while the sender is away, or is slow to upload" {
  with_server(() => {
    transfer = open_stalled_by_rome()
    _ = transfer.ask()
    wait(5m)
    expect transfer.step() == "wait_for_recipients"
    _ = transfer.ack("rome", 4, 8)
    expect transfer.offer(5, upload_time: 25s).status() == 204
    expect transfer.step() == "wait_for_recipients"
    stalled = transfer.view("rome").json_at("recipients.1.stalled_seconds").to_float()
    expect stalled is some(seconds) and seconds < 1.0
  })
}

test "nobody is deferred for the time that the relay was down" {
  with_server(() => {
    transfer = open_stalled_by_rome()
    _ = transfer.ask()
    kill()
    wait(22s)
    start([])
    expect transfer.step() == "wait_for_recipients"
  })
}

test "transfers that come and go during a wait don't spare a stalled recipient" {
  with_server(() => {
    start(["DISK=105"])
    transfer = open(["paris", "rome"], size: 400, piece_size: 10, allowance: 2)
    expect transfer.keep_asking(2s).size == 10 and transfer.ack("paris", 0, 100).status() == 200
    expect transfer.step() == "wait_for_recipients"

    wait(1s)
    brief = open(["tokyo"], size: 1, by: "rival")
    expect brief.offer(0).status() == 204
    expect brief.ack("tokyo", 0, 1).json_at("complete") == "true"
    wait(1500ms)
    expect transfer.step() == "send" and transfer.of_each("pass") == ["1", "2"]
  })
}

test "a smaller share spares nobody, and charges nobody for the time before it" {
  with_server(() => {
    start(["DISK=45"])
    transfer = open(["paris", "rome", "tokyo"], size: 400, piece_size: 10, allowance: 1)
    expect transfer.keep_asking(800ms) == [0, 1, 2, 3]
    _ = [transfer.ack("paris", 0, 40), transfer.ack("rome", 0, 20)]
    expect transfer.step() == "wait_for_recipients"

    wait(1500ms)
    _ = open(["lima"], size: 1, by: "rival")
    expect transfer.step() == "wait_for_recipients"
    expect transfer.view("rome").int_at("share") == 22
    expect transfer.of_each("status") == [`"receiving"`, `"receiving"`, `"deferred"`]
    expect transfer.of_each("stalled_seconds")[1].to_float() is some(seconds) and seconds < 0.2
  })
}

test "a transfer comes to rest if its recipients stop at different places" {
  with_server(() => {
    transfer = open_for_rome_and_tokyo()
    expect transfer.keep_asking(15s) == [2, 3]
    expect transfer.window() == (1, 20, 40) and transfer.ask().int_at("restart_offset") == 0
    expect transfer.of_each("status") == [`"deferred"`, `"receiving"`]
    expect transfer.of_each("away") == ["true", "false"]
  })
}

test "a transfer at rest goes on once a recipient is ready, and just for them" {
  with_server(() => {
    transfer = open_for_rome_and_tokyo()
    _ = transfer.keep_asking(15s)
    refused = transfer.ready("studio")
    expect refused.status() == 403 and refused.text_at("error") == "not_a_recipient"
    expect transfer.ready("oslo").status() == 404
    expect transfer.view("tokyo").body == transfer.ready("tokyo").body

    returned = transfer.ready("rome")
    expect returned.status() == 200 and returned.json_at("recipients.0.away") == "false"
    expect transfer.keep_asking(800ms).is_empty() and transfer.window() == (1, 20, 40)
    expect transfer.keep_asking(5s) == [0, 1] and transfer.window() == (2, 0, 20)
    expect transfer.of_each("status") == [`"receiving"`, `"receiving"`]
    expect transfer.of_each("away") == ["false", "true"]
    expect transfer.of_each("stalled_seconds") == ["0", "0"]

    kill()
    start(["DISK=20"])
    expect transfer.of_each("away") == ["false", "true"]
  })
}

test "a return that races with the sender and another recipient isn't lost, and defers nobody" {
  with_server(() => {
    transfer = open_for_rome_and_tokyo()
    _ = transfer.keep_asking(3s)
    wait(20s)
    replies = simulate(only: [], () => tasks.map_index(3, i => match i {
      0 => transfer.ready("rome")
      1 => transfer.ack("tokyo", 20, 21)
      else => transfer.ask()
    }))

    expect replies.all(reply => reply.status() == 200)
    expect transfer.window() == (1, 20, 40) and transfer.of_each("away") == ["false", "false"]
  })
}

test "a download that races with its recipient's deferral gets the piece, or hears that it's gone" {
  with_server(() => {
    transfer = open_stalled_by_rome()
    _ = transfer.ask()
    wait(21s)
    (reply, _) =
      simulate(only: [], () => tasks.all(() => transfer.download("rome", 1), () => transfer.ask()))
    expect (reply.status() == 200 and reply.body == "<bb>") or reply.status() == 410
  })
}

test "several downloads that race with a deferral each get their piece, or hear that it's gone" {
  with_server(() => {
    transfer = open_stalled_by_rome()
    _ = transfer.ask()
    wait(21s)
    replies = simulate(only: [], () => tasks.map_index(3, i => {
      if i == 0 { transfer.ask() } else { transfer.download("rome", i) }
    }))

    for i in 1..3 {
      reply = replies[i]
      expect (reply.status() == 200 and reply.body == transfer.piece(i)) or reply.status() == 410
    }
  })
}

test "whatever fails as a recipient is deferred, both still get the whole file" {
  set_time_limit(5m)
  with_server(() => {
    transfer = open(["paris", "rome"], size: 20)
    transfer.send(0, 4)
    _ = [transfer.ack("paris", 0, 16), transfer.ack("rome", 4, 16), transfer.ask()]
    wait(21s)
    told = simulate(() => transfer.ask())

    // Rome's deferral and the loss of the piece that it lacks are saved together, or not at all.
    is_deferred = transfer.view("rome").text_at("recipients.1.status") == "deferred"
    if told.end is :status(200) and told.text_at("step") == "send" { expect is_deferred }
    if not is_deferred {
      expect transfer.download("rome", 0).body == transfer.piece(0)
      _ = transfer.ask()
      wait(21s)
    }

    expect transfer.ask().int_at("restart_offset") == 0
    expect transfer.deliver("paris", 4, 5) == transfer.piece(4)
    expect transfer.deliver("rome", 0, 1) == transfer.piece(0)

    // This pass skips what Rome already has.
    expect transfer.deliver("rome", 4, 5) == transfer.piece(4)
    expect transfer.step() == "done"
  })
}
