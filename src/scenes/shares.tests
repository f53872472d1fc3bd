// Dividing the disk, and what happens when one transfer keeps it from another.
import tasks
import server/scenarios { checkpoint, send_sigterm, start, wait }
import ../main { with_server }
import ./helpers { Transfer, open, try_open }
import ./setups { open_four_pieces, open_two_on_a_full_disk }

with scenarios

test "the disk is divided again as transfers begin and end" {
  with_server(() => {
    first = open(["paris"])
    first.send(0, 4)
    second = open(["rome"])
    expect first.view("paris").int_at("share") == 8
    expect second.step() == "wait_for_disk"

    // What the first one frees goes to the second, until both are within their shares.
    _ = first.ack("paris", 0, 8)
    expect first.offer(4).text_at("error") == "no_room"
    for number in 0..10 by 2 {
      second.send(number, number + 2)
      expect second.step() == "wait_for_recipients"
      _ = second.ack("rome", 0, min(number * 4 + 8, 38))
    }

    expect first.view("paris").int_at("share") == 16
    first.send(4, 6)
  })
}

test "a transfer is refused if it would leave another without room for a piece" {
  with_server(() => {
    expect try_open(["rome"], piece_size: 17).text_at("error") == "share_too_small"
    expect try_open(["rome"], piece_size: 9).status() == 201
    expect try_open(["rome"]).text_at("error") == "share_too_small"
    expect try_open(["rome"], size: 0).json_at("complete") == "true"
  })
}

test "a file that's smaller than its piece size needs only its own size of the disk" {
  with_server(() => {
    for piece_size in [16, 17] {
      expect try_open(["rome"], size: 3, piece_size).status() == 201
    }

    expect try_open(["paris"]).status() == 201
  })
}

test "a restart with a smaller disk discards nothing" {
  with_server(() => {
    transfer = open(["paris"])
    transfer.send(0, 4)
    start(["DISK=8"])
    expect transfer.download("paris", 0).body == "<aa>"
    expect transfer.ack("paris", 0, 8).int_at("share") == 8
    expect transfer.step() == "wait_for_recipients"
  })
}

test "the relay won't start with a disk that's too small for a transfer's piece" {
  with_server(() => {
    transfer = open_four_pieces(["paris", "rome"], pieces_sent: 1)
    send_sigterm()
    stopped = checkpoint()
    start(["DISK=9"])
    expect stopped.exit_codes() == [1] and transfer.view("paris").end is :refused
    start(["DISK=10"])
    expect transfer.download("paris", 0).body == transfer.piece(0)
  })
}

test "when several uploads want the last of the disk, only one gets it" {
  with_server(() => {
    open(["paris"]).send(0, 3)
    transfers = [open(["rome"]), open(["oslo"])]
    statuses = simulate(only: [], () => tasks.map_index(3, i => transfers[i % 2].offer(0).status()))
    expect statuses.sorted() == [204, 409, 409]
  })
}

test "a recipient who has stopped can't keep the disk from another transfer" {
  with_server(() => {
    first = open(["paris"])
    first.send(0, 4)
    second = open(["rome"])
    expect second.step() == "wait_for_disk"
    wait(21s)
    expect second.step() == "send"
    expect second.deliver("rome", 0, 10) == second.original()
    expect first.ask().int_at("pass") == 2
    expect first.deliver("paris", 0, 10) == first.original()
  })
}

test "nobody is deferred because another transfer's sender let its turn at the disk go by" {
  with_server(() => {
    first = open(["paris"])
    first.send(0, 3)
    (second, third) = (open(["rome"]), open(["oslo"]))
    third.send(0, 1)
    _ = third.ask()  // This puts it ahead of the second.
    expect second.step() == "wait_for_disk"

    // There's room for the second transfer all this time, until the third takes it again.
    _ = third.ack("oslo", 0, 4)
    wait(21s)
    third.send(1, 2)
    expect second.step() == "wait_for_disk"
    expect first.view("paris").int_at("recipients.0.pass") == 1

    wait(21s)
    expect second.step() == "send"
    expect first.view("paris").int_at("recipients.0.pass") == 2
  })
}

test "a recipient who acknowledges a byte now and then can't keep the disk from another transfer" {
  with_server(() => {
    (first, second) = open_two_on_a_full_disk()
    for bytes in 1..=5 {
      _ = second.keep_asking(400ms)
      expect first.ack("paris", bytes - 1, bytes).status() == 200
    }

    expect first.window() == (2, 0, 0) and second.window() == (1, 0, 500)
    expect first.of_each("acknowledged") == [`[{"from":0,"to":5}]`]
  })
}

test "a recipient who finishes a piece in each allowance gives back the disk at their own pace" {
  with_server(() => {
    (first, second) = open_two_on_a_full_disk()
    for pieces in 1..=5 {
      expect second.keep_asking(400ms).is_empty()
      expect first.ack("paris", 0, pieces * 100).status() == 200
    }

    expect second.keep_asking(400ms) == [0] and first.window() == (1, 500, 1000)
  })
}

test "a wait for the disk counts against just those who were over each share during it" {
  with_server(() => {
    start(["DISK=60"])
    first = open(["paris", "rome"], size: 400, piece_size: 10, allowance: 1)
    expect first.keep_asking(1200ms).size == 6 and first.ack("rome", 0, 30).status() == 200
    second = open(["oslo"], size: 400, piece_size: 10, allowance: 1)
    expect second.step() == "wait_for_disk"

    wait(1500ms)
    _ = open(["lima"], size: 1, by: "rival")
    expect second.step() == "send" and first.of_each("pass") == ["2", "1"]
  })
}

// These many transfers fill the disk for Paris. Returns them, and one that has waited long enough.
fn open_crowd(count: Int) -> (List<Transfer>, Transfer) {
  start(["DISK={count * 8}"])
  unread = List.filled_by(count, _ => open(["paris"]))
  for transfer in unread { transfer.send(0, 2) }
  waiting = open(["rome"])
  expect waiting.step() == "wait_for_disk"
  wait(21s)
  (unread, waiting)
}

test "one wait defers all who are due, in however many transfers" {
  with_server(() => {
    (unread, waiting) = open_crowd(each(1, 2, 7))
    if each(true, false) { expect waiting.step() == "send" } else { waiting.send(0, 1) }

    for transfer in unread { expect transfer.window() == (2, 0, 0) }
  })
}

test "whatever fails as several transfers are deferred, the sender gets the disk, and they go on" {
  set_time_limit(5m)
  with_server(() => {
    (unread, waiting) = open_crowd(2)
    _ = simulate(() => waiting.ask())
    _ = waiting.ask()
    wait(21s)
    expect waiting.step() == "send"
    for transfer in unread {
      expect transfer.window() == (2, 0, 0) and transfer.deliver("paris", 0, 1) == transfer.piece(0)
    }
  })
}
