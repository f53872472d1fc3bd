// Senders taking turns at the disk's free room.
import sim
import tasks
import server/scenarios { checkpoint, start, wait }
import ../main { with_server }
import ./helpers { Transfer, open, timed }

with scenarios

// Lima never reads, and holds all of the disk but 10 bytes.
fn open_hoard(disk: Int = 60, allowance: Int = 600) -> Transfer {
  start(["DISK={disk}"])
  transfer = open(["lima"], size: disk - 10, piece_size: 10, allowance)
  transfer.send(0, disk / 10 - 1)
  transfer
}

// Its sender is the studio, and its file is too long to finish.
fn open_busy(piece_size: Int = 10) -> Transfer {
  open(["paris"], size: 1000, piece_size, allowance: 600)
}

// Its sender is the rival, and its one piece needs all the room that the hoard leaves.
fn open_one_piece(recipient: Str = "rome") -> Transfer {
  open([recipient], size: 10, piece_size: 10, allowance: 600, by: "rival")
}

fn read_all(transfer: Transfer, name: Str) {
  arrived = transfer.view(name).int_at("held_to")
  if arrived > 0 { expect transfer.ack(name, 0, arrived).status() == 200 }
}

test "a busy transfer can't take the room that a slow upload was offered" {
  with_server(() => {
    _ = open_hoard()
    (busy, slow) = (open_busy(), open_one_piece())
    upload_time = each(2s, 100s)
    (is_accepted, _) = tasks.all(
      () => slow.do_as_told(upload_time).is_sent(),
      () => {
        wait(upload_time * 3 / 4)
        _ = busy.do_as_told().is_sent()
      },
    )

    expect is_accepted and busy.step() == "wait_for_disk"
    read_all(slow, "rome")
    expect busy.step() == "send"
  })
}

test "a sender that never uploads loses its turn after 30 seconds, and nobody is deferred for that" {
  with_server(() => {
    hoard = open_hoard(allowance: 1)
    (busy, idle) = (open_busy(), open_one_piece())
    for _ in 0..28 {
      expect idle.step() == "send" and busy.step() == "wait_for_disk"
      expect busy.offer(0).text_at("error") == "no_room"
      wait(1s)
    }

    wait(2100ms)
    expect idle.step() == "wait_for_disk" and busy.do_as_told().is_sent()
    expect hoard.of_each("pass") == ["1"]
  })
}

test "a turn lasts 30 seconds from the end of a long poll, and then it's the next sender's" {
  with_server(() => {
    _ = open_hoard()
    (busy, idle) = (open_busy(), open_one_piece())
    expect busy.do_as_told().is_sent()
    (told, _) = tasks.all(
      () => idle.ask(wait_seconds: 20),
      () => {
        wait(15s)
        read_all(busy, "paris")
      },
    )

    expect told.text_at("step") == "send"
    wait(28s)
    (next_told, took) = timed(() => busy.ask(wait_seconds: 20))
    expect next_told.text_at("step") == "send" and 1500 < took < 3500
  })
}

test "a sender keeps no room once its upload fails, or it has left, or the relay has restarted" {
  with_server(() => {
    _ = open_hoard()
    (busy, other) = (open_busy(), open_one_piece())
    expect other.step() == "send" and busy.step() == "wait_for_disk"
    match each(0..5) {
      0 => expect other.put(0, "short").status() == 400
      1 => {
        scenarios.set_disk_fault(:full)
        expect other.offer(0).status() == 507
        scenarios.set_disk_fault(:ok)
      }
      2 => expect other.cancel(by: "rival").status() == 204
      3 => wait(31s)
      else => start(["DISK=60"])
    }

    expect busy.do_as_told().is_sent()
  })
}

test "small pieces can't keep a large one from fitting, once someone is waiting for it" {
  with_server(() => {
    _ = open_hoard()
    (small, large) = (open_busy(piece_size: 5), open_one_piece())
    is_awaited = each(true, false)
    if not is_awaited { _ = large.place_embargo(by: "rival") }
    expect small.do_as_told().is_sent() and large.step() == "wait_for_disk"
    expect small.do_as_told().is_sent() and small.ack("paris", 0, 5).status() == 200
    expect small.do_as_told().is_sent() == not is_awaited
    read_all(small, "paris")
    expect small.step() == "wait_for_disk" and large.do_as_told().is_sent()
  })
}

test "room isn't saved up for a piece whose only recipient is away, until they return" {
  with_server(() => {
    _ = open_hoard()
    (small, large) = (open_busy(piece_size: 5), open_one_piece("tokyo"))
    expect large.add("rome", by: "rival").status() == 200
    expect large.drop("tokyo", by: "rival").status() == 204
    small.send(0, 1)
    expect large.step() == "wait_for_disk"
    small.send(1, 2)
    expect small.ack("paris", 0, 5).status() == 200
    if each(false, true) {
      expect large.ready("rome").status() == 200
      refused = small.offer(2)
      expect refused.status() == 409 and refused.text_at("error") == "no_room"
    } else {
      expect small.offer(2).status() == 204
    }
  })
}

test "a piece that wouldn't fit anyway holds up no smaller one" {
  with_server(() => {
    _ = open_hoard()
    start(["DISK=59"])
    (small, large) = (open_busy(piece_size: 5), open_one_piece())
    for _ in 0..3 {
      expect large.step() == "wait_for_disk" and small.do_as_told().is_sent()
      read_all(small, "paris")
    }
  })
}

test "an upload that has to give way to an earlier sender keeps its place" {
  with_server(() => {
    _ = open_hoard()
    (small, other) = (open_busy(piece_size: 5), open_busy(piece_size: 5))
    large = open_one_piece()
    expect other.do_as_told().is_sent() and large.step() == "wait_for_disk"
    (is_accepted, _) = tasks.all(
      () => small.do_as_told(upload_time: 8s).is_sent(),
      () => {
        wait(6s)
        read_all(other, "paris")
        expect large.do_as_told().is_sent()
      },
    )

    expect not is_accepted
    last = open_one_piece("oslo")
    read_all(large, "rome")
    expect last.step() == "wait_for_disk" and small.do_as_told().is_sent()
  })
}

// A sender whose file is too long to finish, and whose recipient reads now and then.
data Rival { transfer: Transfer, upload_time: Duration, read_time: Duration }

fn pieces_sent(rivals: [Rival]) -> List<Int> {
  rivals.map(rival => rival.transfer.window().2 / rival.transfer.piece_size)
}

fn Rival.keep_reading(self) {
  while tasks.sleep(@read_time) is :woke {
    (_, from, to) = @transfer.window()
    if from < to { _ = @transfer.ack("paris", 0, from + @transfer.piece_size) }
  }
}

// Does as it's told until one more of its pieces is accepted.
fn Rival.send_a_piece(self, rivals: [Rival]) {
  began = checkpoint().at
  var refusals = 0
  loop {
    _ = @transfer.ask()
    before = pieces_sent(rivals)
    while @transfer.step(wait_seconds: 20) != "send" { expect checkpoint().at - began < 300_000 }

    // Wherever such a piece fits, so does this one, but they can't both have the room.
    for at, sent in pieces_sent(rivals) {
      size = rivals[at].transfer.piece_size
      if size >= @transfer.piece_size and size + @transfer.piece_size > 10 {
        expect sent - before[at] <= 1
      }
    }

    if @transfer.do_as_told(@upload_time).is_sent() { return }
    refusals += 1
    expect refusals < rivals.size  // Each of the others may have come first.
  }
}

test "whatever their pieces and links, senders take turns, and each gets its room" (_seed: u64) {
  with_server(() => {
    _ = open_hoard(disk: 100)
    rivals = List.filled_by(sim.one_of([2, 3]), _ => {
      Rival {
        transfer: open(
          ["paris"],
          size: 9000,
          piece_size: sim.one_of([3, 5, 10, 10]),
          allowance: 600,
        ),
        upload_time: sim.one_of([0s, 0s, 4s, 40s]),
        read_time: sim.one_of([3s, 7s, 11s]),
      }
    })

    _ = tasks.cancel_when(
      () => tasks.map(rivals, rival => {
        while pieces_sent(rivals).any(sent => sent < 2) { rival.send_a_piece(rivals) }
      }),
      () => tasks.map(rivals, rival => rival.keep_reading()),
    )
  })
}
