// Two transfers take random steps on one small disk. The test keeps each recipient's copy of the
// file, and works out their stalls by looking at those copies and the stored files as time passes.
import sim
import server/saved_state
import ./layout { Layout }

const recording = "aAbBcCdDeEfFgGhHiIjJkKl"
const names: List<Text> = ["paris", "rome", "oslo"]
const allowance = 15s

data Partner {
  bytes: List<u8?> = List.filled(recording.size, none),
  pass: Int = 1,
  stalled: Duration = 0s,
  unconfirmed: Duration = 0s,
  with_unread: Duration = 0s,  // How long they've had something to read, in this pass.
}

data Delivery {
  id: Text,
  partners: List<Partner> = names.map(_ => Partner {}),
  told_to_wait_at: Moment? = none,
  share: Int = 0,
}

data World {
  state: State = State { disk_size: 9 },
  now: Moment = Moment.epoch(),
  deliveries: List<Delivery> = [],
}

fn Partner.first_missing(self) -> Int { @bytes.find(none) else @bytes.size }

fn World.transfer(self, at: Int) -> Transfer {
  access.as_sender(@state, "studio", @deliveries[at].id)
}

fn World.is_stored(self, at: Int, byte: Int) -> Bool {
  @state.pieces.get((@deliveries[at].id, byte / 2))?.file is not none
}

fn World.change<E>(edit self, make_edit: fn(edit State) fails E) {
  before = copy @state
  var tx = saved_state.fake_tx("", @now)
  make_edit(edit @state)
  saved_state.run_rules(before, @state, edit tx)
  expect tx.broken_rule is none
  for at in 0..@deliveries.size { @compare(at) }
}

fn World.compare(edit self, at: Int) {
  transfer = @transfer(at)
  edit delivery = @deliveries[at]
  if replace(edit delivery.share, transfer.share) != transfer.share {
    delivery.told_to_wait_at = none
  }

  for who, person in transfer.recipients {
    edit partner = delivery.partners[who]
    if person.pass != partner.pass {
      expect partner.with_unread > allowance
      partner = Partner { bytes: partner.bytes, pass: person.pass }
    }

    expect person.stalled == partner.stalled and partner.stalled <= allowance
  }
}

fn World.begin(edit self, id: Str) {
  transfer =
    Transfer("studio", id, Layout { size: recording.size, piece_size: 2 }, names, allowance)
  @deliveries.push(Delivery { id })
  @change(state => open(edit state, id, transfer))
}

fn World.send(edit self, at: Int) {
  (id, now) = (copy @deliveries[at].id, @now)
  was_waiting = @deliveries[at].told_to_wait_at is some(told) and now - told <= 30s
  for edit partner in @deliveries[at].partners {
    if was_waiting { partner.stalled += partner.unconfirmed }
    partner.unconfirmed = 0s
  }

  @change(state => ask(edit state, "studio", id, now))
  may_send = @transfer(at).next_step(@state.free_bytes()) is :send
  @deliveries[at].told_to_wait_at = if may_send { none } else { now }
  piece = @transfer(at).next_piece
  if may_send {
    @change(state => append(edit state, "studio", id, piece, original(piece)))
  }
}

fn original(piece: Int) -> attachments.File {
  attachments.fake_file(recording[piece * 2..min(piece * 2 + 2, recording.size)])
}

// Downloads and acknowledges any one byte that they lack.
fn World.read(edit self, at: Int, who: Int) {
  (id, now) = (copy @deliveries[at].id, @now)
  wanted = List
    .filled_by(recording.size, byte => byte)
    .filter(byte => @deliveries[at].partners[who].bytes[byte] is none and @is_stored(at, byte))
  if wanted.is_empty() { return }
  byte = sim.one_of(wanted)
  expect file_of(@state, names[who], id, byte / 2).sha256 == original(byte / 2).sha256
  @deliveries[at].partners[who].bytes[byte] = recording[byte]
  @change(state => {
    _ = acknowledge(edit state, names[who], id, Range { from: byte, to: byte + 1 }, now)
  })
}

fn World.let_pass(edit self, time: Duration) {
  for at in 0..@deliveries.size {
    transfer = @transfer(at)
    sent = transfer.next_piece * 2
    edit partners = @deliveries[at].partners
    is_anyone_waiting = partners.any(partner => {
      partner.pass <= transfer.pass and sent <= partner.first_missing() < recording.size
    })

    for edit partner in partners {
      if partner.pass > transfer.pass or partner.first_missing() >= min(sent, recording.size) {
        continue
      }

      partner.with_unread += time
      needs_next_room = sent + 2 - partner.first_missing() / 2 * 2 > transfer.share
      if is_anyone_waiting and needs_next_room { partner.unconfirmed += time }
    }
  }

  @now += time
}

test "stalls are counted exactly, and all who keep reading get the whole file" (_seed: u64) {
  var world = World {}
  world.begin("first")
  second_begins = Sim.below(150)
  for step in 0..200 {
    if step == second_begins { world.begin("second") }
    at = Sim.below(world.deliveries.size)
    match Sim.below(10) {
      0..=2 => world.send(at)
      3..=7 => world.read(at, sim.one_of([0, 0, 0, 1, 1, 2]))
      else => world.let_pass(sim.one_of([1s, 1s, 3s, 7s, 7s, 31s]))
    }
  }

  // From here on, one recipient never comes back.
  gone = Sim.below(3)
  for _ in 0..100 {
    for at in 0..2 {
      world.send(at)
      for who in 0..3 {
        if who != gone { world.read(at, who) }
      }
    }

    world.let_pass(2s)
  }

  for delivery in world.deliveries {
    for who, partner in delivery.partners {
      expect who == gone or partner.first_missing() == recording.size
    }
  }
}
