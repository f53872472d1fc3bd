// Transfers take random steps on one small disk. The test keeps each recipient's copy of the file,
// and works out their stalled and idle time by looking at those copies and the stored files as time
// passes. From that it knows who must be deferred, and to which pass.
import sim
import server/saved_state
import ./layout { Layout }
import ./state { empty_state }

const recording = "aAbBcCdDeEfFgGhHiIjJkKl"
const names: List<Text> = ["paris", "rome", "oslo"]
const allowance = 15s

data Partner {
  bytes: List<u8?> = List.filled(recording.size, none),
  pass: Int = 1,
  is_away: Bool = false,
  stalled: Duration = 0s,
  unconfirmed: Duration = 0s,
  idle: Duration = 0s,
  idle_counted_to: Moment = Moment.epoch(),
  with_unread: Duration = 0s,  // How long they've had something to read, in this pass.
}

// A time in which recipient `who` of delivery `at` kept someone outside their pass waiting, by
// keeping this many bytes.
data IdleTime { at: Int, who: Int, from: Moment, length: Duration, kept: Int }

data Delivery {
  id: Text,
  partners: List<Partner> = names.map(_ => Partner {}),
  roster: List<Text> = names,  // Those who haven't been dropped, in the order that they came.
  told_to_wait_at: Moment? = none,
  largest_share: Int = 0,  // That's since the sender last asked.
  pass: Int = 1,
  is_embargoed: Bool = false,
  waits_for_disk: Bool = false,      // Whether it has, ever since the sender last asked.
  unconfirmed: List<IdleTime> = [],  // This counts once the sender asks again.
}

data World {
  state: State = empty_state(disk_size: 9),
  now: Moment = Moment.epoch(),
  deliveries: List<Delivery> = [],
}

fn Partner.first_missing(self) -> Int { @bytes.find(none) else @bytes.size }

fn Partner.next_piece(self) -> Int { (@bytes.find(none) else return @bytes.size.ceil_div(2)) / 2 }

fn World.transfer(self, at: Int) -> Transfer {
  access.as_sender(@state, "studio", @deliveries[at].id)
}

fn World.is_stored(self, at: Int, byte: Int) -> Bool {
  @state.pieces.get((@deliveries[at].id, byte / 2))?.file is not none
}

fn World.stored_bytes(self, at: Int) -> Int {
  List.filled_by(recording.size, byte => byte).count(byte => @is_stored(at, byte))
}

fn World.next_size(self, at: Int) -> Int { min(2, recording.size - @transfer(at).next_piece * 2) }

fn World.fits_share(self, at: Int) -> Bool {
  @stored_bytes(at) + @next_size(at) <= @transfer(at).share
}

// Whether there's a next piece, and it wouldn't fit on the disk.
fn World.lacks_disk(self, at: Int) -> Bool {
  used = List.filled_by(@deliveries.size, other => @stored_bytes(other)).sum()
  @next_size(at) > 0 and used + @next_size(at) > @state.disk_size
}

fn Delivery.awaits_next_pass(self) -> Bool {
  @partners.any(partner => {
    not partner.is_away and partner.pass > @pass and partner.first_missing() < recording.size
  })
}

fn World.change<E>(edit self, user: Str, make_edit: fn(edit State) fails E) {
  before = copy @state
  var tx = saved_state.fake_tx(user, @now)
  make_edit(edit @state)
  saved_state.run_rules(before, @state, edit tx)
  expect tx.broken_rule is none
  for at in 0..@deliveries.size { @compare(at) }
}

fn World.compare(edit self, at: Int) {
  transfer = @transfer(at)
  lacks_disk = @lacks_disk(at)
  is_piece_awaited = @is_piece_awaited(at)
  edit delivery = @deliveries[at]
  if delivery.pass != transfer.pass { delivery.told_to_wait_at = none }
  delivery.largest_share = max(delivery.largest_share, transfer.share)
  delivery.pass = transfer.pass
  if not lacks_disk { delivery.waits_for_disk = false }
  if not delivery.awaits_next_pass() { delivery.unconfirmed.retain(time => time.at != at) }
  if not is_piece_awaited { delivery.unconfirmed.retain(time => time.at == at) }

  expect transfer.is_embargoed == delivery.is_embargoed
  expect transfer.recipients.map(person => person.name) == delivery.roster
  for person in transfer.recipients {
    partner = delivery.partners[names.find(person.name) else panic("they're a partner")]
    expect person.pass == partner.pass and person.is_away == partner.is_away
    expect person.received.ranges.sum(range => range.to - range.from)
      == partner.bytes.count(byte => byte is not none)
    expect person.stalled == partner.stalled and person.idle == partner.idle
  }
}

fn World.begin(edit self, id: Str) {
  transfer =
    Transfer("studio", id, Layout { size: recording.size, piece_size: 2 }, names, allowance)
  @deliveries.push(Delivery { id })
  now = @now
  @change("studio", state => open(edit state, id, transfer, now))
}

// Opens a transfer that only takes a share, or cancels it if it's there.
fn World.come_or_go(edit self) {
  now = @now
  if @state.transfers.has("brief") {
    @change("rival", state => remove(edit state, "rival", "brief", now))
  } else {
    brief = Transfer("rival", "brief", Layout { size: 1, piece_size: 1 }, ["lima"], allowance)
    @change("rival", state => open(edit state, "brief", brief, now))
  }
}

fn World.add_or_drop(edit self, at: Int, who: Int) {
  if @deliveries[at].roster.has(names[who]) { @drop(at, who) } else { @add(at, who) }
}

fn World.add(edit self, at: Int, who: Int) {
  (id, now) = (copy @deliveries[at].id, @now)
  is_late = @transfer(at).first_held > 0
  edit delivery = @deliveries[at]
  pass = if is_late { delivery.pass + 1 } else { delivery.pass }
  delivery.partners[who] = Partner { pass, is_away: true, idle_counted_to: now }
  delivery.roster.push(names[who])
  delivery.told_to_wait_at = none
  @change("studio", state => add_recipient(edit state, "studio", id, names[who], true, now))
}

// To the others, someone who's dropped is like someone who has the whole file.
fn World.drop(edit self, at: Int, who: Int) {
  edit delivery = @deliveries[at]
  if delivery.roster.size == 1 { return }
  id = copy delivery.id
  delivery.partners[who] = Partner { bytes: recording.bytes.map(byte => some(byte)) }
  delivery.roster.retain(name => name != names[who])
  delivery.told_to_wait_at = none
  for edit other in @deliveries {
    other.unconfirmed.retain(time => (time.at, time.who) != (at, who))
  }

  (user, now) = (sim.one_of([names[who], "studio"]), @now)
  @change(user, state => drop_recipient(edit state, user, id, names[who], now))
}

// A wait that's under way doesn't count, for this transfer's sake or against its recipients.
fn World.set_embargo(edit self, at: Int, is_embargoed: Bool) {
  (id, now) = (copy @deliveries[at].id, @now)
  if @deliveries[at].is_embargoed != is_embargoed {
    @deliveries[at].is_embargoed = is_embargoed
    @deliveries[at].told_to_wait_at = none
    for edit other in @deliveries { other.unconfirmed.retain(time => time.at != at) }
  }

  @change("studio", state => set_embargo(edit state, "studio", id, is_embargoed, now))
}

// The sender has asked again in time, so its wait counts.
fn World.confirm_wait(edit self, at: Int) {
  for edit partner in @deliveries[at].partners { partner.stalled += partner.unconfirmed }

  asking = copy @deliveries[at]
  for time in asking.unconfirmed {
    edit partner = @deliveries[time.at].partners[time.who]
    has_lasted = time.at == at or (asking.waits_for_disk and time.kept > asking.largest_share)
    if has_lasted and time.from >= partner.idle_counted_to {
      partner.idle += time.length
      partner.idle_counted_to = time.from + time.length
    }
  }

  for edit delivery in @deliveries {
    for edit partner in delivery.partners {
      if partner.stalled > allowance or partner.idle > allowance {
        expect partner.with_unread > allowance
        partner = Partner {
          bytes: partner.bytes,
          pass: delivery.pass + 1,
          is_away: true,
          idle_counted_to: @now,
        }
      }
    }
  }
}

fn World.send(edit self, at: Int) {
  (id, now) = (copy @deliveries[at].id, @now)
  if @deliveries[at].told_to_wait_at is some(told) and now - told <= 30s { @confirm_wait(at) }
  for edit partner in @deliveries[at].partners { partner.unconfirmed = 0s }

  @change("studio", state => count_wait(edit state, "studio", id, now))
  while @state.id_with_leftovers() is not none {
    @change("studio", state => { _ = discard_leftovers(edit state, now) })
  }

  may_send = @transfer(at).next_step(@state.free_bytes()) is :send
  @deliveries[at] = Delivery {
    ..@deliveries[at],
    told_to_wait_at: if may_send { none } else { now },
    waits_for_disk: @fits_share(at) and @lacks_disk(at),
    largest_share: @transfer(at).share,
    unconfirmed: [],
  }

  piece = @transfer(at).next_piece
  if may_send {
    @change("studio", state => append(edit state, "studio", id, piece, original(piece), now))
  }
}

fn original(piece: Int) -> attachments.File {
  attachments.fake_file(recording[piece * 2..min(piece * 2 + 2, recording.size)])
}

fn World.come_back(edit self, at: Int, who: Int) {
  (id, now) = (copy @deliveries[at].id, @now)
  @deliveries[at].partners[who].is_away = false
  @change(names[who], state => { _ = mark_ready(edit state, names[who], id, now) })
}

// Downloads and acknowledges any one byte that they lack, or else says that they're ready for one.
fn World.read(edit self, at: Int, who: Int) {
  if not @deliveries[at].roster.has(names[who]) {
    expect file_of(
      @state,
      names[who],
      @deliveries[at].id,
      @transfer(at).first_held,
    ) fails error.Error { status: 404, .. }
    return
  }

  wanted = List
    .filled_by(recording.size, byte => byte)
    .filter(byte => @deliveries[at].partners[who].bytes[byte] is none and @is_stored(at, byte))
  if wanted.is_empty() { return @come_back(at, who) }
  byte = sim.one_of(wanted)
  if @deliveries[at].is_embargoed {
    expect file_of(@state, names[who], @deliveries[at].id, byte / 2) fails error.Error {
      status: 409,
      ..,
    }

    // They may have downloaded it earlier.
    if Sim.below(4) > 0 { return @come_back(at, who) }
  } else {
    expect file_of(@state, names[who], @deliveries[at].id, byte / 2).sha256
      == original(byte / 2).sha256
  }

  @acknowledge_byte(at, who, byte)
}

fn World.acknowledge_byte(edit self, at: Int, who: Int, byte: Int) {
  (id, now) = (copy @deliveries[at].id, @now)
  edit partner = @deliveries[at].partners[who]
  needed = partner.next_piece()
  partner.bytes[byte] = recording[byte]
  partner.is_away = false
  if partner.next_piece() > needed {
    partner.idle = 0s
    partner.idle_counted_to = now
  }

  @change(names[who], state => {
    _ = acknowledge(edit state, names[who], id, Range { from: byte, to: byte + 1 }, now)
  })
}

fn World.has_anyone_run_out(self, at: Int, may_be_away: Bool) -> Bool {
  transfer = @transfer(at)
  @deliveries[at].partners.any(partner => {
    (may_be_away or not partner.is_away)
      and partner.pass <= transfer.pass
      and transfer.next_piece * 2 <= partner.first_missing() < recording.size
  })
}

fn World.is_piece_awaited(self, at: Int) -> Bool {
  @has_anyone_run_out(at, may_be_away: @deliveries[at].awaits_next_pass())
}

fn World.let_pass(edit self, time: Duration) {
  is_anyone_waiting =
    List.filled_by(@deliveries.size, at => @has_anyone_run_out(at, may_be_away: false))
  for at in 0..@deliveries.size {
    if @deliveries[at].is_embargoed { continue }  // Its recipients can't read.
    transfer = @transfer(at)
    sent = min(transfer.next_piece * 2, recording.size)
    next_size = @next_size(at)
    for who in 0..names.size {
      edit partner = @deliveries[at].partners[who]
      if partner.pass > transfer.pass or partner.first_missing() >= sent { continue }

      partner.with_unread += time
      kept = sent - partner.first_missing() / 2 * 2
      holds_up_sender = kept + next_size > transfer.share or sent == recording.size
      if is_anyone_waiting[at] and holds_up_sender { partner.unconfirmed += time }

      idle = IdleTime { at, who, from: @now, length: time, kept }
      if holds_up_sender and @deliveries[at].awaits_next_pass() {
        @deliveries[at].unconfirmed.push(idle)
      }

      for other in 0..@deliveries.size {
        if @deliveries[other].is_embargoed { continue }  // Its recipients wait for their sender.
        if other != at and @is_piece_awaited(other) and kept > transfer.share {
          @deliveries[other].unconfirmed.push(idle)
        }
      }
    }
  }

  @now += time
}

// The first transfer has the disk to itself for a while, and then one or two more begin.
fn after_random_steps(
  has_comings_and_goings: Bool = false,
  has_embargoes: Bool = false,
  is_busy: Bool = false,
) -> World {
  var world = World {}
  world.begin("first")
  second_begins = Sim.below(150)
  third_begins = second_begins + sim.one_of([0, 0, 20, 200])
  for step in 0..200 {
    if step == second_begins { world.begin("second") }
    if step == third_begins { world.begin("third") }
    at = Sim.below(world.deliveries.size)
    if has_comings_and_goings and Sim.below(12) == 0 { world.add_or_drop(at, Sim.below(3)) }
    if has_embargoes and Sim.below(8) == 0 { world.set_embargo(at, Sim.below(3) == 0) }
    if is_busy and Sim.below(4) == 0 { world.come_or_go() }
    match Sim.below(10) {
      0..=2 => world.send(at)
      3..=7 => world.read(at, sim.one_of([0, 0, 0, 1, 1, 2]))
      else => world.let_pass(sim.one_of([1s, 1s, 3s, 7s, 7s, 31s]))
    }
  }

  world
}

fn World.carry_on(edit self, gone: Int?) {
  for _ in 0..100 {
    for at in 0..@deliveries.size {
      @send(at)
      for who in 0..names.size {
        is_done = @deliveries[at].partners[who].first_missing() == recording.size
        if who != gone and not is_done { @read(at, who) }
      }
    }

    @let_pass(2s)
  }
}

test "waits are counted exactly, and all who keep reading get the whole file" (_seed: u64) {
  var world = after_random_steps()
  gone = Sim.below(3)  // From here on, this recipient never comes back.
  world.carry_on(gone)
  for delivery in world.deliveries {
    for who, partner in delivery.partners {
      expect who == gone or partner.first_missing() == recording.size
    }
  }
}

test "once everyone is back, every transfer finishes and gives back the disk" (_seed: u64) {
  var world = after_random_steps()
  if Sim.below(2) == 0 { world.carry_on(gone: Sim.below(3)) }
  world.carry_on(gone: none)
  for at, delivery in world.deliveries {
    expect delivery.partners.all(partner => partner.first_missing() == recording.size)
    expect world.transfer(at).next_step(0) == :done and world.stored_bytes(at) == 0
  }

  expect world.state.active_ids().is_empty() and world.state.free_bytes() == 9
}

test "whoever comes or goes, waits are counted exactly, and the rest get the whole file" (
  _seed: u64,
) {
  var world = after_random_steps(has_comings_and_goings: true)
  gone = Sim.below(3)
  world.carry_on(gone)
  for at in 0..world.deliveries.size {
    for _ in 0..Sim.below(3) { world.add_or_drop(at, Sim.below(3)) }
  }

  world.carry_on(gone: none)
  for at, delivery in world.deliveries {
    expect delivery.partners.all(partner => partner.first_missing() == recording.size)
    expect world.transfer(at).next_step(0) == :done
  }

  expect world.state.active_ids().is_empty() and world.state.free_bytes() == 9
}

test "no time counts under an embargo, and once they're all lifted, everyone gets the file" (
  _seed: u64,
) {
  var world = after_random_steps(has_comings_and_goings: each(false, true), has_embargoes: true)
  for at in 0..world.deliveries.size { world.set_embargo(at, false) }
  world.carry_on(gone: none)
  for delivery in world.deliveries {
    expect delivery.partners.all(partner => partner.first_missing() == recording.size)
  }

  expect world.state.active_ids().is_empty() and world.state.free_bytes() == 9
}

test "while other transfers come and go, waits are counted exactly" (_seed: u64) {
  var world = after_random_steps(is_busy: true)
  gone = Sim.below(3)
  for _ in 0..Sim.below(3) { world.come_or_go() }
  world.carry_on(gone)
  for delivery in world.deliveries {
    for who, partner in delivery.partners {
      expect who == gone or partner.first_missing() == recording.size
    }
  }
}

// Only the senders act. Returns each transfer's pass and next piece.
fn World.keep_asking(edit self, rounds: Int) -> List<(Int, Int)> {
  for _ in 0..rounds {
    for at in 0..@deliveries.size { @send(at) }
    @let_pass(16s)
  }

  List.filled_by(@deliveries.size, at => (@transfer(at).pass, @transfer(at).next_piece))
}

test "once nobody reads, the passes and uploads come to an end" (_seed: u64) {
  var world = after_random_steps(has_comings_and_goings: each(false, true))
  at_rest = world.keep_asking(40)
  expect world.keep_asking(20) == at_rest
}

// Once it has begun, it finishes even if its piece is discarded.
data Download { byte: Int, ends_at: Moment }

test "if all keep reading, however slowly, all get the whole file" (_seed: u64) {
  var world = after_random_steps(has_comings_and_goings: each(false, true))
  var downloads = Map<(Int, Int), Download>()
  time_for_a_byte = names.map(_ => sim.one_of([1s, 8s, 20s, 50s, 2m]))
  for _ in 0..2000 {
    for at in 0..world.deliveries.size {
      if world.transfer(at).is_complete() { continue }
      world.send(at)
      for who in 0..names.size {
        if downloads.get((at, who)) is some(download) {
          if world.now < download.ends_at { continue }
          world.acknowledge_byte(at, who, download.byte)
          _ = downloads.swap_remove((at, who))
        }

        byte = world.deliveries[at].partners[who].first_missing()
        if byte < recording.size and world.is_stored(at, byte) {
          downloads[(at, who)] = Download { byte, ends_at: world.now + time_for_a_byte[who] }
        } else if world.deliveries[at].partners[who].is_away {
          world.come_back(at, who)
        }
      }
    }

    if world.state.active_ids().is_empty() { break }
    world.let_pass(8s)
  }

  for delivery in world.deliveries {
    expect delivery.partners.all(partner => partner.first_missing() == recording.size)
  }
}
