// Keeps a download from beginning if an embargo is placed while its first bytes are being read from
// the disk. `attachments.send` has no hook for that, so a gate stands between it and the network.
import net { Conn, Net }
import server/http
import ./refusal { Refusal }
import ./state { database }

pub type Gate { id: Text, has_opened: Bool? = none }

pub fn Gate.new(id: Str) -> Gate { Gate { id } }

// This is decided just once, as the first bytes are about to leave.
fn Gate.opens(edit self) -> Bool {
  opens = @has_opened else is_clear(@id)
  @has_opened = opens
  opens
}

// A transfer that's gone may have been under embargo when it was canceled.
fn is_clear(id: Str) -> Bool {
  database.state().transfers.read(id, transfer => transfer.is_embargoed) == false
}

// Call this last. A small response isn't written until its handler returns, and can still be
// replaced. For a large one, it's too late for anything but to close the connection.
pub fn Gate.finish(edit self, edit out: http.Stream) {
  if @opens() { return }
  out.abort()
  fail Refusal.embargoed.error()
}

pub Gate is Net {
  fn write(edit self, connection: Conn, bytes: [u8]) -> Net.write {
    if @opens() { Net.write(connection, bytes) } else { :closed }
  }

  fn write_pieces(edit self, connection: Conn, pieces: [[u8]]) -> Net.write_pieces {
    if @opens() { Net.write_pieces(connection, pieces) } else { :closed }
  }

  fn write_counted(edit self, connection: Conn, bytes: [u8], idle: Duration) -> Net.write_counted {
    if @opens() { Net.write_counted(connection, bytes, idle) } else { :closed(0) }
  }

  fn write_some(edit self, connection: Conn, bytes: [u8]) -> Net.write_some {
    if @opens() { Net.write_some(connection, bytes) } else { :closed }
  }

  forward listen, listen_as, accept, connect, connect_public, read, read_some, peek
  forward wait_for_any, wait_for_close, bytes_written, unacked_bytes, peer_key
  forward cancel_on_close, shutdown, cancel_holder, close, reset_on_close, is_open, keep_open
  forward attach_to_task
}
