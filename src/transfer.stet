// One file on its way from a sender to its recipients. Nothing here does input or output.
//
// The relay holds a window of the file's pieces. The sender adds to its end, and its start follows
// the slowest recipient.
import server/store
import ./layout { Layout, PieceNumber }
import ./ranges { Range }
import ./recipient { Recipient }
import ./refusal { Refusal }

// What the sender has to do next.
pub type Step = send | wait_for_recipients | wait_for_disk | done

pub type Transfer {
  pub readonly sender: Text,
  pub readonly file_name: Text,
  pub readonly layout: Layout,
  pub readonly recipients: List<Recipient>,
  pub readonly first_held: PieceNumber = 0,
  pub readonly next_piece: PieceNumber = 0,  // The window ends just before this.
  pub readonly share: Size,                  // The bytes of the disk that the window may grow to.
}
  claim @layout.piece_size <= @share
  claim @first_held <= @next_piece <= @layout.piece_count()
  claim every person in @recipients { @first_held <= person.first_needed(@layout) }

pub Transfer is store.Row

// No byte that a recipient still lacks has been left behind by the window.
pub proof fn nothing_needed_is_discarded(transfer: Transfer, person: Recipient, byte: Size) {
  require transfer.recipients.has(person), not person.received.has(byte)

  claim byte >= transfer.layout.start_of(transfer.first_held)
}

pub fn Transfer.new(sender: Str, file_name: Str, layout: Layout, names: [Text]) -> Transfer {
  recipients = names.map(name => Recipient { name })
  Transfer { sender, file_name, layout, recipients, share: layout.piece_size }
}

pub fn Transfer.set_share(edit self, share: Size) {
  if share < @layout.piece_size { fail Refusal.share_too_small }
  @share = share
}

pub fn Transfer.is_complete(self) -> Bool { @first_held == @layout.piece_count() }

pub fn Transfer.holds(self, piece: Int) -> Bool { @first_held <= piece < @next_piece }

pub fn Transfer.held_bytes(self) -> Int {
  @layout.start_of(@next_piece) - @layout.start_of(@first_held)
}

pub fn Transfer.is_all_sent(self) -> Bool { @next_piece == @layout.piece_count() }

// How many pieces fit in the share.
fn Transfer.capacity(self) -> Size { @share / @layout.piece_size }

// `free_bytes` is how much of the whole disk is unused.
pub fn Transfer.next_step(self, free_bytes: Int) -> Step {
  // The sender never waits for recipients who have nothing left to read.
  claim if result is :wait_for_recipients { @first_held < @next_piece }

  if @is_complete() { return :done }
  if @is_all_sent() or @next_piece - @first_held >= @capacity() { return :wait_for_recipients }
  if free_bytes < @layout.size_of(@next_piece) { :wait_for_disk } else { :send }
}

pub fn Transfer.check_append(self, piece: PieceNumber, free_bytes: Int) {
  if piece != @next_piece or @is_all_sent() { fail Refusal.wrong_piece }
  if @next_step(free_bytes) is not :send { fail Refusal.no_room }
}

pub fn Transfer.append(edit self, piece: PieceNumber, free_bytes: Int) {
  claim if succeeds { piece == old @next_piece and @next_piece == piece + 1 }
  claim if succeeds { @held_bytes() <= @share }
  claim if succeeds { @held_bytes() - (old self).held_bytes() <= free_bytes }

  @check_append(piece, free_bytes)
  @next_piece += 1
}

pub fn Transfer.acknowledge(edit self, name: Str, range: Range) {
  // Nobody is taken to have a byte that they didn't acknowledge themselves.
  claim @recipients.size == old @recipients.size
  claim every at, person in @recipients {
    every byte: Int {
      person.received.has(byte)
        == ((old @recipients)[at].received.has(byte)
          or (succeeds and (old self).position_of(name) == at and range.has(byte)))
    }
  }

  position = @position_of(name) else fail Refusal.not_a_recipient
  if range.to > @layout.start_of(@next_piece) { fail Refusal.not_sent }
  if not @recipients[position].has_room_for(range) { fail Refusal.too_many_ranges }
  @recipients[position].received.add(range)
  @move_window()
}

pub fn Transfer.position_of(self, name: Str) -> Size? {
  @recipients.find_where(person => person.name == name)
}

fn Transfer.move_window(edit self) {
  slowest = @recipients.map(person => person.first_needed(@layout)).min()
  @first_held = slowest else @layout.piece_count()
  @next_piece = max(@next_piece, @first_held)
}
